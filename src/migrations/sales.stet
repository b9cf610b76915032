// Sales out of storage, and the checks on their lines and loads.
import server/db
import server/db_rules

// A sale's lines name it. check_new_lines is for a load's own lines, so it now leaves those
// out. An older build would take them for the load's own, and couldn't read a charge.
pub const create_storage_sale = db.step(
  "create_storage_sale",
  """
    create table storage_sale (
      id bigserial primary key,
      seller_id bigint not null references seller,
      bushels numeric(16, 2) not null check (bushels > 0),
      sold_on date not null,
      recorded_by bigint not null references account,
      is_void boolean not null default false,
      reason text,
      voided_by bigint references account,
      check (is_void = (reason is not null) and is_void = (voided_by is not null)),
      unique (seller_id, id));
    alter table line
      add column storage_sale_id bigint,
      add column per_day numeric(5, 4),
      add column days integer,
      add constraint sells_own_corn
        foreign key (seller_id, storage_sale_id) references storage_sale (seller_id, id),
      drop constraint known_kind,
      add constraint known_kind
        check (kind in ('contract', 'cash', 'storage', 'storage_charge')),
      drop constraint line_bushels_check,
      add constraint line_bushels_check check ((kind = 'storage_charge') = (bushels = 0)),
      drop constraint line_check1,
      add constraint line_check1
        check ((kind in ('storage', 'storage_charge')) = (price is null)),
      drop constraint line_check2,
      add constraint line_check2 check ((price is null) = (discount is null)),
      drop constraint amount_follows_price,
      add constraint amount_follows_price check (
        kind = 'storage_charge' or amount = round(bushels * coalesce(price - discount, 0), 2)),
      add constraint charge_has_its_terms check (
        case when kind = 'storage_charge'
          then num_nulls(storage_sale_id, per_day, days) = 0 and amount <> 0
          else num_nulls(per_day, days) = 2 end);
    create index line_by_storage_sale on line (storage_sale_id, load_id)
      where storage_sale_id is not null;
    drop trigger check_new_lines on line;
    create constraint trigger check_new_lines after insert on line initially deferred
      for each row when (new.storage_sale_id is null) execute function check_new_line()
    """,
).block_rollback()

pub const sale_adds_up = db_rules.always(
  "sale_adds_up",
  "storage_sale",
  """
    case when is_void then 0 else bushels end = (
      select coalesce(-sum(line.bushels), 0) from line
      where storage_sale_id = storage_sale.id and kind = 'storage')
    """,
)

pub const sale_changes_only_by_voiding = db_rules.on_update(
  "sale_changes_only_by_voiding",
  "storage_sale",
  """
    new.is_void and not old.is_void
    and (new.seller_id, new.bushels, new.sold_on) = (old.seller_id, old.bushels, old.sold_on)
    """,
)

pub const line_keeps_its_sale = db_rules.on_update(
  "line_keeps_its_sale",
  "line",
  """
    (new.storage_sale_id, new.per_day, new.days)
      is not distinct from (old.storage_sale_id, old.per_day, old.days)
    """,
)

// This and never_oversold are plain triggers so that a new load doesn't pay for them. They take no
// locks, and rely on the server's transactions being serializable.
pub const sold_load_keeps_its_terms = db.step(
  "sold_load_keeps_its_terms",
  """
    create function check_unsold() returns trigger language plpgsql as $$
    begin
      if 0 <> (
        select sum(bushels) from line
        where load_id = new.id and storage_sale_id is not null and kind = 'storage'
      ) then
        raise check_violation using
          message = 'the transaction would break the rule sold_load_keeps_its_terms',
          constraint = 'sold_load_keeps_its_terms';
      end if;
      return null;
    end $$;
    create trigger sold_load_keeps_its_terms after update on load
      for each row when ((new.delivered_on, new.discount) <> (old.delivered_on, old.discount))
      execute function check_unsold()
    """,
)

// With the seller in the `where`, a database that has no statistics yet would read all of that
// seller's lines for each load of a sale.
pub const never_oversold = db.step(
  "never_oversold",
  """
    create function check_stored() returns trigger language plpgsql as $$
    begin
      if 0 > (
        select sum(bushels) filter (where seller_id = new.seller_id) from line
        where load_id = new.load_id and kind = 'storage'
      ) then
        raise check_violation using
          message = 'the transaction would break the rule never_oversold',
          constraint = 'never_oversold';
      end if;
      return null;
    end $$;
    create constraint trigger never_oversold after insert on line initially deferred
      for each row when (new.kind = 'storage' and new.bushels < 0)
      execute function check_stored()
    """,
)

// This does for a sale's lines what check_new_lines does for a load's own, by the sale's day
// and the contracts as they now stand.
pub const check_sale_lines = db.step(
  "check_sale_lines",
  """
    create function check_sale_line() returns trigger language plpgsql as $$
    declare
      sale storage_sale;
      truck load;
      filled contract;
      rate storage_rate;
      charged_days integer;
      broken text;
    begin
      select * into sale from storage_sale where id = new.storage_sale_id;
      select * into truck from load where id = new.load_id;

      if sale.is_void then
        if exists (
          select from line where storage_sale_id = sale.id and load_id = truck.id
          group by kind, contract_id, price, discount, per_day, days
          having sum(bushels) <> 0 or sum(amount) <> 0 or count(*) <> 2
        ) then
          broken = 'void_reverses_each_line';
        end if;
      elsif (new.bushels < 0) <> (new.kind = 'storage') then
        broken = 'sale_only_takes';
      elsif truck.delivered_on > sale.sold_on then
        broken = 'sold_after_delivery';
      elsif new.kind in ('contract', 'cash') then
        select * into filled from contract where id = new.contract_id;
        if sale.sold_on not between filled.opens_on and filled.deadline then
          broken = 'contract_is_open';
        elsif exists (
          select from contract
          where seller_id = new.seller_id and remaining > 0
            and sale.sold_on between opens_on and deadline
            and (filled.id is null or (deadline, id) < (filled.deadline, filled.id))
        ) then
          broken = 'deadline_order';
        elsif new.price is distinct from coalesce(filled.price, (
          select price from cash_price where starts_on <= sale.sold_on
          order by starts_on desc limit 1
        )) then
          broken = 'sold_at_agreed_price';
        elsif new.discount <> least(truck.discount, new.price) then
          broken = 'carries_loads_discount';
        end if;
      else
        select * into rate from storage_rate where starts_on <= truck.delivered_on
        order by starts_on desc limit 1;
        charged_days = greatest(sale.sold_on - truck.delivered_on - rate.free_days, 0);
        if (new.per_day, new.days) <> (rate.per_day, charged_days) or (
          select sum(amount) <> round(sum(bushels) * coalesce(rate.per_day, 0) * charged_days, 2)
          from line where storage_sale_id = sale.id and load_id = truck.id and price is null
        ) then
          broken = 'charge_follows_rate';
        end if;
      end if;

      if broken is not null then
        raise check_violation using
          message = 'the transaction would break the rule ' || broken, constraint = broken;
      end if;
      return null;
    end $$;
    create constraint trigger check_sale_lines after insert on line initially deferred
      for each row when (new.storage_sale_id is not null) execute function check_sale_line()
    """,
)
