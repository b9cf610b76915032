// The tables, and the rules that the database itself keeps.
import server/db
import server/db_rules
import server/idempotency_sql

pub type Migrations {}

// At startup the server runs any of these that it hasn't run before. To change a table, add a step
// at the end, and never edit one that has run.
pub Migrations is db.Schema {
  steps = [
    db.app_id("1ea04b991f2aacb3"),
    idempotency_sql.create_table,
    db.step(
      "create_account",
      """
        create table account (
          id bigserial primary key,
          name text not null,
          role text not null,
          token_hash bytea unique);
        insert into account (name, role) values ('admin', 'manager')
        """,
    ),
    db.step(
      "create_seller",
      """
        create table seller (id bigserial primary key, name text not null, excess text not null);
        alter table account
          add column seller_id bigint references seller,
          add check ((role = 'seller') = (seller_id is not null))
        """,
    ),
    db.step(
      "create_farm",
      """
        create table farm (
          id bigserial primary key,
          name text not null,
          tenant_id bigint not null references seller,
          is_retired boolean not null default false);
        create table farm_share (
          farm_id bigint not null references farm,
          seller_id bigint not null references seller,
          percent numeric(7, 4) not null check (percent > 0),
          primary key (farm_id, seller_id));
        create index farm_share_by_seller on farm_share (seller_id)
        """,
    ),
    db_rules.always(
      "shares_add_up",
      "farm",
      "100 = (select sum(percent) from farm_share where farm_id = farm.id)",
    ),
    db.step(
      "create_postings",
      """
        create table posted_tables (starts_on date primary key, tables jsonb not null);
        create table cash_price (
          starts_on date primary key,
          price numeric(8, 4) not null check (price > 0))
        """,
    ),
    db.step(
      "create_contract",
      """
        create table contract (
          id bigserial primary key,
          seller_id bigint not null references seller,
          bushels numeric(11, 2) not null,
          price numeric(8, 4) not null check (price > 0),
          opens_on date not null,
          deadline date not null check (deadline >= opens_on),
          delivered numeric(11, 2) not null default 0,
          remaining numeric(11, 2) not null generated always as (bushels - delivered) stored,
          constraint never_overfilled check (delivered between 0 and bushels),
          unique (seller_id, id))
        """,
    ),
    db.step(
      "create_load",
      """
        create table load (
          id bigserial primary key,
          ticket text not null,
          farm_id bigint not null references farm,
          delivered_on date not null,
          gross_pounds integer not null,
          tare_pounds integer not null check (tare_pounds < gross_pounds),
          moisture numeric(7, 4) not null,
          damage numeric(7, 4) not null,
          bushels numeric(11, 2) not null,
          discount numeric(8, 4) not null,
          recorded_by bigint not null references account,
          recorded_at timestamptz not null default now());
        create unique index recorded_once on load (lower(ticket));
        create index load_by_farm on load (farm_id, id)
        """,
    ),
    db.step(
      "create_line",
      """
        create table line (
          id bigserial primary key,
          load_id bigint not null references load,
          seller_id bigint not null references seller,
          kind text not null,
          contract_id bigint check ((kind = 'contract') = (contract_id is not null)),
          bushels numeric(11, 2) not null check (bushels <> 0),
          price numeric(8, 4) check ((kind = 'storage') = (price is null)),
          discount numeric(8, 4) check ((kind = 'storage') = (discount is null)),
          amount numeric(14, 2) not null,
          constraint fills_own_contract
            foreign key (seller_id, contract_id) references contract (seller_id, id));
        create index line_by_load on line (load_id);
        create index line_by_seller on line (seller_id, id);
        create index line_by_contract on line (contract_id, id)
        """,
    ),
    db_rules.always(
      "portions_add_up",
      "load",
      "bushels = (select coalesce(sum(bushels), 0) from line where load_id = load.id)",
    ),
    db_rules.always(
      "deliveries_add_up",
      "contract",
      "delivered = (select coalesce(sum(bushels), 0) from line where contract_id = contract.id)",
    ),
    db.step(
      "create_settlement",
      """
        create table settlement (
          id bigserial primary key,
          seller_id bigint not null references seller,
          line_count bigint not null,
          sold_bushels numeric(16, 2) not null,
          stored_bushels numeric(16, 2) not null,
          amount numeric(18, 2) not null,
          settled_by bigint not null references account,
          settled_at timestamptz not null default now(),
          unique (seller_id, id));
        alter table line
          add column settlement_id bigint,
          add constraint pays_own_seller
            foreign key (seller_id, settlement_id) references settlement (seller_id, id);
        create index line_by_settlement on line (settlement_id, id)
          where settlement_id is not null
        """,
    ),
    db_rules.always(
      "settlement_adds_up",
      "settlement",
      """
        amount = (select sum(amount) from line where settlement_id = settlement.id)
        and line_count = (select count(*) from line where settlement_id = settlement.id)
        """,
    ),
    db_rules.on_update("settlement_is_final", "settlement", "false"),
    db_rules.on_delete("line_is_kept", "line", "false"),
    db_rules.on_update(
      "line_changes_only_by_settling",
      "line",
      """
        old.settlement_id is null
        and (new.load_id, new.seller_id, new.contract_id, new.bushels, new.price, new.discount)
          is not distinct from
          (old.load_id, old.seller_id, old.contract_id, old.bushels, old.price, old.discount)
        and new.amount = old.amount
        """,
    ),
    db.step(
      "create_correction",
      """
        create table correction (
          id bigserial primary key,
          load_id bigint not null references load,
          reason text not null,
          earlier_reading jsonb not null,
          corrected_by bigint not null references account,
          corrected_at timestamptz not null default now(),
          unique (load_id, id));
        alter table line
          add column correction_id bigint,
          add foreign key (load_id, correction_id) references correction (load_id, id);
        alter table load
          add column is_void boolean not null default false,
          add check (not is_void or bushels = 0);
        drop index recorded_once;
        create unique index recorded_once on load (lower(ticket)) where not is_void;
        create index load_by_ticket on load (lower(ticket));
        create table load_choice (
          load_id bigint not null references load,
          seller_id bigint not null references seller,
          excess text not null,
          primary key (load_id, seller_id))
        """,
    ),
    db.step(
      "check_line_money",
      """
        alter table line
          add constraint known_kind check (kind in ('contract', 'cash', 'storage')),
          add constraint discount_within_price check (discount between 0 and price),
          add constraint amount_follows_price
            check (amount = round(bushels * coalesce(price - discount, 0), 2))
        """,
    ),
    db_rules.always(
      "settled_bushels_add_up",
      "settlement",
      """
        sold_bushels = (
          select coalesce(sum(bushels), 0) from line
          where settlement_id = settlement.id and kind <> 'storage')
        and stored_bushels = (
          select coalesce(sum(bushels), 0) from line
          where settlement_id = settlement.id and kind = 'storage')
        """,
    ),
    db_rules.on_update("share_is_final", "farm_share", "false"),
    db_rules.on_delete("share_is_kept", "farm_share", "false"),

    // Each seller has their percentage to within a hundredth of a bushel, and nobody else has any.
    // This is a plain trigger because it finds rows both by load and by farm, so db_rules would
    // have all loads take turns to commit, which is seven times slower. It needs no lock of its
    // own, since shares never change, and portions_add_up has one load's writers take turns.
    db.step(
      "sellers_get_their_shares",
      """
        create function check_shares() returns trigger language plpgsql as $$
        declare checked load;
        begin
          if tg_table_name = 'load' then
            select * into checked from load where id = new.id;
          else
            select * into checked from load where id = new.load_id;
          end if;

          if exists (
            select from (select * from farm_share where farm_id = checked.farm_id) share
            full join (
              select seller_id, sum(bushels) as got from line
              where load_id = checked.id group by seller_id
            ) part using (seller_id)
            where abs(coalesce(got, 0) - checked.bushels * coalesce(percent, 0) / 100) >= 0.01
          ) then
            raise check_violation using
              message = 'the transaction would break the rule sellers_get_their_shares',
              constraint = 'sellers_get_their_shares';
          end if;
          return null;
        end $$;
        create constraint trigger sellers_get_their_shares after insert on line
          initially deferred for each row execute function check_shares();
        create constraint trigger sellers_get_their_shares after update on load
          initially deferred for each row execute function check_shares()
        """,
    ),

    // What's proved of dividing a load rests on the contracts, price and choices that a query hands
    // over, so each new line is checked against the tables themselves. This too is a plain trigger
    // for speed. It takes no locks, and relies on the server's transactions being serializable.
    db.step(
      "check_new_lines",
      """
        create function check_new_line() returns trigger language plpgsql as $$
        declare
          truck load;
          filled contract;
          broken text;
        begin
          select * into truck from load where id = new.load_id;
          select * into filled from contract where id = new.contract_id;

          if new.bushels < 0 then
            if 0 > (
              select sum(sign(bushels)) from line
              where load_id = new.load_id and seller_id = new.seller_id
                and (contract_id, abs(bushels), price, discount) is not distinct from
                  (new.contract_id, -new.bushels, new.price, new.discount)
            ) then
              broken = 'reverses_a_whole_line';
            end if;
          elsif truck.delivered_on not between filled.opens_on and filled.deadline then
            broken = 'contract_is_open';
          elsif exists (
            select from contract
            where seller_id = new.seller_id and remaining > 0
              and truck.delivered_on between opens_on and deadline
              and (filled.id is null or (deadline, id) < (filled.deadline, filled.id))
          ) then
            broken = 'deadline_order';
          elsif new.kind <> 'contract' and not exists (
            select from load_choice
            where load_id = new.load_id and seller_id = new.seller_id and excess = new.kind
          ) then
            broken = 'excess_goes_where_chosen';
          elsif new.kind <> 'storage' and new.price is distinct from coalesce(filled.price, (
            select price from cash_price where starts_on <= truck.delivered_on
            order by starts_on desc limit 1
          )) then
            broken = 'sold_at_agreed_price';
          elsif new.discount <> least(truck.discount, new.price) then
            broken = 'carries_loads_discount';
          end if;

          if broken is not null then
            raise check_violation using
              message = 'the transaction would break the rule ' || broken, constraint = broken;
          end if;
          return null;
        end $$;
        create constraint trigger check_new_lines after insert on line
          initially deferred for each row execute function check_new_line()
        """,
    ),

    // The admin's only token is ADMIN_TOKEN, and no route could revoke another.
    db.step(
      "admin_has_no_stored_token",
      """
        update account set token_hash = null where id = 1;
        alter table account
          add constraint admin_has_no_stored_token check (id <> 1 or token_hash is null)
        """,
    ),

    // Each of a seller's choices stands for the loads after `after_load_id`, until their next.
    db.step(
      "create_choice_history",
      """
        create table choice_history (
          seller_id bigint not null references seller,
          after_load_id bigint not null,
          excess text not null,
          primary key (seller_id, after_load_id));
        create function keep_choice() returns trigger language plpgsql as $$
        begin
          insert into choice_history select new.id, coalesce(max(id), 0), new.excess from load
          on conflict (seller_id, after_load_id) do update set excess = excluded.excess;
          return null;
        end $$;
        create trigger keep_choice after insert or update of excess on seller
          for each row execute function keep_choice();
        insert into choice_history select id, 0, excess from seller
        """,
    ),

    // Entering or amending any contract makes a new version of them all, and a load sees the one
    // that it's marked with. The counter is a row and not a sequence or a clock, so that versions
    // are committed in order, and none can turn up behind one that a load has already seen.
    db.step(
      "create_contract_history",
      """
        create table contracts_version (latest bigint not null);
        insert into contracts_version values (0);
        create table contract_history (
          contract_id bigint not null references contract,
          version bigint not null,
          price numeric(8, 4) not null,
          opens_on date not null,
          deadline date not null,
          primary key (contract_id, version));
        create function keep_terms() returns trigger language plpgsql as $$
        declare version bigint;
        begin
          update contracts_version set latest = latest + 1 returning latest into version;
          insert into contract_history
          values (new.id, version, new.price, new.opens_on, new.deadline);
          return null;
        end $$;
        create trigger keep_terms after insert or update of price, opens_on, deadline on contract
          for each row execute function keep_terms();
        insert into contract_history select id, 0, price, opens_on, deadline from contract
        """,
    ),

    // The loads that are already there get the version at the upgrade.
    db.step(
      "add_load_contracts_version",
      """
        create function latest_contracts_version() returns bigint language sql stable
          as 'select latest from contracts_version';
        alter table load
          add column contracts_version bigint not null default latest_contracts_version()
        """,
    ),

    // This replaces the function in check_new_lines. Only a contract's room is now today's.
    db.step(
      "check_new_lines_by_contract_history",
      """
        create or replace function check_new_line() returns trigger language plpgsql as $$
        declare
          truck load;
          filled contract_history;
          broken text;
        begin
          select * into truck from load where id = new.load_id;
          select * into filled from contract_history
          where contract_id = new.contract_id and version <= truck.contracts_version
          order by version desc limit 1;

          if new.bushels < 0 then
            if 0 > (
              select sum(sign(bushels)) from line
              where load_id = new.load_id and seller_id = new.seller_id
                and (contract_id, abs(bushels), price, discount) is not distinct from
                  (new.contract_id, -new.bushels, new.price, new.discount)
            ) then
              broken = 'reverses_a_whole_line';
            end if;
          elsif new.contract_id is distinct from filled.contract_id then
            broken = 'contract_was_entered';
          elsif truck.delivered_on not between filled.opens_on and filled.deadline then
            broken = 'contract_is_open';
          elsif exists (
            select from contract, lateral (
              select * from contract_history
              where contract_id = contract.id and version <= truck.contracts_version
              order by version desc limit 1
            ) seen
            where seller_id = new.seller_id and remaining > 0
              and truck.delivered_on between seen.opens_on and seen.deadline
              and (new.contract_id is null
                or (seen.deadline, id) < (filled.deadline, new.contract_id))
          ) then
            broken = 'deadline_order';
          elsif new.kind <> 'contract' and not exists (
            select from load_choice
            where load_id = new.load_id and seller_id = new.seller_id and excess = new.kind
          ) then
            broken = 'excess_goes_where_chosen';
          elsif new.kind <> 'storage' and new.price is distinct from coalesce(filled.price, (
            select price from cash_price where starts_on <= truck.delivered_on
            order by starts_on desc limit 1
          )) then
            broken = 'sold_at_agreed_price';
          elsif new.discount <> least(truck.discount, new.price) then
            broken = 'carries_loads_discount';
          end if;

          if broken is not null then
            raise check_violation using
              message = 'the transaction would break the rule ' || broken, constraint = broken;
          end if;
          return null;
        end $$
        """,
    ),

    // The farm that a correction left its load on. It's stored, and not found from the next
    // correction, because two that race can get their ids in the other order. An older build
    // wouldn't fill it in, and would show every reason to a load's new sellers.
    db.step(
      "add_correction_later_farm",
      """
        alter table correction add column later_farm_id bigint references farm;
        update correction set later_farm_id = coalesce(
          (
            select (earlier_reading->>'farm_id')::bigint from correction next
            where next.load_id = correction.load_id and next.id > correction.id
            order by next.id limit 1),
          (select farm_id from load where load.id = correction.load_id));
        alter table correction alter column later_farm_id set not null
        """,
    ).block_rollback(),
    db.step(
      "create_storage_rate",
      """
        create table storage_rate (
          starts_on date primary key,
          per_day numeric(5, 4) not null check (per_day between 0 and 1),
          free_days integer not null check (free_days between 0 and 365))
        """,
    ),

    // A sale's lines name it. check_new_lines is for a load's own lines, so it now leaves those
    // out. An older build would take them for the load's own, and couldn't read a charge.
    db.step(
      "create_storage_sale",
      """
        create table storage_sale (
          id bigserial primary key,
          seller_id bigint not null references seller,
          bushels numeric(16, 2) not null check (bushels > 0),
          sold_on date not null,
          recorded_by bigint not null references account,
          is_void boolean not null default false,
          reason text,
          voided_by bigint references account,
          check (is_void = (reason is not null) and is_void = (voided_by is not null)),
          unique (seller_id, id));
        alter table line
          add column storage_sale_id bigint,
          add column per_day numeric(5, 4),
          add column days integer,
          add constraint sells_own_corn
            foreign key (seller_id, storage_sale_id) references storage_sale (seller_id, id),
          drop constraint known_kind,
          add constraint known_kind
            check (kind in ('contract', 'cash', 'storage', 'storage_charge')),
          drop constraint line_bushels_check,
          add constraint line_bushels_check check ((kind = 'storage_charge') = (bushels = 0)),
          drop constraint line_check1,
          add constraint line_check1
            check ((kind in ('storage', 'storage_charge')) = (price is null)),
          drop constraint line_check2,
          add constraint line_check2 check ((price is null) = (discount is null)),
          drop constraint amount_follows_price,
          add constraint amount_follows_price check (
            kind = 'storage_charge' or amount = round(bushels * coalesce(price - discount, 0), 2)),
          add constraint charge_has_its_terms check (
            case when kind = 'storage_charge'
              then num_nulls(storage_sale_id, per_day, days) = 0 and amount <> 0
              else num_nulls(per_day, days) = 2 end);
        create index line_by_storage_sale on line (storage_sale_id, load_id)
          where storage_sale_id is not null;
        drop trigger check_new_lines on line;
        create constraint trigger check_new_lines after insert on line initially deferred
          for each row when (new.storage_sale_id is null) execute function check_new_line()
        """,
    ).block_rollback(),

    // This replaces the function in check_new_lines again. A load's own line can't reverse a
    // sale's, and a stored portion passes over no contract if all of it has been sold.
    db.step(
      "check_new_lines_beside_sales",
      """
        create or replace function check_new_line() returns trigger language plpgsql as $$
        declare
          truck load;
          filled contract_history;
          broken text;
        begin
          select * into truck from load where id = new.load_id;
          select * into filled from contract_history
          where contract_id = new.contract_id and version <= truck.contracts_version
          order by version desc limit 1;

          if new.bushels < 0 then
            if 0 > (
              select sum(sign(bushels)) from line
              where load_id = new.load_id and seller_id = new.seller_id and storage_sale_id is null
                and (contract_id, abs(bushels), price, discount) is not distinct from
                  (new.contract_id, -new.bushels, new.price, new.discount)
            ) then
              broken = 'reverses_a_whole_line';
            end if;
          elsif new.contract_id is distinct from filled.contract_id then
            broken = 'contract_was_entered';
          elsif truck.delivered_on not between filled.opens_on and filled.deadline then
            broken = 'contract_is_open';
          elsif exists (
            select from contract, lateral (
              select * from contract_history
              where contract_id = contract.id and version <= truck.contracts_version
              order by version desc limit 1
            ) seen
            where seller_id = new.seller_id and remaining > 0
              and truck.delivered_on between seen.opens_on and seen.deadline
              and (new.contract_id is null
                or (seen.deadline, id) < (filled.deadline, new.contract_id))
          ) and (new.kind <> 'storage' or 0 < (
            select sum(bushels) filter (where seller_id = new.seller_id) from line
            where load_id = new.load_id and kind = 'storage'
          )) then
            broken = 'deadline_order';
          elsif new.kind <> 'contract' and not exists (
            select from load_choice
            where load_id = new.load_id and seller_id = new.seller_id and excess = new.kind
          ) then
            broken = 'excess_goes_where_chosen';
          elsif new.kind <> 'storage' and new.price is distinct from coalesce(filled.price, (
            select price from cash_price where starts_on <= truck.delivered_on
            order by starts_on desc limit 1
          )) then
            broken = 'sold_at_agreed_price';
          elsif new.discount <> least(truck.discount, new.price) then
            broken = 'carries_loads_discount';
          end if;

          if broken is not null then
            raise check_violation using
              message = 'the transaction would break the rule ' || broken, constraint = broken;
          end if;
          return null;
        end $$
        """,
    ),
    db.step(
      "add_settlement_storage_charges",
      "alter table settlement add column storage_charges numeric(18, 2) not null default 0",
    ),
    db_rules.always(
      "settled_charges_add_up",
      "settlement",
      """
        storage_charges = (
          select coalesce(-sum(amount), 0) from line
          where settlement_id = settlement.id and kind = 'storage_charge')
        """,
    ),
    db_rules.always(
      "sale_adds_up",
      "storage_sale",
      """
        case when is_void then 0 else bushels end = (
          select coalesce(-sum(line.bushels), 0) from line
          where storage_sale_id = storage_sale.id and kind = 'storage')
        """,
    ),
    db_rules.on_update(
      "sale_changes_only_by_voiding",
      "storage_sale",
      """
        new.is_void and not old.is_void
        and (new.seller_id, new.bushels, new.sold_on) = (old.seller_id, old.bushels, old.sold_on)
        """,
    ),
    db_rules.on_update(
      "line_keeps_its_sale",
      "line",
      """
        (new.storage_sale_id, new.per_day, new.days)
          is not distinct from (old.storage_sale_id, old.per_day, old.days)
        """,
    ),

    // These two are plain triggers so that a new load doesn't pay for them. They take no locks, and
    // rely on the server's transactions being serializable.
    db.step(
      "sold_load_keeps_its_terms",
      """
        create function check_unsold() returns trigger language plpgsql as $$
        begin
          if 0 <> (
            select sum(bushels) from line
            where load_id = new.id and storage_sale_id is not null and kind = 'storage'
          ) then
            raise check_violation using
              message = 'the transaction would break the rule sold_load_keeps_its_terms',
              constraint = 'sold_load_keeps_its_terms';
          end if;
          return null;
        end $$;
        create trigger sold_load_keeps_its_terms after update on load
          for each row when ((new.delivered_on, new.discount) <> (old.delivered_on, old.discount))
          execute function check_unsold()
        """,
    ),

    // With the seller in the `where`, a database that has no statistics yet would read all of that
    // seller's lines for each load of a sale.
    db.step(
      "never_oversold",
      """
        create function check_stored() returns trigger language plpgsql as $$
        begin
          if 0 > (
            select sum(bushels) filter (where seller_id = new.seller_id) from line
            where load_id = new.load_id and kind = 'storage'
          ) then
            raise check_violation using
              message = 'the transaction would break the rule never_oversold',
              constraint = 'never_oversold';
          end if;
          return null;
        end $$;
        create constraint trigger never_oversold after insert on line initially deferred
          for each row when (new.kind = 'storage' and new.bushels < 0)
          execute function check_stored()
        """,
    ),

    // This does for a sale's lines what check_new_lines does for a load's own, by the sale's day
    // and the contracts as they now stand.
    db.step(
      "check_sale_lines",
      """
        create function check_sale_line() returns trigger language plpgsql as $$
        declare
          sale storage_sale;
          truck load;
          filled contract;
          rate storage_rate;
          charged_days integer;
          broken text;
        begin
          select * into sale from storage_sale where id = new.storage_sale_id;
          select * into truck from load where id = new.load_id;

          if sale.is_void then
            if exists (
              select from line where storage_sale_id = sale.id and load_id = truck.id
              group by kind, contract_id, price, discount, per_day, days
              having sum(bushels) <> 0 or sum(amount) <> 0 or count(*) <> 2
            ) then
              broken = 'void_reverses_each_line';
            end if;
          elsif (new.bushels < 0) <> (new.kind = 'storage') then
            broken = 'sale_only_takes';
          elsif truck.delivered_on > sale.sold_on then
            broken = 'sold_after_delivery';
          elsif new.kind in ('contract', 'cash') then
            select * into filled from contract where id = new.contract_id;
            if sale.sold_on not between filled.opens_on and filled.deadline then
              broken = 'contract_is_open';
            elsif exists (
              select from contract
              where seller_id = new.seller_id and remaining > 0
                and sale.sold_on between opens_on and deadline
                and (filled.id is null or (deadline, id) < (filled.deadline, filled.id))
            ) then
              broken = 'deadline_order';
            elsif new.price is distinct from coalesce(filled.price, (
              select price from cash_price where starts_on <= sale.sold_on
              order by starts_on desc limit 1
            )) then
              broken = 'sold_at_agreed_price';
            elsif new.discount <> least(truck.discount, new.price) then
              broken = 'carries_loads_discount';
            end if;
          else
            select * into rate from storage_rate where starts_on <= truck.delivered_on
            order by starts_on desc limit 1;
            charged_days = greatest(sale.sold_on - truck.delivered_on - rate.free_days, 0);
            if (new.per_day, new.days) <> (rate.per_day, charged_days) or (
              select sum(amount) <> round(sum(bushels) * coalesce(rate.per_day, 0) * charged_days, 2)
              from line where storage_sale_id = sale.id and load_id = truck.id and price is null
            ) then
              broken = 'charge_follows_rate';
            end if;
          end if;

          if broken is not null then
            raise check_violation using
              message = 'the transaction would break the rule ' || broken, constraint = broken;
          end if;
          return null;
        end $$;
        create constraint trigger check_sale_lines after insert on line initially deferred
          for each row when (new.storage_sale_id is not null) execute function check_sale_line()
        """,
    ),

    // A correction rewrites its load, so each settlement keeps its loads' tickets as they stood.
    // The ids need no foreign keys, since they're copied from lines, which have them and are kept.
    //
    // For a settlement that's already there, that's what the load's next correction found. A
    // correction's lines say exactly whether it came later, and if it gave that seller none, the
    // clock does.
    db.step(
      "create_settled_ticket",
      """
        create table settled_ticket (
          settlement_id bigint not null,
          load_id bigint not null,
          ticket text not null,
          delivered_on date not null,
          gross_pounds integer not null,
          tare_pounds integer not null,
          moisture numeric(7, 4) not null,
          damage numeric(7, 4) not null,
          primary key (settlement_id, load_id));
        create function keep_tickets() returns trigger language plpgsql as $$
        begin
          insert into settled_ticket
          select settlement_id, id, ticket, delivered_on, gross_pounds, tare_pounds, moisture, damage
          from (select distinct settlement_id, load_id from changed) settled
          join load on id = load_id where settlement_id is not null
          on conflict do nothing;
          return null;
        end $$;
        create trigger keep_tickets after update on line referencing new table as changed
          for each statement execute function keep_tickets();

        insert into settled_ticket
        select settlement.id, load.id, load.ticket,
          was.delivered_on, was.gross_pounds, was.tare_pounds, was.moisture, was.damage
        from (select distinct settlement_id, load_id from line) settled
        join settlement on settlement.id = settled.settlement_id
        join load on load.id = settled.load_id
        cross join jsonb_populate_record(load, (
          select earlier_reading from correction
          where load_id = load.id and coalesce((
            select bool_or(settlement_id is null or settlement_id > settlement.id) from line
            where load_id = load.id and correction_id = correction.id
              and seller_id = settlement.seller_id
          ), corrected_at > settlement.settled_at)
          order by id limit 1
        )) was
        """,
    ),
    db_rules.on_update("settled_ticket_is_final", "settled_ticket", "false"),
    db_rules.on_delete("settled_ticket_is_kept", "settled_ticket", "false"),

    // It's null unless the correction changed the ticket.
    db.step(
      "add_correction_earlier_ticket",
      "alter table correction add column earlier_ticket text",
    ),

    // Each change to the tables or the cash prices makes a new version of them all, and a load sees
    // the one that it's marked with. The counter is a row, for the same reason as the contracts'.
    // A row of either history has the range of versions that its posting stood in.
    db.step(
      "create_postings_version",
      """
        create table postings_version (latest bigint not null);
        insert into postings_version values (0);
        create function latest_postings_version() returns bigint language sql stable
          as 'select latest from postings_version'
        """,
    ),
    db.step(
      "create_posted_tables_history",
      """
        create table posted_tables_history (
          starts_on date not null,
          stood_in int8range not null,
          tables jsonb not null,
          primary key (starts_on, stood_in));
        create function keep_tables() returns trigger language plpgsql as $$
        declare version bigint;
        begin
          update postings_version set latest = latest + 1 returning latest into version;
          update posted_tables_history set stood_in = int8range(lower(stood_in), version)
          where starts_on = old.starts_on and upper_inf(stood_in);
          if tg_op <> 'DELETE' then
            insert into posted_tables_history
            values (new.starts_on, int8range(version, null), new.tables);
          end if;
          return null;
        end $$;
        create trigger keep_tables after insert or update or delete on posted_tables
          for each row execute function keep_tables();
        insert into posted_tables_history select starts_on, int8range(0, null), tables from posted_tables
        """,
    ),
    db.step(
      "create_cash_price_history",
      """
        create table cash_price_history (
          starts_on date not null,
          stood_in int8range not null,
          price numeric(8, 4) not null,
          primary key (starts_on, stood_in));
        create function keep_price() returns trigger language plpgsql as $$
        declare version bigint;
        begin
          update postings_version set latest = latest + 1 returning latest into version;
          update cash_price_history set stood_in = int8range(lower(stood_in), version)
          where starts_on = old.starts_on and upper_inf(stood_in);
          if tg_op <> 'DELETE' then
            insert into cash_price_history
            values (new.starts_on, int8range(version, null), new.price);
          end if;
          return null;
        end $$;
        create trigger keep_price after insert or update or delete on cash_price
          for each row execute function keep_price();
        insert into cash_price_history select starts_on, int8range(0, null), price from cash_price
        """,
    ),

    // The loads that are already there get the version at the upgrade. An older build would
    // correct any load by the latest.
    db.step(
      "add_load_postings_version",
      """
        alter table load
          add column postings_version bigint not null default latest_postings_version()
        """,
    ).block_rollback(),

    // This replaces the function in check_new_lines again, to use the cash price that a load sees.
    db.step(
      "check_new_lines_by_price_history",
      """
        create or replace function check_new_line() returns trigger language plpgsql as $$
        declare
          truck load;
          filled contract_history;
          broken text;
        begin
          select * into truck from load where id = new.load_id;
          select * into filled from contract_history
          where contract_id = new.contract_id and version <= truck.contracts_version
          order by version desc limit 1;

          if new.bushels < 0 then
            if 0 > (
              select sum(sign(bushels)) from line
              where load_id = new.load_id and seller_id = new.seller_id and storage_sale_id is null
                and (contract_id, abs(bushels), price, discount) is not distinct from
                  (new.contract_id, -new.bushels, new.price, new.discount)
            ) then
              broken = 'reverses_a_whole_line';
            end if;
          elsif new.contract_id is distinct from filled.contract_id then
            broken = 'contract_was_entered';
          elsif truck.delivered_on not between filled.opens_on and filled.deadline then
            broken = 'contract_is_open';
          elsif exists (
            select from contract, lateral (
              select * from contract_history
              where contract_id = contract.id and version <= truck.contracts_version
              order by version desc limit 1
            ) seen
            where seller_id = new.seller_id and remaining > 0
              and truck.delivered_on between seen.opens_on and seen.deadline
              and (new.contract_id is null
                or (seen.deadline, id) < (filled.deadline, new.contract_id))
          ) and (new.kind <> 'storage' or 0 < (
            select sum(bushels) filter (where seller_id = new.seller_id) from line
            where load_id = new.load_id and kind = 'storage'
          )) then
            broken = 'deadline_order';
          elsif new.kind <> 'contract' and not exists (
            select from load_choice
            where load_id = new.load_id and seller_id = new.seller_id and excess = new.kind
          ) then
            broken = 'excess_goes_where_chosen';
          elsif new.kind <> 'storage' and new.price is distinct from coalesce(filled.price, (
            select price from cash_price_history
            where starts_on <= truck.delivered_on and stood_in @> truck.postings_version
            order by starts_on desc limit 1
          )) then
            broken = 'sold_at_agreed_price';
          elsif new.discount <> least(truck.discount, new.price) then
            broken = 'carries_loads_discount';
          end if;

          if broken is not null then
            raise check_violation using
              message = 'the transaction would break the rule ' || broken, constraint = broken;
          end if;
          return null;
        end $$
        """,
    ),
  ]
}
