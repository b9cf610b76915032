// The table `line`. Steps in loads.stet, settlements.stet and sales.stet alter it too, so this is
// how it stands today, with the checks on each column:
//
//     id
//     load_id
//     seller_id
//     kind             contract, cash, storage or storage_charge (known_kind)
//     contract_id      Just a contract line has one, and it's the seller's (fills_own_contract).
//     bushels          Zero for a charge and for nothing else, and negative to take some back
//     price, discount  Just contract and cash lines have them (discount_within_price).
//     per_day, days    Just a charge has them, and it has a sale too (charge_has_its_terms).
//     amount           Bushels times the discounted price, but for a charge (amount_follows_price)
//     correction_id    The correction of its load that added it, if any
//     storage_sale_id  The seller's sale that added it, if any (sells_own_corn)
//     settlement_id    The seller's settlement that closed it, if any (pays_own_seller)
import server/db
import server/db_rules

// `create_storage_sale` replaces the checks here on bushels, price and discount.
pub const create_line = db.step(
  "create_line",
  """
    create table line (
      id bigserial primary key,
      load_id bigint not null references load,
      seller_id bigint not null references seller,
      kind text not null,
      contract_id bigint check ((kind = 'contract') = (contract_id is not null)),
      bushels numeric(11, 2) not null check (bushels <> 0),
      price numeric(8, 4) check ((kind = 'storage') = (price is null)),
      discount numeric(8, 4) check ((kind = 'storage') = (discount is null)),
      amount numeric(14, 2) not null,
      constraint fills_own_contract
        foreign key (seller_id, contract_id) references contract (seller_id, id));
    create index line_by_load on line (load_id);
    create index line_by_seller on line (seller_id, id);
    create index line_by_contract on line (contract_id, id)
    """,
)

pub const line_is_kept = db_rules.on_delete("line_is_kept", "line", "false")

pub const line_changes_only_by_settling = db_rules.on_update(
  "line_changes_only_by_settling",
  "line",
  """
    old.settlement_id is null
    and (new.load_id, new.seller_id, new.contract_id, new.bushels, new.price, new.discount)
      is not distinct from
      (old.load_id, old.seller_id, old.contract_id, old.bushels, old.price, old.discount)
    and new.amount = old.amount
    """,
)

// `create_storage_sale` replaces known_kind and amount_follows_price, to allow for charges.
pub const check_line_money = db.step(
  "check_line_money",
  """
    alter table line
      add constraint known_kind check (kind in ('contract', 'cash', 'storage')),
      add constraint discount_within_price check (discount between 0 and price),
      add constraint amount_follows_price
        check (amount = round(bushels * coalesce(price - discount, 0), 2))
    """,
)

// This is the function that the trigger check_new_lines runs today, on each line that isn't a
// sale's.
//
// What's proved of dividing a load rests on the contracts, price and choices that a query hands
// over, so each new line is checked against the tables themselves. Contracts and the cash price are
// as its load sees them, and only a contract's room is today's. A load's own line can't reverse a
// sale's, and a stored portion passes over no contract if all of it has been sold.
//
// Like sellers_get_their_shares, it's a plain trigger for speed. It takes no locks, and relies on
// the server's transactions being serializable.
pub const check_new_lines_by_price_history = db.step(
  "check_new_lines_by_price_history",
  """
    create or replace function check_new_line() returns trigger language plpgsql as $$
    declare
      truck load;
      filled contract_history;
      broken text;
    begin
      select * into truck from load where id = new.load_id;
      select * into filled from contract_history
      where contract_id = new.contract_id and version <= truck.contracts_version
      order by version desc limit 1;

      if new.bushels < 0 then
        if 0 > (
          select sum(sign(bushels)) from line
          where load_id = new.load_id and seller_id = new.seller_id and storage_sale_id is null
            and (contract_id, abs(bushels), price, discount) is not distinct from
              (new.contract_id, -new.bushels, new.price, new.discount)
        ) then
          broken = 'reverses_a_whole_line';
        end if;
      elsif new.contract_id is distinct from filled.contract_id then
        broken = 'contract_was_entered';
      elsif truck.delivered_on not between filled.opens_on and filled.deadline then
        broken = 'contract_is_open';
      elsif exists (
        select from contract, lateral (
          select * from contract_history
          where contract_id = contract.id and version <= truck.contracts_version
          order by version desc limit 1
        ) seen
        where seller_id = new.seller_id and remaining > 0
          and truck.delivered_on between seen.opens_on and seen.deadline
          and (new.contract_id is null
            or (seen.deadline, id) < (filled.deadline, new.contract_id))
      ) and (new.kind <> 'storage' or 0 < (
        select sum(bushels) filter (where seller_id = new.seller_id) from line
        where load_id = new.load_id and kind = 'storage'
      )) then
        broken = 'deadline_order';
      elsif new.kind <> 'contract' and not exists (
        select from load_choice
        where load_id = new.load_id and seller_id = new.seller_id and excess = new.kind
      ) then
        broken = 'excess_goes_where_chosen';
      elsif new.kind <> 'storage' and new.price is distinct from coalesce(filled.price, (
        select price from cash_price_history
        where starts_on <= truck.delivered_on and stood_in @> truck.postings_version
        order by starts_on desc limit 1
      )) then
        broken = 'sold_at_agreed_price';
      elsif new.discount <> least(truck.discount, new.price) then
        broken = 'carries_loads_discount';
      end if;

      if broken is not null then
        raise check_violation using
          message = 'the transaction would break the rule ' || broken, constraint = broken;
      end if;
      return null;
    end $$
    """,
)
