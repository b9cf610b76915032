// Nothing here is in force. These are earlier versions of check_new_line, which stay because
// they've run on real databases. Today's is `check_new_lines_by_price_history`, in lines.stet.
import server/db

// The next step replaces this function, and `create_storage_sale` replaces its trigger.
pub const check_new_lines = db.step(
  "check_new_lines",
  """
    create function check_new_line() returns trigger language plpgsql as $$
    declare
      truck load;
      filled contract;
      broken text;
    begin
      select * into truck from load where id = new.load_id;
      select * into filled from contract where id = new.contract_id;

      if new.bushels < 0 then
        if 0 > (
          select sum(sign(bushels)) from line
          where load_id = new.load_id and seller_id = new.seller_id
            and (contract_id, abs(bushels), price, discount) is not distinct from
              (new.contract_id, -new.bushels, new.price, new.discount)
        ) then
          broken = 'reverses_a_whole_line';
        end if;
      elsif truck.delivered_on not between filled.opens_on and filled.deadline then
        broken = 'contract_is_open';
      elsif exists (
        select from contract
        where seller_id = new.seller_id and remaining > 0
          and truck.delivered_on between opens_on and deadline
          and (filled.id is null or (deadline, id) < (filled.deadline, filled.id))
      ) then
        broken = 'deadline_order';
      elsif new.kind <> 'contract' and not exists (
        select from load_choice
        where load_id = new.load_id and seller_id = new.seller_id and excess = new.kind
      ) then
        broken = 'excess_goes_where_chosen';
      elsif new.kind <> 'storage' and new.price is distinct from coalesce(filled.price, (
        select price from cash_price where starts_on <= truck.delivered_on
        order by starts_on desc limit 1
      )) then
        broken = 'sold_at_agreed_price';
      elsif new.discount <> least(truck.discount, new.price) then
        broken = 'carries_loads_discount';
      end if;

      if broken is not null then
        raise check_violation using
          message = 'the transaction would break the rule ' || broken, constraint = broken;
      end if;
      return null;
    end $$;
    create constraint trigger check_new_lines after insert on line
      initially deferred for each row execute function check_new_line()
    """,
)

// The next step replaces this one, which began to use the contracts that a load sees.
pub const check_new_lines_by_contract_history = db.step(
  "check_new_lines_by_contract_history",
  """
    create or replace function check_new_line() returns trigger language plpgsql as $$
    declare
      truck load;
      filled contract_history;
      broken text;
    begin
      select * into truck from load where id = new.load_id;
      select * into filled from contract_history
      where contract_id = new.contract_id and version <= truck.contracts_version
      order by version desc limit 1;

      if new.bushels < 0 then
        if 0 > (
          select sum(sign(bushels)) from line
          where load_id = new.load_id and seller_id = new.seller_id
            and (contract_id, abs(bushels), price, discount) is not distinct from
              (new.contract_id, -new.bushels, new.price, new.discount)
        ) then
          broken = 'reverses_a_whole_line';
        end if;
      elsif new.contract_id is distinct from filled.contract_id then
        broken = 'contract_was_entered';
      elsif truck.delivered_on not between filled.opens_on and filled.deadline then
        broken = 'contract_is_open';
      elsif exists (
        select from contract, lateral (
          select * from contract_history
          where contract_id = contract.id and version <= truck.contracts_version
          order by version desc limit 1
        ) seen
        where seller_id = new.seller_id and remaining > 0
          and truck.delivered_on between seen.opens_on and seen.deadline
          and (new.contract_id is null
            or (seen.deadline, id) < (filled.deadline, new.contract_id))
      ) then
        broken = 'deadline_order';
      elsif new.kind <> 'contract' and not exists (
        select from load_choice
        where load_id = new.load_id and seller_id = new.seller_id and excess = new.kind
      ) then
        broken = 'excess_goes_where_chosen';
      elsif new.kind <> 'storage' and new.price is distinct from coalesce(filled.price, (
        select price from cash_price where starts_on <= truck.delivered_on
        order by starts_on desc limit 1
      )) then
        broken = 'sold_at_agreed_price';
      elsif new.discount <> least(truck.discount, new.price) then
        broken = 'carries_loads_discount';
      end if;

      if broken is not null then
        raise check_violation using
          message = 'the transaction would break the rule ' || broken, constraint = broken;
      end if;
      return null;
    end $$
    """,
)

// `check_new_lines_by_price_history` replaces this one, which began to allow for sales.
pub const check_new_lines_beside_sales = db.step(
  "check_new_lines_beside_sales",
  """
    create or replace function check_new_line() returns trigger language plpgsql as $$
    declare
      truck load;
      filled contract_history;
      broken text;
    begin
      select * into truck from load where id = new.load_id;
      select * into filled from contract_history
      where contract_id = new.contract_id and version <= truck.contracts_version
      order by version desc limit 1;

      if new.bushels < 0 then
        if 0 > (
          select sum(sign(bushels)) from line
          where load_id = new.load_id and seller_id = new.seller_id and storage_sale_id is null
            and (contract_id, abs(bushels), price, discount) is not distinct from
              (new.contract_id, -new.bushels, new.price, new.discount)
        ) then
          broken = 'reverses_a_whole_line';
        end if;
      elsif new.contract_id is distinct from filled.contract_id then
        broken = 'contract_was_entered';
      elsif truck.delivered_on not between filled.opens_on and filled.deadline then
        broken = 'contract_is_open';
      elsif exists (
        select from contract, lateral (
          select * from contract_history
          where contract_id = contract.id and version <= truck.contracts_version
          order by version desc limit 1
        ) seen
        where seller_id = new.seller_id and remaining > 0
          and truck.delivered_on between seen.opens_on and seen.deadline
          and (new.contract_id is null
            or (seen.deadline, id) < (filled.deadline, new.contract_id))
      ) and (new.kind <> 'storage' or 0 < (
        select sum(bushels) filter (where seller_id = new.seller_id) from line
        where load_id = new.load_id and kind = 'storage'
      )) then
        broken = 'deadline_order';
      elsif new.kind <> 'contract' and not exists (
        select from load_choice
        where load_id = new.load_id and seller_id = new.seller_id and excess = new.kind
      ) then
        broken = 'excess_goes_where_chosen';
      elsif new.kind <> 'storage' and new.price is distinct from coalesce(filled.price, (
        select price from cash_price where starts_on <= truck.delivered_on
        order by starts_on desc limit 1
      )) then
        broken = 'sold_at_agreed_price';
      elsif new.discount <> least(truck.discount, new.price) then
        broken = 'carries_loads_discount';
      end if;

      if broken is not null then
        raise check_violation using
          message = 'the transaction would break the rule ' || broken, constraint = broken;
      end if;
      return null;
    end $$
    """,
)
