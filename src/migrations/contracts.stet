// Contracts, and the history of their terms.
import server/db
import server/db_rules

pub const create_contract = db.step(
  "create_contract",
  """
    create table contract (
      id bigserial primary key,
      seller_id bigint not null references seller,
      bushels numeric(11, 2) not null,
      price numeric(8, 4) not null check (price > 0),
      opens_on date not null,
      deadline date not null check (deadline >= opens_on),
      delivered numeric(11, 2) not null default 0,
      remaining numeric(11, 2) not null generated always as (bushels - delivered) stored,
      constraint never_overfilled check (delivered between 0 and bushels),
      unique (seller_id, id))
    """,
)

pub const deliveries_add_up = db_rules.always(
  "deliveries_add_up",
  "contract",
  "delivered = (select coalesce(sum(bushels), 0) from line where contract_id = contract.id)",
)

// Entering or amending any contract makes a new version of them all, and a load sees the one
// that it's marked with. The counter is a row and not a sequence or a clock, so that versions
// are committed in order, and none can turn up behind one that a load has already seen.
pub const create_contract_history = db.step(
  "create_contract_history",
  """
    create table contracts_version (latest bigint not null);
    insert into contracts_version values (0);
    create table contract_history (
      contract_id bigint not null references contract,
      version bigint not null,
      price numeric(8, 4) not null,
      opens_on date not null,
      deadline date not null,
      primary key (contract_id, version));
    create function keep_terms() returns trigger language plpgsql as $$
    declare version bigint;
    begin
      update contracts_version set latest = latest + 1 returning latest into version;
      insert into contract_history
      values (new.id, version, new.price, new.opens_on, new.deadline);
      return null;
    end $$;
    create trigger keep_terms after insert or update of price, opens_on, deadline on contract
      for each row execute function keep_terms();
    insert into contract_history select id, 0, price, opens_on, deadline from contract
    """,
)
