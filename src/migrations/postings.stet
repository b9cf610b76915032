// Tables, cash prices and storage rates, and the history of the first two.
import server/db

pub const create_postings = db.step(
  "create_postings",
  """
    create table posted_tables (starts_on date primary key, tables jsonb not null);
    create table cash_price (
      starts_on date primary key,
      price numeric(8, 4) not null check (price > 0))
    """,
)

pub const create_storage_rate = db.step(
  "create_storage_rate",
  """
    create table storage_rate (
      starts_on date primary key,
      per_day numeric(5, 4) not null check (per_day between 0 and 1),
      free_days integer not null check (free_days between 0 and 365))
    """,
)

// Each change to the tables or the cash prices makes a new version of them all, and a load sees
// the one that it's marked with. The counter is a row, for the same reason as the contracts'.
// A row of either history has the range of versions that its posting stood in.
pub const create_postings_version = db.step(
  "create_postings_version",
  """
    create table postings_version (latest bigint not null);
    insert into postings_version values (0);
    create function latest_postings_version() returns bigint language sql stable
      as 'select latest from postings_version'
    """,
)

pub const create_posted_tables_history = db.step(
  "create_posted_tables_history",
  """
    create table posted_tables_history (
      starts_on date not null,
      stood_in int8range not null,
      tables jsonb not null,
      primary key (starts_on, stood_in));
    create function keep_tables() returns trigger language plpgsql as $$
    declare version bigint;
    begin
      update postings_version set latest = latest + 1 returning latest into version;
      update posted_tables_history set stood_in = int8range(lower(stood_in), version)
      where starts_on = old.starts_on and upper_inf(stood_in);
      if tg_op <> 'DELETE' then
        insert into posted_tables_history
        values (new.starts_on, int8range(version, null), new.tables);
      end if;
      return null;
    end $$;
    create trigger keep_tables after insert or update or delete on posted_tables
      for each row execute function keep_tables();
    insert into posted_tables_history select starts_on, int8range(0, null), tables from posted_tables
    """,
)

pub const create_cash_price_history = db.step(
  "create_cash_price_history",
  """
    create table cash_price_history (
      starts_on date not null,
      stood_in int8range not null,
      price numeric(8, 4) not null,
      primary key (starts_on, stood_in));
    create function keep_price() returns trigger language plpgsql as $$
    declare version bigint;
    begin
      update postings_version set latest = latest + 1 returning latest into version;
      update cash_price_history set stood_in = int8range(lower(stood_in), version)
      where starts_on = old.starts_on and upper_inf(stood_in);
      if tg_op <> 'DELETE' then
        insert into cash_price_history
        values (new.starts_on, int8range(version, null), new.price);
      end if;
      return null;
    end $$;
    create trigger keep_price after insert or update or delete on cash_price
      for each row execute function keep_price();
    insert into cash_price_history select starts_on, int8range(0, null), price from cash_price
    """,
)
