// Accounts, sellers and their farms.
import server/db
import server/db_rules

pub const create_account = db.step(
  "create_account",
  """
    create table account (
      id bigserial primary key,
      name text not null,
      role text not null,
      token_hash bytea unique);
    insert into account (name, role) values ('admin', 'manager')
    """,
)

pub const create_seller = db.step(
  "create_seller",
  """
    create table seller (id bigserial primary key, name text not null, excess text not null);
    alter table account
      add column seller_id bigint references seller,
      add check ((role = 'seller') = (seller_id is not null))
    """,
)

pub const create_farm = db.step(
  "create_farm",
  """
    create table farm (
      id bigserial primary key,
      name text not null,
      tenant_id bigint not null references seller,
      is_retired boolean not null default false);
    create table farm_share (
      farm_id bigint not null references farm,
      seller_id bigint not null references seller,
      percent numeric(7, 4) not null check (percent > 0),
      primary key (farm_id, seller_id));
    create index farm_share_by_seller on farm_share (seller_id)
    """,
)

pub const shares_add_up = db_rules.always(
  "shares_add_up",
  "farm",
  "100 = (select sum(percent) from farm_share where farm_id = farm.id)",
)

pub const share_is_final = db_rules.on_update("share_is_final", "farm_share", "false")

pub const share_is_kept = db_rules.on_delete("share_is_kept", "farm_share", "false")

// The admin's only token is ADMIN_TOKEN, and no route could revoke another.
pub const admin_has_no_stored_token = db.step(
  "admin_has_no_stored_token",
  """
    update account set token_hash = null where id = 1;
    alter table account
      add constraint admin_has_no_stored_token check (id <> 1 or token_hash is null)
    """,
)

// Each of a seller's choices stands for the loads after `after_load_id`, until their next.
pub const create_choice_history = db.step(
  "create_choice_history",
  """
    create table choice_history (
      seller_id bigint not null references seller,
      after_load_id bigint not null,
      excess text not null,
      primary key (seller_id, after_load_id));
    create function keep_choice() returns trigger language plpgsql as $$
    begin
      insert into choice_history select new.id, coalesce(max(id), 0), new.excess from load
      on conflict (seller_id, after_load_id) do update set excess = excluded.excess;
      return null;
    end $$;
    create trigger keep_choice after insert or update of excess on seller
      for each row execute function keep_choice();
    insert into choice_history select id, 0, excess from seller
    """,
)
