// Settlements, and the tickets that are kept with them.
import server/db
import server/db_rules

pub const create_settlement = db.step(
  "create_settlement",
  """
    create table settlement (
      id bigserial primary key,
      seller_id bigint not null references seller,
      line_count bigint not null,
      sold_bushels numeric(16, 2) not null,
      stored_bushels numeric(16, 2) not null,
      amount numeric(18, 2) not null,
      settled_by bigint not null references account,
      settled_at timestamptz not null default now(),
      unique (seller_id, id));
    alter table line
      add column settlement_id bigint,
      add constraint pays_own_seller
        foreign key (seller_id, settlement_id) references settlement (seller_id, id);
    create index line_by_settlement on line (settlement_id, id)
      where settlement_id is not null
    """,
)

pub const settlement_adds_up = db_rules.always(
  "settlement_adds_up",
  "settlement",
  """
    amount = (select sum(amount) from line where settlement_id = settlement.id)
    and line_count = (select count(*) from line where settlement_id = settlement.id)
    """,
)

pub const settlement_is_final = db_rules.on_update("settlement_is_final", "settlement", "false")

pub const settled_bushels_add_up = db_rules.always(
  "settled_bushels_add_up",
  "settlement",
  """
    sold_bushels = (
      select coalesce(sum(bushels), 0) from line
      where settlement_id = settlement.id and kind <> 'storage')
    and stored_bushels = (
      select coalesce(sum(bushels), 0) from line
      where settlement_id = settlement.id and kind = 'storage')
    """,
)

pub const add_settlement_storage_charges = db.step(
  "add_settlement_storage_charges",
  "alter table settlement add column storage_charges numeric(18, 2) not null default 0",
)

pub const settled_charges_add_up = db_rules.always(
  "settled_charges_add_up",
  "settlement",
  """
    storage_charges = (
      select coalesce(-sum(amount), 0) from line
      where settlement_id = settlement.id and kind = 'storage_charge')
    """,
)

// A correction rewrites its load, so each settlement keeps its loads' tickets as they stood.
// The ids need no foreign keys, since they're copied from lines, which have them and are kept.
//
// For a settlement that's already there, that's what the load's next correction found. A
// correction's lines say exactly whether it came later, and if it gave that seller none, the
// clock does.
pub const create_settled_ticket = db.step(
  "create_settled_ticket",
  """
    create table settled_ticket (
      settlement_id bigint not null,
      load_id bigint not null,
      ticket text not null,
      delivered_on date not null,
      gross_pounds integer not null,
      tare_pounds integer not null,
      moisture numeric(7, 4) not null,
      damage numeric(7, 4) not null,
      primary key (settlement_id, load_id));
    create function keep_tickets() returns trigger language plpgsql as $$
    begin
      insert into settled_ticket
      select settlement_id, id, ticket, delivered_on, gross_pounds, tare_pounds, moisture, damage
      from (select distinct settlement_id, load_id from changed) settled
      join load on id = load_id where settlement_id is not null
      on conflict do nothing;
      return null;
    end $$;
    create trigger keep_tickets after update on line referencing new table as changed
      for each statement execute function keep_tickets();

    insert into settled_ticket
    select settlement.id, load.id, load.ticket,
      was.delivered_on, was.gross_pounds, was.tare_pounds, was.moisture, was.damage
    from (select distinct settlement_id, load_id from line) settled
    join settlement on settlement.id = settled.settlement_id
    join load on load.id = settled.load_id
    cross join jsonb_populate_record(load, (
      select earlier_reading from correction
      where load_id = load.id and coalesce((
        select bool_or(settlement_id is null or settlement_id > settlement.id) from line
        where load_id = load.id and correction_id = correction.id
          and seller_id = settlement.seller_id
      ), corrected_at > settlement.settled_at)
      order by id limit 1
    )) was
    """,
)

pub const settled_ticket_is_final =
  db_rules.on_update("settled_ticket_is_final", "settled_ticket", "false")

pub const settled_ticket_is_kept =
  db_rules.on_delete("settled_ticket_is_kept", "settled_ticket", "false")
