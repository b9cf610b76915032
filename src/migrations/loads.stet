// Loads, their corrections, and the choices that are kept with them.
import server/db
import server/db_rules

// `create_correction` replaces recorded_once, so that a void load frees its ticket.
pub const create_load = db.step(
  "create_load",
  """
    create table load (
      id bigserial primary key,
      ticket text not null,
      farm_id bigint not null references farm,
      delivered_on date not null,
      gross_pounds integer not null,
      tare_pounds integer not null check (tare_pounds < gross_pounds),
      moisture numeric(7, 4) not null,
      damage numeric(7, 4) not null,
      bushels numeric(11, 2) not null,
      discount numeric(8, 4) not null,
      recorded_by bigint not null references account,
      recorded_at timestamptz not null default now());
    create unique index recorded_once on load (lower(ticket));
    create index load_by_farm on load (farm_id, id)
    """,
)

pub const portions_add_up = db_rules.always(
  "portions_add_up",
  "load",
  "bushels = (select coalesce(sum(bushels), 0) from line where load_id = load.id)",
)

pub const create_correction = db.step(
  "create_correction",
  """
    create table correction (
      id bigserial primary key,
      load_id bigint not null references load,
      reason text not null,
      earlier_reading jsonb not null,
      corrected_by bigint not null references account,
      corrected_at timestamptz not null default now(),
      unique (load_id, id));
    alter table line
      add column correction_id bigint,
      add foreign key (load_id, correction_id) references correction (load_id, id);
    alter table load
      add column is_void boolean not null default false,
      add check (not is_void or bushels = 0);
    drop index recorded_once;
    create unique index recorded_once on load (lower(ticket)) where not is_void;
    create index load_by_ticket on load (lower(ticket));
    create table load_choice (
      load_id bigint not null references load,
      seller_id bigint not null references seller,
      excess text not null,
      primary key (load_id, seller_id))
    """,
)

// Each seller has their percentage to within a hundredth of a bushel, and nobody else has any.
// This is a plain trigger because it finds rows both by load and by farm, so db_rules would
// have all loads take turns to commit, which is seven times slower. It needs no lock of its
// own, since shares never change, and portions_add_up has one load's writers take turns.
pub const sellers_get_their_shares = db.step(
  "sellers_get_their_shares",
  """
    create function check_shares() returns trigger language plpgsql as $$
    declare checked load;
    begin
      if tg_table_name = 'load' then
        select * into checked from load where id = new.id;
      else
        select * into checked from load where id = new.load_id;
      end if;

      if exists (
        select from (select * from farm_share where farm_id = checked.farm_id) share
        full join (
          select seller_id, sum(bushels) as got from line
          where load_id = checked.id group by seller_id
        ) part using (seller_id)
        where abs(coalesce(got, 0) - checked.bushels * coalesce(percent, 0) / 100) >= 0.01
      ) then
        raise check_violation using
          message = 'the transaction would break the rule sellers_get_their_shares',
          constraint = 'sellers_get_their_shares';
      end if;
      return null;
    end $$;
    create constraint trigger sellers_get_their_shares after insert on line
      initially deferred for each row execute function check_shares();
    create constraint trigger sellers_get_their_shares after update on load
      initially deferred for each row execute function check_shares()
    """,
)

// The loads that are already there get the version at the upgrade.
pub const add_load_contracts_version = db.step(
  "add_load_contracts_version",
  """
    create function latest_contracts_version() returns bigint language sql stable
      as 'select latest from contracts_version';
    alter table load
      add column contracts_version bigint not null default latest_contracts_version()
    """,
)

// The farm that a correction left its load on. It's stored, and not found from the next
// correction, because two that race can get their ids in the other order. An older build
// wouldn't fill it in, and would show every reason to a load's new sellers.
pub const add_correction_later_farm = db.step(
  "add_correction_later_farm",
  """
    alter table correction add column later_farm_id bigint references farm;
    update correction set later_farm_id = coalesce(
      (
        select (earlier_reading->>'farm_id')::bigint from correction next
        where next.load_id = correction.load_id and next.id > correction.id
        order by next.id limit 1),
      (select farm_id from load where load.id = correction.load_id));
    alter table correction alter column later_farm_id set not null
    """,
).block_rollback()

// It's null unless the correction changed the ticket.
pub const add_correction_earlier_ticket =
  db.step("add_correction_earlier_ticket", "alter table correction add column earlier_ticket text")

// The loads that are already there get the version at the upgrade. An older build would
// correct any load by the latest.
pub const add_load_postings_version = db.step(
  "add_load_postings_version",
  """
    alter table load
      add column postings_version bigint not null default latest_postings_version()
    """,
).block_rollback()
