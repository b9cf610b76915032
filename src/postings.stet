// The tables, cash prices and storage rates that the manager posts. Each stands from its day until
// the next. A recorded load goes on seeing the tables and prices of its own postings_version.
import error
import json { AsText, Json }
import time { Date }
import server/db { Tx }
import server/http
import server/verbs { Verbs }
import ./access { Bearer, Manager, Staff, User }
import ./rules/charging { Rate }
import ./rules/grading { Tables }
import ./rules/units { Bid }

pub fn add_routes(edit router: http.Router<Bearer>) {
  router.query("GET /tables/:day", show_tables)
  router.change("PUT /tables/:day", post_tables)
  router.query("GET /cash-prices/:day", show_cash_price)
  router.change("PUT /cash-prices/:day", post_cash_price)
  router.query("GET /storage-rates/:day", show_storage_rate)
  router.change("PUT /storage-rates/:day", post_storage_rate)
}

pub fn tables_on(edit tx: Tx, day: Date) -> Tables? {
  found = try tx.one<AsText<Tables>>("""
    select tables from {access.posted_tables()} where starts_on <= {day}
    order by starts_on desc limit 1
    """)
  found.value
}

pub fn tables_seen_by_load(edit tx: Tx, staff: Staff, load_id: Int, day: Date) -> Tables? {
  found = try tx.one<AsText<Tables>>("""
    select tables from {staff.tables_history()} where starts_on <= {day}
      and stood_in @> (select postings_version from {staff.loads()} where id = {load_id})
    order by starts_on desc limit 1
    """)
  found.value
}

fn show_tables(_: User, edit tx: Tx, day: Date) -> Tables { error.found(tables_on(edit tx, day)) }

fn post_tables(manager: Manager, edit tx: Tx, day: Date, tables: Tables) {
  tx.execute("""
    insert into {manager.posted_tables()} (starts_on, tables) values ({day}, {AsText(tables)})
    on conflict (starts_on) do update set tables = excluded.tables
    """)
}

pub fn cash_price_on(edit tx: Tx, day: Date) -> Bid? {
  tx.one<Bid>("""
    select price from {access.cash_prices()} where starts_on <= {day}
    order by starts_on desc limit 1
    """)
}

pub fn cash_price_seen_by_load(edit tx: Tx, staff: Staff, load_id: Int, day: Date) -> Bid? {
  tx.one<Bid>("""
    select price from {staff.price_history()} where starts_on <= {day}
      and stood_in @> (select postings_version from {staff.loads()} where id = {load_id})
    order by starts_on desc limit 1
    """)
}

pub fn no_cash_price() -> error.Error {
  error.conflict("No cash price is posted for that day.", code: "no_cash_price")
}

data CashPrice is Json { price: Bid }

fn show_cash_price(_: User, edit tx: Tx, day: Date) -> CashPrice {
  CashPrice { price: error.found(cash_price_on(edit tx, day)) }
}

fn post_cash_price(manager: Manager, edit tx: Tx, day: Date, new: CashPrice) {
  tx.execute("""
    insert into {manager.cash_prices()} (starts_on, price) values ({day}, {new.price})
    on conflict (starts_on) do update set price = excluded.price
    """)
}

fn show_storage_rate(_: User, edit tx: Tx, day: Date) -> Rate {
  error.found(tx.one<Rate>("""
    select * from {access.storage_rates()} where starts_on <= {day}
    order by starts_on desc limit 1
    """))
}

fn post_storage_rate(manager: Manager, edit tx: Tx, day: Date, rate: Rate) {
  tx.execute("""
    insert into {manager.storage_rates()} (starts_on, per_day, free_days)
    values ({day}, {rate.per_day}, {rate.free_days})
    on conflict (starts_on) do update set per_day = excluded.per_day, free_days = excluded.free_days
    """)
}
