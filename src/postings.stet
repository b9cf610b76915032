// The routes by which a manager posts tables, cash prices and storage rates. Each stands from its
// day until the next, and standing.stet looks them up.
import error
import format { Flat }
import json { AsText, Json }
import sql { Row }
import time { Date }
import server/db { Page, Tx }
import server/http
import server/verbs { Verbs }
import ./access { Bearer, Manager, User }
import ./api { Paging }
import ./rules/charging { Rate }
import ./rules/grading { Tables }
import ./rules/units { Bid }
import ./standing

pub fn add_routes(edit router: http.Router<Bearer>) {
  // Each of a page's 200 postings can have thousands of rows.
  router.with(http.Options { cpu: 10s }, group => group.query("GET /tables", list_tables))
  router.query("GET /tables/:day", show_tables)
  router.change("PUT /tables/:day", post_tables)
  router.change("DELETE /tables/:day", remove_tables)

  router.query("GET /cash-prices", list_cash_prices)
  router.query("GET /cash-prices/:day", show_cash_price)
  router.change("PUT /cash-prices/:day", post_cash_price)
  router.change("DELETE /cash-prices/:day", remove_cash_price)

  router.query("GET /storage-rates", list_storage_rates)
  router.query("GET /storage-rates/:day", show_storage_rate)
  router.change("PUT /storage-rates/:day", post_storage_rate)
  router.change("DELETE /storage-rates/:day", remove_storage_rate)
}

// ## Tables

data TablesRow is Row { starts_on: Date, tables: AsText<Tables> }
data DatedTables is Json { starts_on: Date, tables: Flat<Tables> }

fn list_tables(_: User, edit tx: Tx, paging: Paging) -> Page<DatedTables> {
  page = tx.page<TablesRow>(access.posted_tables(), "starts_on", paging.page())
  items =
    page.items.map(row => DatedTables { starts_on: row.starts_on, tables: Flat(row.tables.value) })
  Page { items, next: page.next }
}

fn show_tables(_: User, edit tx: Tx, day: Date) -> Tables {
  error.found(standing.tables_on(edit tx, day))
}

fn post_tables(manager: Manager, edit tx: Tx, day: Date, tables: Tables) {
  tx.execute("""
    insert into {manager.posted_tables()} (starts_on, tables) values ({day}, {AsText(tables)})
    on conflict (starts_on) do update set tables = excluded.tables
    """)
}

fn remove_tables(manager: Manager, edit tx: Tx, day: Date) {
  tx.must_change("delete from {manager.posted_tables()} where starts_on = {day}")
}

// ## Cash prices

data DatedPrice is Json, Row { starts_on: Date, price: Bid }

fn list_cash_prices(_: User, edit tx: Tx, paging: Paging) -> Page<DatedPrice> {
  tx.page<DatedPrice>(access.cash_prices(), "starts_on", paging.page())
}

data CashPrice is Json { price: Bid }

fn show_cash_price(_: User, edit tx: Tx, day: Date) -> CashPrice {
  CashPrice { price: error.found(standing.cash_price_on(edit tx, day)) }
}

fn post_cash_price(manager: Manager, edit tx: Tx, day: Date, new: CashPrice) {
  tx.execute("""
    insert into {manager.cash_prices()} (starts_on, price) values ({day}, {new.price})
    on conflict (starts_on) do update set price = excluded.price
    """)
}

fn remove_cash_price(manager: Manager, edit tx: Tx, day: Date) {
  tx.must_change("delete from {manager.cash_prices()} where starts_on = {day}")
}

// ## Storage rates

data DatedRate is Json, Row { starts_on: Date, rate: Flat<Rate> }

fn list_storage_rates(_: User, edit tx: Tx, paging: Paging) -> Page<DatedRate> {
  tx.page<DatedRate>(access.storage_rates(), "starts_on", paging.page())
}

fn show_storage_rate(_: User, edit tx: Tx, day: Date) -> Rate {
  error.found(standing.storage_rate_on(edit tx, day))
}

fn post_storage_rate(manager: Manager, edit tx: Tx, day: Date, rate: Rate) {
  tx.execute("""
    insert into {manager.storage_rates()} (starts_on, per_day, free_days)
    values ({day}, {rate.per_day}, {rate.free_days})
    on conflict (starts_on) do update set per_day = excluded.per_day, free_days = excluded.free_days
    """)
}

fn remove_storage_rate(manager: Manager, edit tx: Tx, day: Date) {
  tx.must_change("delete from {manager.storage_rates()} where starts_on = {day}")
}
