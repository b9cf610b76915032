// Finds the posting that stands on a day: the latest one for that day or an earlier one.
import error
import json { AsText }
import sql
import time { Date }
import server/db { Tx }
import ./access { Staff }
import ./rules/charging { Rate }
import ./rules/grading { Tables }
import ./rules/units { Bid }

type Latest {}

// Ends a query on any kind of posting, or on its history.
fn latest_by(day: Date) -> sql.Fragment<Latest> {
  "starts_on <= {day} order by starts_on desc limit 1"
}

pub fn no_cash_price() -> error.Error {
  error.conflict("No cash price is posted for that day.", code: "no_cash_price")
}

// ## As now posted

// A new load is graded by these. It can't use the history yet, since it has no postings_version
// until it's saved, and it's saved with its grade.
pub fn tables_on(edit tx: Tx, day: Date) -> Tables? {
  found =
    try tx.one<AsText<Tables>>("select tables from {access.posted_tables()} where {latest_by(day)}")
  found.value
}

pub fn cash_price_on(edit tx: Tx, day: Date) -> Bid? {
  tx.one<Bid>("select price from {access.cash_prices()} where {latest_by(day)}")
}

pub fn storage_rate_on(edit tx: Tx, day: Date) -> Rate? {
  tx.one<Rate>("select * from {access.storage_rates()} where {latest_by(day)}")
}

// ## As a saved load sees them

pub fn tables_seen_by_load(edit tx: Tx, staff: Staff, load_id: Int, day: Date) -> Tables? {
  found = try tx.one<AsText<Tables>>("""
    select tables from {staff.tables_history()}
    where stood_in @> (select postings_version from {staff.loads()} where id = {load_id})
      and {latest_by(day)}
    """)
  found.value
}

// A new load is saved before it's divided, so it shares this with corrections. Its version is the
// latest in its transaction, so the history then agrees with what's posted.
pub fn cash_price_seen_by_load(edit tx: Tx, staff: Staff, load_id: Int, day: Date) -> Bid? {
  tx.one<Bid>("""
    select price from {staff.price_history()}
    where stood_in @> (select postings_version from {staff.loads()} where id = {load_id})
      and {latest_by(day)}
    """)
}
