// Scale operators record each truck. Its load is graded, divided and applied in one transaction.
import error
import format { Flat }
import json { Json }
import sql { Row }
import time { Date }
import server/db { Page, Tx }
import server/http { Created }
import server/row_ids { Id }
import server/verbs { Verbs }
import ./access { Bearer, Loads, Staff, User }
import ./api { Paging }
import ./calendar
import ./contracts { seen_by_loads }
import ./farms
import ./ledger { Line }
import ./rules/filling { OpenContract }
import ./rules/grading { Grade, Tables }
import ./rules/portions { AlreadySold, Market, NoCashPrice, Portion, Share }
import ./rules/units { Bushels, Percent, Pounds }
import ./standing

pub fn add_routes(edit router: http.Router<Bearer>) {
  router.query("GET /loads", list_loads)
  router.query("GET /loads/:id", show_load)
  router.change("POST /loads", record_load)
}

// What the operator reads off the scale and the tester.
pub data Reading is Json, Row {
  farm_id: Int,
  delivered_on: Date,
  gross_pounds: Pounds,
  tare_pounds: Pounds,
  moisture: Percent,
  damage: Percent,
}

pub data Load is Json, Row {
  id: Id<Loads>,
  ticket: Text,
  reading: Flat<Reading>,
  grade: Flat<Grade>,
  is_void: Bool,
  recorded_by: Int,
  recorded_at: Moment,
}

data Filter is http.Query { farm_id: Int?, ticket: Text? }

fn list_loads(user: User, edit tx: Tx, filter: Filter, paging: Paging) -> Page<Load> {
  var rows = user.loads()
  if filter.farm_id is some(id) { rows = rows.where("farm_id = {id}") }
  if filter.ticket is some(ticket) { rows = rows.where("lower(ticket) = lower({ticket})") }
  tx.page<Load>(rows, "id", paging.page())
}

pub data LoadView is Json { load: Flat<Load>, lines: List<Line> }

pub fn show_load(user: User, edit tx: Tx, id: Int) -> LoadView {
  LoadView {
    load: Flat(error.found(tx.find<Load>(user.loads(), id))),
    lines: ledger.lines_of(edit tx, user, id),
  }
}

// With no spaces, a slip of the keyboard can't make one ticket look like a second.
pub type Ticket = Text
  where 1 <= it.size <= 40 and it.bytes.all(byte => byte is '!'..='~'),
    "must be 1 to 40 ASCII characters, with no spaces"

pub fn duplicate_ticket() -> error.Error {
  error.conflict("That ticket has been recorded.", code: "duplicate_ticket")
}

data NewLoad is Json { ticket: Ticket, reading: Flat<Reading> }

fn record_load(staff: Staff, edit tx: Tx, new: NewLoad) -> Created<LoadView> {
  reading = new.reading.value
  farms.check_takes_loads(edit tx, staff, reading.farm_id)

  grade = reading.grade(standing.tables_on(edit tx, reading.delivered_on))
  id = tx.execute_one<Int>("""
    insert into {staff.loads()} (
      ticket, farm_id, delivered_on, gross_pounds, tare_pounds, moisture, damage,
      bushels, discount, recorded_by)
    values (
      {new.ticket}, {reading.farm_id}, {reading.delivered_on}, {reading.gross_pounds},
      {reading.tare_pounds}, {reading.moisture}, {reading.damage},
      {grade.bushels}, {grade.discount}, {staff.user.id})
    on conflict do nothing returning id
    """)
    else fail duplicate_ticket()

  save_choices(edit tx, staff, id, reading.farm_id)
  divided = work_out_portions(edit tx, staff, id, reading, grade, sold: Map())
  ledger.add_portions(edit tx, staff, id, divided)
  Created(show_load(staff.user, edit tx, id))
}

pub fn Reading.grade(self, posted: Tables?) -> Grade {
  error.check(@tare_pounds < @gross_pounds, "The gross weight has to be more than the tare.")
  error.check(@delivered_on <= calendar.today(), "A load can't be dated after today.")
  tables = posted else fail error.conflict("No tables are posted for that day.", code: "no_tables")

  grading.grade(tables, @gross_pounds - @tare_pounds, @moisture, @damage) catch e {
    fail match e {
      :too_wet => error.new(422, "The moisture is past the table.", code: "too_wet")
      :too_damaged => error.new(422, "The damage is past the table.", code: "too_damaged")
    }
  }
}

pub fn stored_corn_sold() -> error.Error {
  error.conflict(
    "That would change corn that's been sold out of storage.",
    code: "stored_corn_sold",
  )
}

// Each seller's choice for their excess is kept with the load the first time. Otherwise a
// correction could sell stored corn, or undo a sale, because they had since changed their mind.
// A seller who was added after the load came in had no choice then, so their present one is used.
pub fn save_choices(edit tx: Tx, staff: Staff, load_id: Int, farm_id: Int) {
  tx.execute("""
    insert into {staff.load_choices()} (load_id, seller_id, excess)
    select {load_id}, id, coalesce((
      select choice_history.excess from {staff.choice_history()}
      where seller_id = seller.id and after_load_id < {load_id}
      order by after_load_id desc limit 1
    ), excess)
    from {staff.user.sellers()}
    where id in (select seller_id from {staff.shares()} where farm_id = {farm_id})
    on conflict do nothing
    """)
}

// Finds where each share goes, less what its seller has `sold` from the load. It only reads, so the
// load has to be saved already, with the choices of the sellers on the reading's farm.
pub fn work_out_portions(
  edit tx: Tx,
  staff: Staff,
  load_id: Int,
  reading: Reading,
  grade: Grade,
  sold: Map<Int, Bushels>,
) -> List<Portion> {
  var shares = shares_in(edit tx, staff, load_id, reading.farm_id)
  for seller_id, bushels in sold {
    edit share =
      shares.first_where(each => each.seller_id == seller_id) else fail stored_corn_sold()
    share.sold = bushels
  }

  day = reading.delivered_on
  contracts = contracts_with_room(edit tx, staff, load_id, shares, day)
  cash_price = standing.cash_price_seen_by_load(edit tx, staff, load_id, day)

  portions.divide(grade, shares, Market { day, contracts, cash_price }) catch e {
    fail match e {
      AlreadySold(_) => stored_corn_sold()
      NoCashPrice(_) => standing.no_cash_price()
    }
  }
}

fn shares_in(edit tx: Tx, staff: Staff, load_id: Int, farm_id: Int) -> List<Share> {
  tx.all<Share>("""
    select seller_id, percent, excess, 0::numeric as sold
    from {staff.shares()} join {staff.load_choices()} using (seller_id)
    where farm_id = {farm_id} and load_id = {load_id} order by seller_id
    """)
}

// What a load that's being corrected already has on a contract counts as room for it, unless a sale
// put it there.
fn contracts_with_room(
  edit tx: Tx,
  staff: Staff,
  load_id: Int,
  shares: [Share],
  day: Date,
) -> List<OpenContract> {
  tx.all<OpenContract>("""
    select id, seller_id, opens_on, deadline, price, remaining + coalesce(own, 0) as remaining
    from {seen_by_loads(staff)} seen left join (
      select contract_id, sum(bushels) as own from {staff.lines()}
      where load_id = {load_id} and storage_sale_id is null group by contract_id
    ) applied on contract_id = id
    where load_id = {load_id} and seller_id = any({shares.map(share => share.seller_id)})
      and (remaining > 0 or own > 0) and deadline >= {day}
    """)
}
