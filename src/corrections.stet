// A load is corrected or voided by further lines, which go in each seller's next settlement.
import error
import format { Flat }
import json { AsText, Json }
import sql { Row }
import time { Date }
import server/db { Page, Tx }
import server/http
import server/row
import server/verbs { Verbs }
import ./access { Bearer, Staff, User }
import ./api { Paging, Reason, Voiding }
import ./farms
import ./ledger { Line }
import ./loads { Load, LoadView, Reading, Ticket }
import ./rules/portions { Portion }
import ./rules/restating
import ./rules/units { Bushels, Percent, Pounds }
import ./standing

pub fn add_routes(edit router: http.Router<Bearer>) {
  router.query("GET /loads/:id/corrections", list_corrections)
  router.change("POST /loads/:id/corrections", correct_load)
  router.change("POST /loads/:id/void", void_load)
}

data Correction is Json, Row {
  id: Int,
  reason: Text,
  earlier_reading: AsText<Reading>,
  earlier_ticket: Text?,
  corrected_by: Int,
  corrected_at: Moment,
}

fn list_corrections(user: User, edit tx: Tx, id: Int, paging: Paging) -> Page<Correction> {
  rows = user.corrections().where("load_id = {id}")

  // A seller who used to share in the load has at least the correction that took it from them.
  if tx.one<Int>("select id from {rows} limit 1") is none {
    _ = error.found(tx.find<Load>(user.loads(), id))
  }

  tx.page<Correction>(rows, "id", paging.page())
}

// What's left out stays as it is.
data Changes is Json {
  reason: Reason,
  ticket: Ticket?,
  farm_id: Int?,
  delivered_on: Date?,
  gross_pounds: Pounds?,
  tare_pounds: Pounds?,
  moisture: Percent?,
  damage: Percent?,
  use_current_contracts: Bool = false,
  use_current_postings: Bool = false,
}

fn Changes.applied_to(self, reading: Reading) -> Reading {
  Reading {
    farm_id: @farm_id else reading.farm_id,
    delivered_on: @delivered_on else reading.delivered_on,
    gross_pounds: @gross_pounds else reading.gross_pounds,
    tare_pounds: @tare_pounds else reading.tare_pounds,
    moisture: @moisture else reading.moisture,
    damage: @damage else reading.damage,
  }
}

fn Changes.check_allowed_for(self, user: User) {
  claim succeeds == (user.role is :manager or not (@use_current_contracts or @use_current_postings))

  if user.role is :manager { return }
  if @use_current_contracts {
    fail manager_only("Only a manager can use the current contracts.")
  }

  if @use_current_postings {
    fail manager_only("Only a manager can use the current postings.")
  }
}

fn manager_only(take message: error.Sentence) -> error.Error {
  error.forbidden(message, code: "manager_only")
}

// The load is applied afresh, by the tables, cash prices and contracts as it last saw them. A
// manager can ask for the current postings, the current contracts or both.
fn correct_load(staff: Staff, edit tx: Tx, id: Int, changes: Changes) -> LoadView {
  claim never uses access.posted_tables
  claim never uses access.cash_prices
  claim before adopt_current_contracts(_, _, load_id) {
    changes.use_current_contracts and staff.user.role is :manager and load_id == id
  }

  claim before adopt_current_postings(_, _, load_id) {
    changes.use_current_postings and staff.user.role is :manager and load_id == id
  }

  changes.check_allowed_for(staff.user)
  (load, lines) = correctable_load(edit tx, staff, id)
  if changes.use_current_contracts { adopt_current_contracts(edit tx, staff, id) }
  if changes.use_current_postings { adopt_current_postings(edit tx, staff, id) }

  corrected = regraded(edit tx, staff, load, changes)
  if corrected.ticket != load.ticket { save_ticket(edit tx, staff, id, corrected.ticket) }

  sold = sold_by_seller(lines)
  if not (sold.is_empty() or has_same_terms(load, corrected)) { fail loads.stored_corn_sold() }

  loads.save_choices(edit tx, staff, id, corrected.reading.value.farm_id)
  wanted = wanted_portions(edit tx, staff, corrected, sold)
  correction_id = add_correction(edit tx, staff, load, corrected, changes.reason)
  ledger.add_portions(edit tx, staff, id, further_lines(lines, wanted), correction_id)

  // This writes the fields that differ, and the ticket has been saved already.
  tx.save(staff.loads(), Load { ..copy load, ticket: corrected.ticket }, corrected)
  loads.show_load(staff.user, edit tx, id)
}

fn void_load(staff: Staff, edit tx: Tx, id: Int, voiding: Voiding) -> LoadView {
  (load, lines) = correctable_load(edit tx, staff, id)
  if not sold_by_seller(lines).is_empty() { fail loads.stored_corn_sold() }

  correction_id = add_correction(edit tx, staff, load, later: load, voiding.reason)
  ledger.add_portions(edit tx, staff, id, further_lines(lines, wanted: []), correction_id)
  tx.must_change("update {staff.loads()} set is_void = true, bushels = 0 where id = {id}")
  loads.show_load(staff.user, edit tx, id)
}

fn correctable_load(edit tx: Tx, staff: Staff, id: Int) -> (Load, List<Line>) {
  load = error.found(tx.find<Load>(staff.loads(), id))
  if load.is_void { fail error.conflict("That load is void.", code: "load_void") }

  lines = ledger.lines_of(edit tx, staff.user, id)
  is_settled = lines.any(line => line.settlement_id is not none)
  if is_settled and staff.user.role is not :manager {
    fail error.forbidden("Only a manager can correct a settled load.", code: "load_settled")
  }

  (load, lines)
}

fn adopt_current_contracts(edit tx: Tx, staff: Staff, id: Int) {
  tx.must_change(
    "update {staff.loads()} set contracts_version = latest_contracts_version() where id = {id}"
  )
}

fn adopt_current_postings(edit tx: Tx, staff: Staff, id: Int) {
  tx.must_change(
    "update {staff.loads()} set postings_version = latest_postings_version() where id = {id}"
  )
}

// The load as it will be, graded by the tables that it sees.
fn regraded(edit tx: Tx, staff: Staff, load: Load, changes: Changes) -> Load {
  reading = changes.applied_to(load.reading.value)
  farms.check_exists(edit tx, staff, reading.farm_id)
  tables = standing.tables_seen_by_load(edit tx, staff, load.id.value, reading.delivered_on)
  Load {
    ..copy load,
    ticket: changes.ticket else load.ticket,
    reading: Flat(reading),
    grade: Flat(reading.grade(tables)),
  }
}

// The unique index decides, since a query wouldn't see a load that another scale is recording.
fn save_ticket(edit tx: Tx, staff: Staff, id: Int, ticket: Str) {
  _ = tx.try_execute("update {staff.loads()} set ticket = {ticket} where id = {id}") catch e {
    fail if e.cause is :duplicate("recorded_once") { loads.duplicate_ticket() } else { e }
  }
}

// Leaves out those who have sold nothing. A void sale has put back all that it took.
fn sold_by_seller(lines: [Line]) -> Map<Int, Bushels> {
  withdrawals = lines
    .map(line => line.entry.value)
    .filter(entry => entry.storage_sale_id is not none and entry.kind is :storage)

  var sold = Map<Int, Bushels>()
  for seller_id, entries in withdrawals.group_by(entry => entry.seller_id) {
    bushels = -entries.sum(entry => entry.bushels)
    if bushels > 0 { sold[seller_id] = bushels }
  }

  sold
}

// A sale's earnings rest on its load's discount, and its charge on its load's day.
fn has_same_terms(load: Load, corrected: Load) -> Bool {
  corrected.reading.value.delivered_on == load.reading.value.delivered_on
    and corrected.grade.value.discount == load.grade.value.discount
}

// Where all of the load's bushels belong, counting those that have been `sold`.
fn wanted_portions(
  edit tx: Tx,
  staff: Staff,
  load: Load,
  sold: Map<Int, Bushels>,
) -> List<Portion> {
  (reading, grade) = (load.reading.value, load.grade.value)
  var wanted = loads.work_out_portions(edit tx, staff, load.id.value, reading, grade, sold)
  for seller_id, bushels in sold { restating.keep_sold(edit wanted, seller_id, bushels) }
  wanted
}

// Saves the correction's own record, without its lines, and returns its id.
fn add_correction(edit tx: Tx, staff: Staff, earlier: Load, later: Load, reason: Str) -> Int {
  earlier_ticket: Str? = if later.ticket != earlier.ticket { earlier.ticket } else { none }
  row.required(tx.execute_one<Int>("""
    insert into {staff.corrections()}
      (load_id, reason, earlier_reading, earlier_ticket, later_farm_id, corrected_by)
    values (
      {earlier.id}, {reason}, {AsText(earlier.reading.value)}, {earlier_ticket},
      {later.reading.value.farm_id}, {staff.user.id})
    returning id
    """))
}

// What has to be added to a load's `lines` to bring its portions to `wanted`. Those that belong to
// a sale are left as they are.
fn further_lines(lines: [Line], wanted: [Portion]) -> List<Portion> {
  recorded = lines
    .filter(line => line.entry.value.storage_sale_id is none)
    .map(line => line.entry.value.portion())
  restating.further_lines(recorded, wanted)
}
