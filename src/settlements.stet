// A settlement closes all of a seller's open lines, and says what the elevator owes for them.
import error
import format { Flat }
import json { Json }
import sql { Row }
import time { Date }
import server/db { Page, Tx }
import server/http { Created }
import server/row_ids { Id }
import server/verbs { Verbs }
import ./access { Bearer, Loads, Manager, User }
import ./api { BySeller, Paging }
import ./rules/units { Percent, Pounds, SignedBushels, Usd }
import ./sellers

pub fn add_routes(edit router: http.Router<Bearer>) {
  router.query("GET /settlements", list_settlements)
  router.query("GET /sellers/:id/balance", show_balance)

  // One settlement can have a row for every load that a seller has delivered.
  router.with(http.Options { cpu: 10s }, group => {
    group.query("GET /settlements/:id", show_settlement)
    group.change("POST /settlements", add_settlement)
  })
}

// What a settlement's lines come to, in all or for one load.
data Totals is Json, Row {
  sold_bushels: SignedBushels,
  stored_bushels: SignedBushels,
  storage_charges: Usd,
  amount: Usd,
}

const totals_of_lines: sql.Sql = """
  coalesce(sum(bushels) filter (where kind <> 'storage'), 0) as sold_bushels,
  coalesce(sum(bushels) filter (where kind = 'storage'), 0) as stored_bushels,
  coalesce(-sum(amount) filter (where kind = 'storage_charge'), 0) as storage_charges,
  sum(amount) as amount
  """

data Settlement is Json, Row {
  id: Int,
  seller_id: Int,
  line_count: Int,
  totals: Flat<Totals>,
  settled_by: Int,
  settled_at: Moment,
}

fn list_settlements(user: User, edit tx: Tx, filter: BySeller, paging: Paging) -> Page<Settlement> {
  var rows = user.settlements()
  if filter.seller_id is some(seller_id) { rows = rows.where("seller_id = {seller_id}") }
  tx.page<Settlement>(rows, "id", paging.page())
}

// A load's scale ticket, as it stood when the settlement was made.
data SettledTicket is Json, Row {
  load_id: Id<Loads>,
  ticket: Text,
  delivered_on: Date,
  gross_pounds: Pounds,
  tare_pounds: Pounds,
  moisture: Percent,
  damage: Percent,
}

data LoadTotals is Row { load_id: Int, totals: Totals }
data SettledLoad is Json { ticket: Flat<SettledTicket>, totals: Flat<Totals> }

// The two are paired here, since Postgres can take a new settlement for a tiny one, and would then
// join them by comparing every ticket with every line.
fn settled_loads(edit tx: Tx, user: User, id: Int) -> List<SettledLoad> {
  kept = tx.all<SettledTicket>("select * from {user.settled_tickets()} where settlement_id = {id}")
  tickets = Map.of(kept, ticket => (ticket.load_id.value, ticket))
  loads = tx.all<LoadTotals>("""
    select load_id, {totals_of_lines} from {user.lines()}
    where settlement_id = {id} group by load_id
    """)

  var rows = loads.map(load => {
    ticket = tickets.get(load.load_id) else panic("keep_tickets saves one for each settled line")
    SettledLoad { ticket: Flat(ticket), totals: Flat(load.totals) }
  })

  rows.sort_by(row => (row.ticket.value.delivered_on, row.ticket.value.load_id.value))
  rows
}

data SettlementView is Json { settlement: Flat<Settlement>, loads: List<SettledLoad> }

fn show_settlement(user: User, edit tx: Tx, id: Int) -> SettlementView {
  SettlementView {
    settlement: Flat(error.found(tx.find<Settlement>(user.settlements(), id))),
    loads: settled_loads(edit tx, user, id),
  }
}

data NewSettlement is Json { seller_id: Int }

fn add_settlement(manager: Manager, edit tx: Tx, new: NewSettlement) -> Created<SettlementView> {
  sellers.check_exists(edit tx, manager, new.seller_id)
  open_lines = manager.lines().where("seller_id = {new.seller_id} and settlement_id is null")

  settlement = tx.execute_one<Settlement>("""
    insert into {manager.settlements()}
      (seller_id, line_count, sold_bushels, stored_bushels, storage_charges, amount, settled_by)
    select seller_id, count(*), {totals_of_lines}, {manager.user.id}
    from {open_lines} group by seller_id
    returning *
    """)
    else fail error.conflict("That seller has nothing to settle.", code: "nothing_to_settle")

  tx.execute("update {open_lines} set settlement_id = {settlement.id}")
  loads = settled_loads(edit tx, manager.user, settlement.id)
  Created(SettlementView { settlement: Flat(settlement), loads })
}

data Balance is Json, Row { stored_bushels: SignedBushels, unsettled_amount: Usd }

fn show_balance(user: User, edit tx: Tx, id: Int) -> Balance {
  error.found(tx.one<Balance>("""
    select coalesce(sum(bushels) filter (where kind = 'storage'), 0) as stored_bushels,
      coalesce(sum(amount) filter (where settlement_id is null), 0) as unsettled_amount
    from {user.sellers()} left join {user.lines()} on line.seller_id = seller.id
    where seller.id = {id} group by seller.id
    """))
}
