// A settlement closes all of a seller's open lines, and says what the elevator owes for them.
import error
import json { Json }
import sql { Row }
import server/db { Page, Tx }
import server/http { Created }
import server/verbs { Verbs }
import ./access { Bearer, Manager, User }
import ./api { BySeller, Paging }
import ./rules/units { SignedBushels, Usd }
import ./sellers

pub fn add_routes(edit router: http.Router<Bearer>) {
  router.query("GET /settlements", list_settlements)
  router.query("GET /settlements/:id", show_settlement)
  router.change("POST /settlements", add_settlement)
  router.query("GET /sellers/:id/balance", show_balance)
}

data Settlement is Json, Row {
  id: Int,
  seller_id: Int,
  line_count: Int,
  sold_bushels: SignedBushels,
  stored_bushels: SignedBushels,
  storage_charges: Usd,
  amount: Usd,
  settled_by: Int,
  settled_at: Moment,
}

fn list_settlements(user: User, edit tx: Tx, filter: BySeller, paging: Paging) -> Page<Settlement> {
  var rows = user.settlements()
  if filter.seller_id is some(seller_id) { rows = rows.where("seller_id = {seller_id}") }
  tx.page<Settlement>(rows, "id", paging.page())
}

fn show_settlement(user: User, edit tx: Tx, id: Int) -> Settlement {
  error.found(tx.find<Settlement>(user.settlements(), id))
}

data NewSettlement is Json { seller_id: Int }

fn add_settlement(manager: Manager, edit tx: Tx, new: NewSettlement) -> Created<Settlement> {
  sellers.check_exists(edit tx, manager, new.seller_id)
  open_lines = manager.lines().where("seller_id = {new.seller_id} and settlement_id is null")

  settlement = tx.execute_one<Settlement>("""
    insert into {manager.settlements()}
      (seller_id, line_count, sold_bushels, stored_bushels, storage_charges, amount, settled_by)
    select seller_id, count(*),
      coalesce(sum(bushels) filter (where kind <> 'storage'), 0),
      coalesce(sum(bushels) filter (where kind = 'storage'), 0),
      coalesce(-sum(amount) filter (where kind = 'storage_charge'), 0),
      sum(amount), {manager.user.id}
    from {open_lines} group by seller_id
    returning *
    """)
    else fail error.conflict("That seller has nothing to settle.", code: "nothing_to_settle")

  tx.execute("update {open_lines} set settlement_id = {settlement.id}")
  Created(settlement)
}

data Balance is Json, Row { stored_bushels: SignedBushels, unsettled_amount: Usd }

fn show_balance(user: User, edit tx: Tx, id: Int) -> Balance {
  error.found(tx.one<Balance>("""
    select coalesce(sum(bushels) filter (where kind = 'storage'), 0) as stored_bushels,
      coalesce(sum(amount) filter (where settlement_id is null), 0) as unsettled_amount
    from {user.sellers()} left join {user.lines()} on line.seller_id = seller.id
    where seller.id = {id} group by seller.id
    """))
}
