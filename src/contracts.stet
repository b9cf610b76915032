// A contract is one seller's promise to deliver some bushels, at a price, within a period.
import error
import format { Flat }
import json { Json }
import sql { Row }
import time { Date }
import server/db { Page, Tx }
import server/http { Created }
import server/row
import server/verbs { Verbs }
import ./access { Bearer, Manager, Staff, User }
import ./api { BySeller, Paging }
import ./rules/filling { OpenContract }
import ./rules/units { Bid, Bushels }
import ./sellers

pub fn add_routes(edit router: http.Router<Bearer>) {
  router.query("GET /contracts", list_contracts)
  router.query("GET /contracts/:id", show_contract)
  router.change("POST /contracts", add_contract)
  router.change("PATCH /contracts/:id", amend_contract)
}

data Contract is Json, Row {
  id: Int,
  seller_id: Int,
  bushels: Bushels,
  price: Bid,
  opens_on: Date,
  deadline: Date,
  delivered: Bushels,
  remaining: Bushels,
}

fn list_contracts(user: User, edit tx: Tx, filter: BySeller, paging: Paging) -> Page<Contract> {
  var rows = user.contracts()
  if filter.seller_id is some(seller_id) { rows = rows.where("seller_id = {seller_id}") }
  tx.page<Contract>(rows, "id", paging.page())
}

fn show_contract(user: User, edit tx: Tx, id: Int) -> Contract {
  error.found(tx.find<Contract>(user.contracts(), id))
}

data Terms is Json, Row { bushels: Bushels, price: Bid, opens_on: Date, deadline: Date }

fn Terms.check_period(self) {
  error.check(@opens_on <= @deadline, "The deadline can't be before the contract opens.")
}

data NewContract is Json { seller_id: Int, terms: Flat<Terms> }

fn add_contract(manager: Manager, edit tx: Tx, new: NewContract) -> Created<Contract> {
  terms = new.terms.value
  terms.check_period()
  error.check(terms.bushels > 0, "A new contract has to be for some bushels.")
  sellers.check_exists(edit tx, manager, new.seller_id)
  Created(row.required(tx.execute_one<Contract>("""
    insert into {manager.contracts()} (seller_id, bushels, price, opens_on, deadline)
    values ({new.seller_id}, {terms.bushels}, {terms.price}, {terms.opens_on}, {terms.deadline})
    returning *
    """)))
}

// What's been delivered stays as it was applied. Lowering `bushels` to that cancels the rest.
fn amend_contract(manager: Manager, edit tx: Tx, id: Int, patch: http.Patch<Terms>) -> Contract {
  current = error.found(tx.one<Terms>("select * from {manager.contracts()} where id = {id}"))
  terms = patch.applied_to(current)
  terms.check_period()
  tx.execute_one<Contract>("""
    update {manager.contracts()}
    set bushels = {terms.bushels}, price = {terms.price},
      opens_on = {terms.opens_on}, deadline = {terms.deadline}
    where id = {id} and delivered <= {terms.bushels}
    returning *
    """)
    else fail error.conflict("More than that has been delivered.", code: "already_delivered")
}

pub data SeenContract is Row { load_id: Int, contract: OpenContract }

// Pairs each load with every contract that it sees, so narrow these to a load and its sellers. The
// price and period are those of the load's contracts_version, and what remains is today's.
pub fn seen_by_loads(staff: Staff) -> sql.Rows<SeenContract> {
  """
    select load.id as load_id, contract.id, seller_id, remaining, seen.*
    from {staff.loads()}, {staff.contracts()}, lateral (
      select price, opens_on, deadline from {staff.contract_history()}
      where contract_id = contract.id and version <= load.contracts_version
      order by version desc limit 1
    ) seen
    """
}
