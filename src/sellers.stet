// The farmers and landlords who sell to the elevator.
import error
import json { Json }
import sql { Row }
import server/db { Page, Tx }
import server/http { Created }
import server/row
import server/verbs { Verbs }
import ./access { Bearer, Manager, User }
import ./api { Added, Name, Paging }
import ./rules/portions { Excess }

pub fn add_routes(edit router: http.Router<Bearer>) {
  router.query("GET /sellers", list_sellers)
  router.change("POST /sellers", add_seller)
  router.change("PUT /sellers/:id/excess", choose_excess)
}

data Seller is Json, Row { id: Int, name: Text, excess: Excess }

fn list_sellers(user: User, edit tx: Tx, paging: Paging) -> Page<Seller> {
  tx.page<Seller>(user.sellers(), "id", paging.page())
}

// Storage is the default, so that nobody's corn is sold unless they ask.
data NewSeller is Json { name: Name, excess: Excess = :storage }

fn add_seller(manager: Manager, edit tx: Tx, new: NewSeller) -> Created<Added> {
  Created(row.required(tx.execute_one<Added>("""
    insert into {manager.user.sellers()} (name, excess) values ({new.name}, {new.excess})
    returning *
    """)))
}

data Choice is Json { excess: Excess }

fn choose_excess(user: User, edit tx: Tx, id: Int, choice: Choice) {
  tx.must_change("update {user.sellers()} set excess = {choice.excess} where id = {id}")
}

// Refuses a request whose body names a seller who doesn't exist.
pub fn check_exists(edit tx: Tx, manager: Manager, id: Int) {
  if tx.find<Seller>(manager.user.sellers(), id) is none {
    fail error.new(422, "There's no such seller.", code: "unknown_seller")
  }
}
