// Managers add accounts, and hand out and revoke their tokens.
import error
import json { Json }
import sql { Row }
import server/auth
import server/db { Page, Tx }
import server/http { Created }
import server/row
import server/verbs { Verbs }
import ./access { Bearer, Manager, Role }
import ./api { Added, Name, Paging }
import ./sellers

pub fn add_routes(edit router: http.Router<Bearer>) {
  router.query("GET /accounts", list_accounts)
  router.change("POST /accounts", add_account)

  // A token is never stored, so a retry can't be sent the same one. It gets a new one.
  router.change("POST /accounts/:id/token", replace_token, key: :ignored)
  router.change("DELETE /accounts/:id/token", revoke_token)
}

data Account is Json, Row { id: Int, name: Text, role: Role, seller_id: Int? }

fn list_accounts(manager: Manager, edit tx: Tx, paging: Paging) -> Page<Account> {
  tx.page<Account>(manager.accounts(), "id", paging.page())
}

data NewAccount is Json { name: Name, role: Role, seller_id: Int? }

fn add_account(manager: Manager, edit tx: Tx, new: NewAccount) -> Created<Added> {
  if (new.role is :seller) != (new.seller_id is not none) {
    fail error.bad_request("A seller's account needs a seller_id, and no other account has one.")
  }

  if new.seller_id is some(seller_id) { sellers.check_exists(edit tx, manager, seller_id) }
  Created(row.required(tx.execute_one<Added>("""
    insert into {manager.accounts()} (name, role, seller_id)
    values ({new.name}, {new.role}, {new.seller_id})
    returning *
    """)))
}

fn replace_token(manager: Manager, edit tx: Tx, id: Int) -> http.Response {
  token = auth.new_token()
  set_token(edit tx, manager, id, token.hash)
  http.json_with_token(201, "token", token)
}

fn revoke_token(manager: Manager, edit tx: Tx, id: Int) { set_token(edit tx, manager, id, none) }

// The account's last token stops working.
fn set_token(edit tx: Tx, manager: Manager, id: Int, hash: [u8; 32]?) {
  if id == access.admin_id {
    fail error.conflict(
      "To change that token, restart with a new ADMIN_TOKEN.",
      code: "admin_token",
    )
  }

  tx.must_change("update {manager.accounts()} set token_hash = {hash} where id = {id}")
}
