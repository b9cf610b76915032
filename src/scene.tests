// Helpers for tests that run the real server beside an empty database. The clock starts on
// 2027-03-01.
import keys { FakeKeys }
import server/db { Schema }
import server/scenarios { Reply, TestClient, as_user }
import server/test_db
import ./database
import ./main
import ./rules/units { Bushels, Percent, Price }

const admin_token: Str = "the admin's token for tests"

// The test database accepts any client, so its password is empty.
pub fn test_keys() -> FakeKeys {
  FakeKeys.with_keys([("DATABASE_URL", "".bytes), ("ADMIN_TOKEN", admin_token.bytes)])
}

pub fn with_server(scene: fn()) { test_db.run(main.main, database.Migrations.steps, scene) }

// Lets a test write a JSON object with single quotes, and without its outer braces.
pub fn body(members: Str) -> Text { "\{{members.replace("'", "\"")}}" }

fn with_token(name: Str, token: Str) -> TestClient {
  as_user(name).with_header("authorization", "Bearer {token}")
}

pub fn manager() -> TestClient { with_token("manager", admin_token) }

// Posts as the manager, and returns the id of what was added.
pub fn add(path: Str, members: Str) -> Int {
  reply = manager().post(path, body(members))
  expect reply.status() == 201
  reply.int_at("id")
}

fn sign_in(name: Str, members: Str) -> TestClient {
  id = add("/accounts", "'name': '{name}', {members}")
  with_token(name, manager().post("/accounts/{id}/token", "").text_at("token"))
}

pub fn add_operator() -> TestClient { sign_in("operator", "'role': 'operator'") }

pub fn new_seller(name: Str) -> Int { add("/sellers", "'name': '{name}'") }

pub fn as_seller(id: Int) -> TestClient {
  sign_in("seller {id}", "'role': 'seller', 'seller_id': {id}")
}

pub fn new_farm(tenant_id: Int, landlord_id: Int, percent: Percent) -> Int {
  landlord = body("'seller_id': {landlord_id}, 'percent': {percent}")
  add("/farms", "'name': 'Home', 'tenant_id': {tenant_id}, 'landlords': [{landlord}]")
}

pub fn set_cash_price(day: Str, price: Price) {
  expect manager().put("/cash-prices/{day}", body("'price': {price}")).status() == 204
}

// It opens on February 1.
pub fn new_contract(seller_id: Int, bushels: Bushels, price: Price, deadline: Str) -> Int {
  period = "'opens_on': '2027-02-01', 'deadline': '{deadline}'"
  add("/contracts", "'seller_id': {seller_id}, 'bushels': {bushels}, 'price': {price}, {period}")
}
