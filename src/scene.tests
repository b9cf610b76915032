// Helpers for tests that run the real server beside an empty database. The clock starts on
// 2027-03-01.
import keys { FakeKeys }
import sql
import server/db { Schema }
import server/scenarios { Reply, TestClient, as_user }
import server/test_db
import ./database
import ./main
import ./rules/portions { Excess }
import ./rules/units { Bushels, Percent, Price }

// ## The server and its callers

const admin_token: Str = "the admin's token for tests"

// The test database accepts any client, so its password is empty.
pub fn test_keys() -> FakeKeys {
  FakeKeys.with_keys([("DATABASE_URL", "".bytes), ("ADMIN_TOKEN", admin_token.bytes)])
}

pub fn with_server(settings: [Str] = [], scene: fn()) {
  test_db.run(main.main, database.Migrations.steps, settings: settings, scene)
}

// Starts the server on a database that has these rows, and has run only the steps `before` this
// one.
pub fn with_upgrade(before: db.Step, inserts: [sql.Sql], scene: fn()) {
  steps = database.Migrations.steps
  at = steps.find_where(step => step.statement() == before.statement())
    else panic("database.stet lists every step")
  test_db.run(main.main, steps[..at], inserts: inserts, scene)
}

// Lets a test write a JSON object with single quotes, and without its outer braces.
pub fn body(members: Str) -> Text { "\{{members.replace("'", "\"")}}" }

pub fn with_token(name: Str, token: Str) -> TestClient {
  as_user(name).with_header("authorization", "Bearer {token}")
}

pub fn manager() -> TestClient { with_token("manager", admin_token) }

// Posts as the manager, and returns the id of what was added.
pub fn add(path: Str, members: Str) -> Int {
  reply = manager().post(path, body(members))
  expect reply.status() == 201
  reply.int_at("id")
}

fn sign_in(name: Str, members: Str) -> TestClient {
  id = add("/accounts", "'name': '{name}', {members}")
  with_token(name, manager().post("/accounts/{id}/token", "").text_at("token"))
}

pub fn add_operator() -> TestClient { sign_in("operator", "'role': 'operator'") }
pub fn add_manager() -> TestClient { sign_in("second manager", "'role': 'manager'") }

pub fn as_seller(id: Int) -> TestClient {
  sign_in("seller {id}", "'role': 'seller', 'seller_id': {id}")
}

// ## Sellers and farms

pub fn new_seller(name: Str) -> Int { add("/sellers", "'name': '{name}'") }

pub fn set_excess(seller_id: Int, excess: Excess) {
  expect manager().put("/sellers/{seller_id}/excess", body("'excess': '{excess}'")).status() == 204
}

pub fn new_farm(tenant_id: Int, landlord_id: Int, percent: Percent) -> Int {
  landlord = body("'seller_id': {landlord_id}, 'percent': {percent}")
  add("/farms", "'name': 'Home', 'tenant_id': {tenant_id}, 'landlords': [{landlord}]")
}

// ## Postings

// With no discount given, these are README.md's.
pub fn post_tables(day: Str, wet_discount: Price = 0.2) {
  moisture = "[\{'up_to': 15}, \{'up_to': 20, 'shrink': 7, 'discount': {wet_discount}}]"
  damage = `[{"up_to": 5}, {"up_to": 10, "discount": 0.10}]`
  tables = body("'moisture': {moisture}, 'damage': {damage}")
  expect manager().put("/tables/{day}", tables).status() == 204
}

pub fn set_cash_price(day: Str, price: Price) {
  expect manager().put("/cash-prices/{day}", body("'price': {price}")).status() == 204
}

pub fn set_storage_rate(day: Str, per_day: Price, free_days: Int) {
  rate = body("'per_day': {per_day}, 'free_days': {free_days}")
  expect manager().put("/storage-rates/{day}", rate).status() == 204
}

// ## Contracts

pub data Period { opens_on: Text, deadline: Text }

pub const october = Period { opens_on: "2026-10-01", deadline: "2026-10-31" }
pub const december = Period { opens_on: "2026-12-01", deadline: "2026-12-31" }
pub const winter = Period { opens_on: "2027-02-01", deadline: "2027-03-31" }

pub fn Period.until(self, deadline: Str) -> Period { Period { opens_on: @opens_on, deadline } }

pub fn new_contract(seller_id: Int, bushels: Bushels, price: Price, period: Period) -> Int {
  add(
    "/contracts",
    """
      'seller_id': {seller_id}, 'bushels': {bushels}, 'price': {price},
      'opens_on': '{period.opens_on}', 'deadline': '{period.deadline}'
      """,
  )
}

pub fn amend(contract_id: Int, members: Str) {
  expect manager().patch("/contracts/{contract_id}", body(members)).status() == 200
}

pub fn remaining(contract_id: Int) -> Text {
  manager().get("/contracts/{contract_id}").json_at("remaining")
}

// ## Scenes to start from

pub const ann = 1
pub const bo = 2

// Ann rents farm 1 from Bo, who gets 40%. She sells her excess, at $4 since February, and he stores
// his.
pub fn set_up_harvest() {
  post_tables("2027-01-01")
  set_cash_price("2027-02-01", 4)
  expect add("/sellers", "'name': 'Ann', 'excess': 'cash'") == ann
  expect new_seller("Bo") == bo
  expect new_farm(ann, bo, 40) == 1
}

pub fn with_harvest(scene: fn()) {
  with_server(() => {
    set_up_harvest()
    scene()
  })
}

// Ann and Bo each farm alone, on a farm with the same id as they have. The tables stand from
// September 1, 2026, and cash is $4 from October 1.
pub fn with_october(excess: Excess = :cash, scene: fn()) {
  with_server(() => {
    post_tables("2026-09-01")
    set_cash_price("2026-10-01", 4)
    for (id, name) in [(ann, "Ann"), (bo, "Bo")] {
      expect add("/sellers", "'name': '{name}', 'excess': '{excess}'") == id
      expect add("/farms", "'name': 'Home', 'tenant_id': {id}") == id
    }

    scene()
  })
}

// The same, but both store their excess, at $0.002 a day after 10 days. Cash is $4.40 in December.
pub fn with_storage(scene: fn()) {
  with_october(excess: :storage, () => {
    set_cash_price("2026-12-01", 4.4)
    set_storage_rate("2026-10-01", 0.002, 10)
    scene()
  })
}

// ## Loads

// As it stands, this is 1,000 bushels of dry corn.
pub data Truck {
  ticket: Text = "T1",
  farm_id: Int = 1,
  day: Text = "2027-03-01",
  net: Int = 56_000,
  moisture: Percent = 15,
  damage: Percent = 0,
}

pub fn deliver(truck: Truck, operator: TestClient = manager()) -> Reply {
  operator.post("/loads", body("""
    'ticket': '{truck.ticket}', 'farm_id': {truck.farm_id}, 'delivered_on': '{truck.day}',
    'gross_pounds': {truck.net + 24_000}, 'tare_pounds': 24000,
    'moisture': {truck.moisture}, 'damage': {truck.damage}
    """))
}

// Records a truck on October 5. It's 1,000 bushels, or at 18 moisture, 930 at 20 cents off.
pub fn october_truck(ticket: Str = "T1", farm_id: Int = ann, moisture: Percent = 15) {
  expect deliver(Truck { ticket, farm_id, day: "2026-10-05", moisture }).status() == 201
}

// Has Ann rent farm 3 from Bo, who gets 40% and stores it, and records two wet trucks from there.
pub fn two_wet_trucks() {
  set_excess(bo, :storage)
  farm_id = new_farm(ann, bo, 40)
  for ticket in ["T1", "T2"] { october_truck(ticket, farm_id, moisture: 18) }
}

// After a race or a failure it may not be 1, since a transaction that's rolled back uses up an id.
pub fn first_load_id() -> Int { manager().get("/loads").int_at("items.0.id") }

// Describes each line in a reply by its seller, its contract or kind, its bushels and its amount.
pub fn lines(reply: Reply, field: Str = "lines") -> List<Text> {
  List.filled_by(reply.int_at("{field}.size"), i => {
    line = "{field}.{i}"
    seller = ["Ann", "Bo", "Cy"][reply.int_at("{line}.seller_id") - 1]
    kind = reply.text_at("{line}.kind")
    place = if kind == "contract" { "#{reply.int_at("{line}.contract_id")}" } else { kind }
    "{seller} {place} {reply.json_at("{line}.bushels")} ${reply.json_at("{line}.amount")}"
  })
}

// ## Corrections

// This makes the usual truck 900 bushels, and not 1,000.
pub const lighter: Str = "'tare_pounds': 29600"

pub const use_current_contracts: Str = "'use_current_contracts': true"
pub const use_current_postings: Str = "'use_current_postings': true"

pub fn correct(load_id: Int, members: Str, client: TestClient = manager()) -> Reply {
  client.post("/loads/{load_id}/corrections", body("'reason': 'misread', {members}"))
}

// Sends a correction with just a reason, which applies the load afresh.
pub fn reapply(load_id: Int) -> Reply {
  manager().post("/loads/{load_id}/corrections", body("'reason': 'checked'"))
}

pub fn void(load_id: Int, client: TestClient = manager()) -> Reply {
  client.post("/loads/{load_id}/void", body("'reason': 'keyed twice'"))
}

// The reasons for those of load 1's corrections that the client can read.
pub fn reasons(client: TestClient) -> List<Text> {
  page = client.get("/loads/1/corrections")
  List.filled_by(page.int_at("items.size"), i => page.text_at("items.{i}.reason"))
}

// ## Storage

pub fn sell(
  seller_id: Int,
  bushels: Bushels,
  day: Str = "2026-12-04",
  client: TestClient = manager(),
) -> Reply {
  sale = body("'seller_id': {seller_id}, 'bushels': {bushels}, 'sold_on': '{day}'")
  client.post("/storage-sales", sale)
}

pub fn void_storage_sale(id: Int, client: TestClient = manager()) -> Reply {
  client.post("/storage-sales/{id}/void", body("'reason': 'wrong seller'"))
}

pub fn in_storage(seller_id: Int) -> Text {
  manager().get("/sellers/{seller_id}/balance").json_at("stored_bushels")
}

// ## Settlements

pub fn settle(seller_id: Int, client: TestClient = manager()) -> Reply {
  client.post("/settlements", body("'seller_id': {seller_id}"))
}

pub fn settled_lines(settlement_id: Int) -> List<Text> {
  lines(manager().get("/lines?settlement_id={settlement_id}"), "items")
}

pub const total_names: [Str; 4] = ["sold_bushels", "stored_bushels", "storage_charges", "amount"]

pub fn totals(settlement: Reply) -> Text {
  total_names.map(name => settlement.json_at(name)).join(" ")
}

// Describes each of a settlement's rows by its ticket and these fields.
pub fn columns(settlement: Reply, names: [Str]) -> List<Text> {
  List.filled_by(settlement.int_at("loads.size"), i => {
    values = names.map(name => settlement.json_at("loads.{i}.{name}"))
    "{settlement.text_at("loads.{i}.ticket")} {values.join(" ")}"
  })
}
