// Tests that cover every route.
import keys
import server/access_test { Customer }
import server/request_search
import server/scenarios
import ./scene {
  Truck, add, add_operator, amend, ann, as_seller, bo, body, correct, deliver, first_load_id,
  in_storage, lines, manager, new_contract, new_farm, new_seller, october_truck, remaining, sell,
  set_cash_price, set_storage_rate, settle, void, void_storage_sale, winter, with_harvest,
  with_storage,
}

with scenarios
with Keys, keys.KeyChecks = scene.test_keys()

fn set_up_seller(name: Str) -> Customer {
  id = new_seller(name)
  (seller, operator, farm_id) = (as_seller(id), add_operator(), new_farm(id, bo, 40))
  contract_id = new_contract(id, 1000, 4.5, winter)
  amend(contract_id, "'bushels': 900")

  load_id = deliver(Truck { ticket: name, farm_id }).int_at("id")
  _ = settle(id)
  _ = correct(load_id, "'moisture': 18, 'gross_pounds': {79_000 + 100 * name.size}")
  _ = void(deliver(Truck { ticket: "{name}-2", farm_id }).int_at("id"))
  _ = deliver(Truck { ticket: "{name}-3", farm_id, day: "2027-02-01", net: 112_000 })
  _ = add("/accounts", "'name': 'office', 'role': 'manager'")
  rows = `[{"up_to": 15}, {"up_to": 20, "shrink": 7}]`
  _ = manager().put("/tables/2027-04-01", body("'moisture': {rows}, 'damage': {rows}"))
  set_storage_rate("2027-02-01", 0.002, 10)
  expect sell(id, 100, "2027-03-01").status() == 201
  expect void_storage_sale(sell(id, 50, "2027-03-01").int_at("id")).status() == 200
  set_cash_price("2027-04-01", 5)
  set_storage_rate("2027-04-01", 0.003, 10)
  for path in ["tables", "cash-prices", "storage-rates"] {
    _ = seller.get("/{path}/2027-03-01")
    expect manager().delete("/{path}/2027-04-01").status() == 204
  }

  Customer {
    people: [seller],
    staff: [manager(), operator],
    staff_only: [
      "/accounts/*",
      "/farms/*",
      "/shortfalls",
      "/waiting-loads",
      "POST PATCH /*",
      "PUT DELETE /tables/:day",
      "PUT DELETE /cash-prices/:day",
      "PUT DELETE /storage-rates/:day",
    ],
    refused: [
      (operator, "POST PUT PATCH DELETE /* except /loads/* /sellers/:id/excess"),
      (operator, "/accounts/*"),
      (operator, "/shortfalls"),
    ],
  }
}

test "each route keeps sellers apart, and operators to their own work" {
  set_time_limit(10m)
  access_test.run(with_harvest, set_up_seller, [
    :shared("GET /tables"),
    :shared("GET /tables/:day"),
    :shared("GET /cash-prices"),
    :shared("GET /cash-prices/:day"),
    :shared("GET /storage-rates"),
    :shared("GET /storage-rates/:day"),
  ])
}

test "no request breaks a rule or gets a 500" (seed: request_search.Seed) {
  set_time_limit(10m)
  request_search.run(with_harvest, seed, set_up_seller)
}

test "whatever fails, a load and its correction are each applied once" {
  set_time_limit(10m)
  with_harvest(() => {
    id = new_contract(ann, 1000, 4.5, winter)
    _ = simulate(() => deliver_and_correct())
    expect deliver_and_correct() == [201, 200]
    expect lines(manager().get("/lines?seller_id={ann}"), "items")
      == ["Ann #1 600.00 $2700.00", "Ann #1 -600.00 $-2700.00", "Ann #1 558.00 $2399.40"]
    expect manager().get("/loads/{first_load_id()}/corrections").int_at("items.size") == 1
    expect remaining(id) == "442.00"
  })
}

// Returns the statuses that it got as far as.
fn deliver_and_correct() -> List<Int> {
  load = deliver(Truck {}, manager().with_header("idempotency-key", "load"))
  if load.end is not :status(201) { return [] }
  client = manager().with_header("idempotency-key", "correction")
  if correct(load.int_at("id"), "'moisture': 18", client).end is :status(status) {
    [201, status]
  } else {
    [201]
  }
}

test "whatever fails, a sale and its void are each applied once" {
  set_time_limit(10m)
  with_storage(() => {
    october_truck()
    _ = simulate(() => sell_and_void())
    expect sell_and_void() == [201, 200]
    expect manager().get("/storage-sales").int_at("items.size") == 1
    expect manager().get("/lines").int_at("items.size") == 7 and in_storage(ann) == "1000.00"
  })
}

fn sell_and_void() -> List<Int> {
  sale = sell(ann, 100, client: manager().with_header("idempotency-key", "sale"))
  if sale.end is not :status(201) { return [] }
  client = manager().with_header("idempotency-key", "void")
  if void_storage_sale(sale.int_at("id"), client).end is :status(status) {
    [201, status]
  } else {
    [201]
  }
}
