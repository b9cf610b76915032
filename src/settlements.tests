import keys
import tasks
import server/scenarios
import server/test_db
import ./scene {
  Truck, ann, as_seller, bo, body, deliver, manager, new_contract, settle, settled_lines,
  with_harvest,
}

with scenarios
with Keys, keys.KeyChecks = scene.test_keys()

test "the tenant and the landlord are settled apart, and each line only once" {
  with_harvest(() => {
    _ = new_contract(bo, 100, 4.5, "2027-03-31")
    _ = deliver(Truck {})
    expect settle(ann).json_at("amount") == "2400.00"
    expect settle(ann).text_at("code") == "nothing_to_settle"

    _ = deliver(Truck { ticket: "T2", net: 28_000 })
    expect settled_lines(settle(ann).int_at("id")) == ["Ann cash 300.00 $1200.00"]

    settlement = settle(bo)
    expect ["sold_bushels", "stored_bushels", "amount"].map(field => settlement.json_at(field))
      == ["100.00", "500.00", "450.00"]
  })
}

test "a seller sees their own balance and settlements, and nobody else's" {
  with_harvest(() => {
    landlord = as_seller(bo)
    balance = "/sellers/{bo}/balance"
    expect landlord.get(balance).body == `{"stored_bushels":0.00,"unsettled_amount":0.00}`

    _ = new_contract(bo, 100, 4.5, "2027-03-31")
    _ = deliver(Truck {})
    expect landlord.get(balance).body == `{"stored_bushels":300.00,"unsettled_amount":450.00}`
    expect landlord.get("/lines?is_settled=false").int_at("items.size") == 2

    expect landlord.get("/settlements/{settle(ann).int_at("id")}").status() == 404
    expect landlord.get("/settlements/{settle(bo).int_at("id")}").status() == 200
    expect landlord.get("/settlements").int_at("items.size") == 1
    expect landlord.get("/lines?is_settled=false").int_at("items.size") == 0
    expect landlord.get(balance).body == `{"stored_bushels":300.00,"unsettled_amount":0.00}`
    expect landlord.get("/sellers/{ann}/balance").status() == 404
  })
}

test "two settlements that race with a load pay for each load once" {
  with_harvest(() => {
    _ = deliver(Truck {})
    _ = tasks.map_index(3, i => if i == 1 { deliver(Truck { ticket: "T2" }) } else { settle(ann) })
    _ = settle(ann)
    expect test_db.rows("select sum(amount), sum(line_count) from settlement") == [["4800.00", "2"]]
  })
}

test "a retried settlement is the first one, even if a reply was lost" {
  with_harvest(() => {
    _ = deliver(Truck {})
    client = manager().with_header("idempotency-key", "march")
    _ = simulate(only: [:lost_reply], () => settle(ann, client))
    expect settle(ann, client).json_at("amount") == "2400.00"
    expect manager().get("/settlements").int_at("items.size") == 1
  })
}
