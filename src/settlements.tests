import keys
import tasks
import server/scenarios { Reply }
import server/test_db
import ./scene {
  Truck, ann, as_seller, bo, columns, correct, deliver, lighter, manager, new_contract, new_farm,
  october, october_truck, sell, set_excess, settle, settled_lines, total_names, totals, void,
  void_storage_sale, winter, with_harvest, with_october, with_storage,
}

with scenarios
with Keys, keys.KeyChecks = scene.test_keys()

test "the tenant and the landlord are settled apart, and each line only once" {
  with_harvest(() => {
    _ = new_contract(bo, 100, 4.5, winter)
    _ = deliver(Truck {})
    expect settle(ann).json_at("amount") == "2400.00"
    expect settle(ann).text_at("code") == "nothing_to_settle"

    _ = deliver(Truck { ticket: "T2", net: 28_000 })
    expect settled_lines(settle(ann).int_at("id")) == ["Ann cash 300.00 $1200.00"]

    expect totals(settle(bo)) == "100.00 500.00 0.00 450.00"
  })
}

test "a seller sees their own balance and settlements, and nobody else's" {
  with_harvest(() => {
    landlord = as_seller(bo)
    balance = "/sellers/{bo}/balance"
    expect landlord.get(balance).body == `{"stored_bushels":0.00,"unsettled_amount":0.00}`

    _ = new_contract(bo, 100, 4.5, winter)
    _ = deliver(Truck {})
    expect landlord.get(balance).body == `{"stored_bushels":300.00,"unsettled_amount":450.00}`
    expect landlord.get("/lines?is_settled=false").int_at("items.size") == 2

    expect landlord.get("/settlements/{settle(ann).int_at("id")}").status() == 404
    expect landlord.get("/settlements/{settle(bo).int_at("id")}").status() == 200
    expect landlord.get("/settlements").int_at("items.size") == 1
    expect landlord.get("/lines?is_settled=false").int_at("items.size") == 0
    expect landlord.get(balance).body == `{"stored_bushels":300.00,"unsettled_amount":0.00}`
    expect landlord.get("/sellers/{ann}/balance").status() == 404
  })
}

test "two settlements that race with a load pay for each load once" {
  with_harvest(() => {
    _ = deliver(Truck {})
    _ = tasks.map_index(3, i => if i == 1 { deliver(Truck { ticket: "T2" }) } else { settle(ann) })
    _ = settle(ann)
    expect test_db.rows("select sum(amount), sum(line_count) from settlement") == [["4800.00", "2"]]
  })
}

test "a retried settlement is the first one, even if a reply was lost" {
  with_harvest(() => {
    _ = deliver(Truck {})
    client = manager().with_header("idempotency-key", "march")
    _ = simulate(only: [:lost_reply], () => settle(ann, client))
    retried = settle(ann, client)
    expect retried.json_at("amount") == "2400.00"
    expect row_totals(retried) == ["T1 600.00 0.00 0.00 2400.00"]
    expect manager().get("/settlements").int_at("items.size") == 1
  })
}

fn row_totals(settlement: Reply) -> List<Text> { columns(settlement, total_names) }

test "each seller's settlement shows the whole ticket, beside their own part of it" {
  with_october(() => {
    set_excess(bo, :storage)
    _ = new_contract(ann, 500, 4.5, october)
    farm_id = new_farm(ann, bo, 40)
    _ = deliver(Truck { ticket: "1001", farm_id, day: "2026-10-05", moisture: 18, damage: 2 })

    (hers, his) = (settle(ann), settle(bo))
    ticket = `[{"load_id":1,"ticket":"1001","delivered_on":"2026-10-05","gross_pounds":80000,`
      + `"tare_pounds":24000,"moisture":18.0000,"damage":2.0000,`
    expect hers.json_at("loads")
      == ticket
        + `"sold_bushels":558.00,"stored_bushels":0.00,"storage_charges":0.00,"amount":2370.40}]`
    expect his.json_at("loads")
      == ticket
        + `"sold_bushels":0.00,"stored_bushels":372.00,"storage_charges":0.00,"amount":0.00}]`

    (tenant, landlord) = (as_seller(ann), as_seller(bo))
    expect tenant.get("/settlements/1").body == hers.body
    expect landlord.get("/settlements/2").body == his.body
    expect tenant.get("/settlements/2").status() == 404
    expect landlord.get("/settlements/1").status() == 404

    list = manager().get("/settlements")
    expect list.int_at("items.size") == 2 and not list.body.contains("loads")
  })
}

test "rows go by delivery day and then as recorded, and leave out loads with no line" {
  with_october(() => {
    _ = deliver(Truck { ticket: "T3", day: "2026-10-15" })
    october_truck("T2", moisture: 18)
    october_truck("T1")
    first = settle(ann)
    expect columns(first, ["amount"]) == ["T2 3534.00", "T1 4000.00", "T3 4000.00"]
    expect first.json_at("amount") == "11534.00"

    october_truck("T4")
    expect columns(settle(ann), ["amount"]) == ["T4 4000.00"]
  })
}

test "a load that's corrected and then settled has one row, as corrected" {
  with_october(() => {
    october_truck()
    _ = correct(1, lighter)
    expect columns(settle(ann), ["tare_pounds", "sold_bushels", "amount"])
      == ["T1 29600 900.00 3600.00"]
  })
}

test "a sale, and then its void, show on the row of each load that it took from" {
  with_storage(() => {
    _ = deliver(Truck { ticket: "dry", day: "2026-10-15" })
    october_truck("wet", moisture: 18)
    _ = settle(ann)
    _ = sell(ann, 1200)
    expect row_totals(settle(ann))
      == ["wet 930.00 -930.00 93.00 3813.00", "dry 270.00 -270.00 21.60 1166.40"]

    _ = void_storage_sale(1)
    expect row_totals(settle(ann))
      == ["wet -930.00 930.00 -93.00 -3813.00", "dry -270.00 270.00 -21.60 -1166.40"]
  })
}

test "a void load has a row of its own, though its ticket was used again" {
  with_october(() => {
    october_truck("X9")
    _ = void(1)
    october_truck("X9", moisture: 18)
    expect row_totals(settle(ann)) == ["X9 0.00 0.00 0.00 0.00", "X9 930.00 0.00 0.00 3534.00"]
  })
}

test "a seller reads the row of a load that was moved to a stranger's farm" {
  with_october(() => {
    october_truck()
    _ = correct(1, "'farm_id': {bo}")
    for id in [ann, bo] { _ = settle(id) }
    expect row_totals(as_seller(ann).get("/settlements/1")) == ["T1 0.00 0.00 0.00 0.00"]
    expect row_totals(as_seller(bo).get("/settlements/2")) == ["T1 1000.00 0.00 0.00 4000.00"]
  })
}

test "no later correction changes a settlement's rows, or their order" {
  with_october(() => {
    seller = as_seller(ann)
    for ticket in ["T1", "T2"] { october_truck(ticket) }
    first = settle(ann)

    // The first two of these add no line.
    for changes in [
      "'moisture': 14, 'damage': 1",
      "'delivered_on': '2026-10-06'",
      "'gross_pounds': 79000, 'tare_pounds': 28600",
      "'farm_id': {bo}",
    ] {
      expect correct(1, changes).status() == 200
      expect seller.get("/settlements/1").body == first.body
    }

    expect void(2).status() == 200
    expect columns(settle(ann), ["tare_pounds", "amount"])
      == ["T2 24000 -4000.00", "T1 28600 -4000.00"]
    expect seller.get("/settlements/1").body == first.body
  })
}

test "a settlement that races with a correction shows the weight that it paid for" {
  with_october(() => {
    october_truck()
    settler = each(0, 1)
    replies = tasks.map_index(2, i => {
      if i == settler { settle(ann) } else { correct(1, lighter) }
    })

    made = replies[settler]
    tare = if made.int_at("line_count") == 1 { 24_000 } else { 29_600 }
    expect columns(made, ["tare_pounds", "amount"]) == ["T1 {tare} {made.json_at("amount")}"]
    expect manager().get("/settlements/{made.int_at("id")}").body == made.body
  })
}
