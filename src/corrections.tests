// For the choices, contracts, tables and prices that a correction goes by, see history.tests.
import keys
import tasks
import server/scenarios { Reply, TestClient }
import server/test_db
import ./scene {
  Truck, add_operator, ann, as_seller, bo, body, correct, deliver, in_storage, lighter, lines,
  manager, new_contract, new_farm, new_seller, october, october_truck, reapply, reasons, remaining,
  sell, settle, settled_lines, use_current_contracts, use_current_postings, void, void_storage_sale,
  winter, with_harvest, with_october, with_storage,
}

with scenarios
with Keys, keys.KeyChecks = scene.test_keys()

// ## Further lines

test "a settled load is corrected in the next settlement, and the first stays as it was" {
  with_harvest(() => {
    _ = new_contract(ann, 500, 4.5, winter)
    _ = deliver(Truck {})
    first = settle(ann)

    expect correct(1, lighter).json_at("bushels") == "900.00"
    expect manager().get("/settlements/1").body == first.body
    expect settled_lines(1) == ["Ann #1 500.00 $2250.00", "Ann cash 100.00 $400.00"]
    expect settle(ann).json_at("amount") == "-240.00"
    expect settled_lines(2) == ["Ann cash -100.00 $-400.00", "Ann cash 40.00 $160.00"]

    history = as_seller(ann).get("/loads/1/corrections")
    expect history.int_at("items.0.earlier_reading.tare_pounds") == 24_000
  })
}

test "bushels that a correction takes off a contract are owed again" {
  with_harvest(() => {
    id = new_contract(ann, 600, 4.5, winter)
    _ = deliver(Truck {})
    _ = correct(1, lighter)
    expect remaining(id) == "60.00"
    expect lines(deliver(Truck { ticket: "T2" }))[0] == "Ann #1 60.00 $270.00"
  })
}

test "a load that went to the wrong farm is moved to the right sellers" {
  with_harvest(() => {
    farm_id = new_farm(ann, new_seller("Cy"), 40)
    _ = deliver(Truck {})
    expect correct(1, "'farm_id': 9").text_at("code") == "unknown_farm"
    expect lines(correct(1, "'farm_id': {farm_id}"))[2..]
      == ["Bo storage -400.00 $0.00", "Cy storage 400.00 $0.00"]
    expect as_seller(bo).get("/loads/1").status() == 404
  })
}

test "a settled load can move to a retired farm, and the bill for it isn't carried over" {
  with_october(() => {
    october_truck()
    expect settle(ann).json_at("amount") == "4000.00"
    expect manager().post("/farms/{bo}/retire", "").status() == 204
    refused = deliver(Truck { ticket: "T2", farm_id: bo, day: "2026-10-05" })
    expect refused.status() == 409 and refused.text_at("code") == "farm_retired"

    expect correct(1, "'farm_id': {bo}").status() == 200
    expect [ann, bo].map(id => settle(id).json_at("amount")) == ["-4000.00", "4000.00"]
    october_truck("T3")
    expect settle(ann).json_at("amount") == "4000.00"
  })
}

test "voiding takes everything back once, and frees the ticket" {
  with_harvest(() => {
    id = new_contract(ann, 500, 4.5, winter)
    _ = deliver(Truck {})
    _ = settle(ann)
    _ = correct(1, lighter)
    expect void(1).json_at("bushels") == "0.00"
    expect void(1).status() == 409 and correct(1, lighter).status() == 409
    expect settle(ann).json_at("amount") == "-2650.00" and remaining(id) == "500.00"
    expect deliver(Truck {}).status() == 201
  })
}

test "two corrections that race with a settlement both count, once each" {
  with_harvest(() => {
    _ = deliver(Truck {})
    changes = [lighter, "'damage': 6"]
    statuses = tasks
      .map_index(3, i => if i < 2 { correct(1, changes[i]) } else { settle(ann) })
      .map(reply => reply.status())
    expect statuses == [200, 200, 201]
    _ = settle(ann)
    expect test_db.rows("select sum(amount) from settlement") == [["2106.00"]]  // 540 at $3.90
  })
}

// ## Who makes and reads a correction

test "an operator can correct a load only until part of it is settled" {
  with_harvest(() => {
    operator = add_operator()
    _ = deliver(Truck {}, operator)
    expect correct(1, lighter, operator).status() == 200
    _ = settle(bo)
    expect correct(1, "'damage': 6", operator).status() == 403 and void(1, operator).status() == 403
  })
}

fn move_load(farm_id: Int, reason: Str) {
  changes = body("'reason': '{reason}', 'farm_id': {farm_id}")
  expect manager().post("/loads/1/corrections", changes).status() == 200
}

test "a seller reads just the corrections that began or ended on a farm of theirs" {
  with_october(() => {
    (as_ann, as_bo) = (as_seller(ann), as_seller(bo))
    october_truck()
    expect reasons(as_ann) == [] and as_bo.get("/loads/1/corrections").status() == 404

    for (farm_id, reason) in [(ann, "one"), (bo, "two"), (bo, "three")] {
      move_load(farm_id, reason)
    }

    expect reasons(as_ann) == ["one", "two"] and reasons(as_bo) == ["two", "three"]
    expect reasons(add_operator()) == ["one", "two", "three"]
    expect as_seller(new_seller("Cy")).get("/loads/1/corrections").status() == 404
    expect as_ann.get("/loads/1").status() == 404

    move_load(ann, "four")
    _ = void(1)
    expect reasons(as_ann) == ["one", "two", "four", "keyed twice"]
    expect reasons(as_bo) == ["two", "three", "four"]
  })
}

test "a correction that races with a move is read by the sellers of the farm that it found" {
  with_october(() => {
    october_truck()
    mover = each(0, 1)
    _ = tasks.map_index(2, i => {
      if i == mover { move_load(bo, "moved") } else { expect reapply(1).status() == 200 }
    })

    at = reasons(manager()).find("checked") else panic("it was answered with 200")
    found = manager().get("/loads/1/corrections").int_at("items.{at}.earlier_reading.farm_id")
    for id in [ann, bo] {
      seen = reasons(as_seller(id))
      expect seen.has("moved") and seen.has("checked") == (id == found)
    }
  })
}

// ## Refusals

test "a correction with several faults is refused for the first, and changes nothing" {
  with_october(excess: :storage, () => {
    for ticket in ["T1", "T2"] { october_truck(ticket) }
    expect sell(ann, 10).status() == 201
    (operator, before) = (add_operator(), manager().get("/loads/1").body)

    faults: List<(Str, Int, Str)> = [
      (use_current_postings, 403, "manager_only"),
      ("'farm_id': 9", 422, "unknown_farm"),
      ("'moisture': 21", 422, "too_wet"),
      ("'ticket': 't2'", 409, "duplicate_ticket"),
      ("'delivered_on': '2026-10-06'", 409, "stored_corn_sold"),
    ]
    for at, (_, status, code) in faults {
      reply = correct(1, faults[at..].map(fault => fault.0).join(", "), operator)
      expect reply.status() == status and reply.text_at("code") == code
    }

    expect manager().get("/loads/1").body == before and reasons(manager()) == []
  })
}

// ## Tickets

fn new_ticket(load_id: Int, ticket: Str, client: TestClient = manager()) -> Reply {
  correct(load_id, "'ticket': '{ticket}'", client)
}

test "a mistyped ticket is mended without repricing its load, and is then free" {
  with_october(() => {
    operator = add_operator()
    _ = new_contract(ann, 1000, 5, october)
    october_truck("1010")
    _ = new_contract(ann, 1000, 3, october.until("2026-10-20"))

    mended = new_ticket(1, "1001", operator)
    expect mended.status() == 200 and mended.text_at("ticket") == "1001"
    expect lines(mended) == ["Ann #1 1000.00 $5000.00"]
    expect operator.get("/loads/1/corrections").text_at("items.0.earlier_ticket") == "1010"
    expect operator.get("/loads?ticket=1010").int_at("items.size") == 0

    october_truck("1010")
    expect lines(operator.get("/loads/2")) == ["Ann #2 1000.00 $3000.00"]
    taken = new_ticket(2, "1001", operator)
    expect taken.status() == 409 and taken.text_at("code") == "duplicate_ticket"
    expect new_ticket(2, "10 01", operator).status() == 400
    expect operator.get("/loads/2/corrections").int_at("items.size") == 0
  })
}

test "a manager mends the ticket of a sold and settled load, and its settlement keeps the old one" {
  with_storage(() => {
    october_truck("A7")
    _ = sell(ann, 10)
    first = settle(ann)
    before = lines(manager().get("/loads/1"))

    expect new_ticket(1, "B8", add_operator()).status() == 403
    for ticket in ["B8", "b8"] { expect lines(new_ticket(1, ticket)) == before }

    _ = sell(ann, 10)
    expect settle(ann).text_at("loads.0.ticket") == "b8"
    expect first.text_at("loads.0.ticket") == "A7"
    expect manager().get("/settlements/1").body == first.body
  })
}

test "a correction that's refused, or that repeats the ticket, frees no number" {
  with_storage(() => {
    october_truck("A7")
    _ = sell(ann, 950)
    expect correct(1, "'ticket': 'B8', {lighter}").text_at("code") == "stored_corn_sold"
    expect new_ticket(1, "A7").status() == 200
    expect not manager().get("/loads/1/corrections").contains("earlier_ticket")
    expect deliver(Truck { ticket: "a7" }).text_at("code") == "duplicate_ticket"
    expect deliver(Truck { ticket: "B8" }).status() == 201
  })
}

test "of two corrections and a new load that race for one ticket, just one gets it" {
  with_october(() => {
    for ticket in ["T1", "T2"] { october_truck(ticket) }
    first = each(0..3)
    replies = tasks.map_index(3, i => match (first + i) % 3 {
      0 => deliver(Truck { ticket: "X9" })
      1 => new_ticket(1, "X9")
      else => new_ticket(2, "x9")
    })

    refused = replies.filter(reply => reply.status() >= 300)
    expect refused.map(reply => reply.text_at("code")) == ["duplicate_ticket", "duplicate_ticket"]
    expect manager().get("/loads?ticket=X9").int_at("items.size") == 1
  })
}

// ## Sold bushels

test "a correction leaves sold bushels alone, and is refused if it can't" {
  with_storage(() => {
    october_truck()
    sale = sell(ann, 950)
    expect sale.json_at("amount") == "4085.00"
    expect lines(correct(1, "'damage': 1"))[4..] == []
    corrected = correct(1, "'tare_pounds': 25120")
    expect lines(corrected)[4..] == ["Ann storage -1000.00 $0.00", "Ann storage 980.00 $0.00"]
    expect manager().get("/sellers/{ann}/balance").body
      == `{"stored_bushels":30.00,"unsettled_amount":4085.00}`

    for changes in [lighter, "'damage': 8", "'delivered_on': '2026-10-06'", "'farm_id': {bo}"] {
      expect correct(1, changes).text_at("code") == "stored_corn_sold"
    }

    expect void(1).text_at("code") == "stored_corn_sold"
    expect manager().get("/loads/1").body == corrected.body and reasons(manager()).size == 2
    expect manager().get("/storage-sales/1").body == sale.body

    _ = void_storage_sale(1)
    expect correct(1, lighter).status() == 200 and in_storage(ann) == "900.00"
    expect correct(1, "'damage': 8, 'delivered_on': '2026-10-06'").status() == 200
    expect void(1).status() == 200 and in_storage(ann) == "0.00"
  })
}

test "a load can move to a farm where its seller still has what they've sold" {
  with_storage(() => {
    october_truck()
    _ = sell(ann, 600)
    expect correct(1, "'farm_id': {new_farm(ann, bo, 40.001)}").status() == 409
    expect correct(1, "'farm_id': {new_farm(ann, bo, 40)}").status() == 200
    expect [ann, bo].map(in_storage) == ["0.00", "400.00"]
  })
}

test "what a sale has put on a contract isn't room, even for the load that it came from" {
  with_storage(() => {
    october_truck()
    id = new_contract(ann, 700, 5, october)
    _ = sell(ann, 600, "2026-10-10")
    expect lines(correct(1, use_current_contracts))[3..]
      == ["Ann storage -1000.00 $0.00", "Ann #1 100.00 $500.00", "Ann storage 900.00 $0.00"]
    expect remaining(id) == "0.00" and in_storage(ann) == "300.00"
  })
}

test "of a sale and a correction that race for the same corn, one is refused" {
  with_storage(() => {
    october_truck()
    seller = each(0, 1)
    replies =
      tasks.map_index(2, i => if i == seller { sell(ann, 950) } else { correct(1, lighter) })
    expect (replies[seller].status(), replies[1 - seller].status(), in_storage(ann)) is (
      201,
      409,
      "50.00",
    ) | (409, 200, "900.00")
  })
}
