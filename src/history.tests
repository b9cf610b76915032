// What a correction sees: the choices, contracts, tables and prices from when its load came in.
import keys
import tasks
import server/scenarios
import ./scene {
  Truck, add_operator, amend, ann, bo, correct, deliver, first_load_id, lighter, lines, manager,
  new_contract, new_farm, new_seller, october, october_truck, post_tables, reapply, sell,
  set_cash_price, set_excess, settle, two_wet_trucks, use_current_contracts, use_current_postings,
  void, winter, with_harvest, with_october,
}

with scenarios
with Keys, keys.KeyChecks = scene.test_keys()

// ## Choices of cash or storage

test "a correction ignores later prices, and a seller's later choice for excess" {
  with_harvest(() => {
    before = lines(deliver(Truck { day: "2027-02-20" }))
    set_cash_price("2027-02-21", 5)
    set_excess(bo, :cash)
    expect lines(correct(1, "'moisture': 14")) == before
    expect lines(deliver(Truck { ticket: "T2" }))[1] == "Bo cash 400.00 $2000.00"
  })
}

test "a moved load follows the choice that its new seller had when it came in" {
  with_harvest(() => {
    cy = new_seller("Cy")
    farm_id = new_farm(ann, cy, 40)
    _ = deliver(Truck {})
    set_excess(cy, :cash)
    expect lines(correct(1, "'farm_id': {farm_id}"))[3..] == ["Cy storage 400.00 $0.00"]
  })
}

test "a load that's moved to a seller who was added since follows their present choice" {
  with_harvest(() => {
    _ = deliver(Truck {})
    cy = new_seller("Cy")
    _ = deliver(Truck { ticket: "T2" })
    set_excess(cy, :cash)
    expect lines(correct(1, "'farm_id': {new_farm(ann, cy, 40)}"))[3..]
      == ["Cy cash 400.00 $1600.00"]
  })
}

// ## Contracts

test "a contract that was entered after a load takes none of it in a correction" {
  with_october(() => {
    _ = new_contract(ann, 1000, 5, october)
    october_truck()
    expect settle(ann).json_at("amount") == "5000.00"
    _ = new_contract(ann, 1000, 3, october.until("2026-10-20"))
    expect lines(correct(1, "'damage': 1")) == ["Ann #1 1000.00 $5000.00"]
    expect settle(ann).status() == 409
  })
}

test "a correction keeps the price and period that a contract had at the scale" {
  with_october(() => {
    id = new_contract(ann, 1000, 5, october)
    october_truck()
    amend(id, "'price': 5.5, 'opens_on': '2026-11-01', 'deadline': '2026-11-30'")

    operator = add_operator()
    expect correct(1, use_current_contracts, operator).status() == 403
    expect operator.get("/loads/1/corrections").int_at("items.size") == 0
    expect correct(1, "'use_current_contracts': false", operator).status() == 200
    expect lines(correct(1, "'tare_pounds': 18400", operator))
      == ["Ann #1 1000.00 $5000.00", "Ann cash 100.00 $400.00"]
  })
}

test "a load that's moved sees its new seller's contracts as they stood at the scale" {
  with_october(() => {
    id = new_contract(bo, 400, 5, october)
    october_truck()
    amend(id, "'price': 6")
    _ = new_contract(bo, 1000, 4.5, october)
    expect lines(correct(1, "'farm_id': {bo}"))[1..]
      == ["Ann cash -1000.00 $-4000.00", "Bo #1 400.00 $2000.00", "Bo cash 600.00 $2400.00"]
  })
}

test "a correction to another day goes by the periods and the order from the scale" {
  with_october(() => {
    _ = new_contract(ann, 1000, 5, october.until("2026-10-10"))
    last = new_contract(ann, 1000, 3, october)
    next = new_contract(ann, 400, 4.5, october.until("2026-10-20"))
    october_truck()
    amend(1, "'deadline': '2026-10-15'")
    amend(last, "'deadline': '2026-10-16'")
    amend(next, "'opens_on': '2026-10-18'")
    expect lines(correct(1, "'delivered_on': '2026-10-15'"))[1..]
      == ["Ann #1 -1000.00 $-5000.00", "Ann #3 400.00 $1800.00", "Ann #2 600.00 $1800.00"]
  })
}

test "a correction has the room that a contract has today" {
  with_october(() => {
    id = new_contract(ann, 400, 5, october)
    october_truck()
    amend(id, "'bushels': 1700, 'price': 6")
    october_truck("T2")
    expect lines(correct(1, "'damage': 1"))[4..]
      == ["Ann #1 700.00 $3500.00", "Ann cash 300.00 $1200.00"]
  })
}

test "a correction picks up a full contract's mended price only if a manager asks" {
  with_harvest(() => {
    id = new_contract(ann, 600, 45, winter)
    _ = deliver(Truck {})
    amend(id, "'price': 4.5")
    expect lines(reapply(1)).size == 2
    expect lines(correct(1, "'use_current_contracts': false")).size == 2
    expect lines(correct(1, use_current_contracts))[2..]
      == ["Ann #1 -600.00 $-27000.00", "Ann #1 600.00 $2700.00"]
  })
}

test "once a manager has used the current contracts, later corrections see them as of then" {
  with_october(() => {
    _ = new_contract(ann, 1000, 5, october)
    october_truck()
    _ = settle(ann)
    id = new_contract(ann, 1000, 3, october.until("2026-10-20"))
    expect lines(correct(1, use_current_contracts))[1..]
      == ["Ann #1 -1000.00 $-5000.00", "Ann #2 1000.00 $3000.00"]

    amend(id, "'price': 3.5")
    expect correct(1, "{use_current_contracts}, 'moisture': 21").text_at("code") == "too_wet"
    expect lines(correct(1, lighter))[3..]
      == ["Ann #2 -1000.00 $-3000.00", "Ann #2 900.00 $2700.00"]
  })
}

test "a load that races with changes to contracts keeps just those that it saw" {
  with_october(() => {
    id = new_contract(ann, 100, 5, october)
    first = each(0..4)
    _ = tasks.map_index(4, i => match (first + i) % 4 {
      0 => amend(id, "'price': 6")
      1 => { _ = new_contract(ann, 100, 3, october.until("2026-10-20")) }
      2 => { _ = new_contract(bo, 100, 3, october) }
      else => october_truck()
    })

    load_id = first_load_id()
    at_the_scale = lines(manager().get("/loads/{load_id}"))
    expect lines(correct(load_id, "'damage': 1")) == at_the_scale
  })
}

// ## Tables and cash prices

test "a price that was posted after a load takes back its settled money only if a manager asks" {
  with_october(() => {
    for ticket in ["T1", "T2"] { _ = deliver(Truck { ticket, day: "2026-10-08" }) }
    expect settle(ann).json_at("amount") == "8000.00"

    set_cash_price("2026-10-08", 3.8)
    expect lines(correct(1, "'damage': 1")) == ["Ann cash 1000.00 $4000.00"]
    expect settle(ann).text_at("code") == "nothing_to_settle"
    _ = correct(1, lighter)
    expect settle(ann).json_at("amount") == "-400.00"
    repriced = correct(1, use_current_postings)
    expect settle(ann).json_at("amount") == "-180.00"

    set_cash_price("2026-10-08", 3.5)
    for reply in [reapply(1), correct(1, use_current_contracts)] {
      expect lines(reply) == lines(repriced)
    }

    operator = add_operator()
    october_truck("T3")
    expect correct(3, use_current_postings, operator).status() == 403
    expect correct(3, "'use_current_postings': false", operator).status() == 200
  })
}

test "tables that were mended after a landlord's sale don't keep the tenant's corn waiting" {
  with_october(() => {
    _ = new_contract(ann, 558, 5, october)
    two_wet_trucks()
    _ = void(1)
    expect sell(bo, 10).status() == 201
    post_tables("2026-10-05", wet_discount: 0.15)
    expect manager().get("/waiting-loads").int_at("items.0.id") == 2

    expect correct(2, use_current_postings).text_at("code") == "stored_corn_sold"
    expect reapply(2).status() == 200
    expect manager().get("/sellers/{ann}/balance").json_at("unsettled_amount") == "2678.40"
    expect manager().get("/waiting-loads").int_at("items.size") == 0
  })
}

test "a load that's moved to another day or farm sees the prices that there were at the scale" {
  with_october(() => {
    set_cash_price("2026-10-06", 4.1)
    october_truck()
    set_cash_price("2026-10-06", 4.2)
    expect lines(correct(1, "'delivered_on': '2026-10-06'"))[2..] == ["Ann cash 1000.00 $4100.00"]
    expect lines(correct(1, "'farm_id': {bo}"))[4..] == ["Bo cash 1000.00 $4100.00"]

    post_tables("2026-08-01")
    expect correct(1, "'delivered_on': '2026-08-31'").text_at("code") == "no_tables"
  })
}

test "using the current postings counts even if it adds no line, and brings in no contract" {
  with_october(() => {
    october_truck()
    _ = new_contract(ann, 1000, 5, october)
    post_tables("2026-10-05", wet_discount: 0.15)
    expect lines(correct(1, use_current_postings)) == ["Ann cash 1000.00 $4000.00"]

    post_tables("2026-10-05", wet_discount: 0.5)
    expect lines(correct(1, "'moisture': 18"))[2..] == ["Ann cash 930.00 $3580.50"]
  })
}

test "tables that are removed still stand for their loads, until a manager says otherwise" {
  with_october(() => {
    october_truck()
    expect manager().delete("/tables/2026-09-01").status() == 204
    new_load = deliver(Truck { ticket: "T2", day: "2026-10-05" })
    for refused in [new_load, correct(1, use_current_postings)] {
      expect refused.status() == 409 and refused.text_at("code") == "no_tables"
    }

    expect lines(correct(1, "'moisture': 18"))[1..]
      == ["Ann cash -1000.00 $-4000.00", "Ann cash 930.00 $3534.00"]
  })
}

test "a load moves to a day whose price was posted late only if a manager asks" {
  with_october(() => {
    october_truck()
    set_cash_price("2026-09-15", 3.9)
    earlier_day = "'delivered_on': '2026-09-20'"
    refused = correct(1, earlier_day)
    expect refused.status() == 409 and refused.text_at("code") == "no_cash_price"
    expect lines(correct(1, "{earlier_day}, {use_current_postings}"))[1..]
      == ["Ann cash -1000.00 $-4000.00", "Ann cash 1000.00 $3900.00"]
  })
}

test "one correction can mend the ticket, and use both the current contracts and postings" {
  with_october(() => {
    october_truck("A1", moisture: 18)
    _ = new_contract(ann, 500, 5, october)
    set_cash_price("2026-10-05", 4.2)
    post_tables("2026-10-05", wet_discount: 0.15)

    corrected = correct(1, "'ticket': 'A2', {use_current_contracts}, {use_current_postings}")
    expect corrected.text_at("ticket") == "A2"
    expect lines(corrected) == [
      "Ann cash 930.00 $3534.00",
      "Ann cash -930.00 $-3534.00",
      "Ann #1 500.00 $2425.00",
      "Ann cash 430.00 $1741.50",
    ]
    expect manager().get("/loads/1/corrections").text_at("items.0.earlier_ticket") == "A1"
  })
}

test "a load that races with postings keeps just those that it saw" {
  with_october(() => {
    first = each(0..3)
    _ = tasks.map_index(3, i => match (first + i) % 3 {
      0 => set_cash_price("2026-10-05", 5)
      1 => post_tables("2026-09-01", wet_discount: 0.15)
      else => october_truck(moisture: 18)
    })

    load_id = first_load_id()
    at_the_scale = manager().get("/loads/{load_id}")
    expect reapply(load_id).body == at_the_scale.body
  })
}
