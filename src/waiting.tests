import keys
import server/scenarios
import ./scene {
  add_operator, amend, ann, as_seller, bo, correct, in_storage, lines, manager, new_contract,
  new_farm, new_seller, october, october_truck, reapply, remaining, sell, settle,
  use_current_contracts, void, void_storage_sale, with_october, with_storage,
}

with scenarios
with Keys, keys.KeyChecks = scene.test_keys()

fn waiting(query: Str = "") -> List<Int> {
  page = manager().get("/waiting-loads?{query}")
  List.filled_by(page.int_at("items.size"), i => page.int_at("items.{i}.id"))
}

test "a void leaves later loads waiting, each until it's corrected" {
  with_october(() => {
    _ = new_contract(ann, 1000, 5, october.until("2026-10-20"))
    _ = new_contract(ann, 500, 4.5, october)
    for ticket in ["T1", "T2", "T3"] { october_truck(ticket) }
    expect waiting() == []

    _ = void(1)
    expect waiting() == [2, 3]
    expect lines(manager().get("/loads/2"))
      == ["Ann #2 500.00 $2250.00", "Ann cash 500.00 $2000.00"]
    expect lines(manager().get("/loads/3")) == ["Ann cash 1000.00 $4000.00"]

    expect lines(reapply(2))[4..] == ["Ann #1 1000.00 $5000.00"]
    expect waiting() == [3]
    expect lines(reapply(3))[2..] == ["Ann #2 500.00 $2250.00", "Ann cash 500.00 $2000.00"]
    expect waiting() == []
    expect as_seller(ann).get("/waiting-loads?seller_id={ann}").status() == 403
  })
}

test "a load doesn't wait for a contract that was entered, extended or brought forward since" {
  with_october(() => {
    _ = new_contract(ann, 1000, 5, october.until("2026-10-25"))
    closed = new_contract(ann, 1000, 5, october.until("2026-10-04"))
    later = new_contract(ann, 1000, 5, october)
    october_truck()
    _ = new_contract(ann, 1000, 3, october.until("2026-10-20"))
    for id in [closed, later] { amend(id, "'deadline': '2026-10-10'") }
    expect waiting() == []
  })
}

test "a settled load waits for an earlier contract, even one that's been put off since" {
  with_october(() => {
    first = new_contract(ann, 100, 5, october.until(each("2026-10-05", "2026-10-31")))
    _ = new_contract(ann, 5000, 4.5, october)
    october_truck()
    _ = settle(ann)
    amend(first, "'bushels': 100.01, 'opens_on': '2026-11-01', 'deadline': '2026-11-30'")
    expect waiting() == [1]

    _ = correct(1, use_current_contracts)
    expect waiting() == []
  })
}

test "a load is listed once, and for just the sellers whose own corn is waiting" {
  with_october(() => {
    cy = new_seller("Cy")  // Cy stores their excess.
    anns = new_contract(ann, 100, 5, october)
    cys = new_contract(cy, 100, 5, october)
    _ = new_contract(bo, 100, 5, october)
    october_truck(farm_id: new_farm(ann, cy, 40))

    amend(cys, "'bushels': 200")
    expect [ann, bo, cy].filter(id => waiting("seller_id={id}") == [1]) == [cy]
    amend(anns, "'bushels': 200")
    expect [ann, bo, cy].filter(id => waiting("seller_id={id}") == [1]) == [ann, cy]
    expect waiting() == [1]
  })
}

test "waiting loads come in the same pages as all loads" {
  with_october(() => {
    id = new_contract(ann, 100, 5, october)
    for ticket in ["T1", "T2", "T3"] { october_truck(ticket) }
    amend(id, "'bushels': 200")

    operator = add_operator()
    next = operator.get("/waiting-loads?limit=2").text_at("next")
    for query in ["limit=2", "after={next}"] {
      expect operator.get("/waiting-loads?{query}").body == operator.get("/loads?{query}").body
    }
  })
}

test "a load waits only for the corn that hasn't been sold" {
  with_storage(() => {
    id = new_contract(ann, 1000, 5, october)
    for ticket in ["T1", "T2"] { october_truck(ticket) }
    sale = sell(ann, 600, "2026-10-10")
    expect sale.json_at("amount") == "2400.00"
    _ = void(1)
    expect waiting() == [2]

    expect lines(reapply(2))[3..]
      == ["Ann storage -1000.00 $0.00", "Ann #1 400.00 $2000.00", "Ann storage 600.00 $0.00"]
    expect manager().get("/storage-sales/1").body == sale.body and in_storage(ann) == "0.00"
    expect waiting() == [] and remaining(id) == "600.00"

    _ = void_storage_sale(1)
    expect waiting() == [2]
  })
}

test "corn that a sale put on a later contract isn't waiting for an earlier one" {
  with_storage(() => {
    first = new_contract(ann, 100, 5, october.until("2026-10-20"))
    later = new_contract(ann, 1000, 5, october.until("2026-10-04"))
    october_truck()
    amend(later, "'deadline': '2026-10-31'")
    expect lines(sell(ann, 900, "2026-10-10"))[1] == "Ann #2 900.00 $4500.00"
    amend(first, "'bushels': 200")
    expect waiting() == []
  })
}
