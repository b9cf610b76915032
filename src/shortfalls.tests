import keys
import server/scenarios
import ./scene {
  Truck, amend, ann, bo, deliver, manager, new_contract, new_seller, october_truck, sell, void,
  winter, with_harvest, with_storage,
}

with scenarios
with Keys, keys.KeyChecks = scene.test_keys()

fn report(query: Str = "") -> List<Text> {
  json.decode<Report>(manager().get("/shortfalls{query}").body).contracts.map(
    short => "#{short.contract_id} {short.seller_name} {short.likely_short} of {short.remaining} {short.reason}"
  )
}

test "the report has each open contract that's behind, earliest deadline first" {
  with_harvest(() => {
    cy = new_seller("Cy")
    _ = new_contract(ann, 2000, 4.5, winter.until("2027-03-11"))
    _ = new_contract(bo, 1360, 4.5, winter.until("2027-03-11"))
    _ = new_contract(cy, 500, 4.5, winter.until("2027-03-05"))
    _ = new_contract(ann, 300, 4.5, winter.until("2027-02-28"))
    next_fall = new_contract(cy, 500, 4.5, winter.until("2027-11-30"))
    amend(next_fall, "'opens_on': '2027-10-01'")

    // 1,400 bushels in a week is 120 a day for Ann, and 80 for Bo, which is just enough for him.
    _ = deliver(Truck { net: 78_400 })
    expect report() == ["#4 Ann 300.00 of 300.00 overdue", "#3 Cy 500.00 of 500.00 not_delivering"]

    amend(1, "'deadline': '2027-03-10'")
    expect report()[2..] == ["#1 Ann 80.00 of 1160.00 behind_pace"]
  })
}

test "the pace leaves out loads that are old or void" {
  with_harvest(() => {
    _ = deliver(Truck { day: "2027-02-22" })
    _ = void(deliver(Truck { ticket: "T2" }).int_at("id"))
    _ = new_contract(ann, 1000, 4.5, winter.until("2027-03-11"))
    expect report() == ["#1 Ann 1000.00 of 1000.00 not_delivering"]
    expect report("?days=8") == ["#1 Ann 250.00 of 1000.00 behind_pace"]
  })
}

fn before_and_after_storage() -> List<Text> {
  json.decode<Report>(manager().get("/shortfalls").body).contracts
    .map(short => "#{short.contract_id} {short.likely_short} {short.short_after_storage}")
}

test "stored corn covers its own seller's shortfalls once, in order, unless they're overdue" {
  with_storage(() => {
    october_truck()
    _ = new_contract(ann, 700, 5, winter.until("2027-03-21"))
    _ = new_contract(ann, 700, 5, winter.until("2027-03-11"))
    _ = new_contract(ann, 500, 5, winter.until("2027-02-28"))
    _ = new_contract(bo, 100, 5, winter.until("2027-03-01"))
    amend(new_contract(ann, 900, 5, winter.until("2027-03-05")), "'opens_on': '2027-03-02'")
    expect before_and_after_storage()
      == ["#3 500.00 500.00", "#4 100.00 100.00", "#2 700.00 0.00", "#1 700.00 400.00"]

    amend(3, "'deadline': '2027-03-01'")
    expect before_and_after_storage()
      == ["#3 500.00 0.00", "#4 100.00 100.00", "#2 700.00 200.00", "#1 700.00 700.00"]
  })
}

test "a sale uses up stored corn, and leaves the pace as it was" {
  with_storage(() => {
    _ = deliver(Truck { net: 39_200 })  // 700 bushels in a week is 100 a day.
    _ = new_contract(ann, 2000, 5, winter.until("2027-03-11"))
    expect before_and_after_storage() == ["#1 1000.00 300.00"]
    _ = sell(ann, 400, "2027-03-01")
    expect before_and_after_storage() == ["#1 600.00 300.00"]
  })
}
