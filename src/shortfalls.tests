import keys
import server/scenarios
import ./scene {
  Truck, ann, bo, body, deliver, manager, new_contract, new_seller, void, with_harvest,
}

with scenarios
with Keys, keys.KeyChecks = scene.test_keys()

fn report(query: Str = "") -> List<Text> {
  json.decode<Report>(manager().get("/shortfalls{query}").body).contracts.map(
    short => "#{short.contract_id} {short.seller_name} {short.likely_short} of {short.remaining} {short.reason}"
  )
}

test "the report has each open contract that's behind, earliest deadline first" {
  with_harvest(() => {
    cy = new_seller("Cy")
    _ = new_contract(ann, 2000, 4.5, "2027-03-11")
    _ = new_contract(bo, 1360, 4.5, "2027-03-11")
    _ = new_contract(cy, 500, 4.5, "2027-03-05")
    _ = new_contract(ann, 300, 4.5, "2027-02-28")
    next_fall = new_contract(cy, 500, 4.5, "2027-11-30")
    _ = manager().patch("/contracts/{next_fall}", body("'opens_on': '2027-10-01'"))

    // 1,400 bushels in a week is 120 a day for Ann, and 80 for Bo, which is just enough for him.
    _ = deliver(Truck { net: 78_400 })
    expect report() == ["#4 Ann 300.00 of 300.00 overdue", "#3 Cy 500.00 of 500.00 not_delivering"]

    _ = manager().patch("/contracts/1", body("'deadline': '2027-03-10'"))
    expect report()[2..] == ["#1 Ann 80.00 of 1160.00 behind_pace"]
  })
}

test "the pace leaves out loads that are old or void" {
  with_harvest(() => {
    _ = deliver(Truck { day: "2027-02-22" })
    _ = void(deliver(Truck { ticket: "T2" }).int_at("id"))
    _ = new_contract(ann, 1000, 4.5, "2027-03-11")
    expect report() == ["#1 Ann 1000.00 of 1000.00 not_delivering"]
    expect report("?days=8") == ["#1 Ann 250.00 of 1000.00 behind_pace"]
  })
}
