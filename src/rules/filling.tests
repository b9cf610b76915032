import ./samples { contract, landlord, october, tenant }

// Delivers 1,000 of the tenant's bushels on October 10.
fn outcome(contracts: [OpenContract]) -> Text {
  filled = fill(contracts, tenant, october(10), 1000)
  filled.fills.map(each => "#{each.contract.id} {each.bushels}, ").join("")
    + "excess {filled.excess}"
}

test "the earliest deadline is filled first" {
  contracts = [
    contract(1, tenant, 500, 31),
    contract(2, tenant, 600, 20),
    contract(3, tenant, 700, 25),
  ]
  expect outcome(contracts) == "#2 600.00, #3 400.00, excess 0.00"
}

test "the older contract wins a tie" {
  expect outcome([contract(2, tenant, 900, 20), contract(1, tenant, 900, 20)])
    == "#1 900.00, #2 100.00, excess 0.00"
}

test "a delivery period includes its first and last days" {
  expect outcome([contract(1, tenant, 300, 10, opens_on: 10)]) == "#1 300.00, excess 700.00"
}

test "a contract that's past, not yet open, full or someone else's gets nothing" {
  ineligible = each(
    contract(1, tenant, 500, 9),
    contract(1, tenant, 500, 31, opens_on: 11),
    contract(1, tenant, 0, 31),
    contract(1, landlord, 500, 31),
  )
  expect outcome([ineligible]) == "excess 1000.00"
}

expect outcome([]) == "excess 1000.00"
