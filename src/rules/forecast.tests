import ./samples { contract, october, tenant }

fn on_october_10(contracts: [OpenContract], pace: Pace) -> List<Text> {
  short_at_deadline(contracts, october(10), pace).map(short => "#{short.id} {short.remaining}")
}

test "a contract is short by what the days that are left won't bring" {
  expect on_october_10([contract(1, tenant, 1000, 20)], 100).is_empty()
  expect on_october_10([contract(1, tenant, 1000, 19)], 100) == ["#1 100.00"]
  expect on_october_10([contract(1, tenant, 1000, each(9, 10))], 100) == ["#1 1000.00"]
  expect on_october_10([contract(1, tenant, 1000, 31)], 0) == ["#1 1000.00"]
}

test "the same bushels aren't counted toward two contracts" {
  expect on_october_10([contract(1, tenant, 800, 20), contract(2, tenant, 400, 15)], 100)
    == ["#1 200.00"]
}

test "the last date there is can be a deadline" {
  deadline = Date.of(9999, 12, 31) else panic("that's a date")
  expect on_october_10(
    [OpenContract { ..contract(1, tenant, 100_000_000, 1), deadline }],
    9_000_000,
  ).is_empty()
}

type Small = Int where 1 <= it <= 15

test "it agrees with really delivering each day" (terms: List<(Small, Small, Small)>, pace: Small) {
  contracts = List.filled_by(terms.size, id => {
    (size, opens_on, length) = terms[id]
    contract(id, tenant, SignedBushels(size * 5), opens_on + length - 1, opens_on)
  })

  var after = copy contracts
  for day in 11..=31 {
    for fill in filling.fill(after, tenant, october(day), SignedBushels(pace)).fills {
      after[fill.contract.id].remaining -= fill.bushels
    }
  }

  expect short_at_deadline(contracts, october(10), SignedBushels(pace)).sorted_by(short => short.id)
    == after.filter(short => short.remaining > 0)
}
