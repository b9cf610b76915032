import ./samples { contract, landlord, october, tenant }

const sixty_forty = [
  Share { seller_id: tenant, percent: 60, excess: :cash },
  Share { seller_id: landlord, percent: 40, excess: :storage },
]

const load = Grade { bushels: 1000, discount: 0.1 }

fn market(contracts: [OpenContract], cash_price: Price? = 4) -> Market {
  Market { day: october(10), contracts, cash_price }
}

fn portion(seller_id: Int, destination: Destination, bushels: Bushels) -> Portion {
  Portion { seller_id, destination, bushels }
}

test "each seller fills their own contracts, and chooses where the rest goes" {
  contracts = [contract(1, landlord, 100, 15), contract(2, tenant, 500, 31)]
  expect divide(load, sixty_forty, market(contracts)) == [
    portion(tenant, :contract(2, Pricing(4.5, 0.1)), 500),
    portion(tenant, :cash(Pricing(4, 0.1)), 100),
    portion(landlord, :contract(1, Pricing(4.5, 0.1)), 100),
    portion(landlord, :storage, 300),
  ]
}

test "a landlord's share is stored even though the tenant's contract is short" {
  expect divide(load, sixty_forty, market([contract(1, tenant, 5000, 10)]))
    == [portion(tenant, :contract(1, Pricing(4.5, 0.1)), 600), portion(landlord, :storage, 400)]
}

test "an odd hundredth of an even split goes to the first share" {
  halves = sixty_forty.map(share => Share { ..share, percent: 50 })
  expect divide(Grade { ..load, bushels: 900.01 }, halves, market([])).map(each => each.bushels)
    == [450.01, 450]
  expect divide(Grade { ..load, bushels: 0 }, halves, market([])).is_empty()
}

test "a cash price is needed only for a cash sale" {
  expect divide(load, sixty_forty, market([contract(1, tenant, 600, 31)], none)).size == 2
  expect divide(
    load,
    sixty_forty,
    market([contract(1, tenant, 599.99, 31)], none),
  ) fails NoCashPrice {}
}

test "a landlord gets their percentage to within a hundredth of a bushel" (
  grade: Grade,
  percent: Percent,
  contracted: Bushels,
) {
  shares = [Share { ..sixty_forty[0], percent: 100 - percent }, Share { ..sixty_forty[1], percent }]
  theirs = divide(grade, shares, market([contract(1, tenant, contracted, 31)]))
    .filter(each => each.seller_id == landlord)
    .sum(each => each.bushels.units)
  expect (theirs * 1_000_000 - grade.bushels.units * percent.units).abs() < 1_000_000
}

test "proceeds are rounded to the cent, and a discount can't make them negative" {
  expect portion(tenant, :cash(Pricing(4.1025, 0.1)), 2).proceeds() == 8.01
  expect portion(tenant, :cash(Pricing(4.1025, 0.1)), 1).proceeds() == 4
  expect portion(tenant, :cash(Pricing(1, 1.5)), 100).proceeds() == 0
  expect portion(tenant, :storage, 100).proceeds() == 0
}

fn once_landlord_has_sold(sold: Bushels) -> List<Portion> {
  shares = [sixty_forty[0], Share { ..sixty_forty[1], sold }]
  divide(load, shares, market([contract(1, landlord, 100, 15)]))
    .filter(each => each.seller_id == landlord)
}

test "only what's unsold of a share is applied, and it can't be less than what's sold" {
  filled: Destination = :contract(1, Pricing(4.5, 0.1))
  expect once_landlord_has_sold(250)
    == [portion(landlord, filled, 100), portion(landlord, :storage, 50)]
  expect once_landlord_has_sold(350) == [portion(landlord, filled, 50)]
  expect once_landlord_has_sold(400).is_empty()
  expect once_landlord_has_sold(400.01) fails AlreadySold {}
}
