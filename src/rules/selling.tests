import ./portions { NoCashPrice }
import ./samples { contract, landlord, october, tenant }
import ./units { Price }

fn stored(load_id: Int, day: Int, bushels: Bushels, discount: Discount = 0) -> Stored {
  rate = Rate { per_day: 0.002, free_days: 10 }
  Stored { load_id, delivered_on: october(day), discount, rate, bushels }
}

fn taken_on_20th(loads: [Stored], wanted: Wanted) -> List<Text> {
  take_oldest(loads, october(20), wanted).map(each => "{each.load.load_id}: {each.bushels}")
}

test "the oldest day is taken first, and then the load that was recorded first" {
  loads = [stored(1, 20, 100), stored(4, 5, 100), stored(2, 5, 0), stored(3, 5, 100)]
  expect taken_on_20th(loads, 100) == ["3: 100.00"]
  expect taken_on_20th(loads, 200.01) == ["3: 100.00", "4: 100.00", "1: 0.01"]
}

test "a load from after the sale's day doesn't count" {
  loads = [stored(1, 21, 100), stored(2, 20, 100)]
  expect taken_on_20th(loads, 100) == ["2: 100.00"]
  expect taken_on_20th(loads, 100.01) fails NotEnoughStored {}
  expect taken_on_20th([], 0.01) fails NotEnoughStored {}
}

// Sells 100 wet bushels from October 5, and 100 dry ones from October 15, on October 20.
fn sale(contracts: [OpenContract], cash_price: Price? = 4) -> List<Text> {
  taken = take_oldest([stored(1, 15, 100), stored(2, 5, 100, 0.2)], october(20), 200)
  sell(taken, tenant, Market { day: october(20), contracts, cash_price }).map(sold => {
    parts = sold.portions.map(portion => {
      place = if portion.destination is :contract(id, _) { "#{id}" } else { "cash" }
      "{place} {portion.bushels} ${portion.proceeds()}"
    })

    "{parts.join(", ")}, less ${sold.charge?.amount else 0}"
  })
}

test "each load has the room that older ones left, and its own discount and charge" {
  contracts = [
    contract(1, tenant, 120, 31),
    contract(2, tenant, 30, 20),
    contract(3, landlord, 99, 20),
  ]
  expect sale(contracts) == [
    "#2 30.00 $129.00, #1 70.00 $301.00, less $1.00",
    "#1 50.00 $225.00, cash 50.00 $200.00, less $0.00",
  ]
}

test "a sale needs a cash price only for what no contract takes" {
  expect sale([contract(1, tenant, 200, 31)], none).size == 2
  expect sale([contract(1, tenant, 199.99, 31)], none) fails NoCashPrice {}
}
