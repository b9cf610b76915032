// Sells one seller's stored corn: which loads it comes from, where it goes, and what it's charged.
import sql { Row }
import time { Date }
import ./charging { Charge, Rate }
import ./filling { OpenContract }
import ./grading { Discount }
import ./portions { Market, Portion, Share }
import ./units { Bushels, SignedBushels, whole }

// What the seller has in storage from one load.
pub data Stored {
  load_id: Int,
  delivered_on: Date,
  discount: Discount,
  rate: Rate,
  bushels: Bushels,
}

pub Stored is Row

pub data Taken { load: Stored, bushels: Bushels }

pub type Wanted = SignedBushels where it > 0, "must be above zero"

pub data NotEnoughStored {}

spec fn is_available(load: Stored, day: Date) -> Bool {
  load.delivered_on.day_number() <= day.day_number() and load.bushels > 0
}

// Of two loads from one day, the one that was recorded first is the older.
spec fn is_no_newer(first: Stored, second: Stored) -> Bool {
  first.delivered_on.day_number() < second.delivered_on.day_number()
    or (first.delivered_on.day_number() == second.delivered_on.day_number()
      and first.load_id <= second.load_id)
}

spec fn is_emptied(load: Stored, taken: [Taken]) -> Bool {
  any each in taken { each.load == load and each.bushels == load.bushels }
}

spec fn has_distinct_loads(stored: [Stored]) -> Bool {
  every i in 0..stored.size {
    every j in 0..i { stored[i].load_id != stored[j].load_id }
  }
}

// `stored` may be in any order.
pub fn take_oldest(stored: [Stored], day: Date, wanted: Wanted) -> List<Taken> {
  claim succeeds
    == (stored.sum(load => if is_available(load, day) { load.bushels.units } else { 0 })
      >= wanted.units)
  claim if succeeds { result.sum(each => each.bushels.units) == wanted.units }

  // Nobody sells more out of a load than they have in it.
  claim if succeeds {
    every each in result {
      stored.has(each.load)
        and is_available(each.load, day)
        and 0 < each.bushels <= each.load.bushels
    }
  }

  claim if succeeds and has_distinct_loads(stored) {
    every i in 0..result.size {
      every j in 0..i { result[i].load.load_id != result[j].load.load_id }
    }
  }

  // The oldest corn comes first, and none is left behind while newer corn is taken.
  claim if succeeds {
    every i in 0..result.size {
      every j in 0..i { is_no_newer(result[j].load, result[i].load) }
    }
  }

  claim every load in stored {
    if succeeds and is_available(load, day) and not is_emptied(load, result) {
      every each in result { is_no_newer(each.load, load) }
    }
  }

  queue = stored
    .filter(load => load.delivered_on <= day and load.bushels > 0)
    .sorted_by(load => (load.delivered_on.day_number(), load.load_id))

  prove every j in 0..queue.size {
    every i in 0..j { is_no_newer(queue[i], queue[j]) }
  }

  prove if has_distinct_loads(stored) { has_distinct_loads(queue) }

  var taken = List<Taken>(), left: SignedBushels = wanted
  for at, load in queue {
    invariant taken.size == at and every i in 0..at { taken[i].load == queue[i] }
    invariant taken.sum(each => each.bushels.units) + left.units == wanted.units
    invariant left.units == max(wanted.units - queue[..at].sum(each => each.bushels.units), 0)

    if left == 0 { break }
    bushels = min(left, load.bushels)
    taken.push(Taken { load, bushels })
    left -= bushels
  }

  prove every i in 0..queue.size {
    is_emptied(queue[i], taken) or (left == 0 and i >= taken.size - 1)
  }

  if left > 0 { fail NotEnoughStored {} }
  taken
}

// Where the corn that was taken from one load went.
pub data Sold { taken: Taken, portions: List<Portion>, charge: Charge? }

spec fn hundredths_on(contract_id: Int, applied: [Portion]) -> Int {
  applied.sum(portion => {
    if portion.destination is :contract(id, _) and id == contract_id {
      portion.bushels.units
    } else {
      0
    }
  })
}

spec fn total_on(contract_id: Int, sold: [Sold]) -> Int {
  sold.sum(each => hundredths_on(contract_id, each.portions))
}

// All that was taken is sold for this seller, at an agreed price less its own load's discount,
// and is charged by its own load's rate.
spec fn is_sold_fairly(sold: Sold, seller_id: Int, market: Market) -> Bool {
  sold.portions.sum(portion => portion.bushels.units) == sold.taken.bushels.units
    and sold.charge
      == sold.taken.load.rate.charge(sold.taken.bushels, sold.taken.load.delivered_on, market.day)
    and every portion in sold.portions {
      portion.seller_id == seller_id
        and portion.bushels > 0
        and portions.is_on_own_contract(portion, market)
        and portions.carries_discount(portion, sold.taken.load.discount)
        and match portion.destination {
          :contract(_, _) => true
          :cash(pricing) => market.cash_price == some(pricing.price)
          :storage => false
        }
    }
}

// The loads fill contracts in turn, each as if it had just come in from a seller who chose cash.
pub fn sell(taken: [Taken], seller_id: Int, market: Market) -> List<Sold> {
  claim if market.cash_price is not none { succeeds }
  claim if succeeds {
    result.size == taken.size and every i, each in result {
      each.taken == taken[i] and is_sold_fairly(each, seller_id, market)
    }
  }

  claim every contract in market.contracts {
    if succeeds and filling.has_distinct_ids(market.contracts) {
      total_on(contract.id, result) <= contract.remaining.units
    }
  }

  // Corn goes past an eligible contract only once its own load, or the older ones, have filled it.
  claim every contract in market.contracts {
    if succeeds
        and filling.has_distinct_ids(market.contracts)
        and filling.is_eligible(contract, seller_id, market.day) {
      every i, each in result {
        total_on(contract.id, result[..i + 1]) == contract.remaining.units
          or each.portions.all(
            portion => portions.is_on_contract_no_later(portion, contract, market)
          )
      }
    }
  }

  var sold = List<Sold>(), now = copy market
  for at, each in taken {
    invariant sold.size == at and is_what_is_left(now, market, sold)
    invariant every i, done in sold {
      done.taken == taken[i] and is_sold_fairly(done, seller_id, market)
    }

    invariant every contract in market.contracts {
      if filling.has_distinct_ids(market.contracts)
          and filling.is_eligible(contract, seller_id, market.day) {
        every i, done in sold {
          total_on(contract.id, sold[..i + 1]) == contract.remaining.units
            or done.portions.all(
              portion => portions.is_on_contract_no_later(portion, contract, market)
            )
        }
      }
    }

    next = sell_load(each, seller_id, now)
    now.contracts = now.contracts.map(contract => OpenContract {
      ..contract,
      remaining: contract.remaining - bushels_on(contract.id, next.portions),
    })

    sold.push(next)
  }

  sold
}

// `now` is the market with less room, by what has been sold.
spec fn is_what_is_left(now: Market, market: Market, sold: [Sold]) -> Bool {
  now.day == market.day
    and now.cash_price == market.cash_price
    and now.contracts.size == market.contracts.size
    and every i, contract in market.contracts {
      now.contracts[i] == OpenContract { ..contract, remaining: now.contracts[i].remaining }
        and now.contracts[i].remaining <= contract.remaining
        and now.contracts[i].remaining.units + total_on(contract.id, sold)
          == contract.remaining.units
    }
}

fn sell_load(taken: Taken, seller_id: Int, market: Market) -> Sold {
  claim if market.cash_price is not none { succeeds }
  claim if succeeds {
    result.taken == taken and is_sold_fairly(result, seller_id, market)
  }

  claim every contract in market.contracts {
    if succeeds and filling.has_distinct_ids(market.contracts) {
      hundredths_on(contract.id, result.portions) <= contract.remaining.units
    }
  }

  claim every contract in market.contracts {
    if succeeds and filling.is_eligible(contract, seller_id, market.day) {
      hundredths_on(contract.id, result.portions) >= contract.remaining.units
        or result.portions.all(
          portion => portions.is_on_contract_no_later(portion, contract, market)
        )
    }
  }

  share = Share { seller_id, percent: whole, excess: :cash }
  applied = portions.apply_share(share, taken.bushels, taken.load.discount, market)
  charge = taken.load.rate.charge(taken.bushels, taken.load.delivered_on, market.day)
  Sold { taken, portions: applied, charge }
}

fn bushels_on(contract_id: Int, applied: [Portion]) -> SignedBushels {
  claim result.units == hundredths_on(contract_id, applied)

  applied.sum(portion => {
    if portion.destination is :contract(id, _) and id == contract_id { portion.bushels } else { 0 }
  })
}
