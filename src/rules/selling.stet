// Sells one seller's stored corn: which loads it comes from, where it goes, and what it's charged.
import sql { Row }
import time { Date }
import ./charging { Charge, Rate }
import ./filling { OpenContract }
import ./grading { Discount }
import ./portions { Market, Portion, Share }
import ./units { Bushels, SignedBushels, whole }

// What the seller has in storage from one load.
pub data Stored {
  load_id: Int,
  delivered_on: Date,
  discount: Discount,
  rate: Rate,
  bushels: Bushels,
}

pub Stored is Row

pub data Taken { load: Stored, bushels: Bushels }

pub type Wanted = SignedBushels where it > 0, "must be above zero"

pub data NotEnoughStored {}

spec fn is_available(load: Stored, day: Date) -> Bool {
  load.delivered_on.day_number() <= day.day_number() and load.bushels > 0
}

// Of two loads from one day, the one that was recorded first is the older.
spec fn is_no_newer(first: Stored, second: Stored) -> Bool {
  first.delivered_on.day_number() < second.delivered_on.day_number()
    or (first.delivered_on.day_number() == second.delivered_on.day_number()
      and first.load_id <= second.load_id)
}

spec fn is_emptied(load: Stored, taken: [Taken]) -> Bool {
  any each in taken { each.load == load and each.bushels == load.bushels }
}

spec fn has_distinct_loads(stored: [Stored]) -> Bool {
  every i in 0..stored.size {
    every j in 0..i { stored[i].load_id != stored[j].load_id }
  }
}

// `stored` may be in any order.
pub fn take_oldest(stored: [Stored], day: Date, wanted: Wanted) -> List<Taken> {
  claim succeeds
    == (stored.sum(load => if is_available(load, day) { load.bushels.units } else { 0 })
      >= wanted.units)
  claim if succeeds { result.sum(each => each.bushels.units) == wanted.units }

  // Nobody sells more out of a load than they have in it.
  claim if succeeds {
    every each in result {
      stored.has(each.load)
        and is_available(each.load, day)
        and 0 < each.bushels <= each.load.bushels
    }
  }

  claim if succeeds and has_distinct_loads(stored) {
    every i in 0..result.size {
      every j in 0..i { result[i].load.load_id != result[j].load.load_id }
    }
  }

  // The oldest corn comes first, and none is left behind while newer corn is taken.
  claim if succeeds {
    every i in 0..result.size {
      every j in 0..i { is_no_newer(result[j].load, result[i].load) }
    }
  }

  claim every load in stored {
    if succeeds and is_available(load, day) and not is_emptied(load, result) {
      every each in result { is_no_newer(each.load, load) }
    }
  }

  queue = stored
    .filter(load => load.delivered_on <= day and load.bushels > 0)
    .sorted_by(load => (load.delivered_on.day_number(), load.load_id))

  var taken = List<Taken>(), left: SignedBushels = wanted
  for load in queue {
    if left == 0 { break }
    bushels = min(left, load.bushels)
    taken.push(Taken { load, bushels })
    left -= bushels
  }

  if left > 0 { fail NotEnoughStored {} }
  taken
}

// Where the corn that was taken from one load went.
pub data Sold { taken: Taken, portions: List<Portion>, charge: Charge? }

// The loads fill contracts in turn, each as if it had just come in from a seller who chose cash.
pub fn sell(taken: [Taken], seller_id: Int, market: Market) -> List<Sold> {
  share = Share { seller_id, percent: whole, excess: :cash }
  var sold = List<Sold>(), now = copy market
  for each in taken {
    load = each.load
    applied = portions.apply_share(share, each.bushels, load.discount, now)
    for edit contract in now.contracts { contract.remaining -= bushels_on(contract.id, applied) }
    charge = load.rate.charge(each.bushels, load.delivered_on, market.day)
    sold.push(Sold { taken: each, portions: applied, charge })
  }

  sold
}

fn bushels_on(contract_id: Int, applied: [Portion]) -> SignedBushels {
  applied.sum(portion => {
    if portion.destination is :contract(id, _) and id == contract_id { portion.bushels } else { 0 }
  })
}
