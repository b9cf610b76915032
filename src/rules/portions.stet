// Divides a load among its sellers, and each seller's share among contracts, cash and storage.
import json { Json }
import sql { Row }
import time { Date }
import ./filling { OpenContract }
import ./grading { Discount, Grade }
import ./units { Bushels, Percent, Price, SignedBushels, Usd, whole }

// What a seller wants done with bushels that no contract takes.
pub type Excess = storage | cash
pub Excess is Json
pub Excess is Row

// `sold` is what the seller has already sold out of storage from this load.
pub data Share is Row { seller_id: Int, percent: Percent, excess: Excess, sold: Bushels = 0 }

// A discount can take all of the price, but a seller never pays to deliver corn.
pub data Pricing { price: Price, discount: Price } where discount <= price

fn Pricing.new(price: Price, discount: Discount) -> Pricing {
  Pricing { price, discount: min(discount, price) }
}

pub type Destination = contract(id: Int, pricing: Pricing) | cash(Pricing) | storage

pub fn Destination.pricing(self) -> Pricing? {
  match self {
    :contract(_, pricing) | :cash(pricing) => pricing
    :storage => none
  }
}

pub data Portion { seller_id: Int, destination: Destination, bushels: SignedBushels }

// Bushels times the discounted price, to the nearest cent, with a half going away from zero.
pub spec fn cents_for(portion: Portion) -> Int {
  pricing = portion.destination.pricing() else return 0
  exact = portion.bushels.units * (pricing.price.units - pricing.discount.units)
  if exact >= 0 { (exact + 5000) / 10_000 } else { -((5000 - exact) / 10_000) }
}

// What the seller is paid.
pub fn Portion.proceeds(self) -> Usd {
  claim result.units == cents_for(self)
  claim if @bushels >= 0 { result >= 0 }

  pricing = @destination.pricing() else return 0
  Usd.units(@bushels.units).mul(pricing.price - pricing.discount, :half_up)
    else panic("a load's bushels and their price are both limited")
}

// What the elevator was buying on the day of a load.
pub data Market { day: Date, contracts: List<OpenContract>, cash_price: Price? }

pub data NoCashPrice {}

// A seller's share would be less than they've sold.
pub data AlreadySold {}

pub spec fn is_on_own_contract(portion: Portion, market: Market) -> Bool {
  if portion.destination is :contract(id, pricing) {
    any contract in market.contracts {
      contract.id == id
        and contract.price == pricing.price
        and filling.is_eligible(contract, portion.seller_id, market.day)
    }
  } else {
    true
  }
}

pub spec fn carries_discount(portion: Portion, discount: Discount) -> Bool {
  pricing = portion.destination.pricing() else return true
  pricing.discount == if discount <= pricing.price { discount } else { pricing.price }
}

// The portion is this seller's, and if no contract took it, it went where they chose.
spec fn follows_choice(portion: Portion, share: Share, market: Market) -> Bool {
  portion.seller_id == share.seller_id and match portion.destination {
    :contract(_, _) => true
    :cash(pricing) => share.excess is :cash and market.cash_price == some(pricing.price)
    :storage => share.excess is :storage
  }
}

spec fn is_filled(contract: OpenContract, portions: [Portion]) -> Bool {
  any portion in portions {
    portion.destination is :contract(id, _)
      and id == contract.id
      and portion.bushels == contract.remaining
  }
}

pub spec fn is_on_contract_no_later(portion: Portion, limit: OpenContract, market: Market) -> Bool {
  portion.destination is :contract(id, _) and any contract in market.contracts {
    contract.id == id and filling.is_no_later(contract, limit)
  }
}

// While a seller has room on an eligible contract, their corn goes only to that one or to those
// that come before it.
spec fn is_in_deadline_order(portions: [Portion], market: Market) -> Bool {
  every portion in portions {
    every contract in market.contracts {
      if filling.is_eligible(contract, portion.seller_id, market.day) {
        is_filled(contract, portions) or is_on_contract_no_later(portion, contract, market)
      }
    }
  }
}

// No contract gets two portions, or one that's larger than the room that it has.
spec fn overfills_nothing(portions: [Portion], market: Market) -> Bool {
  every i, portion in portions {
    if portion.destination is :contract(id, _) {
      market.contracts.all(contract => contract.id != id or portion.bushels <= contract.remaining)
        and every j in 0..i {
          not (portions[j].destination is :contract(other_id, _) and other_id == id)
        }
    }
  }
}

spec fn has_contract(seller_id: Int, market: Market) -> Bool {
  any contract in market.contracts { contract.seller_id == seller_id }
}

spec fn hundredths_of(portions: [Portion], seller_id: Int) -> Int {
  portions.sum(portion => if portion.seller_id == seller_id { portion.bushels.units } else { 0 })
}

// A hundredth of a bushel that can't be split goes to the share that rounding cost the most, and in
// a tie to the one that's listed first. Bushels that have been sold get no portion.
pub fn divide(grade: Grade, shares: [Share], market: Market) -> List<Portion> {
  require shares.sum(share => share.percent.units) == whole.units
  require every i in 0..shares.size {
    every j in 0..i { shares[i].seller_id != shares[j].seller_id }
  }

  claim if succeeds {
    result.sum(portion => portion.bushels.units) + shares.sum(share => share.sold.units)
      == grade.bushels.units
  }

  claim if succeeds {
    every portion in result { portion.bushels > 0 and is_on_own_contract(portion, market) }
  }

  claim if succeeds {
    every portion in result {
      carries_discount(portion, grade.discount)
        and any share in shares { follows_choice(portion, share, market) }
    }
  }

  // Nobody's corn is sold unless they signed a contract for it or asked for cash.
  claim every share in shares {
    if succeeds and share.excess is :storage and not has_contract(share.seller_id, market) {
      every portion in result {
        if portion.seller_id == share.seller_id { portion.destination is :storage }
      }
    }
  }

  claim if succeeds { is_in_deadline_order(result, market) }
  claim if succeeds and filling.has_distinct_ids(market.contracts) {
    overfills_nothing(result, market)
  }

  claim if market.cash_price is not none or shares.all(share => share.excess is :storage) {
    succeeds or any share in shares {
      share.sold.units * 1_000_000 > grade.bushels.units * share.percent.units
    }
  }

  // Each seller gets their percentage, to within a hundredth of a bushel.
  claim if succeeds {
    every share in shares {
      (
        (hundredths_of(result, share.seller_id) + share.sold.units) * 1_000_000
          - grade.bushels.units * share.percent.units
      ).abs() < 1_000_000
    }
  }

  amounts = SignedBushels(grade.bushels).split_by_weights(shares.map(share => share.percent.units))
    else panic("the shares add up to 100%")
  for at, share in shares {
    if amounts[at] < share.sold { fail AlreadySold {} }
  }

  var portions = List<Portion>()
  for at, share in shares {
    invariant every i in 0..shares.size {
      hundredths_of(portions, shares[i].seller_id)
        == if i < at { amounts[i].units - shares[i].sold.units } else { 0 }
    }

    invariant portions.sum(portion => portion.bushels.units)
        + shares[..at].sum(each => each.sold.units)
      == amounts[..at].sum(amount => amount.units)

    portions.append(apply_share(share, amounts[at] - share.sold, grade.discount, market))
  }

  portions
}

pub fn apply_share(
  share: Share,
  bushels: Bushels,
  discount: Discount,
  market: Market,
) -> List<Portion> {
  claim if succeeds {
    result.sum(portion => portion.bushels.units) == bushels.units
  }

  claim if succeeds {
    every portion in result {
      portion.bushels > 0
        and is_on_own_contract(portion, market)
        and follows_choice(portion, share, market)
        and carries_discount(portion, discount)
    }
  }

  claim if succeeds and filling.has_distinct_ids(market.contracts) {
    overfills_nothing(result, market)
  }

  claim if succeeds { is_in_deadline_order(result, market) }

  seller_id = share.seller_id
  filled = filling.fill(market.contracts, seller_id, market.day, bushels)
  var portions = filled.fills.map(fill => Portion {
    seller_id,
    destination: :contract(fill.contract.id, Pricing(fill.contract.price, discount)),
    bushels: fill.bushels,
  })

  if filled.excess > 0 {
    destination: Destination = match share.excess {
      :storage => :storage
      :cash => :cash(Pricing(market.cash_price else fail NoCashPrice {}, discount))
    }

    portions.push(Portion { seller_id, destination, bushels: filled.excess })
  }

  portions
}
