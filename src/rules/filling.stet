// Fills one seller's contracts, in order of deadline.
import sql { Row }
import time { Date }
import ./units { Bushels, Price }

pub data OpenContract {
  id: Int,
  seller_id: Int,
  opens_on: Date,
  deadline: Date,
  price: Price,
  remaining: Bushels,
}

pub OpenContract is Row

pub data Fill { contract: OpenContract, bushels: Bushels }
pub data Filled { fills: List<Fill>, excess: Bushels }

pub spec fn is_eligible(contract: OpenContract, seller_id: Int, day: Date) -> Bool {
  contract.seller_id == seller_id
    and contract.remaining > 0
    and contract.opens_on.day_number() <= day.day_number() <= contract.deadline.day_number()
}

// Of two contracts with one deadline, the older comes first.
pub spec fn is_no_later(first: OpenContract, second: OpenContract) -> Bool {
  first.deadline.day_number() < second.deadline.day_number()
    or (first.deadline.day_number() == second.deadline.day_number() and first.id <= second.id)
}

pub spec fn has_distinct_ids(contracts: [OpenContract]) -> Bool {
  every i in 0..contracts.size {
    every j in 0..i { contracts[i].id != contracts[j].id }
  }
}

pub spec fn is_full(contract: OpenContract, fills: [Fill]) -> Bool {
  any each in fills {
    each.contract == contract and each.bushels == contract.remaining
  }
}

// `contracts` may be anyone's, in any order.
pub fn fill(contracts: [OpenContract], seller_id: Int, day: Date, bushels: Bushels) -> Filled {
  claim result.fills.sum(each => each.bushels.units) + result.excess.units == bushels.units
  claim every each in result.fills {
    contracts.has(each.contract)
      and is_eligible(each.contract, seller_id, day)
      and 0 < each.bushels <= each.contract.remaining
  }

  claim if has_distinct_ids(contracts) {
    every i in 0..result.fills.size {
      every j in 0..i { result.fills[i].contract.id != result.fills[j].contract.id }
    }
  }

  // Nothing goes past an eligible contract that has room, to a later one or to the excess.
  claim every contract in contracts {
    if is_eligible(contract, seller_id, day) and not is_full(contract, result.fills) {
      result.excess == 0 and every each in result.fills { is_no_later(each.contract, contract) }
    }
  }

  queue = contracts
    .filter(contract => contract.seller_id == seller_id and contract.is_open_on(day))
    .sorted_by(contract => contract.place_in_queue())
  prove every j in 0..queue.size {
    every i in 0..j { is_no_later(queue[i], queue[j]) }
  }

  var fills = List<Fill>(), left: Bushels = bushels
  for at, contract in queue {
    invariant fills.size == at and every i in 0..at { fills[i].contract == queue[i] }

    if left == 0 { break }
    taken = min(left, contract.remaining)
    fills.push(Fill { contract, bushels: taken })
    left -= taken
  }

  prove every i in 0..queue.size {
    is_full(queue[i], fills) or (left == 0 and i >= fills.size - 1)
  }

  Filled { fills, excess: left }
}

pub fn OpenContract.is_open_on(self, day: Date) -> Bool {
  @opens_on <= day <= @deadline and @remaining > 0
}

pub fn OpenContract.place_in_queue(self) -> (Int, Int) { (@deadline.day_number(), @id) }
