// Projects one seller's contracts to their deadlines.
import time { Date }
import ./filling { OpenContract }
import ./units { SignedBushels }

// Bushels a day.
pub type Pace = SignedBushels where it >= 0

// Returns the contracts that would be short if the seller delivered at `pace` from tomorrow on,
// earliest deadline first, each with what would remain at its deadline.
pub fn short_at_deadline(contracts: [OpenContract], today: Date, pace: Pace) -> List<OpenContract> {
  var queue = contracts.sorted_by(contract => contract.place_in_queue())

  // The same contracts are eligible from one turning day to the next, so those days are one step.
  days = turning_days(contracts, today)
  for i in 1..days.size {
    day = Date.from_day_number(days[i - 1])
    var left = pace * (days[i] - days[i - 1])
    for edit contract in queue {
      if not contract.is_open_on(day) { continue }
      taken = min(left, contract.remaining)
      contract.remaining -= taken
      left -= taken
    }
  }

  queue.filter(contract => contract.remaining > 0)
}

// The numbers of tomorrow, and of each later day when a contract has just opened or closed.
fn turning_days(contracts: [OpenContract], today: Date) -> List<Int> {
  var days = Set.of([today.day_number() + 1])
  for contract in contracts {
    days.extend([contract.opens_on.day_number(), contract.deadline.day_number() + 1])
  }

  days.keys().filter(day => day > today.day_number()).sorted()
}
