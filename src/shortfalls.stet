// Shows the manager which contracts are likely to finish short, going by each seller's recent pace.
import json { Json }
import sql { Row }
import time { Date }
import server/db { Tx }
import server/http
import server/verbs { Verbs }
import ./access { Bearer, Manager }
import ./calendar
import ./rules/filling { OpenContract }
import ./rules/forecast { Pace }
import ./rules/units { Bushels, SignedBushels }

pub fn add_routes(edit router: http.Router<Bearer>) {
  // A report on 20,000 unfilled contracts comes close to the usual limit on a request's CPU time.
  router.with(http.Options { cpu: 5s }, group => group.query("GET /shortfalls", show_report))
}

// How many days the pace is averaged over, ending with today.
type Days = Int where 1 <= it <= 366
data Lookback is http.Query { days: Days = 7 }

type Cause = overdue | not_delivering | behind_pace

data Shortfall {
  contract_id: Int,
  seller_id: Int,
  seller_name: Text,
  deadline: Date,
  remaining: Bushels,
  bushels_per_day: Pace,
  likely_short: Bushels,
  short_after_storage: Bushels,
  reason: Cause,
}

data Report is Json { as_of: Date, contracts: List<Shortfall> }

fn show_report(manager: Manager, edit tx: Tx, lookback: Lookback) -> Report {
  today = calendar.today()
  unfilled = tx.all<OpenContract>("select * from {manager.contracts()} where remaining > 0")
    .group_by(contract => contract.seller_id)

  var found = List<Shortfall>()
  for seller in recent_deliveries(edit tx, manager, today, lookback.days) {
    contracts = unfilled.get(seller.id) else continue
    found.append(seller.shortfalls(contracts, today, lookback.days))
  }

  found.sort_by(shortfall => (shortfall.deadline, shortfall.contract_id))
  Report { as_of: today, contracts: found }
}

data Seller is Row {
  id: Int,
  name: Text,
  recent_bushels: SignedBushels,
  stored_bushels: SignedBushels,
}

// A seller's own share counts wherever it went, since an open contract would have taken it first.
// A sale's lines add up to no bushels, so they don't change that.
fn recent_deliveries(edit tx: Tx, manager: Manager, today: Date, days: Days) -> List<Seller> {
  tx.all<Seller>("""
    select id, name, coalesce(bushels, 0) as recent_bushels,
      coalesce(stored_bushels, 0) as stored_bushels
    from {manager.user.sellers()} left join (
      select seller_id, sum(line.bushels) as bushels
      from {manager.lines()} join {manager.user.loads()} on load.id = load_id
      where delivered_on > {today}::date - {days}::int group by seller_id
    ) recent on recent.seller_id = id left join (
      select seller_id, sum(bushels) as stored_bushels from {manager.lines()}
      where kind = 'storage' group by seller_id
    ) stored on stored.seller_id = id
    """)
}

fn Seller.shortfalls(self, contracts: [OpenContract], today: Date, days: Days) -> List<Shortfall> {
  // Rounding down would report a contract that's exactly on pace.
  pace = @recent_bushels.div(days, :up)
  remaining_now = Map.of(contracts, contract => (contract.id, contract.remaining))

  var found = List<Shortfall>(), stored = @stored_bushels
  for short in forecast.short_at_deadline(contracts, today, pace) {
    // This week's pace says little about a contract that hasn't opened, so those aren't reported.
    if short.opens_on > today { continue }

    is_overdue = short.deadline < today
    covered: SignedBushels = if is_overdue { 0 } else { min(stored, short.remaining) }
    stored -= covered
    found.push(Shortfall {
      contract_id: short.id,
      seller_id: @id,
      seller_name: @name,
      deadline: short.deadline,
      remaining: remaining_now.get(short.id) else panic("a forecast adds no contracts"),
      bushels_per_day: pace,
      likely_short: short.remaining,
      short_after_storage: short.remaining - covered,
      reason: if is_overdue {
        :overdue
      } else if pace == 0 {
        :not_delivering
      } else {
        :behind_pace
      },
    })
  }

  found
}
