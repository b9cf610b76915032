// What a seller pays for the days that their corn was kept in storage.
import json { Json }
import sql { Row }
import time { Date }
import ./units { Bushels, Usd, UsdPerBushel }

pub type PerDay = UsdPerBushel where 0 <= it <= 1
pub type FreeDays = Int where 0 <= it <= 365

pub data Rate { per_day: PerDay, free_days: FreeDays }
pub Rate is Json
pub Rate is Row

// `days` leaves out those that were free.
pub data Charge { per_day: PerDay, days: Int, amount: Usd }

// Bushels times the rate times the days, to the nearest cent, with a half going up.
spec fn cents_for(bushels: Bushels, per_day: PerDay, days: Int) -> Int {
  (bushels.units * days * per_day.units + 5000) / 10_000
}

// Returns none if there's nothing to pay.
pub fn Rate.charge(self, bushels: Bushels, delivered_on: Date, sold_on: Date) -> Charge? {
  spec late = sold_on.day_number() - delivered_on.day_number() - @free_days
  claim (result is none) == (late <= 0 or cents_for(bushels, @per_day, late) == 0)
  claim if result is some(charge) {
    charge.per_day == @per_day
      and charge.days == late
      and charge.amount.units == cents_for(bushels, @per_day, late)
  }

  // Keeping corn never pays its seller.
  claim if result is some(charge) { charge.amount > 0 and charge.days > 0 }

  days = time.days_between(delivered_on, sold_on) - @free_days
  if days <= 0 { return none }
  amount =
    Usd.units(bushels.units * days).mul(@per_day, :half_up) else panic("a rate is at most a dollar")
  if amount == 0 { none } else { Charge { per_day: @per_day, days, amount } }
}
