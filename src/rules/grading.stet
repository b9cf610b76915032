// Turns a truck's net weight, moisture and damage into payable bushels, by the elevator's tables.
import json { Json }
import sql { Row }
import ./units {
  Bushels, Percent, Pounds, Price, SignedBushels, UsdPerBushel, pounds_per_bushel, whole,
}

// A row of a table. It's for readings above the row before it, up to and including `up_to`.
pub data Band {
  up_to: Percent,
  shrink: Percent = 0,  // taken off the weight
  discount: Price = 0,  // taken off the price
}

pub type Table = List<Band>
  where is_rising(it), "needs at least one row, and each up_to above the last"

fn is_rising(bands: [Band]) -> Bool {
  not bands.is_empty() and every i in 1..bands.size { bands[i - 1].up_to < bands[i].up_to }
}

pub data Tables { moisture: Table, damage: Table }
pub Tables is Json

// The discounts for moisture and damage together.
pub type Discount = UsdPerBushel where 0 <= it <= 2000

pub data Grade { bushels: Bushels, discount: Discount }
pub Grade is Json
pub Grade is Row

// The elevator doesn't take corn that's past the last row of a table.
pub type OffTable = too_wet | too_damaged

spec fn is_past(bands: [Band], reading: Percent) -> Bool {
  every band in bands { band.up_to < reading }
}

spec fn is_row_for(bands: [Band], row: Int, reading: Percent) -> Bool {
  reading <= bands[row].up_to and every earlier in 0..row { bands[earlier].up_to < reading }
}

// The net weight less each shrink in turn, at 56 pounds a bushel, to the nearest hundredth, with a
// half going to the seller. A percentage's units are millionths of the whole.
spec fn is_shrunk_weight(bushels: Bushels, net: Int, first: Percent, second: Percent) -> Bool {
  exact = net * 100 * ((1_000_000 - first.units) * (1_000_000 - second.units))
  hundredth = 56 * 1_000_000 * 1_000_000
  -hundredth < 2 * (bushels.units * hundredth - exact) <= hundredth
}

pub fn grade(tables: Tables, net: Pounds, moisture: Percent, damage: Percent) -> Grade {
  claim if is_past(tables.moisture, moisture) {
    fails OffTable.too_wet
  } else if is_past(tables.damage, damage) {
    fails OffTable.too_damaged
  } else {
    succeeds
  }

  claim every i, wet in tables.moisture {
    every j, damaged in tables.damage {
      if is_row_for(tables.moisture, i, moisture) and is_row_for(tables.damage, j, damage) {
        succeeds
          and is_shrunk_weight(result.bushels, net, wet.shrink, damaged.shrink)
          and result.discount.units == wet.discount.units + damaged.discount.units
      }
    }
  }

  wet = band_for(tables.moisture, moisture) else fail OffTable.too_wet
  damaged = band_for(tables.damage, damage) else fail OffTable.too_damaged
  Grade {
    bushels: payable_bushels(net, wet.shrink, damaged.shrink),
    discount: wet.discount + damaged.discount,
  }
}

fn band_for(bands: [Band], reading: Percent) -> Band? {
  claim (result is none) == bands.all(band => band.up_to < reading)
  claim if result is some(found) {
    bands.has(found) and reading <= found.up_to and every band in bands {
      if reading <= band.up_to { found.up_to <= band.up_to }
    }
  }

  bands.filter(band => reading <= band.up_to).min_by(band => band.up_to)
}

// Damage is taken from what's left after drying, and only the final figure is rounded.
fn payable_bushels(net: Pounds, moisture_shrink: Percent, damage_shrink: Percent) -> Bushels {
  claim is_shrunk_weight(result, net, moisture_shrink, damage_shrink)

  // Apart from rounding, the elevator never pays for more than crossed the scale.
  claim result.units * 56 <= net * 100 + 28

  // Nor does sound, dry corn lose anything.
  claim if moisture_shrink == 0 and damage_shrink == 0 { result.units * 56 > net * 100 - 28 }

  kept = (whole - moisture_shrink).units * (whole - damage_shrink).units
  hundredths = (net * 100).mul_div(kept, whole.units * whole.units * pounds_per_bushel, :half_up)
    else panic("a part of a weight is no larger than the weight")
  SignedBushels.units(hundredths)
}

// No seller is paid for fewer bushels because their truck was heavier, or their corn shrank less.
pub proof fn better_corn_never_gives_fewer_bushels(
  net: Pounds,
  heavier: Pounds,
  shrinks: (Percent, Percent),
  milder: (Percent, Percent),
) {
  require net <= heavier, milder.0 <= shrinks.0, milder.1 <= shrinks.1

  claim payable_bushels(net, shrinks.0, shrinks.1) <= payable_bushels(heavier, milder.0, milder.1)

  kept = (1_000_000 - shrinks.0.units) * (1_000_000 - shrinks.1.units)
  more_kept = (1_000_000 - milder.0.units) * (1_000_000 - milder.1.units)
  prove 0 <= kept <= more_kept
  prove net * 100 * kept <= heavier * 100 * more_kept
}
