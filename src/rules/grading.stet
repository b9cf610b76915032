// Turns a truck's net weight, moisture and damage into payable bushels, by the elevator's tables.
import json { Json }
import sql { Row }
import ./units {
  Bushels, Percent, Pounds, Price, SignedBushels, UsdPerBushel, pounds_per_bushel, whole,
}

// A row of a table. It's for readings above the row before it, up to and including `up_to`.
pub data Band {
  up_to: Percent,
  shrink: Percent = 0,  // taken off the weight
  discount: Price = 0,  // taken off the price
}

pub type Table = List<Band>
  where is_rising(it), "needs at least one row, and each up_to above the last"

fn is_rising(bands: [Band]) -> Bool {
  not bands.is_empty() and every i in 1..bands.size { bands[i - 1].up_to < bands[i].up_to }
}

pub data Tables { moisture: Table, damage: Table }
pub Tables is Json

// The discounts for moisture and damage together.
pub type Discount = UsdPerBushel where 0 <= it <= 2000

pub data Grade { bushels: Bushels, discount: Discount }
pub Grade is Json
pub Grade is Row

// The elevator doesn't take corn that's past the last row of a table.
pub type OffTable = too_wet | too_damaged

pub fn grade(tables: Tables, net: Pounds, moisture: Percent, damage: Percent) -> Grade {
  wet = band_for(tables.moisture, moisture) else fail OffTable.too_wet
  damaged = band_for(tables.damage, damage) else fail OffTable.too_damaged
  Grade {
    bushels: payable_bushels(net, wet.shrink, damaged.shrink),
    discount: wet.discount + damaged.discount,
  }
}

fn band_for(bands: [Band], reading: Percent) -> Band? {
  claim (result is none) == bands.all(band => band.up_to < reading)
  claim if result is some(found) {
    bands.has(found) and reading <= found.up_to and every band in bands {
      if reading <= band.up_to { found.up_to <= band.up_to }
    }
  }

  bands.filter(band => reading <= band.up_to).min_by(band => band.up_to)
}

// Damage is taken from what's left after drying, and only the final figure is rounded.
fn payable_bushels(net: Pounds, moisture_shrink: Percent, damage_shrink: Percent) -> Bushels {
  // Apart from rounding, the elevator never pays for more than crossed the scale.
  claim result.units * 56 <= net * 100 + 28

  // Nor does sound, dry corn lose anything.
  claim if moisture_shrink == 0 and damage_shrink == 0 { result.units * 56 > net * 100 - 28 }

  kept = (whole - moisture_shrink).units * (whole - damage_shrink).units
  hundredths = (net * 100).mul_div(kept, whole.units * whole.units * pounds_per_bushel, :half_up)
    else panic("a part of a weight is no larger than the weight")
  SignedBushels.units(hundredths)
}
