// Values that the tests of several rules share.
import time { Date }
import ./filling { OpenContract }
import ./units { Bushels }

pub const tenant = 1
pub const landlord = 2

pub fn october(day: Int) -> Date { Date.of(2027, 10, day) else panic("October has no such day") }

// For delivery in October, at $4.50.
pub fn contract(
  id: Int,
  seller_id: Int,
  remaining: Bushels,
  deadline: Int,
  opens_on: Int = 1,
) -> OpenContract {
  OpenContract {
    id,
    seller_id,
    opens_on: october(opens_on),
    deadline: october(deadline),
    price: 4.5,
    remaining,
  }
}
