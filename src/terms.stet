// What an analyst or a script says about an option quote.
import json { Json }
import sql { Row }
import time { Date }

pub type Kind = call | put
pub Kind is Json
pub Kind is Row

// Postgres can't store a NUL, or the year 0. Refusing those here names the field at fault.
pub type Symbol = Text
  where 1 <= it.char_count() <= 64 and it == it.trim(),
    "must have 1 to 64 characters, and no space at either end",
    not it.has('\0'), "can't have a NUL character"

pub type Day = Date where it.year >= 1, "must be in the year 1 or later"

pub type Finite = F64 where it.is_finite()
pub type Positive = F64 where it.is_finite() and it > 0.0, "must be above 0"

// A European option on one unit of the underlying, and its price on the day `quoted_on`. The rate
// and the yield are yearly and continuously compounded, so 0.05 is 5%.
pub data Terms is Json, Row {
  underlying: Symbol,
  kind: Kind,
  strike: Positive,
  expiry: Day,
  quoted_on: Day,
  spot: Positive,
  rate: Finite,
  dividend_yield: Finite = 0.0,
  price: Finite,
}
