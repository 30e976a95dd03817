// What an analyst or a script says about an option quote.
import format { Flat }
import json { Json }
import sql { Row }
import time { Date }
import unicode

pub type Kind = call | put
pub Kind is Json
pub Kind is Row

// A space at either end can't be seen, and would hide a quote from a search for its name. So a
// request can't have one, but a row that an earlier release saved may have one that isn't ASCII.
pub type Name = distinct Text where 1 <= it.char_count() <= 64 and it == it.trim()

pub Name is Shown, FromText {
  misfit = "must have 1 to 64 characters, and no space at either end"

  fn text(self) -> Text { Text(self) }
  fn read_saved(text: Str) -> Name? { Name.of(text) }

  fn read(text: Str) -> Name? {
    if unicode.trim_where(text, is_space) == text { Name.of(text) } else { none }
  }
}

// Unicode doesn't count the two spaces that have no width as white space.
fn is_space(c: Char) -> Bool { c.is_space() or c is '\u{200b}' | '\u{feff}' }

// Postgres can't store a NUL, or the year 0. Refusing those here names the field at fault.
pub type Symbol = Name where not Str(it).has('\0'), "can't have a NUL character"

pub type Day = Date where it.year >= 1, "must be in the year 1 or later"

pub type Finite = F64 where it.is_finite()
pub type Positive = F64 where it.is_finite() and it > 0.0, "must be above 0"

// A European option on one unit of the underlying, and its price on the day `quoted_on`. The rate
// and the yield are yearly and continuously compounded, so 0.05 is 5%.
pub data Terms is Json, Row {
  underlying: Symbol,
  kind: Kind,
  strike: Positive,
  expiry: Day,
  quoted_on: Day,
  spot: Positive,
  rate: Finite,
  dividend_yield: Finite = 0.0,
  price: Finite,
}

// All that a client sends of a quote. `tick` is the step that its price is rounded to, and has no
// part in solving it.
pub data Submission is Json { terms: Flat<Terms>, tick: Positive = 0.01 }
