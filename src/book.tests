import json
import time { Date }
import server/scenarios { TestClient, kill, start }
import ./desk { batch_of, float_at, new_analyst, with_server }
import ./samples { Market, option }

with scenarios

// Sends a batch, and expects each quote to read back with its terms and their solution.
fn expect_saved(analyst: TestClient, batch: [Terms]) {
  saved = analyst.post("/quotes/bulk", batch_of(batch.map(terms => json.encode(terms))))
  expect saved.status() == 201
  for i, terms in batch {
    stored = analyst.get("/quotes/{saved.int_at("quotes.{i}.id")}").body
    expect stored == saved.json_at("quotes.{i}")
    quote = json.decode<Quote>(stored)
    expect quote.terms.value == terms and quote.solution.value == solution_for(terms)
  }
}

type ShortBatch = List<Terms> where it.size <= 20

test "every well-formed quote is saved" (batch: ShortBatch) {
  with_server(() => expect_saved(new_analyst("ann"), batch))
}

test "the database keeps the most extreme numbers and dates" {
  usual = option(:put, 100.0, 100.0, 365, price: 5.0)
  var batch = List<Terms>()
  for size in [5e-324, 1e-100, 1e100, F64.max_value()] {
    batch.push(Terms { ..copy usual, spot: size, strike: size, price: size / 2.0 })
    for signed in [size, -size] {
      batch.push(Terms { ..copy usual, price: signed })
      batch.push(Terms { ..copy usual, rate: signed })
      batch.push(Terms { ..copy usual, dividend_yield: signed })
    }
  }

  batch.push(Terms {
    ..copy usual,
    quoted_on: Date { year: 1, month: 1, day: 1 },
    expiry: Date { year: 9999, month: 12, day: 31 },
  })

  with_server(() => expect_saved(new_analyst("ann"), batch))
}
