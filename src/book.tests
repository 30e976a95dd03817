import json
import time { Date }
import server/scenarios { TestClient, kill, start }
import ./bodies { batch_of, quote_of }
import ./desk { new_analyst, with_server }
import ./samples { Market, option, spaces }

with scenarios

// Sends a batch, and expects each quote to read back with its terms and their solution.
fn expect_saved(analyst: TestClient, batch: [Terms]) {
  saved = analyst.post("/quotes/bulk", batch_of(batch.map(terms => quote_of(terms))))
  expect saved.status() == 201
  for i, terms in batch {
    stored = analyst.get("/quotes/{saved.int_at("quotes.{i}.id")}").body
    expect stored == saved.json_at("quotes.{i}")
    quote = json.decode<Quote>(stored)
    expect quote.terms.value == terms and quote.solution.value == solution_for(terms)
  }
}

type ShortBatch = List<Terms> where it.size <= 20

// Drawn terms can have a name that only an old row may.
fn has_space_at_an_end(terms: Terms) -> Bool {
  name = Str(terms.underlying)
  spaces.char_list().any(space => name.starts_with("{space}") or name.ends_with("{space}"))
}

test "every well-formed quote is saved" (batch: ShortBatch) {
  with_server(() => {
    ann = new_analyst("ann")
    expect_saved(ann, batch.filter(terms => not has_space_at_an_end(terms)))
    for terms in batch.filter(has_space_at_an_end) {
      expect ann.post("/quotes", quote_of(terms)).text_at("field") == "underlying"
    }
  })
}

test "the database keeps the most extreme numbers and dates" {
  usual = option(:put, 100.0, 100.0, 365, price: 5.0)
  var batch = List<Terms>()
  for size in [5e-324, 1e-100, 1e100, F64.max_value()] {
    batch.push(Terms { ..copy usual, spot: size, strike: size, price: size / 2.0 })
    for signed in [size, -size] {
      batch.push(Terms { ..copy usual, price: signed })
      batch.push(Terms { ..copy usual, rate: signed })
      batch.push(Terms { ..copy usual, dividend_yield: signed })
    }
  }

  batch.push(Terms {
    ..copy usual,
    quoted_on: Date { year: 1, month: 1, day: 1 },
    expiry: Date { year: 9999, month: 12, day: 31 },
  })

  with_server(() => expect_saved(new_analyst("ann"), batch))
}

// There are few slots, so that actions often meet at one quote, or at one that's gone.
type Slot = Int where 1 <= it <= 4
type Pricing = fair | too_cheap | too_dear
data MarketQuote { market: Market, pricing: Pricing }

type Action =
  | add(MarketQuote, MarketQuote)
  | fix(Slot, MarketQuote)
  | fix_price(Slot, Pricing)
  | delete(Slot)
  | crash

type Actions = List<Action> where it.size <= 12

fn MarketQuote.terms(self) -> Terms {
  (lower, upper) = (@market.textbook_price(1e-15), @market.textbook_price(1e6))
  @market.quoted_at(match @pricing {
    :fair => @market.textbook_price(@market.volatility()).clamp(lower + 1e-9, upper - 1e-9)
    :too_cheap => lower - 1e-9
    :too_dear => upper + 1e-9
  })
}

fn expect_textbook_firmness(market: Market, quote: Quote) {
  firmness = quote.firmness.value
  expect firmness.firm == (firmness.vega is some(vega) and vega >= firmness.tick)
  expect (firmness.vega is none) == (quote.solution.value.volatility is none)
  volatility = quote.solution.value.volatility else return
  expected = if volatility == 0.0 { 0.0 } else { market.textbook_vega(volatility) }
  expect firmness.vega is some(vega) and vega.is_near(expected, 1e-12 + 1e-6 * expected)
}

// Judges a quote by the textbook's formula alone.
fn MarketQuote.expect_in(self, quote: Quote) {
  (terms, solution) = (quote.terms.value, quote.solution.value)
  expect terms == @terms()
  expect solution.lower_bound is some(lower) and lower.is_near(@market.textbook_price(1e-15), 1e-11)
  expect solution.upper_bound is some(upper) and upper.is_near(@market.textbook_price(1e6), 1e-11)
  expect_textbook_firmness(@market, quote)
  match @pricing {
    :fair => expect solution.volatility is some(volatility)
      and @market.textbook_price(max(volatility, 1e-15)).is_near(terms.price, 1.1e-9 * terms.price)
    :too_cheap => expect solution.reason == :below_discounted_intrinsic_value
    :too_dear => expect solution.reason == :above_upper_bound
  }
}

test "the book agrees with a plain map of quotes, after any adds, fixes and deletes" (
  actions: Actions,
) {
  with_server(() => {
    ann = new_analyst("ann")
    var model = Map<Int, MarketQuote>()
    for action in actions {
      match action {
        :add(first, second) => {
          saved =
            ann.post("/quotes/bulk", batch_of([quote_of(first.terms()), quote_of(second.terms())]))
          model[saved.int_at("quotes.0.id")] = first
          model[saved.int_at("quotes.1.id")] = second
        }
        :fix(id, sent) => {
          status = ann.patch("/quotes/{id}", quote_of(sent.terms())).status()
          expect status == if model.has(id) { 200 } else { 404 }
          if model.has(id) { model[id] = sent }
        }
        :fix_price(id, pricing) => if edit model.get(id) is some(sent) {
          sent.pricing = pricing
          patch = json.object().put("price", sent.terms().price).finish()
          expect ann.patch("/quotes/{id}", patch).status() == 200
        }
        :delete(id) => {
          expect ann.delete("/quotes/{id}").status() == if model.has(id) { 204 } else { 404 }
          model.retain((other, _) => other != id)
        }
        :crash => {
          kill()
          start([])
        }
      }

      listed = ann.get("/quotes")
      expect listed.int_at("items.size") == model.size
      for i, sent in model.values() {
        sent.expect_in(json.decode<Quote>(listed.json_at("items.{i}")))
      }
    }
  })
}
