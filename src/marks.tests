import json
import random
import tasks
import time { Date }
import server/scenarios { Reply, TestClient, anonymous }
import ./bodies {
  Variant, batch_of, portfolio_of, position_json, position_of, quote_json, quote_of,
}
import ./desk {
  fill_marking_book, float_at, listed_ids, new_analyst, new_script, request_marks, rounded_at,
  with_server,
}
import ./releases { with_old_marking_book }
import ./samples { Market, option }
import ./surface { Point }

with scenarios

// A mark's volatility and quotes.
fn shown(reply: Reply, place: Int = 0) -> Text {
  expect reply.status() == 200 and reply.json_at("marks.{place}.reason") == "null"
  source = if reply.json_at("marks.{place}.extrapolated") == "true" { "beyond" } else { "from" }
  "{rounded_at(reply, "marks.{place}.volatility")} {source} {reply.json_at("marks.{place}.quotes")}"
}

fn first_price(reply: Reply, places: Int) -> Text { rounded_at(reply, "marks.0.price", places) }

fn with_marking_book(scene: fn(TestClient)) {
  with_server(() => {
    ann = new_analyst("ann")
    fill_marking_book(ann)
    scene(ann)
  })
}

fn expect_first_marks(ann: TestClient) {
  put = position_json(kind: :put, strike: 90.0, quantity: -5.0)
  both = request_marks(ann, [position_json(quantity: 10.0), put])
  expect shown(both, 0) == "0.2000 from [1]" and shown(both, 1) == "0.2500 from [1,2]"
  expect first_price(both, 4) == "10.4506" and rounded_at(both, "marks.0.value", 3) == "104.506"
  expect rounded_at(both, "marks.1.price") == "3.7514"
  expect rounded_at(both, "marks.1.value", 3) == "-18.757"
  expect rounded_at(both, "total", 3) == "85.749"

  moved = request_marks(ann, [position_json(spot: 110.0)])
  expect shown(moved) == "0.2000 from [1]" and first_price(moved, 3) == "17.663"
}

test "positions are priced on their own terms, and their values are added up" {
  with_marking_book(expect_first_marks)
}

test "positions are marked from the quotes that a release without vegas saved" {
  with_old_marking_book(() => expect_first_marks(new_analyst("ann")))
}

test "of the quotes at one place, one that's out of the money counts, and then the latest" {
  with_marking_book(ann => {
    by_put = request_marks(ann, [position_json(strike: 80.0)])
    expect shown(by_put) == "0.3000 from [2]" and first_price(by_put, 3) == "26.462"
    _ = ann.delete("/quotes/2")
    by_call = request_marks(ann, [position_json(strike: 80.0)])
    expect shown(by_call) == "0.2500 from [4]" and first_price(by_call, 4) == "25.4125"

    _ = ann.post("/quotes", quote_json(price: 14.2313))
    expect shown(request_marks(ann, [position_json()])) == "0.3000 from [8]"

    // At its own spot a call is out of the money and a put isn't, whatever the position's spot is.
    _ = ann.post("/quotes", quote_json(kind: :put, price: 5.5735))
    expect shown(request_marks(ann, [position_json(spot: 110.0)])) == "0.3000 from [8]"
    _ = ann.patch("/quotes/9", `{"spot":100.0001}`)
    expect shown(request_marks(ann, [position_json()])) == "0.2000 from [9]"
  })
}

test "an expiry that isn't quoted is marked from those on either side, or from the nearest" {
  with_marking_book(ann => {
    inside = request_marks(ann, [position_json(expiry: "2027-10-06")])
    expect shown(inside) == "0.2449 from [1,3]" and first_price(inside, 3) == "9.017"
    lower = request_marks(ann, [position_json(strike: 90.0, expiry: "2027-10-06")])
    expect shown(lower) == "0.2806 beyond [1,2,3]" and first_price(lower, 3) == "15.951"
    expect shown(request_marks(ann, [position_json(expiry: "2027-04-01")])) == "0.4000 beyond [3]"
    expect shown(request_marks(ann, [position_json(expiry: "2029-03-01")])) == "0.2000 beyond [1]"
  })
}

test "a quote is used only while it's firm" {
  with_marking_book(ann => {
    remote = [position_json(strike: 200.0)]
    expect shown(request_marks(ann, remote)) == "0.2000 beyond [1]"
    _ = ann.patch("/quotes/5", `{"tick":0.0001}`)
    expect shown(request_marks(ann, remote)) == "0.2122 from [5]"
      and first_price(request_marks(ann, remote), 4) == "0.0100"
    _ = ann.patch("/quotes/5", `{"price":-1}`)
    expect shown(request_marks(ann, remote)) == "0.2000 beyond [1]"
  })
}

// Around these strikes, the formula's terms run out of digits on their way to 0.
test "an option that's all but worthless never has a negative price" {
  around = Neighbors { points: [Point { id: 1, days: 1, strike: 100.0, volatility: 0.2 }] }
  for cents in 14_800..15_100 {
    position =
      json.decode<Position>(position_json(strike: F64(cents) / 100.0, expiry: "2027-03-02"))
    expect mark(position, Date { year: 2027, month: 3, day: 1 }, around).price is some(least)
      and least >= 0.0
  }
}

fn unmarked(reason: Str) -> Text {
  `{"volatility":null,"price":null,"value":null,"quotes":[],"stale":[],"extrapolated":false,"reason":"`
    + reason
    + `"}`
}

test "a position that can't be marked says why, and the others are still marked" {
  with_marking_book(ann => {
    (today, vast, other) = ("2027-03-01", 1000.0, "acme")
    reply = request_marks(ann, [
      position_json(),
      position_json(expiry: today),
      position_json(rate: vast),
      position_json(underlying: other),
      position_json(underlying: other, expiry: today, rate: vast),
      position_json(underlying: other, rate: vast),
    ])
    expect shown(reply) == "0.2000 from [1]" and reply.json_at("total") == "null"
    for i, reason in ["expired", "out_of_range", "no_firm_quotes", "expired", "out_of_range"] {
      expect reply.json_at("marks.{i + 1}") == unmarked(reason)
    }

    expect request_marks(ann, [position_json()], "2027-03-02").json_at("marks.0")
      == unmarked("no_firm_quotes")
    expect request_marks(ann, [position_json(underlying: other, quantity: 0.0)]).json_at("total")
      == "null"
    expect request_marks(ann, []).body == `{"marks":[],"total":0}`
    expect listed_ids(ann, "/quotes").size == 7
  })
}

test "a malformed request is refused, with the field at fault" {
  with_marking_book(ann => {
    for (field, value) in [
      ("strike", "0"),
      ("spot", "-1"),
      ("kind", `"straddle"`),
      ("rate", "1e999"),
      ("dividend_yield", "null"),
      ("underlying", `"ACME\u00a0"`),
      ("underlying", `"AC\u0000ME"`),
      ("expiry", `"0000-01-01"`),
      ("quantity", "1000000000000.001"),
      ("quantity", "-1000000000001"),
      ("quantity", "null"),
      ("price", "10"),
    ] {
      refused = request_marks(ann, [position_json(), position_json(raw: [(field, value)])])
      expect refused.status() == 400 and refused.text_at("field") == "positions[1].{field}"
    }

    for (refused, field) in [
      (request_marks(ann, [position_json()], "2027-02-29"), "on"),
      (request_marks(ann, [position_json()], "0000-01-01"), "on"),
      (request_marks(ann, List.filled(1001, position_json())), "positions"),
      (ann.post("/marks?on=2027-03-02", portfolio_of([], "2027-03-01")), "on"),
    ] {
      expect refused.status() == 400 and refused.text_at("field") == field
    }

    for quantity in [1e12, -1e12, 0.0, 0.5] {
      expect request_marks(ann, [position_json(quantity: quantity)]).status() == 200
    }
  })
}

test "a name that means something in a Postgres array finds its own quotes" {
  with_marking_book(ann => {
    for i, name in ["NULL", "ACME,ACME", `{ACME}`, `"ACME"`, `A\CME`] {
      _ = ann.post("/quotes", quote_json(underlying: name))
      expect shown(request_marks(ann, [position_json(underlying: name)])) == "0.2000 from [{8 + i}]"
    }
  })
}

test "the most extreme numbers and dates are marked, or are out of range" {
  with_marking_book(ann => {
    for size in ["5e-324", "1e-99", "1e99", "1.7976931348623157e308"] {
      for field in ["strike", "spot", "rate", "dividend_yield"] {
        reply = request_marks(ann, [position_json(quantity: -1e12, raw: [(field, size)])])
        expect reply.json_at("marks.0") == unmarked("out_of_range")
          or float_at(reply, "total") <= 0.0
      }
    }

    expect shown(request_marks(ann, [position_json(expiry: "9999-12-31", rate: 0.0)]))
      == "0.2000 beyond [1]"
    expect request_marks(ann, [position_json(rate: 0.0)], "0001-01-01").json_at("marks.0")
      == unmarked("no_firm_quotes")
  })
}

test "a script's key can't ask for marks" {
  with_marking_book(ann => {
    expect request_marks(new_script(ann).0, [position_json()]).status() == 401
    expect request_marks(anonymous(), [position_json()]).status() == 401
  })
}

// Saves quotes 1 to 3. The spot has moved since quote 1, and quote 2's price hasn't.
fn with_stale_quote(scene: fn(TestClient)) {
  with_server(() => {
    ann = new_analyst("ann")
    for quote in [
      quote_json(quoted_on: "2027-03-01", spot: 100.0),
      quote_json(quoted_on: "2027-03-02", spot: 103.0),
      quote_json(strike: 110.0, quoted_on: "2027-03-02", spot: 103.0, price: 7.5),
    ] {
      expect ann.post("/quotes", quote).status() == 201
    }

    scene(ann)
  })
}

fn with_warning(reply: Reply, place: Int = 0) -> Text {
  "{shown(reply, place)}, stale {reply.json_at("marks.{place}.stale")}"
}

test "a mark names those of its quotes whose price stayed put while the spot moved" {
  with_stale_quote(ann => {
    held = [100.0, 105.0, 110.0].map(strike => position_json(strike: strike, spot: 103.0))
    reply =
      request_marks(ann, held + [position_json(underlying: "BOLT", spot: 103.0)], "2027-03-02")
    expect with_warning(reply, 0) == "0.1439 from [2], stale [2]"
    expect with_warning(reply, 1) == "0.1724 from [2,3], stale [2]"
    expect with_warning(reply, 2) == "0.2010 from [3], stale []"
    expect reply.json_at("marks.3") == unmarked("no_firm_quotes")
    expect rounded_at(request_marks(ann, held, "2027-03-02"), "total") == "26.5747"
    expect with_warning(request_marks(ann, [position_json(spot: 103.0)]))
      == "0.2000 from [1], stale []"
  })
}

test "a mark's stale quotes follow fixes to a quote and to the one before it" {
  with_stale_quote(ann => {
    for (id, fix, expected) in [
      (1, `{"spot":103}`, "0.1439 from [2], stale []"),
      (1, `{"spot":100}`, "0.1439 from [2], stale [2]"),
      (2, `{"price":12.40}`, "0.1993 from [2], stale []"),
    ] {
      expect ann.patch("/quotes/{id}", fix).status() == 200
      expect with_warning(request_marks(ann, [position_json(spot: 103.0)], "2027-03-02"))
        == expected
    }
  })
}

test "a rejected quote can make the next one stale, which changes nothing else in a mark" {
  with_server(() => {
    ann = new_analyst("ann")
    earlier = ann.post("/quotes", quote_json(quoted_on: "2027-02-26", spot: 110.0))
    expect earlier.text_at("status") == "rejected"
    _ = ann.post("/quotes", quote_json())

    held = [position_json(quantity: 0.5), position_json(quantity: 0.0)]
    warned = request_marks(ann, held)
    expect rounded_at(warned, "marks.0.value") == "5.2253"
      and warned.json_at("marks.1.value") == "0"
    expect rounded_at(warned, "total") == "5.2253"
    for i in 0..2 {
      expect with_warning(warned, i) == "0.2000 from [2], stale [2]"
    }

    expect ann.delete("/quotes/1").status() == 204
    var expected = json.decode<Marks>(warned.body)
    for edit each_mark in expected.marks { each_mark.stale = [] }
    expect request_marks(ann, held).body == json.encode(expected)
  })
}

// There are few places, so that quotes often share one, and positions fall on, between and beyond.
type Step = Int where 0 <= it <= 6

data Place {
  kind: Kind,
  strike_step: Step,
  expiry_step: Step,
  spot_step: Step,
  is_other_name: Bool,
}

type Flaw = sound | coarse_tick | bad_price | other_day
type Percent = Int where 20 <= it <= 90
data PlacedQuote { place: Place, volatility_percent: Percent, flaw: Flaw }
type PlacedQuotes = List<PlacedQuote> where it.size <= 60

fn Place.terms(self) -> Terms {
  (spot, strike) = (F64(70 + 10 * @spot_step), F64(70 + 10 * @strike_step))
  terms = option(@kind, spot, strike, 100 + 45 * @expiry_step, 0.05, 0.02)
  if @is_other_name { Terms { ..terms, underlying: "BOLT" } } else { terms }
}

fn PlacedQuote.submission(self) -> Text {
  var terms = @place.terms()
  if @flaw is :other_day { terms.quoted_on = Date { year: 2027, month: 3, day: 2 } }
  terms.price = if @flaw is :bad_price {
    -1.0
  } else {
    Curve.of(terms).price_at(F64(@volatility_percent) / 100.0)
  }

  quote_of(terms, if @flaw is :coarse_tick { 5.0 } else { 0.01 })
}

// From here to `plain_mark` are README.md's three steps as they're worded, over the whole book.
data Plain { volatility: F64, ids: List<Int>, is_extrapolated: Bool }
data Firm { id: Int, terms: Terms, volatility: F64 }

fn Firm.days(self) -> Int { @terms.expiry.day_number() - @terms.quoted_on.day_number() }

fn Firm.is_out_of_the_money(self) -> Bool {
  match @terms.kind {
    :put => @terms.strike < @terms.spot
    :call => @terms.strike >= @terms.spot
  }
}

fn Firm.counts_among(self, quotes: [Firm]) -> Bool {
  rivals = quotes.filter(other => other.days() == @days() and other.terms.strike == @terms.strike)
  preferred = rivals.filter(other => other.is_out_of_the_money())
  (if preferred.is_empty() { rivals } else { preferred }).map(other => other.id).max() == @id
}

fn plain_at_expiry(quotes: [Firm], days: Int, strike: F64) -> Plain {
  row = quotes.filter(quote => quote.days() == days).sorted_by(quote => quote.terms.strike)
  for i, quote in row {
    if quote.terms.strike < strike { continue }
    if quote.terms.strike == strike or i == 0 {
      return Plain {
        volatility: quote.volatility,
        ids: [quote.id],
        is_extrapolated: quote.terms.strike != strike,
      }
    }

    below = row[i - 1]
    slope = (quote.volatility - below.volatility) / (quote.terms.strike - below.terms.strike)
    volatility = below.volatility + slope * (strike - below.terms.strike)
    return Plain { volatility, ids: [below.id, quote.id], is_extrapolated: false }
  }

  last = row[row.size - 1]
  Plain { volatility: last.volatility, ids: [last.id], is_extrapolated: true }
}

fn plain_mark(firm: [Firm], position: Terms) -> Plain? {
  own = firm.filter(
    quote => quote.terms.underlying == position.underlying
      and quote.terms.quoted_on == position.quoted_on
  )
  quotes = own.filter(quote => quote.counts_among(own))
  expiries = quotes.map(quote => quote.days()).sorted()
  (days, strike) = (position.expiry.day_number() - position.quoted_on.day_number(), position.strike)
  if expiries.has(days) { return plain_at_expiry(quotes, days, strike) }
  (first, last) = (try expiries.first(), try expiries.last())
  if not (first < days < last) {
    return Plain {
      ..plain_at_expiry(quotes, days.clamp(first, last), strike),
      is_extrapolated: true,
    }
  }

  next = try expiries.find_where(expiry => expiry > days)
  (from, to) = (expiries[next - 1], expiries[next])
  (a, b) = (plain_at_expiry(quotes, from, strike), plain_at_expiry(quotes, to, strike))
  (start, end) = (a.volatility.powi(2) * F64(from), b.volatility.powi(2) * F64(to))
  variance = start + (end - start) * F64(days - from) / F64(to - from)
  Plain {
    volatility: (variance / F64(days)).sqrt(),
    ids: a.ids + b.ids,
    is_extrapolated: a.is_extrapolated or b.is_extrapolated,
  }
}

fn every_place() -> List<Place> {
  List.filled_by(98, i => Place {
    kind: if i % 3 == 0 { :put } else { :call },
    strike_step: i % 7,
    expiry_step: i / 7 % 7,
    spot_step: 3,
    is_other_name: i >= 49,
  })
}

fn expect_plain_marks(book: [PlacedQuote]) {
  with_server(() => {
    ann = new_analyst("ann")
    saved = ann.post("/quotes/bulk", batch_of(book.map(placed => placed.submission())))
    var firm = List<Firm>()
    for i in 0..book.size {
      if saved.json_at("quotes.{i}.firm") == "false" { continue }
      terms = json.decode<Terms>(saved.json_at("quotes.{i}"))
      firm.push(Firm { id: i + 1, terms, volatility: float_at(saved, "quotes.{i}.volatility") })
    }

    places = every_place()
    marks = json.decode<Marks>(
      request_marks(ann, places.map(place => position_of(place.terms(), -3.0))).body
    ).marks
    for i, place in places {
      (given, terms) = (marks[i], place.terms())
      expected = plain_mark(firm, terms) else {
        expect given.reason == :no_firm_quotes
        continue
      }

      volatility = given.volatility else panic("it's marked")
      expect volatility.is_near(expected.volatility, 1e-13)
      expect given.quotes == expected.ids.sorted()
        and given.extrapolated == expected.is_extrapolated

      market = Market {
        kind: place.kind,
        strike_percent: 70 + 10 * place.strike_step,
        days: 100 + 45 * place.expiry_step,
        rate_points: 500,
        yield_points: 200,
        volatility_percent: 1,
      }

      expect given.price is some(each_one)
        and each_one.is_near(market.textbook_price(volatility), 1e-11)
        and given.value == each_one * -3.0
    }
  })
}

test "marks agree with the three steps taken plainly, on any book" (book: PlacedQuotes) {
  set_time_limit(5m)
  expect_plain_marks(book)
}

test "marks agree with the three steps taken plainly, on a book where most places have rivals" {
  set_time_limit(2m)
  var rng = random.new(each(1, 2, 3))
  expect_plain_marks(List.filled_by(200, _ => PlacedQuote {
    place: Place {
      kind: Kind.all[rng.below(2)],
      strike_step: 1 + rng.below(5),
      expiry_step: 1 + 2 * rng.below(3),
      spot_step: 2 + rng.below(3),
      is_other_name: rng.below(4) == 0,
    },
    volatility_percent: 20 + rng.below(70),
    flaw: Flaw.all[rng.below(4)],
  }))
}

// Each batch replaces the quotes of two underlyings at two expiries, so a reply that mixed two
// moments would name quotes of two batches.
test "a reply sees the book at one moment, while quotes are being saved" {
  set_time_limit(5m)
  with_server(() => {
    (ann, bo) = (new_analyst("ann"), new_analyst("bo"))
    batch = batch_of([
      quote_json(expiry: "2027-05-13", price: 7.6001),
      quote_json(),
      quote_json(underlying: "BOLT", expiry: "2027-05-13", price: 7.6001),
      quote_json(underlying: "BOLT"),
    ])
    _ = bo.post("/quotes/bulk", batch)
    held = ["ACME", "BOLT"].map(name => position_json(underlying: name, expiry: "2027-10-06"))
    replies = simulate(only: [], () => tasks.map_index(6, i => {
      if i % 2 == 0 { bo.post("/quotes/bulk", batch) } else { request_marks(ann, held) }
    }))

    for i in 1..6 by 2 {
      expect replies[i - 1].status() == 201
      first = replies[i].int_at("marks.0.quotes.0")
      expect first % 4 == 1 and shown(replies[i], 0) == "0.2449 from [{first},{first + 1}]"
      expect shown(replies[i], 1) == "0.2449 from [{first + 2},{first + 3}]"
    }
  })
}

// There are few options, days, prices and spots, so that a quote often repeats an earlier one's.
// Some differ only in their last digit, and at a spot of 150 a call is rejected.
type Pick = Int where 0 <= it <= 2
data Sighting { variant: Variant, strike: Pick, day: Pick, spot: Pick, price: Pick }
type Sightings = List<Sighting> where it.size <= 60

fn Sighting.submission(self) -> Text {
  spot = [100.0, 100.00000000000001, 150.0][@spot]
  price = [20.0, 20.000000000000004, 21.0][@price]
  @variant.quote_json("2027-03-0{1 + @day}", spot, price, F64(95 + 10 * @strike))
}

// The rule as README.md words it, from what opening the quote shows.
fn looks_stale(quote: Reply) -> Bool {
  quote.json_at("previous") != "null"
    and quote.json_at("previous.price") == quote.json_at("price")
    and quote.json_at("previous.spot") != quote.json_at("spot")
}

// Returns how many warnings there were.
fn expect_plain_warnings(ann: TestClient, sightings: [Sighting]) -> Int {
  expect ann.post("/quotes/bulk", batch_of(sightings.map(seen => seen.submission()))).status()
    == 201
  is_stale = List.filled_by(sightings.size, i => looks_stale(ann.get("/quotes/{i + 1}")))
  var positions = List<Text>(), warnings = 0
  for strike in 90..=120 by 5 {
    positions.append([
      position_json(strike: F64(strike), spot: 103.0),
      position_json(strike: F64(strike), expiry: "2028-03-01", spot: 103.0),
      position_json(underlying: "acme", strike: F64(strike), spot: 103.0),
    ])
  }

  for day in 1..=3 {
    reply = request_marks(ann, positions, "2027-03-0{day}")
    for i in 0..positions.size {
      used = json.decode<List<Int>>(reply.json_at("marks.{i}.quotes"))
      expect reply.json_at("marks.{i}.stale") == json.encode(used.filter(id => is_stale[id - 1]))
      warnings += reply.int_at("marks.{i}.stale.size")
    }
  }

  warnings
}

test "a mark's stale quotes are just those that look stale when they're opened" (
  sightings: Sightings,
) {
  set_time_limit(5m)
  with_server(() => { _ = expect_plain_warnings(new_analyst("ann"), sightings) })
}

test "a mark's stale quotes are just those that look stale, when most quotes have rivals" {
  set_time_limit(2m)
  var rng = random.new(each(1, 2, 3))
  sightings = List.filled_by(190, _ => Sighting {
    variant: Variant.all[rng.below(5)],
    strike: rng.below(3),
    day: rng.below(3),
    spot: rng.below(3),
    price: rng.below(2),
  })

  with_server(() => expect expect_plain_warnings(new_analyst("ann"), sightings) > 0)
}

// Each batch has both days at a price of its own. So the later quote is stale at every moment, and
// wouldn't seem so beside another batch's earlier one.
test "a mark's stale quotes are from the same moment as the rest of it, while quotes are being saved" {
  set_time_limit(5m)
  with_stale_quote(ann => {
    bo = new_analyst("bo")
    replies = simulate(only: [], () => tasks.map_index(6, i => {
      if i % 2 == 1 {
        return request_marks(ann, [position_json(spot: 103.0)], "2027-03-02")
      }

      bo.post("/quotes/bulk", batch_of([
        quote_json(quoted_on: "2027-03-01", spot: 100.0, price: F64(11 + i)),
        quote_json(quoted_on: "2027-03-02", spot: 103.0, price: F64(11 + i)),
      ]))
    }))

    for i in 1..6 by 2 {
      expect replies[i - 1].status() == 201 and replies[i].int_at("marks.0.quotes.size") == 1
      expect replies[i].json_at("marks.0.stale") == replies[i].json_at("marks.0.quotes")
    }
  })
}
