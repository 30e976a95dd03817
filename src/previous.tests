import json
import random
import tasks
import server/scenarios { Reply, TestClient }
import server/test_db
import ./bodies { Variant, batch_of, quote_json }
import ./desk { new_analyst, new_script, rounded_at, signed_in, with_server }
import ./releases { with_old_marking_book, write_as_old_release }

with scenarios

// A quote's `previous` on one line, with its volatility to four places.
fn shown(reply: Reply) -> Text {
  if reply.json_at("previous") == "null" { return "null" }
  fields = ["id", "quoted_on", "spot", "price"].map(name => reply.json_at("previous.{name}"))
  "{fields.join(" ").replace("\"", "")} {rounded_at(reply, "previous.volatility")}"
}

fn previous_ids(batch: Reply) -> List<Int?> {
  List.filled_by(batch.int_at("quotes.size"), i => {
    if batch.json_at("quotes.{i}.previous") == "null" { return none }
    some(batch.int_at("quotes.{i}.previous.id"))
  })
}

// What `shown` gives if the previous quote is the default one, saved first.
const first_quote: Str = "1 2027-03-01 100 10.4506 0.2000"

// Saves quotes 1 to 4, of which 2 and 3 share a day.
fn save_four_quotes(ann: TestClient, bo: TestClient) -> List<Reply> {
  [
    ann.post("/quotes", quote_json(quoted_on: "2027-03-01")),
    ann.post("/quotes", quote_json(quoted_on: "2027-03-02", spot: 103.0)),
    bo.post("/quotes", quote_json(quoted_on: "2027-03-02", spot: 103.0, price: 12.40)),
    bo.post("/quotes", quote_json(quoted_on: "2027-03-05", spot: 101.0, price: 11.0)),
  ]
}

test "a stale price is shown beside the day before's" {
  with_server(() => {
    ann = new_analyst("ann")
    first = ann.post("/quotes", quote_json(quoted_on: "2027-03-01"))
    expect first.int_at("id") == 1 and shown(first) == "null"

    stale = ann.post("/quotes", quote_json(quoted_on: "2027-03-02", spot: 103.0))
    expect stale.int_at("id") == 2 and rounded_at(stale, "volatility") == "0.1439"
    expect shown(stale) == first_quote
    expect stale.json_at("previous")
      == `{"id":1,"quoted_on":"2027-03-01","spot":100,"price":10.4506,"volatility":`
        + first.json_at("volatility")
        + "}"
    expect ann.get("/quotes/2").body == stale.body and ann.get("/quotes/1").body == first.body
  })
}

test "the previous quote is the last of the latest earlier day, whoever saved it" {
  with_server(() => {
    saved = save_four_quotes(new_analyst("ann"), new_analyst("bo"))
    expect saved[2].int_at("id") == 3 and shown(saved[2]) == first_quote
    expect saved[3].int_at("id") == 4 and shown(saved[3]) == "3 2027-03-02 103 12.4 0.1993"
  })
}

test "the previous quote follows fixes and deletes" {
  with_server(() => {
    ann = new_analyst("ann")
    _ = save_four_quotes(ann, new_analyst("bo"))
    expect ann.delete("/quotes/3").status() == 204
    expect shown(ann.get("/quotes/4")) == "2 2027-03-02 103 10.4506 0.1439"

    broken = ann.patch("/quotes/2", `{"price":1.045}`)
    expect broken.text_at("status") == "rejected" and shown(broken) == first_quote
    expect shown(ann.get("/quotes/4")) == "2 2027-03-02 103 1.045 null"
    expect shown(ann.patch("/quotes/4", `{"strike":105}`)) == "null"

    // A quote that's moved to a later day doesn't find itself where it was.
    expect shown(ann.patch("/quotes/2", `{"quoted_on":"2027-03-09"}`)) == first_quote
  })
}

test "the same option has the same underlying, kind, strike and expiry, and nothing more" {
  with_server(() => {
    ann = new_analyst("ann")
    _ = ann.post("/quotes", quote_json(quoted_on: "2027-03-01"))
    day = "2027-03-02"
    for other in [
      quote_json(kind: :put, quoted_on: day, spot: 103.0),
      quote_json(strike: 105.0, quoted_on: day, spot: 103.0),
      quote_json(expiry: "2028-03-01", quoted_on: day, spot: 103.0),
      quote_json(underlying: "acme", quoted_on: day, spot: 103.0),
    ] {
      expect shown(ann.post("/quotes", other)) == "null"
    }

    for same in [
      quote_json(quoted_on: day, spot: 103.0, rate: 0.04, tick: 0.05),
      quote_json(quoted_on: day, spot: 103.0, dividend_yield: 0.01),
    ] {
      expect shown(ann.post("/quotes", same)) == first_quote
    }
  })
}

fn unordered_batch() -> Text {
  batch_of([
    quote_json(quoted_on: "2027-03-05"),
    quote_json(quoted_on: "2027-03-01"),
    quote_json(quoted_on: "2027-03-02"),
  ])
}

test "the other quotes of a batch count, whatever their order and whoever sends it" {
  is_script = each(false, true)
  with_server(() => {
    ann = new_analyst("ann")
    saved =
      (if is_script { new_script(ann).0 } else { ann }).post("/quotes/bulk", unordered_batch())
    expect previous_ids(saved) == [3, none, 2]
    for i in 0..3 {
      expect ann.get("/quotes/{i + 1}").body == saved.json_at("quotes.{i}")
    }
  })
}

test "lists and exports have no previous quote, and nobody can send one or search by it" {
  with_server(() => {
    ann = new_analyst("ann")
    _ = ann.post("/quotes/bulk", unordered_batch())
    listed = ann.get("/quotes")
    expect listed.int_at("items.size") == 3 and not listed.contains("previous")
    header = ann.get("/quotes.csv").body.lines()[0].replace("\"", "")
    expect header.ends_with("iterations,tick,vega,firm")

    sent = quote_json(quoted_on: "2027-03-08", raw: [("previous", "null")])
    expect ann.post("/quotes", sent).status() == 400
    expect ann.post("/quotes/bulk", batch_of([sent])).status() == 400
    expect ann.patch("/quotes/1", `{"previous":null}`).status() == 400
    for query in ["sort=previous", "filter=previous%3D2", "filter=previous.id%3D2"] {
      expect ann.get("/quotes?{query}").status() == 400
    }
  })
}

test "a script is shown its own batch's quotes, and nothing else in the book" {
  with_server(() => {
    ann = new_analyst("ann")
    (script, _) = new_script(ann)
    _ = ann.post("/quotes", quote_json(quoted_on: "2027-03-01"))
    _ = script.post("/quotes/bulk", batch_of([quote_json(quoted_on: "2027-03-04")]))
    saved = script.post("/quotes/bulk", batch_of([
      quote_json(quoted_on: "2027-03-05"),
      quote_json(quoted_on: "2027-03-02"),
    ]))
    expect previous_ids(saved) == [4, none]
    expect ann.get("/quotes/3").int_at("previous.id") == 2
    expect shown(ann.get("/quotes/4")) == first_quote
  })
}

test "a batch's reply says whether its previous quotes are from the book, and so does a retry's" {
  with_server(() => {
    ann = new_analyst("ann")
    (script, _) = new_script(ann)
    _ = ann.post("/quotes", quote_json(quoted_on: "2027-03-04"))
    batch = batch_of([quote_json(quoted_on: "2027-03-01"), quote_json(quoted_on: "2027-03-05")])
    partial = script.with_header("idempotency-key", "run").post("/quotes/bulk", batch)
    expect partial.text_at("previous_from") == "batch" and previous_ids(partial) == [none, 2]

    for client in [ann, script] {
      repeat = client.with_header("idempotency-key", "run").post("/quotes/bulk", batch)
      expect repeat.status() == 201 and repeat.body == partial.body
    }

    whole = ann.post("/quotes/bulk", batch_of([quote_json(quoted_on: "2027-03-06")]))
    expect whole.text_at("previous_from") == "book" and previous_ids(whole) == [3]
  })
}

test "a script can't get its analyst's reply by repeating their batch" {
  is_admin = each(false, true)
  with_server(() => {
    analyst = if is_admin { signed_in("admin") } else { new_analyst("ann") }
    (script, _) = new_script(analyst)
    _ = analyst.post("/quotes", quote_json(quoted_on: "2027-03-01"))
    batch = batch_of([quote_json(quoted_on: "2027-03-02")])
    first = analyst.with_header("idempotency-key", "run").post("/quotes/bulk", batch)
    expect previous_ids(first) == [1]

    repeat = script.with_header("idempotency-key", "run").post("/quotes/bulk", batch)
    expect repeat.status() == 409 and not repeat.contains("previous")
    expect analyst.get("/quotes").int_at("items.size") == 2
  })
}

test "a retry gets its first reply until one of its own quotes is deleted" {
  (path, body) = each(
    ("/quotes", quote_json(quoted_on: "2027-03-02")),
    ("/quotes/bulk", batch_of([quote_json(quoted_on: "2027-03-02")])),
  )
  with_server(() => {
    ann = new_analyst("ann")
    _ = ann.post("/quotes", quote_json(quoted_on: "2027-03-01"))
    retrying = ann.with_header("idempotency-key", "run")
    first = retrying.post(path, body)
    expect first.contains(`"previous":{"id":1,`) and ann.delete("/quotes/1").status() == 204

    again = retrying.post(path, body)
    expect again.status() == 201 and again.body == first.body
    expect ann.delete("/quotes/2").status() == 204
    expect retrying.post(path, body).text_at("code") == "already_done"
    expect ann.get("/quotes").int_at("items.size") == 0
  })
}

// There are few options and days, so that quotes often share both.
type DayOfMarch = Int where 1 <= it <= 4
type Slot = Int where 1 <= it <= 8
data DatedQuote { variant: Variant, day: DayOfMarch, is_solvable: Bool }
type DatedQuotes = List<DatedQuote> where it.size <= 6

type Action =
  | add(DatedQuote)
  | add_batch(DatedQuotes)
  | script_batch(DatedQuotes)
  | fix(Slot, DatedQuote)
  | delete(Slot)

type Actions = List<Action> where it.size <= 8

fn DatedQuote.body(self) -> Text {
  @variant.quote_json("2027-03-0{@day}", F64(100 + @day), if @is_solvable { 12.0 } else { -1.0 })
}

// The rule as README.md words it, over all of `quotes`.
fn plain_previous(quotes: Map<Int, DatedQuote>, later: DatedQuote) -> Int? {
  for day in reverse 1..later.day {
    ids = quotes.keys().filter(id => quotes[id].variant == later.variant and quotes[id].day == day)
    if not ids.is_empty() { return ids.max() }
  }

  none
}

fn expect_plain_previous(analyst: TestClient, quotes: Map<Int, DatedQuote>, quote: Str) {
  reply = json.parse(quote)
  id = plain_previous(quotes, quotes[reply.at("id").int()]) else {
    expect reply.at("previous").json() == "null"
    return
  }

  stored = analyst.get("/quotes/{id}")
  for name in ["id", "quoted_on", "spot", "price", "volatility"] {
    expect reply.at("previous").at(name).json() == stored.json_at(name)
  }
}

fn expect_plain_replies(actions: [Action]) {
  with_server(() => {
    ann = new_analyst("ann")
    (script, _) = new_script(ann)
    var model = Map<Int, DatedQuote>()
    for action in actions {
      match action {
        :add(sent) => {
          saved = ann.post("/quotes", sent.body())
          model[saved.int_at("id")] = sent
          expect_plain_previous(ann, model, saved.body)
        }
        :add_batch(quotes) | :script_batch(quotes) => {
          is_script = action is :script_batch(_)
          batch = batch_of(quotes.map(sent => sent.body()))
          saved = (if is_script { script } else { ann }).post("/quotes/bulk", batch)

          // The reply alone says which quotes its own were chosen from.
          from = saved.text_at("previous_from")
          expect from == if is_script { "batch" } else { "book" }
          var seen = if from == "batch" { Map<Int, DatedQuote>() } else { copy model }
          for i, sent in quotes {
            model[saved.int_at("quotes.{i}.id")] = sent
            seen[saved.int_at("quotes.{i}.id")] = sent
          }

          for i in 0..quotes.size {
            expect_plain_previous(ann, seen, saved.json_at("quotes.{i}"))
          }
        }
        :fix(id, sent) => if model.has(id) {
          model[id] = sent
          expect_plain_previous(ann, model, ann.patch("/quotes/{id}", sent.body()).body)
        }
        :delete(id) => if model.has(id) {
          expect ann.delete("/quotes/{id}").status() == 204
          model.retain((other, _) => other != id)
        }
      }
    }

    // Opening every quote leaves the book, and so each mark, as it was.
    before = test_db.rows("select xmin, * from quote order by id")
    for id, _ in model {
      expect_plain_previous(ann, model, ann.get("/quotes/{id}").body)
    }

    expect test_db.rows("select xmin, * from quote order by id") == before
  })
}

test "each previous quote agrees with a plain search, after any adds, fixes and deletes" (
  actions: Actions,
) {
  set_time_limit(5m)
  expect_plain_replies(actions)
}

test "each previous quote agrees with a plain search, when most quotes have rivals" {
  set_time_limit(2m)
  var rng = random.new(each(1, 2))
  expect_plain_replies(List.filled_by(10, i => {
    quotes = List.filled_by(6, _ => DatedQuote {
      variant: Variant.all[rng.below(2) * rng.below(5)],
      day: 1 + rng.below(4),
      is_solvable: rng.below(3) > 0,
    })

    match i % 5 {
      1 => :script_batch(quotes)
      3 => :fix(1 + rng.below(8), quotes[0])
      4 => :delete(1 + rng.below(8))
      else => :add_batch(quotes)
    }
  }))
}

test "an option is found whatever its name, strike and dates are" {
  with_server(() => {
    ann = new_analyst("ann")
    for (field, odd) in [
      ("underlying", json.quote("NULL")),
      ("underlying", json.quote(`{a,"b\}'%`)),
      ("underlying", json.quote("🏦".repeat(64))),
      ("strike", "5e-324"),
      ("strike", "1.7976931348623157e308"),
      ("expiry", json.quote("0001-01-01")),
    ] {
      first = ann.post("/quotes", quote_json(quoted_on: "0001-01-01", raw: [(field, odd)]))
      last = quote_json(quoted_on: "9999-12-31", raw: [(field, odd)])
      expect ann.post("/quotes", last).int_at("previous.id") == first.int_at("id")
      expect previous_ids(ann.post("/quotes/bulk", batch_of([last]))) == [first.int_at("id")]
    }
  })
}

test "a previous quote may be one that an earlier release saved, even with a name that's now refused" {
  with_old_marking_book(() => {
    ann = new_analyst("ann")
    later = quote_json(quoted_on: "2027-03-02")
    expect shown(ann.post("/quotes", later)) == "6 2027-03-01 100 1.045 null"
    write_as_old_release("update quote set underlying = 'ACME' || chr(160)")
    expect ann.get("/quotes/8").int_at("previous.id") == 6
  })
}

test "a save that races others shows a quote that the book had, and they all count afterwards" {
  set_time_limit(5m)
  with_server(() => {
    (ann, bo) = (new_analyst("ann"), new_analyst("bo"))
    _ = ann.post("/quotes/bulk", batch_of([
      quote_json(quoted_on: "2027-03-01"),
      quote_json(quoted_on: "2027-03-02"),
    ]))
    replies = simulate(only: [], () => tasks.map_index(4, i => match i {
      0 => ann.post("/quotes/bulk", batch_of([
        quote_json(quoted_on: "2027-03-03"),
        quote_json(quoted_on: "2027-03-05"),
      ]))
      1 => bo.post("/quotes", quote_json(quoted_on: "2027-03-04"))
      2 => bo.patch("/quotes/2", `{"strike":105}`)
      else => ann.delete("/quotes/1")
    }))

    expect replies.map(reply => reply.status()) == [201, 201, 200, 204]
    (third, fifth) = (replies[0].int_at("quotes.0.id"), replies[0].int_at("quotes.1.id"))
    fourth = replies[1].int_at("id")
    in_batch = previous_ids(replies[0])
    expect in_batch[0] is none | some(1 | 2) and (in_batch[1] == third or in_batch[1] == fourth)
    expect shown(replies[1]) == "null" or [1, 2, third].has(replies[1].int_at("previous.id"))
    expect shown(replies[2]) == "null" and shown(ann.get("/quotes/{third}")) == "null"
    expect ann.get("/quotes/{fourth}").int_at("previous.id") == third
    expect ann.get("/quotes/{fifth}").int_at("previous.id") == fourth
  })
}
