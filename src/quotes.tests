import json
import tasks
import server/scenarios { anonymous, becomes_true, kill, start }
import server/test_db
import ./bodies { batch_of, quote_json }
import ./desk {
  add_each_outcome, expect_marking_book, fill_marking_book, float_at, new_analyst, rounded_at,
  with_server, without,
}

with scenarios

test "a quote is saved as it was sent" {
  with_server(() => {
    ann = new_analyst("ann")
    expect anonymous().post("/quotes", quote_json(price: 10.5)).status() == 401
    saved = ann.post("/quotes", quote_json(price: 10.5))
    expect saved.status() == 201 and saved.int_at("id") == 1
    expect saved.json_at("price") == "10.5" and saved.json_at("dividend_yield") == "0"
  })
}

test "a malformed quote is refused, with the field at fault" {
  (field, bad) = each(
    ("strike", "0"),
    ("spot", "-1"),
    ("price", "1e999"),
    ("tick", "0"),
    ("tick", "-0.01"),
    ("tick", "null"),
    ("kind", `"straddle"`),
    ("expiry", `"2027-02-29"`),
    ("underlying", `"ACME "`),
    ("underlying", `"AC\u0000ME"`),
    ("expiry", `"0000-01-01"`),
    ("quoted_on", `"0000-01-01"`),
  )

  with_server(() => {
    ann = new_analyst("ann")
    refused = ann.post("/quotes", quote_json(raw: [(field, bad)]))
    expect refused.status() == 400 and refused.text_at("field") == field
  })
}

test "a quote's volatility is stored, and outlasts a restart" {
  with_server(() => {
    ann = new_analyst("ann")
    saved = ann.post("/quotes", quote_json(price: 10.450583572185565))
    expect saved.text_at("status") == "solved" and saved.json_at("reason") == "null"
    expect float_at(saved, "volatility").is_near(0.2, 1e-9)

    kill()
    start([])
    expect ann.get("/quotes/1").body == saved.body
    expect ann.get("/quotes/2").status() == 404
  })
}

test "a price beyond a bound is rejected, with that bound's name and value" {
  (price, reason) = each(
    (4.87, "below_discounted_intrinsic_value"),
    (-1.0, "below_discounted_intrinsic_value"),
    (100.01, "above_upper_bound"),
  )

  with_server(() => {
    ann = new_analyst("ann")
    saved = ann.post("/quotes", quote_json(price: price))
    expect saved.status() == 201 and saved.text_at("status") == "rejected"
    expect saved.text_at("reason") == reason and saved.int_at("iterations") == 0
    expect saved.json_at("volatility") == "null"
    expect float_at(saved, "lower_bound").is_near(4.877057549928599, 1e-12)
    expect float_at(saved, "upper_bound") == 100.0
  })
}

test "a quote that has no bounds says why" {
  (body, reason) = each(
    (quote_json(expiry: "2027-03-01", price: 10.0), "expired"),
    (quote_json(rate: -1e308, price: 10.0), "out_of_range"),
  )

  with_server(() => {
    ann = new_analyst("ann")
    saved = ann.post("/quotes", body)
    expect saved.text_at("status") == "rejected" and saved.text_at("reason") == reason
    expect saved.json_at("lower_bound") == "null" and saved.json_at("upper_bound") == "null"
  })
}

test "an unconverged quote is stored without a volatility" {
  with_server(() => {
    ann = new_analyst("ann")
    _ = ann.post("/quotes", quote_json(rate: 0.0, price: 1e-20))
    expect test_db.rows("select status, reason, iterations, volatility is null from quote")
      == [["unconverged", "iteration_limit", "100", "t"]]
  })
}

test "a fix is solved again, and no old volatility or reason survives it" {
  with_server(() => {
    (ann, bo) = (new_analyst("ann"), new_analyst("bo"))
    _ = ann.post("/quotes", quote_json(price: 1.045))
    fixed = bo.patch("/quotes/1", `{"price":10.450583572185565}`)
    expect fixed.text_at("status") == "solved" and fixed.json_at("reason") == "null"
    expect float_at(fixed, "volatility").is_near(0.2, 1e-9)
    expect ann.get("/quotes/1").body == fixed.body

    broken = bo.patch("/quotes/1", `{"spot":10}`)
    expect broken.text_at("reason") == "above_upper_bound"
    expect broken.json_at("volatility") == "null" and ann.get("/quotes/1").body == broken.body
  })
}

test "a fix to exactly a bound that was shown is solved" {
  with_server(() => {
    ann = new_analyst("ann")
    add_each_outcome(ann)
    for bound in ["lower_bound", "upper_bound"] {
      fix = json.object().raw("price", ann.get("/quotes/2").json_at(bound)).finish()
      expect ann.patch("/quotes/2", fix).text_at("status") == "solved"
    }
  })
}

test "a fix may be empty, change the yield, or leave the quote expired" {
  with_server(() => {
    ann = new_analyst("ann")
    saved = ann.post("/quotes", quote_json())
    expect ann.patch("/quotes/1", `{}`).body == saved.body

    paying = ann.patch("/quotes/1", `{"dividend_yield":0.02}`)
    expect rounded_at(paying, "volatility") == "0.2323"
    expect rounded_at(paying, "upper_bound") == "98.0199"

    expired = ann.patch("/quotes/1", `{"quoted_on":"2028-02-29"}`)
    expect expired.text_at("status") == "rejected" and expired.text_at("reason") == "expired"
    expect expired.int_at("iterations") == 0 and expired.json_at("firm") == "false"
    for name in ["volatility", "vega", "lower_bound", "upper_bound"] {
      expect expired.json_at(name) == "null"
    }
  })
}

test "each quote comes back with its tick, its vega and whether it's firm" {
  with_server(() => {
    ann = new_analyst("ann")
    fill_marking_book(ann)
    expect_marking_book(ann)
  })
}

test "a fix can change the tick, which otherwise stays as it is" {
  with_server(() => {
    ann = new_analyst("ann")
    fill_marking_book(ann)
    before = ann.get("/quotes/5")
    fixed = ann.patch("/quotes/5", `{"tick":0.0001}`)
    expect fixed.json_at("tick") == "0.0001" and fixed.json_at("firm") == "true"
    expect without(fixed, ["tick", "firm"]) == without(before, ["tick", "firm"])

    broken = ann.patch("/quotes/5", `{"price":-1}`)
    expect broken.json_at("vega") == "null" and broken.json_at("firm") == "false"
    expect broken.json_at("tick") == "0.0001" and ann.get("/quotes/5").body == broken.body
    expect rounded_at(ann.patch("/quotes/5", `{"strike":100,"price":10.4506}`), "vega") == "0.3752"
  })
}

test "a quote is firm up to a tick that equals its vega" {
  with_server(() => {
    ann = new_analyst("ann")
    vega = float_at(ann.post("/quotes", quote_json(price: 10.0)), "vega")
    for (tick, firm) in [(vega, "true"), (vega.nextafter(1.0), "false")] {
      expect ann.post("/quotes", quote_json(price: 10.0, tick: tick)).json_at("firm") == firm
    }
  })
}

test "a client can't set a solution, or save bad terms by a fix" {
  with_server(() => {
    ann = new_analyst("ann")
    saved = ann.post("/quotes", quote_json(price: 10.0))
    for patch in [
      `{"volatility":0.5}`,
      `{"status":"solved"}`,
      `{"strike":0}`,
      `{"price":null}`,
      `{"vega":1}`,
      `{"firm":false}`,
      `{"tick":0}`,
    ] {
      expect ann.patch("/quotes/1", patch).status() == 400
    }

    expect ann.patch("/quotes/2", `{"price":9}`).status() == 404
    expect ann.get("/quotes/1").body == saved.body
  })
}

test "fixes made at once leave the volatility that all of them imply together" {
  set_time_limit(5m)
  with_server(() => {
    ann = new_analyst("ann")
    _ = ann.post("/quotes", quote_json(spot: 95.0, rate: 0.01, price: 7.0))
    patches = [`{"price":10.450583572185565}`, `{"rate":0.05}`, `{"spot":100}`, `{"tick":0.37}`]
    statuses =
      simulate(only: [], () => tasks.map_index(4, i => ann.patch("/quotes/1", patches[i]).status()))
    expect statuses == [200, 200, 200, 200]
    quote = ann.get("/quotes/1")
    expect float_at(quote, "volatility").is_near(0.2, 1e-9) and quote.json_at("tick") == "0.37"
    expect rounded_at(quote, "vega") == "0.3752" and quote.json_at("firm") == "true"
  })
}

test "a deleted quote is gone" {
  with_server(() => {
    ann = new_analyst("ann")
    _ = ann.post("/quotes", quote_json(price: 10.0))
    expect ann.delete("/quotes/1").status() == 204
    expect ann.get("/quotes/1").status() == 404 and ann.delete("/quotes/1").status() == 404
  })
}

test "a fix that races a delete doesn't bring the quote back" {
  set_time_limit(5m)
  with_server(() => {
    ann = new_analyst("ann")
    _ = ann.post("/quotes", quote_json(price: 10.0))
    (fixed, deleted) = simulate(only: [], () => {
      tasks.all(() => ann.patch("/quotes/1", `{"price":9}`), () => ann.delete("/quotes/1"))
    })

    expect fixed.status() is 200 | 404 and deleted.status() == 204
    expect ann.get("/quotes/1").status() == 404
  })
}

fn quote_count() -> Text? { test_db.rows("select count(*) from quote")[0][0] }

test "a batch comes back in order, and one unsolvable quote doesn't hold up the rest" {
  with_server(() => {
    ann = new_analyst("ann")
    saved = ann.post("/quotes/bulk", batch_of([
      quote_json(price: 101.0),
      quote_json(price: 10.0),
      quote_json(price: 1.0),
    ]))
    expect saved.status() == 201
    expect saved.text_at("quotes.0.reason") == "above_upper_bound"
    expect saved.text_at("quotes.1.status") == "solved"
    expect saved.text_at("quotes.2.reason") == "below_discounted_intrinsic_value"
    for i in 0..3 {
      expect ann.get("/quotes/{i + 1}").body == saved.json_at("quotes.{i}")
    }

    expect ann.post("/quotes/bulk", batch_of([])).int_at("quotes.size") == 0
  })
}

test "a malformed or oversized batch saves nothing" {
  with_server(() => {
    ann = new_analyst("ann")
    refused = ann.post("/quotes/bulk", batch_of([
      quote_json(price: 10.0),
      quote_json(underlying: "", price: 10.0),
    ]))
    expect refused.status() == 400 and refused.text_at("field") == "quotes[1].underlying"
    expect ann.post("/quotes/bulk", batch_of(List.filled(1001, quote_json(price: 10.0)))).status()
      == 400
    expect quote_count() == "0"
  })
}

test "a batch may have 1 MiB, and not a byte more" {
  with_server(() => {
    ann = new_analyst("ann")
    batch = batch_of([quote_json()])
    expect ann.post("/quotes/bulk", batch.pad_end(1_048_576)).status() == 201
    expect ann.post("/quotes/bulk", batch.pad_end(1_048_577)).status() == 413
    expect quote_count() == "1"
  })
}

test "an idempotency key can't be used again for another batch" {
  with_server(() => {
    ann = new_analyst("ann").with_header("idempotency-key", "morning run")
    expect ann.post("/quotes/bulk", batch_of([quote_json()])).status() == 201
    refused = ann.post("/quotes/bulk", batch_of([quote_json(price: 11.0)]))
    expect refused.status() == 409 and refused.text_at("code") == "key_reused"
    expect quote_count() == "1"
  })
}

test "a batch that's retried is saved once, whatever happened to the first try" {
  set_time_limit(5m)
  with_server(() => {
    ann = new_analyst("ann").with_header("idempotency-key", "morning run")
    batch = batch_of([quote_json(price: 10.0), quote_json(price: 1.0)])
    first = simulate(() => ann.post("/quotes/bulk", batch))
    count = quote_count()
    expect count == "2" or (count == "0" and first.end is not :status(201))
    expect becomes_true(2m, () => ann.post("/quotes/bulk", batch).end is :status(201))
    expect quote_count() == "2"
  })
}

test "batches sent at once are all saved, and twins only once" {
  with_server(() => {
    ann = new_analyst("ann")
    statuses = tasks.map_index(4, i => {
      batch = batch_of([quote_json(price: 10.0), quote_json(price: 11.0)])
      ann.with_header("idempotency-key", "run {i / 2}").post("/quotes/bulk", batch).status()
    })

    expect statuses == [201, 201, 201, 201] and quote_count() == "4"
  })
}
