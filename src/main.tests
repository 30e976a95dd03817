import json
import server/access_test { Customer }
import server/scenarios { TestClient, anonymous }
import server/two_worlds
import ./bodies { batch_of, position_json, quote_json }
import ./desk { new_analyst, new_script, request_marks, save_filter, signed_in, with_server }

with scenarios

fn set_up_analyst(name: Str) -> Customer {
  analyst = new_analyst(name)
  (script, _) = new_script(analyst)
  _ = new_script(analyst)
  _ = analyst.post("/quotes", quote_json(price: 10.0))
  _ = script.post("/quotes/bulk", batch_of([quote_json(price: 11.0)]))
  for path in ["/quotes", "/quotes.csv"] { _ = analyst.get("{path}?filter=price%3E1&sort=-price") }
  _ = request_marks(analyst, [position_json()])
  skew = json.object().put("name", "{name} skew").put("filter", "price > 1").put("sort", "strike")
  _ = analyst.post("/filters", skew.finish())
  id = analyst.post("/filters", json.object().put("name", "{name} rates").finish()).int_at("id")
  for list in ["/filters", "/keys", "/filters/{id}/quotes"] {
    _ = analyst.get("{list}?after={analyst.get("{list}?limit=1").text_at("next")}")
  }

  Customer {
    people: [analyst, script],
    staff: [signed_in("admin")],
    staff_only: ["/analysts/*"],
    refused: [(script, "/* except /quotes/bulk /login /healthz")],
  }
}

// This finds each route by itself, including any that's added later.
test "analysts share the book and nothing else, and strangers reach nothing" {
  set_time_limit(5m)
  access_test.run(with_server, set_up_analyst, [
    :shared("/quotes/*"),
    :shared("/quotes.csv"),
    :shared("/marks"),
    :shared_reply("GET /filters/:id/quotes"),
    :shared_reply("GET /filters/:id/quotes.csv"),
  ])
}

// Filters are numbered across the team, so a new one's id counts the others' (see README.md).
test "nobody else can tell that an analyst has a filter or a key, but by a new filter's id" {
  set_time_limit(10m)
  two_worlds.run(with_server, except: ["POST /filters"], worlds => {
    (ann, bo) = (new_analyst("ann"), new_analyst("bo"))
    _ = bo.post("/quotes", quote_json(price: 10.0))
    _ = save_filter(bo, "Dear", "price > 5")
    outsiders = [bo, new_script(bo).0, signed_in("admin"), anonymous()]
    _ = worlds.secretly(owner: ann, outsiders: outsiders, () => {
      _ = new_script(ann)
      save_filter(ann, "Takeover", `underlying = "ACME"`)
    })
  })
}

// This tries `POST /filters` too, so saving a filter gives away no more than the team's count.
test "another analyst can't tell what a filter is called, or what it looks for" {
  set_time_limit(10m)
  two_worlds.run(with_server, worlds => {
    (ann, bo) = (new_analyst("ann"), new_analyst("bo"))
    _ = bo.post("/quotes", quote_json(price: 10.0))
    _ = worlds.secretly_either(
      owner: ann,
      outsiders: [bo],
      () => save_filter(ann, "Takeover", `underlying = "ACME"`),
      () => save_filter(ann, "Default", "price < 1"),
    )

    _ = save_filter(bo, "Takeover", "price > 1")
  })
}
