import json
import server/access_test { Customer }
import server/scenarios
import ./desk { batch_of, call_at, new_analyst, new_script, password_of, signed_in, with_server }

with scenarios

fn set_up_analyst(name: Str) -> Customer {
  analyst = new_analyst(name)
  (script, _) = new_script(analyst)
  _ = new_script(analyst)
  _ = analyst.post("/quotes", call_at(10.0))
  _ = script.post("/quotes/bulk", batch_of([call_at(11.0)]))
  for path in ["/quotes", "/quotes.csv"] { _ = analyst.get("{path}?filter=price%3E1&sort=-price") }
  skew = json.object().put("name", "{name} skew").put("filter", "price > 1").put("sort", "strike")
  _ = analyst.post("/filters", skew.finish())
  id = analyst.post("/filters", json.object().put("name", "{name} rates").finish()).int_at("id")
  for list in ["/filters", "/keys", "/filters/{id}/quotes"] {
    _ = analyst.get("{list}?after={analyst.get("{list}?limit=1").text_at("next")}")
  }

  Customer {
    people: [analyst, script],
    staff: [signed_in("admin")],
    staff_only: ["/analysts/*"],
    refused: [(script, "/* except /quotes/bulk /login /healthz")],
  }
}

// This finds each route by itself, including any that's added later.
test "analysts share the book and nothing else, and strangers reach nothing" {
  set_time_limit(5m)
  access_test.run(with_server, set_up_analyst, [
    :shared("/quotes/*"),
    :shared("/quotes.csv"),
    :shared_reply("GET /filters/:id/quotes"),
    :shared_reply("GET /filters/:id/quotes.csv"),
  ])
}
