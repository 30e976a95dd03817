import json
import server/scenarios { Reply, TestClient }
import ./bodies { batch_of, quote_json }
import ./desk { float_at, listed_ids, new_analyst, with_server }
import ./releases { write_as_old_release }
import ./samples { spaces }

with scenarios

test "an underlying may have 64 characters, however many bytes they take" {
  with_server(() => {
    ann = new_analyst("ann")
    expect ann.post("/quotes", quote_json(underlying: "é".repeat(64))).status() == 201
    refused = ann.post("/quotes", quote_json(underlying: "é".repeat(65)))
    expect refused.status() == 400 and refused.text_at("field") == "underlying"
  })
}

test "an underlying that's pasted with an unseen space at one end is refused" {
  with_server(() => {
    ann = new_analyst("ann")
    for name in ["ZED\u{a0}", "\u{3000}ZED", "ZED\u{200b}", "\u{feff}ZED"] {
      pasted = quote_json(underlying: name)
      alone = ann.post("/quotes", pasted)
      expect alone.status() == 400 and alone.text_at("field") == "underlying"
      batch = ann.post("/quotes/bulk", batch_of([quote_json(underlying: "ZED"), pasted]))
      expect batch.status() == 400 and batch.text_at("field") == "quotes[1].underlying"
    }

    expect listed_ids(ann, "/quotes") == []
    expect ann.get("/quotes?underlying=ZED%C2%A0").status() == 400
    expect ann.post("/quotes", quote_json(underlying: "BRK\u{a0}B")).status() == 201
  })
}

// Gives an underlying to each route that takes one. Quote 1 has to exist.
fn send_everywhere(analyst: TestClient, name: Str) -> List<Reply> {
  quote = quote_json(underlying: name, price: 10.0)
  [
    analyst.post("/quotes", quote),
    analyst.post("/quotes/bulk", batch_of([quote_json(price: 10.0), quote])),
    analyst.patch("/quotes/1", json.object().put("underlying", name).finish()),
    analyst.get("/quotes?underlying={name.percent_encode()}"),
    analyst.get("/quotes.csv?underlying={name.percent_encode()}"),
    analyst.post("/filters", json.object().put("name", name).put("underlying", name).finish()),
  ]
}

test "every space is refused at either end just as a plain one is, and is allowed inside" {
  set_time_limit(2m)
  with_server(() => {
    ann = new_analyst("ann")
    _ = ann.post("/quotes", quote_json(price: 10.0))
    refusals = send_everywhere(ann, "ZED ").map(reply => (reply.status(), reply.body))
    expect refusals.all(((status, _)) => status == 400)
    for space in spaces.chars {
      for name in ["ZED{space}", "{space}ZED", "{space}"] {
        expect send_everywhere(ann, name).map(reply => (reply.status(), reply.body)) == refusals
      }

      expect send_everywhere(ann, "BRK{space}B").map(reply => reply.status())
        == [201, 201, 200, 200, 200, 201]
    }
  })
}

test "a quote or a filter that was saved with a space at its underlying's end can still be used" {
  set_time_limit(2m)
  name = each("ZED\u{a0}", "\u{3000}ZED", "ZED\u{200b}", "\u{feff}ZED", "\u{a0}")
  with_server(() => {
    ann = new_analyst("ann")
    _ = ann.post("/quotes/bulk", batch_of(List.filled(3, quote_json(price: 10.4506))))
    _ = ann.post("/filters", `{"name":"Z","sort":"underlying"}`)
    write_as_old_release("update quote set underlying = {name}")
    write_as_old_release("update saved_filter set underlying = {name}")

    expect ann.get("/quotes/1").text_at("underlying") == name
    expect ann.get("/filters").text_at("items.0.underlying") == name
    for path in ["/quotes", "/filters/1/quotes"] {
      expect listed_ids(ann, path) == [1, 2, 3]
      expect ann.get("{path}.csv").body.count(name + `","call"`) == 3
    }

    for fix in [`{"price":9}`, json.object().put("underlying", name).finish()] {
      refused = ann.patch("/quotes/1", fix)
      expect refused.status() == 400 and refused.text_at("field") == "underlying"
    }

    expect ann.patch("/quotes/1", `{"underlying":"ZED"}`).status() == 200
    expect listed_ids(ann, "/quotes", "underlying=ZED") == [1]
    expect float_at(ann.get("/quotes/1"), "volatility").is_near(0.2, 5e-5)

    expect ann.delete("/quotes/2").status() == 204
    expect listed_ids(ann, "/filters/1/quotes") == [3]
    expect ann.delete("/filters/1").status() == 204
  })
}

test "every name that an earlier release accepted can still be read" {
  with_server(() => {
    ann = new_analyst("ann")
    _ = ann.post("/quotes", quote_json(price: 10.0))
    _ = ann.post("/filters", `{"name":"Z"}`)
    for space in spaces.chars {
      for name in ["{space}ZED{space}", "{space}", "{space}".repeat(64)] {
        if name != name.trim() { continue }  // Those were always refused.
        write_as_old_release("update quote set underlying = {name}")
        write_as_old_release("update saved_filter set underlying = {name}")
        expect ann.get("/filters/1/quotes").text_at("items.0.underlying") == name
      }
    }
  })
}
