import server/scenarios { Reply, TestClient, anonymous }
import ./desk {
  fill_zed_book, listed_ids, new_analyst, new_script, rounded_at, with_old_zed_book, with_server,
  zed,
}

with scenarios

// A call on ZED at the money, with a year to run. `changes` has the JSON of any fields that differ.
fn held(changes: [(Str, Str)] = []) -> Text {
  var fields = Map<Str, Str>.of_pairs([
    ("underlying", `"ZED"`),
    ("kind", `"call"`),
    ("strike", "100"),
    ("expiry", `"2028-02-29"`),
    ("spot", "100"),
    ("rate", "0.05"),
    ("quantity", "1"),
  ])

  for (name, value) in changes { fields[name] = value }
  `{` + fields.map((name, value) => "\"{name}\":{value}").join(",") + `}`
}

fn ask(analyst: TestClient, positions: [Text], on: Str = "2027-03-01") -> Reply {
  analyst.post("/marks", `{"on":"` + on + `","positions":[` + positions.join(",") + "]}")
}

// A mark's volatility and quotes.
fn shown(reply: Reply, place: Int = 0) -> Text {
  expect reply.status() == 200 and reply.json_at("marks.{place}.reason") == "null"
  source = if reply.json_at("marks.{place}.extrapolated") == "true" { "beyond" } else { "from" }
  "{rounded_at(reply, "marks.{place}.volatility")} {source} {reply.json_at("marks.{place}.quotes")}"
}

fn price(reply: Reply, places: Int) -> Text { rounded_at(reply, "marks.0.price", places) }

fn with_zed_book(scene: fn(TestClient)) {
  with_server(() => {
    ann = new_analyst("ann")
    fill_zed_book(ann)
    scene(ann)
  })
}

fn expect_first_marks(ann: TestClient) {
  put = held([("kind", `"put"`), ("strike", "90"), ("quantity", "-5")])
  both = ask(ann, [held([("quantity", "10")]), put])
  expect shown(both, 0) == "0.2000 from [1]" and shown(both, 1) == "0.2500 from [1,2]"
  expect price(both, 4) == "10.4506" and rounded_at(both, "marks.0.value", 3) == "104.506"
  expect rounded_at(both, "marks.1.price") == "3.7514"
  expect rounded_at(both, "marks.1.value", 3) == "-18.757"
  expect rounded_at(both, "total", 3) == "85.749"

  moved = ask(ann, [held([("spot", "110")])])
  expect shown(moved) == "0.2000 from [1]" and price(moved, 3) == "17.663"
}

test "positions are priced on their own terms, and their values are added up" {
  with_zed_book(expect_first_marks)
}

test "the quotes that an earlier release saved give the same marks" {
  with_old_zed_book(() => expect_first_marks(new_analyst("ann")))
}

test "of the quotes at one place, one that's out of the money counts, and then the latest" {
  with_zed_book(ann => {
    by_put = ask(ann, [held([("strike", "80")])])
    expect shown(by_put) == "0.3000 from [2]" and price(by_put, 3) == "26.462"
    _ = ann.delete("/quotes/2")
    by_call = ask(ann, [held([("strike", "80")])])
    expect shown(by_call) == "0.2500 from [4]" and price(by_call, 4) == "25.4125"

    _ = ann.post("/quotes", zed("call", 100, 14.2313))
    expect shown(ask(ann, [held()])) == "0.3000 from [8]"

    // At its own spot a call is out of the money and a put isn't, whatever the position's spot is.
    _ = ann.post("/quotes", zed("put", 100, 5.5735))
    expect shown(ask(ann, [held([("spot", "110")])])) == "0.3000 from [8]"
    _ = ann.patch("/quotes/9", `{"spot":100.0001}`)
    expect shown(ask(ann, [held()])) == "0.2000 from [9]"
  })
}

test "an expiry that isn't quoted is marked from those on either side, or from the nearest" {
  with_zed_book(ann => {
    inside = ask(ann, [held([("expiry", `"2027-10-06"`)])])
    expect shown(inside) == "0.2449 from [1,3]" and price(inside, 3) == "9.017"
    lower = ask(ann, [held([("expiry", `"2027-10-06"`), ("strike", "90")])])
    expect shown(lower) == "0.2806 beyond [1,2,3]" and price(lower, 3) == "15.951"
    expect shown(ask(ann, [held([("expiry", `"2027-04-01"`)])])) == "0.4000 beyond [3]"
    expect shown(ask(ann, [held([("expiry", `"2029-03-01"`)])])) == "0.2000 beyond [1]"
  })
}

test "a quote is used only while it's firm" {
  with_zed_book(ann => {
    remote = [held([("strike", "200")])]
    expect shown(ask(ann, remote)) == "0.2000 beyond [1]"
    _ = ann.patch("/quotes/5", `{"tick":0.0001}`)
    expect shown(ask(ann, remote)) == "0.2122 from [5]" and price(ask(ann, remote), 4) == "0.0100"
    _ = ann.patch("/quotes/5", `{"price":-1}`)
    expect shown(ask(ann, remote)) == "0.2000 beyond [1]"
  })
}

fn unmarked(reason: Str) -> Text {
  `{"volatility":null,"price":null,"value":null,"quotes":[],"extrapolated":false,"reason":"`
    + reason
    + `"}`
}

test "a position that can't be marked says why, and the others are still marked" {
  with_zed_book(ann => {
    today = ("expiry", `"2027-03-01"`)
    vast = ("rate", "1000")
    other = ("underlying", `"zed"`)
    reply = ask(ann, [
      held(),
      held([today]),
      held([vast]),
      held([other]),
      held([today, vast, other]),
      held([vast, other]),
    ])
    expect shown(reply) == "0.2000 from [1]" and reply.json_at("total") == "null"
    for i, reason in ["expired", "out_of_range", "no_firm_quotes", "expired", "out_of_range"] {
      expect reply.json_at("marks.{i + 1}") == unmarked(reason)
    }

    expect ask(ann, [held()], "2027-03-02").json_at("marks.0") == unmarked("no_firm_quotes")
    expect ask(ann, [held([other, ("quantity", "0")])]).json_at("total") == "null"
    expect ask(ann, []).body == `{"marks":[],"total":0}`
    expect listed_ids(ann, "/quotes").size == 7
  })
}

test "a malformed request is refused, with the field at fault" {
  with_zed_book(ann => {
    for (field, value) in [
      ("strike", "0"),
      ("spot", "-1"),
      ("kind", `"straddle"`),
      ("rate", "1e999"),
      ("dividend_yield", "null"),
      ("underlying", `"ZED\u00a0"`),
      ("underlying", `"Z\u0000D"`),
      ("expiry", `"0000-01-01"`),
      ("quantity", "1000000000000.001"),
      ("quantity", "-1000000000001"),
      ("quantity", "null"),
      ("price", "10"),
    ] {
      refused = ask(ann, [held(), held([(field, value)])])
      expect refused.status() == 400 and refused.text_at("field") == "positions[1].{field}"
    }

    for (refused, field) in [
      (ask(ann, [held()], "2027-02-29"), "on"),
      (ask(ann, [held()], "0000-01-01"), "on"),
      (ask(ann, List.filled(1001, held())), "positions"),
      (ann.post("/marks?on=2027-03-02", `{"on":"2027-03-01","positions":[]}`), "on"),
    ] {
      expect refused.status() == 400 and refused.text_at("field") == field
    }

    for quantity in ["1e12", "-1e12", "0", "0.5"] {
      expect ask(ann, [held([("quantity", quantity)])]).status() == 200
    }
  })
}

test "a script's key can't ask for marks" {
  with_zed_book(ann => {
    expect ask(new_script(ann).0, [held()]).status() == 401
    expect ask(anonymous(), [held()]).status() == 401
  })
}
