import json
import server/scenarios { Reply, TestClient, served_routes }
import ./bodies { quote_json, quote_of }
import ./desk { add_each_outcome, fill_book, listed_ids, new_analyst, with_server, without }
import ./releases { write_as_old_release }
import ./samples { option }
import ./terms { Terms }

with scenarios

test "the book is filtered by underlying, expiry and status" {
  with_server(() => {
    ann = new_analyst("ann")
    fill_book(new_analyst("bo"))
    expect listed_ids(ann, "/quotes") == [1, 2, 3, 4, 5]
    expect listed_ids(ann, "/quotes", "underlying=BOLT") == [4, 5]
    expect listed_ids(ann, "/quotes", "expiry=2027-06-18") == [3, 5]
    expect listed_ids(ann, "/quotes", "status=rejected") == [2, 5]
    expect listed_ids(ann, "/quotes", "status=unconverged") == []
    expect listed_ids(ann, "/quotes", "underlying=ACME&expiry=2028-02-29&status=solved") == [1]
    expect ann.get("/quotes").json_at("items.0") == without(ann.get("/quotes/1"), ["previous"])
  })
}

test "a filter can join conditions, and be used with a status and a sort order" {
  with_server(() => {
    ann = new_analyst("ann")
    fill_book(ann)
    filter = `volatility > 0.15 or reason = "above_upper_bound"`.percent_encode()
    expect listed_ids(ann, "/quotes", "filter={filter}") == [1, 2, 3]
    expect listed_ids(ann, "/quotes", "filter={filter}&status=solved&sort=-volatility") == [3, 1]
    expect listed_ids(ann, "/quotes", "filter={"expiry < 2028-01-01".percent_encode()}") == [3, 5]

    // Pages don't lose the quotes that have no volatility.
    expect listed_ids(ann, "/quotes", "sort=volatility") == [4, 1, 3, 2, 5]
  })
}

test "the highest volatilities come first, and quotes that have none come last" {
  with_server(() => {
    ann = new_analyst("ann")
    for price in [1.045, 10.4506, 14.2313] { _ = ann.post("/quotes", quote_json(price: price)) }
    expect_order(ann, "-volatility", [3, 2, 1])
    expect_order(ann, "volatility", [2, 3, 1])
    expect_order(ann, "-reason", [1, 3, 2])
  })
}

// Tries a sort order in a list and an export, by itself and as a saved filter.
fn expect_order(analyst: TestClient, sort: Str, ids: List<Int>) {
  saved = analyst.post("/filters", json.object().put("name", sort).put("sort", sort).finish())
  for (path, query) in [("/quotes", "sort={sort}"), ("/filters/{saved.int_at("id")}/quotes", "")] {
    for limit in [1, 2, 1000] { expect listed_ids(analyst, path, query, limit) == ids }
    rows = analyst.get("{path}.csv?{query}").body.lines()
    expect rows[1..].map(row => row.cut(',').0.trim_chars("\"").to_int() else panic("it's an id"))
      == ids
  }
}

// One quote's value in one field. These compare as a rising order should, with null last.
data Cell is Ordered { is_null: Bool, number: F64, text: Text, is_bool: Bool, is_true: Bool }

fn Cell.of(value: json.Node) -> Cell {
  Cell {
    is_null: not value.has_value(),
    number: value.as_float() else 0.0,
    text: value.as_text() else "",
    is_bool: value.as_bool() is not none,
    is_true: value.as_bool() == true,
  }
}

fn Cell.in_filter(self) -> Text {
  if @is_null { return "null" }
  if @is_bool { return "{@is_true}" }
  if @text.is_empty() { return "{@number}" }
  if Date.parse(@text) is some(day) { "{day}" } else { json.quote(@text) }
}

// Saves quotes 1 to 9, which no two fields put in the same order.
fn fill_varied_book(analyst: TestClient) {
  add_each_outcome(analyst)
  for terms in [
    Terms { ..option(:put, 9.25, 95.5, 109, 0.01, 0.02, price: 86.5), underlying: "BOLT" },
    Terms { ..option(:call, 1200.5, 1000.0, 700, -0.005, 0.01, price: 300.0), underlying: "ABLE" },
    Terms {
      ..option(:put, 80.0, 120.0, 30, 0.1, price: 45.25),
      quoted_on: Date { year: 2026, month: 12, day: 31 },
    },
  ] {
    expect analyst.post("/quotes", quote_of(terms)).status() == 201
  }

  expect analyst.patch("/quotes/7", `{"tick":0.05}`).status() == 200
  expect analyst.patch("/quotes/3", `{"tick":0.001}`).status() == 200
}

// The fields are those of a quote's JSON, so one that's added later is tried too.
test "a filter and a sort order can use any field" {
  set_time_limit(2m)
  with_server(() => {
    ann = new_analyst("ann")
    fill_varied_book(ann)
    page = json.parse(ann.get("/quotes").body)
    quotes = page.at("items")
    var orders = Set<List<Int>>()
    for member in quotes.item(0).entries() {
      field = member.name
      cells = List.filled_by(9, i => Cell.of(quotes.item(i).at(field)))
      ids = List.filled_by(9, i => i + 1)
      rising = ids.sorted_by(id => cells[id - 1])
      expect listed_ids(ann, "/quotes", "sort={field}") == rising
      falling = rising.reversed().sorted_by(id => cells[id - 1].is_null)
      expect listed_ids(ann, "/quotes", "sort=-{field},-id") == falling
      orders.add(rising)

      for cell in cells {
        value = cell.in_filter()
        expect matching(ann, "{field} = {value}") == ids.filter(id => cells[id - 1] == cell)
        if cell.is_null { continue }
        expect matching(ann, "{field} < {value}") == ids.filter(id => cells[id - 1] < cell)
      }
    }

    expect orders.size == 19
  })
}

// `field` is a place among a quote's 19.
data SortKey { field: Int, is_descending: Bool } where 0 <= field < 19
type SortKeys = List<SortKey> where it.size <= 2

data Column { field: Text, cells: List<Cell> }

fn plainly_sorted(columns: [Column], keys: [SortKey]) -> List<Int> {
  // Ties go by id, the way that the last key runs. Each sort is stable, so the final one counts
  // most.
  var ids = List.filled_by(9, i => i + 1)
  if keys[keys.size - 1].is_descending { ids.reverse() }
  for key in reverse keys {
    cells = columns[key.field].cells
    ids.sort_by(id => {
      cell = cells[id - 1]
      ahead = cells.count(other => if key.is_descending { other > cell } else { other < cell })
      (cell.is_null, ahead)
    })
  }

  ids
}

test "wherever a field is in a sort order, quotes with no value in it come last" (
  before: SortKeys,
  after: SortKeys,
) {
  set_time_limit(5m)
  with_server(() => {
    ann = new_analyst("ann")
    fill_varied_book(ann)
    page = json.parse(ann.get("/quotes").body)
    quotes = page.at("items")
    var columns = List<Column>()
    for member in quotes.item(0).entries() {
      cells = List.filled_by(9, i => Cell.of(quotes.item(i).at(member.name)))
      columns.push(Column { field: member.name, cells })
    }

    for field, column in columns {
      if not column.cells.any(cell => cell.is_null) { continue }
      for is_descending in [false, true] {
        keys = before + [SortKey { field, is_descending }] + after
        sort =
          keys.map(key => (if key.is_descending { "-" } else { "" }) + columns[key.field].field)
        expect_order(ann, sort.join(","), plainly_sorted(columns, keys))
      }
    }
  })
}

fn matching(analyst: TestClient, filter: Str) -> List<Int> {
  listed_ids(analyst, "/quotes", "filter={filter.percent_encode()}")
}

test "a search that makes no sense is refused" {
  with_server(() => {
    ann = new_analyst("ann")
    for query in [
      "status=stale", "expiry=soon", "filter=price%3E", "filter=delta%3E1", "sort=delta",
      "expiry=0000-01-01", "filter=expiry%3E0000-01-01", "underlying=A%00", "filter=kind%3D'%00'",
      "limit=0", "limit=1001", "after=nowhere", "=ZED", "status=&status=solved",
    ] {
      expect ann.get("/quotes?{query}").status() == 400
    }
  })
}

test "a slip in a search is refused by name, and doesn't return the whole book" {
  with_server(() => {
    ann = new_analyst("ann")
    _ = ann.post("/quotes", quote_json(underlying: "ZED"))
    _ = ann.post("/filters", `{"name":"Z","underlying":"ZED"}`)
    for (path, field) in [
      ("/quotes?kind=put", "kind"),
      ("/quotes.csv?underlier=ZED", "underlier"),
      ("/quotes?underlier=", "underlier"),
      ("/quotes.csv?limit=1", "limit"),
      ("/filters/1/quotes?status=rejected", "status"),
      ("/filters/1/quotes.csv?status=rejected", "status"),
    ] {
      refused = ann.get(path)
      expect refused.status() == 400 and refused.text_at("field") == field
    }

    for path in ["/quotes?underlying=ZED&status=&limit=5", "/filters/1/quotes?limit=1"] {
      expect ann.get(path).json_at("items.0") == without(ann.get("/quotes/1"), ["previous"])
    }
  })
}

// The parameters that a route takes, if it searches the book.
fn parameters_of(route: Str) -> List<Text>? {
  search: List<Text> = ["underlying", "expiry", "status", "filter", "sort"]
  paging: List<Text> = ["limit", "after"]
  match route {
    "/quotes" => search + paging
    "/quotes.csv" => search
    "/filters/:id/quotes" => paging
    "/filters/:id/quotes.csv" => List<Text>()
    else => none
  }
}

// A search is known by its reply, so one that's added later is found too.
fn search_routes(analyst: TestClient) -> List<Text> {
  served_routes().filter_map(((method, route)) => {
    if method != "GET" { return none }
    body = analyst.get(route.replace(":id", "1")).body
    if body.contains("ACME") and body.contains("BOLT") { route } else { none }
  })
}

type ShortText = Text where 1 <= it.size <= 40

test "every search takes its own parameters, and refuses any other by name" (drawn: ShortText) {
  set_time_limit(2m)
  with_server(() => {
    ann = new_analyst("ann")
    fill_book(ann)
    _ = ann.post("/filters", `{"name":"All"}`)
    routes = search_routes(ann)
    expect routes.size == 4

    names = [copy drawn, "id", "Sort", "sort ", "sort[]"] + (parameters_of("/quotes") else [])
    for route in routes {
      path = route.replace(":id", "1")
      taken = parameters_of(route) else panic("a new search needs its parameters listed")
      left_out = taken.map(name => "{name}=&").join("")
      expect ann.get("{path}?{left_out}").body == ann.get(path).body

      for name in names.filter(name => not taken.has(name)) {
        sent = name.percent_encode()
        for query in ["{sent}=1", "{sent}=", sent, "{left_out}{sent}=1"] {
          refused = ann.get("{path}?{query}")
          expect refused.status() == 400 and refused.text_at("field") == name
        }
      }
    }
  })
}

// Gives a filter to each route that takes one.
fn send_filter(analyst: TestClient, filter: Str) -> List<Reply> {
  saved = json.object().put("name", "{Random.below(1 << 60)}").put("filter", filter)
  [
    analyst.get("/quotes?filter={filter.percent_encode()}"),
    analyst.get("/quotes.csv?filter={filter.percent_encode()}"),
    analyst.post("/filters", saved.finish()),
  ]
}

fn expect_names(refused: Reply, word: Str) {
  expect refused.status() == 400 and refused.text_at("error").contains("\"{word}\"")
}

test "a misspelled word in a filter is refused by name, and doesn't look like an answer" {
  with_server(() => {
    ann = new_analyst("ann")
    add_each_outcome(ann)
    for (filter, word) in [
      (`status = "Rejected"`, "Rejected"),
      (`kind != "Put"`, "Put"),
      (`"Put" = kind`, "Put"),
      (`status in ("solved", "stale")`, "stale"),
      (`price > 0 and not (reason = "below_intrinsic")`, "below_intrinsic"),
    ] {
      for refused in send_filter(ann, filter) { expect_names(refused, word) }
    }

    expect listed_ids(ann, "/filters") == []
    for (filter, ids) in [
      (`kind = "put"`, List<Int>()),
      (`reason = "iteration_limit"`, [6]),
      (`reason = null`, [1]),
      (`reason like "below%"`, [2]),
      (`underlying = "Put"`, []),
    ] {
      expect send_filter(ann, filter).map(reply => reply.status()) == [200, 200, 201]
      expect matching(ann, filter) == ids
    }
  })
}

test "a filter with several misspelled words is told of the first" {
  with_server(() => {
    filter = `kind = "Put" or status = "Rejected"`
    refused = new_analyst("ann").get("/quotes?filter={filter.percent_encode()}")
    expect_names(refused, "Put")
    expect refused.text_at("field") == "filter" and not refused.contains("Rejected")
  })
}

test "a filter that was saved with a misspelled word is listed and can be deleted, but doesn't run" {
  with_server(() => {
    ann = new_analyst("ann")
    _ = ann.post("/filters", `{"name":"Rejects"}`)
    filter = `status = "Rejected"`
    write_as_old_release("update saved_filter set filter = {filter}")

    expect ann.get("/filters").text_at("items.0.filter") == filter
    for path in ["/filters/1/quotes", "/filters/1/quotes.csv"] {
      expect_names(ann.get(path), "Rejected")
      expect ann.get(path).body == send_filter(ann, filter)[0].body
    }

    expect ann.delete("/filters/1").status() == 204
  })
}

table Form    | pattern: Str                      | asks_if_it_is: Bool {
  equal       | "FIELD = WORD"                    | true
  unequal     | "FIELD != WORD"                   | true
  flipped     | "WORD = FIELD"                    | true
  flipped_not | "WORD != FIELD"                   | true
  backticked  | "`FIELD` = WORD"                  | true
  first_of    | "FIELD in (WORD, REAL)"           | true
  last_of     | "FIELD not in (REAL, REAL, WORD)" | true
  less        | "FIELD < WORD"                    | false
  at_least    | "FIELD >= WORD"                   | false
  like        | "FIELD like WORD"                 | false
  contains    | "FIELD not contains WORD"         | false
  starts_with | "WORD starts_with FIELD"          | false
}

table Around | pattern: Str {
  negated    | "not (PART)"
  first      | "(PART) and price > 0"
  last       | "price > 0 or (PART)"
  unreached  | "false and (PART)"
}

type Spelling = right | capitals | cut_short | padded | empty
type Surroundings = List<Around> where it.size <= 6

fn Spelling.of(self, word: Str) -> Text {
  match self {
    :right => word
    :capitals => word.upper_ascii()
    :cut_short => word.first_bytes(word.size - 1)
    :padded => "{word} "
    :empty => ""
  }
}

// The words are those that the book shows, once it has each kind and each outcome. Every field is
// tried with its own and with the others'.
test "a filter is refused just when it asks if kind, status or reason is a word that it never is" (
  form: Form,
  spelling: Spelling,
  surroundings: Surroundings,
) {
  set_time_limit(2m)
  with_server(() => {
    ann = new_analyst("ann")
    fill_varied_book(ann)
    page = json.parse(ann.get("/quotes").body)
    words_in = Map.of(["kind", "status", "reason", "underlying"], field => {
      shown = List.filled_by(9, i => page.at("items").item(i).at(field).as_text())
      (field, Set.of(shown.filter_map(word => word)).keys())
    })

    for field, real_words in words_in {
      for word in words_in.values().flat_map(words => words.map(word => spelling.of(word))) {
        var filter = form.pattern.replace("FIELD", field).replace("REAL", json.quote(real_words[0]))
        for around in surroundings { filter = around.pattern.replace("PART", filter) }
        replies = send_filter(ann, filter.replace("WORD", json.quote(word)))
        if form.asks_if_it_is and field != "underlying" and not real_words.has(word) {
          for refused in replies { expect_names(refused, word) }
        } else {
          expect replies.map(reply => reply.status()) == [200, 200, 201]
        }
      }
    }
  })
}
