// Helpers for the tests that run the real server beside an empty database.
import json
import server/db { Schema }
import server/scenarios { Reply, TestClient, anonymous, as_user, start }
import server/test_db
import ./bodies { batch_of, portfolio_of, quote_json }
import ./database
import ./main

pub fn with_server(scene: fn()) {
  test_db.run(main.main, database.Migrations.steps, settings: admin_settings("admin"), scene)
}

pub fn restart_with_admin(name: Str) { start(admin_settings(name)) }

pub fn admin_settings(name: Str) -> List<Text> {
  ["ADMIN_NAME={name}", "ADMIN_PASSWORD={password_of(name)}"]
}

pub fn password_of(name: Str) -> Text { "{name} marks the book" }

pub fn credentials(name: Str) -> Text {
  json.object().put("name", name).put("password", password_of(name)).finish()
}

pub fn signed_in(name: Str) -> TestClient {
  as_user(name).with_login(anonymous().post("/login", credentials(name)))
}

pub fn new_analyst(name: Str) -> TestClient {
  expect signed_in("admin").post("/analysts", credentials(name)).status() == 201
  signed_in(name)
}

pub fn account_id(admin: TestClient, name: Str) -> Text {
  listed = admin.get("/analysts")
  for i in 0..listed.int_at("items.size") {
    if listed.text_at("items.{i}.name") == name { return listed.text_at("items.{i}.id") }
  }

  panic("somebody has that name")
}

// These two return the reply's status.
pub fn disable(admin: TestClient, name: Str) -> Int {
  admin.post("/analysts/{account_id(admin, name)}/disable", "").status()
}

pub fn enable(admin: TestClient, name: Str) -> Int {
  admin.post("/analysts/{account_id(admin, name)}/enable", "").status()
}

// Saves quotes 1 to 7, of which the first four are firm.
pub fn fill_marking_book(analyst: TestClient) {
  batch = batch_of([
    quote_json(price: 10.4506),
    quote_json(kind: :put, strike: 80.0, price: 2.5604),
    quote_json(expiry: "2027-05-13", price: 7.6001),
    quote_json(strike: 80.0, price: 25.4125),
    quote_json(strike: 200.0, price: 0.01),
    quote_json(price: 1.045),
    quote_json(strike: 200.0, price: 0.0),
  ])

  expect analyst.post("/quotes/bulk", batch).status() == 201
}

// A number to four places, or "null".
pub fn rounded_at(reply: Reply, path: Str, places: Int = 4) -> Text {
  reply.json_at(path).to_float().map(number => number.to_fixed(places)) else reply.json_at(path)
}

// Checks what `fill_marking_book` saved, by each way of reading it.
pub fn expect_marking_book(analyst: TestClient) {
  shown = List.filled_by(7, i => {
    quote = analyst.get("/quotes/{i + 1}")
    expect quote.json_at("tick") == "0.01"
    "{rounded_at(quote, "volatility")} {rounded_at(quote, "vega")} {quote.json_at("firm")}"
  })

  expect shown == [
    "0.2000 0.3752 true",
    "0.3000 0.2274 true",
    "0.4000 0.1765 true",
    "0.2500 0.1901 true",
    "0.2122 0.0055 false",
    "null null false",
    "0.0000 0.0000 false",
  ]

  expect listed_ids(analyst, "/quotes", "filter={"firm = true".percent_encode()}") == [1, 2, 3, 4]
  expect listed_ids(analyst, "/quotes", "sort=-vega") == [1, 2, 4, 3, 5, 7, 6]
  expect analyst.get("/quotes.csv").body
    .lines()[0]
    .replace("\"", "")
    .ends_with("iterations,tick,vega,firm")
}

// A reply's JSON, less some of its fields.
pub fn without(reply: Reply, names: [Str]) -> Text {
  var fields = json.decode<json.Tree>(reply.body)
  for name in names { expect fields.remove(name) is not none }
  fields.json()
}

pub fn float_at(reply: Reply, path: Str) -> F64 {
  reply.json_at(path).to_float() else panic("it's a number")
}

pub fn save_filter(analyst: TestClient, name: Str, filter: Str) -> Reply {
  analyst.post("/filters", json.object().put("name", name).put("filter", filter).finish())
}

pub fn request_marks(client: TestClient, positions: [Text], on: Str = "2027-03-01") -> Reply {
  client.post("/marks", portfolio_of(positions, on))
}

// Returns a script that has a new key of `analyst`'s, and that key's id.
pub fn new_script(analyst: TestClient) -> (TestClient, Text) {
  request =
    json.object().put("label", "{analyst.name}'s pricer").put("password", password_of(analyst.name))
  made = analyst.post("/keys", request.finish())
  script =
    as_user("{analyst.name}'s script").with_header("authorization", "Bearer {made.text_at("key")}")
  (script, made.text_at("id"))
}

// Sends a batch of one quote, and returns the reply's status.
pub fn submit(client: TestClient) -> Int {
  client.post("/quotes/bulk", batch_of([quote_json()])).status()
}

// Saves quotes 1 to 5. In order of volatility the solved ones are 4, 1 and 3.
pub fn fill_book(analyst: TestClient) {
  batch = batch_of([
    quote_json(price: 10.0),
    quote_json(price: 101.0),
    quote_json(expiry: "2027-06-18", price: 10.0),
    quote_json(underlying: "BOLT", price: 8.0),
    quote_json(underlying: "BOLT", expiry: "2027-06-18", price: 0.1),
  ])

  expect analyst.post("/quotes/bulk", batch).status() == 201
}

// Saves quotes 1 to 6: solved, too cheap, too dear, expired, out of range and unconverged.
pub fn add_each_outcome(analyst: TestClient) {
  batch = batch_of([
    quote_json(price: 10.0),
    quote_json(price: 1.0),
    quote_json(price: 101.0),
    quote_json(expiry: "2027-03-01", price: 10.0),
    quote_json(rate: -1e308, price: 10.0),
    quote_json(rate: 0.0, price: 1e-20),
  ])

  expect analyst.post("/quotes/bulk", batch).status() == 201
}

// Follows a list's pages to the end.
pub fn listed_ids(client: TestClient, path: Str, query: Str = "", limit: Int = 2) -> List<Int> {
  var ids = List<Int>(), after = ""
  loop {
    page = client.get("{path}?limit={limit}&after={after}&{query}")
    for i in 0..page.int_at("items.size") { ids.push(page.int_at("items.{i}.id")) }
    after = json.parse(page.body).at("next").opt_text() else return ids
  }
}
