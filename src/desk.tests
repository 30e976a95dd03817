// Helpers for the tests that run the real server beside an empty database.
import json
import sql
import server/db { Schema }
import server/scenarios { Reply, TestClient, anonymous, as_user, start }
import server/test_db
import ./database
import ./main

pub fn with_server(scene: fn()) {
  test_db.run(main.main, database.Migrations.steps, settings: admin_settings("admin"), scene)
}

// Leaves rows as an earlier release did, and this one wouldn't.
pub fn write_as_old_release(statement: sql.Statement) {
  with db.Pool = db.new_pool(), db.Db = test_db.of_scene() {
    db.transaction(tx => tx.execute(statement))
  }
}

pub fn restart_with_admin(name: Str) { start(admin_settings(name)) }

fn admin_settings(name: Str) -> List<Text> {
  ["ADMIN_NAME={name}", "ADMIN_PASSWORD={password_of(name)}"]
}

pub fn password_of(name: Str) -> Text { "{name} marks the book" }

pub fn credentials(name: Str) -> Text {
  json.object().put("name", name).put("password", password_of(name)).finish()
}

pub fn signed_in(name: Str) -> TestClient {
  as_user(name).with_login(anonymous().post("/login", credentials(name)))
}

pub fn new_analyst(name: Str) -> TestClient {
  expect signed_in("admin").post("/analysts", credentials(name)).status() == 201
  signed_in(name)
}

// A quote's JSON: a call struck at 100 with a spot of 100 and a rate of 5%. With a year to run, its
// bounds are 4.877 and 100, and 10.450583572185565 is its price at a volatility of 20%.
pub fn call_at(price: F64, underlying: Str = "ACME", expiry: Str = "2028-02-29") -> Text {
  json.object()
    .put("underlying", underlying)
    .put("kind", "call")
    .put("strike", 100)
    .put("expiry", expiry)
    .put("quoted_on", "2027-03-01")
    .put("spot", 100)
    .put("rate", 0.05)
    .put("price", price)
    .finish()
}

pub fn float_at(reply: Reply, path: Str) -> F64 {
  reply.json_at(path).to_float() else panic("it's a number")
}

pub fn batch_of(quotes: [Text]) -> Text { `{"quotes":[` + quotes.join(",") + "]}" }

// Returns a script that has a new key of `analyst`'s, and that key's id.
pub fn new_script(analyst: TestClient) -> (TestClient, Text) {
  request =
    json.object().put("label", "{analyst.name}'s pricer").put("password", password_of(analyst.name))
  made = analyst.post("/keys", request.finish())
  script =
    as_user("{analyst.name}'s script").with_header("authorization", "Bearer {made.text_at("key")}")
  (script, made.text_at("id"))
}

// Saves quotes 1 to 5. In order of volatility the solved ones are 4, 1 and 3.
pub fn fill_book(analyst: TestClient) {
  batch = batch_of([
    call_at(10.0),
    call_at(101.0),
    call_at(10.0, expiry: "2027-06-18"),
    call_at(8.0, underlying: "BOLT"),
    call_at(0.1, underlying: "BOLT", expiry: "2027-06-18"),
  ])

  expect analyst.post("/quotes/bulk", batch).status() == 201
}

// Saves quotes 1 to 6: solved, too cheap, too dear, expired, out of range and unconverged.
pub fn add_each_outcome(analyst: TestClient) {
  batch = batch_of([
    call_at(10.0),
    call_at(1.0),
    call_at(101.0),
    call_at(10.0, expiry: "2027-03-01"),
    call_at(10.0).replace("0.05", "-1e308"),
    call_at(1e-20).replace("0.05", "0"),
  ])

  expect analyst.post("/quotes/bulk", batch).status() == 201
}

// Follows a list's pages to the end.
pub fn listed_ids(client: TestClient, path: Str, query: Str = "", limit: Int = 2) -> List<Int> {
  var ids = List<Int>(), after = ""
  loop {
    page = client.get("{path}?limit={limit}&after={after}&{query}")
    for i in 0..page.int_at("items.size") { ids.push(page.int_at("items.{i}.id")) }
    after = json.parse(page.body).at("next").opt_text() else return ids
  }
}
