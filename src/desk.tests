// Helpers for the tests that run the real server beside an empty database.
import json
import server/db { Schema }
import server/scenarios { Reply, TestClient, anonymous, as_user }
import server/test_db
import ./database
import ./main

pub fn with_server(scene: fn()) {
  settings = ["ADMIN_NAME=admin", "ADMIN_PASSWORD={password_of("admin")}"]
  test_db.run(main.main, database.Migrations.steps, settings: settings, scene)
}

pub fn password_of(name: Str) -> Text { "{name} marks the book" }

pub fn credentials(name: Str) -> Text {
  json.object().put("name", name).put("password", password_of(name)).finish()
}

pub fn signed_in(name: Str) -> TestClient {
  as_user(name).with_login(anonymous().post("/login", credentials(name)))
}

pub fn new_analyst(name: Str) -> TestClient {
  expect signed_in("admin").post("/analysts", credentials(name)).status() == 201
  signed_in(name)
}

// A quote's JSON: a call struck at 100 with a spot of 100 and a rate of 5%. With a year to run, its
// bounds are 4.877 and 100, and 10.450583572185565 is its price at a volatility of 20%.
pub fn call_at(price: F64, underlying: Str = "ACME", expiry: Str = "2028-02-29") -> Text {
  json.object()
    .put("underlying", underlying)
    .put("kind", "call")
    .put("strike", 100)
    .put("expiry", expiry)
    .put("quoted_on", "2027-03-01")
    .put("spot", 100)
    .put("rate", 0.05)
    .put("price", price)
    .finish()
}

pub fn float_at(reply: Reply, path: Str) -> F64 {
  reply.json_at(path).to_float() else panic("it's a number")
}

pub fn batch_of(quotes: [Text]) -> Text { `{"quotes":[` + quotes.join(",") + "]}" }

// Returns a script that has a new key of `analyst`'s, and that key's id.
pub fn new_script(analyst: TestClient) -> (TestClient, Text) {
  request =
    json.object().put("label", "{analyst.name}'s pricer").put("password", password_of(analyst.name))
  made = analyst.post("/keys", request.finish())
  script =
    as_user("{analyst.name}'s script").with_header("authorization", "Bearer {made.text_at("key")}")
  (script, made.text_at("id"))
}
