import keys { FakeKeys }
import server/scenarios { anonymous }
import ./desk { admin, admin_token, call_at, with_server }

with scenarios

with Keys, KeyChecks =
  FakeKeys.with_keys([("DATABASE_URL", "".bytes), ("ADMIN_TOKEN", admin_token.bytes)])

test "a quote is saved as it was sent" {
  with_server(() => {
    expect anonymous().post("/quotes", call_at(10.5)).status() == 401
    saved = admin().post("/quotes", call_at(10.5))
    expect saved.status() == 201 and saved.int_at("id") == 1
    expect saved.json_at("price") == "10.5" and saved.json_at("dividend_yield") == "0"
  })
}

test "a malformed quote is refused, with the field at fault" {
  (field, good, bad) = each(
    ("strike", `"strike":100`, `"strike":0`),
    ("spot", `"spot":100`, `"spot":-1`),
    ("price", `10.5`, `1e999`),
    ("kind", `"call"`, `"straddle"`),
    ("expiry", `2028-02-29`, `2027-02-29`),
    ("underlying", `"ACME"`, `"ACME "`),
  )

  with_server(() => {
    refused = admin().post("/quotes", call_at(10.5).replace(good, bad))
    expect refused.status() == 400 and refused.text_at("field") == field
  })
}
