import server/scenarios {
  TestClient, anonymous, as_user, checkpoint, count_writes_containing, day, move_clock, wait,
}
import ./bodies { batch_of, quote_json }
import ./desk {
  account_id, credentials, disable, enable, new_analyst, new_script, password_of,
  restart_with_admin, signed_in, submit, with_server,
}
import ./releases { write_as_old_release }

with scenarios

test "only an admin adds analysts" {
  with_server(() => {
    ann = new_analyst("ann")
    expect anonymous().post("/analysts", credentials("bo")).status() == 401
    expect ann.post("/analysts", credentials("bo")).status() == 403
    expect ann.get("/analysts").status() == 403
    expect signed_in("admin").post("/analysts", credentials("ann")).status() == 409
    expect signed_in("admin").get("/analysts").int_at("items.size") == 2
  })
}

test "a session needs the password, and ends at logout" {
  with_server(() => {
    ann = new_analyst("ann")
    expect anonymous().post("/login", `{"name":"ann","password":"a wrong guess"}`).status() == 401
    expect ann.post("/quotes", quote_json(price: 10.0)).status() == 201
    expect ann.post("/logout", "").status() == 204
    expect ann.get("/quotes/1").status() == 401
  })
}

test "a new password ends the old one and its sessions" {
  with_server(() => {
    ann = new_analyst("ann")
    change = json.object().put("password", password_of("ann")).put("new_password", "only ann knows")
    renewed = as_user("ann").with_login(ann.post("/password", change.finish()))
    expect renewed.post("/quotes", quote_json(price: 10.0)).status() == 201
    expect ann.get("/quotes/1").status() == 401
    expect anonymous().post("/login", credentials("ann")).status() == 401
  })
}

test "a disabled analyst is shut out, and their quotes stay in the book" {
  with_server(() => {
    (ann, admin) = (new_analyst("ann"), signed_in("admin"))
    _ = ann.post("/quotes", quote_json(price: 10.0))
    expect ann.post("/analysts/{account_id(admin, "ann")}/disable", "").status() == 403
    expect disable(admin, "ann") == 204
    expect ann.get("/quotes/1").status() == 401
    expect anonymous().post("/login", credentials("ann")).status() == 403
    expect admin.get("/quotes/1").status() == 200

    expect enable(admin, "ann") == 204
    expect signed_in("ann").get("/quotes/1").status() == 200
  })
}

fn is_shut_out(name: Str) -> Bool {
  reply = anonymous().post("/login", credentials(name))
  reply.status() == 403 and reply.text_at("code") == "shut_out"
}

test "a new admin shuts out the one who left, and a restart doesn't undo that" {
  with_server(() => {
    admin = signed_in("admin")
    (script, _) = new_script(admin)
    saved = admin.post("/quotes", quote_json(price: 10.4506))

    restart_with_admin("second")
    second = signed_in("second")
    expect disable(admin, "second") == 403
    expect disable(second, "admin") == 204
    expect admin.get("/quotes").status() == 401 and submit(script) == 401
    expect is_shut_out("admin")
    expect second.get("/quotes/1").body == saved.body
    expect disable(second, "second") == 403

    restart_with_admin("admin")
    expect is_shut_out("admin")
    expect enable(second, "admin") == 204
    expect disable(signed_in("admin"), "second") == 403
    expect admin.get("/quotes").status() == 401 and submit(script) == 401

    restart_with_admin("third")
    third = signed_in("third")
    expect disable(third, "admin") == 204 and disable(third, "second") == 204
  })
}

fn start_warns(name: Str) -> Bool {
  since = checkpoint()
  restart_with_admin(name)
  since.was_logged("no working admin has the admin's name")
}

test "a start warns about the admin's name only if no working admin has it" {
  with_server(() => {
    _ = new_analyst("ann")
    for name in ["admin", "admin", "second", "second", "admin"] { expect not start_warns(name) }
    expect disable(signed_in("second"), "admin") == 204
    expect start_warns("admin")
    expect not start_warns("second")
    expect enable(signed_in("second"), "admin") == 204
    expect not start_warns("admin")
  })
}

// "ann" is an analyst, "admin" and "elder" may be admins already, and the rest are new.
type Name = ann | admin | elder | second | third | fourth
type Starts = List<Name> where it.size <= 5

// The admins of an old database are all in its first `generation`, and an analyst is in none.
data Person { name: Text, generation: Int? }

// Has `admin` disable and then enable a person who has a session and a key.
fn expect_shut_out_and_let_back(admin: TestClient, name: Str) {
  session = signed_in(name)
  (script, _) = new_script(session)
  expect disable(admin, name) == 204
  expect is_shut_out(name) and session.get("/quotes").status() == 401 and submit(script) == 401

  restart_with_admin(name)
  expect is_shut_out(name)
  expect enable(admin, name) == 204
  expect signed_in(name).get("/quotes").status() == 200
  expect session.get("/quotes").status() == 401 and submit(script) == 401
}

fn expect_seniority_after(starts: [Name], take first_admins: List<Text>) {
  var people = first_admins.map(name => Person { name, generation: 0 })
  _ = new_analyst("ann")
  people.push(Person { name: "ann", generation: none })
  for i, started in starts {
    restart_with_admin(started.name)
    if people.any(person => person.name == started.name) { continue }
    people.push(Person { name: started.name, generation: i + 1 })
  }

  for actor in people {
    client = signed_in(actor.name)
    own = actor.generation else {
      expect client.get("/analysts").status() == 403
      continue
    }

    listed = client.get("/analysts")
    for place, other in people {
      expect listed.text_at("items.{place}.name") == other.name
      if other.generation is some(theirs) and theirs >= own {
        expect disable(client, other.name) == 403 and enable(client, other.name) == 403
      } else {
        expect_shut_out_and_let_back(client, other.name)
      }
    }
  }
}

test "after any starts, an admin can shut out just the analysts and the earlier admins" (
  starts: Starts,
  is_old_database: Bool,
) {
  set_time_limit(5m)
  with_server(() => {
    if not is_old_database { return expect_seniority_after(starts, ["admin"]) }
    restart_with_admin("elder")
    write_as_old_release("update st_member set role = 1")
    expect_seniority_after(starts, ["admin", "elder"])
  })
}

test "a session ends after 30 days, even if it's in use" {
  with_server(() => {
    ann = new_analyst("ann")
    move_clock(day * 30 - 1h)
    expect ann.get("/quotes").status() == 200
    move_clock(2h)
    expect ann.get("/quotes").status() == 401
  })
}

test "no password, session or key reaches the log or the database" {
  with_server(() => {
    since = checkpoint()
    ann = new_analyst("ann")
    session = anonymous().post("/login", credentials("ann")).text_at("token")
    request = json.object().put("label", "morning run").put("password", password_of("ann")).finish()
    key = ann.with_header("idempotency-key", "once").post("/keys", request).text_at("key")
    for token in [session, key] {
      client = anonymous().with_header("authorization", "Bearer {token}")
      expect client.post("/quotes/bulk", batch_of([quote_json(price: 10.0)])).status() == 201
      expect client.get("/analysts").status() >= 400
    }

    expect anonymous().post("/login", `{"name":"ann","password":"a wrong guess"}`).status() == 401
    wait(10s)

    expect since.places_reached("morning run") == [:peer("sql")]  // So a text would be seen.
    for secret in [password_of("admin"), password_of("ann"), "a wrong guess", session, key] {
      expect since.places_reached(secret) == [] and count_writes_containing(secret) == 0
    }
  })
}
