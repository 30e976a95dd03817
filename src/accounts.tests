import server/scenarios { anonymous, as_user }
import ./desk { call_at, credentials, signed_in, new_analyst, password_of, with_server }

with scenarios

test "only an admin adds analysts" {
  with_server(() => {
    ann = new_analyst("ann")
    expect anonymous().post("/analysts", credentials("bo")).status() == 401
    expect ann.post("/analysts", credentials("bo")).status() == 403
    expect ann.get("/analysts").status() == 403
    expect signed_in("admin").post("/analysts", credentials("ann")).status() == 409
    expect signed_in("admin").get("/analysts").int_at("items.size") == 2
  })
}

test "a session needs the password, and ends at logout" {
  with_server(() => {
    ann = new_analyst("ann")
    expect anonymous().post("/login", `{"name":"ann","password":"a wrong guess"}`).status() == 401
    expect ann.post("/quotes", call_at(10.0)).status() == 201
    expect ann.post("/logout", "").status() == 204
    expect ann.get("/quotes/1").status() == 401
  })
}

test "a new password ends the old one and its sessions" {
  with_server(() => {
    ann = new_analyst("ann")
    change = json.object().put("password", password_of("ann")).put("new_password", "only ann knows")
    renewed = as_user("ann").with_login(ann.post("/password", change.finish()))
    expect renewed.post("/quotes", call_at(10.0)).status() == 201
    expect ann.get("/quotes/1").status() == 401
    expect anonymous().post("/login", credentials("ann")).status() == 401
  })
}

test "a disabled analyst is shut out, and their quotes stay in the book" {
  with_server(() => {
    (ann, admin) = (new_analyst("ann"), signed_in("admin"))
    _ = ann.post("/quotes", call_at(10.0))
    id = admin.get("/analysts").text_at("items.1.id")
    expect ann.post("/analysts/{id}/disable", "").status() == 403
    expect admin.post("/analysts/{id}/disable", "").status() == 204
    expect ann.get("/quotes/1").status() == 401
    expect anonymous().post("/login", credentials("ann")).status() == 403
    expect admin.get("/quotes/1").status() == 200

    expect admin.post("/analysts/{id}/enable", "").status() == 204
    expect signed_in("ann").get("/quotes/1").status() == 200
  })
}
