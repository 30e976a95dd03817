import server/scenarios { anonymous }
import ./desk { disable, new_analyst, new_script, password_of, signed_in, submit, with_server }

with scenarios

test "a key submits quotes in bulk, and does nothing else" {
  with_server(() => {
    (script, id) = new_script(signed_in("admin"))
    expect submit(script) == 201
    expect submit(anonymous().with_header("authorization", "Bearer key_made_up")) == 401
    for path in ["/quotes/1", "/keys", "/analysts"] { expect script.get(path).status() == 401 }
    for path in ["/quotes/1", "/keys/{id}"] { expect script.delete(path).status() == 401 }
    expect script.patch("/quotes/1", `{"price":9}`).status() == 401
  })
}

test "making a key takes the password, and only its maker sees or revokes it" {
  with_server(() => {
    (ann, bo) = (new_analyst("ann"), new_analyst("bo"))
    expect ann.post("/keys", `{"label":"pricer","password":"a wrong guess"}`).status() == 403
    (script, id) = new_script(ann)
    expect ann.get("/keys").int_at("items.size") == 1 and not ann.get("/keys").contains("key_")
    expect bo.get("/keys").int_at("items.size") == 0
    expect bo.delete("/keys/{id}").status() == 404 and submit(script) == 201
    expect ann.delete("/keys/{id}").status() == 204 and submit(script) == 401
  })
}

test "a key outlasts a logout, but not a new password or its maker's leaving" {
  with_server(() => {
    (ann, bo, admin) = (new_analyst("ann"), new_analyst("bo"), signed_in("admin"))
    (anns_script, bos_script) = (new_script(ann).0, new_script(bo).0)
    expect ann.post("/logout", "").status() == 204 and submit(anns_script) == 201

    expect disable(admin, "ann") == 204
    expect submit(anns_script) == 401

    change = json.object().put("password", password_of("bo")).put("new_password", "only bo knows")
    expect bo.post("/password", change.finish()).status() == 200 and submit(bos_script) == 401
  })
}
