import server/scenarios { anonymous, kill, start }
import ./scene { admin, holder, with_server }

with scenarios

test "only an admin issues keys, and a key outlasts a crash" {
  with_server(() => {
    clerk = holder("CHEN", "clerk")
    kill()
    start([])

    body = `{"name":"CHEN","role":"controller"}`
    expect anonymous().post("/keys", body).status() == 401
    expect clerk.post("/keys", body).status() == 403
    expect admin().post("/keys", body).status() == 409
    expect admin().post("/keys", `{"name":"a/b","role":"clerk"}`).status() == 400
  })
}

test "a revoked key stops working, even once its name has a new one" {
  with_server(() => {
    first = holder("CHEN", "clerk")
    expect admin().get("/keys").json_at("items") == `[{"name":"CHEN","role":"clerk"}]`
    expect admin().delete("/keys/CHEN").status() == 204
    expect admin().delete("/keys/CHEN").status() == 404

    second = holder("CHEN", "analyst")
    expect first.get("/keys").status() == 401
    expect second.get("/keys").status() == 403
  })
}

test "revoking a key ignores a body" {
  scene.with_line(line => {
    expect admin().call("DELETE", "/keys/ORCHID", `{"dry_run":true}`).status() == 204
    expect line.orchid.get("/ships/ORCHID/facts").status() == 401
  })
}

test "a ship's key names a registered ship, and no other key does" {
  with_server(() => {
    expect admin().post("/keys", `{"name":"A","role":"ship"}`).status() == 400
    expect admin().post("/keys", `{"name":"A","role":"clerk","ship":"B"}`).status() == 400
    expect admin().post("/keys", `{"name":"A","role":"ship","ship":"B"}`).status() == 422
  })
}
