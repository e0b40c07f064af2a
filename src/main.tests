// These tests run the real server on a simulated network, disk and clock.
import server/scenarios { TestClient, anonymous, as_user, kill, start }

const admin_token = "an-admin-token-for-tests"

fn with_server(scene: fn()) {
  scenarios.run(main, settings: ["ADMIN_TOKENS=root:{admin_token}"], scene)
}

fn admin() -> TestClient {
  as_user("root").with_header("authorization", "Bearer {admin_token}")
}

fn holder(name: Str, role: Str) -> TestClient {
  reply = admin()
    .post("/keys", `{"name":"NAME","role":"ROLE"}`.replace("NAME", name).replace("ROLE", role))
  as_user(name).with_login(reply, "key")
}

test "only an admin issues keys, and a key outlasts a crash" with scenarios {
  with_server(() => {
    clerk = holder("CHEN", "clerk")
    kill()
    start([])

    body = `{"name":"CHEN","role":"controller"}`
    expect anonymous().post("/keys", body).status() == 401
    expect clerk.post("/keys", body).status() == 403
    expect admin().post("/keys", body).status() == 409
    expect admin().post("/keys", `{"name":"a/b","role":"clerk"}`).status() == 400
  })
}

test "a revoked key stops working, even once its name has a new one" with scenarios {
  with_server(() => {
    first = holder("CHEN", "clerk")
    expect admin().get("/keys").json_at("items") == `[{"name":"CHEN","role":"clerk"}]`
    expect admin().delete("/keys/CHEN").status() == 204
    expect admin().delete("/keys/CHEN").status() == 404

    second = holder("CHEN", "analyst")
    expect first.get("/keys").status() == 401
    expect second.get("/keys").status() == 403
  })
}
