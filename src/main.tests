// These tests run the real server on a simulated network, disk and clock.
import server/scenarios { anonymous, kill, start }
import ./scene { admin, holder, with_server }

test "only an admin issues keys, and a key outlasts a crash" with scenarios {
  with_server(() => {
    clerk = holder("CHEN", "clerk")
    kill()
    start([])

    body = `{"name":"CHEN","role":"controller"}`
    expect anonymous().post("/keys", body).status() == 401
    expect clerk.post("/keys", body).status() == 403
    expect admin().post("/keys", body).status() == 409
    expect admin().post("/keys", `{"name":"a/b","role":"clerk"}`).status() == 400
  })
}

test "a revoked key stops working, even once its name has a new one" with scenarios {
  with_server(() => {
    first = holder("CHEN", "clerk")
    expect admin().get("/keys").json_at("items") == `[{"name":"CHEN","role":"clerk"}]`
    expect admin().delete("/keys/CHEN").status() == 204
    expect admin().delete("/keys/CHEN").status() == 404

    second = holder("CHEN", "analyst")
    expect first.get("/keys").status() == 401
    expect second.get("/keys").status() == 403
  })
}

test "a clerk registers each ship and each voyage once" with scenarios {
  with_server(() => {
    (clerk, analyst) = (holder("CHEN", "clerk"), holder("ANA", "analyst"))
    ship = `{"ship":"MERLION","fallback_price":700.00}`
    voyage = `{"voyage":"V1","ship":"MERLION","route":"SIN-RTM"}`
    expect clerk.post("/voyages", voyage).text_at("error") == "unknown_ship"
    expect clerk.post("/ships", ship.replace("700", "0")).status() == 400
    for (path, body) in [("/ships", ship), ("/voyages", voyage)] {
      expect analyst.post(path, body).status() == 403
      expect admin().post(path, body).status() == 403
      expect clerk.post(path, body).status() == 201
      expect clerk.post(path, body).status() == 409
    }

    expect analyst.get("/ships").json_at("items.0") == ship
  })
}

test "a ship's key names a registered ship, and no other key does" with scenarios {
  with_server(() => {
    expect admin().post("/keys", `{"name":"A","role":"ship"}`).status() == 400
    expect admin().post("/keys", `{"name":"A","role":"clerk","ship":"B"}`).status() == 400
    expect admin().post("/keys", `{"name":"A","role":"ship","ship":"B"}`).status() == 422
  })
}
