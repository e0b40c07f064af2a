import tasks
import server/scenarios { Reply, TestClient, wait }
import ./scene { admin, every_request, freight, with_line }

with scenarios

// The server signs a caller in by the headers, and runs the handler once it has the body. This
// revokes the caller's key between the two, and gives its name a new key with the role `role`.
fn across_new_key(client: TestClient, role: Str, call: fn(TestClient) -> Reply) -> Reply {
  (reply, _) = tasks.all(
    () => call(client.with_slow_body(2s)),
    () => {
      wait(1s)
      expect admin().delete("/keys/{client.name}").status() == 204
      _ = scene.holder(client.name, role)
    },
  )

  reply
}

test "a ship's revoked key doesn't read the figures as the next holder of its name" {
  with_line(line => {
    ship = line.merlion
    reply = across_new_key(ship, "analyst", slow => slow.call("GET", "/months/2026-01", `{}`))
    expect reply.status() == 401
  })
}

test "every route refuses a key that is revoked during the request, whoever gets its name" {
  role = each("clerk", "controller", "analyst")
  with_line(line => {
    fact = scene.post(line.clerk, freight("V1", "F1", 100))
    for number, (method, path, body) in every_request(fact) {
      client = scene.holder("KEY-{number}", "clerk")
      expect across_new_key(client, role, slow => slow.call(method, path, body)).status() == 401
    }
  })
}

test "a name's next key isn't sent the replies that were kept for the last one" {
  with_line(line => {
    charge = freight("V1", "F1", 100)
    _ = scene.post(line.clerk.with_header("idempotency-key", "one"), charge)
    expect admin().delete("/keys/CHEN").status() == 204

    ship = scene.ship_holder("CHEN", "MERLION").with_header("idempotency-key", "one")
    expect ship.post("/facts", charge).status() == 403
  })
}
