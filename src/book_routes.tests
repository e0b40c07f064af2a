import json
import tasks
import server/scenarios { wait }
import ./scene { holder, with_line, with_server }

with scenarios

test "a controller opens the books once, in a month that has begun" {
  with_server(() => {
    scene.set_clock_to_march_2026()
    controller = holder("CORA", "controller")
    expect controller.get("/books").text_at("error") == "books_not_open"
    expect holder("CHEN", "clerk").post("/books", `{"first_month":"2026-03"}`).status() == 403
    expect controller.post("/books", `{"first_month":"2026-04"}`).status() == 422
    expect controller.post("/books", `{"first_month":"1999-12"}`).status() == 422
    expect controller.post("/books", `{"first_month":"2026-03"}`).status() == 201
    expect controller.post("/books", `{"first_month":"2026-02"}`).status() == 409
    expect controller.get("/books").text_at("open_month") == "2026-03"
  })
}

test "a controller closes months in order, once each, after midnight in Singapore" {
  with_line(line => {
    scene.set_clock_to_march_2026()
    for client in [line.clerk, line.analyst, line.merlion, scene.admin()] {
      expect client.post("/months/2026-01/close", "").status() == 403
    }

    expect line.controller.post("/months/2026-02/close", "").text_at("error") == "out_of_order"
    line.close("2026-01")
    expect line.controller.post("/months/2026-01/close", "").text_at("error") == "already_closed"
    line.close("2026-02")

    wait(24h * 30 + 6h + 58m)
    expect line.controller.post("/months/2026-03/close", "").text_at("error") == "not_ended"
    wait(3m)
    line.close("2026-03")
    expect line.analyst.get("/books").text_at("open_month") == "2026-04"
  })
}

test "a close takes an empty object or no body, and any other closes nothing" {
  with_line(line => {
    for body in [
      `{"dry_run":true}`,
      `{"month":"2026-02"}`,
      "[",
      "[]",
      "dry_run=true",
      "null",
      " ",
    ] {
      expect line.controller.post("/months/2026-01/close", body).status() == 400
      for client in [line.clerk, line.analyst, line.merlion, scene.admin()] {
        expect client.post("/months/2026-01/close", body).status() == 403
      }
    }

    expect line.analyst.get("/books").text_at("open_month") == "2026-01"
    expect line.controller.post("/months/2026-01/close", `{}`).text_at("open_month") == "2026-02"
    expect line.controller.post("/months/2026-02/close", "").text_at("open_month") == "2026-03"

    // The body is judged before the month's turn is.
    expect line.controller.post("/months/2026-01/close", "[").status() == 400
  })
}

test "a close refuses a body that's too large from anyone, and ignores a query string" {
  with_line(line => {
    too_large = `{` + " ".repeat(70_000) + `}`
    for client in [line.controller, line.clerk] {
      expect client.post("/months/2026-01/close", too_large).status() == 413
    }

    expect line.analyst.get("/books").text_at("open_month") == "2026-01"
    expect line.controller.post("/months/2026-01/close?dry_run=true", ` { } `).status() == 200
    expect line.analyst.get("/books").text_at("open_month") == "2026-02"
  })
}

test "when everyone opens the books at once, just one controller does" {
  with_server(() => {
    clerk = holder("CHEN", "clerk")
    expect clerk.post("/ships", `{"ship":"S","fallback_price":700}`).status() == 201
    clients = [
      holder("CORA", "controller"),
      holder("CARL", "controller"),
      clerk,
      holder("ANA", "analyst"),
      scene.ship_holder("S", "S"),
      scene.admin(),
    ]
    statuses = simulate(only: [], () => tasks.map_index(clients.size, at => {
      clients[at].post("/books", json.object().put("first_month", "2026-0{at + 1}").finish())
        .status()
    }))

    expect statuses[..2].sorted() == [201, 409] and statuses[2..] == [403, 403, 403, 403]
    expect clerk.get("/books").text_at("first_month")
      == if statuses[0] == 201 { "2026-01" } else { "2026-02" }
  })
}
