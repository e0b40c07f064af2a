// Tests of the server as a whole: races, faults, every role on every route, and generated requests.
import tasks
import server/access_test { Customer }
import server/request_search
import server/scenarios { Reply, TestClient }
import ./scene { admin, burn, departure, freight, holder, post, purchase, with_line, with_server }

test "a close that races with late charges loses none, and happens once" with scenarios {
  with_line(line => {
    _ = post(line.merlion, departure("V1", "2026-01-22", "2026-02-11"))
    replies = simulate(only: [], () => tasks.map_index(5, i => match i {
      0 | 1 => line.controller.post("/months/2026-01/close", "")
      2 | 3 => line.clerk.post("/facts", freight("V1", "F1", 100))
      else => line.clerk.post("/facts", freight("V1", "F2", 50))
    }))

    expect replies.map(reply => reply.status()).sorted() == [200, 201, 201, 409, 409]
    february = line.analyst.get("/months/2026-02")
    expect february.json_at("fleet.own.revenue") == "75.00"
    expect line.analyst.get("/voyages/V1").json_at("to_date.revenue") == "150.00"
  })
}

fn keyed_post(client: TestClient, path: Str, body: Str) -> Reply {
  client.with_header("idempotency-key", "one").post(path, body)
}

// This runs many times, with a crash, a power loss or a bad disk at each write in turn.
test "whatever fails, what was acknowledged is kept and a retry counts nothing twice"
    with scenarios {
  set_time_limit(5m)
  with_line(line => {
    _ = post(line.merlion, departure("V1", "2026-01-22", "2026-02-11"))
    writes = [
      (line.clerk, "/facts", freight("V1", "F1", 100)),
      (line.controller, "/months/2026-01/close", ""),
      (line.merlion, "/facts", burn("V1", "2026-01-25", 1)),
    ]

    replies =
      simulate(() => tasks.map_index(3, i => keyed_post(writes[i].0, writes[i].1, writes[i].2)))
    facts = line.analyst.get("/voyages/V1/facts")
    for reply in replies {
      if reply.end is :status(201) { expect facts.contains(reply.text_at("id")) }
      if reply.end is :status(200) {
        expect line.analyst.get("/books").text_at("open_month") == "2026-02"
      }
    }

    expect writes.map(((client, path, body)) => keyed_post(client, path, body).status())
      == [201, 200, 201]
    to_date = line.analyst.get("/voyages/V1").json_at("to_date")
    expect to_date.starts_with(`{"revenue":100.00,"fuel_cost":700.00,`)
  })
}

// The next two tests need a set of people and ships for each name that they make up, so they can't
// use `with_line`. Their books begin late, so that a few closes reach the current month.
fn with_open_books(run: fn()) {
  with_server(() => {
    expect holder("OPENER", "controller").post("/books", `{"first_month":"2026-11"}`).status()
      == 201
    run()
  })
}

// Everyone works for one company, so the two "customers" here only have different names. This sends
// a working request to each route that the next two tests can't make one up for.
fn set_up_people(name: Str) -> Customer {
  code = name.upper_ascii()
  (clerk, controller) = (holder("{code}-CLERK", "clerk"), holder("{code}-BOSS", "controller"))
  analyst = holder("{code}-ANALYST", "analyst")
  _ = clerk.post("/ships", `{"ship":"S-X","fallback_price":700}`.replace("X", code))
  _ = clerk.post("/voyages", `{"voyage":"V-X","ship":"S-X","route":"R-X"}`.replace("X", code))
  (ship, voyage) = (scene.ship_holder("{code}-SHIP", "S-{code}"), "V-{code}")

  _ = post(ship, departure(voyage, "2026-11-22", "2027-02-11"))
  _ = post(clerk, purchase("S-{code}", "B1", "2026-11-20", 2, 1000))
  _ = post(ship, scene.estimate(voyage, "2026-12-05", "2027-02-01"))
  charge = post(clerk, freight(voyage, "F1", 100))
  _ = post(clerk, scene.accrual(voyage, "SUEZ", "2026-11-28", 300))
  month = controller.get("/books").text_at("open_month")
  _ = controller.post("/months/{month}/close", "")
  _ = scene.change_route(clerk, voyage, "CAPE-{code}")
  _ = scene.replace(clerk, charge, freight(voyage, "F1", 120))
  _ = post(clerk, scene.expense(voyage, "SUEZ", "DA-1", "2027-01-05", 200))
  _ = scene.withdraw(ship, post(ship, burn(voyage, "2026-11-24", 1)))
  _ = post(ship, burn(voyage, "2026-11-25", 3))

  // A voyage arrives only once. So the first one is left with no arrival, for the tests to post,
  // and a second has one for them to replace.
  _ = scene.withdraw(ship, post(ship, scene.arrival(voyage, "2027-01-25")))
  _ = clerk.post("/voyages", `{"voyage":"W-X","ship":"S-X","route":"R-X"}`.replace("X", code))
  _ = post(ship, scene.arrival("W-{code}", "2027-02-20"))

  _ = analyst.get("/routes?from=2026-11&to=2027-03")
  _ = analyst.get("/months/{month}")
  _ = analyst.get("/months/2026-12/corrections")

  Customer {
    people: [controller, clerk, analyst, ship],
    staff: [admin()],
    staff_only: ["/keys/*"],
    refused: [
      (controller, "POST /* except /books /months/*"),
      (clerk, "POST /months/*"),
      (analyst, "POST DELETE /*"),
      (ship, "/* except /facts/* /ships/:ship/facts /voyages/:voyage/facts /healthz"),
    ],
  }
}

test "each role is refused by the routes that aren't for it" with scenarios {
  set_time_limit(5m)

  // The books only open once, so book_routes.tests tries who may do that.
  access_test.run(with_open_books, set_up_people, [:shared("/*"), :untested("POST /books")])
}

// This sends generated requests, and fails if one breaks a rule in rules/, causes a panic or
// gets a 500.
test "no sequence of requests breaks a rule" (seed: request_search.Seed) with scenarios {
  set_time_limit(5m)
  request_search.run(with_open_books, seed, set_up_people)
}
