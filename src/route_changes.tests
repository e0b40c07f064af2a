import tasks
import server/scenarios { Reply, TestClient, anonymous, kill, start }
import ./scene {
  accrual, arrival, burn, change_route, departure, expense, freight, holder, items_of, post,
  voyages_found,
}
import ./state { Books }
import ./months

with scenarios

data Office { clerk: TestClient, controller: TestClient, analyst: TestClient, ship: TestClient }

// The ship A has V1 and V2 on the route SUEZ. The books aren't open yet.
fn register() -> Office {
  (clerk, controller) = (holder("CHEN", "clerk"), holder("CORA", "controller"))
  expect clerk.post("/ships", `{"ship":"A","fallback_price":700}`).status() == 201
  for voyage in ["V1", "V2"] {
    body = `{"voyage":"NAME","ship":"A","route":"SUEZ"}`.replace("NAME", voyage)
    expect clerk.post("/voyages", body).status() == 201
  }

  Office { clerk, controller, analyst: holder("ANA", "analyst"), ship: scene.ship_holder("A", "A") }
}

// The books begin in January 2026, which has half of V1's 1,000,000 and all of V2's 200,000.
fn Office.sail(self) {
  expect @controller.post("/books", `{"first_month":"2026-01"}`).status() == 201
  _ = post(@ship, departure("V1", "2026-01-22", "2026-02-11"))
  _ = post(@clerk, freight("V1", "F1", 1_000_000))
  _ = post(@ship, departure("V2", "2026-01-02", "2026-01-12"))
  _ = post(@ship, arrival("V2", "2026-01-12"))
  _ = post(@clerk, freight("V2", "F1", 200_000))
}

fn with_voyages(run: fn(Office)) {
  scene.with_server(() => {
    office = register()
    office.sail()
    run(office)
  })
}

fn Office.move(self, voyage: Str, route: Str) {
  expect change_route(@clerk, voyage, route).status() == 200
}

fn Office.close(self, month: Str) {
  expect @controller.post("/months/{month}/close", "").status() == 200
}

// Returns each route in a report, with one of its fields.
fn routes(report: Reply, field: Str = "total.revenue") -> List<Text> {
  items_of(report, "routes").map(it => it.text_at("route") + " " + it.json_at(field))
}

// Moves V1 to CAPE, in books that are as `sail` leaves them.
fn expect_move_to_cape(clerk: TestClient) {
  reply = change_route(clerk, "V1", "CAPE")
  expect reply.status() == 200 and reply.body == `{"voyage":"V1","ship":"A","route":"CAPE"}`
  expect clerk.get("/voyages/V1").text_at("route") == "CAPE"
  expect voyages_found(clerk, "route=CAPE") == ["V1"]
  expect voyages_found(clerk, "route=SUEZ") == ["V2"]

  january = clerk.get("/months/2026-01")
  expect items_of(january, "voyages").map(it => it.text_at("route")) == ["CAPE", "SUEZ"]
  expect routes(january) == ["CAPE 500000.00", "SUEZ 200000.00"]
  expect january.json_at("fleet.total.revenue") == "700000.00"
  expect routes(clerk.get("/routes?from=2026-01&to=2026-02"))
    == ["CAPE 1000000.00", "SUEZ 200000.00"]
}

test "a voyage shows, is found and counts under its new route" {
  with_voyages(office => expect_move_to_cape(office.clerk))
}

// The last server that couldn't change a route saved this, after the steps of `with_voyages`. It
// has that server's report of January too. Don't make it again.
const old_books = embed "../test/books_before_route_changes/"

test "a route can be changed in books that were saved before it could be" {
  scene.with_server_on(old_books, () => {
    clerk = holder("DEV", "clerk")
    (_, january) =
      old_books.first_where(file => file.0 == "january.json") else panic("it was saved")
    expect clerk.get("/months/2026-01").body.bytes == january.trim()
    expect_move_to_cape(clerk)
  })
}

test "fuel, expenses and a shortfall go with a voyage, which keeps its totals and its facts" {
  with_voyages(office => {
    _ = post(office.ship, burn("V1", "2026-01-25", 10))
    _ = post(office.clerk, accrual("V1", "SIN", "2026-01-21", 50_000))
    paths = ["/months/2026-01", "/voyages/V1", "/voyages/V1/facts"]
    was = paths.map(path => office.analyst.get(path))
    office.move("V1", "CAPE")

    now = paths.map(path => office.analyst.get(path))
    expect routes(now[0], "total.fuel_cost") == ["CAPE 7000.00", "SUEZ 0.00"]
    expect routes(now[0], "total.expenses") == ["CAPE 50000.00", "SUEZ 0.00"]
    expect routes(now[0], "total.accrued") == ["CAPE 50000.00", "SUEZ 0.00"]
    expect routes(now[0], "total.profit") == ["CAPE 443000.00", "SUEZ 200000.00"]
    expect routes(now[0], "has_shortfall") == ["CAPE true", "SUEZ false"]
    expect now[0].json_at("fleet") == was[0].json_at("fleet")
    expect now[1].body == was[1].body.replace("SUEZ", "CAPE")
    expect now[2].body == was[2].body
  })
}

test "an open month's corrections go with a voyage, and are listed as they were" {
  with_voyages(office => {
    _ = post(office.clerk, expense("V1", "SIN", "DA-1", "2025-12-15", 8000, final: true))
    listed = office.analyst.get("/months/2026-01/corrections")
    expect listed.int_at("items.size") == 1
    office.move("V1", "CAPE")

    january = office.analyst.get("/months/2026-01")
    expect items_of(january, "voyages").map(it => it.text_at("voyage")) == ["V1", "V2"]
    expect routes(january, "corrections.expenses") == ["CAPE 8000.00", "SUEZ 0.00"]
    expect routes(january, "total.profit") == ["CAPE 492000.00", "SUEZ 200000.00"]
    expect office.analyst.get("/months/2026-01/corrections").body == listed.body
  })
}

test "a route that's left with no voyage has no line, and a change can be repeated or undone" {
  with_voyages(office => {
    at_first = office.analyst.get("/months/2026-01")
    for voyage in ["V1", "V2"] { office.move(voyage, "CAPE") }
    moved = office.analyst.get("/months/2026-01")
    expect routes(moved) == ["CAPE 700000.00"]

    expect change_route(office.clerk, "V1", "CAPE").body
      == `{"voyage":"V1","ship":"A","route":"CAPE"}`
    expect office.analyst.get("/months/2026-01").body == moved.body
    for voyage in ["V1", "V2"] { office.move(voyage, "SUEZ") }
    expect office.analyst.get("/months/2026-01").body == at_first.body
  })
}

test "a month closes on the new route, which outlasts a crash" {
  with_voyages(office => {
    office.move("V1", "CAPE")
    office.close("2026-01")
    kill()
    start([])
    expect routes(office.analyst.get("/months/2026-01")) == ["CAPE 500000.00", "SUEZ 200000.00"]
    expect routes(office.analyst.get("/months/2026-02")) == ["CAPE 500000.00"]
  })
}

test "a route can be changed before the books are opened" {
  scene.with_server(() => {
    office = register()
    office.move("V1", "CAPE")
    office.sail()
    office.close("2026-01")
    expect routes(office.analyst.get("/months/2026-01")) == ["CAPE 500000.00", "SUEZ 200000.00"]
  })
}

test "only a clerk changes a route, of a known voyage and to a good name" {
  with_voyages(office => {
    for client in [office.ship, office.controller, office.analyst, scene.admin()] {
      for voyage in ["V1", "V9", "v9"] {
        for route in ["CAPE", "cape"] { expect change_route(client, voyage, route).status() == 403 }
      }
    }

    expect change_route(anonymous(), "V1", "CAPE").status() == 401
    for voyage in ["V9", "v1"] {
      expect change_route(office.clerk, voyage, "CAPE").status() == 404
    }

    for route in ["cape", "", "A".repeat(41)] {
      expect change_route(office.clerk, "V1", route).status() == 400
    }

    for body in [`{}`, `{"route":"CAPE","ship":"A"}`, `{"route":null}`, ""] {
      expect office.clerk.post("/voyages/V1/route", body).status() == 400
    }

    expect office.analyst.get("/voyages/V1").text_at("route") == "SUEZ"
  })
}

test "a closed month keeps the route that it had, and later months get the new one" {
  with_voyages(office => {
    office.close("2026-01")
    _ = post(office.ship, burn("V2", "2026-01-05", 10))
    closed = ["/months/2026-01", "/routes?from=2026-01&to=2026-01"]
    was = closed.map(path => office.analyst.get(path).body)
    for route in ["PANAMA", "CAPE"] {
      for voyage in ["V1", "V2"] { office.move(voyage, route) }
    }

    kill()
    start([])
    expect closed.map(path => office.analyst.get(path).body) == was
    expect voyages_found(office.analyst, "route=CAPE") == ["V1", "V2"]
    expect office.analyst.get("/voyages?route=SUEZ").int_at("items.size") == 0

    // V2's burn was in January, but it's corrected in February.
    expect routes(office.analyst.get("/months/2026-02"), "total.profit") == ["CAPE 493000.00"]
    both = office.analyst.get("/routes?from=2026-01&to=2026-02")
    expect routes(both, "total.profit") == ["CAPE 493000.00", "SUEZ 700000.00"]
    expect routes(both, "has_shortfall") == ["CAPE true", "SUEZ false"]
    expect both.json_at("fleet.total.profit") == "1193000.00"

    office.close("2026-02")
    office.move("V1", "SUEZ")
    expect closed.map(path => office.analyst.get(path).body) == was
    expect office.analyst.get("/routes?from=2026-01&to=2026-02").json_at("routes")
      == both.json_at("routes")
  })
}

test "a repeated request gets its first reply, and doesn't undo a later change" {
  with_voyages(office => {
    keyed = office.clerk.with_header("idempotency-key", "one")
    first = change_route(keyed, "V1", "CAPE")
    office.move("V1", "PANAMA")
    kill()
    start([])

    again = change_route(keyed, "V1", "CAPE")
    expect again.status() == 200 and again.body == first.body
    expect change_route(keyed, "V1", "SUEZ").status() == 409
    expect office.analyst.get("/voyages/V1").text_at("route") == "PANAMA"
  })
}

test "changes that race each other, a charge and a close leave each month on one route" {
  with_voyages(office => {
    replies = simulate(only: [], () => tasks.map_index(4, i => match i {
      0 => change_route(office.clerk, "V1", "CAPE")
      1 => change_route(office.clerk, "V1", "PANAMA")
      2 => office.clerk.post("/facts", freight("V1", "F2", 100))
      else => {
        office.close("2026-01")
        office.analyst.get("/months/2026-01")
      }
    }))

    expect replies.map(reply => reply.status()) == [200, 200, 201, 200]
    expect office.analyst.get("/months/2026-01").body == replies[3].body
    route = office.analyst.get("/voyages/V1").text_at("route")
    expect route is "CAPE" | "PANAMA"
    expect items_of(office.analyst.get("/months/2026-02"), "routes").map(it => it.text_at("route"))
      == [route]
    both = office.analyst.get("/routes?from=2026-01&to=2026-02")
    expect both.json_at("fleet.total.revenue") == "1200100.00"
  })
}

test "a voyage keeps one past route for each close, however often its route is changed" {
  january = YearMonth { year: 2027, month: 1 }
  (february, march) = (months.next(january), months.next(months.next(january)))
  var state = State {}
  state.voyages.put("V", Voyage { ship: "S", route: "A" })
  change(edit state, "V", "B")
  state.books = Books { first_month: january, open_month: february }
  change(edit state, "V", "B")
  expect not state.past_routes.has("V")

  names: List<Code> = ["C", "B", "D"]
  for name in names { change(edit state, "V", name) }
  state.books = Books { first_month: january, open_month: march }
  change(edit state, "V", "E")
  expect state.past_routes.get("V")?.size == 2
  expect [january, february, march].map(month => route_in(state, "V", month)) == ["B", "D", "E"]
}
