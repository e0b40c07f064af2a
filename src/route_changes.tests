import tasks
import server/scenarios { anonymous, kill, start }
import ./scene {
  Company, accrual, arrival, burn, change_route, departure, expense, freight, items_of, post,
  routes, voyages_found,
}
import ./state { Books }
import ./months

with scenarios

// January has half of V1's 1,000,000 and all of V3's 200,000.
fn with_freight_earned(run: fn(Company)) {
  scene.with_line(line => {
    earn_freight(line)
    run(line)
  })
}

fn earn_freight(line: Company) {
  _ = post(line.merlion, departure("V1", "2026-01-22", "2026-02-11"))
  _ = post(line.clerk, freight("V1", "F1", 1_000_000))
  _ = post(line.orchid, departure("V3", "2026-01-02", "2026-01-12"))
  _ = post(line.orchid, arrival("V3", "2026-01-12"))
  _ = post(line.clerk, freight("V3", "F1", 200_000))
}

fn move(line: Company, voyage: Str, route: Str) {
  expect change_route(line.clerk, voyage, route).status() == 200
}

test "a voyage shows, is found and counts under its new route" {
  with_freight_earned(line => {
    clerk = line.clerk
    reply = change_route(clerk, "V1", "CAPE")
    expect reply.status() == 200 and reply.body == `{"voyage":"V1","ship":"MERLION","route":"CAPE"}`
    expect clerk.get("/voyages/V1").text_at("route") == "CAPE"
    expect voyages_found(clerk, "route=CAPE") == ["V1"]
    expect voyages_found(clerk, "route=SIN-RTM") == ["V3"]

    january = clerk.get("/months/2026-01")
    expect items_of(january, "voyages").map(it => it.text_at("route")) == ["CAPE", "SIN-RTM"]
    expect routes(january) == ["CAPE 500000.00", "SIN-RTM 200000.00"]
    expect january.json_at("fleet.total.revenue") == "700000.00"
    expect routes(clerk.get("/routes?from=2026-01&to=2026-02"))
      == ["CAPE 1000000.00", "SIN-RTM 200000.00"]
  })
}

test "fuel, expenses and a shortfall go with a voyage, which keeps its totals and its facts" {
  with_freight_earned(line => {
    _ = post(line.merlion, burn("V1", "2026-01-25", 10))
    _ = post(line.clerk, accrual("V1", "SIN", "2026-01-21", 50_000))
    paths = ["/months/2026-01", "/voyages/V1", "/voyages/V1/facts"]
    was = paths.map(path => line.analyst.get(path))
    move(line, "V1", "CAPE")

    now = paths.map(path => line.analyst.get(path))
    expect routes(now[0], "total.fuel_cost") == ["CAPE 7000.00", "SIN-RTM 0.00"]
    expect routes(now[0], "total.expenses") == ["CAPE 50000.00", "SIN-RTM 0.00"]
    expect routes(now[0], "total.accrued") == ["CAPE 50000.00", "SIN-RTM 0.00"]
    expect routes(now[0], "total.profit") == ["CAPE 443000.00", "SIN-RTM 200000.00"]
    expect routes(now[0], "has_shortfall") == ["CAPE true", "SIN-RTM false"]
    expect now[0].json_at("fleet") == was[0].json_at("fleet")
    expect now[1].body == was[1].body.replace("SIN-RTM", "CAPE")
    expect now[2].body == was[2].body
  })
}

test "an open month's corrections go with a voyage, and are listed as they were" {
  with_freight_earned(line => {
    _ = post(line.clerk, expense("V1", "SIN", "DA-1", "2025-12-15", 8000, final: true))
    listed = line.analyst.get("/months/2026-01/corrections")
    expect listed.int_at("items.size") == 1
    move(line, "V1", "CAPE")

    january = line.analyst.get("/months/2026-01")
    expect items_of(january, "voyages").map(it => it.text_at("voyage")) == ["V1", "V3"]
    expect routes(january, "corrections.expenses") == ["CAPE 8000.00", "SIN-RTM 0.00"]
    expect routes(january, "total.profit") == ["CAPE 492000.00", "SIN-RTM 200000.00"]
    expect line.analyst.get("/months/2026-01/corrections").body == listed.body
  })
}

test "a route that's left with no voyage has no line, and a change can be repeated or undone" {
  with_freight_earned(line => {
    at_first = line.analyst.get("/months/2026-01")
    for voyage in ["V1", "V3"] { move(line, voyage, "CAPE") }
    moved = line.analyst.get("/months/2026-01")
    expect routes(moved) == ["CAPE 700000.00"]

    expect change_route(line.clerk, "V1", "CAPE").body
      == `{"voyage":"V1","ship":"MERLION","route":"CAPE"}`
    expect line.analyst.get("/months/2026-01").body == moved.body
    for voyage in ["V1", "V3"] { move(line, voyage, "SIN-RTM") }
    expect line.analyst.get("/months/2026-01").body == at_first.body
  })
}

test "a month closes on the new route, which outlasts a crash" {
  with_freight_earned(line => {
    move(line, "V1", "CAPE")
    line.close("2026-01")
    kill()
    start([])
    expect routes(line.analyst.get("/months/2026-01")) == ["CAPE 500000.00", "SIN-RTM 200000.00"]
    expect routes(line.analyst.get("/months/2026-02")) == ["CAPE 500000.00"]
  })
}

test "a route can be changed before the books are opened" {
  scene.with_server(() => {
    line = scene.set_up_without_books()
    move(line, "V1", "CAPE")
    line.open_books()
    earn_freight(line)
    line.close("2026-01")
    expect routes(line.analyst.get("/months/2026-01")) == ["CAPE 500000.00", "SIN-RTM 200000.00"]
  })
}

test "only a clerk changes a route, of a known voyage and to a good name" {
  with_freight_earned(line => {
    for client in [line.merlion, line.controller, line.analyst, scene.admin()] {
      for voyage in ["V1", "V9", "v9"] {
        for route in ["CAPE", "cape"] { expect change_route(client, voyage, route).status() == 403 }
      }
    }

    expect change_route(anonymous(), "V1", "CAPE").status() == 401
    for voyage in ["V9", "v1"] {
      expect change_route(line.clerk, voyage, "CAPE").status() == 404
    }

    for route in ["cape", "", "A".repeat(41)] {
      expect change_route(line.clerk, "V1", route).status() == 400
    }

    for body in [`{}`, `{"route":"CAPE","ship":"MERLION"}`, `{"route":null}`, ""] {
      expect line.clerk.post("/voyages/V1/route", body).status() == 400
    }

    expect line.analyst.get("/voyages/V1").text_at("route") == "SIN-RTM"
  })
}

test "a closed month keeps the route that it had, and later months get the new one" {
  with_freight_earned(line => {
    line.close("2026-01")
    _ = post(line.orchid, burn("V3", "2026-01-05", 10))
    closed = ["/months/2026-01", "/routes?from=2026-01&to=2026-01"]
    was = closed.map(path => line.analyst.get(path).body)
    for route in ["PANAMA", "CAPE"] {
      for voyage in ["V1", "V3"] { move(line, voyage, route) }
    }

    kill()
    start([])
    expect closed.map(path => line.analyst.get(path).body) == was
    expect voyages_found(line.analyst, "route=CAPE") == ["V1", "V3"]
    expect line.analyst.get("/voyages?route=SIN-RTM").int_at("items.size") == 0

    // V3's burn was in January, but it's corrected in February.
    expect routes(line.analyst.get("/months/2026-02"), "total.profit") == ["CAPE 493000.00"]
    both = line.analyst.get("/routes?from=2026-01&to=2026-02")
    expect routes(both, "total.profit") == ["CAPE 493000.00", "SIN-RTM 700000.00"]
    expect routes(both, "has_shortfall") == ["CAPE true", "SIN-RTM false"]
    expect both.json_at("fleet.total.profit") == "1193000.00"

    line.close("2026-02")
    move(line, "V1", "SIN-RTM")
    expect closed.map(path => line.analyst.get(path).body) == was
    expect line.analyst.get("/routes?from=2026-01&to=2026-02").json_at("routes")
      == both.json_at("routes")
  })
}

test "a repeated request gets its first reply, and doesn't undo a later change" {
  with_freight_earned(line => {
    keyed = line.clerk.with_header("idempotency-key", "one")
    first = change_route(keyed, "V1", "CAPE")
    move(line, "V1", "PANAMA")
    kill()
    start([])

    again = change_route(keyed, "V1", "CAPE")
    expect again.status() == 200 and again.body == first.body
    expect change_route(keyed, "V1", "SIN-RTM").status() == 409
    expect line.analyst.get("/voyages/V1").text_at("route") == "PANAMA"
  })
}

test "changes that race each other, a charge and a close leave each month on one route" {
  scene.with_line(line => {
    // A longer set-up would leave the simulation time for fewer orders.
    _ = post(line.merlion, departure("V1", "2026-01-22", "2026-02-11"))
    _ = post(line.clerk, freight("V1", "F1", 1_000_000))
    _ = post(line.orchid, arrival("V3", "2026-01-12"))
    _ = post(line.clerk, freight("V3", "F1", 200_000))
    replies = simulate(only: [], () => tasks.map_index(4, i => match i {
      0 => change_route(line.clerk, "V1", "CAPE")
      1 => change_route(line.clerk, "V1", "PANAMA")
      2 => line.clerk.post("/facts", freight("V1", "F2", 100))
      else => {
        line.close("2026-01")
        line.analyst.get("/months/2026-01")
      }
    }))

    expect replies.map(reply => reply.status()) == [200, 200, 201, 200]
    expect line.analyst.get("/months/2026-01").body == replies[3].body
    route = line.analyst.get("/voyages/V1").text_at("route")
    expect route is "CAPE" | "PANAMA"
    expect items_of(line.analyst.get("/months/2026-02"), "routes").map(it => it.text_at("route"))
      == [route]
    both = line.analyst.get("/routes?from=2026-01&to=2026-02")
    expect both.json_at("fleet.total.revenue") == "1200100.00"
  })
}

test "a voyage keeps one past route for each close, however often its route is changed" {
  january = YearMonth { year: 2027, month: 1 }
  (february, march) = (months.next(january), months.next(months.next(january)))
  var state = State {}
  state.voyages.put("V", Voyage { ship: "S", route: "A" })
  change(edit state, "V", "B")
  state.books = Books { first_month: january, open_month: february }
  change(edit state, "V", "B")
  expect not state.past_routes.has("V")

  names: List<Code> = ["C", "B", "D"]
  for name in names { change(edit state, "V", name) }
  state.books = Books { first_month: january, open_month: march }
  change(edit state, "V", "E")
  expect state.past_routes.get("V")?.size == 2
  expect [january, february, march].map(month => route_in(state, "V", month)) == ["B", "D", "E"]
}
