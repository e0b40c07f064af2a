import server/scenarios
import server/two_worlds
import ./amounts { Money, Tonnes }
import ./scene {
  arrival, burn, departure, estimate, freight, purchase, set_up_line, with_line, with_server,
}

with scenarios

test "a ship posts only its own movements, and a clerk only money" {
  with_line(line => {
    leaves = departure("V1", "2026-01-22", "2026-02-11")
    for client in [line.orchid, line.clerk, line.controller, line.analyst, scene.admin()] {
      expect client.post("/facts", leaves).status() == 403
    }

    expect line.merlion.post("/facts", freight("V1", "F1", 100)).status() == 403
    expect line.clerk.post("/facts", freight("V1", "F1", 100)).text_at("posted_by") == "CHEN"
    expect line.merlion.post("/facts", leaves).text_at("event.at") == "2026-01-21T16:00:00.000Z"
  })
}

test "a fact that is sent again is refused" {
  with_line(line => {
    posts = [
      (line.merlion, departure("V1", "2026-01-22", "2026-02-11")),
      (line.merlion, estimate("V1", "2026-01-25", "2026-02-12")),
      (line.merlion, arrival("V1", "2026-02-12")),
      (line.clerk, freight("V1", "F1", 100)),
      (line.merlion, burn("V1", "2026-01-23", 30)),
      (line.clerk, purchase("MERLION", "B1", "2026-01-20", 100, 50_000)),
    ]

    for (client, event) in posts {
      _ = scene.post(client, event)
      expect client.post("/facts", event).text_at("error") == "duplicate"
    }
  })
}

test "impossible times are refused" {
  with_line(line => {
    scene.set_clock_to_march_2026()
    ship = line.merlion
    expect ship.post("/facts", departure("V1", "2026-01-22", "2026-01-22")).status() == 400
    expect ship.post("/facts", estimate("V1", "2026-01-22", "2026-01-21")).status() == 400
    expect ship.post("/facts", departure("V1", "1999-01-22", "2026-01-22")).status() == 400
    expect ship.post("/facts", departure("V1", "2026-01-22", "9999-12-31T23:59:59-08:00")).status()
      == 400
    expect ship.post("/facts", arrival("V1", "2026-03-01T09:06:00Z")).text_at("error")
      == "in_the_future"
    expect ship.post("/facts", arrival("V9", "2026-01-22")).text_at("error") == "unknown_voyage"

    _ = scene.post(ship, arrival("V1", "2026-01-22"))
    expect ship.post("/facts", departure("V1", "2026-01-22", "2026-02-11")).text_at("error")
      == "arrives_too_soon"
    _ = scene.post(ship, departure("V1", "2026-01-21", "2026-02-11"))
  })
}

test "fuel can't be bought for nothing, or burned in amounts that make no sense" {
  with_line(line => {
    costs: List<Money> = [-500, 0, 9.99, 100_000.01]
    for cost in costs {
      expect line.clerk.post("/facts", purchase("MERLION", "B1", "2026-01-20", 1, cost)).status()
        == 400
    }

    quantities: List<Tonnes> = [-1, 0, 50_000.001]
    for tonnes in quantities {
      expect line.merlion.post("/facts", burn("V1", "2026-01-20", tonnes)).status() == 400
    }

    expect line.clerk.post("/facts", purchase("NOBODY", "B1", "2026-01-20", 1, 500)).status() == 422
    expect line.orchid.post("/facts", burn("V1", "2026-01-20", 1)).status() == 403
    expect line.merlion.post("/facts", purchase("MERLION", "B1", "2026-01-20", 1, 500)).status()
      == 403
  })
}

test "a fact is amended once, by someone who could have posted it" {
  with_line(line => {
    id = scene.post(line.merlion, burn("V1", "2026-01-20", 300))
    expect scene.withdraw(line.orchid, id).status() == 404
    expect scene.withdraw(line.clerk, id).status() == 403
    expect scene.replace(line.orchid, id, burn("V3", "2026-01-20", 30)).status() == 404
    expect scene.replace(line.merlion, id, burn("V3", "2026-01-20", 30)).status() == 403
    expect scene.withdraw(line.merlion, "unknown").status() == 404

    mended = scene.replace(line.merlion, id, burn("V1", "2026-01-20", 30))
    expect mended.text_at("replaces") == id
    expect scene.withdraw(line.merlion, id).text_at("error") == "not_standing"

    withdrawal = scene.withdraw(line.merlion, mended.text_at("id"))
    expect withdrawal.text_at("withdraws") == mended.text_at("id")
    expect scene.withdraw(line.merlion, withdrawal.text_at("id")).text_at("error") == "not_standing"
    _ = scene.post(line.merlion, burn("V1", "2026-01-20", 31))
  })
}

test "a replacement that is refused leaves the old fact standing" {
  with_line(line => {
    ship = line.merlion
    _ = scene.post(ship, departure("V1", "2026-01-22", "2026-02-11"))
    id = scene.post(ship, arrival("V1", "2026-02-12"))
    expect scene.replace(ship, id, arrival("V1", "2026-01-12")).status() == 409
    expect scene.withdraw(ship, id).status() == 201
  })
}

test "a charge moves to another ship's voyage by a replacement, but a report is posted again" {
  with_line(line => {
    charged = scene.post(line.clerk, freight("V1", "F1", 1000))
    burned = scene.post(line.merlion, burn("V1", "2026-01-20", 10))
    expect scene.replace(line.clerk, charged, freight("V3", "F1", 1000)).status() == 201

    moved = burn("V3", "2026-01-20", 10)
    expect scene.replace(line.merlion, burned, moved).status() == 403
    expect scene.replace(line.clerk, burned, moved).status() == 403
    expect scene.replace(line.orchid, burned, moved).status() == 404
    expect scene.withdraw(line.merlion, burned).status() == 201
    _ = scene.post(line.orchid, moved)

    for (voyage, revenue, fuel_cost) in [("V3", "1000.00", "7000.00"), ("V1", "0.00", "0.00")] {
      report = line.analyst.get("/voyages/{voyage}")
      expect report.json_at("actual.revenue") == revenue
      expect report.json_at("actual.fuel_cost") == fuel_cost
    }
  })
}

test "a withdrawn fact that is sent again is a new one, once its idempotency key has expired" {
  with_line(line => {
    keyed = line.merlion.with_header("idempotency-key", "one")
    burned = burn("V1", "2026-01-20", 10)
    first = scene.post(keyed, burned)
    expect scene.withdraw(line.merlion, first).status() == 201

    scenarios.wait(23h)
    expect scene.post(keyed, burned) == first
    expect line.analyst.get("/voyages/V1").json_at("actual.fuel_cost") == "0.00"

    scenarios.wait(3h)
    expect scene.post(keyed, burned) != first
    expect line.analyst.get("/voyages/V1").json_at("actual.fuel_cost") == "7000.00"
  })
}

test "the office sees every fact, and a ship sees only its own reports" {
  with_line(line => {
    bought = scene.post(line.clerk, purchase("MERLION", "B1", "2026-01-20", 100, 50_000))
    charged = scene.post(line.clerk, freight("V1", "F1", 100))
    burned = scene.post(line.merlion, burn("V1", "2026-01-20", 300))
    mended = scene.replace(line.merlion, burned, burn("V1", "2026-01-20", 30)).text_at("id")

    expect line.analyst.get("/ships/MERLION/facts").int_at("items.size") == 4
    expect line.analyst.get("/voyages/V1/facts").int_at("items.size") == 3
    for path in ["/ships/MERLION/facts", "/voyages/V1/facts"] {
      own = line.merlion.get(path)
      expect own.int_at("items.size") == 2 and own.text_at("items.0.id") == mended
      expect line.orchid.get(path).status() == 403
    }

    expect line.merlion.get("/facts/{burned}").text_at("amended_by") == mended
    expect line.orchid.get("/facts/{burned}").status() == 404
    for id in [bought, charged] {
      expect line.merlion.get("/facts/{id}").status() == 404
      expect line.analyst.get("/facts/{id}").json_at("stands") == "true"
    }
  })
}

// The ship has reports on both sides of the secret, so a list, a cursor or an id could give it
// away.
test "a ship can't tell that a fact about money was posted" {
  set_time_limit(5m)
  secret = each(
    freight("V1", "F1", 100),
    purchase("MERLION", "B1", "2026-01-20", 100, 50_000),
    scene.accrual("V1", "SIN", "2026-01-21", 100),
    scene.expense("V1", "SIN", "DA-1", "2026-01-21", 100),
  )
  two_worlds.run(with_server, worlds => {
    line = set_up_line()
    _ = scene.post(line.merlion, departure("V1", "2026-01-22", "2026-02-11"))
    line.close("2026-01")
    posted = worlds.secretly(
      owner: line.clerk,
      outsiders: [line.merlion],
      () => line.clerk.post("/facts", secret),
    )

    burned = burn("V1", "2026-01-25", 30)
    _ = scene.post(line.merlion, burned)
    _ = line.merlion.post("/facts", secret)
    _ = scene.withdraw(line.merlion, posted.text_at("id"))
    _ = scene.replace(line.merlion, posted.text_at("id"), burned)

    for list in ["/ships/MERLION/facts", "/voyages/V1/facts"] {
      cursor = line.merlion.get("{list}?limit=1").text_at("next")
      worlds.also_get(["{list}?limit=2", "{list}?limit=1&cursor={cursor}"])
    }
  })
}
