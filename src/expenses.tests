import tasks
import server/scenarios { Reply, wait }
import ./scene {
  Company, accrual, arrival, departure, expense, expenses_and_profit, freight, post, replace,
  withdraw,
}

with scenarios

// V1 has sailed for 1,000,000, and half of it lies in January.
fn with_v1_at_sea(run: fn(Company)) {
  scene.with_line(line => {
    _ = post(line.merlion, departure("V1", "2026-01-22", "2026-02-11"))
    _ = post(line.clerk, freight("V1", "F1", 1_000_000))
    run(line)
  })
}

// Returns the voyage, the change and the cause of each of a month's corrections.
fn expense_corrections(line: Company, month: Str) -> List<(Text, Text, Text)> {
  scene.corrections(line.analyst, month).map(it => {
    (it.text_at("voyage"), expenses_and_profit(it, "change"), it.text_at("cause.id"))
  })
}

test "an expense counts in its own month, and a late one is a correction" {
  with_v1_at_sea(line => {
    _ = post(line.clerk, expense("V2", "SIN", "DA-1", "2026-02-01", 700))
    _ = post(line.clerk, expense("V2", "SIN", "DA-2", "2026-02-01T00:00:00.000001+08:00", 20))
    line.close("2026-01")
    late = post(line.clerk, expense("V2", "SIN", "CN-1", "2026-01-15", -50))
    expect expense_corrections(line, "2026-02") == [("V2", "-50.00 0.00 50.00", late)]

    report = line.analyst.get("/voyages/V2")
    expect ["months.0.total", "months.1.own", "actual"].map(
      path => expenses_and_profit(report, path)
    ) == ["700.00 0.00 -700.00", "20.00 0.00 -20.00", "670.00 0.00 -670.00"]
  })
}

test "moving an expense from one closed month to another makes no correction" {
  scene.with_line(line => {
    id = post(line.clerk, expense("V1", "SIN", "DA-1", "2026-01-10", 700))
    for month in ["2026-01", "2026-02"] { line.close(month) }
    expect replace(line.clerk, id, expense("V1", "SIN", "DA-1", "2026-02-10", 700)).status() == 201

    expect scene.corrections(line.analyst, "2026-03").is_empty()
    expect line.analyst.get("/months/2026-01").json_at("fleet.total.expenses") == "700.00"
    expect line.analyst.get("/months/2026-02").int_at("voyages.size") == 0
  })
}

// V2 has booked its actual total of zero all along, and yet two closes have something to enter.
test "an invoice and a credit that cancel out each count in their own month" {
  with_v1_at_sea(line => {
    _ = post(line.clerk, expense("V2", "SIN", "DA-1", "2026-03-10", 700))
    _ = post(line.clerk, expense("V2", "SIN", "CN-1", "2026-04-10", -700))
    for month in 1..=5 {
      expect expenses_and_profit(line.analyst.get("/months/2026-03"), "fleet.own")
        == "700.00 0.00 -700.00"
      expect expenses_and_profit(line.analyst.get("/months/2026-04"), "fleet.own")
        == "-700.00 0.00 700.00"
      both = line.analyst.get("/routes?from=2026-03&to=2026-04")
      expect expenses_and_profit(both, "routes.0.total") == "0.00 0.00 0.00"
      line.close("2026-0{month}")
    }
  })
}

test "a voyage isn't finished while it has an expense in a month that hasn't begun" {
  with_v1_at_sea(line => {
    _ = post(line.merlion, arrival("V1", "2026-02-11"))
    scene.set_clock_to_march_2026()
    scenarios.move_clock(24h * 30 + 6h + 57m)  // to three minutes before April
    _ = post(line.clerk, expense("V1", "SIN", "DA-1", "2026-04-01T00:01:00+08:00", 700))
    expect line.analyst.get("/voyages/V1").text_at("status") == "in_progress"

    wait(5m)
    report = line.analyst.get("/voyages/V1")
    expect report.text_at("status") == "finished"
    expect report.json_at("to_date") == report.json_at("actual")
  })
}

test "an expense's reference is compared only within its voyage and item" {
  with_v1_at_sea(line => {
    _ = post(line.clerk, expense("V1", "SIN", "DA-1", "2026-01-21", 100))
    again = line.clerk.post("/facts", expense("V1", "SIN", "da-1", "2026-01-25", 5))
    expect again.status() == 409 and again.text_at("error") == "duplicate"

    others = [
      ("V1", "RTM", "DA-1"),
      ("V2", "SIN", "DA-1"),
      ("V1", "SIN", "F1"),
      ("V1", "SIN", "12"),
      ("V1", "SIN1", "2"),
    ]
    for (voyage, item, reference) in others {
      _ = post(line.clerk, expense(voyage, item, reference, "2026-01-21", 100))
    }
  })
}

test "an expense needs every field, within its limits" {
  with_v1_at_sea(line => {
    bad = [
      expense("V1", "sin", "DA-2", "2026-01-21", 100),
      expense("V1", "SIN", "DA-2", "2026-01-21", 100).replace(`,"final":false`, ""),
      expense("V1", "SIN", "DA-2\u{200B}", "2026-01-21", 100),
      expense("V1", "SIN", "DA-2", "1999-12-31", 100),
      expense("V1", "SIN", "DA-2", "2026-01-21", 1_000_000_000.01),
      expense("V1", "SIN", "DA-2", "2026-01-21", -1_000_000_000.01),
    ]

    for event in bad { expect line.clerk.post("/facts", event).status() == 400 }
    scene.set_clock_to_march_2026()
    early = line.clerk.post("/facts", expense("V1", "SIN", "DA-2", "2026-03-02T09:00:00Z", 100))
    expect early.status() == 422 and early.text_at("error") == "in_the_future"
  })
}

test "an item has one accrual, within its limits" {
  with_v1_at_sea(line => {
    _ = post(line.clerk, accrual("V1", "SIN", "2026-01-21", 100))
    _ = post(line.clerk, expense("V1", "SIN", "DA-1", "2026-01-21", 100))
    again = line.clerk.post("/facts", accrual("V1", "SIN", "2026-01-25", 100))
    expect again.status() == 409 and again.text_at("error") == "duplicate"

    amounts: List<Money> = [0, -1, 1_000_000_000.01]
    for amount in amounts {
      expect line.clerk.post("/facts", accrual("V1", "RTM", "2026-01-21", amount)).status() == 400
    }

    expect line.clerk.post("/facts", accrual("V1", "sin", "2026-01-21", 100)).status() == 400
    scene.set_clock_to_march_2026()
    early = line.clerk.post("/facts", accrual("V1", "RTM", "2026-03-02T09:00:00Z", 100))
    expect early.status() == 422 and early.text_at("error") == "in_the_future"
  })
}

test "a month closes on the estimate, and the final invoice corrects it while it stands" {
  with_v1_at_sea(line => {
    _ = post(line.clerk, accrual("V1", "SUEZ", "2026-01-28", 300_000))
    line.close("2026-01")
    january = line.analyst.get("/months/2026-01")
    for path in ["voyages.0", "routes.0", "fleet"] {
      expect january.json_at("{path}.total.revenue") == "500000.00"
      expect expenses_and_profit(january, "{path}.total") == "300000.00 300000.00 200000.00"
    }

    invoice = post(line.clerk, expense("V1", "SUEZ", "DA-1", "2026-01-28", 320_000, final: true))
    expect line.analyst.get("/months/2026-01").body == january.body
    withdrawal = withdraw(line.clerk, invoice).text_at("id")
    expect line.analyst.get("/months/2026-01").body == january.body
    expect expense_corrections(line, "2026-02") == [
      ("V1", "20000.00 -300000.00 -20000.00", invoice),
      ("V1", "-20000.00 300000.00 20000.00", withdrawal),
    ]
  })
}

test "invoices take over from the estimate in parts, and a credit gives some back" {
  with_v1_at_sea(line => {
    _ = post(line.clerk, accrual("V1", "SIN", "2026-01-21", 50_000))
    line.close("2026-01")
    amounts: List<Money> = [20_000, 35_000, -10_000, 1000]
    for at, amount in amounts {
      _ = post(line.clerk, expense("V1", "SIN", "DA-{at}", "2026-01-21", amount, final: at == 3))
    }

    expect expense_corrections(line, "2026-02").map(correction => correction.1) == [
      "0.00 -20000.00 0.00",
      "5000.00 -30000.00 -5000.00",
      "-5000.00 5000.00 5000.00",
      "-4000.00 -5000.00 4000.00",
    ]

    expect expenses_and_profit(line.analyst.get("/voyages/V1"), "actual")
      == "46000.00 0.00 954000.00"
  })
}

test "an invoice in a later month takes the accrual out of the closed one" {
  with_v1_at_sea(line => {
    _ = post(line.clerk, accrual("V1", "SUEZ", "2026-02-01", 300_000))
    line.close("2026-01")
    _ = post(line.clerk, expense("V1", "SUEZ", "DA-1", "2026-02-02", 280_000, final: true))
    _ = post(line.merlion, arrival("V1", "2026-02-11"))

    february = line.analyst.get("/months/2026-02")
    expect expenses_and_profit(february, "voyages.0.own") == "280000.00 0.00 220000.00"
    expect expenses_and_profit(february, "voyages.0.corrections")
      == "-300000.00 -300000.00 300000.00"
    report = line.analyst.get("/voyages/V1")
    expect [0, 1].map(at => report.json_at("months.{at}.total.profit"))
      == ["200000.00", "520000.00"]
    for path in ["to_date", "actual"] {
      expect expenses_and_profit(report, path) == "280000.00 0.00 720000.00"
    }
  })
}

test "moving a final invoice to another voyage brings back the accrual that it had ended" {
  with_v1_at_sea(line => {
    invoice = expense("V2", "SIN", "DA-1", "2025-12-15", 8000, final: true)
    id = post(line.clerk, invoice)
    _ = post(line.clerk, accrual("V2", "SIN", "2025-12-15", 9000))
    _ = post(line.clerk, accrual("V1", "SIN", "2026-01-21", 9000))
    expect expense_corrections(line, "2026-01") == [("V2", "8000.00 0.00 -8000.00", id)]
    expect expenses_and_profit(line.analyst.get("/months/2026-01"), "fleet.total")
      == "17000.00 9000.00 483000.00"
    expect line.flags("V2") == "[]"

    line.close("2026-01")
    moved = replace(line.clerk, id, invoice.replace("V2", "V1")).text_at("id")
    expect expense_corrections(line, "2026-02")
      == [("V1", "-1000.00 -9000.00 1000.00", moved), ("V2", "1000.00 9000.00 -1000.00", moved)]
  })
}

test "an item costs the same however its facts race each other and a close" {
  with_v1_at_sea(line => {
    events = [
      accrual("V1", "SIN", "2026-01-21", 500),
      accrual("V1", "SIN", "2026-02-21", 500),
      expense("V1", "SIN", "DA-1", "2026-01-21", 200),
      expense("V1", "SIN", "da-1", "2026-02-21", 200),
    ]

    replies = simulate(only: [], () => tasks.map_index(5, at => match events.get(at) {
      some(event) => line.clerk.post("/facts", event)
      none => line.controller.post("/months/2026-01/close", "")
    }))

    expect replies.map(reply => reply.status()).sorted() == [200, 201, 201, 409, 409]
    expect expenses_and_profit(line.analyst.get("/voyages/V1"), "to_date")
      == "500.00 300.00 999500.00"
  })
}

test "only a clerk posts accruals and expenses, and a ship sees neither" {
  with_v1_at_sea(line => {
    events = [
      accrual("V1", "SIN", "2026-01-21", 100),
      expense("V1", "SIN", "DA-1", "2026-01-21", 100),
    ]
    for event in events {
      id = post(line.clerk, event)
      for client in [line.merlion, line.analyst, line.controller] {
        expect client.post("/facts", event).status() == 403
      }

      expect line.merlion.get("/facts/{id}").status() == 404
      expect replace(line.merlion, id, event).status() == 404
      expect withdraw(line.merlion, id).status() == 404
      for list in ["/ships/MERLION/facts", "/voyages/V1/facts"] {
        expect line.merlion.get(list).int_at("items.size") == 1  // its departure
        expect line.analyst.get(list).text_at("items.0.id") == id
      }
    }

    expect line.merlion.get("/expenses").status() == 403
  })
}

// Reads every page of `GET /expenses`.
fn listed_items(line: Company, query: Str) -> List<Reply> {
  var items = List<Reply>(), cursor = ""
  loop {
    page = line.analyst.get("/expenses?cursor={cursor}&{query}")
    items.append(scene.items_of(page))
    if not page.contains(`"next"`) { return items }
    cursor = page.text_at("next")
  }
}

test "the office lists the items, in pages, by voyage or by whether they are awaited" {
  with_v1_at_sea(line => {
    _ = post(line.clerk, accrual("V1", "SUEZ", "2026-01-21", 300_000))
    _ = post(line.clerk, accrual("V1", "SIN", "2026-01-21", 50_000))
    _ = post(line.clerk, expense("V1", "SIN", "DA-1", "2026-01-21", 60_000))
    _ = post(line.clerk, expense("V2", "AGENT", "DA-1", "2026-01-21", 700))
    lines: List<Text> = [
      `{"voyage":"V1","item":"SIN","accrual":50000.00,"invoiced":60000.00,`
        + `"accrued":0.00,"expenses":60000.00,"awaited":true}`,
      `{"voyage":"V1","item":"SUEZ","accrual":300000.00,"invoiced":0.00,`
        + `"accrued":300000.00,"expenses":300000.00,"awaited":true}`,
      `{"voyage":"V2","item":"AGENT","accrual":0.00,"invoiced":700.00,`
        + `"accrued":0.00,"expenses":700.00,"awaited":false}`,
    ]

    for limit in ["", "limit=1"] {
      expect listed_items(line, limit).map(it => it.body) == lines
      for query in ["awaited=true", "voyage=V1"] {
        expect listed_items(line, "{query}&{limit}").map(it => it.body) == lines[..2]
      }

      for query in ["awaited=false", "voyage=V2"] {
        expect listed_items(line, "{query}&{limit}").map(it => it.body) == lines[2..]
      }
    }

    for query in ["voyage=V", "voyage=V2&awaited=true"] {
      expect listed_items(line, query).is_empty()
    }

    for query in ["awaited=maybe", "limit=501"] {
      expect line.analyst.get("/expenses?{query}").status() == 400
    }
  })
}

test "items are listed by the bytes of their voyage, and then of their name" {
  with_v1_at_sea(line => {
    expect line.clerk.post("/voyages", `{"voyage":"V1-","ship":"MERLION","route":"R"}`).status()
      == 201
    in_order = [("V1", "10"), ("V1", "9"), ("V1", "A"), ("V1", "A-"), ("V1", "_"), ("V1-", "-")]
    for at, (voyage, item) in reverse in_order {
      _ = post(line.clerk, expense(voyage, item, "DA-1", "2026-01-21", Money.units(at)))
    }

    expect listed_items(line, "limit=4").map(it => it.json_at("invoiced"))
      == ["0.00", "0.01", "0.02", "0.03", "0.04", "0.05"]
  })
}
