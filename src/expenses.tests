import tasks
import server/scenarios { Reply, TestClient, wait }
import ./scene {
  accrual, arrival, departure, expense, expenses_and_profit, freight, holder, post, replace,
  withdraw,
}

with scenarios

data Office { clerk: TestClient, controller: TestClient, analyst: TestClient, ship: TestClient }

// The books begin in January 2026. The ship A has V1 and V2, and half of V1 lies in January.
fn with_voyages(run: fn(Office)) {
  scene.with_server(() => {
    (clerk, controller) = (holder("CHEN", "clerk"), holder("CORA", "controller"))
    expect controller.post("/books", `{"first_month":"2026-01"}`).status() == 201
    expect clerk.post("/ships", `{"ship":"A","fallback_price":700}`).status() == 201
    for voyage in ["V1", "V2"] {
      body = `{"voyage":"NAME","ship":"A","route":"R"}`.replace("NAME", voyage)
      expect clerk.post("/voyages", body).status() == 201
    }

    ship = scene.ship_holder("A", "A")
    _ = post(ship, departure("V1", "2026-01-22", "2026-02-11"))
    _ = post(clerk, freight("V1", "F1", 1_000_000))
    run(Office { clerk, controller, analyst: holder("ANA", "analyst"), ship })
  })
}

fn Office.close(self, month: Str) {
  expect @controller.post("/months/{month}/close", "").status() == 200
}

fn Office.flags(self, voyage: Str) -> Text { @analyst.get("/voyages/{voyage}").json_at("flags") }

// Returns the voyage, the change and the cause of each of a month's corrections.
fn expense_corrections(office: Office, month: Str) -> List<(Text, Text, Text)> {
  scene.corrections(office.analyst, month).map(it => {
    (it.text_at("voyage"), expenses_and_profit(it, "change"), it.text_at("cause.id"))
  })
}

test "an expense counts in its own month, and a late one is a correction" {
  with_voyages(office => {
    _ = post(office.clerk, expense("V2", "SIN", "DA-1", "2026-02-01", 700))
    _ = post(office.clerk, expense("V2", "SIN", "DA-2", "2026-02-01T00:00:00.000001+08:00", 20))
    office.close("2026-01")
    late = post(office.clerk, expense("V2", "SIN", "CN-1", "2026-01-15", -50))
    expect expense_corrections(office, "2026-02") == [("V2", "-50.00 0.00 50.00", late)]

    report = office.analyst.get("/voyages/V2")
    expect ["months.0.total", "months.1.own", "actual"].map(
      path => expenses_and_profit(report, path)
    ) == ["700.00 0.00 -700.00", "20.00 0.00 -20.00", "670.00 0.00 -670.00"]
  })
}

// V2 has booked its actual total of zero all along, and yet two closes have something to enter.
test "an invoice and a credit that cancel out each count in their own month" {
  with_voyages(office => {
    _ = post(office.clerk, expense("V2", "SIN", "DA-1", "2026-03-10", 700))
    _ = post(office.clerk, expense("V2", "SIN", "CN-1", "2026-04-10", -700))
    for month in 1..=5 {
      expect expenses_and_profit(office.analyst.get("/months/2026-03"), "fleet.own")
        == "700.00 0.00 -700.00"
      expect expenses_and_profit(office.analyst.get("/months/2026-04"), "fleet.own")
        == "-700.00 0.00 700.00"
      both = office.analyst.get("/routes?from=2026-03&to=2026-04")
      expect expenses_and_profit(both, "routes.0.total") == "0.00 0.00 0.00"
      office.close("2026-0{month}")
    }
  })
}

test "a voyage isn't finished while it has an expense in a month that hasn't begun" {
  with_voyages(office => {
    _ = post(office.ship, arrival("V1", "2026-02-11"))
    scenarios.move_clock(24h * 30 + 6h + 57m)  // to three minutes before April
    _ = post(office.clerk, expense("V1", "SIN", "DA-1", "2027-04-01T00:01:00+08:00", 700))
    expect office.analyst.get("/voyages/V1").text_at("status") == "in_progress"

    wait(5m)
    report = office.analyst.get("/voyages/V1")
    expect report.text_at("status") == "finished"
    expect report.json_at("to_date") == report.json_at("actual")
  })
}

test "an expense's reference is compared only within its voyage and item" {
  with_voyages(office => {
    _ = post(office.clerk, expense("V1", "SIN", "DA-1", "2026-01-21", 100))
    again = office.clerk.post("/facts", expense("V1", "SIN", "da-1", "2026-01-25", 5))
    expect again.status() == 409 and again.text_at("error") == "duplicate"

    others = [
      ("V1", "RTM", "DA-1"),
      ("V2", "SIN", "DA-1"),
      ("V1", "SIN", "F1"),
      ("V1", "SIN", "12"),
      ("V1", "SIN1", "2"),
    ]
    for (voyage, item, reference) in others {
      _ = post(office.clerk, expense(voyage, item, reference, "2026-01-21", 100))
    }
  })
}

test "an expense needs every field, within its limits" {
  with_voyages(office => {
    bad = [
      expense("V1", "sin", "DA-2", "2026-01-21", 100),
      expense("V1", "SIN", "DA-2", "2026-01-21", 100).replace(`,"final":false`, ""),
      expense("V1", "SIN", "DA-2\u{200B}", "2026-01-21", 100),
      expense("V1", "SIN", "DA-2", "1999-12-31", 100),
      expense("V1", "SIN", "DA-2", "2026-01-21", 1_000_000_000.01),
      expense("V1", "SIN", "DA-2", "2026-01-21", -1_000_000_000.01),
    ]

    for event in bad { expect office.clerk.post("/facts", event).status() == 400 }
    early = office.clerk.post("/facts", expense("V1", "SIN", "DA-2", "2027-03-02T09:00:00Z", 100))
    expect early.status() == 422 and early.text_at("error") == "in_the_future"
  })
}

test "an item has one accrual, within its limits" {
  with_voyages(office => {
    _ = post(office.clerk, accrual("V1", "SIN", "2026-01-21", 100))
    _ = post(office.clerk, expense("V1", "SIN", "DA-1", "2026-01-21", 100))
    again = office.clerk.post("/facts", accrual("V1", "SIN", "2026-01-25", 100))
    expect again.status() == 409 and again.text_at("error") == "duplicate"

    amounts: List<Money> = [0, -1, 1_000_000_000.01]
    for amount in amounts {
      expect office.clerk.post("/facts", accrual("V1", "RTM", "2026-01-21", amount)).status() == 400
    }

    expect office.clerk.post("/facts", accrual("V1", "sin", "2026-01-21", 100)).status() == 400
    early = office.clerk.post("/facts", accrual("V1", "RTM", "2027-03-02T09:00:00Z", 100))
    expect early.status() == 422 and early.text_at("error") == "in_the_future"
  })
}

test "a month closes on the estimate, and the final invoice corrects it while it stands" {
  with_voyages(office => {
    _ = post(office.clerk, accrual("V1", "SUEZ", "2026-01-28", 300_000))
    office.close("2026-01")
    january = office.analyst.get("/months/2026-01")
    for line in ["voyages.0", "routes.0", "fleet"] {
      expect january.json_at("{line}.total.revenue") == "500000.00"
      expect expenses_and_profit(january, "{line}.total") == "300000.00 300000.00 200000.00"
    }

    invoice = post(office.clerk, expense("V1", "SUEZ", "DA-1", "2026-01-28", 320_000, final: true))
    expect office.analyst.get("/months/2026-01").body == january.body
    withdrawal = withdraw(office.clerk, invoice).text_at("id")
    expect office.analyst.get("/months/2026-01").body == january.body
    expect expense_corrections(office, "2026-02") == [
      ("V1", "20000.00 -300000.00 -20000.00", invoice),
      ("V1", "-20000.00 300000.00 20000.00", withdrawal),
    ]
  })
}

test "invoices take over from the estimate in parts, and a credit gives some back" {
  with_voyages(office => {
    _ = post(office.clerk, accrual("V1", "SIN", "2026-01-21", 50_000))
    office.close("2026-01")
    amounts: List<Money> = [20_000, 35_000, -10_000, 1000]
    for at, amount in amounts {
      _ = post(office.clerk, expense("V1", "SIN", "DA-{at}", "2026-01-21", amount, final: at == 3))
    }

    expect expense_corrections(office, "2026-02").map(correction => correction.1) == [
      "0.00 -20000.00 0.00",
      "5000.00 -30000.00 -5000.00",
      "-5000.00 5000.00 5000.00",
      "-4000.00 -5000.00 4000.00",
    ]

    expect expenses_and_profit(office.analyst.get("/voyages/V1"), "actual")
      == "46000.00 0.00 954000.00"
  })
}

test "an invoice in a later month takes the accrual out of the closed one" {
  with_voyages(office => {
    _ = post(office.clerk, accrual("V1", "SUEZ", "2026-02-01", 300_000))
    office.close("2026-01")
    _ = post(office.clerk, expense("V1", "SUEZ", "DA-1", "2026-02-02", 280_000, final: true))
    _ = post(office.ship, arrival("V1", "2026-02-11"))

    february = office.analyst.get("/months/2026-02")
    expect expenses_and_profit(february, "voyages.0.own") == "280000.00 0.00 220000.00"
    expect expenses_and_profit(february, "voyages.0.corrections")
      == "-300000.00 -300000.00 300000.00"
    report = office.analyst.get("/voyages/V1")
    expect [0, 1].map(at => report.json_at("months.{at}.total.profit"))
      == ["200000.00", "520000.00"]
    for path in ["to_date", "actual"] {
      expect expenses_and_profit(report, path) == "280000.00 0.00 720000.00"
    }
  })
}

test "moving a final invoice to another voyage brings back the accrual that it had ended" {
  with_voyages(office => {
    invoice = expense("V2", "SIN", "DA-1", "2025-12-15", 8000, final: true)
    id = post(office.clerk, invoice)
    _ = post(office.clerk, accrual("V2", "SIN", "2025-12-15", 9000))
    _ = post(office.clerk, accrual("V1", "SIN", "2026-01-21", 9000))
    expect expense_corrections(office, "2026-01") == [("V2", "8000.00 0.00 -8000.00", id)]
    expect expenses_and_profit(office.analyst.get("/months/2026-01"), "fleet.total")
      == "17000.00 9000.00 483000.00"
    expect office.flags("V2") == "[]"

    office.close("2026-01")
    moved = replace(office.clerk, id, invoice.replace("V2", "V1")).text_at("id")
    expect expense_corrections(office, "2026-02")
      == [("V1", "-1000.00 -9000.00 1000.00", moved), ("V2", "1000.00 9000.00 -1000.00", moved)]
  })
}

test "an item costs the same however its facts race each other and a close" {
  with_voyages(office => {
    events = [
      accrual("V1", "SIN", "2026-01-21", 500),
      accrual("V1", "SIN", "2026-02-21", 500),
      expense("V1", "SIN", "DA-1", "2026-01-21", 200),
      expense("V1", "SIN", "da-1", "2026-02-21", 200),
    ]

    replies = simulate(only: [], () => tasks.map_index(5, at => match events.get(at) {
      some(event) => office.clerk.post("/facts", event)
      none => office.controller.post("/months/2026-01/close", "")
    }))

    expect replies.map(reply => reply.status()).sorted() == [200, 201, 201, 409, 409]
    expect expenses_and_profit(office.analyst.get("/voyages/V1"), "to_date")
      == "500.00 300.00 999500.00"
  })
}

test "only a clerk posts accruals and expenses, and a ship sees neither" {
  with_voyages(office => {
    events = [
      accrual("V1", "SIN", "2026-01-21", 100),
      expense("V1", "SIN", "DA-1", "2026-01-21", 100),
    ]
    for event in events {
      id = post(office.clerk, event)
      for client in [office.ship, office.analyst, office.controller] {
        expect client.post("/facts", event).status() == 403
      }

      expect office.ship.get("/facts/{id}").status() == 404
      expect replace(office.ship, id, event).status() == 404
      expect withdraw(office.ship, id).status() == 404
      for list in ["/ships/A/facts", "/voyages/V1/facts"] {
        expect office.ship.get(list).int_at("items.size") == 1  // its departure
        expect office.analyst.get(list).text_at("items.0.id") == id
      }
    }

    expect office.ship.get("/expenses").status() == 403
  })
}

// Reads every page of `GET /expenses`.
fn listed_items(office: Office, query: Str) -> List<Reply> {
  var items = List<Reply>(), cursor = ""
  loop {
    page = office.analyst.get("/expenses?cursor={cursor}&{query}")
    items.append(scene.items_of(page))
    if not page.contains(`"next"`) { return items }
    cursor = page.text_at("next")
  }
}

// Returns the id of the accrual for SUEZ.
fn Office.post_three_items(self) -> Text {
  suez = post(@clerk, accrual("V1", "SUEZ", "2026-01-21", 300_000))
  _ = post(@clerk, accrual("V1", "SIN", "2026-01-21", 50_000))
  _ = post(@clerk, expense("V1", "SIN", "DA-1", "2026-01-21", 60_000))
  _ = post(@clerk, expense("V2", "AGENT", "DA-1", "2026-01-21", 700))
  suez
}

test "a voyage that has arrived is flagged while any item is awaited" {
  with_voyages(office => {
    suez = office.post_three_items()
    expect office.flags("V1") == `["overdue"]`
    _ = post(office.ship, arrival("V1", "2026-02-11"))
    expect office.flags("V1") == `["invoice_awaited","fuel_missing"]`
    found = office.analyst.get("/voyages?flag=invoice_awaited")
    expect found.int_at("items.size") == 1 and found.text_at("items.0.voyage") == "V1"
    expect found.text_at("items.0.status") == "finished"
    office.close("2026-01")

    _ = post(office.clerk, expense("V1", "SIN", "DA-2", "2026-01-21", 0, final: true))
    expect office.flags("V1") == `["invoice_awaited","fuel_missing"]`
    expect withdraw(office.clerk, suez).status() == 201
    expect office.flags("V1") == `["fuel_missing"]`
    expect listed_items(office, "").map(it => it.text_at("item")) == ["SIN", "AGENT"]
  })
}

test "an item with nothing left accrued is still awaited, and its flag comes last" {
  with_voyages(office => {
    _ = post(office.clerk, accrual("V2", "SIN", "2026-01-21", 100))
    _ = post(office.clerk, expense("V2", "SIN", "DA-1", "2026-01-21", 100))
    _ = post(office.ship, arrival("V2", "2026-02-11"))
    expect office.flags("V2") == `["departure_missing","invoice_awaited"]`
  })
}

test "the office lists the items, in pages, by voyage or by whether they are awaited" {
  with_voyages(office => {
    _ = office.post_three_items()
    lines: List<Text> = [
      `{"voyage":"V1","item":"SIN","accrual":50000.00,"invoiced":60000.00,`
        + `"accrued":0.00,"expenses":60000.00,"awaited":true}`,
      `{"voyage":"V1","item":"SUEZ","accrual":300000.00,"invoiced":0.00,`
        + `"accrued":300000.00,"expenses":300000.00,"awaited":true}`,
      `{"voyage":"V2","item":"AGENT","accrual":0.00,"invoiced":700.00,`
        + `"accrued":0.00,"expenses":700.00,"awaited":false}`,
    ]

    for limit in ["", "limit=1"] {
      expect listed_items(office, limit).map(it => it.body) == lines
      for query in ["awaited=true", "voyage=V1"] {
        expect listed_items(office, "{query}&{limit}").map(it => it.body) == lines[..2]
      }

      for query in ["awaited=false", "voyage=V2"] {
        expect listed_items(office, "{query}&{limit}").map(it => it.body) == lines[2..]
      }
    }

    for query in ["voyage=V", "voyage=V2&awaited=true"] {
      expect listed_items(office, query).is_empty()
    }

    for query in ["awaited=maybe", "limit=501"] {
      expect office.analyst.get("/expenses?{query}").status() == 400
    }
  })
}

test "items are listed by the bytes of their voyage, and then of their name" {
  with_voyages(office => {
    expect office.clerk.post("/voyages", `{"voyage":"V1-","ship":"A","route":"R"}`).status() == 201
    in_order = [("V1", "10"), ("V1", "9"), ("V1", "A"), ("V1", "A-"), ("V1", "_"), ("V1-", "-")]
    for at, (voyage, item) in reverse in_order {
      _ = post(office.clerk, expense(voyage, item, "DA-1", "2026-01-21", Money.units(at)))
    }

    expect listed_items(office, "limit=4").map(it => it.json_at("invoiced"))
      == ["0.00", "0.01", "0.02", "0.03", "0.04", "0.05"]
  })
}
