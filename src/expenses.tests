import server/scenarios { Reply, TestClient, wait }
import ./scene { arrival, departure, expense, freight, holder, post, replace, withdraw }

with scenarios

data Office { clerk: TestClient, controller: TestClient, analyst: TestClient, ship: TestClient }

// The books begin in January 2026. The ship A has V1 and V2, and half of V1 lies in January.
fn with_voyages(run: fn(Office)) {
  scene.with_server(() => {
    (clerk, controller) = (holder("CHEN", "clerk"), holder("CORA", "controller"))
    expect controller.post("/books", `{"first_month":"2026-01"}`).status() == 201
    expect clerk.post("/ships", `{"ship":"A","fallback_price":700}`).status() == 201
    for voyage in ["V1", "V2"] {
      body = `{"voyage":"NAME","ship":"A","route":"R"}`.replace("NAME", voyage)
      expect clerk.post("/voyages", body).status() == 201
    }

    ship = scene.ship_holder("A", "A")
    _ = post(ship, departure("V1", "2026-01-22", "2026-02-11"))
    _ = post(clerk, freight("V1", "F1", 1_000_000))
    run(Office { clerk, controller, analyst: holder("ANA", "analyst"), ship })
  })
}

fn Office.close(self, month: Str) {
  expect @controller.post("/months/{month}/close", "").status() == 200
}

// Returns the expenses, the accrued part and the profit at `path`.
fn costs(reply: Reply, path: Str) -> Text {
  ["expenses", "accrued", "profit"].map(name => reply.json_at("{path}.{name}")).join(" ")
}

// Returns each correction's voyage, costs and cause.
fn Office.corrections(self, month: Str) -> List<(Text, Text, Text)> {
  page = @analyst.get("/months/{month}/corrections")
  List.filled_by(
    page.int_at("items.size"),
    at => (
      page.text_at("items.{at}.voyage"),
      costs(page, "items.{at}.change"),
      page.text_at("items.{at}.cause.id"),
    ),
  )
}

test "an expense counts in its own month, and a late one is a correction" {
  with_voyages(office => {
    _ = post(office.clerk, expense("V2", "SIN", "DA-1", "2026-02-01", 700))
    _ = post(office.clerk, expense("V2", "SIN", "DA-2", "2026-02-01T00:00:00.000001+08:00", 20))
    office.close("2026-01")
    late = post(office.clerk, expense("V2", "SIN", "CN-1", "2026-01-15", -50))
    expect office.corrections("2026-02") == [("V2", "-50.00 0.00 50.00", late)]

    report = office.analyst.get("/voyages/V2")
    expect ["months.0.total", "months.1.own", "actual"].map(path => costs(report, path))
      == ["700.00 0.00 -700.00", "20.00 0.00 -20.00", "670.00 0.00 -670.00"]
  })
}

// V2 has booked its actual total of zero all along, and yet two closes have something to enter.
test "an invoice and a credit that cancel out each count in their own month" {
  with_voyages(office => {
    _ = post(office.clerk, expense("V2", "SIN", "DA-1", "2026-03-10", 700))
    _ = post(office.clerk, expense("V2", "SIN", "CN-1", "2026-04-10", -700))
    for month in 1..=5 {
      expect costs(office.analyst.get("/months/2026-03"), "fleet.own") == "700.00 0.00 -700.00"
      expect costs(office.analyst.get("/months/2026-04"), "fleet.own") == "-700.00 0.00 700.00"
      both = office.analyst.get("/routes?from=2026-03&to=2026-04")
      expect costs(both, "routes.0.total") == "0.00 0.00 0.00"
      office.close("2026-0{month}")
    }
  })
}

test "a voyage isn't finished while it has an expense in a month that hasn't begun" {
  with_voyages(office => {
    _ = post(office.ship, arrival("V1", "2026-02-11"))
    scenarios.move_clock(24h * 30 + 6h + 57m)  // to three minutes before April
    _ = post(office.clerk, expense("V1", "SIN", "DA-1", "2027-04-01T00:01:00+08:00", 700))
    expect office.analyst.get("/voyages/V1").text_at("status") == "in_progress"

    wait(5m)
    report = office.analyst.get("/voyages/V1")
    expect report.text_at("status") == "finished"
    expect report.json_at("to_date") == report.json_at("actual")
  })
}

test "an expense's reference is compared only within its voyage and item" {
  with_voyages(office => {
    _ = post(office.clerk, expense("V1", "SIN", "DA-1", "2026-01-21", 100))
    again = office.clerk.post("/facts", expense("V1", "SIN", "da-1", "2026-01-25", 5))
    expect again.status() == 409 and again.text_at("error") == "duplicate"

    others = [
      ("V1", "RTM", "DA-1"),
      ("V2", "SIN", "DA-1"),
      ("V1", "SIN", "F1"),
      ("V1", "SIN", "12"),
      ("V1", "SIN1", "2"),
    ]
    for (voyage, item, reference) in others {
      _ = post(office.clerk, expense(voyage, item, reference, "2026-01-21", 100))
    }
  })
}

test "an expense needs every field, within its limits" {
  with_voyages(office => {
    bad = [
      expense("V1", "sin", "DA-2", "2026-01-21", 100),
      expense("V1", "SIN", "DA-2", "2026-01-21", 100).replace(`,"final":false`, ""),
      expense("V1", "SIN", "DA-2\u{200B}", "2026-01-21", 100),
      expense("V1", "SIN", "DA-2", "1999-12-31", 100),
      expense("V1", "SIN", "DA-2", "2026-01-21", 1_000_000_000.01),
      expense("V1", "SIN", "DA-2", "2026-01-21", -1_000_000_000.01),
    ]

    for event in bad { expect office.clerk.post("/facts", event).status() == 400 }
    early = office.clerk.post("/facts", expense("V1", "SIN", "DA-2", "2027-03-02T09:00:00Z", 100))
    expect early.status() == 422 and early.text_at("error") == "in_the_future"
  })
}
