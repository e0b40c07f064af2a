// A voyage's flags, on the running server. The first three are also tested with the search, in
// voyage_routes.tests.
import server/scenarios
import ./scene {
  Company, accrual, arrival, burn, departure, estimate, expense, expenses_and_profit, freight, post,
  replace, with_line, withdraw,
}

with scenarios

// V1 is charged 200,000.
fn with_charged_voyage(run: fn(Company)) {
  with_line(line => {
    _ = post(line.clerk, freight("V1", "F1", 200_000))
    run(line)
  })
}

test "a fee on a voyage that never sails is flagged until the ship posts an arrival" {
  with_line(line => {
    _ = post(line.clerk, freight("V2", "CANCEL", 25_000))
    line.close("2026-01")
    expect line.flags("V2") == `["freight_unearned"]`
    found = line.analyst.get("/voyages?flag=freight_unearned")
    expect found.int_at("items.size") == 1 and found.text_at("items.0.voyage") == "V2"
    expect found.json_at("items.0.flags") == `["freight_unearned"]`

    credit = post(line.clerk, freight("V2", "CN-1", -25_000))
    expect line.flags("V2") == "[]"
    expect withdraw(line.clerk, credit).status() == 201
    expect line.flags("V2") == `["freight_unearned"]`

    _ = post(line.merlion, arrival("V2", "2026-02-15"))
    expect line.flags("V2") == `["departure_missing"]`
    february = line.analyst.get("/months/2026-02")
    expect february.text_at("voyages.0.voyage") == "V2"
    expect february.json_at("voyages.0.own.revenue") == "25000.00"
  })
}

test "a net credit is flagged too, while no departure stands" {
  with_line(line => {
    scene.set_clock_to_march_2026()
    _ = post(line.clerk, freight("V1", "CN-1", -500))
    expect line.flags("V1") == `["freight_unearned"]`
    left = post(line.merlion, departure("V1", "2026-01-10", "2026-04-01"))
    expect line.flags("V1") == "[]"
    expect withdraw(line.merlion, left).status() == 201
    expect line.flags("V1") == `["freight_unearned"]`
  })
}

test "an estimate or a burn doesn't clear the flag for unearned freight" {
  with_line(line => {
    _ = post(line.clerk, freight("V1", "F1", 0.01))
    _ = post(line.merlion, estimate("V1", "2026-01-10", "2026-01-20"))
    _ = post(line.merlion, burn("V1", "2026-01-15", 1))
    expect line.flags("V1") == `["fuel_shortfall","overdue","departure_missing","freight_unearned"]`
  })
}

test "a voyage that has arrived is flagged while any item is awaited" {
  with_charged_voyage(line => {
    _ = post(line.merlion, departure("V1", "2026-01-22", "2026-02-11"))
    suez = post(line.clerk, accrual("V1", "SUEZ", "2026-01-21", 300_000))
    _ = post(line.clerk, accrual("V1", "SIN", "2026-01-21", 50_000))
    _ = post(line.clerk, expense("V1", "SIN", "DA-1", "2026-01-21", 60_000))
    _ = post(line.clerk, expense("V2", "AGENT", "DA-1", "2026-01-21", 700))
    expect line.flags("V1") == `["overdue"]`
    _ = post(line.merlion, arrival("V1", "2026-02-11"))
    expect line.flags("V1") == `["invoice_awaited","fuel_missing"]`
    found = line.analyst.get("/voyages?flag=invoice_awaited")
    expect found.int_at("items.size") == 1 and found.text_at("items.0.voyage") == "V1"
    expect found.text_at("items.0.status") == "finished"
    line.close("2026-01")

    _ = post(line.clerk, expense("V1", "SIN", "DA-2", "2026-01-21", 0, final: true))
    expect line.flags("V1") == `["invoice_awaited","fuel_missing"]`
    expect withdraw(line.clerk, suez).status() == 201
    expect line.flags("V1") == `["fuel_missing"]`
    expect scene.items_of(line.analyst.get("/expenses")).map(it => it.text_at("item"))
      == ["SIN", "AGENT"]
  })
}

test "an item with nothing left accrued is still awaited" {
  with_charged_voyage(line => {
    _ = post(line.clerk, accrual("V2", "SIN", "2026-01-21", 100))
    _ = post(line.clerk, expense("V2", "SIN", "DA-1", "2026-01-21", 100))
    _ = post(line.merlion, arrival("V2", "2026-02-11"))
    expect line.flags("V2") == `["departure_missing","invoice_awaited"]`
  })
}

test "a finish with a mistyped year is flagged until an estimate mends it" {
  with_charged_voyage(line => {
    _ = post(line.merlion, departure("V1", "2026-01-02", "2062-01-12"))
    expect line.flags("V1") == `["long_voyage"]`
    expect scene.voyages_found(line.analyst, "flag=long_voyage") == ["V1"]
    line.close("2026-01")
    expect line.analyst.get("/months/2026-01").json_at("fleet.total.revenue") == "455.96"

    mended = post(line.merlion, estimate("V1", "2026-01-05", "2026-01-12"))
    expect line.flags("V1") == `["overdue"]`
    corrections = line.analyst.get("/months/2026-02/corrections")
    expect corrections.json_at("items.0.change.revenue") == "199544.04"
    expect withdraw(line.merlion, mended).status() == 201
    expect line.flags("V1") == `["long_voyage"]`
  })
}

test "a voyage is long from a microsecond over 180 days, and its arrival overrides an estimate" {
  with_charged_voyage(line => {
    _ = post(line.merlion, departure("V1", "2026-01-02", "2026-07-01"))
    expect line.flags("V1") == `["overdue"]`
    _ = post(line.merlion, estimate("V1", "2026-01-03", "2026-07-01T00:00:00.000001+08:00"))
    expect line.flags("V1") == `["overdue","long_voyage"]`
    _ = post(line.merlion, arrival("V1", "2026-01-12"))
    expect line.flags("V1") == `["fuel_missing"]`
  })
}

test "a voyage with no departure isn't long" {
  with_charged_voyage(line => {
    _ = post(line.merlion, estimate("V2", "2026-01-03", "2062-01-12"))
    expect line.flags("V2") == `["departure_missing"]`
  })
}

test "a departure with a mistyped year is flagged until it's replaced" {
  with_charged_voyage(line => {
    left = post(line.merlion, departure("V1", "2006-03-22", "2006-04-11"))
    _ = post(line.merlion, arrival("V1", "2026-04-11"))
    expect line.flags("V1") == `["long_voyage","fuel_missing"]`

    expect replace(line.merlion, left, departure("V1", "2026-03-22", "2026-04-11")).status() == 201
    expect line.flags("V1") == `["fuel_missing"]`
    expect line.analyst.get("/months/2026-03").json_at("fleet.total.revenue") == "100000.00"
  })
}

test "a voyage that has departed and arrived is flagged while it has no burn of its own" {
  with_charged_voyage(line => {
    _ = post(line.clerk, scene.purchase("MERLION", "B1", "2026-01-01", 100, 60_000))
    left = post(line.merlion, departure("V1", "2026-01-02", "2026-01-22"))
    _ = post(line.merlion, burn("V2", "2026-01-05", 10))
    expect line.flags("V1") == `["overdue"]`

    _ = post(line.merlion, arrival("V1", "2026-01-22"))
    expect line.analyst.get("/voyages/V1").text_at("status") == "finished"
    expect line.flags("V1") == `["fuel_missing"]`
    expect scene.voyages_found(line.analyst, "flag=fuel_missing") == ["V1"]

    burned = post(line.merlion, burn("V1", "2026-01-23", 10))
    expect line.flags("V1") == "[]"
    expect line.analyst.get("/voyages/V1").json_at("actual.fuel_cost") == "6000.00"
    expect replace(line.merlion, burned, burn("V2", "2026-01-23", 10)).status() == 201
    expect line.flags("V1") == `["fuel_missing"]`
    expect withdraw(line.merlion, left).status() == 201
    expect line.flags("V1") == `["departure_missing"]`
  })
}

test "the accrual for a second call at a port is flagged until it has an item of its own" {
  is_invoice_first = each(true, false)
  with_charged_voyage(line => {
    invoice = expense("V2", "SIN", "DA-1", "2026-03-02", 8000, final: true)
    if is_invoice_first { _ = post(line.clerk, invoice) }
    accrued = post(line.clerk, accrual("V2", "SIN", "2026-04-20", 50_000))
    if not is_invoice_first { _ = post(line.clerk, invoice) }
    expect expenses_and_profit(line.analyst.get("/voyages/V2"), "actual") == "8000.00 0.00 -8000.00"
    expect line.flags("V2") == `["accrual_ignored"]`
    expect scene.voyages_found(line.analyst, "flag=accrual_ignored") == ["V2"]
    expect line.analyst.get("/expenses?awaited=true").int_at("items.size") == 0

    own_item = accrual("V2", "SIN-2", "2026-04-20", 50_000)
    expect replace(line.clerk, accrued, own_item).status() == 201
    expect line.flags("V2") == "[]"
    expect expenses_and_profit(line.analyst.get("/voyages/V2"), "actual")
      == "58000.00 50000.00 -58000.00"
  })
}

test "an accrual is flagged from a microsecond over 72 hours after its item's last final expense" {
  with_charged_voyage(line => {
    first = post(line.clerk, expense("V2", "SIN", "DA-1", "2026-03-02", 8000, final: true))
    accrued = post(line.clerk, accrual("V2", "SIN", "2026-03-05", 9000))
    expect line.flags("V2") == "[]"
    later = accrual("V2", "SIN", "2026-03-05T00:00:00.000001+08:00", 9000)
    expect replace(line.clerk, accrued, later).status() == 201
    expect line.flags("V2") == `["accrual_ignored"]`

    _ = post(line.clerk, expense("V2", "SIN", "DA-2", "2026-03-05", 1000))
    expect line.flags("V2") == `["accrual_ignored"]`
    last = post(line.clerk, expense("V2", "SIN", "DA-3", "2026-03-05", 0, final: true))
    expect line.flags("V2") == "[]"
    expect withdraw(line.clerk, last).status() == 201
    expect line.flags("V2") == `["accrual_ignored"]`

    expect withdraw(line.clerk, first).status() == 201
    expect line.flags("V2") == "[]"
    expect expenses_and_profit(line.analyst.get("/voyages/V2"), "actual")
      == "9000.00 8000.00 -9000.00"
  })
}
