import server/scenarios { move_clock, wait }
import ./scene { Company, arrival, burn, departure, estimate, freight, post, purchase, with_line }

with scenarios

test "a shortfall is flagged until a purchase that was aboard in time is posted" {
  with_line(line => {
    _ = post(line.clerk, purchase("MERLION", "B1", "2026-01-10", 100, 50_000))
    _ = post(line.clerk, purchase("ORCHID", "B1", "2026-01-10", 100, 50_000))
    burned = post(line.merlion, burn("V1", "2026-01-20", 130))
    later = post(line.clerk, purchase("MERLION", "B3", "2026-01-21", 100, 70_000))

    flagged = line.analyst.get("/ships/MERLION/fuel")
    expect flagged.text_at("shortfalls.0.fact") == burned
    expect flagged.json_at("shortfalls.0.short_tonnes") == "30.000"
    expect flagged.json_at("shortfalls.0.short_cost") == "15000.00"
    expect flagged.int_at("aboard.size") == 1 and flagged.text_at("aboard.0.fact") == later

    missing = post(line.clerk, purchase("MERLION", "B2", "2026-01-20", 50, 30_000))
    covered = line.analyst.get("/ships/MERLION/fuel")
    expect covered.int_at("shortfalls.size") == 0
    expect covered.text_at("aboard.0.fact") == missing
    expect covered.json_at("aboard.0.value") == "12000.00"
    expect line.merlion.get("/ships/MERLION/fuel").status() == 403
  })
}

test "each late fact is corrected in the first open month, and named as the cause" {
  with_line(line => {
    _ = post(line.merlion, departure("V1", "2026-01-22", "2026-02-11"))
    _ = post(line.clerk, freight("V1", "F1", 1000))
    line.close("2026-01")

    charge = post(line.clerk, freight("V1", "F2", 200))
    delay = post(line.merlion, estimate("V1", "2026-02-05", "2026-02-21"))
    _ = post(line.merlion, burn("V1", "2026-02-06", 10))  // This one isn't late.

    expect line.analyst.get("/months/2026-01/corrections").int_at("items.size") == 0
    found = line.analyst.get("/months/2026-02/corrections")
    expect found.int_at("items.size") == 2
    expect found.text_at("items.0.cause.id") == charge
    expect found.json_at("items.0.change.revenue") == "100.00"
    expect found.text_at("items.1.cause.id") == delay
    expect found.json_at("items.1.change.revenue") == "-200.00"
    expect line.analyst.get("/voyages/V1/corrections").json_at("items") == found.json_at("items")
  })
}

test "a late burn on one voyage reprices the next voyage's fuel" {
  with_line(line => {
    _ = post(line.clerk, purchase("MERLION", "B1", "2026-01-02", 10, 5000))
    _ = post(line.clerk, purchase("MERLION", "B2", "2026-01-03", 10, 6000))
    _ = post(line.merlion, burn("V2", "2026-01-20", 10))
    line.close("2026-01")

    late = post(line.merlion, burn("V1", "2026-01-10", 4))
    for (voyage, cost) in [("V1", "2000.00"), ("V2", "400.00")] {
      found = line.analyst.get("/voyages/{voyage}/corrections")
      expect found.int_at("items.size") == 1 and found.text_at("items.0.cause.id") == late
      expect found.json_at("items.0.change.fuel_cost") == cost
    }
  })
}

test "moving a purchase to another ship corrects both, and withdrawing it flags the fuel again" {
  with_line(line => {
    id = post(line.clerk, purchase("MERLION", "B1", "2026-01-02", 10, 5000))
    _ = post(line.merlion, burn("V1", "2026-01-20", 10))
    _ = post(line.orchid, burn("V3", "2026-01-20", 10))
    line.close("2026-01")

    moved = scene.replace(line.clerk, id, purchase("ORCHID", "B1", "2026-01-02", 10, 5000))
    lost = line.analyst.get("/voyages/V1/corrections")
    expect lost.json_at("items.0.change.fuel_cost") == "2000.00"
    expect lost.json_at("items.0.change.short_tonnes") == "10.000"
    expect lost.text_at("items.0.cause.replaces") == id

    withdrawal = scene.withdraw(line.clerk, moved.text_at("id"))
    gained = line.analyst.get("/voyages/V3/corrections")
    expect gained.json_at("items.0.change.short_tonnes") == "-10.000"
    expect gained.json_at("items.1.change.short_tonnes") == "10.000"
    expect gained.text_at("items.1.cause.id") == withdrawal.text_at("id")
  })
}

test "a correction that only reprices a shortfall doesn't flag its line" {
  with_line(line => {
    id = post(line.clerk, purchase("MERLION", "B1", "2026-01-01", 10, 5000))
    _ = post(line.merlion, burn("V1", "2026-01-20", 30))
    line.close("2026-01")
    dearer = purchase("MERLION", "B1", "2026-01-01", 10, 6000)
    expect scene.replace(line.clerk, id, dearer).status() == 201

    february = line.analyst.get("/months/2026-02")
    expect february.json_at("voyages.0.corrections.fuel_cost") == "3000.00"
    expect february.json_at("voyages.0.corrections.short_cost") == "2000.00"
    expect february.json_at("voyages.0.corrections.short_tonnes") == "0.000"
    expect february.json_at("voyages.0.has_shortfall") == "false"
    expect line.flags("V1") == `["fuel_shortfall"]`
  })
}

test "a shortfall that comes and is cleared within a month still flags its line" {
  with_line(line => {
    line.close("2026-01")
    _ = post(line.merlion, burn("V1", "2026-01-20", 10))
    _ = post(line.clerk, purchase("MERLION", "B1", "2026-01-01", 10, 5000))
    expect scene.corrections(line.analyst, "2026-02").map(it => it.json_at("change.fuel_cost"))
      == ["7000.00", "-2000.00"]

    february = line.analyst.get("/months/2026-02")
    expect february.json_at("voyages.0.total.fuel_cost") == "5000.00"
    expect february.json_at("voyages.0.total.short_tonnes") == "0.000"
    expect february.json_at("voyages.0.has_shortfall") == "true"
    expect line.flags("V1") == "[]"
  })
}

test "burns at one instant go by voyage, and even a token purchase prices a later shortfall" {
  with_line(line => {
    _ = post(line.clerk, purchase("MERLION", "B1", "2026-01-01", 10, 5000))
    _ = post(line.clerk, purchase("MERLION", "B2", "2026-01-02", 10, 6000))
    for voyage in ["V2", "V1"] { _ = post(line.merlion, burn(voyage, "2026-01-05", 10)) }
    expect line.analyst.get("/voyages/V1").json_at("actual.fuel_cost") == "5000.00"
    expect line.analyst.get("/voyages/V2").json_at("actual.fuel_cost") == "6000.00"

    _ = post(line.clerk, purchase("MERLION", "B3", "2026-01-06", 0.001, 0.01))
    _ = post(line.merlion, burn("V2", "2026-01-07", 1000))
    report = line.analyst.get("/voyages/V2")
    expect ["fuel_cost", "short_tonnes", "short_cost"].map(name => report.json_at("actual.{name}"))
      == ["16000.00", "999.999", "9999.99"]
  })
}

// Half of V1 lies in January, and all of V3, which is on the same route.
fn sail(line: Company) {
  _ = post(line.clerk, purchase("MERLION", "B1", "2026-01-20", 100, 50_000))
  _ = post(line.merlion, departure("V1", "2026-01-22", "2026-02-11"))
  _ = post(line.clerk, freight("V1", "F1", 100_000))
  _ = post(line.merlion, burn("V1", "2026-02-01", 40))
  _ = post(line.merlion, burn("V1", "2026-02-02", 10))
  _ = post(line.orchid, departure("V3", "2026-01-05", "2026-01-09"))
  _ = post(line.orchid, arrival("V3", "2026-01-10"))
  _ = post(line.orchid, burn("V3", "2026-01-10", 1))
  _ = post(line.clerk, freight("V3", "F1", 1000))
}

test "a month shows profit by voyage and route, and closing it fixes what it showed" {
  with_line(line => {
    scene.set_clock_to_march_2026()
    sail(line)
    preview = line.analyst.get("/months/2026-01")
    expect preview.json_at("is_closed") == "false"
    expect preview.json_at("voyages.0.total.profit") == "30000.00"
    expect preview.json_at("voyages.0.has_shortfall") == "false"
    expect preview.json_at("voyages.1.total.profit") == "300.00"
    expect preview.json_at("voyages.1.has_shortfall") == "true"
    expect preview.json_at("routes.0.total.profit") == "30300.00"

    line.close("2026-01")
    closed = line.analyst.get("/months/2026-01")
    expect closed.text_at("closed_by") == "CORA"
    expect closed.json_at("voyages") == preview.json_at("voyages")

    _ = post(line.merlion, arrival("V1", "2026-02-16"))
    _ = post(line.clerk, purchase("ORCHID", "B1", "2026-01-01", 10, 4000))
    february = line.analyst.get("/months/2026-02")
    expect february.json_at("voyages.0.own.revenue") == "60000.00"
    expect february.json_at("voyages.0.corrections.revenue") == "-10000.00"
    expect february.json_at("voyages.1.corrections.profit") == "300.00"
    expect line.analyst.get("/months/2026-01").body == closed.body

    both = line.analyst.get("/routes?from=2026-01&to=2026-03")
    expect both.json_at("routes.0.total.profit") == "75600.00"
    expect both.json_at("fleet.total.short_tonnes") == "0.000"
  })
}

test "the current month has only the revenue that has been earned so far" {
  with_line(line => {
    scene.set_clock_to_march_2026()
    _ = post(line.merlion, departure("V1", "2026-03-01T09:00:00Z", "2026-03-11T09:00:00Z"))
    _ = post(line.clerk, freight("V1", "F1", 100))
    wait(24h * 3)
    expect line.analyst.get("/months/2026-03").json_at("fleet.total.revenue") == "30.00"
  })
}

test "months outside the books aren't reported, and have no corrections" {
  with_line(line => {
    scene.set_clock_to_march_2026()
    analyst = line.analyst
    for month in ["2025-12", "2026-04", "2099-01", "0000-01", "9999-12", "2026-13"] {
      expect analyst.get("/months/{month}").status() == 404
    }

    for month in ["2025-12", "2099-01"] {
      listed = analyst.get("/months/{month}/corrections")
      expect listed.status() == 200 and listed.int_at("items.size") == 0
    }

    expect analyst.get("/routes?from=2026-02&to=2026-01").status() == 400
  })
}

test "a closed month is still there after the clock is set back" {
  with_line(line => {
    scene.set_clock_to_march_2026()
    sail(line)
    for month in ["2026-01", "2026-02"] { line.close(month) }
    before = line.analyst.get("/months/2026-02").body
    move_clock(24h * -40)
    expect line.analyst.get("/months/2026-02").body == before
  })
}

test "a period is closed once all of its months are, and then stays as it was" {
  with_line(line => {
    sail(line)
    period = "/routes?from=2026-01&to=2026-02"
    line.close("2026-01")
    expect line.analyst.get(period).json_at("is_closed") == "false"

    line.close("2026-02")
    closed = line.analyst.get(period)
    expect closed.json_at("is_closed") == "true"
    _ = post(line.clerk, freight("V1", "F2", 500))
    expect line.analyst.get(period).body == closed.body
  })
}

test "a closed month's corrections come in pages, and say who amended what and why" {
  with_line(line => {
    sail(line)
    line.close("2026-01")
    charge = post(line.clerk, freight("V1", "F2", 500))
    mended = scene.replace(scene.holder("LIM", "clerk"), charge, freight("V1", "F2", 50))
    line.close("2026-02")
    february = line.analyst.get("/months/2026-02")
    expect ["voyage", "ship", "route"].map(name => february.text_at("voyages.0.{name}"))
      == ["V1", "MERLION", "SIN-RTM"]

    first = line.analyst.get("/months/2026-02/corrections?limit=1")
    expect first.text_at("items.0.cause.id") == charge
    rest = "/months/2026-02/corrections?cursor={first.text_at("next")}"
    second = line.analyst.get(rest)
    expect second.int_at("items.size") == 1
    expect ["replaces", "posted_by", "reason"].map(name => second.text_at("items.0.cause.{name}"))
      == [charge, "LIM", "mistyped"]

    expect scene.withdraw(line.clerk, mended.text_at("id")).text_at("posted_by") == "CHEN"
    expect line.analyst.get(rest).body == second.body
  })
}
