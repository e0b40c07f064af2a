import server/scenarios
import ./scene { arrival, burn, departure, freight, post, purchase, with_line }

with scenarios

test "a finished voyage's months add up to its totals, though thirds don't divide" {
  with_line(line => {
    scene.set_clock_to_march_2026()
    _ = post(line.clerk, purchase("MERLION", "B1", "2025-12-01", 3, 1000))
    _ = post(line.merlion, departure("V1", "2025-12-01", "2026-03-04"))
    _ = post(line.clerk, freight("V1", "F1", 100))
    _ = post(line.merlion, burn("V1", "2026-01-15", 1))
    line.close("2026-01")
    _ = post(line.merlion, burn("V1", "2026-02-15", 1))
    line.close("2026-02")
    expect line.analyst.get("/voyages/V1").text_at("status") == "in_progress"

    _ = post(line.merlion, arrival("V1", "2026-03-01T12:00:00+08:00"))
    _ = post(line.merlion, burn("V1", "2026-01-01", 1))
    _ = post(line.clerk, freight("V1", "CREDIT", -0.01))
    report = line.analyst.get("/voyages/V1")
    expect report.text_at("status") == "finished"
    expect report.json_at("to_date") == report.json_at("actual")
    expect report.json_at("actual.profit") == "-900.01"

    // December is before the books begin, so its share came into January as a correction.
    expect report.json_at("months.0.corrections.revenue") == "33.33"
    revenues = [0, 1, 2].map(at => report.json_at("months.{at}.total.revenue"))
    expect revenues == ["66.67", "30.10", "3.22"]
  })
}

test "voyages are found by ship, route and flag" {
  with_line(line => {
    _ = post(line.merlion, departure("V1", "2026-01-01", "2026-02-01"))
    _ = post(line.merlion, arrival("V2", "2026-02-20"))
    _ = post(line.orchid, burn("V3", "2026-01-15", 1))
    searches = [
      ("flag=overdue", "V1"),
      ("flag=departure_missing", "V2"),
      ("flag=fuel_shortfall", "V3"),
      ("route=RTM-SIN", "V2"),
      ("ship=ORCHID", "V3"),
      ("ship=MERLION&route=SIN-RTM", "V1"),
    ]

    for (query, voyage) in searches {
      found = line.analyst.get("/voyages?{query}")
      expect found.int_at("items.size") == 1 and found.text_at("items.0.voyage") == voyage
    }

    cursor = line.analyst.get("/voyages?limit=2").text_at("next")
    expect line.analyst.get("/voyages?cursor={cursor}").text_at("items.0.status") == "not_departed"
    expect line.merlion.get("/voyages/V1").status() == 403
  })
}

test "a voyage shows its dates and totals, and its closed months stay as they were" {
  with_line(line => {
    _ = post(line.clerk, purchase("MERLION", "B1", "2026-01-01", 3, 1500))
    _ = post(line.merlion, departure("V1", "2026-01-22", "2026-02-11"))
    _ = post(line.clerk, freight("V1", "F1", 9000))
    line.close("2026-01")
    january = line.analyst.get("/voyages/V1").json_at("months.0")

    _ = post(line.merlion, burn("V1", "2026-01-25", 5))
    _ = post(line.merlion, arrival("V1", "2026-02-16"))
    report = line.analyst.get("/voyages/V1")
    expect report.json_at("months.0") == january
    expect [0, 1].map(at => report.json_at("months.{at}.is_closed")) == ["true", "false"]
    expect ["ship", "route"].map(name => report.text_at(name)) == ["MERLION", "SIN-RTM"]
    expect ["departure", "expected_finish", "arrival"].map(name => report.text_at(name))
      == ["2026-01-21T16:00:00.000Z", "2026-02-10T16:00:00.000Z", "2026-02-15T16:00:00.000Z"]

    amounts = ["revenue", "fuel_cost", "profit", "fuel_tonnes", "short_tonnes", "short_cost"]
    expect amounts.map(name => report.json_at("actual.{name}"))
      == ["9000.00", "2500.00", "6500.00", "5.000", "2.000", "1000.00"]
  })
}
