// The flags that point to a wrong profit, on the running server.
import server/scenarios
import ./scene { Company, arrival, burn, departure, estimate, post, replace, withdraw }

with scenarios

// The books begin in January 2026, and V1 is charged 200,000.
fn with_line(run: fn(Company)) {
  scene.with_server(() => {
    line = scene.set_up_line(first_month: "2026-01")
    _ = post(line.clerk, scene.freight("V1", "F1", 200_000))
    run(line)
  })
}

test "a finish with a mistyped year is flagged until an estimate mends it" {
  with_line(line => {
    _ = post(line.merlion, departure("V1", "2026-01-02", "2062-01-12"))
    expect line.flags("V1") == `["long_voyage"]`
    expect scene.flagged(line.analyst, "long_voyage") == ["V1"]
    line.close("2026-01")
    expect line.analyst.get("/months/2026-01").json_at("fleet.total.revenue") == "455.96"

    mended = post(line.merlion, estimate("V1", "2026-01-05", "2026-01-12"))
    expect line.flags("V1") == `["overdue"]`
    corrections = line.analyst.get("/months/2026-02/corrections")
    expect corrections.json_at("items.0.change.revenue") == "199544.04"
    expect withdraw(line.merlion, mended).status() == 201
    expect line.flags("V1") == `["long_voyage"]`
  })
}

test "a voyage is long from a microsecond over 180 days, and its arrival overrides an estimate" {
  with_line(line => {
    _ = post(line.merlion, departure("V1", "2026-01-02", "2026-07-01"))
    expect line.flags("V1") == `["overdue"]`
    _ = post(line.merlion, estimate("V1", "2026-01-03", "2026-07-01T00:00:00.000001+08:00"))
    expect line.flags("V1") == `["overdue","long_voyage"]`
    _ = post(line.merlion, arrival("V1", "2026-01-12"))
    expect line.flags("V1") == `["fuel_missing"]`
  })
}

test "a voyage with no departure isn't long" {
  with_line(line => {
    _ = post(line.merlion, estimate("V2", "2026-01-03", "2062-01-12"))
    expect line.flags("V2") == `["departure_missing"]`
  })
}

test "a departure with a mistyped year is flagged until it's replaced" {
  with_line(line => {
    left = post(line.merlion, departure("V1", "2006-03-22", "2006-04-11"))
    _ = post(line.merlion, arrival("V1", "2026-04-11"))
    expect line.flags("V1") == `["long_voyage","fuel_missing"]`

    expect replace(line.merlion, left, departure("V1", "2026-03-22", "2026-04-11")).status() == 201
    expect line.flags("V1") == `["fuel_missing"]`
    expect line.analyst.get("/months/2026-03").json_at("fleet.total.revenue") == "100000.00"
  })
}

test "a voyage that has departed and arrived is flagged while it has no burn of its own" {
  with_line(line => {
    _ = post(line.clerk, scene.purchase("MERLION", "B1", "2026-01-01", 100, 60_000))
    left = post(line.merlion, departure("V1", "2026-01-02", "2026-01-22"))
    _ = post(line.merlion, burn("V2", "2026-01-05", 10))
    expect line.flags("V1") == `["overdue"]`

    _ = post(line.merlion, arrival("V1", "2026-01-22"))
    expect line.analyst.get("/voyages/V1").text_at("status") == "finished"
    expect line.flags("V1") == `["fuel_missing"]`
    expect scene.flagged(line.analyst, "fuel_missing") == ["V1"]

    burned = post(line.merlion, burn("V1", "2026-01-23", 10))
    expect line.flags("V1") == "[]"
    expect line.analyst.get("/voyages/V1").json_at("actual.fuel_cost") == "6000.00"
    expect replace(line.merlion, burned, burn("V2", "2026-01-23", 10)).status() == 201
    expect line.flags("V1") == `["fuel_missing"]`
    expect withdraw(line.merlion, left).status() == 201
    expect line.flags("V1") == `["departure_missing"]`
  })
}
