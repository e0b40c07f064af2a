// The flags that point to a wrong profit, on the running server.
import server/scenarios
import ./scene { Company, arrival, departure, estimate, post, withdraw }

with scenarios

// The books begin in January 2026, and V1 is charged 200,000.
fn with_line(run: fn(Company)) {
  scene.with_server(() => {
    line = scene.set_up_line(first_month: "2026-01")
    _ = post(line.clerk, scene.freight("V1", "F1", 200_000))
    run(line)
  })
}

test "a finish with a mistyped year is flagged until an estimate mends it" {
  with_line(line => {
    _ = post(line.merlion, departure("V1", "2026-01-02", "2062-01-12"))
    expect line.flags("V1") == `["long_voyage"]`
    expect scene.flagged(line.analyst, "long_voyage") == ["V1"]
    line.close("2026-01")
    expect line.analyst.get("/months/2026-01").json_at("fleet.total.revenue") == "455.96"

    mended = post(line.merlion, estimate("V1", "2026-01-05", "2026-01-12"))
    expect line.flags("V1") == `["overdue"]`
    corrections = line.analyst.get("/months/2026-02/corrections")
    expect corrections.json_at("items.0.change.revenue") == "199544.04"
    expect withdraw(line.merlion, mended).status() == 201
    expect line.flags("V1") == `["long_voyage"]`
  })
}

test "a voyage is long from a microsecond over 180 days, and its arrival overrides an estimate" {
  with_line(line => {
    _ = post(line.merlion, departure("V1", "2026-01-02", "2026-07-01"))
    expect line.flags("V1") == `["overdue"]`
    _ = post(line.merlion, estimate("V1", "2026-01-03", "2026-07-01T00:00:00.000001+08:00"))
    expect line.flags("V1") == `["overdue","long_voyage"]`
    _ = post(line.merlion, arrival("V1", "2026-01-12"))
    expect line.flags("V1") == "[]"
  })
}

test "a voyage with no departure isn't long" {
  with_line(line => {
    _ = post(line.merlion, estimate("V2", "2026-01-03", "2062-01-12"))
    expect line.flags("V2") == `["departure_missing"]`
  })
}
