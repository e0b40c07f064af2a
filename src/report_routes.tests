import server/scenarios
import ./scene { burn, post, purchase, set_up_line, with_server }

with scenarios

test "a shortfall is flagged until a purchase that was aboard in time is posted" {
  with_server(() => {
    line = set_up_line()
    _ = post(line.clerk, purchase("MERLION", "B1", "2027-01-10", 100, 50_000))
    _ = post(line.clerk, purchase("ORCHID", "B1", "2027-01-10", 100, 50_000))
    burned = post(line.merlion, burn("V1", "2027-01-20", 130))
    later = post(line.clerk, purchase("MERLION", "B3", "2027-01-21", 100, 70_000))

    flagged = line.analyst.get("/ships/MERLION/fuel")
    expect flagged.text_at("shortfalls.0.fact") == burned
    expect flagged.json_at("shortfalls.0.short_tonnes") == "30.000"
    expect flagged.json_at("shortfalls.0.short_cost") == "15000.00"
    expect flagged.int_at("aboard.size") == 1 and flagged.text_at("aboard.0.fact") == later

    missing = post(line.clerk, purchase("MERLION", "B2", "2027-01-20", 50, 30_000))
    covered = line.analyst.get("/ships/MERLION/fuel")
    expect covered.int_at("shortfalls.size") == 0
    expect covered.text_at("aboard.0.fact") == missing
    expect covered.json_at("aboard.0.value") == "12000.00"
    expect line.merlion.get("/ships/MERLION/fuel").status() == 403
  })
}
