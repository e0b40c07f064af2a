import server/scenarios
import ./scene { burn, departure, estimate, freight, post, purchase, set_up_line, with_server }

with scenarios

test "a shortfall is flagged until a purchase that was aboard in time is posted" {
  with_server(() => {
    line = set_up_line()
    _ = post(line.clerk, purchase("MERLION", "B1", "2027-01-10", 100, 50_000))
    _ = post(line.clerk, purchase("ORCHID", "B1", "2027-01-10", 100, 50_000))
    burned = post(line.merlion, burn("V1", "2027-01-20", 130))
    later = post(line.clerk, purchase("MERLION", "B3", "2027-01-21", 100, 70_000))

    flagged = line.analyst.get("/ships/MERLION/fuel")
    expect flagged.text_at("shortfalls.0.fact") == burned
    expect flagged.json_at("shortfalls.0.short_tonnes") == "30.000"
    expect flagged.json_at("shortfalls.0.short_cost") == "15000.00"
    expect flagged.int_at("aboard.size") == 1 and flagged.text_at("aboard.0.fact") == later

    missing = post(line.clerk, purchase("MERLION", "B2", "2027-01-20", 50, 30_000))
    covered = line.analyst.get("/ships/MERLION/fuel")
    expect covered.int_at("shortfalls.size") == 0
    expect covered.text_at("aboard.0.fact") == missing
    expect covered.json_at("aboard.0.value") == "12000.00"
    expect line.merlion.get("/ships/MERLION/fuel").status() == 403
  })
}

test "each late fact is corrected in the first open month, and named as the cause" {
  with_server(() => {
    line = set_up_line()
    _ = post(line.merlion, departure("V1", "2027-01-22", "2027-02-11"))
    _ = post(line.clerk, freight("V1", "F1", 1000))
    line.close("2027-01")

    charge = post(line.clerk, freight("V1", "F2", 200))
    delay = post(line.merlion, estimate("V1", "2027-02-05", "2027-02-21"))
    _ = post(line.merlion, burn("V1", "2027-02-06", 10))  // This one isn't late.

    expect line.analyst.get("/months/2027-01/corrections").int_at("items.size") == 0
    found = line.analyst.get("/months/2027-02/corrections")
    expect found.int_at("items.size") == 2
    expect found.text_at("items.0.cause.id") == charge
    expect found.json_at("items.0.change.revenue") == "100.00"
    expect found.text_at("items.1.cause.id") == delay
    expect found.json_at("items.1.change.revenue") == "-200.00"
    expect line.analyst.get("/voyages/V1/corrections").json_at("items") == found.json_at("items")
  })
}

test "a late burn on one voyage reprices the next voyage's fuel" {
  with_server(() => {
    line = set_up_line()
    _ = post(line.clerk, purchase("MERLION", "B1", "2027-01-02", 10, 5000))
    _ = post(line.clerk, purchase("MERLION", "B2", "2027-01-03", 10, 6000))
    _ = post(line.merlion, burn("V2", "2027-01-20", 10))
    line.close("2027-01")

    late = post(line.merlion, burn("V1", "2027-01-10", 4))
    for (voyage, cost) in [("V1", "2000.00"), ("V2", "400.00")] {
      found = line.analyst.get("/voyages/{voyage}/corrections")
      expect found.int_at("items.size") == 1 and found.text_at("items.0.cause.id") == late
      expect found.json_at("items.0.change.fuel_cost") == cost
    }
  })
}

test "moving a purchase to another ship corrects both, and withdrawing it flags the fuel again" {
  with_server(() => {
    line = set_up_line()
    id = post(line.clerk, purchase("MERLION", "B1", "2027-01-02", 10, 5000))
    _ = post(line.merlion, burn("V1", "2027-01-20", 10))
    _ = post(line.orchid, burn("V3", "2027-01-20", 10))
    line.close("2027-01")

    moved = scene.replace(line.clerk, id, purchase("ORCHID", "B1", "2027-01-02", 10, 5000))
    lost = line.analyst.get("/voyages/V1/corrections")
    expect lost.json_at("items.0.change.fuel_cost") == "2000.00"
    expect lost.json_at("items.0.change.short_tonnes") == "10.000"
    expect lost.text_at("items.0.cause.replaces") == id

    withdrawal = scene.withdraw(line.clerk, moved.text_at("id"))
    gained = line.analyst.get("/voyages/V3/corrections")
    expect gained.json_at("items.0.change.short_tonnes") == "-10.000"
    expect gained.json_at("items.1.change.short_tonnes") == "10.000"
    expect gained.text_at("items.1.cause.id") == withdrawal.text_at("id")
  })
}
