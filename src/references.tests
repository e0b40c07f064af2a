// One invoice or delivery note counts once, however it's typed.
import tasks
import server/scenarios { Reply }
import ./scene { burn, freight, post, purchase, replace, with_line, withdraw }

with scenarios

fn is_duplicate(reply: Reply) -> Bool {
  reply.status() == 409 and reply.text_at("error") == "duplicate"
}

fn is_bad_field(reply: Reply, field: Str) -> Bool {
  reply.status() == 400
    and reply.text_at("error") == "bad_request"
    and reply.text_at("field") == field
}

test "an invoice in another case is a duplicate on its own voyage" {
  with_line(line => {
    clerk = line.clerk
    _ = post(clerk, freight("V1", "INV-1", 1000))
    expect is_duplicate(clerk.post("/facts", freight("V1", "inv-1", 1000)))
    expect clerk.get("/voyages/V1").json_at("actual.revenue") == "1000.00"
    _ = post(clerk, freight("V2", "inv-1", 1000))
    _ = post(clerk, freight("V1", "INV1", 1000))
  })
}

test "a delivery note in another case doesn't hide a shortfall" {
  with_line(line => {
    _ = post(line.clerk, purchase("MERLION", "BDN-7", "2026-01-02", 100, 50_000))
    again = purchase("MERLION", "bdn-7", "2026-01-02", 100, 50_000)
    expect is_duplicate(line.clerk.post("/facts", again))
    _ = post(line.clerk, again.replace("MERLION", "ORCHID"))

    _ = post(line.merlion, burn("V1", "2026-01-20", 150))
    report = line.analyst.get("/voyages/V1")
    expect ["fuel_cost", "short_tonnes", "short_cost"].map(name => report.json_at("actual.{name}"))
      == ["75000.00", "50.000", "25000.00"]
    expect report.json_at("flags") == `["fuel_shortfall"]`
    expect line.analyst.get("/ships/MERLION/fuel").int_at("aboard.size") == 0
  })
}

test "a replacement is compared with the other references that stand" {
  with_line(line => {
    clerk = line.clerk
    first = post(clerk, freight("V1", "INV-1", 1000))
    second = post(clerk, freight("V1", "INV-2", 300))
    expect is_duplicate(replace(clerk, second, freight("V1", "inv-1", 300)))

    mended = replace(clerk, first, freight("V1", "inv-1", 1200))
    expect mended.status() == 201
    expect clerk.get("/voyages/V1").json_at("actual.revenue") == "1500.00"
    expect withdraw(clerk, mended.text_at("id")).status() == 201
    _ = post(clerk, freight("V1", "Inv-1", 1000))
  })
}

test "of several spellings that are posted at once, one counts" {
  with_line(line => {
    clerk = line.clerk
    spellings = ["INV-1", "inv-1", "Inv-1"]
    replies = simulate(
      only: [],
      () => tasks.map_index(3, at => clerk.post("/facts", freight("V1", spellings[at], 1000))),
    )

    expect replies.map(reply => reply.status()).sorted() == [201, 409, 409]
    expect clerk.get("/voyages/V1").json_at("actual.revenue") == "1000.00"
  })
}

fn charge_and_purchase(reference: Str) -> List<Text> {
  [freight("V1", reference, 1000), purchase("MERLION", reference, "2026-01-02", 100, 50_000)]
}

test "a new reference has only printable ASCII" {
  with_line(line => {
    clerk = line.clerk
    ids = charge_and_purchase("INV-1").map(event => post(clerk, event))
    odd: List<Text> = [
      "INV-1\u{200B}",
      "INV-1\u{A0}",
      "INV\n1",
      "发票1",
      "INV\u{1F}1",
      "INV\u{7F}1",
    ]
    for reference in odd + ["", " INV-2", "INV-2 ", "X".repeat(81)] {
      for at, event in charge_and_purchase(reference) {
        expect is_bad_field(clerk.post("/facts", event), "reference")
        expect is_bad_field(replace(clerk, ids[at], event), "event.reference")
      }
    }

    expect clerk.get("/ships/MERLION/facts").int_at("items.size") == 2
  })
}

test "a reference is shown as it was typed" {
  with_line(line => {
    clerk = line.clerk
    printable = List.filled_by(95, at => u8(32 + at)).into_text() else panic("it's ASCII")
    for reference in ["inv 1/a#2~", "X{printable[..48]}", printable[48..], "X".repeat(80)] {
      for event in charge_and_purchase(reference) {
        expect clerk.get("/facts/{post(clerk, event)}").text_at("event.reference") == reference
      }
    }
  })
}

test "purchases at one instant are used in the order of their references as typed" {
  with_line(line => {
    _ = post(line.clerk, purchase("MERLION", "a", "2026-01-02", 10, 4000))
    _ = post(line.clerk, purchase("MERLION", "B", "2026-01-02", 10, 6000))
    _ = post(line.merlion, burn("V1", "2026-01-20", 10))
    expect line.analyst.get("/voyages/V1").json_at("actual.fuel_cost") == "6000.00"
  })
}
