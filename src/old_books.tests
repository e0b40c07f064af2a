// test/old_books has the data that the server saved when it took any text as a reference and
// compared references exactly, and three of that server's replies. Today's can't write such data,
// so don't make it again. Its times are in 2026, and January is closed.
//
// - The ship A bought 10 tonnes three times at one instant on 2 January: `bdn-7` for 4,000, `BDN-7`
//   for 6,000 and `发票7` for 5,000.
// - V1 sailed from 10 to 20 January, and burned 10 tonnes. It was charged 1,000 three times: as
//   `INV-1`, `inv-1`, and `INV-1` followed by U+200B.
// - V2 never sailed. It was charged 25,000, and burned 15 tonnes in February.
//
// test/books_before_expenses is from the last server that had no accruals or expenses. V1 was to
// sail from 22 January to 11 February 2026, for 1,000,000. It was charged 100,000 after January
// closed.
//
// test/books_before_route_changes is from the last server that couldn't change a route. V1 and V2
// are on SUEZ. January is open, and has half of V1's 1,000,000 and all of V2's 200,000.
//
// test/books_before_profit_flags is from the last server whose flags ended at `invoice_awaited`. V1
// was charged 200,000, and sailed from 22 March 2006 to 11 April 2026. Its `SIN` has a final
// expense of 8,000 on 2 March and an accrual of 50,000 on 20 April, and its `RTM` an accrual of 100
// on 2 April. January to April are closed.
import server/scenarios { TestClient, kill, start }
import ./scene {
  freight, holder, items_of, post, purchase, replace, routes, voyages_found, withdraw,
}

with scenarios

const old_books = embed "../test/old_books/"
const before_expenses = embed "../test/books_before_expenses/"
const before_route_changes = embed "../test/books_before_route_changes/"
const before_flags = embed "../test/books_before_profit_flags/"

fn with_old_books(run: fn(TestClient)) {
  scene.with_server_on(old_books, () => run(holder("DEV", "clerk")))
}

fn saved_reply(files: [(Str, [u8])], file: Str) -> List<u8> {
  (_, reply) = files.first_where(((name, _)) => name == file) else panic("the reply was saved")
  reply.trim()
}

// Returns an old server's reply, with the two amounts that have been added since.
fn old_reply(files: [(Str, [u8])], file: Str) -> List<u8> {
  saved_reply(files, file).replace(`"profit":`, `"expenses":0.00,"accrued":0.00,"profit":`)
}

fn expect_old_reply(clerk: TestClient, path: Str, file: Str) {
  expect clerk.get(path).body.bytes == old_reply(old_books, file)
}

fn id_of(clerk: TestClient, reference: Str) -> Text {
  for fact in items_of(clerk.get("/ships/A/facts")) {
    if fact.text_at("event.type") is "freight" | "purchase"
        and fact.text_at("event.reference") == reference {
      return fact.text_at("id")
    }
  }

  panic("no fact has that reference")
}

// Returns how much each of February's corrections changes `amount` by.
fn changes_to(clerk: TestClient, amount: Str) -> List<Text> {
  scene.corrections(clerk, "2026-02").map(it => it.json_at("change.{amount}"))
}

test "old books open with the same figures, in a closed month and an open one" {
  with_old_books(clerk => {
    expect clerk.get("/months/2026-01").json_at("fleet.total.revenue") == "3000.00"
    expect_old_reply(clerk, "/months/2026-01", "january.json")
    expect_old_reply(clerk, "/months/2026-02", "february.json")
    expect_old_reply(clerk, "/ships/A/fuel", "fuel.json")
  })
}

test "old twins and odd references count until they are withdrawn" {
  with_old_books(clerk => {
    expect clerk.post("/facts", freight("V1", "Inv-1", 1000)).text_at("error") == "duplicate"
    _ = post(clerk, freight("V1", "INV-2", 500))
    for reference in ["inv-1", "INV-1\u{200B}"] {
      expect withdraw(clerk, id_of(clerk, reference)).text_at("event.reference") == reference
    }

    kill()
    start([])
    expect changes_to(clerk, "revenue") == ["500.00", "-1000.00", "-1000.00"]
    expect_old_reply(clerk, "/months/2026-01", "january.json")
  })
}

test "old purchases keep their order, and can be replaced" {
  with_old_books(clerk => {
    _ = post(clerk, purchase("A", "BDN-8", "2026-03-01", 10, 9000))
    expect_old_reply(clerk, "/months/2026-02", "february.json")

    // V1's burn cost 6,000. Each replacement moves it on, to 4,000, 5,000 and 7,000.
    for (was, now) in [("BDN-7", "BDN-9"), ("bdn-7", "BDN-7"), ("发票7", "FP-7")] {
      later = purchase("A", now, "2026-01-03", 10, 7000)
      expect replace(clerk, id_of(clerk, was), later).status() == 201
    }

    expect changes_to(clerk, "fuel_cost") == ["-2000.00", "1000.00", "2000.00"]
    expect_old_reply(clerk, "/months/2026-01", "january.json")
  })
}

test "an old twin can't be replaced under the reference that it shares" {
  with_old_books(clerk => {
    twin = id_of(clerk, "inv-1")
    expect replace(clerk, twin, freight("V1", "inv-1", 1200)).text_at("error") == "duplicate"
    expect withdraw(clerk, id_of(clerk, "INV-1")).status() == 201
    expect replace(clerk, twin, freight("V1", "inv-1", 1200)).status() == 201
  })
}

test "freight that was already waiting for a voyage to sail is flagged" {
  with_old_books(clerk => {
    expect clerk.get("/voyages/V2").json_at("flags") == `["freight_unearned"]`
  })
}

test "months and corrections from before there were expenses show them as zero" {
  scene.with_server_on(before_expenses, () => {
    clerk = holder("DEV", "clerk")
    expect clerk.get("/months/2026-01").body.bytes == old_reply(before_expenses, "january.json")
    expect clerk.get("/months/2026-02/corrections").body.bytes
      == old_reply(before_expenses, "corrections.json")

    _ = post(clerk, scene.accrual("V1", "SUEZ", "2026-01-28", 300_000))
    kill()
    start([])
    expect changes_to(clerk, "profit") == ["50000.00", "-300000.00"]
    for amount in ["expenses", "accrued"] {
      expect changes_to(clerk, amount) == ["0.00", "300000.00"]
    }

    expect clerk.get("/months/2026-01").body.bytes == old_reply(before_expenses, "january.json")
  })
}

test "a route can be changed in books that were saved before it could be" {
  scene.with_server_on(before_route_changes, () => {
    clerk = holder("DEV", "clerk")
    expect clerk.get("/months/2026-01").body.bytes
      == saved_reply(before_route_changes, "january.json")

    reply = scene.change_route(clerk, "V1", "CAPE")
    expect reply.status() == 200 and reply.body == `{"voyage":"V1","ship":"A","route":"CAPE"}`
    expect clerk.get("/voyages/V1").text_at("route") == "CAPE"
    expect voyages_found(clerk, "route=CAPE") == ["V1"]
    expect voyages_found(clerk, "route=SUEZ") == ["V2"]

    january = clerk.get("/months/2026-01")
    expect items_of(january, "voyages").map(it => it.text_at("route")) == ["CAPE", "SUEZ"]
    expect routes(january) == ["CAPE 500000.00", "SUEZ 200000.00"]
    expect january.json_at("fleet.total.revenue") == "700000.00"
    expect routes(clerk.get("/routes?from=2026-01&to=2026-02"))
      == ["CAPE 1000000.00", "SUEZ 200000.00"]
  })
}

test "a month that an old server closed keeps its routes when they are changed" {
  with_old_books(clerk => {
    for voyage in ["V1", "V2"] {
      expect scene.change_route(clerk, voyage, "CAPE").status() == 200
    }

    kill()
    start([])
    expect_old_reply(clerk, "/months/2026-01", "january.json")
    february = clerk.get("/months/2026-02")
    expect february.int_at("routes.size") == 1 and february.text_at("routes.0.route") == "CAPE"
  })
}

test "books from before the last three flags show them, and nothing else in them changes" {
  scene.with_server_on(before_flags, () => {
    clerk = holder("DEV", "clerk")
    flags = ["invoice_awaited", "long_voyage", "fuel_missing", "accrual_ignored"]
    for _ in 0..2 {
      expect clerk.get("/voyages/V1").body.bytes
        == saved_reply(before_flags, "voyage.json").replace("invoice_awaited", flags.join(`","`))
      for flag in flags { expect voyages_found(clerk, "flag={flag}") == ["V1"] }
      for at, month in ["january", "february", "march", "april"] {
        expect clerk.get("/months/2026-0{at + 1}").body.bytes
          == saved_reply(before_flags, "{month}.json")
      }

      kill()
      start([])
    }
  })
}
