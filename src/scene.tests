// The scene that the tests of the real server share.
//
// - The ship MERLION has the voyages V1 and V2, and ORCHID has V3. Each falls back on 700 a tonne.
// - V1 and V3 are on the route SIN-RTM, and V2 is on RTM-SIN.
// - The books begin in January 2026, and have no facts.
// - The clock starts on 1 March 2027, just after 17:00 in Singapore, so all of 2026 is in the past.
import json
import server/scenarios { Reply, TestClient, as_user }
import ./amounts { Money, Tonnes }
import ./main

const admin_token = "an-admin-token-for-tests"

pub fn with_line(run: fn(Company)) { with_server(() => run(set_up_line())) }

// Sets the clock back a year, for a test about the current month or the future.
pub fn set_clock_to_march_2026() { scenarios.move_clock(24h * -365) }

// Starts a server that has no data.
pub fn with_server(scene: fn()) { with_server_on([], scene) }

// `files` are what the disk starts with.
pub fn with_server_on(files: [(Str, [u8])], scene: fn()) {
  scenarios.run(main.main, settings: ["ADMIN_TOKENS=root:{admin_token}"], files: files, scene)
}

pub fn admin() -> TestClient {
  as_user("root").with_header("authorization", "Bearer {admin_token}")
}

pub fn holder(name: Str, role: Str) -> TestClient {
  body = json.object().put("name", name).put("role", role).finish()
  as_user(name).with_login(admin().post("/keys", body), "key")
}

pub fn ship_holder(name: Str, ship: Str) -> TestClient {
  body = json.object().put("name", name).put("role", "ship").put("ship", ship).finish()
  as_user(name).with_login(admin().post("/keys", body), "key")
}

pub data Company {
  clerk: TestClient,
  controller: TestClient,
  analyst: TestClient,
  merlion: TestClient,
  orchid: TestClient,
}

pub fn set_up_line() -> Company {
  line = set_up_without_books()
  line.open_books()
  line
}

pub fn set_up_without_books() -> Company {
  (clerk, controller) = (holder("CHEN", "clerk"), holder("CORA", "controller"))
  for ship in ["MERLION", "ORCHID"] {
    body = json.object().put("ship", ship).put("fallback_price", 700).finish()
    expect clerk.post("/ships", body).status() == 201
  }

  voyages = [
    ("V1", "MERLION", "SIN-RTM"),
    ("V2", "MERLION", "RTM-SIN"),
    ("V3", "ORCHID", "SIN-RTM"),
  ]
  for (voyage, ship, route) in voyages {
    body = json.object().put("voyage", voyage).put("ship", ship).put("route", route).finish()
    expect clerk.post("/voyages", body).status() == 201
  }

  Company {
    clerk,
    controller,
    analyst: holder("ANA", "analyst"),
    merlion: ship_holder("MERLION", "MERLION"),
    orchid: ship_holder("ORCHID", "ORCHID"),
  }
}

pub fn Company.open_books(self) {
  expect @controller.post("/books", `{"first_month":"2026-01"}`).status() == 201
}

pub fn Company.close(self, month: Str) {
  expect @controller.post("/months/{month}/close", "").status() == 200
}

// Returns a voyage's flags, as JSON.
pub fn Company.flags(self, voyage: Str) -> Text {
  @analyst.get("/voyages/{voyage}").json_at("flags")
}

// Returns each item of the list at `path`, as a reply whose body is just that item.
pub fn items_of(reply: Reply, path: Str = "items") -> List<Reply> {
  List.filled_by(reply.int_at("{path}.size"), at => {
    Reply { ..reply, body: reply.json_at("{path}.{at}") }
  })
}

// Returns the voyages that a search such as "flag=overdue" finds.
pub fn voyages_found(client: TestClient, query: Str) -> List<Text> {
  items_of(client.get("/voyages?{query}")).map(it => it.text_at("voyage"))
}

pub fn corrections(client: TestClient, month: Str) -> List<Reply> {
  items_of(client.get("/months/{month}/corrections"))
}

// Returns each route in a report, with one of its fields.
pub fn routes(report: Reply, field: Str = "total.revenue") -> List<Text> {
  items_of(report, "routes").map(it => it.text_at("route") + " " + it.json_at(field))
}

// Returns the expenses, their accrued part and the profit, of the figures at `path`.
pub fn expenses_and_profit(reply: Reply, path: Str) -> Text {
  ["expenses", "accrued", "profit"].map(name => reply.json_at("{path}.{name}")).join(" ")
}

// Posts a fact that has to be accepted, and returns its id.
pub fn post(client: TestClient, event: Str) -> Text {
  reply = client.post("/facts", event)
  expect reply.status() == 201
  reply.text_at("id")
}

pub fn replace(client: TestClient, id: Str, event: Str) -> Reply {
  client.post("/facts/{id}/replace", `{"reason":"mistyped","event":EVENT}`.replace("EVENT", event))
}

pub fn withdraw(client: TestClient, id: Str) -> Reply {
  client.post("/facts/{id}/withdraw", `{"reason":"sent by mistake"}`)
}

pub fn change_route(client: TestClient, voyage: Str, route: Str) -> Reply {
  client.post("/voyages/{voyage}/route", json.object().put("route", route).finish())
}

// A date stands for the midnight at which it begins in Singapore.
fn moment(date: Str) -> Text {
  if date.size == 10 { "{date}T00:00:00+08:00" } else { date }
}

fn timing(kind: Str, voyage: Str, at: Str, finish: Str) -> Text {
  json.object()
    .put("type", kind)
    .put("voyage", voyage)
    .put("at", moment(at))
    .put("expected_finish", moment(finish))
    .finish()
}

pub fn departure(voyage: Str, at: Str, finish: Str) -> Text {
  timing("departure", voyage, at, finish)
}

pub fn estimate(voyage: Str, at: Str, finish: Str) -> Text {
  timing("estimate", voyage, at, finish)
}

pub fn arrival(voyage: Str, at: Str) -> Text {
  json.object().put("type", "arrival").put("voyage", voyage).put("at", moment(at)).finish()
}

pub fn freight(voyage: Str, reference: Str, amount: Money) -> Text {
  json.object()
    .put("type", "freight")
    .put("voyage", voyage)
    .put("reference", reference)
    .put("amount", amount)
    .finish()
}

pub fn burn(voyage: Str, at: Str, tonnes: Tonnes) -> Text {
  json.object()
    .put("type", "burn")
    .put("voyage", voyage)
    .put("at", moment(at))
    .put("tonnes", tonnes)
    .finish()
}

pub fn purchase(ship: Str, reference: Str, at: Str, tonnes: Tonnes, cost: Money) -> Text {
  json.object()
    .put("type", "purchase")
    .put("ship", ship)
    .put("reference", reference)
    .put("at", moment(at))
    .put("tonnes", tonnes)
    .put("cost", cost)
    .finish()
}

pub fn accrual(voyage: Str, item: Str, at: Str, amount: Money) -> Text {
  json.object()
    .put("type", "accrual")
    .put("voyage", voyage)
    .put("item", item)
    .put("at", moment(at))
    .put("amount", amount)
    .finish()
}

pub fn expense(
  voyage: Str,
  item: Str,
  reference: Str,
  at: Str,
  amount: Money,
  final: Bool = false,
) -> Text {
  json.object()
    .put("type", "expense")
    .put("voyage", voyage)
    .put("item", item)
    .put("reference", reference)
    .put("at", moment(at))
    .put("amount", amount)
    .put("final", final)
    .finish()
}

// A request for each route that takes a key. `fact` is the id of a charge.
pub fn every_request(fact: Str) -> List<(Text, Text, Text)> {
  reads: List<Text> = [
    "/books",
    "/ships",
    "/ships/MERLION/facts",
    "/ships/MERLION/fuel",
    "/facts/{fact}",
    "/expenses",
    "/voyages",
    "/voyages/V1",
    "/voyages/V1/facts",
    "/voyages/V1/corrections",
    "/months/2026-01",
    "/months/2026-01/corrections",
    "/routes?from=2026-01&to=2026-02",
  ]

  charge = freight("V1", "F2", 100)
  writes: List<(Text, Text, Text)> = [
    ("POST", "/books", `{"first_month":"2026-01"}`),
    ("POST", "/months/2026-01/close", `{}`),
    ("POST", "/ships", `{"ship":"NEW","fallback_price":700}`),
    ("POST", "/voyages", `{"voyage":"NEW","ship":"MERLION","route":"R"}`),
    ("POST", "/voyages/V1/route", `{"route":"R"}`),
    ("POST", "/facts", charge),
    ("POST", "/facts/{fact}/replace", `{"reason":"why","event":EVENT}`.replace("EVENT", charge)),
    ("POST", "/facts/{fact}/withdraw", `{"reason":"why"}`),
  ]

  writes + reads.map(path => ("GET", path, `{}`))
}
