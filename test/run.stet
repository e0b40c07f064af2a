// Runs the built server at its largest close: one ship with as many unsettled voyages as the quotas
// allow, each with the largest freight and accrual. Each then moves to a route of its own, and the
// next month gets a million corrections. The server is killed afterward, and has to show the same
// months again.
import exec
import json { Json }
import settings
import tasks
import web

const admin_token = "an-admin-token-for-tests"
const voyages = 10_000
const late_burns = 1_000
const workers = 20

data Issued is Json { key: Text }

// Starts the server, and waits until it says that it's ready.
pub fn start() -> exec.Child {
  program = settings.program("PROGRAM") else panic("PROGRAM isn't set")
  options = exec.Start {
    output: :pipe,
    env: [exec.Variable { name: "ADMIN_TOKENS", value: "root:{admin_token}" }],
    overrides: exec.any_environment(),
  }

  :started(server) = exec.start(program, options) else panic("the server didn't start")
  if Exec.stream(server, :output)?.next() is none { panic("the server didn't start") }
  server
}

fn client(token: Str) -> web.Client {
  url = settings.url("URL") else panic("URL isn't set")
  web.Client { site: web.site(url), auth: web.bearer_from_secret(copy token, url) }
}

pub fn holder(body: json.Whole) -> web.Client {
  client(client(admin_token).post_json<Issued>("/keys", body).key)
}

pub fn post(by: web.Client, path: Url, body: json.Whole) { _ = by.post(path, :json(body)) }

fn new_voyage(number: Int, ship: Str = "S") -> Text {
  json.object().put("voyage", "V{number}").put("ship", ship).put("route", "R{number % 50}").finish()
}

fn hour_of_2023(number: Int) -> Moment { Moment.from_seconds(1_672_531_200) + 1h * number }

fn burn_of_a_tonne(number: Int, at: Moment) -> Text {
  json.object()
    .put("type", "burn")
    .put("voyage", "V{number}")
    .put("at", at)
    .put("tonnes", 1)
    .finish()
}

// Each of a second ship's voyages burns one purchase, which is dearer than the one before. Then as
// many earlier burns come in, and each of those reprices every voyage.
fn post_late_burns(clerk: web.Client) {
  post(clerk, "/ships", `{"ship":"T","fallback_price":700}`)
  ship = holder(`{"name":"T","role":"ship","ship":"T"}`)
  for number in 0..2 * late_burns {
    purchase = json.object()
      .put("type", "purchase")
      .put("ship", "T")
      .put("reference", "B{number}")
      .put("at", hour_of_2023(number))
      .put("tonnes", 1)
      .put("cost", 500 + number)
    post(clerk, "/facts", purchase.finish())
  }

  for number in 0..late_burns {
    post(clerk, "/voyages", new_voyage(voyages + number, "T"))
    post(ship, "/facts", burn_of_a_tonne(voyages + number, hour_of_2023(3 * late_burns + number)))
  }

  for number in 0..late_burns {
    post(ship, "/facts", burn_of_a_tonne(voyages, hour_of_2023(2 * late_burns + number)))
  }
}

fn main() {
  var server = start()
  clerk = holder(`{"name":"CHEN","role":"clerk"}`)
  controller = holder(`{"name":"CORA","role":"controller"}`)
  post(controller, "/books", `{"first_month":"2024-01"}`)
  post(clerk, "/ships", `{"ship":"S","fallback_price":700}`)
  ship = holder(`{"name":"S","role":"ship","ship":"S"}`)

  _ = tasks.map_index(workers, worker => {
    for number in worker..voyages by workers {
      post(clerk, "/voyages", new_voyage(number))
      departure = json.object()
        .put("type", "departure")
        .put("voyage", "V{number}")
        .put("at", "2024-01-22T00:00:00+08:00")
        .put("expected_finish", "2024-02-11T00:00:00+08:00")
      post(ship, "/facts", departure.finish())
      freight = json.object()
        .put("type", "freight")
        .put("voyage", "V{number}")
        .put("reference", "F")
        .put("amount", 1_000_000_000)
      post(clerk, "/facts", freight.finish())
      accrual = json.object()
        .put("type", "accrual")
        .put("voyage", "V{number}")
        .put("item", "SUEZ")
        .put("at", "2024-01-28T00:00:00+08:00")
        .put("amount", 1_000_000_000)
      post(clerk, "/facts", accrual.finish())
    }
  })

  extra = clerk.send("/voyages", web.Request { method: "POST", body: :json(new_voyage(voyages)) })
  is_refused = extra is :response(response) and response.status == 409
  if not is_refused { panic("a voyage over the quota was accepted") }

  post(controller, "/months/2024-01/close", "\{}")
  january = controller.get("/months/2024-01")
  if not january.text().contains(`"fleet":{"own":{"revenue":5000000000000.00,`) {
    panic("January doesn't have half of the freight")
  }

  if not january.text().contains(`"expenses":10000000000000.00,"accrued":10000000000000.00,`) {
    panic("January doesn't have all of the accruals")
  }

  _ = tasks.map_index(workers, worker => {
    for number in worker..voyages by workers {
      route = json.object().put("route", number.zero_pad(40)).finish()
      post(clerk, "/voyages/V{number}/route", route)
    }
  })

  // January keeps its 50 routes, and February has the new ones.
  if controller.get("/routes?from=2024-01&to=2024-02").text().count(`"route":`) != 50 + voyages {
    panic("the two months don't have the old routes and the new")
  }

  // All of the purchases have been burned, at 500 to 2,499 each.
  post_late_burns(clerk)
  post(controller, "/months/2024-02/close", "\{}")
  february = controller.get("/months/2024-02")
  for report in [february, controller.get("/routes?from=2024-01&to=2024-02")] {
    if not report.text().contains(`"corrections":{"revenue":0.00,"fuel_cost":2999000.00,`) {
      panic("February doesn't have all of the corrections")
    }
  }

  _ = exec.stop(server, :kill, 0s)
  server = start()
  if controller.get("/months/2024-01").body != january.body { panic("January has changed") }
  if controller.get("/months/2024-02").body != february.body { panic("February has changed") }
  if exec.stop(server, :term, 10s) is not :exited(0) { panic("the server didn't stop cleanly") }
}
