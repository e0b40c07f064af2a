// Runs the built server at its largest close: one ship with as many unsettled voyages as the quotas
// allow, each with the largest freight. It's killed afterward, and has to show the same month
// again.
import exec
import json { Json }
import settings
import tasks
import web

const admin_token = "an-admin-token-for-tests"
const voyages = 10_000
const workers = 20

data Issued is Json { key: Text }

// Starts the server, and waits until it says that it's ready.
fn start() -> exec.Child {
  program = settings.program("PROGRAM") else panic("PROGRAM isn't set")
  options = exec.Start {
    output: :pipe,
    env: [exec.Variable { name: "ADMIN_TOKENS", value: "root:{admin_token}" }],
    overrides: exec.any_environment(),
  }

  :started(server) = exec.start(program, options) else panic("the server didn't start")
  if Exec.stream(server, :output)?.next() is none { panic("the server didn't start") }
  server
}

fn client(token: Str) -> web.Client {
  url = settings.url("URL") else panic("URL isn't set")
  web.Client { site: web.site(url), auth: web.bearer_from_secret(copy token, url) }
}

fn holder(body: json.Whole) -> web.Client {
  client(client(admin_token).post_json<Issued>("/keys", body).key)
}

fn post(by: web.Client, path: Url, body: json.Whole) { _ = by.post(path, :json(body)) }

fn new_voyage(number: Int) -> Text {
  json.object().put("voyage", "V{number}").put("ship", "S").put("route", "R{number % 50}").finish()
}

fn main() {
  var server = start()
  clerk = holder(`{"name":"CHEN","role":"clerk"}`)
  controller = holder(`{"name":"CORA","role":"controller"}`)
  post(controller, "/books", `{"first_month":"2024-01"}`)
  post(clerk, "/ships", `{"ship":"S","fallback_price":700}`)
  ship = holder(`{"name":"S","role":"ship","ship":"S"}`)

  _ = tasks.map_index(workers, worker => {
    for number in worker..voyages by workers {
      post(clerk, "/voyages", new_voyage(number))
      departure = json.object()
        .put("type", "departure")
        .put("voyage", "V{number}")
        .put("at", "2024-01-22T00:00:00+08:00")
        .put("expected_finish", "2024-02-11T00:00:00+08:00")
      post(ship, "/facts", departure.finish())
      freight = json.object()
        .put("type", "freight")
        .put("voyage", "V{number}")
        .put("reference", "F")
        .put("amount", 1_000_000_000)
      post(clerk, "/facts", freight.finish())
    }
  })

  extra = clerk.send("/voyages", web.Request { method: "POST", body: :json(new_voyage(voyages)) })
  is_refused = extra is :response(response) and response.status == 409
  if not is_refused { panic("a voyage over the quota was accepted") }

  post(controller, "/months/2024-01/close", "\{}")
  january = controller.get("/months/2024-01")
  if not january.text().contains(`"fleet":{"own":{"revenue":5000000000000.00,`) {
    panic("January doesn't have half of the freight")
  }

  _ = exec.stop(server, :kill, 0s)
  server = start()
  if controller.get("/months/2024-01").body != january.body { panic("January has changed") }
  if exec.stop(server, :term, 10s) is not :exited(0) { panic("the server didn't stop cleanly") }
}
