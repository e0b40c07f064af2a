// Fills one voyage's quotas of accruals and expenses on the built server, with the longest names
// and the largest amounts, over 24 years. It takes a minute or more, so the gate doesn't run it:
//
//     DATA=$(mktemp -d) PROGRAM=tmp/main PORT=8090 URL=http://127.0.0.1:8090 \
//       stet run slow/full_voyage.stet
import exec
import json
import tasks
import web
import /test/run { holder, post }

const items = 5_000
const workers = 4

fn about_item(kind: Str, number: Int) -> json.Writer {
  json.object()
    .put("type", kind)
    .put("voyage", "V")
    .put("item", number.zero_pad(40))
    .put("at", Moment.from_seconds(946_684_800) + 42h * number)
}

fn accrual(number: Int) -> Text {
  about_item("accrual", number).put("amount", 1_000_000_000).finish()
}

fn credit(number: Int) -> Text {
  about_item("expense", number)
    .put("reference", number.zero_pad(80))
    .put("amount", -1_000_000_000)
    .put("final", false)
    .finish()
}

fn main() {
  server = run.start()
  clerk = holder(`{"name":"CHEN","role":"clerk"}`)
  controller = holder(`{"name":"CORA","role":"controller"}`)
  post(controller, "/books", `{"first_month":"2012-01"}`)
  post(clerk, "/ships", `{"ship":"S","fallback_price":700}`)
  post(clerk, "/voyages", `{"voyage":"V","ship":"S","route":"R"}`)

  _ = tasks.map_index(workers, worker => {
    for number in worker..items by workers {
      for event in [accrual(number), credit(number)] { post(clerk, "/facts", event) }
    }
  })

  for event in [accrual(items), credit(items)] {
    extra = clerk.send("/facts", web.Request { method: "POST", body: :json(event) })
    is_refused = extra is :response(response) and response.status == 409
    if not is_refused { panic("a fact over the quota was accepted") }
  }

  post(controller, "/months/2012-01/close", "\{}")
  totals = `"expenses":5000000000000.00,"accrued":10000000000000.00,`
  if clerk.get("/voyages/V").text().count(totals) != 2 {
    panic("the months or the actual totals aren't the sum of the accruals")
  }

  if clerk.get("/expenses?limit=500").text().count(`"accrued":2000000000.00,`) != 500 {
    panic("the largest page doesn't have all of its items")
  }

  if exec.stop(server, :term, 10s) is not :exited(0) { panic("the server didn't stop cleanly") }
}
