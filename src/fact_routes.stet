// Ships and clerks post facts.
import server/http { Created, Reply, Request, Response, SignedIn }
import server/verbs { Verbs }
import ./access
import ./facts { Event }
import ./journal { Stamp }
import ./state { database }
import ./views

pub fn add_routes(edit router: http.Router<Text>) { router.write("POST /facts", post) }

fn post(caller: SignedIn<Text>, request: Request, event: Event) -> Response {
  database.write(request, caller, (state, tx) => {
    holder = access.holder(state, tx.user_id)
    holder.permit_posting(event, journal.ship_of(state, event))
    stamp = Stamp { id: tx.new_id(), by: holder.name, now: tx.now }
    Created(views.fact(stamp.id, journal.post(edit state, stamp, event))).respond()
  })
}
