// Ships and clerks post facts.
import json { Json }
import server/http { Created, Reply, Request, Response, SignedIn }
import server/verbs { Verbs }
import ./access
import ./facts { Event, Fact }
import ./journal { Stamp }
import ./state { database }

pub fn add_routes(edit router: http.Router<Text>) { router.write("POST /facts", post) }

pub data FactView is Json { id: Text, ship: Text, event: Event, posted_by: Text, posted_at: Moment }

pub fn view(id: Str, fact: Fact) -> FactView {
  FactView {
    id,
    ship: fact.ship,
    event: fact.event,
    posted_by: fact.posted_by,
    posted_at: fact.posted_at,
  }
}

fn post(caller: SignedIn<Text>, request: Request, event: Event) -> Response {
  database.write(request, caller, (state, tx) => {
    holder = access.holder(state, tx.user_id)
    holder.permit_posting(event, journal.ship_of(state, event))
    stamp = Stamp { id: tx.new_id(), by: holder.name, now: tx.now }
    Created(view(stamp.id, journal.post(edit state, stamp, event))).respond()
  })
}
