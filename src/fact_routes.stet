// Ships and clerks post facts, and amend the ones that were wrong.
import error
import json { Json }
import server/http { Created, Reply, Request, Response, SignedIn }
import server/verbs { Verbs }
import ./access
import ./facts { Event, Reason }
import ./journal { Stamp }
import ./state { database }
import ./views

pub fn add_routes(edit router: http.Router<Text>) {
  router.write("POST /facts", post)
  router.write("POST /facts/:id/replace", replace)
  router.write("POST /facts/:id/withdraw", withdraw)
}

fn post(caller: SignedIn<Text>, request: Request, event: Event) -> Response {
  database.write(request, caller, (state, tx) => {
    holder = access.holder(state, tx.user_id)
    holder.permit_posting(event, journal.ship_of(state, event))
    stamp = Stamp { id: tx.new_id(), by: holder.name, now: tx.now }
    Created(views.fact(stamp.id, journal.post(edit state, stamp, event))).respond()
  })
}

data Replacement is Json { reason: Reason, event: Event }

fn replace(caller: SignedIn<Text>, request: Request, id: Str, new: Replacement) -> Response {
  database.write(request, caller, (state, tx) => {
    holder = access.holder(state, tx.user_id)
    earlier = error.found(state.facts.get(id))
    holder.permit_posting(earlier.event, earlier.ship)
    holder.permit_posting(new.event, journal.ship_of(state, new.event))
    stamp = Stamp { id: tx.new_id(), by: holder.name, now: tx.now }
    fact = journal.replace(edit state, stamp, id, new.reason, new.event)
    Created(views.fact(stamp.id, fact)).respond()
  })
}

data Withdrawal is Json { reason: Reason }

fn withdraw(caller: SignedIn<Text>, request: Request, id: Str, new: Withdrawal) -> Response {
  database.write(request, caller, (state, tx) => {
    holder = access.holder(state, tx.user_id)
    earlier = error.found(state.facts.get(id))
    holder.permit_posting(earlier.event, earlier.ship)
    stamp = Stamp { id: tx.new_id(), by: holder.name, now: tx.now }
    Created(views.fact(stamp.id, journal.withdraw(edit state, stamp, id, new.reason))).respond()
  })
}
