// Ships and clerks post facts, look them up, and amend the ones that were wrong.
import error
import format { Flat }
import json { Json }
import server/http { Created, Reply, Request, Response, SignedIn }
import server/verbs { Verbs }
import ./access { Holder }
import ./facts { Event, Fact, Reason }
import ./journal { Stamp }
import ./names { Code }
import ./paging { Page, Wanted }
import ./state { database, State }
import ./views { FactView }

pub fn add_routes(edit router: http.Router<Text>) {
  router.write("POST /facts", post)
  router.write("POST /facts/:id/replace", replace)
  router.write("POST /facts/:id/withdraw", withdraw)
  router.read("GET /facts/:id", show)
  router.read("GET /ships/:ship/facts", list_for_ship)
  router.read("GET /voyages/:voyage/facts", list_for_voyage)
}

fn post(caller: SignedIn<Text>, request: Request, event: Event) -> Response {
  database.write(request, caller, (state, tx) => {
    holder = access.holder(state, tx.user_id)
    check_reference(event, "reference")
    holder.permit_posting(event, journal.ship_of(state, event))
    stamp = Stamp { id: tx.new_id(), by: holder.name, now: tx.now }
    Created(views.fact(stamp.id, journal.post(edit state, stamp, event))).respond()
  })
}

// A hidden character would make one invoice look like two. `field` is its path in the request.
fn check_reference(event: Event, field: Str) {
  if event.reference() is some(reference) and not reference.bytes.all(byte => byte is ' '..='~') {
    fail error.with_field(error.bad_request("must have only printable ASCII"), field)
  }
}

// A fact that the holder may not see gets the same refusal as one that doesn't exist.
fn look_up(state: State, holder: Holder, id: Str) -> Fact {
  if state.facts.get(id) is some(fact) and holder.may_see(fact) { return fact }
  fail error.not_found()
}

data Replacement is Json { reason: Reason, event: Event }

fn replace(caller: SignedIn<Text>, request: Request, id: Str, new: Replacement) -> Response {
  database.write(request, caller, (state, tx) => {
    claim if is_secret_or_unknown(old state, old tx.user_id, id) {
      fails refusal and identical(refusal, error.not_found())
    }

    holder = access.holder(state, tx.user_id)
    earlier = look_up(state, holder, id)
    check_reference(new.event, "event.reference")
    holder.permit_posting(earlier.event, earlier.ship)
    holder.permit_posting(new.event, journal.ship_of(state, new.event))
    stamp = Stamp { id: tx.new_id(), by: holder.name, now: tx.now }
    fact = journal.replace(edit state, stamp, id, new.reason, new.event)
    Created(views.fact(stamp.id, fact)).respond()
  })
}

data Withdrawal is Json { reason: Reason }

fn withdraw(caller: SignedIn<Text>, request: Request, id: Str, new: Withdrawal) -> Response {
  database.write(request, caller, (state, tx) => {
    claim if is_secret_or_unknown(old state, old tx.user_id, id) {
      fails refusal and identical(refusal, error.not_found())
    }

    holder = access.holder(state, tx.user_id)
    earlier = look_up(state, holder, id)
    holder.permit_posting(earlier.event, earlier.ship)
    stamp = Stamp { id: tx.new_id(), by: holder.name, now: tx.now }
    Created(views.fact(stamp.id, journal.withdraw(edit state, stamp, id, new.reason))).respond()
  })
}

data FactNow is Json { fact: Flat<FactView>, stands: Bool, amended_by: Text? }

fn fact_now(id: Str, fact: Fact) -> FactNow {
  FactNow { fact: Flat(views.fact(id, fact)), stands: fact.stands(), amended_by: fact.amended_by }
}

// Returns none if the holder may not see the fact.
fn seen_by(holder: Holder, id: Str, fact: Fact) -> FactNow? {
  if holder.may_see(fact) { fact_now(id, fact) } else { none }
}

fn show(caller: SignedIn<Text>, request: Request, id: Str) -> FactNow {
  database.read(request, state => {
    claim if is_secret_or_unknown(state, caller.id, id) {
      fails refusal and identical(refusal, error.not_found())
    }

    holder = access.holder(state, caller.id)
    fact_now(id, look_up(state, holder, id))
  })
}

fn list_for_ship(
  caller: SignedIn<Text>,
  request: Request,
  ship: Code,
  wanted: Wanted,
) -> Page<FactNow> {
  database.read(request, state => {
    claim if succeeds and access.is_ship(state, caller.id) { has_no_money(result) }

    holder = access.holder(state, caller.id)
    holder.permit_listing(ship)
    _ = error.found(state.ships.get(ship))
    newest_first = state.facts.all_with_key(it => it.ship, ship).reversed()
    page = newest_first.page(wanted.cursor, wanted.limit, (id, fact) => seen_by(holder, id, fact))
    Page { items: page.items, next: page.next }
  })
}

fn list_for_voyage(
  caller: SignedIn<Text>,
  request: Request,
  voyage: Code,
  wanted: Wanted,
) -> Page<FactNow> {
  database.read(request, state => {
    claim if succeeds and access.is_ship(state, caller.id) { has_no_money(result) }

    holder = access.holder(state, caller.id)
    holder.permit_listing(error.found(state.voyages.get(voyage)).ship)
    newest_first = state.facts.all_with_key(it => it.voyage, voyage).reversed()
    page = newest_first.page(wanted.cursor, wanted.limit, (id, fact) => seen_by(holder, id, fact))
    Page { items: page.items, next: page.next }
  })
}

// Whether a ship is asking for a fact about money or an id that doesn't exist, which it mustn't
// be able to tell apart.
spec fn is_secret_or_unknown(state: State, caller_id: Str, id: Str) -> Bool {
  access.is_ship(state, caller_id)
    and if state.facts.row(id) is some(fact) { access.is_money(fact.event) } else { true }
}

spec fn has_no_money(page: Page<FactNow>) -> Bool {
  every item in page.items { not access.is_money(item.fact.value.event) }
}
