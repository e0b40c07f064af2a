// Records facts, and has the rows and the books follow each one. If a call fails, the caller has to
// discard the State, as a change to the store does.
import error
import ./books
import ./facts { Amendment, Event, Fact, Reason }
import ./names { Code }
import ./quotas
import ./refusals
import ./route_changes { keeps_routes }
import ./rows { is_counted, keeps_rows_fresh, kept_in, only_to_fresh }
import ./rules/fact_rules { are_one_paper }
import ./state { State }

// How far a ship's clock may be ahead of ours.
const clock_allowance = 5m

// The id that a new fact gets, who posts it, and when.
pub data Stamp { id: Text, by: Text, now: Moment }

pub fn ship_of(state: State, event: Event) -> Code {
  if event is :purchase(purchase) {
    if not state.ships.has(purchase.ship) { fail refusals.unknown_ship() }
    return purchase.ship
  }

  code = event.voyage() else panic("only a purchase has no voyage")
  row = state.voyages.get(code)
    else fail error.new(422, "no voyage is registered by that name", code: "unknown_voyage")
  row.ship
}

pub fn post(edit state: State, stamp: Stamp, event: Event) -> Fact {
  record(edit state, stamp, event, none)
}

pub fn replace(edit state: State, stamp: Stamp, id: Str, reason: Reason, event: Event) -> Fact {
  record(edit state, stamp, event, Amendment { fact: id, reason, is_withdrawal: false })
}

pub fn withdraw(edit state: State, stamp: Stamp, id: Str, reason: Reason) -> Fact {
  claim if succeeds { keeps_rows_fresh(old state, state) }
  claim keeps_routes(old state, state)
  claim if succeeds { books.enters_what_it_books(old state, state) }

  Fact { ship, event, .. } = retire(edit state, id, stamp.id)

  // No fact breaks this, but the prover assumes nothing about saved ones. It needs this test to
  // show that the withdrawal is filed under the right ship too.
  if ship_of(state, event) != ship { panic("a fact is filed under the ship that it's about") }

  amends = Amendment { fact: id, reason, is_withdrawal: true }
  fact = Fact { ship, event, posted_by: stamp.by, posted_at: stamp.now, amends }
  file(edit state, stamp.id, fact, none)
  fact
}

fn record(edit state: State, stamp: Stamp, event: Event, amends: Amendment?) -> Fact {
  claim if succeeds { keeps_rows_fresh(old state, state) }
  claim keeps_routes(old state, state)
  claim if succeeds { books.enters_what_it_books(old state, state) }

  _ = books.of(state)
  ship = ship_of(state, event)
  fact = Fact { ship, event, posted_by: stamp.by, posted_at: stamp.now, amends }
  replaced = if amends is some(amendment) {
    some(retire(edit state, amendment.fact, stamp.id))
  } else {
    none
  }

  check_new(state, event, stamp.now)
  file(edit state, stamp.id, fact, replaced)
  fact
}

// Saves a new fact, works out its rows again, and corrects the books. The fact that it `replaced`
// may be for another voyage or ship, so that one's rows are worked out too. A withdrawal passes
// none, since it has the same rows as the fact that it takes back.
fn file(edit state: State, id: Str, fact: Fact, replaced: Fact?) {
  claim if succeeds {
    state.facts.row(id) == fact and state.facts.differs_only_at((old state).facts, id)
  }

  claim if succeeds { only_to_fresh(old state, state) and is_counted(state, fact) }
  claim if succeeds and replaced is some(earlier) { is_counted(state, earlier) }
  claim keeps_routes(old state, state)
  claim if succeeds { books.enters_what_it_books(old state, state) }

  state.facts.insert(id, fact)
  var changed = rows.refresh(edit state, fact)
  if replaced is some(earlier) {
    changed = Set.of(changed + rows.refresh(edit state, earlier)).keys()
  }

  // The rows are now fresh and nothing has been booked. Booking then leaves them fresh.
  prove only_to_fresh(old state, state)
  prove is_counted(state, fact)
  prove if replaced is some(earlier) { is_counted(state, earlier) }
  prove every code: Text { kept_in(state, code) == kept_in(old state, code) }
  prove identical(state.entries, (old state).entries)
  prove books.enters_what_it_books(old state, state)

  books.correct(edit state, changed, id)
  unsettled = state.voyages.all_by(it => it.unsettled).count()
  quotas.check(unsettled <= quotas.unsettled_voyages, "too many voyages are waiting for a close")
}

fn check_new(state: State, event: Event, now: Moment) {
  // No invoice or delivery note gets past here while it already counts.
  claim if succeeds {
    every id: Text {
      if state.facts.row(id) is some(rival) and rival.stands() {
        not are_one_paper(event, rival.event)
      }
    }
  }

  if event.at() is some(at) and at > now + clock_allowance {
    fail error.new(422, "that time hasn't come yet", code: "in_the_future")
  }

  if state.facts.count_by(it => it.slot, event.slot()) > 0 {
    fail error.conflict("that has already been posted", code: "duplicate")
  }
}

// Stops the fact `id` from counting, and returns it.
fn retire(edit state: State, id: Str, amended_by: Str) -> Fact {
  fact = error.found(state.facts.get(id))
  if not fact.stands() {
    fail error.conflict("that fact no longer stands", code: "not_standing")
  }

  state.facts.put(id, Fact { ..fact, amended_by })
  fact
}
