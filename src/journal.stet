// Records facts, and keeps each voyage's row in step with them.
import error
import ./facts { Event, Fact }
import ./names { Code }
import ./state { State }
import ./voyage

// How far a ship's clock may be ahead of ours.
const clock_allowance = 5m

// Each post reads all of these again, so this keeps it quick.
const max_terms_per_voyage = 5_000

// The id that a new fact gets, who posts it, and when.
pub data Stamp { id: Text, by: Text, now: Moment }

pub fn ship_of(state: State, event: Event) -> Code {
  row = state.voyages.get(event.voyage())
    else fail error.new(422, "no voyage is registered by that name", code: "unknown_voyage")
  row.ship
}

// If this fails, the caller has to discard the State, as a change to the store does.
pub fn post(edit state: State, stamp: Stamp, event: Event) -> Fact {
  if event.at() is some(at) and at > stamp.now + clock_allowance {
    fail error.new(422, "that time hasn't come yet", code: "in_the_future")
  }

  if state.facts.find(it => it.slot, event.slot()) is not none {
    fail error.conflict("that has already been posted", code: "duplicate")
  }

  fact = Fact { ship: ship_of(state, event), event, posted_by: stamp.by, posted_at: stamp.now }
  state.facts.insert(stamp.id, fact)
  refresh_terms(edit state, event.voyage())
  fact
}

fn refresh_terms(edit state: State, code: Str) {
  events = state.facts.all_with_key(it => it.terms, code).values().map(fact => fact.event)
  if events.size > max_terms_per_voyage {
    fail error.conflict("the voyage has too many charges and estimates", code: "over_quota")
  }

  terms = voyage.terms_of(events)
  if terms.arrives_too_soon() {
    fail error.conflict("a voyage has to arrive after it departs", code: "arrives_too_soon")
  }

  if not state.voyages.update(code, row => { row.terms = terms }) {
    panic("a fact's voyage is registered")
  }
}
