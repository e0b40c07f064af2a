// Records facts, and keeps each voyage's row and the books in step with them. If a call fails, the
// caller has to discard the State, as a change to the store does.
import error
import ./amounts { Figures }
import ./books
import ./expenses { Spending }
import ./facts { Amendment, Event, Fact, Facts, Reason }
import ./fuel
import ./names { Code }
import ./quotas
import ./refusals
import ./route_changes { keeps_routes }
import ./state { Ships, State, are_one_paper }
import ./voyage { MonthFuel, Terms, Voyage }

// How far a ship's clock may be ahead of ours.
const clock_allowance = 5m

// The id that a new fact gets, who posts it, and when.
pub data Stamp { id: Text, by: Text, now: Moment }

pub fn ship_of(state: State, event: Event) -> Code {
  if event is :purchase(purchase) {
    if not state.ships.has(purchase.ship) { fail refusals.unknown_ship() }
    return purchase.ship
  }

  code = event.voyage() else panic("only a purchase has no voyage")
  row = state.voyages.get(code)
    else fail error.new(422, "no voyage is registered by that name", code: "unknown_voyage")
  row.ship
}

pub fn post(edit state: State, stamp: Stamp, event: Event) -> Fact {
  record(edit state, stamp, event, none)
}

pub fn replace(edit state: State, stamp: Stamp, id: Str, reason: Reason, event: Event) -> Fact {
  record(edit state, stamp, event, Amendment { fact: id, reason, is_withdrawal: false })
}

pub fn withdraw(edit state: State, stamp: Stamp, id: Str, reason: Reason) -> Fact {
  claim if succeeds { keeps_rows_fresh(old state, state) }
  claim keeps_routes(old state, state)
  claim if succeeds { books.enters_what_it_books(old state, state) }

  Fact { ship, event, .. } = retire(edit state, id, stamp.id)
  if ship_of(state, event) != ship { panic("a fact is filed under the ship that it's about") }
  amends = Amendment { fact: id, reason, is_withdrawal: true }
  fact = Fact { ship, event, posted_by: stamp.by, posted_at: stamp.now, amends }
  state.facts.insert(stamp.id, fact)
  changed = refresh(edit state, fact)
  prove books.enters_what_it_books(old state, state)
  correct_books(edit state, changed, stamp.id)
  fact
}

fn record(edit state: State, stamp: Stamp, event: Event, amends: Amendment?) -> Fact {
  claim if succeeds { keeps_rows_fresh(old state, state) }
  claim keeps_routes(old state, state)
  claim if succeeds { books.enters_what_it_books(old state, state) }

  _ = books.of(state)
  ship = ship_of(state, event)
  fact = Fact { ship, event, posted_by: stamp.by, posted_at: stamp.now, amends }
  amended = if amends is some(amendment) {
    some(retire(edit state, amendment.fact, stamp.id))
  } else {
    none
  }

  check_new(state, event, stamp.now)
  state.facts.insert(stamp.id, fact)

  // A replacement may be for another voyage or another ship, so both sides are worked out again.
  var changed = Set.of(refresh(edit state, fact))
  if amended is some(earlier) { changed.extend(refresh(edit state, earlier)) }

  // The rows are now fresh and nothing has been booked. Booking then leaves them fresh.
  prove only_to_fresh(old state, state)
  prove is_counted(state, fact)
  prove if amended is some(earlier) { is_counted(state, earlier) }
  prove every code: Text { kept_in(state, code) == kept_in(old state, code) }
  prove identical(state.entries, (old state).entries)
  prove books.enters_what_it_books(old state, state)
  correct_books(edit state, changed.keys(), stamp.id)
  prove only_to_fresh(old state, state)
  prove is_counted(state, fact)
  prove if amended is some(earlier) { is_counted(state, earlier) }
  fact
}

fn correct_books(edit state: State, voyages: [Text], cause: Str) {
  books.correct(edit state, voyages, cause)
  unsettled = state.voyages.all_by(it => it.unsettled).count()
  quotas.check(unsettled <= quotas.unsettled_voyages, "too many voyages are waiting for a close")
}

fn check_new(state: State, event: Event, now: Moment) {
  // No invoice or delivery note gets past here while it already counts.
  claim if succeeds {
    every id: Text {
      if state.facts.row(id) is some(rival) and rival.stands() {
        not are_one_paper(event, rival.event)
      }
    }
  }

  if event.at() is some(at) and at > now + clock_allowance {
    fail error.new(422, "that time hasn't come yet", code: "in_the_future")
  }

  if state.facts.count_by(it => it.slot, event.slot()) > 0 {
    fail error.conflict("that has already been posted", code: "duplicate")
  }
}

// Stops the fact `id` from counting, and returns it.
fn retire(edit state: State, id: Str, amended_by: Str) -> Fact {
  fact = error.found(state.facts.get(id))
  if not fact.stands() {
    fail error.conflict("that fact no longer stands", code: "not_standing")
  }

  state.facts.put(id, Fact { ..fact, amended_by })
  fact
}

// Works out again whatever `fact` has a part in, and returns the voyages that may have changed.
fn refresh(edit state: State, fact: Fact) -> List<Text> {
  claim identical(state, State { ..old state, voyages: state.voyages, items: state.items })
  claim every code: Text { kept_in(state, code) == kept_in(old state, code) }
  claim only_to_fresh(old state, state)
  claim state.voyages.has_same_origin((old state).voyages)
  claim if succeeds { is_counted(state, fact) }

  if fact.event is :burn(_) | :purchase(_) { return refresh_fuel(edit state, fact.ship) }
  code = fact.event.voyage() else panic("only a purchase has no voyage")
  if fact.event.item() is some(item) {
    refresh_expenses(edit state, code, item)
  } else {
    refresh_terms(edit state, code)
  }

  [code]
}

// One purchase or burn can change the price of every later burn, on any of the ship's voyages.
fn refresh_fuel(edit state: State, ship: Str) -> List<Text> {
  history = fuel.history(state.ships, state.facts, ship)
  quotas.check(history.burns.size <= quotas.burns_per_ship, "the ship has too many burns")
  quotas.check(
    history.purchases.size <= quotas.purchases_per_ship,
    "the ship has too many purchases",
  )

  by_voyage = history.by_voyage()
  var changed = List<Text>()
  codes = state.voyages.all_with_key(it => it.ship, ship).keys()
  for done, code in codes {
    invariant every at in 0..done { has_fresh_fuel(state, codes[at]) }

    row = state.voyages.get(code) else panic("the index has only registered voyages")
    burned = by_voyage.get(code) else []
    if burned == row.burned { continue }
    state.voyages.put(code, Voyage { ..row, burned })
    changed.push(code)
  }

  changed
}

fn refresh_terms(edit state: State, code: Str) {
  events = facts.term_events(state.facts, code)
  estimates = events.count(event => event is :estimate(_))
  quotas.check(estimates <= quotas.estimates_per_voyage, "the voyage has too many estimates")
  charges = events.count(event => event is :freight(_))
  quotas.check(charges <= quotas.charges_per_voyage, "the voyage has too many charges")

  terms = voyage.terms_of(events)
  if terms.arrives_too_soon() {
    fail error.conflict("a voyage has to arrive after it departs", code: "arrives_too_soon")
  }

  if not state.voyages.update(code, row => { row.terms = terms }) {
    panic("a fact's voyage is registered")
  }
}

// `name` is the item whose facts have changed.
fn refresh_expenses(edit state: State, code: Str, name: Str) {
  events = facts.expense_events(state.facts, code)
  accruals = events.count(event => event is :accrual(_))
  quotas.check(accruals <= quotas.accruals_per_voyage, "the voyage has too many accruals")
  invoices = events.count(event => event is :expense(_))
  quotas.check(invoices <= quotas.expenses_per_voyage, "the voyage has too many expenses")

  Spending { items, months: spent, has_awaited_item, has_ignored_accrual } =
    expenses.spending_of(events)
  match items.get(name) {
    some(item) => state.items.put((code, name), item)
    none => state.items.remove((code, name))
  }

  row = state.voyages.get(code) else panic("a fact's voyage is registered")
  state.voyages.put(code, Voyage { ..row, spent, has_awaited_item, has_ignored_accrual })
}

// Returns the voyages whose `has_ignored_accrual` isn't what their facts give.
pub fn with_stale_accrual_flag(state: State) -> List<Text> {
  state.voyages.all().keys().filter(code => {
    state.voyages.read(code, row => row.has_ignored_accrual)
      != standing_spending(state.facts, code).has_ignored_accrual
  })
}

pub fn refresh_accrual_flag(edit state: State, code: Str) {
  // Nothing else changes, and so no amount does.
  claim identical(state, State { ..old state, voyages: state.voyages })
  claim every other: Text {
    apart_from_accrual_flag(state, other) == apart_from_accrual_flag(old state, other)
  }

  claim has_fresh_accrual_flag(state, code)

  has_ignored_accrual = standing_spending(state.facts, code).has_ignored_accrual
  row = state.voyages.get(code) else panic("the voyage is registered")
  state.voyages.put(code, Voyage { ..row, has_ignored_accrual })
}

spec fn apart_from_accrual_flag(state: State, code: Text) -> Voyage? {
  Voyage { ..try state.voyages.row(code), has_ignored_accrual: false }
}

// What no fact changes in a voyage's row, until its correction is entered.
spec fn kept_in(state: State, code: Text) -> (Text, Text, Figures)? {
  row = try state.voyages.row(code)
  (row.ship, row.route, row.booked)
}

// Whether a change leaves each item, and each voyage's terms, fuel and expenses, as the standing
// facts give them. They only change to that, and they're worked out again whenever a fact that they
// depend on changes.
pub spec fn keeps_rows_fresh(before: State, after: State) -> Bool {
  only_to_fresh(before, after) and every id: Text {
    if after.facts.row(id) is some(fact) and before.facts.row(id) != some(fact) {
      is_counted(after, fact)
    }
  }
}

spec fn only_to_fresh(before: State, after: State) -> Bool {
  same_or_fresh_items = every key: (Text, Text) {
    after.items.row(key) == before.items.row(key) or has_fresh_item(after, key)
  }

  same_or_fresh_items and every code: Text {
    if after.voyages.row(code) is some(row) {
      was = before.voyages.row(code) else Voyage { ship: row.ship, route: row.route }
      (row.terms == was.terms or has_fresh_terms(after, code))
        and (row.burned == was.burned or has_fresh_fuel(after, code))
        and ((row.spent == was.spent and row.has_awaited_item == was.has_awaited_item)
          or has_fresh_expenses(after, code))
        and (row.has_ignored_accrual == was.has_ignored_accrual
          or has_fresh_accrual_flag(after, code))
    }
  }
}

// Whether every row that `fact` has a part in is fresh.
spec fn is_counted(state: State, fact: Fact) -> Bool {
  if fact.event is :burn(_) | :purchase(_) {
    return every code: Text {
      if state.voyages.row(code)?.ship == fact.ship { has_fresh_fuel(state, code) }
    }
  }

  code = fact.event.voyage() else return false
  if fact.event is not :accrual(_) | :expense(_) { return has_fresh_terms(state, code) }
  has_fresh_expenses(state, code)
    and fact.event.item() is some(item)
    and has_fresh_item(state, (code, item))
}

spec fn has_fresh_terms(state: State, code: Text) -> Bool {
  row = state.voyages.row(code) else return false
  standing_terms(state.facts, code) returns _ and row.terms == standing_terms(state.facts, code)
}

spec fn has_fresh_fuel(state: State, code: Text) -> Bool {
  row = state.voyages.row(code) else return false
  standing_fuel(state.ships, state.facts, row.ship) returns _
    and row.burned == (standing_fuel(state.ships, state.facts, row.ship).get(code) else [])
}

spec fn has_fresh_expenses(state: State, code: Text) -> Bool {
  row = state.voyages.row(code) else return false
  standing_spending(state.facts, code) returns _
    and row.spent == standing_spending(state.facts, code).months
    and row.has_awaited_item == standing_spending(state.facts, code).has_awaited_item
    and has_fresh_accrual_flag(state, code)
}

spec fn has_fresh_accrual_flag(state: State, code: Text) -> Bool {
  row = state.voyages.row(code) else return false
  standing_spending(state.facts, code) returns _
    and row.has_ignored_accrual == standing_spending(state.facts, code).has_ignored_accrual
}

spec fn has_fresh_item(state: State, key: (Text, Text)) -> Bool {
  standing_spending(state.facts, key.0) returns _
    and state.items.row(key) == standing_spending(state.facts, key.0).items.get(key.1)
}

// A fresh row is flagged just when one of the voyage's burns went beyond the ship's purchases, and
// none of its fuel is free.
pub proof fn fresh_row_is_flagged(state: State, code: Text, row: Voyage, now: Moment) {
  require state.voyages.row(code) == row, has_fresh_fuel(state, code)
  claim if fuel.history(state.ships, state.facts, row.ship) returns history {
    row.has_flag(:fuel_shortfall, now) == fuel.any_short(history.burns, code)
      and row.burned.all(part => part.fuel.is_paid_for())
  }
}

// No voyage looks free to run. Once it has arrived, it has a fuel cost or a flag.
pub proof fn fuel_is_charged_or_flagged(state: State, code: Text, row: Voyage, now: Moment) {
  require state.voyages.row(code) == row, has_fresh_fuel(state, code)
  claim if row.terms.arrival is not none { row.actual().fuel.cost > 0 or row.is_flagged(now) }
  claim if fuel.history(state.ships, state.facts, row.ship) returns history {
    row.has_flag(:fuel_missing, now)
      == (row.terms.departure is not none
        and row.terms.arrival is not none
        and fuel.has_none_for(history.burns, code))
  }
}

// These three say what working a row out again would give.
fn standing_terms(all: Facts, code: Str) -> Terms { voyage.terms_of(facts.term_events(all, code)) }

fn standing_fuel(ships: Ships, all: Facts, ship: Str) -> Map<Text, List<MonthFuel>> {
  fuel.history(ships, all, ship).by_voyage()
}

fn standing_spending(all: Facts, code: Str) -> Spending {
  expenses.spending_of(facts.expense_events(all, code))
}
