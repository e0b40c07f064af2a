// Works out the rows of voyages and items from the standing facts. A row is *fresh* if working it
// out again would change nothing.
import error
import ./amounts { Figures }
import ./expenses { Spending }
import ./facts { Fact, Facts }
import ./fuel
import ./quotas
import ./state { Ships, State }
import ./voyage { MonthFuel, Terms, Voyage }

// Works out again whatever `fact` has a part in, and returns the voyages that may have changed.
pub fn refresh(edit state: State, fact: Fact) -> List<Text> {
  claim identical(state, State { ..old state, voyages: state.voyages, items: state.items })
  claim every code: Text { kept_in(state, code) == kept_in(old state, code) }
  claim only_to_fresh(old state, state)
  claim state.voyages.has_same_origin((old state).voyages)
  claim if succeeds { is_counted(state, fact) }

  if fact.event is :burn(_) | :purchase(_) { return refresh_fuel(edit state, fact.ship) }
  code = fact.event.voyage() else panic("only a purchase has no voyage")
  if fact.event.item() is some(item) {
    refresh_expenses(edit state, code, item)
  } else {
    refresh_terms(edit state, code)
  }

  [code]
}

// One purchase or burn can change the price of every later burn, on any of the ship's voyages.
fn refresh_fuel(edit state: State, ship: Str) -> List<Text> {
  history = fuel.history(state.ships, state.facts, ship)
  quotas.check(history.burns.size <= quotas.burns_per_ship, "the ship has too many burns")
  quotas.check(
    history.purchases.size <= quotas.purchases_per_ship,
    "the ship has too many purchases",
  )

  by_voyage = history.by_voyage()
  var changed = List<Text>()
  codes = state.voyages.all_with_key(it => it.ship, ship).keys()
  for done, code in codes {
    invariant every at in 0..done { has_fresh_fuel(state, codes[at]) }

    row = state.voyages.get(code) else panic("the index has only registered voyages")
    burned = by_voyage.get(code) else []
    if burned == row.burned { continue }
    state.voyages.put(code, Voyage { ..row, burned })
    changed.push(code)
  }

  changed
}

fn refresh_terms(edit state: State, code: Str) {
  events = facts.term_events(state.facts, code)
  estimates = events.count(event => event is :estimate(_))
  quotas.check(estimates <= quotas.estimates_per_voyage, "the voyage has too many estimates")
  charges = events.count(event => event is :freight(_))
  quotas.check(charges <= quotas.charges_per_voyage, "the voyage has too many charges")

  terms = voyage.terms_of(events)
  if terms.arrives_too_soon() {
    fail error.conflict("a voyage has to arrive after it departs", code: "arrives_too_soon")
  }

  if not state.voyages.update(code, row => { row.terms = terms }) {
    panic("a fact's voyage is registered")
  }
}

// `name` is the item whose facts have changed.
fn refresh_expenses(edit state: State, code: Str, name: Str) {
  events = facts.expense_events(state.facts, code)
  accruals = events.count(event => event is :accrual(_))
  quotas.check(accruals <= quotas.accruals_per_voyage, "the voyage has too many accruals")
  invoices = events.count(event => event is :expense(_))
  quotas.check(invoices <= quotas.expenses_per_voyage, "the voyage has too many expenses")

  Spending { items, months: spent, has_awaited_item, has_ignored_accrual } =
    expenses.spending_of(events)
  match items.get(name) {
    some(item) => state.items.put((code, name), item)
    none => state.items.remove((code, name))
  }

  row = state.voyages.get(code) else panic("a fact's voyage is registered")
  state.voyages.put(code, Voyage { ..row, spent, has_awaited_item, has_ignored_accrual })
}

// What no fact changes in a voyage's row, until its correction is entered.
pub spec fn kept_in(state: State, code: Text) -> (Text, Text, Figures)? {
  row = try state.voyages.row(code)
  (row.ship, row.route, row.booked)
}

// Whether a change leaves each item, and each voyage's terms, fuel and expenses, as the standing
// facts give them. They only change to that, and they're worked out again whenever a fact that they
// depend on changes.
pub spec fn keeps_rows_fresh(before: State, after: State) -> Bool {
  only_to_fresh(before, after) and every id: Text {
    if after.facts.row(id) is some(fact) and before.facts.row(id) != some(fact) {
      is_counted(after, fact)
    }
  }
}

// Whether each part of each row is either as it was or fresh. A part is what one change works out
// at once. `has_ignored_accrual` is worked out with the expenses, but is also a part by itself,
// since old_flags.stet fills it in and leaves the rest of a saved row alone.
pub spec fn only_to_fresh(before: State, after: State) -> Bool {
  same_or_fresh_items = every key: (Text, Text) {
    after.items.row(key) == before.items.row(key) or has_fresh_item(after, key)
  }

  same_or_fresh_items and every code: Text {
    if after.voyages.row(code) is some(row) {
      was = before.voyages.row(code) else Voyage { ship: row.ship, route: row.route }
      (row.terms == was.terms or has_fresh_terms(after, code))
        and (row.burned == was.burned or has_fresh_fuel(after, code))
        and ((row.spent == was.spent and row.has_awaited_item == was.has_awaited_item)
          or has_fresh_expenses(after, code))
        and (row.has_ignored_accrual == was.has_ignored_accrual
          or has_fresh_accrual_flag(after, code))
    }
  }
}

// Whether every row that `fact` has a part in is fresh.
pub spec fn is_counted(state: State, fact: Fact) -> Bool {
  if fact.event is :burn(_) | :purchase(_) {
    return every code: Text {
      if state.voyages.row(code)?.ship == fact.ship { has_fresh_fuel(state, code) }
    }
  }

  code = fact.event.voyage() else return false
  if fact.event is not :accrual(_) | :expense(_) { return has_fresh_terms(state, code) }
  has_fresh_expenses(state, code)
    and fact.event.item() is some(item)
    and has_fresh_item(state, (code, item))
}

spec fn has_fresh_terms(state: State, code: Text) -> Bool {
  row = state.voyages.row(code) else return false
  standing_terms(state.facts, code) returns _ and row.terms == standing_terms(state.facts, code)
}

pub spec fn has_fresh_fuel(state: State, code: Text) -> Bool {
  row = state.voyages.row(code) else return false
  standing_fuel(state.ships, state.facts, row.ship) returns _
    and row.burned == (standing_fuel(state.ships, state.facts, row.ship).get(code) else [])
}

spec fn has_fresh_expenses(state: State, code: Text) -> Bool {
  row = state.voyages.row(code) else return false
  standing_spending(state.facts, code) returns _
    and row.spent == standing_spending(state.facts, code).months
    and row.has_awaited_item == standing_spending(state.facts, code).has_awaited_item
    and has_fresh_accrual_flag(state, code)
}

pub spec fn has_fresh_accrual_flag(state: State, code: Text) -> Bool {
  row = state.voyages.row(code) else return false
  standing_spending(state.facts, code) returns _
    and row.has_ignored_accrual == standing_spending(state.facts, code).has_ignored_accrual
}

spec fn has_fresh_item(state: State, key: (Text, Text)) -> Bool {
  standing_spending(state.facts, key.0) returns _
    and state.items.row(key) == standing_spending(state.facts, key.0).items.get(key.1)
}

// These three say what working a row out again would give.
fn standing_terms(all: Facts, code: Str) -> Terms { voyage.terms_of(facts.term_events(all, code)) }

fn standing_fuel(ships: Ships, all: Facts, ship: Str) -> Map<Text, List<MonthFuel>> {
  fuel.history(ships, all, ship).by_voyage()
}

pub fn standing_spending(all: Facts, code: Str) -> Spending {
  expenses.spending_of(facts.expense_events(all, code))
}
