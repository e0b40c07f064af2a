// Each test fills the tables to one short of a quota directly, since posting that much is slow.
import time { YearMonth }
import ./books
import ./facts {
  Accrual, Arrival, Burn, Departure, Estimate, Event, Expense, Fact, Freight, Purchase,
}
import ./journal { Stamp }
import ./state { Closing, Ship, State }
import ./voyage { Terms, Voyage }

fn now() -> Moment { Moment.from_seconds(1_800_000_000) }

fn one_voyage() -> State {
  var state = State {}
  state.ships.put("S", Ship { fallback_price: 100_000 })
  state.voyages.put("V", Voyage { ship: "S", route: "R" })
  books.open(edit state, YearMonth { year: 2027, month: 1 }, now())
  state
}

fn charge(voyage: Str, number: Int) -> Event {
  :freight(Freight { voyage, reference: "{number}", amount: 1_000_000_000 })
}

fn estimate(number: Int) -> Event {
  :estimate(Estimate { voyage: "V", at: now() - 10m * number, expected_finish: now() + 24h })
}

fn burn(number: Int) -> Event {
  :burn(Burn { voyage: "V", at: now() - 1h * number, tonnes: 50_000 })
}

fn purchase(number: Int) -> Event {
  :purchase(Purchase {
    ship: "S",
    reference: "{number}",
    at: now() - 1h * number,
    tonnes: 1,
    cost: 500,
  })
}

fn accrual(number: Int) -> Event {
  :accrual(Accrual {
    voyage: "V",
    item: "{number}",
    at: now() - 24h * number,
    amount: 1_000_000_000,
  })
}

fn expense(number: Int) -> Event {
  :expense(Expense {
    voyage: "V",
    item: "SIN",
    reference: "{number}",
    at: now() - 24h * number,
    amount: 1_000_000_000,
    final: false,
  })
}

fn one_of_each(number: Int) -> List<Event> {
  [
    estimate(number),
    charge("V", number),
    burn(number),
    purchase(number),
    accrual(number),
    expense(number),
  ]
}

fn fill(edit state: State, count: Int, event: fn(Int) -> Event) {
  for number in 2..=count {
    state.facts.put("{state.facts.size()}", Fact {
      ship: "S",
      event: event(number),
      posted_by: "X",
      posted_at: now(),
    })
  }
}

// The first event is the last that fits, and it can still be withdrawn.
fn expect_full_after(edit state: State, last: Event, extra: Event) {
  _ = journal.post(edit state, Stamp { id: "last", by: "X", now: now() }, last)
  var draft = copy state
  expect journal.post(
    edit draft,
    Stamp { id: "extra", by: "X", now: now() },
    extra,
  ) fails error.Error { code: "over_quota", .. }
  _ = journal.withdraw(edit state, Stamp { id: "undo", by: "X", now: now() }, "last", "why")
}

test "a voyage's charges are limited, and the largest add up" {
  var state = one_voyage()
  fill(edit state, charges_per_voyage, number => charge("V", number))
  expect_full_after(edit state, charge("V", 1), charge("V", 0))
  expect state.voyages.get("V")?.terms.freight == 4_999_000_000_000.00
}

test "a voyage's accruals are limited, and the largest add up" {
  var state = one_voyage()
  fill(edit state, accruals_per_voyage, accrual)
  expect_full_after(edit state, accrual(1), accrual(0))
  expect state.voyages.get("V")?.actual().accrued == 4_999_000_000_000.00
}

test "a voyage's expenses are limited, and the largest add up" {
  var state = one_voyage()
  fill(edit state, expenses_per_voyage, expense)
  expect_full_after(edit state, expense(1), expense(0))
  expect state.voyages.get("V")?.actual().expenses == 4_999_000_000_000.00
}

test "a ship's burns are limited, and the largest add up" {
  set_time_limit(120s)
  var state = one_voyage()
  fill(edit state, burns_per_ship, burn)
  expect_full_after(edit state, burn(1), burn(0))
  expect state.voyages.get("V")?.actual().fuel.cost == 249_995_000_000_000.00
}

test "the voyages that a close has to enter are limited" {
  var state = one_voyage()
  state.voyages.put("W", Voyage { ship: "S", route: "R" })
  for number in 2..=unsettled_voyages {
    state.voyages.put("{number}", Voyage { ship: "S", route: "R", terms: Terms { freight: 1 } })
  }

  expect_full_after(edit state, charge("V", 1), charge("W", 1))
}

test "an awaited item takes a place among those voyages only until its month has closed" {
  var state = one_voyage()
  _ = journal.post(edit state, Stamp { id: "new", by: "X", now: now() }, accrual(1))
  expect state.voyages.all_by(it => it.unsettled).count() == 1
  books.close(
    edit state,
    YearMonth { year: 2027, month: 1 },
    Closing { by: "X", at: now() + 24h * 30 },
  )
  expect state.voyages.all_by(it => it.unsettled).count() == 0
}

test "a voyage with as many estimates as it may have can still arrive and be charged" {
  var state = one_voyage()
  fill(edit state, estimates_per_voyage + 1, estimate)
  event = each<Event>(:arrival(Arrival { voyage: "V", at: now() }), charge("V", 1))
  _ = journal.post(edit state, Stamp { id: "new", by: "X", now: now() }, event)
}

// So a ship can't shut a clerk out, or count charges or purchases by when it's refused.
test "no type of fact uses up the room for another" {
  set_time_limit(120s)
  var state = one_voyage()
  fill(edit state, estimates_per_voyage, estimate)
  fill(edit state, charges_per_voyage, number => charge("V", number))
  fill(edit state, burns_per_ship, burn)
  fill(edit state, purchases_per_ship, purchase)
  fill(edit state, accruals_per_voyage, accrual)
  fill(edit state, expenses_per_voyage, expense)

  departure = Departure { voyage: "V", at: now() - 24h, expected_finish: now() }
  dates: List<Event> = [:departure(departure), :arrival(Arrival { voyage: "V", at: now() })]
  for number, event in one_of_each(1) + dates {
    _ = journal.post(edit state, Stamp { id: "last {number}", by: "X", now: now() }, event)
  }

  for event in one_of_each(0) {
    var draft = copy state
    stamp = Stamp { id: "extra", by: "X", now: now() }
    expect journal.post(edit draft, stamp, event) fails error.Error { code: "over_quota", .. }
  }
}
