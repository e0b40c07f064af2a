// These tests break each rule in `State.rules` on purpose. The routes never do, so nothing else
// would notice if a rule were weakened or removed.
import ./books
import ./facts { Arrival, Burn, Departure, Event, Expense, Freight }
import ./journal { Stamp }
import ./months

const january = YearMonth { year: 2027, month: 1 }
const february = YearMonth { year: 2027, month: 2 }

// January is closed, with half of the voyage V in it. Each key's hash is just its holder's name.
fn sample() -> State {
  var state = State {}
  now = months.end(february) + 1h
  state.keys.put("CORA", Key { role: :controller, ship: none, hash: "CORA" })
  state.keys.put("CHEN", Key { role: :clerk, ship: none, hash: "CHEN" })
  state.keys.put("S", Key { role: :ship, ship: "S", hash: "S" })
  state.keys.put("T", Key { role: :ship, ship: "T", hash: "T" })
  state.ships.put("S", Ship { fallback_price: 700 })
  state.voyages.put("V", Voyage { ship: "S", route: "R" })
  books.open(edit state, january, now)

  turn = months.end(january)
  departure = Departure { voyage: "V", at: turn - 24h, expected_finish: turn + 24h }
  _ = journal.post(edit state, Stamp { id: "1", by: "S", now }, :departure(departure))
  freight = Freight { voyage: "V", reference: "F", amount: 100 }
  _ = journal.post(edit state, Stamp { id: "2", by: "CHEN", now }, :freight(freight))
  books.close(edit state, january, Closing { by: "CORA", at: now })
  state
}

// Returns the name of the first rule that `holder` would break by this edit, or "".
fn broken_rule(holder: Str, make_edit: fn(edit State)) -> Text {
  before = sample()
  var after = copy before, tx = saved_state.fake_tx(access.caller_id_of(holder), Moment.epoch())
  make_edit(edit after)
  saved_state.run_rules(before, after, edit tx)
  if tx.broken_rule is some(rule) { "{rule.text()}" } else { "" }
}

fn close_february(edit state: State) {
  books.close(edit state, february, Closing { by: "X", at: months.end(february) + 1h })
}

test "only a controller closes a month, and only an admin changes keys" {
  expect broken_rule("CORA", state => close_february(edit state)) == ""
  expect broken_rule("CHEN", state => close_february(edit state)).contains("only a controller")
  expect broken_rule("CORA", state => state.keys.remove("CHEN")).contains("only an admin")
}

test "nothing that a closed month's report reads can change" {
  entry = Entry { voyage: "V", figures: Figures {} }
  expect broken_rule("CORA", state => state.entries.put((january, 9), entry)).contains("only added")
  expect broken_rule("CORA", state => state.entries.remove((january, 0))).contains("only added")
  expect broken_rule("CORA", state => state.closings.remove(january)).contains("a closing")
  expect broken_rule("CORA", state => { state.books = none }).contains("reopened")
  expect broken_rule("CORA", state => {
    if edit state.books is some(now) { now.open_month = january }
  }).contains("reopened")

  expect broken_rule("CORA", state => {
    _ = state.voyages.update("V", row => { row.route = "X" })
  }).contains("its route")

  expect broken_rule("CHEN", state => {
    state.past_routes.put("V", [PastRoute { route: "X", until: february }])
  }).contains("its route")
}

test "only a clerk changes a route" {
  holder = each("CHEN", "CORA", "S", "NOBODY")
  broken = broken_rule(holder, state => route_changes.change(edit state, "V", "X"))
  expect if holder == "CHEN" { broken == "" } else { broken.contains("only a clerk") }
}

test "changing a route can't change an amount too" {
  expect broken_rule("CHEN", state => {
    route_changes.change(edit state, "V", "X")
    match each(0..3) {
      0 => _ = state.voyages.update("V", row => { row.terms.freight = 200 })
      1 => state.entries.put((february, 9), Entry { voyage: "V", figures: Figures {} })
      else => state.items.put(("V", "SIN"), Item { accrual: 1 })
    }
  }).contains("no amount")
}

test "the open month moves on by one, once it has ended, and only it gets a closing" {
  (march, rule) = (months.next(february), "one at a time")
  closing = Closing { by: "CORA", at: months.end(march) + 1h }
  expect broken_rule("CORA", state => state.closings.put(february, closing)).contains(rule)
  expect broken_rule("CORA", state => {
    state.books = Books { first_month: january, open_month: march }
  }).contains(rule)

  expect broken_rule("CORA", state => {
    close_february(edit state)
    state.closings.put(march, closing)
  }).contains(rule)

  expect broken_rule("CORA", state => {
    close_february(edit state)
    state.books = Books { first_month: january, open_month: months.next(march) }
  }).contains(rule)

  expect broken_rule("CORA", state => {
    close_february(edit state)
    state.closings.put(february, Closing { by: "CORA", at: months.end(february) })
  }).contains(rule)
}

test "the books are opened with no month closed" {
  var tx = saved_state.fake_tx(access.caller_id_of("CORA"), Moment.epoch()), before = State {}
  before.keys.put("CORA", Key { role: :controller, ship: none, hash: "CORA" })
  var after = copy before
  after.books = Books { first_month: january, open_month: february }
  saved_state.run_rules(before, after, edit tx)
  expect tx.broken_rule is some(rule) and "{rule.text()}".contains("one at a time")
}

test "an entry has to be matched by what its voyage has booked" {
  figures = each(Figures { revenue: 0.01 }, Figures { expenses: 0.01 }, Figures { accrued: 0.01 })
  entry = Entry { voyage: "V", figures }
  expect broken_rule("CORA", state => state.entries.put((february, 9), entry)).contains("add up")
}

test "ships and facts stay as they are" {
  expect broken_rule("CHEN", state => state.ships.remove("S")).contains("a ship")
  expect broken_rule("CHEN", state => state.facts.remove("1")).contains("a fact")
  edited = broken_rule("CHEN", state => {
    _ = state.facts.update("1", fact => { fact.posted_by = "X" })
  })

  expect edited.contains("a fact")
}

test "a late fact and a close both have to bring the books up to date" {
  late = broken_rule("CHEN", state => {
    _ = state.voyages.update("V", row => { row.terms.freight = 200 })
  })

  expect late.contains("up to the last close")
  skipped = broken_rule("CORA", state => {
    state.closings.put(february, Closing { by: "CORA", at: months.end(february) + 1h })
    state.books = Books { first_month: january, open_month: months.next(february) }
  })

  expect skipped.contains("up to the last close")
  expect broken_rule("CHEN", state => {
    _ = state.voyages.update("V", row => { row.has_unbooked_expenses = true })
  }).contains("up to the last close")
}

test "a correction has to name a new fact" {
  entry = Entry { voyage: "V", figures: Figures {}, cause: each<Text?>(none, "1", "unknown") }
  expect broken_rule("CHEN", state => state.entries.put((february, 9), entry))
    .contains("names the fact")
}

fn file(edit state: State, ship: Code, event: Event) {
  state.facts.put("9", Fact { ship, event, posted_by: "X", posted_at: Moment.epoch() })
}

test "a fact has to be filed under its voyage's ship" {
  (ship, voyage) = each(("OTHER", "V"), ("S", "UNKNOWN"))
  arrival = Arrival { voyage, at: months.end(february) }
  expect broken_rule("CHEN", state => file(edit state, ship, :arrival(arrival)))
    .contains("filed under")
}

test "a charge, a burn or an expense that is posted or retired has to reach its voyage's row" {
  event = each<Event>(
    :freight(Freight { voyage: "V", reference: "G", amount: 0.01 }),
    :burn(Burn { voyage: "V", at: months.end(february), tonnes: 0.001 }),
    :expense(Expense {
      voyage: "V",
      item: "SIN",
      reference: "G",
      at: months.end(february),
      amount: 0.01,
      final: false,
    }),
  )

  expect broken_rule("CHEN", state => file(edit state, "S", event)).contains("standing facts")
  expect broken_rule("CHEN", state => {
    _ = state.facts.update("2", fact => { fact.amended_by = "9" })
  }).contains("standing facts")
}

test "a new fact can't be a duplicate of one that stands" {
  turn = months.end(january)
  (holder, event) = each<(Str, Event)>(
    ("S", :departure(Departure { voyage: "V", at: turn, expected_finish: turn + 1h })),
    ("CHEN", :freight(Freight { voyage: "V", reference: "F", amount: 0 })),
    ("CHEN", :freight(Freight { voyage: "V", reference: "f", amount: 0 })),
  )

  expect broken_rule(holder, state => file(edit state, "S", event)).contains("no duplicate")
}

fn stamp() -> Stamp { Stamp { id: "9", by: "X", now: months.end(february) + 1h } }

test "a ship posts and amends only its own reports, and a clerk only money" {
  holder = each("S", "T", "CHEN", "CORA", "NOBODY")
  arrival = Arrival { voyage: "V", at: months.end(february) }
  posted =
    broken_rule(holder, state => { _ = journal.post(edit state, stamp(), :arrival(arrival)) })
  expect if holder == "S" { posted == "" } else { posted.contains("its own reports") }

  (id, poster) = each(("1", "S"), ("2", "CHEN"))
  withdrawn = broken_rule(holder, state => { _ = journal.withdraw(edit state, stamp(), id, "why") })
  expect if holder == poster { withdrawn == "" } else { withdrawn.contains("its own reports") }
}

test "a fact can't be retired with no amendment, or amended and left standing" {
  cause = each("2", "unknown")
  expect broken_rule("S", state => {
    _ = state.facts.update("1", fact => { fact.amended_by = cause })
  }).contains("stops counting")

  expect broken_rule("S", state => {
    _ = journal.withdraw(edit state, stamp(), "1", "why")
    _ = state.facts.update("1", fact => { fact.amended_by = none })
  }).contains("stops counting")
}
