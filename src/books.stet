// Opens the books, closes their months, and enters corrections.
import error
import time { YearMonth }
import ./amounts { Amount, Figures }
import ./months
import ./route_changes { keeps_routes }
import ./state { Books, Closing, Entry, State }
import ./voyage { Voyage }

// No fact can be dated before this.
const earliest_month = YearMonth { year: 2000, month: 1 }

pub fn of(state: State) -> Books {
  state.books
    else fail error.conflict("a controller has to open the books first", code: "books_not_open")
}

pub fn open(edit state: State, first_month: YearMonth, now: Moment) {
  if state.books is not none {
    fail error.conflict("the books are already open", code: "already_open")
  }

  if not (earliest_month <= first_month <= months.containing(now)) {
    fail error.new(422, "the first month has to be between 2000-01 and this one", code: "bad_month")
  }

  state.books = Books { first_month, open_month: first_month }
}

pub fn close(edit state: State, month: YearMonth, closing: Closing) {
  claim only_adds_to(month, old state, state)
  claim if succeeds { (old state).books?.open_month == month }
  claim keeps_routes(old state, state)
  claim enters_what_it_books(old state, state)

  books = of(state)
  if month < books.open_month {
    fail error.conflict("that month is closed", code: "already_closed")
  }

  if month > books.open_month {
    fail error.conflict("an earlier month is still open", code: "out_of_order")
  }

  if closing.at <= months.end(month) {
    fail error.conflict("that month hasn't ended", code: "not_ended")
  }

  for code in state.voyages.all_by(it => it.unsettled).keys() {
    invariant only_adds_to(month, old state, state) and keeps_routes(old state, state)

    enter(edit state, month, code, months.end(month), none)
  }

  state.closings.insert(month, closing)
  state.books = Books { ..books, open_month: months.next(month) }
}

// Call this once the fact `cause` has changed some voyages. If the closed months would now have
// come out differently, the difference goes in the first open month.
pub fn correct(edit state: State, voyages: [Text], cause: Str) {
  claim if (old state).books is some(books) { only_adds_to(books.open_month, old state, state) }
  claim only_books(old state, state)
  claim enters_what_it_books(old state, state)

  month = of(state).open_month
  for code in voyages {
    invariant only_adds_to(month, old state, state) and only_books(old state, state)

    enter(edit state, month, code, months.start(month), some(cause))
  }
}

// Enters in `month` whatever it takes to bring a voyage's books up to `cutoff`.
fn enter(edit state: State, month: YearMonth, code: Str, cutoff: Moment, cause: Text?) {
  claim only_adds_to(month, old state, state)
  claim enters_what_it_books(old state, state)

  var row = state.voyages.get(code) else panic("the voyage is registered")
  had_unbooked = row.has_unbooked_expenses
  figures = row.book(cutoff)
  if figures.is_zero() and row.has_unbooked_expenses == had_unbooked { return }
  state.voyages.put(code, row)
  if figures.is_zero() { return }
  state.entries.insert((month, state.entries.size()), Entry { voyage: code, figures, cause })
}

// Whether the entries are as they were, apart from new ones in `month`.
pub spec fn only_adds_to(month: YearMonth, before: State, after: State) -> Bool {
  every key: (YearMonth, Int) {
    was = before.entries.row(key)
    after.entries.row(key) == was or (was is none and key.0 == month)
  }
}

// Whether each voyage's new entries add up to what it has newly booked. `State.rules` tests that,
// and is too slow to prove unless the functions that book claim it.
pub spec fn enters_what_it_books(before: State, after: State) -> Bool {
  every amount: Amount { adds_up(before, after, amount) }
}

pub spec fn adds_up(before: State, after: State, amount: Amount) -> Bool {
  after.voyages.has_same_origin(before.voyages) and every code: Text {
    added = after.entries.sum_change(before.entries, entry => {
      if entry.voyage == code { entry.figures.units(amount) } else { 0 }
    })

    added == some(booked(after, code, amount) - booked(before, code, amount))
  }
}

spec fn booked(state: State, code: Text, amount: Amount) -> Int {
  if state.voyages.row(code) is some(row) { row.booked.units(amount) } else { 0 }
}

// Whether the voyages are as they were, apart from what they have booked.
spec fn only_books(before: State, after: State) -> Bool {
  every code: Text {
    apart_from_booking(after, code) == apart_from_booking(before, code)
  }
}

spec fn apart_from_booking(state: State, code: Text) -> Voyage? {
  Voyage { ..try state.voyages.row(code), booked: Figures {}, has_unbooked_expenses: false }
}
