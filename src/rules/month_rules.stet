// The store's rules that keep a closed month's report as it was.
import time { YearMonth }
import server/saved_state { Tx }
import ../facts { Fact }
import ../months
import ../route_changes { counts_under, route_in }
import ../state { State }

pub fn check(before: State, after: State, edit tx: Tx) {
  only_open_month = after.entries.all_changes(before.entries, ((month, _), was, _) => {
    was is none and before.books?.open_month == month
  })

  kept_only_open_month =
    tx.keeps_rule("entries are only added, and only to the first open month", only_open_month)
  proved require kept_only_open_month

  stays_closed = match (before.books, after.books) {
    (some(was), some(now)) =>
      now.first_month == was.first_month and now.open_month >= was.open_month
    (was, _) => was is none
  }

  kept_stays_closed = tx.keeps_rule("a closed month is never reopened", stays_closed)
  proved require kept_stays_closed

  same_closings = after.closings.all_old_rows(before.closings, _ => false)
  kept_same_closings = tx.keeps_rule("a closing is never edited or removed", same_closings)
  proved require kept_same_closings

  kept_closings_in_step = tx.keeps_rule(
    "months close one at a time, each with its own closing",
    closes_one_month(before, after),
  )

  proved require kept_closings_in_step

  same_voyages = after.voyages.all_changes(before.voyages, (code, was, now) => {
    earlier = was else return true
    now is some(later)
      and later.ship == earlier.ship
      and (later.route == earlier.route or keeps_closed_routes(before, after, code))
  })
    and after.past_routes.all_changes(before.past_routes, (code, _, _) => {
      keeps_closed_routes(before, after, code)
    })

  kept_same_voyages =
    tx.keeps_rule("a voyage keeps its ship, and its route in each closed month", same_voyages)
  proved require kept_same_voyages
}

// A report says that a month is closed if it has a closing, and reads only its entries if it's
// before the open month. This makes those the same months.
fn closes_one_month(before: State, after: State) -> Bool {
  no_closings = after.closings.all_changes(before.closings, (_, _, _) => false)
  now = after.books else return no_closings
  was = before.books else return no_closings and now.open_month == now.first_month
  if now.open_month == was.open_month { return no_closings }

  month = was.open_month
  month.months_until(now.open_month) == 1
    and after.closings.all_changes(before.closings, (closed, _, _) => closed == month)
    and after.closings.get(month) is some(closing)
    and closing.at > months.end(month)
}

fn keeps_closed_routes(before: State, after: State, code: Str) -> Bool {
  books = before.books else return true
  books.first_month.through(books.open_month).all(month => {
    month >= books.open_month or route_in(after, code, month) == route_in(before, code, month)
  })
}

// Whether all that a closed month's report reads is as it was.
pub spec fn keeps_closed_months(before: State, after: State) -> Bool {
  same_months = every month: YearMonth {
    if before.is_closed(month) {
      after.is_closed(month) and after.closings.row(month) == before.closings.row(month)
    }
  }

  same_entries = every key: (YearMonth, Int) {
    if before.is_closed(key.0) { after.entries.row(key) == before.entries.row(key) }
  }

  same_voyages = every code: Text {
    if before.voyages.row(code) is some(was) {
      after.voyages.row(code) is some(now) and now.ship == was.ship
    }
  }

  same_routes = every code: Text, month: YearMonth {
    if before.voyages.row(code) is not none and before.is_closed(month) {
      counts_under(after, code, month) == counts_under(before, code, month)
    }
  }

  same_facts = every id: Text {
    if before.facts.row(id) is some(was) {
      after.facts.row(id) is some(now) and Fact { ..now, amended_by: was.amended_by } == was
    }
  }

  same_months and same_entries and same_voyages and same_routes and same_facts
}

// So it holds across any number of changes.
pub proof fn closed_months_stay_kept(first: State, second: State, third: State) {
  require keeps_closed_months(first, second), keeps_closed_months(second, third)
  claim keeps_closed_months(first, third)
}
