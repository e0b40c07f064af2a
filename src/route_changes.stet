// Changes a voyage's route from the first open month on. A closed month keeps the route that it
// had.
import time { YearMonth }
import ./names { Code }
import ./state { State }
import ./voyage { Voyage }

// A voyage was on `route` until a clerk changed it, when the first open month was `until`.
pub data PastRoute { route: Code, until: YearMonth }

// For the store's rule that a closed month keeps its routes. Reports don't call it, but
// `reports.with_routes` is proved to give the same route.
pub fn route_in(state: State, code: Str, month: YearMonth) -> Code {
  claim counts_under(state, code, month) == some(result)

  past_route_in(state, code, month)
    else state.voyages.read(code, row => row.route)
    else panic("a voyage is never removed")
}

// Returns none unless the route was changed after `month` closed.
pub fn past_route_in(state: State, code: Str, month: YearMonth) -> Code? {
  try state.past_routes.read(code, past => past.first_where(it => month < it.until)?.route)
}

pub fn change(edit state: State, code: Str, route: Code) {
  claim state.voyages.row(code)?.route == route
  claim every other: Text {
    if other != code {
      state.voyages.row(other) == (old state).voyages.row(other)
        and state.past_routes.row(other) == (old state).past_routes.row(other)
    }
  }

  row = state.voyages.get(code) else panic("the voyage is registered")
  if route == row.route { return }

  // A route that came and went between two closes is in no closed month.
  past = state.past_routes.get(code) else []
  if state.books?.open_month is some(until) and not past.any(it => it.until == until) {
    state.past_routes.put(code, past + [PastRoute { route: row.route, until }])
  }

  state.voyages.put(code, Voyage { ..row, route })
}

// The route that a voyage counts under in `month`'s report, or none if it isn't registered.
pub spec fn counts_under(state: State, code: Text, month: YearMonth) -> Code? {
  past = state.past_routes.row(code) else []
  past.first_where(it => month < it.until)?.route else state.voyages.row(code)?.route
}

// Whether no past route reaches into an open month. Books from before there were any have none.
pub spec fn are_all_closed(state: State) -> Bool {
  every code: Text {
    if state.past_routes.row(code) is some(past) {
      state.books is some(books) and every it in past { it.until <= books.open_month }
    }
  }
}

// `State.rules` keeps that true. So a month that isn't closed has each voyage on its present route.
pub proof fn open_month_has_present_route(state: State, code: Text, month: YearMonth) {
  require are_all_closed(state), state.books is some(books) and month >= books.open_month
  claim counts_under(state, code, month) == state.voyages.row(code)?.route
}

// Whether each voyage has the ship and the routes that it had.
pub spec fn keeps_routes(before: State, after: State) -> Bool {
  identical(after.past_routes, before.past_routes) and every code: Text {
    after.voyages.row(code)?.ship == before.voyages.row(code)?.ship
      and after.voyages.row(code)?.route == before.voyages.row(code)?.route
  }
}
