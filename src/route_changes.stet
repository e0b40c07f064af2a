// Changes a voyage's route from the first open month on. A closed month keeps the route that it
// had.
import time { YearMonth }
import ./names { Code }
import ./state { State }
import ./voyage { Voyage }

// A voyage was on `route` until a clerk changed it, when the first open month was `until`.
pub data PastRoute { route: Code, until: YearMonth }

// The route that the voyage `code` counts under in `month`'s report.
pub fn route_in(state: State, code: Str, month: YearMonth) -> Code {
  past_route_in(state, code, month)
    else state.voyages.read(code, row => row.route)
    else panic("a voyage is never removed")
}

// Returns none unless the route was changed after `month` closed.
pub fn past_route_in(state: State, code: Str, month: YearMonth) -> Code? {
  try state.past_routes.read(code, past => past.first_where(it => month < it.until)?.route)
}

pub fn change(edit state: State, code: Str, route: Code) {
  row = state.voyages.get(code) else panic("the voyage is registered")
  if route == row.route { return }

  // A route that came and went between two closes is in no closed month.
  past = state.past_routes.get(code) else []
  if state.books?.open_month is some(until) and not past.any(it => it.until == until) {
    state.past_routes.put(code, past + [PastRoute { route: row.route, until }])
  }

  state.voyages.put(code, Voyage { ..row, route })
}
