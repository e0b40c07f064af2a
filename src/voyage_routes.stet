// The office reads how each voyage stands, and what each month has had of it.
import error
import format { Flat }
import json { Json }
import time { YearMonth }
import server/http { Request, SignedIn }
import server/verbs { Verbs }
import ./access
import ./flags { Flag, has_flag }
import ./names { Code }
import ./paging { Page, PageSize }
import ./reports
import ./views { FiguresView, LineView }
import ./voyage { Status, Voyage }

pub fn add_routes(edit router: http.Router<Text>) {
  router.read("GET /voyages", list)
  router.read("GET /voyages/:voyage", show)
}

data Summary is Json {
  voyage: Text,
  ship: Text,
  route: Text,
  status: Status,
  flags: List<Flag>,
  departure: Moment?,
  expected_finish: Moment?,
  arrival: Moment?,
  actual: FiguresView,
}

fn summary(code: Str, row: Voyage, now: Moment) -> Summary {
  claim every flag: Flag { result.flags.has(flag) == has_flag(row, flag, now) }

  Summary {
    voyage: code,
    ship: row.ship,
    route: row.route,
    status: row.status(now),
    flags: Flag.all.filter(flag => has_flag(row, flag, now)),
    departure: row.terms.departure,
    expected_finish: row.terms.expected_finish,
    arrival: row.terms.arrival,
    actual: views.figures(row.actual()),
  }
}

data Search is http.Query {
  ship: Code?,
  route: Code?,
  flag: Flag?,
  cursor: Text = "",
  limit: PageSize = paging.usual_size,
}

fn Search.finds(self, row: Voyage, now: Moment) -> Bool {
  if @ship is some(ship) and ship != row.ship { return false }
  if @route is some(route) and route != row.route { return false }
  if @flag is some(flag) { has_flag(row, flag, now) } else { true }
}

fn list(caller: SignedIn<Text>, request: Request, search: Search) -> Page<Summary> {
  now = Clock.now()
  access.read_as_office(caller, request, state => {
    page = state.voyages.all().page(search.cursor, search.limit, (code, row) => {
      if search.finds(row, now) { some(summary(code, row, now)) } else { none }
    })

    Page { items: page.items, next: page.next }
  })
}

data MonthLine { month: YearMonth, is_closed: Bool, line: Flat<LineView> }

// `to_date` is the sum of `months`. Once the voyage has finished, it equals `actual`.
data VoyageReport is Json { summary: Flat<Summary>, months: List<MonthLine>, to_date: FiguresView }

fn show(caller: SignedIn<Text>, request: Request, voyage: Code) -> VoyageReport {
  now = Clock.now()
  access.read_as_office(caller, request, state => {
    row = error.found(state.voyages.get(voyage))
    lines = reports.by_month(state, voyage, now)
    VoyageReport {
      summary: Flat(summary(voyage, row, now)),
      months: lines.map(((month, line)) => MonthLine {
        month,
        is_closed: state.closings.has(month),
        line: Flat(views.line(line)),
      }),
      to_date: views.figures(reports.sum(lines).total()),
    }
  })
}
