// The office reads the figures.
import error
import format { Flat }
import json { Json }
import time { YearMonth }
import server/http { Request, SignedIn }
import server/verbs { Verbs }
import ./access
import ./books
import ./fuel { Aboard, Shortfall }
import ./names { Code }
import ./paging { Page, Wanted }
import ./reports { Line }
import ./rules/month_rules { keeps_closed_months }
import ./state { Closing, Entry, State }
import ./views { Correction, LineView }

pub fn add_routes(edit router: http.Router<Text>) {
  router.read("GET /months/:month", show_month)
  router.read("GET /routes", show_routes)
  router.read("GET /months/:month/corrections", list_month_corrections)
  router.read("GET /voyages/:voyage/corrections", list_voyage_corrections)
  router.read("GET /ships/:ship/fuel", show_fuel)
}

data VoyageLine { voyage: Text, ship: Text, route: Text, line: Flat<LineView> }
data RouteLine { route: Text, line: Flat<LineView> }

fn voyage_lines(lines: [reports.RoutedLine]) -> List<VoyageLine> {
  lines.map(it => VoyageLine {
    voyage: it.voyage,
    ship: it.ship,
    route: it.route,
    line: Flat(views.line(it.line)),
  })
}

fn route_lines(lines: [(Text, Line)]) -> List<RouteLine> {
  lines.map(((route, line)) => RouteLine { route, line: Flat(views.line(line)) })
}

data MonthReport is Json {
  month: YearMonth,
  is_closed: Bool,
  closed_by: Text?,
  closed_at: Moment?,
  fleet: LineView,
  routes: List<RouteLine>,
  voyages: List<VoyageLine>,
}

fn show_month(caller: SignedIn<Text>, request: Request, month: YearMonth) -> MonthReport {
  now = Clock.now()
  access.read_as_office(caller, request, state => month_report(state, month, now))
}

fn month_report(state: State, month: YearMonth, now: Moment) -> MonthReport {
  claim if state.is_closed(month) { succeeds }

  voyages = reports.with_routes(state, month, reports.of_month(state, month, now))
  report_of(month, state.closings.get(month), voyages)
}

fn report_of(month: YearMonth, closing: Closing?, voyages: [reports.RoutedLine]) -> MonthReport {
  routes = reports.by_route(voyages)
  MonthReport {
    month,
    is_closed: closing is not none,
    closed_by: closing?.by,
    closed_at: closing?.at,
    fleet: views.line(reports.sum(routes)),
    routes: route_lines(routes),
    voyages: voyage_lines(voyages),
  }
}

// Once a month is closed, no change alters its report, whenever it's read.
pub proof fn closed_report_is_fixed(
  before: State,
  after: State,
  month: YearMonth,
  now: Moment,
  later: Moment,
) {
  require before.is_closed(month), keeps_closed_months(before, after)
  claim if month_report(before, month, now) returns was
      and month_report(after, month, later) returns report {
    report == was
  }

  reports.closed_lines_are_fixed(before, after, month, now, later)
  if reports.of_month(before, month, now) returns lines { same_routes(before, after, month, lines) }
}

proof fn same_routes(before: State, after: State, month: YearMonth, lines: [(Text, Line)]) {
  require before.is_closed(month), keeps_closed_months(before, after)
  claim if reports.with_routes(before, month, lines) returns was
      and reports.with_routes(after, month, lines) returns now {
    identical(was, now)
  }
}

// Nor does one alter a correction, or what it shows of its cause.
pub proof fn correction_is_fixed(before: State, after: State, month: YearMonth, entry: Entry) {
  require before.is_closed(month), keeps_closed_months(before, after)
  claim if views.correction(before, month, entry) returns shown {
    views.correction(after, month, entry) == shown
  }
}

data Period is http.Query { from: YearMonth, to: YearMonth }

data RoutesReport is Json {
  from: YearMonth,
  to: YearMonth,
  is_closed: Bool,
  fleet: LineView,
  routes: List<RouteLine>,
}

fn show_routes(caller: SignedIn<Text>, request: Request, period: Period) -> RoutesReport {
  now = Clock.now()
  access.read_as_office(caller, request, state => {
    error.check(period.from <= period.to, "`from` can't be after `to`")
    routes = reports.of_months(state, period.from, period.to, now)
    RoutesReport {
      from: period.from,
      to: period.to,
      is_closed: period.to < books.of(state).open_month,
      fleet: views.line(reports.sum(routes)),
      routes: route_lines(routes),
    }
  })
}

fn list_month_corrections(
  caller: SignedIn<Text>,
  request: Request,
  month: YearMonth,
  wanted: Wanted,
) -> Page<Correction> {
  access.read_as_office(caller, request, state => {
    entries = state.entries.all().under(month)
    page =
      entries.page(wanted.cursor, wanted.limit, (_, entry) => views.correction(state, month, entry))
    Page { items: page.items, next: page.next }
  })
}

fn list_voyage_corrections(
  caller: SignedIn<Text>,
  request: Request,
  voyage: Code,
  wanted: Wanted,
) -> Page<Correction> {
  access.read_as_office(caller, request, state => {
    _ = error.found(state.voyages.get(voyage))
    entries = state.entries.all_with_key(it => it.voyage, voyage)
    page = entries.page(
      wanted.cursor,
      wanted.limit,
      ((month, _), entry) => views.correction(state, month, entry),
    )
    Page { items: page.items, next: page.next }
  })
}

data FuelReport is Json { ship: Text, aboard: List<Aboard>, shortfalls: List<Shortfall> }

fn show_fuel(caller: SignedIn<Text>, request: Request, ship: Code) -> FuelReport {
  access.read_as_office(caller, request, state => {
    _ = error.found(state.ships.get(ship))
    history = fuel.history(state.ships, state.facts, ship)
    FuelReport { ship, aboard: history.aboard(), shortfalls: history.shortfalls() }
  })
}
