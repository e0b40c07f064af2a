// The office reads the figures.
import error
import format { Flat }
import json { Json }
import time { YearMonth }
import server/http { Request, SignedIn }
import server/verbs { Verbs }
import ./access
import ./books
import ./fuel { Aboard, Shortfall }
import ./names { Code }
import ./paging { Page, Wanted }
import ./reports { Line }
import ./views { Correction, LineView }

pub fn add_routes(edit router: http.Router<Text>) {
  router.read("GET /months/:month", show_month)
  router.read("GET /routes", show_routes)
  router.read("GET /months/:month/corrections", list_month_corrections)
  router.read("GET /voyages/:voyage/corrections", list_voyage_corrections)
  router.read("GET /ships/:ship/fuel", show_fuel)
}

data VoyageLine { voyage: Text, ship: Text, route: Text, line: Flat<LineView> }
data RouteLine { route: Text, line: Flat<LineView> }

fn route_lines(lines: [(Text, Line)]) -> List<RouteLine> {
  lines.map(((route, line)) => RouteLine { route, line: Flat(views.line(line)) })
}

// Once the month is closed this never changes, so keep out of it anything that could.
data MonthReport is Json {
  month: YearMonth,
  is_closed: Bool,
  closed_by: Text?,
  closed_at: Moment?,
  fleet: LineView,
  routes: List<RouteLine>,
  voyages: List<VoyageLine>,
}

fn show_month(caller: SignedIn<Text>, request: Request, month: YearMonth) -> MonthReport {
  now = Clock.now()
  access.read_as_office(caller, request, state => {
    lines = reports.by_voyage(state, month, month, now)
    voyages = lines.map(((code, line)) => {
      row = reports.voyage_of(state, code)
      VoyageLine { voyage: code, ship: row.ship, route: row.route, line: Flat(views.line(line)) }
    })

    closing = state.closings.get(month)
    MonthReport {
      month,
      is_closed: closing is not none,
      closed_by: closing?.by,
      closed_at: closing?.at,
      fleet: views.line(reports.sum(lines)),
      routes: route_lines(reports.by_route(state, lines)),
      voyages,
    }
  })
}

data Period is http.Query { from: YearMonth, to: YearMonth }

data RoutesReport is Json {
  from: YearMonth,
  to: YearMonth,
  is_closed: Bool,
  fleet: LineView,
  routes: List<RouteLine>,
}

fn show_routes(caller: SignedIn<Text>, request: Request, period: Period) -> RoutesReport {
  now = Clock.now()
  access.read_as_office(caller, request, state => {
    error.check(period.from <= period.to, "`from` can't be after `to`")
    lines = reports.by_voyage(state, period.from, period.to, now)
    RoutesReport {
      from: period.from,
      to: period.to,
      is_closed: period.to < books.of(state).open_month,
      fleet: views.line(reports.sum(lines)),
      routes: route_lines(reports.by_route(state, lines)),
    }
  })
}

fn list_month_corrections(
  caller: SignedIn<Text>,
  request: Request,
  month: YearMonth,
  wanted: Wanted,
) -> Page<Correction> {
  access.read_as_office(caller, request, state => {
    entries = state.entries.all().under(month)
    page =
      entries.page(wanted.cursor, wanted.limit, (_, entry) => views.correction(state, month, entry))
    Page { items: page.items, next: page.next }
  })
}

fn list_voyage_corrections(
  caller: SignedIn<Text>,
  request: Request,
  voyage: Code,
  wanted: Wanted,
) -> Page<Correction> {
  access.read_as_office(caller, request, state => {
    _ = error.found(state.voyages.get(voyage))
    entries = state.entries.all_with_key(it => it.voyage, voyage)
    page = entries.page(
      wanted.cursor,
      wanted.limit,
      ((month, _), entry) => views.correction(state, month, entry),
    )
    Page { items: page.items, next: page.next }
  })
}

data FuelReport is Json { ship: Text, aboard: List<Aboard>, shortfalls: List<Shortfall> }

fn show_fuel(caller: SignedIn<Text>, request: Request, ship: Code) -> FuelReport {
  access.read_as_office(caller, request, state => {
    _ = error.found(state.ships.get(ship))
    history = fuel.history(state.ships, state.facts, ship)
    FuelReport { ship, aboard: history.aboard(), shortfalls: history.shortfalls() }
  })
}
