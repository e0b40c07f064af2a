// Adds up the books. A closed month is read from its entries alone, and an open one also has what
// its close would enter, as far as time has gone.
import error
import time { YearMonth }
import ./amounts { Amount, Figures }
import ./books
import ./months
import ./route_changes { counts_under, past_route_in }
import ./rules/month_rules { keeps_closed_months }
import ./state { Books, Entry, State }
import ./voyage { Voyage }

// `has_shortfall` is kept apart from the sums, so that one voyage's shortfall still shows when
// another's is cleared in the same month.
pub type Line {
  pub readonly own: Figures = Figures {},
  pub readonly corrections: Figures = Figures {},
  pub readonly has_shortfall: Bool = false,
}
  // No line, in any report, shows short fuel without its flag.
  claim @has_shortfall or (@own.fuel.short_tonnes <= 0 and @corrections.fuel.short_tonnes <= 0)

pub fn Line.total(self) -> Figures { @own.plus(@corrections) }

// Lets one claim speak of each of a line's amounts.
pub type Column = own(Amount) | corrections(Amount)

pub spec fn Line.units(self, column: Column) -> Int {
  match column {
    :own(amount) => @own.units(amount)
    :corrections(amount) => @corrections.units(amount)
  }
}

pub fn Line.add(edit self, other: Line) {
  @own = @own.plus(other.own)
  @corrections = @corrections.plus(other.corrections)
  @has_shortfall = @has_shortfall or other.has_shortfall
}

fn line_of(entry: Entry) -> Line {
  claim result.has_shortfall == (entry.figures.fuel.short_tonnes > 0)

  has_shortfall = entry.figures.fuel.short_tonnes > 0
  if entry.cause is none { return Line { own: entry.figures, has_shortfall } }
  Line { corrections: entry.figures, has_shortfall }
}

// The time that open months are reported up to. It's in an open month even if the clock has been
// set back since the last close.
pub fn as_of(current: Books, now: Moment) -> Moment {
  max(now, months.start(current.open_month) + 1us)
}

// The entries that closing the months `first` to `last` would make for a voyage, as one.
fn pending(code: Str, row: Voyage, first: YearMonth, last: YearMonth, until: Moment) -> Entry? {
  figures = row.earned(min(months.end(last), until)).minus(row.earned(months.start(first)))

  // Expenses that cancel out over the months still get a line, as they will once those are closed.
  has_expenses = row.spent.any(part => first <= part.month <= last)
  if figures.is_zero() and not has_expenses { none } else { Entry { voyage: code, figures } }
}

// Returns a line for each voyage that has an amount in `month`, in order.
pub fn of_month(state: State, month: YearMonth, now: Moment) -> List<(Text, Line)> {
  claim if state.is_closed(month) {
    succeeds and identical(result, in_order(entered(state, month)))
  }

  // An entry that added short fuel flags its voyage's line, even if another one cleared it.
  claim every key: (YearMonth, Int) {
    if succeeds
        and key.0 == month
        and state.entries.row(key) is some(entry)
        and entry.figures.fuel.short_tonnes > 0 {
      has_flag_for(result, entry.voyage)
    }
  }

  check_covered(state, month, month, now)
  in_order(add_up(entered(state, month), unentered(state, month, month, now)))
}

// Returns a line for each route that has one in the months `first` to `last`, in order. A voyage
// may be on another route in each of them.
pub fn of_months(
  state: State,
  first: YearMonth,
  last: YearMonth,
  now: Moment,
) -> List<(Text, Line)> {
  check_covered(state, first, last, now)

  // Looking up a voyage is slow, so what counts under its present route is first added up by
  // voyage.
  var routes = Map<Text, Line>(), voyages = Map<Text, Line>()
  for month in first.through(last) {
    for code, line in entered(state, month) {
      match past_route_in(state, code, month) {
        some(route) => routes.get_or_insert(route, Line {}).add(line)
        none => voyages.get_or_insert(code, Line {}).add(line)
      }
    }
  }

  lines = in_order(add_up(voyages, unentered(state, first, last, now)))
  in_order(add_up(routes, by_route(with_routes(state, last, lines))))
}

fn check_covered(state: State, first: YearMonth, last: YearMonth, now: Moment) {
  current = books.of(state)
  latest = max(current.open_month, months.containing(now))
  if first < current.first_month or last > latest {
    fail error.new(404, "the books don't cover that month", code: "no_such_month")
  }
}

// Adds up each voyage's entries in `month`. There may be millions, so it holds one at a time.
fn entered(state: State, month: YearMonth) -> Map<Text, Line> {
  claim are_sums_of(result, entries_in(state, month))

  spec all = entries_in(state, month)
  spec var done = 0
  var lines = Map<Text, Line>()
  for row in state.entries.all().under(month) {
    invariant 0 <= done <= all.size
    invariant every at in 0..all.size { _rest.rows_left().has(all[at].0) == (at >= done) }
    invariant are_sums_of(lines, all[..done])

    entry = row.value()
    prove all.has((row.key(), entry))
    prove done < all.size
    prove all[done] == (row.key(), entry)
    lines.get_or_insert(entry.voyage, Line {}).add(line_of(entry))
    spec done += 1
  }

  prove done == all.size
  lines
}

type KeyedEntry = ((YearMonth, Int), Entry)

spec fn entries_in(state: State, month: YearMonth) -> [KeyedEntry] {
  opaque

  claim every (key, entry) in result { key.0 == month and state.entries.row(key) == entry }
  claim every key: (YearMonth, Int) {
    if key.0 == month and state.entries.row(key) is some(entry) { result.has((key, entry)) }
  }

  claim result.strictly_sorted((a, b) => a.0.1 < b.0.1)

  state.entries.entries().filter(row => row.0.0 == month)
}

// Whether just the voyages that have entries have lines, each with the sums and the flag of its
// own.
spec fn are_sums_of(lines: Map<Text, Line>, entries: [KeyedEntry]) -> Bool {
  every code: Text {
    line = lines.get(code) else Line {}
    lines.has(code) == entries.any(it => it.1.voyage == code)
      and line.has_shortfall
        == entries.any(it => it.1.voyage == code and it.1.figures.fuel.short_tonnes > 0)
      and every amount: Amount {
        line.own.units(amount) == sum_of(entries, code, false, amount)
          and line.corrections.units(amount) == sum_of(entries, code, true, amount)
      }
  }
}

spec fn sum_of(entries: [KeyedEntry], code: Text, has_cause: Bool, amount: Amount) -> Int {
  entries.sum(it => if it.1.voyage == code and (it.1.cause is not none) == has_cause {
    it.1.figures.units(amount)
  } else {
    0
  })
}

proof fn same_sums(a: Map<Text, Line>, b: Map<Text, Line>, entries: [KeyedEntry]) {
  require are_sums_of(a, entries), are_sums_of(b, entries)
  claim every code: Text { a.get(code) == b.get(code) } by {
    if a.get(code) is some(x) and b.get(code) is some(y) {
      amounts.same_figures(x.own, y.own)
      amounts.same_figures(x.corrections, y.corrections)
    }
  }
}

proof fn same_order(a: Map<Text, Line>, b: Map<Text, Line>) {
  require every code: Text { a.get(code) == b.get(code) }
  claim if in_order(a) returns x and in_order(b) returns y { identical(x, y) }

  if in_order(a) returns x and in_order(b) returns y {
    same_members_sorted(x, y, (p, q) => p.0 < q.0)
  }
}

pub proof fn closed_lines_are_fixed(
  before: State,
  after: State,
  month: YearMonth,
  now: Moment,
  later: Moment,
) {
  require before.is_closed(month), keeps_closed_months(before, after)
  claim if of_month(before, month, now) returns lines {
    identical(of_month(after, month, later), lines)
  }

  same_members_sorted(entries_in(before, month), entries_in(after, month), (a, b) => a.0.1 < b.0.1)
  if entered(before, month) returns was and entered(after, month) returns lines {
    same_sums(was, lines, entries_in(before, month))
    same_order(was, lines)
  }
}

// What closing those of the months that are open would enter.
fn unentered(state: State, first: YearMonth, last: YearMonth, now: Moment) -> List<(Text, Line)> {
  current = books.of(state)
  if last < current.open_month { return [] }

  until = as_of(current, now)
  var lines = List<(Text, Line)>()
  for row in state.voyages.all_by(it => it.unsettled) {
    entry =
      pending(row.key(), row.value(), max(first, current.open_month), last, until) else continue
    lines.push((row.key(), line_of(entry)))
  }

  lines
}

// Adds each of `parts` to the line that has its name.
fn add_up(take lines: Map<Text, Line>, parts: [(Text, Line)]) -> Map<Text, Line> {
  claim if parts.is_empty() { identical(result, old lines) }
  claim every name: Text {
    is_flagged(result, name)
      == (is_flagged(old lines, name) or parts.any(part => part.0 == name and part.1.has_shortfall))
  }

  claim every name: Text {
    result.has(name) == ((old lines).has(name) or parts.any(part => part.0 == name))
  }

  claim every name: Text, column: Column {
    (result.get(name) else Line {}).units(column)
      == ((old lines).get(name) else Line {}).units(column)
        + parts.sum(part => if part.0 == name { part.1.units(column) } else { 0 })
  }

  claim every column: Column {
    result.values().sum(line => line.units(column))
      == (old lines).values().sum(line => line.units(column))
        + parts.sum(part => part.1.units(column))
  }

  for (name, part) in parts { lines.get_or_insert(name, Line {}).add(part) }
  lines
}

spec fn is_flagged(lines: Map<Text, Line>, name: Text) -> Bool {
  lines.get(name) is some(line) and line.has_shortfall
}

// Returns a line for each month in which the voyage has an amount, in order.
pub fn by_month(state: State, code: Str, now: Moment) -> List<(YearMonth, Line)> {
  current = state.books else return []
  var lines = Map<YearMonth, Line>()
  for row in state.entries.all_with_key(it => it.voyage, code) {
    lines.get_or_insert(row.key().0, Line {}).add(line_of(row.value()))
  }

  (row, until) = (voyage_of(state, code), as_of(current, now))
  for month in current.open_month.through(months.containing(until)) {
    entry = pending(code, row, month, month, until) else continue
    lines.get_or_insert(month, Line {}).add(line_of(entry))
  }

  lines.map((month, line) => (month, line))
}

pub data RoutedLine { voyage: Text, ship: Text, route: Text, line: Line }

pub fn with_routes(state: State, month: YearMonth, lines: [(Text, Line)]) -> List<RoutedLine> {
  claim result.size == lines.size
  claim every at, (code, line) in lines {
    state.voyages.row(code) is some(row)
      and counts_under(state, code, month) is some(route)
      and result[at] == RoutedLine { voyage: code, ship: row.ship, route, line }
  }

  lines.map(((code, line)) => {
    row = voyage_of(state, code)
    route = past_route_in(state, code, month) else row.route
    RoutedLine { voyage: code, ship: row.ship, route, line }
  })
}

pub fn by_route(voyages: [RoutedLine]) -> List<(Text, Line)> {
  claim every it in voyages {
    if it.line.has_shortfall { has_flag_for(result, it.route) }
  }

  // Just the voyages' routes have lines, and each has the sums of its own voyages.
  claim every it in voyages { result.any(line => line.0 == it.route) }
  claim every (route, line) in result {
    voyages.any(it => it.route == route) and every column: Column {
      line.units(column)
        == voyages.sum(it => if it.route == route { it.line.units(column) } else { 0 })
    }
  }

  // No amount counts under two routes, or under none.
  claim every column: Column {
    result.sum(it => it.1.units(column)) == voyages.sum(it => it.line.units(column))
  }

  routes = add_up(Map(), voyages.map(it => (it.route, it.line)))
  prove every it in voyages { routes.has(it.route) }
  in_order(routes)
}

pub fn voyage_of(state: State, code: Str) -> Voyage {
  state.voyages.get(code) else panic("a voyage is never removed")
}

pub fn sum<K>(lines: [(K, Line)]) -> Line {
  claim result.has_shortfall == lines.any(line => line.1.has_shortfall)
  claim every column: Column {
    result.units(column) == lines.sum(line => line.1.units(column))
  }

  var total = Line {}
  for (_, line) in lines { total.add(line) }
  total
}

fn in_order(lines: Map<Text, Line>) -> List<(Text, Line)> {
  claim every name: Text {
    if is_flagged(lines, name) { has_flag_for(result, name) }
  }

  claim every name: Text { lines.has(name) == result.any(line => line.0 == name) }
  claim every (name, line) in result { lines.get(name) == line }
  claim every name, line in lines { result.has((name, line)) }
  claim result.strictly_sorted((a, b) => a.0 < b.0)
  claim every column: Column {
    result.sum(it => it.1.units(column)) == lines.values().sum(line => line.units(column))
  }

  lines.map((name, line) => (name, line)).sorted_by(((name, _)) => name[..])
}

spec fn has_flag_for(lines: [(Text, Line)], name: Text) -> Bool {
  lines.any(line => line.0 == name and line.1.has_shortfall)
}
