// Adds up the books. A closed month is read from its entries alone, and an open one also has what
// its close would enter, as far as time has gone.
import error
import time { YearMonth }
import ./amounts { Figures }
import ./books
import ./months
import ./state { Books, Entry, State, keeps_closed_months }
import ./voyage { Voyage }

// `has_shortfall` is kept apart from the sums, so that one voyage's shortfall still shows when
// another's is cleared in the same month.
pub type Line {
  pub readonly own: Figures = Figures {},
  pub readonly corrections: Figures = Figures {},
  pub readonly has_shortfall: Bool = false,
}
  // No line, in any report, shows short fuel without its flag.
  claim @has_shortfall or (@own.fuel.short_tonnes <= 0 and @corrections.fuel.short_tonnes <= 0)

pub fn Line.total(self) -> Figures { @own.plus(@corrections) }

pub fn Line.add(edit self, other: Line) {
  @own = @own.plus(other.own)
  @corrections = @corrections.plus(other.corrections)
  @has_shortfall = @has_shortfall or other.has_shortfall
}

fn line_of(entry: Entry) -> Line {
  claim result.has_shortfall == (entry.figures.fuel.short_tonnes > 0)

  has_shortfall = entry.figures.fuel.short_tonnes > 0
  if entry.cause is none { return Line { own: entry.figures, has_shortfall } }
  Line { corrections: entry.figures, has_shortfall }
}

// The time that open months are reported up to. It's in an open month even if the clock has been
// set back since the last close.
pub fn as_of(current: Books, now: Moment) -> Moment {
  max(now, months.start(current.open_month) + 1us)
}

// The entries that closing the months `first` to `last` would make for a voyage, as one.
fn pending(code: Str, row: Voyage, first: YearMonth, last: YearMonth, until: Moment) -> Entry? {
  figures = row.earned(min(months.end(last), until)).minus(row.earned(months.start(first)))
  if figures.is_zero() { none } else { Entry { voyage: code, figures } }
}

// Returns a line for each voyage that has an amount in `month`, in order.
pub fn of_month(state: State, month: YearMonth, now: Moment) -> List<(Text, Line)> {
  claim if state.is_closed(month) { succeeds }

  // An entry that added short fuel flags its voyage's line, even if another one cleared it.
  claim every key: (YearMonth, Int) {
    if succeeds
        and key.0 == month
        and state.entries.row(key) is some(entry)
        and entry.figures.fuel.short_tonnes > 0 {
      has_flag_for(result, entry.voyage)
    }
  }

  check_covered(state, month, month, now)
  lines = add_up(Map(), entered(entries_in(state, month)))
  in_order(add_up(lines, unentered(state, month, month, now)))
}

// The same for the months `first` to `last` together.
pub fn of_months(
  state: State,
  first: YearMonth,
  last: YearMonth,
  now: Moment,
) -> List<(Text, Line)> {
  check_covered(state, first, last, now)
  var lines = Map<Text, Line>()
  for month in first.through(last) { lines = add_up(lines, entered(entries_in(state, month))) }
  in_order(add_up(lines, unentered(state, first, last, now)))
}

fn check_covered(state: State, first: YearMonth, last: YearMonth, now: Moment) {
  current = books.of(state)
  latest = max(current.open_month, months.containing(now))
  if first < current.first_month or last > latest {
    fail error.new(404, "the books don't cover that month", code: "no_such_month")
  }
}

type KeyedEntry = ((YearMonth, Int), Entry)

fn entries_in(state: State, month: YearMonth) -> List<KeyedEntry> {
  claim every (key, entry) in result { key.0 == month and state.entries.row(key) == entry }
  claim every key: (YearMonth, Int) {
    if key.0 == month and state.entries.row(key) is some(entry) { result.has((key, entry)) }
  }

  claim result.strictly_sorted((a, b) => a.0.1 < b.0.1)

  state.entries.all().under(month).to_list()
}

fn entered(entries: [KeyedEntry]) -> List<(Text, Line)> {
  entries.map(((_, entry)) => (entry.voyage, line_of(entry)))
}

pub proof fn closed_lines_are_fixed(
  before: State,
  after: State,
  month: YearMonth,
  now: Moment,
  later: Moment,
) {
  require before.is_closed(month), keeps_closed_months(before, after)
  claim if of_month(before, month, now) returns lines {
    identical(of_month(after, month, later), lines)
  }

  same_members_sorted(entries_in(before, month), entries_in(after, month), (a, b) => a.0.1 < b.0.1)
}

// What closing those of the months that are open would enter.
fn unentered(state: State, first: YearMonth, last: YearMonth, now: Moment) -> List<(Text, Line)> {
  current = books.of(state)
  if last < current.open_month { return [] }

  until = as_of(current, now)
  var lines = List<(Text, Line)>()
  for row in state.voyages.all_by(it => it.unsettled) {
    entry =
      pending(row.key(), row.value(), max(first, current.open_month), last, until) else continue
    lines.push((row.key(), line_of(entry)))
  }

  lines
}

// Adds each of `parts` to the line that has its name.
fn add_up(take lines: Map<Text, Line>, parts: [(Text, Line)]) -> Map<Text, Line> {
  claim every name: Text {
    is_flagged(result, name)
      == (is_flagged(old lines, name) or parts.any(part => part.0 == name and part.1.has_shortfall))
  }

  for (name, part) in parts { lines.get_or_insert(name, Line {}).add(part) }
  lines
}

spec fn is_flagged(lines: Map<Text, Line>, name: Text) -> Bool {
  lines.get(name) is some(line) and line.has_shortfall
}

// Returns a line for each month in which the voyage has an amount, in order.
pub fn by_month(state: State, code: Str, now: Moment) -> List<(YearMonth, Line)> {
  current = state.books else return []
  var lines = Map<YearMonth, Line>()
  for row in state.entries.all_with_key(it => it.voyage, code) {
    lines.get_or_insert(row.key().0, Line {}).add(line_of(row.value()))
  }

  (row, until) = (voyage_of(state, code), as_of(current, now))
  for month in current.open_month.through(months.containing(until)) {
    entry = pending(code, row, month, month, until) else continue
    lines.get_or_insert(month, Line {}).add(line_of(entry))
  }

  lines.map((month, line) => (month, line))
}

pub data VoyageLine { voyage: Text, ship: Text, route: Text, line: Line }

pub fn with_routes(state: State, lines: [(Text, Line)]) -> List<VoyageLine> {
  claim result.size == lines.size
  claim every at, (code, line) in lines {
    state.voyages.row(code) is some(row)
      and result[at] == VoyageLine { voyage: code, ship: row.ship, route: row.route, line }
  }

  lines.map(((code, line)) => {
    row = voyage_of(state, code)
    VoyageLine { voyage: code, ship: row.ship, route: row.route, line }
  })
}

pub fn by_route(voyages: [VoyageLine]) -> List<(Text, Line)> {
  claim every it in voyages {
    if it.line.has_shortfall { has_flag_for(result, it.route) }
  }

  in_order(add_up(Map(), voyages.map(it => (it.route, it.line))))
}

pub fn voyage_of(state: State, code: Str) -> Voyage {
  state.voyages.get(code) else panic("a voyage is never removed")
}

pub fn sum<K>(lines: [(K, Line)]) -> Line {
  claim result.has_shortfall == lines.any(line => line.1.has_shortfall)

  var total = Line {}
  for (_, line) in lines { total.add(line) }
  total
}

fn in_order(lines: Map<Text, Line>) -> List<(Text, Line)> {
  claim every name: Text {
    if is_flagged(lines, name) { has_flag_for(result, name) }
  }

  lines.map((name, line) => (name, line)).sorted_by(((name, _)) => name[..])
}

spec fn has_flag_for(lines: [(Text, Line)], name: Text) -> Bool {
  lines.any(line => line.0 == name and line.1.has_shortfall)
}
