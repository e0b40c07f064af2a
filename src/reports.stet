// Adds up the books. A closed month is read from its entries alone, and an open one also has what
// its close would enter, as far as time has gone.
import error
import time { YearMonth }
import ./amounts { Figures }
import ./books
import ./months
import ./state { Books, Entry, State }
import ./voyage { Voyage }

// `has_shortfall` is kept apart from the sums, so that one voyage's shortfall still shows when
// another's is cleared in the same month.
pub data Line {
  own: Figures = Figures {},
  corrections: Figures = Figures {},
  has_shortfall: Bool = false,
}

pub fn Line.total(self) -> Figures { @own.plus(@corrections) }

pub fn Line.add(edit self, other: Line) {
  @own = @own.plus(other.own)
  @corrections = @corrections.plus(other.corrections)
  @has_shortfall = @has_shortfall or other.has_shortfall
}

fn line_of(entry: Entry) -> Line {
  has_shortfall = entry.figures.fuel.short_tonnes > 0
  if entry.cause is none { return Line { own: entry.figures, has_shortfall } }
  Line { corrections: entry.figures, has_shortfall }
}

// The time that open months are reported up to. It's in an open month even if the clock has been
// set back since the last close.
pub fn as_of(current: Books, now: Moment) -> Moment {
  max(now, months.start(current.open_month) + 1us)
}

// The entries that closing the months `first` to `last` would make for a voyage, as one.
fn pending(code: Str, row: Voyage, first: YearMonth, last: YearMonth, until: Moment) -> Entry? {
  figures = row.earned(min(months.end(last), until)).minus(row.earned(months.start(first)))
  if figures.is_zero() { none } else { Entry { voyage: code, figures } }
}

// Returns a line for each voyage that has an amount in the months `first` to `last`, in order.
pub fn by_voyage(
  state: State,
  first: YearMonth,
  last: YearMonth,
  now: Moment,
) -> List<(Text, Line)> {
  current = books.of(state)
  until = as_of(current, now)
  if first < current.first_month or last > months.containing(until) {
    fail error.new(404, "the books don't cover that month", code: "no_such_month")
  }

  var lines = Map<Text, Line>()
  for row in state.entries.all().from(first).through(last) {
    entry = row.value()
    lines.get_or_insert(entry.voyage, Line {}).add(line_of(entry))
  }

  if last >= current.open_month {
    for row in state.voyages.all_by(it => it.unsettled) {
      entry =
        pending(row.key(), row.value(), max(first, current.open_month), last, until) else continue
      lines.get_or_insert(entry.voyage, Line {}).add(line_of(entry))
    }
  }

  in_order(lines)
}

// Returns a line for each month in which the voyage has an amount, in order.
pub fn by_month(state: State, code: Str, now: Moment) -> List<(YearMonth, Line)> {
  current = state.books else return []
  var lines = Map<YearMonth, Line>()
  for row in state.entries.all_with_key(it => it.voyage, code) {
    lines.get_or_insert(row.key().0, Line {}).add(line_of(row.value()))
  }

  (row, until) = (voyage_of(state, code), as_of(current, now))
  for month in current.open_month.through(months.containing(until)) {
    entry = pending(code, row, month, month, until) else continue
    lines.get_or_insert(month, Line {}).add(line_of(entry))
  }

  lines.map((month, line) => (month, line))
}

pub fn by_route(state: State, voyage_lines: [(Text, Line)]) -> List<(Text, Line)> {
  var lines = Map<Text, Line>()
  for (code, line) in voyage_lines {
    lines.get_or_insert(voyage_of(state, code).route, Line {}).add(line)
  }

  in_order(lines)
}

pub fn voyage_of(state: State, code: Str) -> Voyage {
  state.voyages.get(code) else panic("a voyage is never removed")
}

pub fn sum<K>(lines: [(K, Line)]) -> Line {
  var total = Line {}
  for (_, line) in lines { total.add(line) }
  total
}

fn in_order(lines: Map<Text, Line>) -> List<(Text, Line)> {
  lines.map((name, line) => (name, line)).sorted_by(((name, _)) => name[..])
}
