// Posts and amends random events, closes months and changes routes, and compares the books with the
// slow model after each step.
import random
import time { YearMonth }
import ./amounts { Figures, Money, Tonnes }
import ./books
import ./facts { Event, Expense }
import ./flags { Flag, has_flag }
import ./fuel
import ./journal { Stamp }
import ./model { ModelEntry, ModelLine, Sums, fallback_cents_per_tonne, fleet }
import ./names { Code }
import ./random_events { Scale, any_event, day, items }
import ./reports
import ./route_changes
import ./state { Closing, Ship, State }
import ./voyage { Voyage }

// The `day` at which each month ends, from January on. The books begin in February.
const month_ends = [31, 59, 90, 120, 151]
const routes: List<Code> = ["CAPE", "EAST", "WEST"]
const first_routes: List<(Text, Code)> = [("V1", "WEST"), ("V2", "EAST"), ("V3", "WEST")]

fn month(index: Int) -> YearMonth { YearMonth { year: 2027, month: index + 1 } }

fn sums_of(figures: Figures) -> Sums {
  fuel = figures.fuel
  Sums {
    revenue: figures.revenue.units,
    cost: fuel.cost.units,
    kilograms: fuel.tonnes.units,
    short: fuel.short_tonnes.units,
    short_cost: fuel.short_cost.units,
    expenses: figures.expenses.units,
    accrued: figures.accrued.units,
  }
}

fn seen<K: Copy>(lines: [(K, reports.Line)]) -> List<(K, ModelLine)> {
  lines.map(
    ((name, line)) => (
      name,
      ModelLine {
        own: sums_of(line.own),
        corrections: sums_of(line.corrections),
        is_flagged: line.has_shortfall,
      },
    )
  )
}

type World {
  entries: List<ModelEntry> = [],
  scale: Scale,
  state: State,
  standing: Map<Text, Event> = Map(),
  open_index: Int = 1,
  closed_reports: List<List<(Text, reports.Line)>> = [],

  // Each voyage's route as it is now, and as it was at each close.
  routes: Map<Text, Code> = Map.of_pairs(first_routes),
  closed_routes: List<Map<Text, Code>> = [],
}

// This is in June, so that the last open month hasn't ended.
fn now() -> Moment { day(152) + 7h + 1us }

fn World.new(scale: Scale) -> World {
  var state = State {}
  for (code, ship) in fleet {
    state.ships.put(ship, Ship { fallback_price: Money.units(fallback_cents_per_tonne) })
    state.voyages.put(code, Voyage { ship, route: Map.of_pairs(first_routes)[code] })
  }

  books.open(edit state, month(1), now())
  World { scale, state }
}

// What the model says that each voyage has earned by the end of a month.
fn World.earned(self, month_index: Int) -> List<Sums> {
  cutoff = if month_ends.get(month_index) is some(end) { day(end) } else { now() }
  fleet.map(((code, ship)) => model.earned_by(@standing.values(), code, ship, cutoff))
}

fn World.own_entries(self, month_index: Int) -> List<ModelEntry> {
  model.changes(@earned(month_index - 1), @earned(month_index), month_index, false)
}

// Posts, replaces or withdraws a fact, and checks the corrections that name it.
fn World.change_a_fact(edit self, edit rng: random.Rng, id: Str) {
  stamp = Stamp { id, by: "X", now: now() }
  event = any_event(edit rng, @scale)
  ids = @standing.keys()
  amended = if ids.size > 0 and rng.below(4) == 0 { some(ids[rng.below(ids.size)]) } else { none }
  is_withdrawal = amended is not none and rng.below(2) == 0

  is_duplicate = not is_withdrawal and @standing.any((other, stands) => {
    some(other) != amended and model.subject_of(stands) == model.subject_of(event)
  })

  var draft = copy @state
  _ = match amended {
    none => journal.post(edit draft, stamp, event)
    some(earlier) if is_withdrawal => journal.withdraw(edit draft, stamp, earlier, "why")
    some(earlier) => journal.replace(edit draft, stamp, earlier, "why", event)
  } catch e {
    expect e.client_code() == if is_duplicate { "duplicate" } else { "arrives_too_soon" }
    return
  }

  expect not is_duplicate
  before = @earned(@open_index - 1)
  @state = draft
  if amended is some(earlier) { _ = @standing.swap_remove(earlier) }
  if not is_withdrawal { @standing[id] = event }

  entries = @state.entries.all().under(month(@open_index)).values()
  for at, after in @earned(@open_index - 1) {
    found = entries.filter(entry => entry.voyage == fleet[at].0 and entry.cause == some(id))
    change = after.minus(before[at])
    expect found.map(entry => sums_of(entry.figures)) == [change].filter(sums => sums != Sums {})
  }

  @entries.append(model.changes(before, @earned(@open_index - 1), @open_index, true))
}

fn World.change_a_route(edit self, edit rng: random.Rng) {
  (code, _) = fleet[rng.below(fleet.size)]
  route = routes[rng.below(routes.size)]
  route_changes.change(edit @state, code, route)
  @routes[code] = route
}

fn World.route_of(self, code: Str, month_index: Int) -> Code {
  if month_index < @open_index { @closed_routes[month_index - 1][code] } else { @routes[code] }
}

fn World.report(self, index: Int) -> List<(Text, reports.Line)> {
  reports.of_month(@state, month(index), now())
}

fn World.close(edit self) {
  preview = @report(@open_index)
  before = @earned(@open_index - 1)
  for at, after in @earned(@open_index) {
    own = preview.first_where(line => line.0 == fleet[at].0)?.1.own else Figures {}
    expect sums_of(own) == after.minus(before[at])
  }

  books.close(edit @state, month(@open_index), Closing { by: "X", at: now() })
  @closed_reports.push(preview)
  @closed_routes.push(@routes)
  @entries.append(@own_entries(@open_index))
  @open_index += 1
}

fn World.check(self) {
  for at, report in @closed_reports { expect @report(at + 1) == report }
  for (code, ship) in fleet {
    to_date = sums_of(reports.sum(reports.by_month(@state, code, now())).total())
    expect to_date == model.earned_by(@standing.values(), code, ship, now())
    row = reports.voyage_of(@state, code)
    expect row.route == @routes[code]
    if row.terms.arrival is not none { expect to_date == sums_of(row.actual()) }
  }
}

fn World.route_lines(self, entries: [ModelEntry]) -> List<(Text, ModelLine)> {
  routes.filter_map(route => {
    on_route = entries.filter(entry => @route_of(entry.voyage, entry.month_index) == route)
    (route, try model.line_of(on_route))
  })
}

// Checks the reports for some months, one by one and together, and each voyage's months.
fn World.check_reports(self, first: Int, last: Int) {
  var entries = copy @entries
  for index in @open_index..=month_ends.size { entries.append(@own_entries(index)) }
  in_period = entries.filter(entry => first <= entry.month_index <= last)

  for index in first..=last {
    (lines, in_month) = (@report(index), entries.filter(entry => entry.month_index == index))
    expect seen(lines) == fleet.filter_map(((code, _)) => {
      (code, try model.line_of(in_month.filter(entry => entry.voyage == code)))
    })

    voyages = reports.with_routes(@state, month(index), lines)
    expect voyages.all(it => it.route == @route_of(it.voyage, index))
    expect seen(reports.by_route(voyages)) == @route_lines(in_month)
  }

  by_route = reports.of_months(@state, month(first), month(last), now())
  expect seen(by_route) == @route_lines(in_period)
  expect seen([("", reports.sum(by_route))])[0].1 == (model.line_of(in_period) else ModelLine {})

  for (code, _) in fleet {
    expected = [1, 2, 3, 4, 5].filter_map(index => {
      (
        month(index),
        try model.line_of(
          entries.filter(entry => entry.voyage == code and entry.month_index == index)
        ),
      )
    })

    expect seen(reports.by_month(@state, code, now())) == expected
  }
}

fn World.check_flags(self) {
  events = @standing.values()
  for (code, ship) in fleet {
    row = reports.voyage_of(@state, code)
    (start, expected, arrived) = model.dates_of(events, code)
    expect (row.terms.departure, row.terms.expected_finish, row.terms.arrival)
      == (start, expected, arrived)
    shown = Flag.all.filter(flag => has_flag(row, flag, now()))
    expect shown.map(flag => "{flag.name}") == model.flags_of(events, code, ship, now())
    if expected is some(finish) {
      expect not has_flag(row, :overdue, finish)
      expect has_flag(row, :overdue, finish + 1us) == (arrived is none)
    } else {
      expect not has_flag(row, :overdue, now())
    }
  }
}

// No cost counts twice. This adds up each item as a whole, and doesn't use the model of the months.
fn World.check_items(self, code: Str) {
  var total = 0
  for item in items {
    var guess: Int? = none, bills = List<Expense>()
    for _, event in @standing {
      match event {
        :accrual(it) if it.voyage == code and it.item == item => guess = it.amount.units
        :expense(it) if it.voyage == code and it.item == item => bills.push(it)
        else => {}
      }
    }

    expect @state.items.has((code, item)) == (guess is not none or not bills.is_empty())
    row = @state.items.get((code, item)) else continue
    billed = bills.sum(bill => bill.amount.units)
    is_awaited = guess is not none and not bills.any(bill => bill.final)
    cost = if is_awaited and guess is some(cents) { max(cents, billed) } else { billed }
    expect (row.accrual.units, row.invoiced.units, row.accrued().units, row.is_awaited())
      == (guess else 0, billed, cost - billed, is_awaited)
    total += cost
  }

  expect reports.sum(reports.by_month(@state, code, now())).total().expenses.units == total
}

fn World.id_of(self, event: Event) -> Text {
  @standing.keys().first_where(id => @standing[id] == event) else panic("the event stands")
}

fn World.check_fuel(self, ship: Str) {
  priced = model.fuel_of(@standing.values(), ship)
  history = fuel.history(@state.ships, @state.facts, ship)

  var aboard = List<(Text, Int, Int)>(), start = 0
  for bought in priced.purchases {
    used = (priced.used - start).clamp(0, bought.tonnes.units)
    start += bought.tonnes.units
    if used == bought.tonnes.units { continue }
    value = bought.cost.units - model.cost_of_first([bought], used)
    aboard.push((@id_of(:purchase(bought)), bought.tonnes.units - used, value))
  }

  expect history.aboard().map(left => (left.fact, left.tonnes.units, left.value.units)) == aboard
  short = priced.burns.filter(((_, sums)) => sums.short > 0)
  expect history.shortfalls() == short.map(((burn, sums)) => fuel.Shortfall {
    fact: @id_of(:burn(burn)),
    voyage: burn.voyage,
    at: burn.at,
    short_tonnes: Tonnes.units(sums.short),
    short_cost: Money.units(sums.short_cost),
  })

  // What the ship bought is in its voyages' reports or still aboard. This uses no model of pricing.
  var found = Sums {}
  for (code, _) in fleet.filter(voyage => voyage.1 == ship) {
    found = found.plus(sums_of(reports.sum(reports.by_month(@state, code, now())).total()))
  }

  expect priced.purchases.sum(bought => bought.cost.units)
    == found.cost - found.short_cost + history.aboard().sum(left => left.value.units)
  expect priced.purchases.sum(bought => bought.tonnes.units)
    == found.kilograms - found.short + history.aboard().sum(left => left.tonnes.units)
}

test "the books agree with the model, whatever is posted and whenever months close" (
  seed: u32,
  scale: Scale,
) {
  set_time_limit(120s)
  var world = World(scale), rng = random.new(seed)
  for step in 0..80 {
    if rng.below(12) == 0 and world.open_index < month_ends.size {
      world.close()
    } else {
      world.change_a_fact(edit rng, "{step}")
    }

    if rng.below(4) == 0 { world.change_a_route(edit rng) }
    world.check()
    first = 1 + rng.below(5)
    world.check_reports(first, first + rng.below(6 - first))
    world.check_flags()
    for ship in ["A", "B"] { world.check_fuel(ship) }
    for (code, _) in fleet { world.check_items(code) }
  }
}

// The test above is too slow to draw many histories, and some flags are rare in them.
test "the flags agree with the model, in whatever order facts come and go" (
  seed: u32,
  scale: Scale,
) {
  set_time_limit(120s)
  var rng = random.new(seed)
  for _ in 0..10 {
    var world = World(scale)
    for step in 0..50 {
      world.change_a_fact(edit rng, "{step}")
      world.check_flags()
    }
  }
}
