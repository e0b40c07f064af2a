// Compares the books with a slow model, which is written from SPEC.md and NOTES.md. The model keeps
// only a list of events, lays a ship's purchases end to end, and calls none of the code's
// arithmetic.
import random
import time { YearMonth }
import ./amounts { Figures, Money, Tonnes }
import ./facts { Accrual, Arrival, Burn, Departure, Estimate, Expense, Freight, Purchase }
import ./reports
import ./route_changes
import ./state { Closing, Ship }
import ./voyage { Flag }

// The model counts days from the start of 2027 in Singapore. The books begin in February.
const month_ends = [31, 59, 90, 120, 151]
const fleet: List<(Text, Text)> = [("V1", "A"), ("V2", "A"), ("V3", "B")]
const routes: List<Code> = ["CAPE", "EAST", "WEST"]
const first_routes: List<(Text, Code)> = [("V1", "WEST"), ("V2", "EAST"), ("V3", "WEST")]
const fallback_cents_per_tonne = 70_055

fn day(number: Int) -> Moment { Moment.from_seconds(1_798_732_800) + 24h * number }
fn month(index: Int) -> YearMonth { YearMonth { year: 2027, month: index + 1 } }

data Sums {
  revenue: Int = 0,
  cost: Int = 0,
  kilograms: Int = 0,
  short: Int = 0,
  short_cost: Int = 0,
  expenses: Int = 0,
  accrued: Int = 0,
}

fn Sums.plus(self, other: Sums) -> Sums { @minus(Sums {}.minus(other)) }

fn Sums.minus(self, other: Sums) -> Sums {
  Sums {
    revenue: @revenue - other.revenue,
    cost: @cost - other.cost,
    kilograms: @kilograms - other.kilograms,
    short: @short - other.short,
    short_cost: @short_cost - other.short_cost,
    expenses: @expenses - other.expenses,
    accrued: @accrued - other.accrued,
  }
}

fn sums_of(figures: Figures) -> Sums {
  fuel = figures.fuel
  Sums {
    revenue: figures.revenue.units,
    cost: fuel.cost.units,
    kilograms: fuel.tonnes.units,
    short: fuel.short_tonnes.units,
    short_cost: fuel.short_cost.units,
    expenses: figures.expenses.units,
    accrued: figures.accrued.units,
  }
}

// Returns `part / whole` of `cents`, with halves away from zero.
fn nearest(cents: Int, part: Int, whole: Int) -> Int {
  cents.sign() * Int((2 * i128(cents.abs()) * i128(part) + i128(whole)) / (2 * i128(whole)))
}

// Returns the departure, the expected finish and the arrival.
fn model_dates(events: [Event], code: Str) -> (Moment?, Moment?, Moment?) {
  var start: Moment? = none, arrived: Moment? = none, guesses = List<(Moment, Moment)>()
  for event in events {
    match event {
      :arrival(arrival) if arrival.voyage == code => arrived = arrival.at
      :estimate(guess) if guess.voyage == code => guesses.push((guess.at, guess.expected_finish))
      :departure(departure) if departure.voyage == code => {
        start = departure.at
        guesses.insert(0, (departure.at, departure.expected_finish))
      }
      else => {}
    }
  }

  guesses.sort_by(guess => guess.0)
  (start, guesses.last()?.1, arrived)
}

fn model_freight(events: [Event], code: Str) -> Int {
  var cents = 0
  for event in events {
    if event is :freight(charge) and charge.voyage == code { cents += charge.amount.units }
  }

  cents
}

fn model_revenue(events: [Event], code: Str, cutoff: Moment) -> Int {
  cents = model_freight(events, code)
  (start, expected, arrived) = model_dates(events, code)
  if arrived is some(at) and at <= cutoff { return cents }
  began = start else return 0
  length = ((arrived else expected else panic("a departure has a guess")) - began).micros()
  nearest(cents, (cutoff - began).micros().clamp(0, length), length)
}

// What the first `kilograms` of the purchases cost.
fn cost_of_first(purchases: [Purchase], kilograms: Int) -> Int {
  var cents = 0, start = 0
  for bought in purchases {
    size = bought.tonnes.units
    cents += nearest(bought.cost.units, (kilograms - start).clamp(0, size), size)
    start += size
  }

  cents
}

// `used` is how many kilograms of the purchases have been burned.
data ModelFuel { purchases: List<Purchase>, burns: List<(Burn, Sums)>, used: Int }

fn model_fuel(events: [Event], ship: Str) -> ModelFuel {
  var purchases = List<Purchase>(), burns = List<Burn>()
  for event in events {
    if event is :purchase(bought) and bought.ship == ship { purchases.push(bought) }
    if event is :burn(burn) and fleet.has((burn.voyage, ship)) { burns.push(burn) }
  }

  purchases.sort_by(bought => (bought.at, bought.reference[..]))
  burns.sort_by(burn => (burn.at, burn.voyage[..]))

  var priced = List<(Burn, Sums)>(), used = 0
  for burn in burns {
    delivered = purchases.filter(bought => bought.at <= burn.at)
    kilograms = burn.tonnes.units
    reached = min(used + kilograms, delivered.sum(bought => bought.tonnes.units))
    short = used + kilograms - reached
    short_cost = match delivered.last() {
      some(latest) => nearest(latest.cost.units, short, latest.tonnes.units)
      none => nearest(fallback_cents_per_tonne, short, 1000)
    }

    cost = cost_of_first(purchases, reached) - cost_of_first(purchases, used) + short_cost
    priced.push((burn, Sums { cost, kilograms, short, short_cost }))
    used = reached
  }

  ModelFuel { purchases, burns: priced, used }
}

fn model_bills(events: [Event], guess: Accrual) -> List<Expense> {
  bills = events.filter_map(event => if event is :expense(bill) { some(bill) } else { none })
  bills.filter(bill => bill.voyage == guess.voyage and bill.item == guess.item)
}

fn model_earned(events: [Event], code: Str, ship: Str, cutoff: Moment) -> Sums {
  var sums = Sums { revenue: model_revenue(events, code, cutoff) }
  for (burn, priced) in model_fuel(events, ship).burns {
    if burn.voyage == code and burn.at <= cutoff { sums = sums.plus(priced) }
  }

  for event in events {
    if event is :expense(bill) and bill.voyage == code and bill.at <= cutoff {
      sums.expenses += bill.amount.units
    }

    if event is :accrual(guess) and guess.voyage == code and guess.at <= cutoff {
      bills = model_bills(events, guess)
      if bills.any(bill => bill.final) { continue }
      left = max(guess.amount.units - bills.sum(bill => bill.amount.units), 0)
      sums = sums.plus(Sums { expenses: left, accrued: left })
    }
  }

  sums
}

// What an event reports, in words. Two events that report the same thing are duplicates.
fn model_subject(event: Event) -> Text {
  match event {
    :departure(departure) => "{departure.voyage} left"
    :estimate(guess) => "{guess.voyage} guessed at {guess.at.micros()}"
    :arrival(arrival) => "{arrival.voyage} arrived"
    :freight(charge) => "{charge.voyage} was charged {charge.reference.upper_ascii()}"
    :burn(burn) => "{burn.voyage} burned at {burn.at.micros()}"
    :purchase(bought) => "{bought.ship} bought {bought.reference.upper_ascii()}"
    :accrual(guess) => "{guess.voyage}'s {guess.item} was accrued"
    :expense(bill) => "{bill.voyage}'s {bill.item} was billed {bill.reference.upper_ascii()}"
  }
}

// Some differ only in case, and some just look alike. `[` and `{` are as far apart as `A` and `a`.
const references: List<Text> = ["Az", "aZ", "az", "B-1", "b-1", "B1", "B 1", "c[", "c\{", "R"]
const items: List<Text> = ["SIN", "SIN-2"]

// A small world has whole days and a few kilograms, so that times often tie and purchases often run
// out exactly. A wide one has any microsecond, and amounts up to the largest that are allowed.
type Scale = small | wide

fn any_time(edit rng: random.Rng, scale: Scale, days: Int) -> Moment {
  if scale is :small { return day(days) }
  offsets = [0, 0, -1, 1, 8 * 3_600_000_000, rng.below(86_400_000_000)]
  day(days) + 1us * offsets[rng.below(offsets.size)]
}

// Returns a number from 1 to `most`, which is often small and often `most` itself.
fn any_size(edit rng: random.Rng, most: Int) -> Int {
  if rng.below(6) == 0 { most } else { 1 + rng.below(max(most >> (4 * rng.below(4)), 1)) }
}

// Days are few, and often fall on a month's end, or just as far apart as a flag allows.
fn any_event(edit rng: random.Rng, scale: Scale) -> Event {
  (code, ship) = fleet[rng.below(fleet.size)]
  days = [-80, 10, 31, 40, 41, 44, 59, 60, 77, 90, 100, 120, 140]
  on_day = days[rng.below(days.size)]
  at = any_time(edit rng, scale, on_day)
  finish_day = on_day + if rng.below(4) == 0 { 179 + rng.below(3) } else { 1 + rng.below(90) }
  expected_finish = max(any_time(edit rng, scale, finish_day), at + 1us)
  reference = references[rng.below(references.size)]
  (kilograms, cents, charge) = match scale {
    :small => (1 + rng.below(30), 30 + rng.below(3000), rng.below(9000) - 2000)
    :wide => {
      size = any_size(edit rng, 50_000_000)
      sign = if rng.below(3) == 0 { -1 } else { 1 }
      (
        size,
        max(size, any_size(edit rng, size * 10_000)),
        sign * any_size(edit rng, 100_000_000_000),
      )
    }
  }

  tonnes = Tonnes.units(kilograms)
  cost = Money.units(cents)
  item = items[rng.below(items.size)]

  // In a small world, invoices and credits often cancel out.
  billed = Money.units(if scale is :small { rng.below(5) - 2 } else { charge })
  final = rng.below(4) == 0
  guessed = Money.units(max(billed.units.abs(), 1))
  match rng.below(14) {
    0 => :departure(Departure { voyage: code, at, expected_finish })
    1 => :estimate(Estimate { voyage: code, at, expected_finish })
    2 => :arrival(Arrival { voyage: code, at })
    3 => :freight(Freight { voyage: code, reference, amount: Money.units(charge) })
    4 | 5 => :purchase(Purchase { ship, reference, at, tonnes, cost })
    6..=8 => :expense(Expense { voyage: code, item, reference, at, amount: billed, final })
    9 | 10 => :accrual(Accrual { voyage: code, item, at, amount: guessed })
    else => :burn(Burn { voyage: code, at, tonnes })
  }
}

// What the model expects one entry, or one line of a report, to be.
data ModelLine { own: Sums = Sums {}, corrections: Sums = Sums {}, is_flagged: Bool = false }
data ModelEntry { month_index: Int, voyage: Text, sums: Sums, is_correction: Bool }

// Returns none if there are no entries.
fn model_line(entries: [ModelEntry]) -> ModelLine? {
  if entries.is_empty() { return none }
  var line = ModelLine { is_flagged: entries.any(entry => entry.sums.short > 0) }
  for entry in entries {
    edit column = if entry.is_correction { line.corrections } else { line.own }
    column = column.plus(entry.sums)
  }

  line
}

fn seen<K: Copy>(lines: [(K, reports.Line)]) -> List<(K, ModelLine)> {
  lines.map(
    ((name, line)) => (
      name,
      ModelLine {
        own: sums_of(line.own),
        corrections: sums_of(line.corrections),
        is_flagged: line.has_shortfall,
      },
    )
  )
}

type World {
  entries: List<ModelEntry> = [],
  scale: Scale,
  state: State,
  standing: Map<Text, Event> = Map(),
  open_index: Int = 1,
  closed_reports: List<List<(Text, reports.Line)>> = [],

  // Each voyage's route as it is now, and as it was at each close.
  routes: Map<Text, Code> = Map.of_pairs(first_routes),
  closed_routes: List<Map<Text, Code>> = [],
}

// This is in June, so that the last open month hasn't ended.
fn now() -> Moment { day(152) + 7h + 1us }

fn World.new(scale: Scale) -> World {
  var state = State {}
  for (code, ship) in fleet {
    state.ships.put(ship, Ship { fallback_price: Money.units(fallback_cents_per_tonne) })
    state.voyages.put(code, Voyage { ship, route: Map.of_pairs(first_routes)[code] })
  }

  books.open(edit state, month(1), now())
  World { scale, state }
}

// What the model says that each voyage has earned by the end of a month.
fn World.earned(self, month_index: Int) -> List<Sums> {
  cutoff = if month_ends.get(month_index) is some(end) { day(end) } else { now() }
  fleet.map(((code, ship)) => model_earned(@standing.values(), code, ship, cutoff))
}

// The entries that take each voyage from `before` to `after`.
fn changes(
  before: [Sums],
  after: [Sums],
  month_index: Int,
  is_correction: Bool,
) -> List<ModelEntry> {
  entries = List.filled_by(fleet.size, at => ModelEntry {
    month_index,
    voyage: fleet[at].0,
    sums: after[at].minus(before[at]),
    is_correction,
  })

  entries.filter(entry => entry.sums != Sums {})
}

fn World.own_entries(self, month_index: Int) -> List<ModelEntry> {
  changes(@earned(month_index - 1), @earned(month_index), month_index, false)
}

// Posts, replaces or withdraws a fact, and checks the corrections that name it.
fn World.change_a_fact(edit self, edit rng: random.Rng, id: Str) {
  stamp = Stamp { id, by: "X", now: now() }
  event = any_event(edit rng, @scale)
  ids = @standing.keys()
  amended = if ids.size > 0 and rng.below(4) == 0 { some(ids[rng.below(ids.size)]) } else { none }
  is_withdrawal = amended is not none and rng.below(2) == 0

  is_duplicate = not is_withdrawal and @standing.any((other, stands) => {
    some(other) != amended and model_subject(stands) == model_subject(event)
  })

  var draft = copy @state
  _ = match amended {
    none => post(edit draft, stamp, event)
    some(earlier) if is_withdrawal => withdraw(edit draft, stamp, earlier, "why")
    some(earlier) => replace(edit draft, stamp, earlier, "why", event)
  } catch e {
    expect e.client_code() == if is_duplicate { "duplicate" } else { "arrives_too_soon" }
    return
  }

  expect not is_duplicate
  before = @earned(@open_index - 1)
  @state = draft
  if amended is some(earlier) { _ = @standing.swap_remove(earlier) }
  if not is_withdrawal { @standing[id] = event }

  entries = @state.entries.all().under(month(@open_index)).values()
  for at, after in @earned(@open_index - 1) {
    found = entries.filter(entry => entry.voyage == fleet[at].0 and entry.cause == some(id))
    change = after.minus(before[at])
    expect found.map(entry => sums_of(entry.figures)) == [change].filter(sums => sums != Sums {})
  }

  @entries.append(changes(before, @earned(@open_index - 1), @open_index, true))
}

fn World.change_a_route(edit self, edit rng: random.Rng) {
  (code, _) = fleet[rng.below(fleet.size)]
  route = routes[rng.below(routes.size)]
  route_changes.change(edit @state, code, route)
  @routes[code] = route
}

fn World.route_of(self, code: Str, month_index: Int) -> Code {
  if month_index < @open_index { @closed_routes[month_index - 1][code] } else { @routes[code] }
}

fn World.report(self, index: Int) -> List<(Text, reports.Line)> {
  reports.of_month(@state, month(index), now())
}

fn World.close(edit self) {
  preview = @report(@open_index)
  before = @earned(@open_index - 1)
  for at, after in @earned(@open_index) {
    own = preview.first_where(line => line.0 == fleet[at].0)?.1.own else Figures {}
    expect sums_of(own) == after.minus(before[at])
  }

  books.close(edit @state, month(@open_index), Closing { by: "X", at: now() })
  @closed_reports.push(preview)
  @closed_routes.push(@routes)
  @entries.append(@own_entries(@open_index))
  @open_index += 1
}

fn World.check(self) {
  for at, report in @closed_reports { expect @report(at + 1) == report }
  for (code, ship) in fleet {
    to_date = sums_of(reports.sum(reports.by_month(@state, code, now())).total())
    expect to_date == model_earned(@standing.values(), code, ship, now())
    row = reports.voyage_of(@state, code)
    expect row.route == @routes[code]
    if row.terms.arrival is not none { expect to_date == sums_of(row.actual()) }
  }
}

fn World.route_lines(self, entries: [ModelEntry]) -> List<(Text, ModelLine)> {
  routes.filter_map(route => {
    on_route = entries.filter(entry => @route_of(entry.voyage, entry.month_index) == route)
    (route, try model_line(on_route))
  })
}

// Checks the reports for some months, one by one and together, and each voyage's months.
fn World.check_reports(self, first: Int, last: Int) {
  var entries = copy @entries
  for index in @open_index..=month_ends.size { entries.append(@own_entries(index)) }
  in_period = entries.filter(entry => first <= entry.month_index <= last)

  for index in first..=last {
    (lines, in_month) = (@report(index), entries.filter(entry => entry.month_index == index))
    expect seen(lines) == fleet.filter_map(((code, _)) => {
      (code, try model_line(in_month.filter(entry => entry.voyage == code)))
    })

    voyages = reports.with_routes(@state, month(index), lines)
    expect voyages.all(it => it.route == @route_of(it.voyage, index))
    expect seen(reports.by_route(voyages)) == @route_lines(in_month)
  }

  by_route = reports.of_months(@state, month(first), month(last), now())
  expect seen(by_route) == @route_lines(in_period)
  expect seen([("", reports.sum(by_route))])[0].1 == (model_line(in_period) else ModelLine {})

  for (code, _) in fleet {
    expected = [1, 2, 3, 4, 5].filter_map(index => {
      (
        month(index),
        try model_line(
          entries.filter(entry => entry.voyage == code and entry.month_index == index)
        ),
      )
    })

    expect seen(reports.by_month(@state, code, now())) == expected
  }
}

// Whether an accrual still counts, or has given way to a final invoice that may be for its call.
fn is_accounted_for(events: [Event], guess: Accrual) -> Bool {
  finals = model_bills(events, guess).filter(bill => bill.final)
  finals.is_empty() or finals.any(bill => guess.at <= bill.at + 72h)
}

// Returns all of a voyage's flags, in the order that they're shown.
fn model_flags(events: [Event], code: Str, ship: Str) -> List<Text> {
  (start, expected, arrived) = model_dates(events, code)
  finish = arrived else expected
  guesses = events.filter_map(event => {
    if event is :accrual(guess) and guess.voyage == code { some(guess) } else { none }
  })

  awaits = guesses.any(guess => not model_bills(events, guess).any(bill => bill.final))
  has_burned = events.any(event => event is :burn(burn) and burn.voyage == code)
  rules: List<(Text, Bool)> = [
    ("fuel_shortfall", model_earned(events, code, ship, now()).short > 0),
    ("overdue", arrived is none and expected is some(due) and due < now()),
    ("departure_missing", start is none and finish is not none),
    ("freight_unearned", start is none and arrived is none and model_freight(events, code) != 0),
    ("invoice_awaited", awaits and arrived is not none),
    ("long_voyage", start is some(began) and finish is some(end) and end - began > 24h * 180),
    ("fuel_missing", start is not none and arrived is not none and not has_burned),
    ("accrual_ignored", guesses.any(guess => not is_accounted_for(events, guess))),
  ]

  rules.filter(rule => rule.1).map(rule => rule.0)
}

fn World.check_flags(self) {
  events = @standing.values()
  for (code, ship) in fleet {
    row = reports.voyage_of(@state, code)
    (start, expected, arrived) = model_dates(events, code)
    expect (row.terms.departure, row.terms.expected_finish, row.terms.arrival)
      == (start, expected, arrived)
    shown = Flag.all.filter(flag => row.has_flag(flag, now()))
    expect shown.map(flag => "{flag.name}") == model_flags(events, code, ship)
    if expected is some(finish) {
      expect not row.has_flag(:overdue, finish)
      expect row.has_flag(:overdue, finish + 1us) == (arrived is none)
    } else {
      expect not row.has_flag(:overdue, now())
    }
  }
}

// No cost counts twice. This adds up each item as a whole, and doesn't use the model of the months.
fn World.check_items(self, code: Str) {
  var total = 0
  for item in items {
    var guess: Int? = none, bills = List<Expense>()
    for _, event in @standing {
      match event {
        :accrual(it) if it.voyage == code and it.item == item => guess = it.amount.units
        :expense(it) if it.voyage == code and it.item == item => bills.push(it)
        else => {}
      }
    }

    expect @state.items.has((code, item)) == (guess is not none or not bills.is_empty())
    row = @state.items.get((code, item)) else continue
    billed = bills.sum(bill => bill.amount.units)
    is_awaited = guess is not none and not bills.any(bill => bill.final)
    cost = if is_awaited and guess is some(cents) { max(cents, billed) } else { billed }
    expect (row.accrual.units, row.invoiced.units, row.accrued().units, row.is_awaited())
      == (guess else 0, billed, cost - billed, is_awaited)
    total += cost
  }

  expect reports.sum(reports.by_month(@state, code, now())).total().expenses.units == total
}

fn World.id_of(self, event: Event) -> Text {
  @standing.keys().first_where(id => @standing[id] == event) else panic("the event stands")
}

fn World.check_fuel(self, ship: Str) {
  model = model_fuel(@standing.values(), ship)
  history = fuel.history(@state.ships, @state.facts, ship)

  var aboard = List<(Text, Int, Int)>(), start = 0
  for bought in model.purchases {
    used = (model.used - start).clamp(0, bought.tonnes.units)
    start += bought.tonnes.units
    if used == bought.tonnes.units { continue }
    value = bought.cost.units - cost_of_first([bought], used)
    aboard.push((@id_of(:purchase(bought)), bought.tonnes.units - used, value))
  }

  expect history.aboard().map(left => (left.fact, left.tonnes.units, left.value.units)) == aboard
  short = model.burns.filter(((_, sums)) => sums.short > 0)
  expect history.shortfalls() == short.map(((burn, sums)) => fuel.Shortfall {
    fact: @id_of(:burn(burn)),
    voyage: burn.voyage,
    at: burn.at,
    short_tonnes: Tonnes.units(sums.short),
    short_cost: Money.units(sums.short_cost),
  })

  // What the ship bought is in its voyages' reports or still aboard. This uses no model of pricing.
  var found = Sums {}
  for (code, _) in fleet.filter(voyage => voyage.1 == ship) {
    found = found.plus(sums_of(reports.sum(reports.by_month(@state, code, now())).total()))
  }

  expect model.purchases.sum(bought => bought.cost.units)
    == found.cost - found.short_cost + history.aboard().sum(left => left.value.units)
  expect model.purchases.sum(bought => bought.tonnes.units)
    == found.kilograms - found.short + history.aboard().sum(left => left.tonnes.units)
}

test "the books agree with the model, whatever is posted and whenever months close" (
  seed: u32,
  scale: Scale,
) {
  set_time_limit(120s)
  var world = World(scale), rng = random.new(seed)
  for step in 0..80 {
    if rng.below(12) == 0 and world.open_index < month_ends.size {
      world.close()
    } else {
      world.change_a_fact(edit rng, "{step}")
    }

    if rng.below(4) == 0 { world.change_a_route(edit rng) }
    world.check()
    first = 1 + rng.below(5)
    world.check_reports(first, first + rng.below(6 - first))
    world.check_flags()
    for ship in ["A", "B"] { world.check_fuel(ship) }
    for (code, _) in fleet { world.check_items(code) }
  }
}

// The test above is too slow to draw many histories, and some flags are rare in them.
test "the flags agree with the model, in whatever order facts come and go" (
  seed: u32,
  scale: Scale,
) {
  set_time_limit(120s)
  var rng = random.new(seed)
  for _ in 0..10 {
    var world = World(scale)
    for step in 0..50 {
      world.change_a_fact(edit rng, "{step}")
      world.check_flags()
    }
  }
}
