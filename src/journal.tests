// Compares the books with a slow model, which is written from SPEC.md and NOTES.md. The model keeps
// only a list of events, prices fuel a kilogram at a time, and calls none of the code's arithmetic.
import random
import time { YearMonth }
import ./amounts { Figures, Money, Tonnes }
import ./facts { Arrival, Burn, Departure, Estimate, Freight, Purchase }
import ./reports
import ./state { Closing, Ship }

// The model counts days from the start of 2027 in Singapore. The books begin in February.
const month_ends = [31, 59, 90, 120, 151]
const fleet: List<(Text, Text)> = [("V1", "A"), ("V2", "A"), ("V3", "B")]
const fallback_cents_per_tonne = 70_055

fn day(number: Int) -> Moment { Moment.from_seconds(1_798_732_800) + 24h * number }
fn month(index: Int) -> YearMonth { YearMonth { year: 2027, month: index + 1 } }

data Sums {
  revenue: Int = 0,
  cost: Int = 0,
  kilograms: Int = 0,
  short: Int = 0,
  short_cost: Int = 0,
}

fn Sums.minus(self, other: Sums) -> Sums {
  Sums {
    revenue: @revenue - other.revenue,
    cost: @cost - other.cost,
    kilograms: @kilograms - other.kilograms,
    short: @short - other.short,
    short_cost: @short_cost - other.short_cost,
  }
}

fn sums_of(figures: Figures) -> Sums {
  fuel = figures.fuel
  Sums {
    revenue: figures.revenue.units,
    cost: fuel.cost.units,
    kilograms: fuel.tonnes.units,
    short: fuel.short_tonnes.units,
    short_cost: fuel.short_cost.units,
  }
}

fn nearest(top: Int, bottom: Int) -> Int { top.sign() * ((2 * top.abs() + bottom) / (2 * bottom)) }

fn model_revenue(events: [Event], code: Str, cutoff: Moment) -> Int {
  var cents = 0, start: Moment? = none, arrived: Moment? = none
  var guesses = List<(Moment, Moment)>()
  for event in events {
    match event {
      :freight(charge) if charge.voyage == code => cents += charge.amount.units
      :arrival(arrival) if arrival.voyage == code => arrived = arrival.at
      :estimate(guess) if guess.voyage == code => guesses.push((guess.at, guess.expected_finish))
      :departure(departure) if departure.voyage == code => {
        start = departure.at
        guesses.insert(0, (departure.at, departure.expected_finish))
      }
      else => {}
    }
  }

  if arrived is some(at) and at <= cutoff { return cents }
  began = start else return 0
  guesses.sort_by(guess => guess.0)
  length = ((arrived else guesses[guesses.size - 1].1) - began).seconds()
  nearest(cents * (cutoff - began).seconds().clamp(0, length), length)
}

fn model_earned(events: [Event], code: Str, ship: Str, cutoff: Moment) -> Sums {
  var purchases = List<Purchase>(), burns = List<Burn>()
  for event in events {
    if event is :purchase(bought) and bought.ship == ship { purchases.push(bought) }
    if event is :burn(burn) and fleet.has((burn.voyage, ship)) and burn.at <= cutoff {
      burns.push(burn)
    }
  }

  purchases.sort_by(bought => (bought.at, bought.reference[..]))
  burns.sort_by(burn => (burn.at, burn.voyage[..]))

  // Every kilogram that was bought, with when it came aboard and its own price in cents.
  var kilograms = List<(Moment, Int)>()
  for bought in purchases {
    (cents, size) = (bought.cost.units, bought.tonnes.units)
    for n in 0..size {
      kilograms.push((bought.at, nearest(cents * (n + 1), size) - nearest(cents * n, size)))
    }
  }

  var sums = Sums { revenue: model_revenue(events, code, cutoff) }
  for burn in burns {
    var cost = 0, short = 0
    for _ in 0..burn.tonnes.units {
      if kilograms.size > 0 and kilograms[0].0 <= burn.at {
        cost += kilograms.remove(0).1
      } else {
        short += 1
      }
    }

    if burn.voyage != code { continue }
    short_cost = match purchases.last_where(bought => bought.at <= burn.at) {
      some(latest) => nearest(latest.cost.units * short, latest.tonnes.units)
      none => nearest(fallback_cents_per_tonne * short, 1000)
    }

    sums.cost += cost + short_cost
    sums.kilograms += burn.tonnes.units
    sums.short += short
    sums.short_cost += short_cost
  }

  sums
}

// Times are few, so that they often tie, and often fall on a month's end.
fn any_event(edit rng: random.Rng) -> Event {
  (code, ship) = fleet[rng.below(fleet.size)]
  days = [10, 31, 40, 41, 59, 60, 77, 90, 100, 120, 140]
  at = day(days[rng.below(days.size)])
  expected_finish = at + 24h * (1 + rng.below(90))
  reference = "R{rng.below(5)}"
  tonnes = Tonnes.units(1 + rng.below(30))
  match rng.below(9) {
    0 => :departure(Departure { voyage: code, at, expected_finish })
    1 => :estimate(Estimate { voyage: code, at, expected_finish })
    2 => :arrival(Arrival { voyage: code, at })
    3 => :freight(Freight { voyage: code, reference, amount: Money.units(rng.below(9000) - 2000) })
    4 | 5 =>
      :purchase(Purchase { ship, reference, at, tonnes, cost: Money.units(30 + rng.below(3000)) })
    else => :burn(Burn { voyage: code, at, tonnes })
  }
}

type World {
  state: State,
  standing: Map<Text, Event> = Map(),
  open_index: Int = 1,
  closed_reports: List<List<(Text, reports.Line)>> = [],
}

fn now() -> Moment { day(152) }

fn World.new() -> World {
  var state = State {}
  for (code, ship) in fleet {
    state.ships.put(ship, Ship { fallback_price: Money.units(fallback_cents_per_tonne) })
    state.voyages.put(code, Voyage { ship, route: "R" })
  }

  books.open(edit state, month(1), now())
  World { state }
}

// What the model says that each voyage has earned by the end of a month.
fn World.earned(self, month_index: Int) -> List<Sums> {
  fleet.map(
    ((code, ship)) => model_earned(@standing.values(), code, ship, day(month_ends[month_index]))
  )
}

// Posts, replaces or withdraws a fact, and checks the corrections that name it.
fn World.change_a_fact(edit self, edit rng: random.Rng, id: Str) {
  stamp = Stamp { id, by: "X", now: now() }
  event = any_event(edit rng)
  ids = @standing.keys()
  amended = if ids.size > 0 and rng.below(4) == 0 { some(ids[rng.below(ids.size)]) } else { none }
  is_withdrawal = amended is not none and rng.below(2) == 0

  var draft = copy @state
  _ = match amended {
    none => post(edit draft, stamp, event)
    some(earlier) if is_withdrawal => withdraw(edit draft, stamp, earlier, "why")
    some(earlier) => replace(edit draft, stamp, earlier, "why", event)
  } catch e {
    expect e.client_code() is "duplicate" | "arrives_too_soon"
    return
  }

  before = @earned(@open_index - 1)
  @state = draft
  if amended is some(earlier) { _ = @standing.swap_remove(earlier) }
  if not is_withdrawal { @standing[id] = event }

  entries = @state.entries.all().under(month(@open_index)).values()
  for at, after in @earned(@open_index - 1) {
    found = entries.filter(entry => entry.voyage == fleet[at].0 and entry.cause == some(id))
    change = after.minus(before[at])
    expect found.map(entry => sums_of(entry.figures)) == [change].filter(sums => sums != Sums {})
  }
}

fn World.report(self, index: Int) -> List<(Text, reports.Line)> {
  reports.of_month(@state, month(index), now())
}

fn World.close(edit self) {
  preview = @report(@open_index)
  before = @earned(@open_index - 1)
  for at, after in @earned(@open_index) {
    own = preview.first_where(line => line.0 == fleet[at].0)?.1.own else Figures {}
    expect sums_of(own) == after.minus(before[at])
  }

  books.close(edit @state, month(@open_index), Closing { by: "X", at: now() })
  @closed_reports.push(preview)
  @open_index += 1
}

fn World.check(self) {
  for at, report in @closed_reports { expect @report(at + 1) == report }
  for (code, ship) in fleet {
    to_date = sums_of(reports.sum(reports.by_month(@state, code, now())).total())
    expect to_date == model_earned(@standing.values(), code, ship, now())
    row = reports.voyage_of(@state, code)
    if row.terms.arrival is not none { expect to_date == sums_of(row.actual()) }
  }
}

test "the books agree with the model, whatever is posted and whenever months close" (seed: u32) {
  set_time_limit(120s)
  var world = World(), rng = random.new(seed)
  for step in 0..50 {
    if rng.below(12) == 0 and world.open_index < month_ends.size {
      world.close()
    } else {
      world.change_a_fact(edit rng, "{step}")
    }

    world.check()
  }
}
