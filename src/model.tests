// A slow model of the whole program, which is written from SPEC.md, README.md and NOTES.md. It
// keeps only a list of events, lays a ship's purchases end to end, and calls none of the code's
// arithmetic. against_model.tests compares the books with it.
import ./facts { Accrual, Burn, Event, Expense, Purchase }

// Each voyage, and its ship.
pub const fleet: List<(Text, Text)> = [("V1", "A"), ("V2", "A"), ("V3", "B")]
pub const fallback_cents_per_tonne = 70_055

pub data Sums {
  revenue: Int = 0,
  cost: Int = 0,
  kilograms: Int = 0,
  short: Int = 0,
  short_cost: Int = 0,
  expenses: Int = 0,
  accrued: Int = 0,
}

pub fn Sums.plus(self, other: Sums) -> Sums { @minus(Sums {}.minus(other)) }

pub fn Sums.minus(self, other: Sums) -> Sums {
  Sums {
    revenue: @revenue - other.revenue,
    cost: @cost - other.cost,
    kilograms: @kilograms - other.kilograms,
    short: @short - other.short,
    short_cost: @short_cost - other.short_cost,
    expenses: @expenses - other.expenses,
    accrued: @accrued - other.accrued,
  }
}

// Returns `part / whole` of `cents`, with halves away from zero.
fn nearest(cents: Int, part: Int, whole: Int) -> Int {
  cents.sign() * Int((2 * i128(cents.abs()) * i128(part) + i128(whole)) / (2 * i128(whole)))
}

// Returns the departure, the expected finish and the arrival.
pub fn dates_of(events: [Event], code: Str) -> (Moment?, Moment?, Moment?) {
  var start: Moment? = none, arrived: Moment? = none, guesses = List<(Moment, Moment)>()
  for event in events {
    match event {
      :arrival(arrival) if arrival.voyage == code => arrived = arrival.at
      :estimate(guess) if guess.voyage == code => guesses.push((guess.at, guess.expected_finish))
      :departure(departure) if departure.voyage == code => {
        start = departure.at
        guesses.insert(0, (departure.at, departure.expected_finish))
      }
      else => {}
    }
  }

  guesses.sort_by(guess => guess.0)
  (start, guesses.last()?.1, arrived)
}

fn freight_of(events: [Event], code: Str) -> Int {
  var cents = 0
  for event in events {
    if event is :freight(charge) and charge.voyage == code { cents += charge.amount.units }
  }

  cents
}

fn revenue_by(events: [Event], code: Str, cutoff: Moment) -> Int {
  cents = freight_of(events, code)
  (start, expected, arrived) = dates_of(events, code)
  if arrived is some(at) and at <= cutoff { return cents }
  began = start else return 0
  length = ((arrived else expected else panic("a departure has a guess")) - began).micros()
  nearest(cents, (cutoff - began).micros().clamp(0, length), length)
}

// What the first `kilograms` of the purchases cost.
pub fn cost_of_first(purchases: [Purchase], kilograms: Int) -> Int {
  var cents = 0, start = 0
  for bought in purchases {
    size = bought.tonnes.units
    cents += nearest(bought.cost.units, (kilograms - start).clamp(0, size), size)
    start += size
  }

  cents
}

// `used` is how many kilograms of the purchases have been burned.
pub data ModelFuel { purchases: List<Purchase>, burns: List<(Burn, Sums)>, used: Int }

pub fn fuel_of(events: [Event], ship: Str) -> ModelFuel {
  var purchases = List<Purchase>(), burns = List<Burn>()
  for event in events {
    if event is :purchase(bought) and bought.ship == ship { purchases.push(bought) }
    if event is :burn(burn) and fleet.has((burn.voyage, ship)) { burns.push(burn) }
  }

  purchases.sort_by(bought => (bought.at, bought.reference[..]))
  burns.sort_by(burn => (burn.at, burn.voyage[..]))

  var priced = List<(Burn, Sums)>(), used = 0
  for burn in burns {
    delivered = purchases.filter(bought => bought.at <= burn.at)
    kilograms = burn.tonnes.units
    reached = min(used + kilograms, delivered.sum(bought => bought.tonnes.units))
    short = used + kilograms - reached
    short_cost = match delivered.last() {
      some(latest) => nearest(latest.cost.units, short, latest.tonnes.units)
      none => nearest(fallback_cents_per_tonne, short, 1000)
    }

    cost = cost_of_first(purchases, reached) - cost_of_first(purchases, used) + short_cost
    priced.push((burn, Sums { cost, kilograms, short, short_cost }))
    used = reached
  }

  ModelFuel { purchases, burns: priced, used }
}

fn bills_for(events: [Event], guess: Accrual) -> List<Expense> {
  bills = events.filter_map(event => if event is :expense(bill) { some(bill) } else { none })
  bills.filter(bill => bill.voyage == guess.voyage and bill.item == guess.item)
}

pub fn earned_by(events: [Event], code: Str, ship: Str, cutoff: Moment) -> Sums {
  var sums = Sums { revenue: revenue_by(events, code, cutoff) }
  for (burn, priced) in fuel_of(events, ship).burns {
    if burn.voyage == code and burn.at <= cutoff { sums = sums.plus(priced) }
  }

  for event in events {
    if event is :expense(bill) and bill.voyage == code and bill.at <= cutoff {
      sums.expenses += bill.amount.units
    }

    if event is :accrual(guess) and guess.voyage == code and guess.at <= cutoff {
      bills = bills_for(events, guess)
      if bills.any(bill => bill.final) { continue }
      left = max(guess.amount.units - bills.sum(bill => bill.amount.units), 0)
      sums = sums.plus(Sums { expenses: left, accrued: left })
    }
  }

  sums
}

// What an event reports, in words. Two events that report the same thing are duplicates.
pub fn subject_of(event: Event) -> Text {
  match event {
    :departure(departure) => "{departure.voyage} left"
    :estimate(guess) => "{guess.voyage} guessed at {guess.at.micros()}"
    :arrival(arrival) => "{arrival.voyage} arrived"
    :freight(charge) => "{charge.voyage} was charged {charge.reference.upper_ascii()}"
    :burn(burn) => "{burn.voyage} burned at {burn.at.micros()}"
    :purchase(bought) => "{bought.ship} bought {bought.reference.upper_ascii()}"
    :accrual(guess) => "{guess.voyage}'s {guess.item} was accrued"
    :expense(bill) => "{bill.voyage}'s {bill.item} was billed {bill.reference.upper_ascii()}"
  }
}

// Whether an accrual still counts, or has given way to a final invoice that may be for its call.
fn is_accounted_for(events: [Event], guess: Accrual) -> Bool {
  finals = bills_for(events, guess).filter(bill => bill.final)
  finals.is_empty() or finals.any(bill => guess.at <= bill.at + 72h)
}

// Returns all of a voyage's flags, in the order that they're shown.
pub fn flags_of(events: [Event], code: Str, ship: Str, now: Moment) -> List<Text> {
  (start, expected, arrived) = dates_of(events, code)
  finish = arrived else expected
  guesses = events.filter_map(event => {
    if event is :accrual(guess) and guess.voyage == code { some(guess) } else { none }
  })

  awaits = guesses.any(guess => not bills_for(events, guess).any(bill => bill.final))
  has_burned = events.any(event => event is :burn(burn) and burn.voyage == code)
  rules: List<(Text, Bool)> = [
    ("fuel_shortfall", earned_by(events, code, ship, now).short > 0),
    ("overdue", arrived is none and expected is some(due) and due < now),
    ("departure_missing", start is none and finish is not none),
    ("freight_unearned", start is none and arrived is none and freight_of(events, code) != 0),
    ("invoice_awaited", awaits and arrived is not none),
    ("long_voyage", start is some(began) and finish is some(end) and end - began > 24h * 180),
    ("fuel_missing", start is not none and arrived is not none and not has_burned),
    ("accrual_ignored", guesses.any(guess => not is_accounted_for(events, guess))),
  ]

  rules.filter(rule => rule.1).map(rule => rule.0)
}

// What the model expects one entry, or one line of a report, to be.
pub data ModelLine { own: Sums = Sums {}, corrections: Sums = Sums {}, is_flagged: Bool = false }
pub data ModelEntry { month_index: Int, voyage: Text, sums: Sums, is_correction: Bool }

// Returns none if there are no entries.
pub fn line_of(entries: [ModelEntry]) -> ModelLine? {
  if entries.is_empty() { return none }
  var line = ModelLine { is_flagged: entries.any(entry => entry.sums.short > 0) }
  for entry in entries {
    edit column = if entry.is_correction { line.corrections } else { line.own }
    column = column.plus(entry.sums)
  }

  line
}

// The entries that take each voyage from `before` to `after`.
pub fn changes(
  before: [Sums],
  after: [Sums],
  month_index: Int,
  is_correction: Bool,
) -> List<ModelEntry> {
  entries = List.filled_by(fleet.size, at => ModelEntry {
    month_index,
    voyage: fleet[at].0,
    sums: after[at].minus(before[at]),
    is_correction,
  })

  entries.filter(entry => entry.sums != Sums {})
}
