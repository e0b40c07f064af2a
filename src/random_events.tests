// Draws the events that against_model.tests posts.
import random
import ./amounts { Money, Tonnes }
import ./facts { Accrual, Arrival, Burn, Departure, Estimate, Event, Expense, Freight, Purchase }
import ./model { fleet }

// Days are counted from the start of 2027 in Singapore.
pub fn day(number: Int) -> Moment { Moment.from_seconds(1_798_732_800) + 24h * number }

// Some differ only in case, and some just look alike. `[` and `{` are as far apart as `A` and `a`.
const references: List<Text> = ["Az", "aZ", "az", "B-1", "b-1", "B1", "B 1", "c[", "c\{", "R"]
pub const items: List<Text> = ["SIN", "SIN-2"]

// A small world has whole days and a few kilograms, so that times often tie and purchases often run
// out exactly. A wide one has any microsecond, and amounts up to the largest that are allowed.
pub type Scale = small | wide

fn any_time(edit rng: random.Rng, scale: Scale, days: Int) -> Moment {
  if scale is :small { return day(days) }
  offsets = [0, 0, -1, 1, 8 * 3_600_000_000, rng.below(86_400_000_000)]
  day(days) + 1us * offsets[rng.below(offsets.size)]
}

// Returns a number from 1 to `most`, which is often small and often `most` itself.
fn any_size(edit rng: random.Rng, most: Int) -> Int {
  if rng.below(6) == 0 { most } else { 1 + rng.below(max(most >> (4 * rng.below(4)), 1)) }
}

// Days are few, and often fall on a month's end, or just as far apart as a flag allows.
pub fn any_event(edit rng: random.Rng, scale: Scale) -> Event {
  (code, ship) = fleet[rng.below(fleet.size)]
  days = [-80, 10, 31, 40, 41, 44, 59, 60, 77, 90, 100, 120, 140]
  on_day = days[rng.below(days.size)]
  at = any_time(edit rng, scale, on_day)
  finish_day = on_day + if rng.below(4) == 0 { 179 + rng.below(3) } else { 1 + rng.below(90) }
  expected_finish = max(any_time(edit rng, scale, finish_day), at + 1us)
  reference = references[rng.below(references.size)]
  (kilograms, cents, charge) = match scale {
    :small => (1 + rng.below(30), 30 + rng.below(3000), rng.below(9000) - 2000)
    :wide => {
      size = any_size(edit rng, 50_000_000)
      sign = if rng.below(3) == 0 { -1 } else { 1 }
      (
        size,
        max(size, any_size(edit rng, size * 10_000)),
        sign * any_size(edit rng, 100_000_000_000),
      )
    }
  }

  tonnes = Tonnes.units(kilograms)
  cost = Money.units(cents)
  item = items[rng.below(items.size)]

  // In a small world, invoices and credits often cancel out.
  billed = Money.units(if scale is :small { rng.below(5) - 2 } else { charge })
  final = rng.below(4) == 0
  guessed = Money.units(max(billed.units.abs(), 1))
  match rng.below(14) {
    0 => :departure(Departure { voyage: code, at, expected_finish })
    1 => :estimate(Estimate { voyage: code, at, expected_finish })
    2 => :arrival(Arrival { voyage: code, at })
    3 => :freight(Freight { voyage: code, reference, amount: Money.units(charge) })
    4 | 5 => :purchase(Purchase { ship, reference, at, tonnes, cost })
    6..=8 => :expense(Expense { voyage: code, item, reference, at, amount: billed, final })
    9 | 10 => :accrual(Accrual { voyage: code, item, at, amount: guessed })
    else => :burn(Burn { voyage: code, at, tonnes })
  }
}
