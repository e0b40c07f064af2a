// The flags that a voyage may have, and what each is sure to catch.
import ./facts { Event }
import ./fuel
import ./rows { has_fresh_fuel }
import ./state { State }
import ./voyage { Voyage, charge_in, terms_of }

// What somebody should look into, in the order that it's shown.
pub type Flag =
  | fuel_shortfall
  | overdue
  | departure_missing
  | freight_unearned
  | invoice_awaited
  | long_voyage
  | fuel_missing
  | accrual_ignored

// A voyage that takes longer than this probably has a mistyped date.
const longest_usual_voyage = 24h * 180

pub fn has_flag(row: Voyage, flag: Flag, now: Moment) -> Bool {
  claim if flag is :fuel_shortfall and row.burned.all(part => part.fuel.is_paid_for()) {
    result == (row.burned.sum(part => part.fuel.short_tonnes.units) > 0)
  }

  claim if flag is :invoice_awaited {
    result == (row.terms.arrival is not none and row.has_awaited_item)
  }

  claim if flag is :accrual_ignored { result == row.has_ignored_accrual }
  claim if flag is :long_voyage {
    result
      == (row.terms.departure is some(start)
        and (row.terms.arrival else row.terms.expected_finish) is some(finish)
        and finish.micros() > start.micros() + 180 * 86_400_000_000)
  }

  match flag {
    :fuel_shortfall => row.burned.any(part => part.fuel.short_tonnes > 0)
    :overdue =>
      row.terms.arrival is none and row.terms.expected_finish is some(finish) and finish < now
    :departure_missing => row.terms.departure is none
      and (row.terms.arrival is not none or row.terms.expected_finish is not none)
    :freight_unearned =>
      row.terms.departure is none and row.terms.arrival is none and row.terms.freight != 0
    :invoice_awaited => row.terms.arrival is not none and row.has_awaited_item
    :long_voyage => row.terms.departure is some(start)
      and row.terms.finish() is some(finish)
      and finish - start > longest_usual_voyage
    :fuel_missing =>
      row.terms.departure is not none and row.terms.arrival is not none and row.burned.is_empty()
    :accrual_ignored => row.has_ignored_accrual
  }
}

spec fn is_flagged(row: Voyage, now: Moment) -> Bool {
  any flag: Flag { has_flag(row, flag, now) }
}

// No freight goes unnoticed. Unless a voyage is flagged, time alone brings all of it into the
// months.
pub proof fn freight_is_earned_or_flagged(row: Voyage, events: [Event], now: Moment) {
  require terms_of(events) returns _ and row.terms == terms_of(events)
  claim has_flag(row, :freight_unearned, now)
    == (events.all(event => event is not :departure(_) | :arrival(_))
      and events.sum(event => charge_in(event)) != 0)
  claim has_flag(row, :freight_unearned, now)
    or row.earned(row.terms.arrival else row.terms.expected_finish else now).revenue.units
      == events.sum(event => charge_in(event))
}

// No date can spread freight over years unnoticed. A voyage that has departed and has no flag earns
// all of it within 180 days.
pub proof fn freight_is_earned_soon_or_flagged(row: Voyage, events: [Event], now: Moment) {
  require terms_of(events) returns _ and row.terms == terms_of(events)
  claim if row.terms.departure is some(start) and not is_flagged(row, now) {
    row.earned(start + 24h * 180).revenue.units == events.sum(event => charge_in(event))
  }
}

// A fresh row has `fuel_shortfall` just when one of the voyage's burns went beyond the ship's
// purchases, and none of its fuel is free.
pub proof fn shortfall_is_flagged(state: State, code: Text, row: Voyage, now: Moment) {
  require state.voyages.row(code) == row, has_fresh_fuel(state, code)
  claim if fuel.history(state.ships, state.facts, row.ship) returns history {
    has_flag(row, :fuel_shortfall, now) == fuel.any_short(history.burns, code)
      and row.burned.all(part => part.fuel.is_paid_for())
  }
}

// No voyage looks free to run. Once it has arrived, it has a fuel cost or a flag.
pub proof fn fuel_is_charged_or_flagged(state: State, code: Text, row: Voyage, now: Moment) {
  require state.voyages.row(code) == row, has_fresh_fuel(state, code)
  claim if row.terms.arrival is not none { row.actual().fuel.cost > 0 or is_flagged(row, now) }
  claim if fuel.history(state.ships, state.facts, row.ship) returns history {
    has_flag(row, :fuel_missing, now)
      == (row.terms.departure is not none
        and row.terms.arrival is not none
        and fuel.has_none_for(history.burns, code))
  }
}
