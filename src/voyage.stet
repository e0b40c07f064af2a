// What is known about one voyage.
import time { YearMonth }
import ./amounts { Figures, Fuel, Measure, Money }
import ./expenses { MonthExpenses }
import ./facts { Event }
import ./months
import ./names { Code }
import ./revenue

// What a voyage's revenue depends on.
pub data Terms {
  departure: Moment? = none,
  expected_finish: Moment? = none,
  arrival: Moment? = none,
  freight: Money = 0,
}

// Facts arrive in any order, so the estimate that counts is the last one made, and not the last one
// posted. A departure has the first estimate, which loses a tie.
pub fn terms_of(events: [Event]) -> Terms {
  claim result.freight.units == events.sum(event => charge_in(event))
  claim is_one_of(result.departure, events, event => departure_in(event))
  claim is_one_of(result.arrival, events, event => arrival_in(event))
  claim (result.expected_finish is none) == events.all(event => guess_in(event) is none)
  claim if result.expected_finish is some(finish) {
    any event in events { is_last_guess(finish, event, events) }
  }

  var terms = Terms {}, estimates = List<(Moment, Int, Moment)>()
  for at, event in events {
    invariant every guess in estimates {
      any done in events[..at] { guess_in(done) == guess }
    }

    invariant every done in events[..at] {
      if guess_in(done) is some(guess) { estimates.has(guess) }
    }

    match event {
      :departure(departure) => {
        terms.departure = departure.at
        estimates.push((departure.at, 0, departure.expected_finish))
      }
      :estimate(estimate) => estimates.push((estimate.at, 1, estimate.expected_finish))
      :arrival(arrival) => terms.arrival = arrival.at
      :freight(freight) => terms.freight += freight.amount
      :burn(_) | :purchase(_) | :accrual(_) | :expense(_) => {}
    }
  }

  terms.expected_finish = estimates.max().map(((_, _, finish)) => finish)
  terms
}

pub spec fn charge_in(event: Event) -> Int {
  if event is :freight(freight) { freight.amount.units } else { 0 }
}

spec fn departure_in(event: Event) -> Moment? {
  if event is :departure(departure) { departure.at } else { none }
}

spec fn arrival_in(event: Event) -> Moment? {
  if event is :arrival(arrival) { arrival.at } else { none }
}

// Whether `time` is from one of the events, or is none because none of them has one.
spec fn is_one_of(time: Moment?, events: [Event], time_in: fn(Event) -> Moment?) -> Bool {
  if time is none { return events.all(event => time_in(event) is none) }
  events.any(event => time_in(event) == time)
}

// When a finish was expected, its rank among those of that instant, and the finish.
spec fn guess_in(event: Event) -> (Moment, Int, Moment)? {
  match event {
    :departure(departure) => (departure.at, 0, departure.expected_finish)
    :estimate(estimate) => (estimate.at, 1, estimate.expected_finish)
    else => none
  }
}

spec fn is_last_guess(finish: Moment, event: Event, events: [Event]) -> Bool {
  guess = guess_in(event) else return false
  guess.2 == finish and every other in events {
    if guess_in(other) is some(rival) { rival <= guess }
  }
}

pub fn Terms.arrives_too_soon(self) -> Bool {
  @departure is some(departure) and @arrival is some(arrival) and arrival <= departure
}

pub fn Terms.finish(self) -> Moment? { @arrival else @expected_finish }

// A voyage whose departure hasn't been posted earns nothing until it arrives, and then all at once.
fn Terms.revenue_by(self, cutoff: Moment) -> Money {
  finish = @finish() else return 0
  start = @departure else @arrival else return 0
  revenue.earned(@freight, start, finish, cutoff)
}

pub data MonthFuel { month: YearMonth, fuel: Fuel }

// The fields from `terms` to `has_ignored_accrual` are worked out from the facts, and `burned` is
// in order of month. `booked` is the sum of the voyage's entries in the books.
pub data Voyage {
  ship: Code,
  route: Code,
  terms: Terms = Terms {},
  burned: List<MonthFuel> = [],
  spent: List<MonthExpenses> = [],
  has_awaited_item: Bool = false,
  has_ignored_accrual: Bool = false,
  booked: Figures = Figures {},

  // Whether some of `spent` is in an open month. `booked` can't tell, since an invoice in one month
  // and a credit in another may cancel out.
  has_unbooked_expenses: Bool = false,
}

// The voyage's totals, by all that has been posted.
pub fn Voyage.actual(self) -> Figures {
  claim result.revenue == @terms.freight
  claim result.expenses.units == @spent.sum(part => part.expenses.units)
  claim result.accrued.units == @spent.sum(part => part.accrued.units)
  claim every measure: Measure {
    result.fuel.units(measure) == @burned.sum(part => part.fuel.units(measure))
  }

  Figures {
    revenue: @terms.freight,
    fuel: total(@burned),
    expenses: @spent.sum(part => part.expenses),
    accrued: @spent.sum(part => part.accrued),
  }
}

// What the voyage has earned by `cutoff`, and what it burned and spent up to the end of that month.
// A month's amount is the difference between two of these.
pub fn Voyage.earned(self, cutoff: Moment) -> Figures {
  claim if @is_over_by(cutoff) { result == @actual() }
  claim result.expenses.units == expenses.expenses_through(@spent, months.containing(cutoff))
  claim result.accrued.units == expenses.accrued_through(@spent, months.containing(cutoff))
  claim every measure: Measure {
    result.fuel.units(measure) == @burned.sum(part => if part.month <= months.containing(cutoff) {
      part.fuel.units(measure)
    } else {
      0
    })
  }

  // The share is of the time from the departure to the arrival, or until then to the expected
  // finish.
  claim if @terms.departure is some(start)
      and (@terms.arrival else @terms.expected_finish) is some(finish) {
    result.revenue == revenue.earned(@terms.freight, start, finish, cutoff)
  }

  last_month = months.containing(cutoff)
  spent = @spent.filter(part => part.month <= last_month)
  Figures {
    revenue: @terms.revenue_by(cutoff),
    fuel: total(@burned.filter(part => part.month <= last_month)),
    expenses: spent.sum(part => part.expenses),
    accrued: spent.sum(part => part.accrued),
  }
}

fn Voyage.spends_after(self, cutoff: Moment) -> Bool {
  @spent.any(part => part.month > months.containing(cutoff))
}

// Brings what's booked up to `cutoff`, and returns the amount to enter in the books for that.
pub fn Voyage.book(edit self, cutoff: Moment) -> Figures {
  claim @booked == (old @booked).plus(result)
  claim @booked == @earned(cutoff) and @has_unbooked_expenses == @spends_after(cutoff)
  claim self
    == Voyage { ..old self, booked: @booked, has_unbooked_expenses: @has_unbooked_expenses }

  // Whatever was booked before, a finished voyage ends at its actual totals.
  claim if @is_over_by(cutoff) { @booked == @actual() }

  earned = @earned(cutoff)
  change = earned.minus(@booked)
  @booked = earned
  @has_unbooked_expenses = @spends_after(cutoff)
  change
}

pub fn Voyage.is_booked_to(self, cutoff: Moment) -> Bool {
  @booked == @earned(cutoff) and @has_unbooked_expenses == @spends_after(cutoff)
}

// A settled voyage has nothing to add to a later month, unless another fact is posted.
pub fn Voyage.is_settled(self) -> Bool { @booked == @actual() and not @has_unbooked_expenses }

// So a close and the open months' reports lose nothing by skipping one. `State.rules` keeps each
// voyage booked up to the last close, and `fuel` proves that all it burned is paid for.
pub proof fn settled_adds_nothing(row: Voyage, last_close: Moment, later: Moment) {
  require row.is_settled(), row.is_booked_to(last_close), last_close <= later
  require every part in row.burned { part.fuel.is_paid_for() }
  claim row.earned(later) == row.booked

  months.are_in_order(last_close, later)
  prove every part in row.burned { part.month <= months.containing(last_close) }
  if (row.terms.departure else row.terms.arrival) is some(start)
      and (row.terms.arrival else row.terms.expected_finish) is some(finish) {
    if row.terms.freight >= 0 {
      revenue.never_falls(row.terms.freight, start, finish, last_close, later)
    } else {
      revenue.credit_never_rises(row.terms.freight, start, finish, last_close, later)
    }
  }
}

// Fuel may still be burned in port after the arrival, and services given.
pub fn Voyage.is_over_by(self, cutoff: Moment) -> Bool {
  @terms.arrival is some(arrival)
    and arrival <= cutoff
    and @burned.all(part => part.month <= months.containing(cutoff))
    and not @spends_after(cutoff)
}

pub type Status = not_departed | in_progress | finished

pub fn Voyage.status(self, now: Moment) -> Status {
  if @is_over_by(now) { return :finished }
  if @terms.departure is none and @terms.arrival is none { :not_departed } else { :in_progress }
}

fn total(burned: [MonthFuel]) -> Fuel {
  Fuel {
    tonnes: burned.sum(part => part.fuel.tonnes),
    cost: burned.sum(part => part.fuel.cost),
    short_tonnes: burned.sum(part => part.fuel.short_tonnes),
    short_cost: burned.sum(part => part.fuel.short_cost),
  }
}
