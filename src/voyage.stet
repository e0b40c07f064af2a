// What is known about one voyage.
import time { YearMonth }
import ./amounts { Fuel, Money }
import ./facts { Event }
import ./names { Code }

// What a voyage's revenue depends on.
pub data Terms {
  departure: Moment? = none,
  expected_finish: Moment? = none,
  arrival: Moment? = none,
  freight: Money = 0,
}

// Facts arrive in any order, so the estimate that counts is the last one made, and not the last one
// posted. A departure has the first estimate, which loses a tie.
pub fn terms_of(events: [Event]) -> Terms {
  var terms = Terms {}, estimates = List<(Moment, Int, Moment)>()
  for event in events {
    match event {
      :departure(departure) => {
        terms.departure = departure.at
        estimates.push((departure.at, 0, departure.expected_finish))
      }
      :estimate(estimate) => estimates.push((estimate.at, 1, estimate.expected_finish))
      :arrival(arrival) => terms.arrival = arrival.at
      :freight(freight) => terms.freight += freight.amount
      :burn(_) | :purchase(_) => {}
    }
  }

  terms.expected_finish = estimates.max().map(((_, _, finish)) => finish)
  terms
}

pub fn Terms.arrives_too_soon(self) -> Bool {
  @departure is some(departure) and @arrival is some(arrival) and arrival <= departure
}

pub data MonthFuel { month: YearMonth, fuel: Fuel }

// `terms` and `burned` are worked out from the facts, and `burned` is in order of month.
pub data Voyage { ship: Code, route: Code, terms: Terms = Terms {}, burned: List<MonthFuel> = [] }
