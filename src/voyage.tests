import ./facts { Departure, Estimate }

fn day(number: Int) -> Moment { Moment.from_seconds(1_800_000_000) + 24h * number }

test "the estimate that was made last counts, in whatever order they are posted" {
  events: List<Event> = [
    :departure(Departure { voyage: "V", at: day(0), expected_finish: day(20) }),
    :estimate(Estimate { voyage: "V", at: day(0), expected_finish: day(19) }),
    :estimate(Estimate { voyage: "V", at: day(5), expected_finish: day(18) }),
  ]

  for count in 1..=3 {
    expect terms_of(events[..count]).expected_finish == day(21 - count)
    expect terms_of(events[..count].reversed()).expected_finish == day(21 - count)
  }
}

fn revenue_by(terms: Terms, cutoff: Moment) -> Money {
  Voyage { ship: "S", route: "R", terms }.earned(cutoff).revenue
}

test "revenue follows the expected finish until there's an arrival" {
  sailing = Terms { departure: day(0), expected_finish: day(20), freight: 1000 }
  expect revenue_by(sailing, day(5)) == 250
  expect revenue_by(sailing, day(30)) == 1000
  expect revenue_by(Terms { ..sailing, arrival: day(25) }, day(5)) == 200
}

test "with no departure, nothing is earned before the arrival" {
  waiting = Terms { expected_finish: day(20), freight: 1000 }
  expect revenue_by(waiting, day(30)) == 0
  expect revenue_by(Terms { ..waiting, arrival: day(25) }, day(24)) == 0
  expect revenue_by(Terms { ..waiting, arrival: day(25) }, day(25)) == 1000
}

test "fuel counts in the month in which it was burned" {
  (january, february) = (YearMonth { year: 2027, month: 1 }, YearMonth { year: 2027, month: 2 })
  burned: List<MonthFuel> = [
    MonthFuel { month: january, fuel: Fuel { tonnes: 2, cost: 1000 } },
    MonthFuel { month: february, fuel: Fuel { tonnes: 1, cost: 500 } },
  ]

  row = Voyage { ship: "S", route: "R", burned }
  expect row.earned(months.start(january)).is_zero()
  expect row.earned(months.end(january)).fuel == Fuel { tonnes: 2, cost: 1000 }
  expect row.earned(months.end(february)).fuel == Fuel { tonnes: 3, cost: 1500 }
}
