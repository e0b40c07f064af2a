// Spreads a voyage's freight over the time that it takes.
import ./amounts { Money }

// Returns how much of `freight` has been earned by `cutoff`. `finish` is the arrival, or until then
// the expected finish.
pub fn earned(freight: Money, start: Moment, finish: Moment, cutoff: Moment) -> Money {
  claim if cutoff >= finish { result == freight }
  claim if cutoff <= start and cutoff < finish { result == 0 }
  claim if start < cutoff < finish {
    amounts.is_share(
      result,
      freight,
      cutoff.micros() - start.micros(),
      finish.micros() - start.micros(),
    )
  }

  // However wrong the dates are, a voyage never earns more than was charged, or the opposite sign.
  claim 0 <= result <= freight or freight <= result <= 0

  if cutoff >= finish { return freight }
  if cutoff <= start { return 0 }
  amounts.share(freight, cutoff.micros() - start.micros(), finish.micros() - start.micros())
}

// Time alone never takes revenue back.
pub proof fn never_falls(
  freight: Money,
  start: Moment,
  finish: Moment,
  early: Moment,
  late: Moment,
) {
  require freight >= 0, early <= late
  claim earned(freight, start, finish, early) <= earned(freight, start, finish, late)
}

// Nor does it give back any of a net credit.
pub proof fn credit_never_rises(
  freight: Money,
  start: Moment,
  finish: Moment,
  early: Moment,
  late: Moment,
) {
  require freight <= 0, early <= late
  claim earned(freight, start, finish, early) >= earned(freight, start, finish, late)
}

test "freight is earned evenly between the start and the finish" {
  start = Moment.epoch()
  earned_after =
    [-1h, 0h, 1h, 2h, 3h, 4h].map(time => earned(100.00, start, start + 3h, start + time))
  expect earned_after == [0.00, 0.00, 33.33, 66.67, 100.00, 100.00]
}

test "the largest freight can be spread over thousands of years" {
  start = Moment.epoch()
  year = 24h * 365
  expect earned(1_000_000_000_000.00, start, start + year * 8000, start + year * 2)
    == 250_000_000.00
}
