// Accounting months, which run by Singapore time.
import time { YearMonth }

// Singapore has kept this offset all year since 1982.
const utc_offset = 8h

// Returns the midnight at which `month` begins, and the month before it ends.
pub fn start(month: YearMonth) -> Moment {
  claim result.micros() == (time.epoch_day(month.first_day()) * 24 - 8) * 3_600_000_000

  month.first_day().start_of_day() - utc_offset
}

pub fn end(month: YearMonth) -> Moment { month.last_day().start_of_day() + 24h - utc_offset }

// A month includes the midnight that ends it, since fuel reported then was burned before it.
pub fn containing(at: Moment) -> YearMonth {
  claim if 0 <= at.seconds() < 253_402_000_000 { start(result) < at <= end(result) }

  time.date(at + utc_offset - 1us).year_month()
}

pub fn next(month: YearMonth) -> YearMonth {
  claim month.months_until(result) == 1 and start(result) == end(month)

  month.plus_months(1) else panic("the books don't reach the year 9999")
}

pub fn previous(month: YearMonth) -> YearMonth {
  month.plus_months(-1) else panic("the books don't reach the year 0")
}

// A later time is never in an earlier month.
pub proof fn are_in_order(early: Moment, late: Moment) {
  require early <= late
  claim containing(early) <= containing(late)
}

test "a month ends at midnight in Singapore" {
  february = YearMonth { year: 2028, month: 2 }
  expect time.parse("2028-01-31T16:00:00Z") == start(february)
  expect time.parse("2028-02-29T16:00:00Z") == end(february)
}

test "months meet with no gap, and each has its last midnight" {
  month = YearMonth { year: each(2027, 2028), month: each(1..=12) }
  expect end(month) == start(next(month)) and previous(next(month)) == month
  expect containing(end(month)) == month and containing(end(month) + 1us) == next(month)
}
