import ./facts { Departure, Estimate }

fn day(number: Int) -> Moment { Moment.from_seconds(1_800_000_000) + 24h * number }

test "the estimate that was made last counts, in whatever order they are posted" {
  events: List<Event> = [
    :departure(Departure { voyage: "V", at: day(0), expected_finish: day(20) }),
    :estimate(Estimate { voyage: "V", at: day(0), expected_finish: day(19) }),
    :estimate(Estimate { voyage: "V", at: day(5), expected_finish: day(18) }),
  ]

  for count in 1..=3 {
    expect terms_of(events[..count]).expected_finish == day(21 - count)
    expect terms_of(events[..count].reversed()).expected_finish == day(21 - count)
  }
}
