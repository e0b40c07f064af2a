import tasks
import ./amounts { Money }
import ./state { Closing }

const january = YearMonth { year: 2027, month: 1 }

// No quota limits the entries, so a report that held them all would in the end be refused for good.
test "a report's memory doesn't grow with the entries that it adds up" {
  set_time_limit(120s)
  (count, now) = (50_000, months.end(january) + 1h)
  var state = State {}
  state.voyages.put("V", Voyage { ship: "S", route: "R" })
  books.open(edit state, january, now)
  for number in 0..count {
    entry = Entry { voyage: "V", figures: Figures { revenue: 0.01 }, cause: "late" }
    state.entries.insert((january, number), entry)
  }

  if each(false, true) {
    books.close(edit state, january, Closing { by: "X", at: now })
  }

  totals = tasks.isolated(limits: tasks.Limits { memory: 1 << 20 }, () => [
    sum(of_month(state, january, now)),
    sum(of_months(state, january, months.next(january), now)),
    sum(by_month(state, "V", now)),
  ])

  expect totals.all(line => line.corrections.revenue == Money.units(count))
}
