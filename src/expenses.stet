// Works out what a voyage's port and canal expenses come to in each month.
import time { YearMonth }
import ./amounts { Money }
import ./facts { Event }
import ./months

// `accrued` is the part of `expenses` that comes from accruals.
pub data MonthExpenses { month: YearMonth, expenses: Money, accrued: Money = 0 }

// Returns a part for each month that has an amount. `events` are those that stand for one voyage.
pub fn by_month(events: [Event]) -> List<MonthExpenses> {
  var parts = List<MonthExpenses>()
  for event in events {
    if event is :expense(expense) {
      add(edit parts, MonthExpenses {
        month: months.containing(expense.at),
        expenses: expense.amount,
      })
    }
  }

  parts.filter(part => part.expenses != 0 or part.accrued != 0)
}

fn add(edit parts: List<MonthExpenses>, new: MonthExpenses) {
  at = parts.find_where(part => part.month == new.month) else return parts.push(new)
  parts[at].expenses += new.expenses
  parts[at].accrued += new.accrued
}
