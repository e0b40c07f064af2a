// Works out what a voyage's port and canal expenses come to, for each item and in each month.
import time { YearMonth }
import ./amounts { Money }
import ./facts { Event }
import ./months

// What stands for one item of a voyage. `accrual` is zero just when it has none.
pub data Item { accrual: Money = 0, invoiced: Money = 0, has_final: Bool = false }

pub fn Item.is_awaited(self) -> Bool { @accrual > 0 and not @has_final }

// The part of the estimate that invoices haven't taken over.
pub fn Item.accrued(self) -> Money {
  if @is_awaited() and @accrual > @invoiced { @accrual - @invoiced } else { 0 }
}

// Here and below, `events` are those that stand for one voyage.
pub fn by_item(events: [Event]) -> Map<Text, Item> {
  var items = Map<Text, Item>()
  for event in events {
    match event {
      :accrual(accrual) => items.get_or_insert(accrual.item, Item {}).accrual += accrual.amount
      :expense(expense) => {
        edit item = items.get_or_insert(expense.item, Item {})
        item.invoiced += expense.amount
        item.has_final = item.has_final or expense.final
      }
      else => {}
    }
  }

  items
}

// `accrued` is the part of `expenses` that comes from accruals.
pub data MonthExpenses { month: YearMonth, expenses: Money, accrued: Money }

// Returns a part for each month that has an amount.
pub fn by_month(events: [Event]) -> List<MonthExpenses> {
  items = by_item(events)
  var parts = List<MonthExpenses>()
  for event in events {
    match event {
      :accrual(accrual) => {
        accrued = items[accrual.item].accrued()
        add(edit parts, months.containing(accrual.at), accrued, accrued)
      }
      :expense(expense) => add(edit parts, months.containing(expense.at), expense.amount, 0)
      else => {}
    }
  }

  parts.filter(part => part.expenses != 0 or part.accrued != 0)
}

fn add(edit parts: List<MonthExpenses>, month: YearMonth, expenses: Money, accrued: Money) {
  at = parts.find_where(part => part.month == month)
    else return parts.push(MonthExpenses { month, expenses, accrued })
  parts[at].expenses += expenses
  parts[at].accrued += accrued
}
