// Works out what a voyage's port and canal expenses come to, for each item and in each month.
import time { YearMonth }
import ./amounts { Money }
import ./facts { Event }
import ./months

// What stands for one item of a voyage. `accrual` is zero just when it has none.
pub data Item { accrual: Money = 0, invoiced: Money = 0, has_final: Bool = false }

pub fn Item.is_awaited(self) -> Bool { @accrual > 0 and not @has_final }

// The part of the estimate that invoices haven't taken over.
pub fn Item.accrued(self) -> Money {
  if @is_awaited() and @accrual > @invoiced { @accrual - @invoiced } else { 0 }
}

// `accrued` is the part of `expenses` that comes from accruals.
pub data MonthExpenses { month: YearMonth, expenses: Money, accrued: Money }

pub data Spending {
  items: Map<Text, Item>,
  months: List<MonthExpenses>,
  has_awaited_item: Bool,
  has_ignored_accrual: Bool,
}

// Here and below, `events` are those that stand for one voyage.
pub fn spending_of(events: [Event]) -> Spending {
  claim are_items_of(result.items, events)

  // Each accrual and each expense counts once, in the month of its own `at`.
  claim are_months_of(result.months, events, events)
  claim result.has_awaited_item == any name: Text { is_awaited(events, name) }
  claim result.has_ignored_accrual == events.any(event => is_ignored(event, events))

  items = by_item(events)
  has_awaited_item = items.any((_, item) => item.is_awaited())
  has_ignored_accrual = any_accrual_ignored(events)
  Spending { months: by_month(events, items), has_awaited_item, has_ignored_accrual, items }
}

// An accrual that's more than this after its item's final expenses is probably for another call.
const longest_usual_call = 72h

fn any_accrual_ignored(events: [Event]) -> Bool {
  claim result == events.any(event => is_ignored(event, events))

  ends = last_finals(events)
  events.any(event => {
    event is :accrual(accrual)
      and ends.get(accrual.item) is some(end)
      and accrual.at - end > longest_usual_call
  })
}

// Returns the `at` of the latest final expense, for each item that has one.
fn last_finals(events: [Event]) -> Map<Text, Moment> {
  claim are_last_finals_of(result, events)

  var ends = Map<Text, Moment>()
  for done, event in events {
    invariant are_last_finals_of(ends, events[..done])

    if event is :expense(expense) and expense.final {
      edit end = ends.get_or_insert(expense.item, expense.at)
      end = max(end, expense.at)
    }
  }

  ends
}

spec fn are_last_finals_of(ends: Map<Text, Moment>, events: [Event]) -> Bool {
  every name: Text {
    match ends.get(name) {
      some(end) => events.any(event => is_final_for(event, name) and event.at() == end)
        and events.all(event => if is_final_for(event, name) and event.at() is some(at) {
          at <= end
        } else {
          true
        })
      none => not events.any(event => is_final_for(event, name))
    }
  }
}

// Whether `event` is an accrual whose item has final expenses, each more than 72 hours before it.
spec fn is_ignored(event: Event, events: [Event]) -> Bool {
  :accrual(accrual) = event else return false
  events.any(other => is_final_for(other, accrual.item)) and every other in events {
    if is_final_for(other, accrual.item) and other.at() is some(at) {
      accrual.at.micros() > at.micros() + 72 * 3_600_000_000
    }
  }
}

fn by_item(events: [Event]) -> Map<Text, Item> {
  claim are_items_of(result, events)

  var items = Map<Text, Item>()
  for done, event in events {
    invariant are_items_of(items, events[..done])

    match event {
      :accrual(accrual) => items.get_or_insert(accrual.item, Item {}).accrual += accrual.amount
      :expense(expense) => {
        edit item = items.get_or_insert(expense.item, Item {})
        item.invoiced += expense.amount
        item.has_final = item.has_final or expense.final
      }
      else => {}
    }
  }

  items
}

// Whether just the items that have events are there, each with the sums of its own.
spec fn are_items_of(items: Map<Text, Item>, events: [Event]) -> Bool {
  every name: Text {
    item = items.get(name) else Item {}
    items.has(name) == events.any(event => is_for(event, name))
      and item.accrual.units == estimated(events, name)
      and item.accrual >= 0
      and (item.accrual > 0) == events.any(event => is_accrual_for(event, name))
      and item.invoiced.units == invoiced(events, name)
      and item.has_final == events.any(event => is_final_for(event, name))
  }
}

// Returns a part for each month that has an amount.
fn by_month(events: [Event], items: Map<Text, Item>) -> List<MonthExpenses> {
  proved require are_items_of(items, events)
  claim are_months_of(result, events, events)

  var parts = List<MonthExpenses>()
  for done, event in events {
    invariant are_months_of(parts, events[..done], events)

    match event {
      :accrual(accrual) => {
        accrued = items[accrual.item].accrued()
        add(edit parts, months.containing(accrual.at), accrued, accrued)
      }
      :expense(expense) => add(edit parts, months.containing(expense.at), expense.amount, 0)
      else => {}
    }
  }

  parts.filter(part => part.expenses != 0 or part.accrued != 0)
}

fn add(edit parts: List<MonthExpenses>, month: YearMonth, expenses: Money, accrued: Money) {
  claim every last: YearMonth {
    expenses_through(parts, last)
        == expenses_through(old parts, last) + (if month <= last { expenses.units } else { 0 })
      and accrued_through(parts, last)
        == accrued_through(old parts, last) + (if month <= last { accrued.units } else { 0 })
  }

  at = parts.find_where(part => part.month == month)
    else return parts.push(MonthExpenses { month, expenses, accrued })
  parts[at].expenses += expenses
  parts[at].accrued += accrued
}

pub spec fn expenses_through(parts: [MonthExpenses], last: YearMonth) -> Int {
  parts.sum(part => if part.month <= last { part.expenses.units } else { 0 })
}

pub spec fn accrued_through(parts: [MonthExpenses], last: YearMonth) -> Int {
  parts.sum(part => if part.month <= last { part.accrued.units } else { 0 })
}

// Whether `parts` has, up to each month, what `counted` count for among all of the `events`.
spec fn are_months_of(parts: [MonthExpenses], counted: [Event], events: [Event]) -> Bool {
  every last: YearMonth {
    expenses_through(parts, last) == counted.sum(event => if is_dated_by(event, last) {
      counts_for(event, events)
    } else {
      0
    })
      and accrued_through(parts, last)
        == counted.sum(event => if event is :accrual(_) and is_dated_by(event, last) {
          counts_for(event, events)
        } else {
          0
        })
  }
}

spec fn is_dated_by(event: Event, last: YearMonth) -> Bool {
  event.at() is some(at) and months.containing(at) <= last
}

// What one of a voyage's `events` adds to its expenses, in cents.
spec fn counts_for(event: Event, events: [Event]) -> Int {
  match event {
    :expense(expense) => expense.amount.units
    :accrual(accrual) => left_accrued(events, accrual.item)
    else => 0
  }
}

spec fn left_accrued(events: [Event], name: Text) -> Int {
  if events.any(event => is_final_for(event, name)) { return 0 }
  max(estimated(events, name) - invoiced(events, name), 0)
}

// No cost counts twice, and the order of the events plays no part. `State.rules` refuses an item's
// second accrual.
pub proof fn item_costs_once(events: [Event], name: Text) {
  require events.count(event => is_accrual_for(event, name)) <= 1
  claim events.sum(event => if is_for(event, name) { counts_for(event, events) } else { 0 })
    == whole_cost(events, name)

  // The item's line in the list says the same.
  claim if spending_of(events).items.get(name) is some(item) {
    item.invoiced.units + item.accrued().units == whole_cost(events, name)
      and item.is_awaited() == is_awaited(events, name)
  }

  // The item's expenses count in full, and each of its accruals for what is left.
  left = left_accrued(events, name)
  prove events.sum(event => if is_for(event, name) { counts_for(event, events) } else { 0 })
    == invoiced(events, name)
      + events.sum(event => if is_accrual_for(event, name) { left } else { 0 })
}

spec fn whole_cost(events: [Event], name: Text) -> Int {
  billed = invoiced(events, name)
  if is_awaited(events, name) { max(billed, estimated(events, name)) } else { billed }
}

spec fn is_awaited(events: [Event], name: Text) -> Bool {
  events.any(event => is_accrual_for(event, name))
    and not events.any(event => is_final_for(event, name))
}

spec fn estimated(events: [Event], name: Text) -> Int {
  events.sum(event => if event is :accrual(it) and it.item == name { it.amount.units } else { 0 })
}

spec fn invoiced(events: [Event], name: Text) -> Int {
  events.sum(event => if event is :expense(it) and it.item == name { it.amount.units } else { 0 })
}

spec fn is_for(event: Event, name: Text) -> Bool { event.item() == some(name) }

spec fn is_accrual_for(event: Event, name: Text) -> Bool {
  event is :accrual(accrual) and accrual.item == name
}

spec fn is_final_for(event: Event, name: Text) -> Bool {
  event is :expense(expense) and expense.item == name and expense.final
}
