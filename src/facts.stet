// What ships and clerks post.
import json { Json }
import server/store
import ./amounts { Money, Tonnes }
import ./names { Code }

pub type Event =
  | departure(Departure)
  | estimate(Estimate)
  | arrival(Arrival)
  | freight(Freight)
  | burn(Burn)
  | purchase(Purchase)
  | accrual(Accrual)
  | expense(Expense)

pub Event is Json { tag = :member("type") }

// From the start of 2000 to the end of 9999, in UTC.
pub type Instant = Moment
  where 946_684_800 <= it.seconds() < 253_402_300_800, "must be in the years 2000 to 9999"

// The number of an invoice or a delivery note, as it was typed. A new one also has to be printable
// ASCII, but that can't be part of this type, since saved ones may not be.
pub type Reference = Text
  where 1 <= it.size <= 80 and it == it.trim(), "must be 1 to 80 bytes, with no space at either end"

// The amount of a freight charge or an expense. A negative one is a credit note.
pub type InvoiceAmount = Money where -1_000_000_000 <= it <= 1_000_000_000

pub type AccrualAmount = Money where 0.01 <= it <= 1_000_000_000

// The largest ships carry about 16,000 tonnes.
pub type Quantity = Tonnes where 0.001 <= it <= 50_000

pub data Departure { voyage: Code, at: Instant, expected_finish: Instant }
  where at < expected_finish, "needs an expected_finish that is after `at`"

// `at` is when the ship made the estimate.
pub data Estimate { voyage: Code, at: Instant, expected_finish: Instant }
  where at < expected_finish, "needs an expected_finish that is after `at`"

pub data Arrival { voyage: Code, at: Instant }
pub data Freight { voyage: Code, reference: Reference, amount: InvoiceAmount }

// The fuel that was burned since the last report, up to `at`.
pub data Burn { voyage: Code, at: Instant, tonnes: Quantity }

// `at` is when the fuel came aboard, and `cost` is for all of it.
pub data Purchase { ship: Code, reference: Reference, at: Instant, tonnes: Quantity, cost: Money }
  where tonnes.units <= cost.units <= tonnes.units * 10_000, "must cost 10 to 100,000 a tonne"

// An invoice or a credit for `item`, which is one call or service within the voyage. `at` is when
// the service was given, and `final` says that no more invoices are expected for the item.
pub data Expense {
  voyage: Code,
  item: Code,
  reference: Reference,
  at: Instant,
  amount: InvoiceAmount,
  final: Bool,
}

// The estimate for an item, which stands in for its invoices until they have come.
pub data Accrual { voyage: Code, item: Code, at: Instant, amount: AccrualAmount }

// A new fact needs a slot in which no other stands, so one that's sent again isn't counted twice.
pub type Slot = (Text, Text, Text)

pub fn Event.slot(self) -> Slot {
  match self {
    :departure(departure) => ("departure", departure.voyage, "")
    :estimate(estimate) => ("estimate", estimate.voyage, "{estimate.at.micros()}")
    :arrival(arrival) => ("arrival", arrival.voyage, "")
    :freight(freight) => ("freight", freight.voyage, freight.reference.lower_ascii())
    :burn(burn) => ("burn", burn.voyage, "{burn.at.micros()}")
    :purchase(purchase) => ("purchase", purchase.ship, purchase.reference.lower_ascii())
    :accrual(accrual) => ("accrual", accrual.voyage, accrual.item)

    // An item has no space, so it can't run into the reference.
    :expense(expense) =>
      ("expense", expense.voyage, "{expense.item} {expense.reference.lower_ascii()}")
  }
}

// A purchase is for a ship, and not for a voyage.
pub fn Event.voyage(self) -> Code? {
  match self {
    :departure(departure) => departure.voyage
    :estimate(estimate) => estimate.voyage
    :arrival(arrival) => arrival.voyage
    :freight(freight) => freight.voyage
    :burn(burn) => burn.voyage
    :accrual(accrual) => accrual.voyage
    :expense(expense) => expense.voyage
    :purchase(_) => none
  }
}

pub fn Event.reference(self) -> Reference? {
  match self {
    :freight(freight) => freight.reference
    :purchase(purchase) => purchase.reference
    :expense(expense) => expense.reference
    :departure(_) | :estimate(_) | :arrival(_) | :burn(_) | :accrual(_) => none
  }
}

pub fn Event.item(self) -> Code? {
  match self {
    :accrual(accrual) => accrual.item
    :expense(expense) => expense.item
    :departure(_) | :estimate(_) | :arrival(_) | :freight(_) | :burn(_) | :purchase(_) => none
  }
}

// When it happened. Freight has no time of its own, since it's spread over the voyage.
pub fn Event.at(self) -> Moment? {
  match self {
    :departure(departure) => departure.at
    :estimate(estimate) => estimate.at
    :arrival(arrival) => arrival.at
    :freight(_) => none
    :burn(burn) => burn.at
    :purchase(purchase) => purchase.at
    :accrual(accrual) => accrual.at
    :expense(expense) => expense.at
  }
}

pub type Reason = Text where it.size <= 500 and not it.is_blank(), "must be 1 to 500 bytes"

pub data Amendment { fact: Text, reason: Reason, is_withdrawal: Bool }

// A mistake is mended by a new fact that `amends` the old one, which is kept and gets `amended_by`.
// A withdrawal's `event` is the one that it takes back.
pub data Fact {
  ship: Code,
  event: Event,
  posted_by: Text,
  posted_at: Moment,
  amends: Amendment? = none,
  amended_by: Text? = none,
}

// Only the facts that stand count toward the figures.
pub fn Fact.stands(self) -> Bool { @amended_by is none and @amends?.is_withdrawal != true }

pub data FactIndexes {
  ship: store.Index<Text>,
  voyage: store.Index<Text>,

  // The rest have only the facts that stand.
  slot: store.Index<Slot>,      // not unique, since old books may have both INV-1 and inv-1
  terms: store.Index<Text>,     // the facts that a voyage's Terms are made from
  expenses: store.Index<Text>,  // a voyage's accruals and expenses

  // Each ship's purchases and burns, in the order that they're priced. Purchases go first in a tie,
  // and nothing depends on the order of posting.
  fuel: store.Index<(Text, Moment, Int, Text)>,
}

pub FactIndexes is store.Indexes<Text, Fact> {
  fn add_keys(edit self, _id: Text, fact: Fact) {
    @ship.add(fact.ship)
    if fact.event.voyage() is some(voyage) { @voyage.add(voyage) }
    if not fact.stands() { return }
    @slot.add(fact.event.slot())
    match fact.event {
      :departure(departure) => @terms.add(departure.voyage)
      :estimate(estimate) => @terms.add(estimate.voyage)
      :arrival(arrival) => @terms.add(arrival.voyage)
      :freight(freight) => @terms.add(freight.voyage)
      :purchase(purchase) => @fuel.add((fact.ship, purchase.at, 0, purchase.reference))
      :burn(burn) => @fuel.add((fact.ship, burn.at, 1, burn.voyage))
      :accrual(accrual) => @expenses.add(accrual.voyage)
      :expense(expense) => @expenses.add(expense.voyage)
    }
  }
}

pub type Facts = store.Table<Text, Fact, store.InMemory, FactIndexes>

// Returns the events that a voyage's Terms are made from.
pub fn term_events(facts: Facts, voyage: Str) -> List<Event> {
  claim every id: Text {
    if facts.row(id) is some(fact) and sets_terms(fact, voyage) { result.has(fact.event) }
  }

  claim every event in result {
    any id: Text {
      facts.row(id) is some(fact) and sets_terms(fact, voyage) and fact.event == event
    }
  }

  facts.all_with_key(it => it.terms, voyage).values().map(fact => fact.event)
}

spec fn sets_terms(fact: Fact, voyage: Str) -> Bool {
  fact.stands()
    and fact.event.voyage() == some(voyage)
    and fact.event is :departure(_) | :estimate(_) | :arrival(_) | :freight(_)
}

// Returns a voyage's standing accruals and expenses.
pub fn expense_events(facts: Facts, voyage: Str) -> List<Event> {
  claim every id: Text {
    if facts.row(id) is some(fact) and sets_expenses(fact, voyage) { result.has(fact.event) }
  }

  claim every event in result {
    any id: Text {
      facts.row(id) is some(fact) and sets_expenses(fact, voyage) and fact.event == event
    }
  }

  facts.all_with_key(it => it.expenses, voyage).values().map(fact => fact.event)
}

spec fn sets_expenses(fact: Fact, voyage: Str) -> Bool {
  fact.stands() and fact.event.voyage() == some(voyage) and fact.event is :accrual(_) | :expense(_)
}

// Returns a ship's standing purchases and burns with their ids, in the order that they're priced.
pub fn fuel_facts(facts: Facts, ship: Str) -> List<(Text, Fact)> {
  claim every (id, fact) in result { facts.row(id) == fact and moves_fuel(fact, ship) }
  claim every id: Text {
    if facts.row(id) is some(fact) and moves_fuel(fact, ship) {
      any row in result { row.0 == id }
    }
  }

  claim is_in_time_order(result)

  facts.all_by(it => it.fuel).under(ship).to_list()
}

spec fn moves_fuel(fact: Fact, ship: Str) -> Bool {
  fact.stands() and fact.ship == ship and fact.event is :burn(_) | :purchase(_)
}

// Whether the times never go back, and a purchase comes before a burn at the same instant.
pub spec fn is_in_time_order(rows: [(Text, Fact)]) -> Bool {
  every later in 0..rows.size {
    every earlier in 0..later { turn(rows[earlier].1.event) <= turn(rows[later].1.event) }
  }
}

spec fn turn(event: Event) -> (Moment, Int) {
  match event {
    :purchase(purchase) => (purchase.at, 0)
    :burn(burn) => (burn.at, 1)
    else => (Moment.epoch(), 0)
  }
}
