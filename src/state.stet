// The stored data, and the rules that every change to it has to pass.
import time { YearMonth }
import server/saved_state { Tx }
import server/store
import ./access { Role }
import ./amounts { Amount, Figures, PricePerTonne }
import ./books
import ./expenses { Item }
import ./facts { Event, Fact, FactIndexes }
import ./months
import ./names { Code }
import ./refusals
import ./route_changes { PastRoute, counts_under, route_in }
import ./rows
import ./voyage { Voyage }

// `ship` is the ship that the key speaks for, if its role is `:ship`.
pub data Key { role: Role, ship: Code?, hash: Text }
pub data KeyIndexes { hash: store.Index<Text> }

pub KeyIndexes is store.Indexes<Text, Key> {
  fn add_keys(edit self, _holder: Text, key: Key) { @hash.add_unique(key.hash) }
}

pub type KeyTable = store.Table<Text, Key, store.InMemory, KeyIndexes>

// `fallback_price` prices fuel that the ship burns before its first recorded purchase.
pub data Ship { fallback_price: PricePerTonne }
pub type Ships = store.Table<Text, Ship>

pub data VoyageIndexes { ship: store.Index<Text>, unsettled: store.Index<Text> }

pub VoyageIndexes is store.Indexes<Text, Voyage> {
  fn add_keys(edit self, code: Text, voyage: Voyage) {
    @ship.add(voyage.ship)
    if not voyage.is_settled() { @unsettled.add(code) }
  }
}

// Every month before `open_month` is closed.
pub data Books { first_month: YearMonth, open_month: YearMonth }
pub data Closing { by: Text, at: Moment }

// One line of the books. A month's figures are the sums of its entries. A correction has the id of
// the fact that caused it, and the entry that a close makes for a voyage's own month has no
// `cause`.
pub data Entry { voyage: Text, figures: Figures, cause: Text? = none }

pub data EntryIndexes { voyage: store.Index<Text> }

pub EntryIndexes is store.Indexes<(YearMonth, Int), Entry> {
  fn add_keys(edit self, _key: (YearMonth, Int), entry: Entry) { @voyage.add(entry.voyage) }
}

pub type State {
  // By the name of each key's holder.
  pub keys: store.Table<Text, Key, store.InMemory, KeyIndexes> = store.Table(),
  pub ships: store.Table<Text, Ship> = store.Table(),
  pub voyages: store.Table<Text, Voyage, store.InMemory, VoyageIndexes> = store.Table(),
  pub facts: store.Table<Text, Fact, store.InMemory, FactIndexes> = store.Table(),
  pub books: Books? = none,  // none until a controller opens them
  pub closings: store.Table<YearMonth, Closing> = store.Table(),

  // By month, and then in the order that they were entered.
  pub entries: store.Table<(YearMonth, Int), Entry, store.InMemory, EntryIndexes> = store.Table(),

  // By voyage and item. These are worked out from the facts, for each item that has one standing.
  pub items: store.Table<(Text, Text), Item> = store.Table(),

  // By voyage, oldest first, with at most one for each month. They aren't in the voyage's row,
  // since a close would have to copy them.
  pub past_routes: store.Table<Text, List<PastRoute>> = store.Table(),
}

pub State is store.Tables

pub const database = saved_state.Database<State>.new()

pub State is saved_state.Stored {
  // A key may be revoked while a request that used it is still running.
  fn check_caller(self, user: saved_state.AppUser, _now: Moment) {
    hash = user.key_hash else return
    if @keys.find(it => it.hash, hash) is none { fail refusals.key_revoked() }
  }

  fn rules(before: State, after: State, edit tx: Tx) {
    // A new table won't compile until it's listed here.
    State { keys, ships, voyages, facts, books, closings, entries, items: _, past_routes } = after

    by_admin = keys.all_changes(before.keys, (_, _, _) => tx.role == access.admin_level)
    tx.guard_rule("only an admin issues or revokes a key", by_admin)

    by_controller =
      books?.open_month == before.books?.open_month or access.is_controller(before, tx.user_id)
    tx.guard_rule("only a controller opens the books or closes a month", by_controller)

    same_ships = ships.all_old_rows(before.ships, _ => false)
    kept_same_ships = tx.keeps_rule("a ship is never edited or removed", same_ships)
    proved require kept_same_ships

    same_facts = facts.all_changes(before.facts, (_, was, now) => {
      earlier = was else return true
      now is some(later) and Fact { ..later, amended_by: none } == earlier
    })

    kept_same_facts =
      tx.keeps_rule("a fact is kept as it was posted, and is amended at most once", same_facts)
    proved require kept_same_facts

    // The next five keep a closed month's report as it was.
    only_open_month = entries.all_changes(before.entries, ((month, _), was, _) => {
      was is none and before.books?.open_month == month
    })

    kept_only_open_month =
      tx.keeps_rule("entries are only added, and only to the first open month", only_open_month)
    proved require kept_only_open_month

    stays_closed = match (before.books, books) {
      (some(was), some(now)) =>
        now.first_month == was.first_month and now.open_month >= was.open_month
      (was, _) => was is none
    }

    kept_stays_closed = tx.keeps_rule("a closed month is never reopened", stays_closed)
    proved require kept_stays_closed

    same_closings = closings.all_old_rows(before.closings, _ => false)
    kept_same_closings = tx.keeps_rule("a closing is never edited or removed", same_closings)
    proved require kept_same_closings

    kept_closings_in_step = tx.keeps_rule(
      "months close one at a time, each with its own closing",
      closes_one_month(before, after),
    )

    proved require kept_closings_in_step

    same_voyages = voyages.all_changes(before.voyages, (code, was, now) => {
      earlier = was else return true
      now is some(later)
        and later.ship == earlier.ship
        and (later.route == earlier.route or keeps_closed_routes(before, after, code))
    })
      and past_routes.all_changes(before.past_routes, (code, _, _) => {
        keeps_closed_routes(before, after, code)
      })

    kept_same_voyages =
      tx.keeps_rule("a voyage keeps its ship, and its route in each closed month", same_voyages)
    proved require kept_same_voyages

    adds_up = entries_add_up(before, after, :revenue)
      and entries_add_up(before, after, :fuel(:cost))
      and entries_add_up(before, after, :fuel(:tonnes))
      and entries_add_up(before, after, :fuel(:short_cost))
      and entries_add_up(before, after, :fuel(:short_tonnes))
      and entries_add_up(before, after, :expenses)
      and entries_add_up(before, after, :accrued)

    kept_adds_up = tx.keeps_rule("a voyage's entries add up to what it has booked", adds_up)
    proved require kept_adds_up

    same_routes = past_routes.all_changes(before.past_routes, (_, _, _) => false)
      and voyages.all_changes(
        before.voyages,
        (_, was, now) => was is none or now?.route == was?.route,
      )

    kept_by_clerk = tx.keeps_rule(
      "only a clerk changes a route",
      same_routes or access.is_clerk(before, tx.user_id),
    )
    proved require kept_by_clerk

    kept_same_amounts = tx.keeps_rule(
      "changing a route changes no amount",
      same_routes or keeps_amounts(before, after),
    )
    proved require kept_same_amounts

    tx.guard_rule("each voyage is booked up to the last close", is_booked_to_date(before, after))

    has_cause = entries.all_changes(before.entries, (_, _, now) => {
      cause = now?.cause else return books?.open_month != before.books?.open_month
      facts.has(cause) and not before.facts.has(cause)
    })

    tx.guard_rule("an entry comes from a close, or names the fact that was just posted", has_cause)

    own_ship = facts.all_changes(before.facts, (_, was, now) => {
      was is not none or (now is some(fact) and after.ship_of(fact.event) == some(fact.ship))
    })

    kept_own_ship = tx.keeps_rule("a fact is filed under the ship that it's about", own_ship)
    proved require kept_own_ship

    tx.guard_rule(
      "a voyage's freight, invoices and tonnes are those of its standing facts",
      facts_add_up(before, after),
    )

    // A withdrawal is judged by the fact that it takes back, which changes with it.
    own_facts = facts.all_changes(before.facts, (_, _, now) => {
      fact = now else return false
      fact.amends?.is_withdrawal == true or access.speaks_for(before, tx.user_id, fact)
    })

    kept_own_facts = tx.keeps_rule(
      "a ship posts and amends only its own reports, and a clerk only money",
      own_facts,
    )
    proved require kept_own_facts

    kept_amendments = tx.keeps_rule(
      "a fact stops counting just when a new one amends it",
      amendments_match(before, after),
    )
    proved require kept_amendments

    own_slot = facts.all_changes(before.facts, (_, _, now) => {
      fact = now else return true
      not fact.stands() or facts.count_by(it => it.slot, fact.event.slot()) == 1
    })

    tx.guard_rule("a new fact is no duplicate of one that stands", own_slot)

    // Testing this would read every fact, so it's proved and never runs.
    if not tx.skips_proof {
      proved require counts_no_paper_twice(before, after)
    }

    // Testing this would price a ship's fuel twice in each post, so it's proved and never runs.
    if not tx.skips_proof {
      proved require rows.keeps_rows_fresh(before, after)
    }

    // This is all that `report_routes.closed_report_is_fixed` needs. These two come last, since the
    // proofs above get slower if they can use them.
    if not tx.skips_proof {
      proved require keeps_closed_months(before, after)
      proved require if route_changes.are_all_closed(before) { route_changes.are_all_closed(after) }
    }
  }
}

pub spec fn State.is_closed(self, month: YearMonth) -> Bool {
  @books is some(books) and books.first_month <= month < books.open_month
}

// Whether all that a closed month's report reads is as it was.
pub spec fn keeps_closed_months(before: State, after: State) -> Bool {
  same_months = every month: YearMonth {
    if before.is_closed(month) {
      after.is_closed(month) and after.closings.row(month) == before.closings.row(month)
    }
  }

  same_entries = every key: (YearMonth, Int) {
    if before.is_closed(key.0) { after.entries.row(key) == before.entries.row(key) }
  }

  same_voyages = every code: Text {
    if before.voyages.row(code) is some(was) {
      after.voyages.row(code) is some(now) and now.ship == was.ship
    }
  }

  same_routes = every code: Text, month: YearMonth {
    if before.voyages.row(code) is not none and before.is_closed(month) {
      counts_under(after, code, month) == counts_under(before, code, month)
    }
  }

  same_facts = every id: Text {
    if before.facts.row(id) is some(was) {
      after.facts.row(id) is some(now) and Fact { ..now, amended_by: was.amended_by } == was
    }
  }

  same_months and same_entries and same_voyages and same_routes and same_facts
}

// So it holds across any number of changes.
pub proof fn closed_months_stay_kept(first: State, second: State, third: State) {
  require keeps_closed_months(first, second), keeps_closed_months(second, third)
  claim keeps_closed_months(first, third)
}

// Whether each invoice or delivery note that starts to count has no hidden character in its
// reference, and isn't counted already in any case. Facts that were saved before this rule may
// break it. It doesn't call `Event.slot`, so that a mistake there can't change the claim too.
spec fn counts_no_paper_twice(before: State, after: State) -> Bool {
  every id: Text {
    if after.facts.row(id) is some(fact) and fact.stands() and before.facts.row(id) is none {
      has_no_hidden_character(fact.event) and every other: Text {
        if other != id and after.facts.row(other) is some(rival) and rival.stands() {
          not are_one_paper(fact.event, rival.event)
        }
      }
    }
  }
}

spec fn has_no_hidden_character(event: Event) -> Bool {
  match event {
    :freight(charge) => every byte in charge.reference.bytes { 32 <= byte <= 126 }
    :purchase(bought) => every byte in bought.reference.bytes { 32 <= byte <= 126 }
    :expense(invoice) => every byte in invoice.reference.bytes { 32 <= byte <= 126 }
    else => true
  }
}

pub spec fn are_one_paper(a: Event, b: Event) -> Bool {
  match (a, b) {
    (:freight(x), :freight(y)) =>
      x.voyage == y.voyage and x.reference.lower_ascii() == y.reference.lower_ascii()
    (:purchase(x), :purchase(y)) =>
      x.ship == y.ship and x.reference.lower_ascii() == y.reference.lower_ascii()
    (:expense(x), :expense(y)) => x.voyage == y.voyage
      and x.item == y.item
      and x.reference.lower_ascii() == y.reference.lower_ascii()
    else => false
  }
}

// A report says that a month is closed if it has a closing, and reads only its entries if it's
// before the open month. This makes those the same months.
inline fn closes_one_month(before: State, after: State) -> Bool {
  no_closings = after.closings.all_changes(before.closings, (_, _, _) => false)
  now = after.books else return no_closings
  was = before.books else return no_closings and now.open_month == now.first_month
  if now.open_month == was.open_month { return no_closings }

  month = was.open_month
  month.months_until(now.open_month) == 1
    and after.closings.all_changes(before.closings, (closed, _, _) => closed == month)
    and after.closings.get(month) is some(closing)
    and closing.at > months.end(month)
}

inline fn keeps_closed_routes(before: State, after: State, code: Str) -> Bool {
  books = before.books else return true
  books.first_month.through(books.open_month).all(month => {
    month >= books.open_month or route_in(after, code, month) == route_in(before, code, month)
  })
}

// Whether all that a report's amounts and flags come from is as it was.
inline fn keeps_amounts(before: State, after: State) -> Bool {
  after.books == before.books
    and after.entries.all_changes(before.entries, (_, _, _) => false)
    and after.facts.all_changes(before.facts, (_, _, _) => false)
    and after.items.all_changes(before.items, (_, _, _) => false)
    and after.voyages.all_changes(before.voyages, (_, was, now) => {
      was is some(earlier)
        and now is some(later)
        and Voyage { ..later, route: earlier.route } == earlier
    })
}

// With `entries_add_up`, this is what makes a finished voyage's entries equal its actual totals.
fn is_booked_to_date(before: State, after: State) -> Bool {
  books = after.books else return true
  cutoff = months.start(books.open_month)
  edited_are = after.voyages.all_changes(before.voyages, (_, _, now) => {
    now is some(voyage) and voyage.is_booked_to(cutoff)
  })

  if before.books?.open_month == books.open_month { return edited_are }
  unsettled = after.voyages.all_by(it => it.unsettled).values()
  edited_are and unsettled.all(voyage => voyage.is_booked_to(cutoff))
}

fn entries_add_up(before: State, after: State, amount: Amount) -> Bool {
  claim if books.adds_up(before, after, amount) { result }

  after.entries.totals_match(
    before.entries,
    key: entry => entry.voyage,
    amount: entry => units_of(entry.figures, amount),
    totals: after.voyages,
    totals_before: before.voyages,
    total: voyage => units_of(voyage.booked, amount),
  )
}

fn units_of(figures: Figures, amount: Amount) -> Int {
  match amount {
    :revenue => figures.revenue.units
    :fuel(:cost) => figures.fuel.cost.units
    :fuel(:tonnes) => figures.fuel.tonnes.units
    :fuel(:short_cost) => figures.fuel.short_cost.units
    :fuel(:short_tonnes) => figures.fuel.short_tonnes.units
    :expenses => figures.expenses.units
    :accrued => figures.accrued.units
  }
}

fn State.ship_of(self, event: Event) -> Text? {
  if event is :purchase(purchase) { return purchase.ship }
  @voyages.get(try event.voyage())?.ship
}

fn facts_add_up(before: State, after: State) -> Bool {
  same_freight = after.facts.totals_match(
    before.facts,
    key: fact => fact.event.voyage() else "",
    amount: fact => if fact.stands() and fact.event is :freight(charge) {
      charge.amount.units
    } else {
      0
    },
    totals: after.voyages,
    totals_before: before.voyages,
    total: voyage => voyage.terms.freight.units,
  )

  same_invoices = after.facts.totals_match(
    before.facts,
    key: fact => fact.event.voyage() else "",
    amount: fact => if fact.stands() and fact.event is :expense(invoice) {
      invoice.amount.units
    } else {
      0
    },
    totals: after.voyages,
    totals_before: before.voyages,
    total: voyage => voyage.spent.sum(part => part.expenses.units - part.accrued.units),
  )

  same_freight
    and same_invoices
    and after.facts.totals_match(
      before.facts,
      key: fact => fact.event.voyage() else "",
      amount: fact => if fact.stands() and fact.event is :burn(burn) {
        burn.tonnes.units
      } else {
        0
      },
      totals: after.voyages,
      totals_before: before.voyages,
      total: voyage => voyage.actual().fuel.tonnes.units,
    )
}

inline fn amendments_match(before: State, after: State) -> Bool {
  after.facts.all_changes(before.facts, (id, was, now) => {
    fact = now else return false
    if was is not none {
      return fact.amended_by is some(by)
        and not before.facts.has(by)
        and after.facts.get(by)?.amends?.fact == id
    }

    fact.amended_by is none
      and if fact.amends is some(amendment) {
        after.facts.get(amendment.fact)?.amended_by == id
      } else {
        true
      }
  })
}
