// The store's rules that keep the facts, the voyages' rows and the entries in step.
import server/saved_state { Tx }
import ../amounts { Amount, Figures }
import ../books
import ../facts { Event }
import ../months
import ../rows
import ../state { State }
import ../voyage { Voyage }

pub fn check(before: State, after: State, edit tx: Tx) {
  adds_up = entries_add_up(before, after, :revenue)
    and entries_add_up(before, after, :fuel(:cost))
    and entries_add_up(before, after, :fuel(:tonnes))
    and entries_add_up(before, after, :fuel(:short_cost))
    and entries_add_up(before, after, :fuel(:short_tonnes))
    and entries_add_up(before, after, :expenses)
    and entries_add_up(before, after, :accrued)

  kept_adds_up = tx.keeps_rule("a voyage's entries add up to what it has booked", adds_up)
  proved require kept_adds_up

  tx.guard_rule("each voyage is booked up to the last close", is_booked_to_date(before, after))

  has_cause = after.entries.all_changes(before.entries, (_, _, now) => {
    cause = now?.cause else return after.books?.open_month != before.books?.open_month
    after.facts.has(cause) and not before.facts.has(cause)
  })

  tx.guard_rule("an entry comes from a close, or names the fact that was just posted", has_cause)

  tx.guard_rule(
    "a voyage's freight, invoices and tonnes are those of its standing facts",
    facts_add_up(before, after),
  )

  // Testing this would price a ship's fuel twice in each post, so it's proved and never runs.
  if not tx.skips_proof {
    proved require rows.keeps_rows_fresh(before, after)
  }
}

// With `entries_add_up`, this is what makes a finished voyage's entries equal its actual totals.
fn is_booked_to_date(before: State, after: State) -> Bool {
  books = after.books else return true
  cutoff = months.start(books.open_month)
  edited_are = after.voyages.all_changes(before.voyages, (_, _, now) => {
    now is some(voyage) and voyage.is_booked_to(cutoff)
  })

  if before.books?.open_month == books.open_month { return edited_are }
  unsettled = after.voyages.all_by(it => it.unsettled).values()
  edited_are and unsettled.all(voyage => voyage.is_booked_to(cutoff))
}

fn entries_add_up(before: State, after: State, amount: Amount) -> Bool {
  claim if books.adds_up(before, after, amount) { result }

  after.entries.totals_match(
    before.entries,
    key: entry => entry.voyage,
    amount: entry => units_of(entry.figures, amount),
    totals: after.voyages,
    totals_before: before.voyages,
    total: voyage => units_of(voyage.booked, amount),
  )
}

// The claims use `Figures.units`. This is kept apart from it, so that one slip can't change both.
fn units_of(figures: Figures, amount: Amount) -> Int {
  match amount {
    :revenue => figures.revenue.units
    :fuel(:cost) => figures.fuel.cost.units
    :fuel(:tonnes) => figures.fuel.tonnes.units
    :fuel(:short_cost) => figures.fuel.short_cost.units
    :fuel(:short_tonnes) => figures.fuel.short_tonnes.units
    :expenses => figures.expenses.units
    :accrued => figures.accrued.units
  }
}

fn facts_add_up(before: State, after: State) -> Bool {
  same_freight = follows_standing_facts(
    before,
    after,
    amount: event => if event is :freight(charge) { charge.amount.units } else { 0 },
    total: voyage => voyage.terms.freight.units,
  )

  same_invoices = follows_standing_facts(
    before,
    after,
    amount: event => if event is :expense(invoice) { invoice.amount.units } else { 0 },
    total: voyage => voyage.spent.sum(part => part.expenses.units - part.accrued.units),
  )

  same_tonnes = follows_standing_facts(
    before,
    after,
    amount: event => if event is :burn(burn) { burn.tonnes.units } else { 0 },
    total: voyage => voyage.actual().fuel.tonnes.units,
  )

  same_freight and same_invoices and same_tonnes
}

// Whether each voyage's `total` has moved by as much as the `amount`s of its standing facts have.
fn follows_standing_facts(
  before: State,
  after: State,
  amount: fn(Event) -> Int,
  total: fn(Voyage) -> Int,
) -> Bool {
  after.facts.totals_match(
    before.facts,
    key: fact => fact.event.voyage() else "",
    amount: fact => if fact.stands() { amount(fact.event) } else { 0 },
    totals: after.voyages,
    totals_before: before.voyages,
    total: total,
  )
}
