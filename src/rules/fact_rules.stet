// The store's rules that keep a fact from being lost, rewritten or counted twice.
import server/saved_state { Tx }
import ../facts { Event, Fact }
import ../state { State }

pub fn check(before: State, after: State, edit tx: Tx) {
  // A ship's fallback price is part of what its facts cost.
  same_ships = after.ships.all_old_rows(before.ships, _ => false)
  kept_same_ships = tx.keeps_rule("a ship is never edited or removed", same_ships)
  proved require kept_same_ships

  same_facts = after.facts.all_changes(before.facts, (_, was, now) => {
    earlier = was else return true
    now is some(later) and Fact { ..later, amended_by: none } == earlier
  })

  kept_same_facts =
    tx.keeps_rule("a fact is kept as it was posted, and is amended at most once", same_facts)
  proved require kept_same_facts

  own_ship = after.facts.all_changes(before.facts, (_, was, now) => {
    was is not none or (now is some(fact) and ship_of(after, fact.event) == some(fact.ship))
  })

  kept_own_ship = tx.keeps_rule("a fact is filed under the ship that it's about", own_ship)
  proved require kept_own_ship

  kept_amendments = tx.keeps_rule(
    "a fact stops counting just when a new one amends it",
    amendments_match(before, after),
  )
  proved require kept_amendments

  own_slot = after.facts.all_changes(before.facts, (_, _, now) => {
    fact = now else return true
    not fact.stands() or after.facts.count_by(it => it.slot, fact.event.slot()) == 1
  })

  tx.guard_rule("a new fact is no duplicate of one that stands", own_slot)

  // Testing this would read every fact, so it's proved and never runs.
  if not tx.skips_proof {
    proved require counts_no_paper_twice(before, after)
  }
}

// It doesn't call `journal.ship_of`, so that a mistake there breaks the rule.
fn ship_of(state: State, event: Event) -> Text? {
  if event is :purchase(purchase) { return purchase.ship }
  state.voyages.get(try event.voyage())?.ship
}

fn amendments_match(before: State, after: State) -> Bool {
  after.facts.all_changes(before.facts, (id, was, now) => {
    fact = now else return false
    if was is not none {
      return fact.amended_by is some(by)
        and not before.facts.has(by)
        and after.facts.get(by)?.amends?.fact == id
    }

    fact.amended_by is none
      and if fact.amends is some(amendment) {
        after.facts.get(amendment.fact)?.amended_by == id
      } else {
        true
      }
  })
}

// Whether each invoice or delivery note that starts to count has no hidden character in its
// reference, and isn't counted already in any case. Facts that were saved before this rule may
// break it. It doesn't call `Event.slot`, so that a mistake there can't change the claim too.
spec fn counts_no_paper_twice(before: State, after: State) -> Bool {
  every id: Text {
    if after.facts.row(id) is some(fact) and fact.stands() and before.facts.row(id) is none {
      has_no_hidden_character(fact.event) and every other: Text {
        if other != id and after.facts.row(other) is some(rival) and rival.stands() {
          not are_one_paper(fact.event, rival.event)
        }
      }
    }
  }
}

spec fn has_no_hidden_character(event: Event) -> Bool {
  match event {
    :freight(charge) => every byte in charge.reference.bytes { 32 <= byte <= 126 }
    :purchase(bought) => every byte in bought.reference.bytes { 32 <= byte <= 126 }
    :expense(invoice) => every byte in invoice.reference.bytes { 32 <= byte <= 126 }
    else => true
  }
}

pub spec fn are_one_paper(a: Event, b: Event) -> Bool {
  match (a, b) {
    (:freight(x), :freight(y)) =>
      x.voyage == y.voyage and x.reference.lower_ascii() == y.reference.lower_ascii()
    (:purchase(x), :purchase(y)) =>
      x.ship == y.ship and x.reference.lower_ascii() == y.reference.lower_ascii()
    (:expense(x), :expense(y)) => x.voyage == y.voyage
      and x.item == y.item
      and x.reference.lower_ascii() == y.reference.lower_ascii()
    else => false
  }
}
