// The store's rules for a change of route. month_rules.stet keeps one out of closed months.
import server/saved_state { Tx }
import ../access
import ../state { State }
import ../voyage { Voyage }

pub fn check(before: State, after: State, edit tx: Tx) {
  same_routes = after.past_routes.all_changes(before.past_routes, (_, _, _) => false)
    and after.voyages.all_changes(
      before.voyages,
      (_, was, now) => was is none or now?.route == was?.route,
    )

  kept_by_clerk = tx.keeps_rule(
    "only a clerk changes a route",
    same_routes or access.is_clerk(before, tx.user_id),
  )
  proved require kept_by_clerk

  kept_same_amounts =
    tx.keeps_rule("changing a route changes no amount", same_routes or keeps_amounts(before, after))
  proved require kept_same_amounts
}

// Whether all that a report's amounts and flags come from is as it was.
fn keeps_amounts(before: State, after: State) -> Bool {
  after.books == before.books
    and after.entries.all_changes(before.entries, (_, _, _) => false)
    and after.facts.all_changes(before.facts, (_, _, _) => false)
    and after.items.all_changes(before.items, (_, _, _) => false)
    and after.voyages.all_changes(before.voyages, (_, was, now) => {
      was is some(earlier)
        and now is some(later)
        and Voyage { ..later, route: earlier.route } == earlier
    })
}
