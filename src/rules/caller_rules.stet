// The store's rules about who may change what. route_rules.stet has the one for routes.
import server/saved_state { Tx }
import ../access
import ../state { State }

pub fn check(before: State, after: State, edit tx: Tx) {
  by_admin = after.keys.all_changes(before.keys, (_, _, _) => tx.role == access.admin_level)
  tx.guard_rule("only an admin issues or revokes a key", by_admin)

  by_controller =
    after.books?.open_month == before.books?.open_month or access.is_controller(before, tx.user_id)
  tx.guard_rule("only a controller opens the books or closes a month", by_controller)

  // A withdrawal is judged by the fact that it takes back, which changes with it.
  own_facts = after.facts.all_changes(before.facts, (_, _, now) => {
    fact = now else return false
    fact.amends?.is_withdrawal == true or access.speaks_for(before, tx.user_id, fact)
  })

  kept_own_facts =
    tx.keeps_rule("a ship posts and amends only its own reports, and a clerk only money", own_facts)
  proved require kept_own_facts
}
