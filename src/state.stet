// The stored data. Every change to it has to pass the rules in rules/, which `State.rules` lists.
import time { YearMonth }
import server/saved_state { Tx }
import server/store
import ./access { Role }
import ./amounts { Figures, PricePerTonne }
import ./expenses { Item }
import ./facts { Fact, FactIndexes }
import ./names { Code }
import ./refusals
import ./route_changes { PastRoute }
import ./rules/caller_rules
import ./rules/fact_rules
import ./rules/month_rules
import ./rules/route_rules
import ./rules/total_rules
import ./voyage { Voyage }

// `ship` is the ship that the key speaks for, if its role is `:ship`.
pub data Key { role: Role, ship: Code?, hash: Text }
pub data KeyIndexes { hash: store.Index<Text> }

pub KeyIndexes is store.Indexes<Text, Key> {
  fn add_keys(edit self, _holder: Text, key: Key) { @hash.add_unique(key.hash) }
}

pub type KeyTable = store.Table<Text, Key, store.InMemory, KeyIndexes>

// `fallback_price` prices fuel that the ship burns before its first recorded purchase.
pub data Ship { fallback_price: PricePerTonne }
pub type Ships = store.Table<Text, Ship>

pub data VoyageIndexes { ship: store.Index<Text>, unsettled: store.Index<Text> }

pub VoyageIndexes is store.Indexes<Text, Voyage> {
  fn add_keys(edit self, code: Text, voyage: Voyage) {
    @ship.add(voyage.ship)
    if not voyage.is_settled() { @unsettled.add(code) }
  }
}

// Every month before `open_month` is closed.
pub data Books { first_month: YearMonth, open_month: YearMonth }
pub data Closing { by: Text, at: Moment }

// One line of the books. A month's figures are the sums of its entries. A correction has the id of
// the fact that caused it, and the entry that a close makes for a voyage's own month has no
// `cause`.
pub data Entry { voyage: Text, figures: Figures, cause: Text? = none }

pub data EntryIndexes { voyage: store.Index<Text> }

pub EntryIndexes is store.Indexes<(YearMonth, Int), Entry> {
  fn add_keys(edit self, _key: (YearMonth, Int), entry: Entry) { @voyage.add(entry.voyage) }
}

pub type State {
  // By the name of each key's holder.
  pub keys: store.Table<Text, Key, store.InMemory, KeyIndexes> = store.Table(),
  pub ships: store.Table<Text, Ship> = store.Table(),
  pub voyages: store.Table<Text, Voyage, store.InMemory, VoyageIndexes> = store.Table(),
  pub facts: store.Table<Text, Fact, store.InMemory, FactIndexes> = store.Table(),
  pub books: Books? = none,  // none until a controller opens them
  pub closings: store.Table<YearMonth, Closing> = store.Table(),

  // By month, and then in the order that they were entered.
  pub entries: store.Table<(YearMonth, Int), Entry, store.InMemory, EntryIndexes> = store.Table(),

  // By voyage and item. These are worked out from the facts, for each item that has one standing.
  pub items: store.Table<(Text, Text), Item> = store.Table(),

  // By voyage, oldest first, with at most one for each month. They aren't in the voyage's row,
  // since a close would have to copy them.
  pub past_routes: store.Table<Text, List<PastRoute>> = store.Table(),
}

pub State is store.Tables

pub const database = saved_state.Database<State>.new()

pub State is saved_state.Stored {
  // A key may be revoked while a request that used it is still running.
  fn check_caller(self, user: saved_state.AppUser, _now: Moment) {
    hash = user.key_hash else return
    if @keys.find(it => it.hash, hash) is none { fail refusals.key_revoked() }
  }

  // The modules in rules/ state a rule in one of three ways:
  // - `tx.guard_rule` refuses a change that breaks the rule. It's for a rule that has no proof,
  //   which README.md calls "checked on every write".
  // - `tx.keeps_rule` does the same, and the `proved require` after it proves that no change breaks
  //   the rule. That line never runs, so the call has to be outside it, under a `kept_` name.
  // - A `proved require` alone is for a rule that's too slow to test. Its `if not tx.skips_proof`
  //   lets state.tests break rules on purpose.
  //
  // A change is refused for the first rule that it breaks, so state.tests relies on their order.
  fn rules(before: State, after: State, edit tx: Tx) {
    // A new table won't compile until it's listed here, as a reminder to give it rules.
    State {
      keys: _,
      ships: _,
      voyages: _,
      facts: _,
      books: _,
      closings: _,
      entries: _,
      items: _,
      past_routes: _,
    } = after

    // Rule 1 of NOTES.md, and rule 5's first open month.
    month_rules.check(before, after, edit tx)

    // Rule 12, and rule 7 for routes.
    route_rules.check(before, after, edit tx)

    // Rule 2, rule 5's causes, and the fresh rows that rules 3, 4, 10 and 11 rest on.
    total_rules.check(before, after, edit tx)

    // Rule 6, and the one accrual for each item that rule 11 rests on.
    fact_rules.check(before, after, edit tx)

    // The rest of rule 7.
    caller_rules.check(before, after, edit tx)

    // This is all that `report_routes.closed_report_is_fixed` needs. These two come last, since the
    // proofs above get slower if they can use them.
    if not tx.skips_proof {
      proved require month_rules.keeps_closed_months(before, after)
      proved require if route_changes.are_all_closed(before) { route_changes.are_all_closed(after) }
    }
  }
}

pub spec fn State.is_closed(self, month: YearMonth) -> Bool {
  @books is some(books) and books.first_month <= month < books.open_month
}
