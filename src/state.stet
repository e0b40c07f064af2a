// The stored data, and the rules that every change to it has to pass.
import error
import server/saved_state { Tx }
import server/store
import ./access { Role }
import ./amounts { PricePerTonne }
import ./facts { Fact, FactIndexes }
import ./names { Code }
import ./voyage { Voyage }

// `ship` is the ship that the key speaks for, if its role is `:ship`.
pub data Key { role: Role, ship: Code?, hash: Text }
pub data KeyIndexes { hash: store.Index<Text> }

pub KeyIndexes is store.Indexes<Text, Key> {
  fn add_keys(edit self, _holder: Text, key: Key) { @hash.add_unique(key.hash) }
}

// `fallback_price` prices fuel that the ship burns before its first recorded purchase.
pub data Ship { fallback_price: PricePerTonne }

pub data VoyageIndexes { ship: store.Index<Text> }

pub VoyageIndexes is store.Indexes<Text, Voyage> {
  fn add_keys(edit self, _code: Text, voyage: Voyage) { @ship.add(voyage.ship) }
}

pub type State {
  // By the name of each key's holder.
  pub keys: store.Table<Text, Key, store.InMemory, KeyIndexes> = store.Table(),
  pub ships: store.Table<Text, Ship> = store.Table(),
  pub voyages: store.Table<Text, Voyage, store.InMemory, VoyageIndexes> = store.Table(),
  pub facts: store.Table<Text, Fact, store.InMemory, FactIndexes> = store.Table(),
}

pub State is store.Tables

pub const database = saved_state.Database<State>.new()

pub State is saved_state.Stored {
  // A key may be revoked while a request that used it is still running.
  fn check_caller(self, user: saved_state.AppUser, _now: Moment) {
    hash = user.key_hash else return
    if @keys.find(it => it.hash, hash) is none { fail error.new(401, code: "key_revoked") }
  }

  fn rules(before: State, after: State, edit tx: Tx) {
    // A new table won't compile until it's listed here.
    State { keys, ships, voyages, facts } = after

    by_admin = keys.all_changes(before.keys, (_, _, _) => tx.role == access.admin_level)
    tx.guard_rule("only an admin issues or revokes a key", by_admin)

    tx.guard_rule("a ship is never edited or removed", ships.all_old_rows(before.ships, _ => false))

    // A closed month's report groups its voyages by these.
    same_voyage = voyages.all_changes(before.voyages, (_, was, now) => {
      earlier = was else return true
      now is some(later) and later.ship == earlier.ship and later.route == earlier.route
    })

    tx.guard_rule("a voyage keeps its ship and its route", same_voyage)

    tx.guard_rule("a fact is never edited or removed", facts.all_old_rows(before.facts, _ => false))
  }
}
