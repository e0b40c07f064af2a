// An earlier release didn't keep `Voyage.has_ignored_accrual`, so its rows are read without it.
import server/rules
import ./rows { has_fresh_accrual_flag, standing_spending }
import ./state { database, State }
import ./voyage { Voyage }

// A change reads all of their accruals and expenses, which has to fit its CPU time.
const voyages_per_change = 10

// Call this before serving. It only writes rows that are out of date, so it's safe at every start,
// and goes on from where a crash stopped it.
pub fn bring_up_to_date() {
  for codes in with_stale_accrual_flag(database.state()).chunks(voyages_per_change) {
    database.change(rules.no_caller(), (state, tx) => {
      tx.allow_when_full()  // so that a full server still starts, to be read
      for code in codes { refresh_accrual_flag(edit state, code) }
    })
  }
}

// Returns the voyages whose `has_ignored_accrual` isn't what their facts give.
fn with_stale_accrual_flag(state: State) -> List<Text> {
  state.voyages.all().keys().filter(code => {
    state.voyages.read(code, row => row.has_ignored_accrual)
      != standing_spending(state.facts, code).has_ignored_accrual
  })
}

fn refresh_accrual_flag(edit state: State, code: Str) {
  // Nothing else changes, and so no amount does.
  claim identical(state, State { ..old state, voyages: state.voyages })
  claim every other: Text {
    apart_from_accrual_flag(state, other) == apart_from_accrual_flag(old state, other)
  }

  claim has_fresh_accrual_flag(state, code)

  has_ignored_accrual = standing_spending(state.facts, code).has_ignored_accrual
  row = state.voyages.get(code) else panic("the voyage is registered")
  state.voyages.put(code, Voyage { ..row, has_ignored_accrual })
}

spec fn apart_from_accrual_flag(state: State, code: Text) -> Voyage? {
  Voyage { ..try state.voyages.row(code), has_ignored_accrual: false }
}
