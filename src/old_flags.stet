// An earlier release didn't keep `Voyage.has_ignored_accrual`, so its rows are read without it.
import server/rules
import ./journal
import ./state { database }

// A change reads all of their accruals and expenses, which has to fit its CPU time.
const voyages_per_change = 10

// Call this before serving. It only writes rows that are out of date, so it's safe at every start,
// and goes on from where a crash stopped it.
pub fn bring_up_to_date() {
  for codes in journal.with_stale_accrual_flag(database.state()).chunks(voyages_per_change) {
    database.change(rules.no_caller(), (state, tx) => {
      tx.allow_when_full()  // so that a full server still starts, to be read
      for code in codes { journal.refresh_accrual_flag(edit state, code) }
    })
  }
}
