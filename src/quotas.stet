// Limits that keep each change to the store well inside its CPU time.
import error

// Each post reads all of a voyage's terms, or all of a ship's purchases and burns. The second is
// over a century of daily reports.
pub const terms_per_voyage = 5_000
pub const fuel_facts_per_ship = 50_000

// One late purchase may correct all of them.
pub const voyages_per_ship = 10_000

// A close enters all of them in one change, and with ten times as many it could never finish.
pub const unsettled_voyages = 10_000

pub fn check(is_within: Bool, take reason: error.Sentence) {
  if not is_within { fail error.conflict(reason, code: "over_quota") }
}
