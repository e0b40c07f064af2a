// Limits that keep each change to the store well inside its CPU time.
import error

// Each post reads all of a voyage's terms or expenses, or all of a ship's purchases and burns. No
// two types share a quota, so that a ship can't use up a clerk's room, or learn how much of it is
// taken.
pub const estimates_per_voyage = 5_000
pub const charges_per_voyage = 5_000
pub const accruals_per_voyage = 5_000
pub const expenses_per_voyage = 5_000
pub const burns_per_ship = 50_000  // over a century of daily reports
pub const purchases_per_ship = 50_000

// One late purchase may correct all of them.
pub const voyages_per_ship = 10_000

// A close enters all of them in one change, and with ten times as many it could never finish.
pub const unsettled_voyages = 10_000

pub fn check(is_within: Bool, take reason: error.Sentence) {
  if not is_within { fail error.conflict(reason, code: "over_quota") }
}
