# Reviews

## 2027-01-08, at fce8d9c
**No bug found.** Everything here was tried on the built server.

### What was tried
- About 2,600 random histories against a new model of NOTES.md's rules, with all eight types of fact,
  amendments, closes, route changes and kills. They had ties, times within a microsecond of a month's
  end, and the least and largest amounts. Every month, route, period and correction agreed, and no closed
  month changed.
- Odd numbers, times, months, queries and cursors, strangers, wrong roles, and reused idempotency keys.
- 4,000 charges, each sent twice, by 12 callers, across 8 closes and 8 kills. Each counted once. Of 24
  racing replacements of one fact, one was accepted.
- A second server on the same data, and a damaged or missing data file, which all stop it from starting.
  Data that's reached through a link opens.
- 10,000 voyages with expenses in 36 months each, where a close took 0.2 s. One ship with about 35,000
  burns and as many purchases over 324 closes, where a late purchase took 0.13 s. That run was stopped
  short of the quota of 50,000, since each post prices the ship's whole history, and it had taken 25 minutes.

### Gaps for the owner to decide
Each is deliberate or open in the spec, but could hurt a user. The worst are first. Dates are in 2026.

1. **A route that's mended after a close leaves both routes wrong for good.** A voyage on `SUEZ` earns
   200,000 in January, which closes. Change it to `CAPE`, and `GET /routes` still has all of it under `SUEZ`.
   Then withdraw the charge: January to February shows 200,000 for `SUEZ` and -200,000 for `CAPE`, though
   the voyage earned nothing. This bears on the open question in NOTES.md.
2. **One ship's key can stop everyone's posts.** With `STET_MEMORY=256M` and 1,000 voyages, posting and
   withdrawing one old burn gave 507 after 27 s, to the clerk too. Reading, closing and revoking still worked,
   as README.md says. A ship can also fill the fleet's quota, with one burn on each of its voyages if it
   has nearly 10,000. A clerk's charge on another ship's voyage then gets 409. That ship's burns get 201
   on a voyage with freight and 409 on one without, which tells it which is which.
3. **A mistyped expected finish hides revenue, with no flag.** A voyage departs on 2 January with freight
   of 200,000, and expects to finish on 12 January 2062. January earns 455.96. It's corrected only when
   an arrival or a new estimate comes, and an arrival that never comes isn't `overdue` for 36 years.
4. **An invoice can still count twice, with no flag.**
   - Post `INV-1` for 1,000, replace it with `INV-7`, and send the first request again without an
     idempotency key. It's accepted, and the voyage has 2,000.
   - Post the expense `INV-9` for 800 under the item `SIN`, and again under `SGP`. The voyage has 1,600.
   - In old books, `INV-1` is accepted beside a standing `INV-1` that ends in U+200B.
5. **A data file that's cut short after a crash opens without its later writes.** Post 100 charges of
   1,000, close January, kill the server, and cut state.1 in half, as a broken copy might. The server
   starts with January open again, at 41,000, and logs only that it removed 68 bytes. After a clean stop
   it refuses such a file. That's how the library starts, but README.md says nothing about backups.
6. **A line can have an estimated fuel cost and no flag.** Buy 10 tonnes for 5,000, burn 30, close January,
   and replace the purchase's cost with 6,000. February's line has `short_cost` 2,000.00, `short_tonnes` 0
   and `has_shortfall` false. The voyage itself keeps `fuel_shortfall`.
7. **NOTES.md's way to mend a voyage's ship works only for a clerk's facts.** It says to move the facts by
   replacing them. Replacing ship A's burn with one on ship B's voyage gets 403 for A, a clerk, a controller
   and an admin, and 404 for B, as rule 7 demands. A has to withdraw each report, and B to post it again.
8. **Missing reports aren't always flagged.** A voyage that sails and arrives with no burn is `finished`,
   with no fuel cost and no flag. One with only a burn, or only an accrual, has no flag either.
