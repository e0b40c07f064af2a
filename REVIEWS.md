# Reviews

## 2027-01-08, at fce8d9c
**No bug found.** Everything here was tried on the built server.

### What was tried
- About 2,600 random histories against a new model of NOTES.md's rules, with all eight types of fact,
  amendments, closes, route changes and kills. They had ties, times within a microsecond of a month's
  end, and the least and largest amounts. Every month, route, period and correction agreed, and no closed
  month changed.
- Odd numbers, times, months, queries and cursors, strangers, wrong roles, and reused idempotency keys.
- 4,000 charges, each sent twice, by 12 callers, across 8 closes and 8 kills. Each counted once. Of 24
  racing replacements of one fact, one was accepted.
- A second server on the same data, and a damaged or missing data file, which all stop it from starting.
  Data that's reached through a link opens.
- 10,000 voyages with expenses in 36 months each, where a close took 0.2 s. One ship with about 35,000
  burns and as many purchases over 324 closes, where a late purchase took 0.13 s. That run was stopped
  short of the quota of 50,000, since each post prices the ship's whole history, and it had taken 25 minutes.

### Gaps for the owner to decide
Each is deliberate or open in the spec, but could hurt a user. The worst are first. Dates are in 2026.

1. **A route that's mended after a close leaves both routes wrong for good.** A voyage on `SUEZ` earns
   200,000 in January, which closes. Change it to `CAPE`, and `GET /routes` still has all of it under `SUEZ`.
   Then withdraw the charge: January to February shows 200,000 for `SUEZ` and -200,000 for `CAPE`, though
   the voyage earned nothing. This bears on the open question in NOTES.md.
2. **One ship's key can stop everyone's posts.** With `STET_MEMORY=256M` and 1,000 voyages, posting and
   withdrawing one old burn gave 507 after 27 s, to the clerk too. Reading, closing and revoking still worked,
   as README.md says. A ship can also fill the fleet's quota, with one burn on each of its voyages if it
   has nearly 10,000. A clerk's charge on another ship's voyage then gets 409. That ship's burns get 201
   on a voyage with freight and 409 on one without, which tells it which is which.
3. **A mistyped expected finish hides revenue, with no flag.** A voyage departs on 2 January with freight
   of 200,000, and expects to finish on 12 January 2062. January earns 455.96. It's corrected only when
   an arrival or a new estimate comes, and an arrival that never comes isn't `overdue` for 36 years.
4. **An invoice can still count twice, with no flag.**
   - Post `INV-1` for 1,000, replace it with `INV-7`, and send the first request again without an
     idempotency key. It's accepted, and the voyage has 2,000.
   - Post the expense `INV-9` for 800 under the item `SIN`, and again under `SGP`. The voyage has 1,600.
   - In old books, `INV-1` is accepted beside a standing `INV-1` that ends in U+200B.
5. **A data file that's cut short after a crash opens without its later writes.** Post 100 charges of
   1,000, close January, kill the server, and cut state.1 in half, as a broken copy might. The server
   starts with January open again, at 41,000, and logs only that it removed 68 bytes. After a clean stop
   it refuses such a file. That's how the library starts, but README.md says nothing about backups.
6. **A line can have an estimated fuel cost and no flag.** Buy 10 tonnes for 5,000, burn 30, close January,
   and replace the purchase's cost with 6,000. February's line has `short_cost` 2,000.00, `short_tonnes` 0
   and `has_shortfall` false. The voyage itself keeps `fuel_shortfall`.
7. **NOTES.md's way to mend a voyage's ship works only for a clerk's facts.** It says to move the facts by
   replacing them. Replacing ship A's burn with one on ship B's voyage gets 403 for A, a clerk, a controller
   and an admin, and 404 for B, as rule 7 demands. A has to withdraw each report, and B to post it again.
8. **Missing reports aren't always flagged.** A voyage that sails and arrives with no burn is `finished`,
   with no fuel cost and no flag. One with only a burn, or only an accrual, has no flag either.

## 2027-01-08, at baa5a0d
**No bug found.** This review looked where the one above didn't. The clock was moved in a simulated test,
and the rest was tried on the built server.

### What was tried
- **Upgrades.** 100 random books went through up to four earlier releases (9cb0c7d, 93acefd, 271bf5b and
  9e18517), with 383 kills during startup. Every figure and fact was kept, and withdrawing every fact then
  brought the fleet to zero with closed months unchanged. An older release refuses data that it would lose.
  Only 9cb0c7d's idempotency keys weren't honored afterward, and those repeats were all refused.
- **A ship at its quotas,** with 10,000 voyages, 50,000 burns, 50,000 purchases and 324 closes. A late purchase
  took 0.16 s. Fuel and every voyage added up to the cent, and 300 withdrawals at once didn't hold up a clerk.
- **A larger close,** of 10,000 voyages with expenses in 312 months each. It took 0.9 s, which is near the
  second or so that the store allows a change, but that's 3 million facts.
- **Reading during writes.** 20,000 period reports all added up, amid 43,000 replacements, 16,000 route
  changes, 57 closes and 600 stalled uploads. Paging skipped and repeated nothing.
- **No room.** With the data file's size capped, writes got 507 and saved nothing, and worked again once
  the cap was lifted. README.md's steps for a full memory brought the fleet's figures back.
- **The clock.** Facts dated ahead across a month's end, a close seconds after midnight, a charge and a route
  change with the clock set back into a closed month, and a jump to 2040.
- Control characters in reasons, doubled JSON names, a leap second, the year 9999, and repeats of issuing and
  revoking a key.

### More gaps for the owner to decide
Each is deliberate or open in the spec, but could hurt a user. The worst are first. Dates are in 2026.

9. **A delivery note that's posted under two ships hides a shortfall.** Post `BDN-7`, of 100 tonnes for
   60,000, for ship A and again for ship B. Both get 201. B, which took on nothing, burns 100 tonnes with no flag.
10. **A withdrawn report comes back if the ship sends it again.** Post a burn of 400 tonnes with an idempotency
    key, and withdraw it. The same request changes nothing 23 hours later, but after 26 hours it's a new fact
    that costs 280,000. README.md doesn't say that an idempotency key lasts only a day.
11. **An accrual for a second call at a port can count for nothing, with no flag.** Post a final expense of
    8,000 for `SIN` on 2 March, and accrue 50,000 for `SIN` on the return, 20 April. That gets 201, but the
    voyage arrives with expenses of 8,000 and no `invoice_awaited`. The clerk has to name a new item.
12. **A departure with a mistyped year brings revenue forward, and no flag points to it.** A voyage with freight
    of 1,000,000 sails from 22 March to 11 April, but its departure says 2006. March gets 998,634.81 in all,
    where it should have 500,000.
13. **A close ignores its body, and can't be undone.** `POST /months/2026-01/close` with `{"dry_run":true}`
    gets 200 and closes January. A fact with an unknown field gets 400.
14. **A full memory can stop a close too,** though it didn't in gap 2. With `STET_MEMORY=256M`, 1,000 voyages
    and about 2,200 late burns, the close got 507. It worked after a restart with more memory. README.md
    names only posts and withdrawals.
15. **A token purchase sets the price of a later shortfall.** A ship buys fuel at 600 a tonne and burns it all.
    A clerk posts an adjustment of 0.001 tonnes for 0.01, and the next 1,000 tonnes cost 10,000. They're flagged.
