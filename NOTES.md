# Notes

## Rules that must always hold
1. A closed month's figures never change. That goes for its profit by route too, which neither a change of
   route nor a correction moves.
2. A finished voyage's monthly amounts, with its corrections, add up to its actual totals to the cent.
   That goes for `expenses` and `accrued` too.
3. Fuel burned beyond recorded purchases is flagged, and is never priced as free.
4. Fuel is priced from the oldest purchase aboard, and revenue by the share of the voyage's time that
   has passed.
5. A late fact lands in the first open month, and each correction names the fact that caused it.
6. No fact is lost, rewritten or counted twice. An invoice or a delivery note can't be posted to count
   twice just by typing it in another case or with a hidden character.
7. Only a controller closes a month, only a clerk changes a route, and a ship speaks only for itself.
8. A ship learns nothing of charges, purchases, accruals and expenses, except while the fleet's quota is
   full (see Quotas).
9. Books that an earlier release saved open with the same figures, in closed months and open ones.
10. Each flag shows just when the standing facts call for it, in whatever order they came, and in saved
    books too. README.md gives each flag's rule.
11. Over all months, an item costs the sum of its expenses, or its accrual if that's larger and the item
    is awaited, in whatever order the facts came.
12. In every report the routes add up to the fleet, and changing a route never changes what a voyage or
    the fleet has earned or spent.
13. A close that's refused closes nothing.

## Other rules
These are the ones that neither SPEC.md nor README.md gives.

Scope
- All money is in one currency, each ship has one stock of fuel, and a voyage has one departure and one
  arrival.

Months
- Months run by Singapore time (UTC+8). The midnight that ends a month belongs to it.
- The books are opened once. Whatever was earned or burned before their first month is a correction
  in the first open month.
- A close is refused with 403 first, then 400 for its body, then 409. `{}` may have spaces in or around it,
  but a body of spaces alone gets 400. As on every route, a body over 64 KiB gets 413 before any of those.
- The current month's report has revenue up to now. Later months, and those before the books, are 404,
  though their lists of corrections are just empty.
- A correction is a fact's net change to a voyage's closed months, so moving an expense from one closed
  month to another makes none.

Revenue
- All of a voyage's freight is spread over the whole voyage, whenever it was charged. The running
  total is rounded to the nearest cent, with halves away from zero.
- The estimate with the latest `at` counts, and an arrival overrides every estimate.
- A new estimate or the arrival changes the share of the voyage that lay in closed months. That
  difference is a correction, traced to that fact.
- A voyage that has departed, and is `overdue`, has earned all of its freight.
- An arrival has to be after the departure. One ship's voyages may overlap.

Fuel
- A burn counts wholly in the month of its `at`, which may be before the departure or after the arrival.
- A purchase at the same instant as a burn is aboard for it. Other ties go by voyage, or by the bytes
  of the reference as it was typed, so `B` comes before `a`.
- A ship's opening stock is posted as a purchase.

Port and canal expenses
- An expense counts wholly in the month of its `at`, whether or not the voyage has sailed or the item
  has an accrual. An invoice and a credit that cancel out still count in their own months.
- An awaited item's accrual counts in the month of its own `at`, for its amount less the item's standing
  expenses of any date, and never below zero. So a net credit takes `accrued` above the accrual's amount.
- A voyage that has arrived is `finished` even if an item is awaited. As with a burn, it isn't while it has
  an amount in a month that hasn't begun.

Routes
- A change of route makes no correction. It applies to an open month even if that month has ended.
- A correction counts under the route of the month that it's entered in, and not of the month it corrects.
- `GET /routes` adds up the months' own lines by route, so one voyage may count under one route for a
  closed month and under another for a later one.
- A voyage's own report and the search by route have only the route that it has now.
- A change of route is refused with 403 first, then 404, then 400.

Facts
- As well as a repeated reference, these get 409 `duplicate`: a voyage's second departure or arrival, its
  second burn or estimate at one instant, and an item's second accrual.
- Old books may hold twins such as `INV-1` and `inv-1`, and references that aren't printable ASCII. Each
  counts until it's withdrawn or replaced. A replacement is a new fact, so it can't keep such a
  reference, or one that a standing twin shares.
- An old reference with a hidden character doesn't block the same one without it, so both count.
- `at` can't be before 2000, or more than five minutes ahead of the server's clock.
- A charge or an expense is at most 1,000,000,000 either way, and an accrual is 0.01 to 1,000,000,000.
- A purchase or a burn is 0.001 to 50,000 tonnes, and a price is 10 to 100,000 a tonne, so even one
  kilogram costs a cent.
- Names are 1 to 40 capital letters, digits, `-` or `_`.
- A ship's fallback price and a voyage's ship are fixed. To mend a voyage's ship, a clerk registers
  another voyage for the right ship, and replaces each charge, accrual and expense with the same for that
  voyage. Nobody can move a ship's report that way, so the first ship withdraws each of its reports, and
  the right ship posts it again.
- A fact that the caller may not see is 404, whether they read, replace or withdraw it.
- A key that's revoked while its request is arriving gets 401. A new key with the same name is another
  caller, with idempotency keys of its own.

Quotas, past which a write gets 409 `over_quota`
- A ship has at most 10,000 voyages, 50,000 standing purchases and 50,000 standing burns. Those are for
  its whole life, which is ample for daily reports.
- A voyage has at most 5,000 each of standing charges, estimates, accruals and expenses.
- At most 10,000 voyages have amounts that are waiting for a close. That's for the whole fleet. While
  it's full, any fact that would add another is refused, and from that a ship can tell whether its voyage
  has freight or expenses that aren't yet booked. A voyage with unearned freight keeps its place through
  every close, but an awaited item or any other flag takes none by itself.
