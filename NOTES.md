# Notes

## Open questions about the spec
1. **Should an old reference with a hidden character block the same one without it?** It doesn't, since
   nothing but case is guessed. If old books have only `INV-1` followed by U+200B, then `INV-1` is
   accepted and both count. A clerk prevents that by replacing the old fact with a clean reference.

## Rules that must always hold
1. A closed month's figures never change.
2. A finished voyage's monthly amounts, with its corrections, add up to its actual totals to the cent.
3. Fuel burned beyond recorded purchases is flagged, and is never priced as free.
4. Fuel is priced from the oldest purchase aboard, and revenue by the share of the voyage's time that
   has passed.
5. A late fact lands in the first open month, and each correction names the fact that caused it.
6. No fact is lost, rewritten or counted twice. An invoice or a delivery note can't be posted to count
   twice just by typing it in another case or with a hidden character.
7. Only a controller closes a month, and a ship speaks only for itself.
8. A ship learns nothing of charges and purchases, except while the fleet's quota is full (see Quotas).
9. Books that were saved earlier open with the same figures, in closed months and open ones.
10. Freight that waits for a voyage to sail is always flagged.

## Other rules
Scope
- All money is in one currency, each ship has one stock of fuel, and a voyage has one departure and one
  arrival.

Months
- Months run by Singapore time (UTC+8). The midnight that ends a month belongs to it.
- The books are opened once. Whatever was earned or burned before their first month is a correction
  in the first open month.
- Months close in order, and no close can be undone. Flags don't hold up a close.
- The current month's report has revenue up to now. Later months, and those before the books, are 404,
  though their lists of corrections are just empty.
- A line's `has_shortfall` is true if any of its entries added short fuel, even if another cleared it.

Revenue
- All of a voyage's freight is spread over the whole voyage, whenever it was charged. The running
  total is rounded to the nearest cent, with halves away from zero.
- The estimate with the latest `at` counts, and an arrival overrides every estimate.
- A new estimate or the arrival changes the share of the voyage that lay in closed months. That
  difference is a correction, traced to that fact.
- A voyage that's past its expected finish has earned all of its freight, and is flagged `overdue`.
- A voyage with no departure earns nothing until it arrives, and then all of its freight at once.
  An estimate or a burn doesn't clear its flag `freight_unearned`, which comes after the other flags.
- An arrival has to be after the departure. One ship's voyages may overlap.

Fuel
- A burn counts wholly in the month of its `at`, which may be before the departure or after the arrival.
- A purchase at the same instant as a burn is aboard for it. Other ties go by voyage, or by the bytes
  of the reference as it was typed, so `B` comes before `a`.
- Fuel burned beyond recorded purchases is charged at the price of the ship's latest earlier purchase,
  or at the ship's fallback price if there is none.
- A later purchase doesn't cover an earlier shortfall. The flag stays until a clerk posts the missing
  purchase with its real delivery time, or the burn is corrected.
- A ship's opening stock is posted as a purchase.

Facts
- A duplicate is refused with 409. That's a voyage's second departure or arrival, its second burn or
  estimate at one instant, its second charge with one reference, or a ship's second purchase with one
  reference, in any case of A to Z. A fact that was replaced or withdrawn doesn't count.
- Old books may hold twins such as `INV-1` and `inv-1`, and references that aren't printable ASCII. Each
  counts until it's withdrawn or replaced. A replacement is a new fact, so it can't keep such a
  reference, or one that a standing twin shares.
- Late facts and amendments aren't rationed, since a real backlog has to get through.
- `at` can't be before 2000, or more than five minutes ahead of the server's clock.
- A charge is at most 1,000,000,000 either way. A purchase or a burn is 0.001 to 50,000 tonnes, and a
  price is 10 to 100,000 a tonne, so even one kilogram costs a cent.
- Names are 1 to 40 capital letters, digits, `-` or `_`.
- A ship's fallback price and a voyage's ship and route are fixed. To mend a voyage's, register another
  voyage and move the facts to it by replacing them.
- A fact that the caller may not see is 404, whether they read, replace or withdraw it.
- A key that's revoked while its request is arriving gets 401. A new key with the same name is another
  caller, with idempotency keys of its own.
- An admin only manages keys, and can't read or post figures without one.

Quotas, past which a write gets 409 `over_quota`
- A ship has at most 10,000 voyages, 50,000 standing purchases and 50,000 standing burns. Those are for
  its whole life, which is ample for daily reports.
- A voyage has at most 5,000 standing charges and 5,000 standing estimates.
- At most 10,000 voyages have amounts that are waiting for a close. That's for the whole fleet. While
  it's full, any fact that would add another is refused, and from that a ship can tell whether its voyage
  has freight that's not yet booked. A voyage with unearned freight keeps its place through every close.
