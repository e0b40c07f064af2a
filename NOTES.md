# Notes

## Open questions about the spec
SPEC.md is a short brief. These are the choices that the owner is likeliest to want changed.

1. **What does fuel burned beyond recorded purchases cost?** The spec says only "never free". It is
   charged at the price of the ship's latest earlier purchase, or at the ship's fallback price if
   there is none. It is flagged, and doesn't stop a month from closing.
2. **Can a later purchase cover an earlier shortfall?** No, since that fuel wasn't aboard. The flag
   stays until a clerk posts the missing purchase with its real delivery time, or the burn is
   corrected.
3. **Is a new expected finish a correction?** Yes. A new estimate or the arrival changes the share of
   the voyage that lay in closed months, and that difference is a correction traced to that fact.
4. **Are there several currencies, fuel grades or legs?** No. All money is in one currency, each ship
   has one stock of fuel, and a voyage has one departure and one arrival.

## Rules that must always hold
1. A closed month's figures never change.
2. A finished voyage's monthly amounts, with its corrections, add up to its actual totals to the cent.
3. Fuel burned beyond recorded purchases is flagged, and is never priced as free.
4. Fuel is priced from the oldest purchase aboard, and revenue by the share of the voyage's time that
   has passed.
5. A late fact lands in the first open month, and each correction names the fact that caused it.
6. No fact is lost, rewritten or counted twice.
7. Only a controller closes a month, and a ship speaks only for itself.
