# Voyage Earnings by Month

This HTTP service tells a Singapore shipping line what each voyage and route earned in each month, though
voyages rarely end when a month does. Ships post their dates and the fuel that they burn, and clerks post
freight charges, fuel purchases, and port and canal expenses. A controller closes each month, and analysts
read the profit.

Freight is earned as the voyage's time passes, and fuel is priced from the oldest purchase aboard. An
expense counts at its estimate until the invoices take over. A closed month never changes, so a fact that
arrives late becomes a correction in the first open month, which names that fact. NOTES.md has the rules
that must always hold, and the finer points that this page leaves out.

## Closing your first month
Build the server and start it:

    stet build
    ADMIN_TOKENS=root:change-this-long-random-token tmp/main

It listens on `HOST` and `PORT` (127.0.0.1:8080), and keeps its data in the folder `DATA` (data/).
`ADMIN_TOKENS` is a list of `name:token` pairs, separated by commas. An admin only manages keys, and issues
one to each person and each ship, who then sends it as a bearer token.

Run the rest in another shell, while the server has no data. It needs curl 7.82 or later. First, issue
the keys, open the books, and register a ship and a voyage:

    call() { curl -s "127.0.0.1:8080$2" -H "Authorization: Bearer $1" ${3:+--json} ${3:+"$3"}; echo; }
    key() { call change-this-long-random-token /keys "$1" | sed 's/.*"key":"\([^"]*\)".*/\1/'; }
    clerk=$(key '{"name":"CHEN","role":"clerk"}')
    controller=$(key '{"name":"CORA","role":"controller"}')

    call $controller /books '{"first_month":"2026-01"}'
    call $clerk /ships '{"ship":"MERLION","fallback_price":700}'
    call $clerk /voyages '{"voyage":"V1","ship":"MERLION","route":"SIN-RTM"}'
    ship=$(key '{"name":"MERLION","role":"ship","ship":"MERLION"}')

Then post January's facts, close the month and read its report:

    call $clerk /facts '{"type":"purchase","ship":"MERLION","reference":"B1","at":"2026-01-20T09:00:00+08:00","tonnes":100,"cost":50000}'
    call $ship /facts '{"type":"departure","voyage":"V1","at":"2026-01-22T00:00:00+08:00","expected_finish":"2026-02-11T00:00:00+08:00"}'
    call $clerk /facts '{"type":"freight","voyage":"V1","reference":"F1","amount":100000}'
    call $ship /facts '{"type":"burn","voyage":"V1","at":"2026-01-31T12:00:00+08:00","tonnes":40}'
    call $controller /months/2026-01/close '{}'
    call $controller /months/2026-01

January has 10 of the 20 days that the voyage expects to take. So it shows a `revenue` of 50000.00, a
`fuel_cost` of 20000.00 and a `profit` of 30000.00. Now the ship arrives five days late:

    call $ship /facts '{"type":"arrival","voyage":"V1","at":"2026-02-16T00:00:00+08:00"}'
    call $controller /months/2026-02/corrections
    call $controller /voyages/V1

January really had 10 days of 25, but it's closed. So February gets a correction with a `revenue` of
-10000.00, whose `cause` is the arrival. The voyage's two months add up to its freight of 100000.00.

## Daily use
### Posting facts
A *fact* is an event that was sent to `POST /facts`. It *stands* until it's replaced or withdrawn, and only
standing facts count. A wrong one is mended by `POST /facts/:id/replace` or `POST /facts/:id/withdraw`, and
stays on record.

| An event's `type` | Posted by | Fields |
|-|-|-|
| `departure`, `estimate` | the voyage's ship | `voyage`, `at`, `expected_finish` |
| `arrival` | the voyage's ship | `voyage`, `at` |
| `burn` | the voyage's ship | `voyage`, `at`, `tonnes` since the last report |
| `freight` | a clerk | `voyage`, `reference`, `amount`, which is negative for a credit |
| `purchase` | a clerk | `ship`, `reference`, `at` (when it came aboard), `tonnes`, `cost` in all |
| `accrual` | a clerk | `voyage`, `item`, `at` (when the service was given), `amount`, which is the estimate |
| `expense` | a clerk | `voyage`, `item`, `reference`, `at`, `amount`, which is negative for a credit, and `final` |

A `reference` is the number of an invoice or a delivery note. It's 1 to 80 characters of printable ASCII,
from space to `~`, with no space at either end, and it's shown as it was typed. `INV-1` and `inv-1` are
one reference, so a voyage's second charge, a ship's second purchase or an item's second expense with it
gets 409 `duplicate`. Nothing else is guessed: `INV-1` and `INV1` are two invoices.

An `item` is a name, such as `SUEZ`, for one call or service within a voyage, and needs no registering.
It may have one accrual, which counts for whatever the item's expenses haven't yet covered. The item is
*awaited* while it has a standing accrual and no standing expense with `final` set to true. Such an expense
ends the accrual. **Give each call its own item,** such as `SIN` and then `SIN-2`, or the first call's final
expense will end the second call's accrual.

### Reading a report
A report's line has the month's `own` amounts, the `corrections` to earlier months, and their `total`.
`short_tonnes` is the fuel that no purchase covers, and `short_cost` is its estimated part of
`fuel_cost`. `accrued` is the estimated part of `expenses`, and `profit` is revenue less fuel cost less
expenses. Money has two decimal places, and tonnes have three.

A line's `has_shortfall` says that short fuel was added in that month, even if it was cleared again. A
correction that only reprices a shortfall doesn't set it. To see whether a voyage is short now, look at
its flags.

### The eight flags
A flag says that a voyage's profit may be wrong. It changes no amount or status, refuses no fact, and
doesn't hold up a close. A voyage shows its flags in this order, and only its standing facts count for them.

| Flag | When it shows | What to do |
|-|-|-|
| `fuel_shortfall` | A burn needed more than the purchased fuel that was aboard. The rest is priced like the ship's latest purchase up to then, or at its fallback price if there's none. | Post the missing purchase with its real delivery time, or have the ship mend the burn. A later purchase doesn't cover it. |
| `overdue` | There's no arrival, and the expected finish has passed. | Have the ship post its arrival or a new estimate. |
| `departure_missing` | There's an arrival or an estimate, but no departure. The voyage earns nothing until it arrives, and then all of its freight at once. | Have the ship post its departure. |
| `freight_unearned` | There's no departure or arrival, so the voyage earns nothing, and its charges don't add up to zero. | If it sailed, have the ship post its departure. To earn a cancellation fee, the ship posts an arrival at the time of the cancellation, and the flag gives way to `departure_missing`. |
| `invoice_awaited` | There's an arrival, and an item is awaited. | Post the item's final expense. If its last invoice is already posted, post a final expense of 0. |
| `long_voyage` | The arrival, or without one the expected finish, is more than 180 days after the departure. | Look for a mistyped year, and have the ship replace that report or post a new estimate. A voyage that really takes so long keeps the flag. |
| `fuel_missing` | There's a departure and an arrival, but no burn. | Have the ship post its burns. |
| `accrual_ignored` | An item has a final expense, and its accrual's `at` is more than 72 hours after that of every final one. The accrual is probably for a second call, but it counts for nothing. | Replace the accrual with the same for a new item. |

No flag shows a smaller slip in a date, a voyage that lacks only some of its burns, or a second call within
72 hours.

### Closing a month
Months close in order, and no close can be undone. Before each one:

1. Search for each flag, as in `GET /voyages?flag=overdue`, and mend what you can.
2. Read the month's report, which shows the figures that it will close with.
3. Mend any wrong route. A change of route takes the voyage's revenue, fuel, expenses, corrections and
   shortfall to the new route's line in each open month. A closed month keeps the route that the voyage
   had at its close, in `GET /routes` too.

## All requests
The *office* is any clerk, controller or analyst. A list takes `limit` (up to 500) and `cursor`, which
is the `next` of the page before. A write may carry an `idempotency-key` header, and a repeat with that key
gets the first reply. An error is `{"error": code, "message": …}`.

| Route | Who | What |
|-|-|-|
| `POST /keys` | admin | Issues a key for `{name, role, ship?}`, and shows it once. A role is `ship`, `clerk`, `controller` or `analyst` |
| `GET /keys`, `DELETE /keys/:name` | admin | Lists or revokes keys. Revoking ignores any body, so `{"dry_run":true}` still revokes the key |
| `POST /books` | controller | Opens the books at `{first_month}`. Facts are refused until then |
| `POST /months/:month/close` | controller | Closes the first open month for good, once it has ended. It takes `{}` or an empty body, and any other gets 400. It ignores a query string, so `?dry_run=true` still closes the month |
| `POST /ships` | clerk | Registers `{ship, fallback_price}`, where the price is for a tonne |
| `POST /voyages` | clerk | Registers `{voyage, ship, route}` |
| `POST /voyages/:voyage/route` | clerk | Puts the voyage on `{route}` in every month that isn't closed, and replies with `{voyage, ship, route}` |
| `POST /facts` | see below | Posts an event |
| `POST /facts/:id/replace` | whoever may post both | Puts `{reason, event}` in a wrong fact's place |
| `POST /facts/:id/withdraw` | whoever may post it | Takes a fact back, with `{reason}` |
| `GET /facts/:id`, `/ships/:ship/facts`, `/voyages/:voyage/facts` | office, or a ship for its own reports | Facts, newest first |
| `GET /months/:month` | office | Profit by voyage and by route. An open month is provisional |
| `GET /routes?from=2026-01&to=2026-03` | office | Profit by route over several months |
| `GET /voyages/:voyage` | office | A voyage's months, beside its actual totals |
| `GET /voyages?ship=&route=&flag=` | office | Voyages, with their flags and totals |
| `GET /expenses?voyage=&awaited=` | office | Each item that has a standing fact, by voyage and then item, as `{voyage, item, accrual, invoiced, accrued, expenses, awaited}` |
| `GET /months/:month/corrections`, `/voyages/:voyage/corrections` | office | Each correction, with the fact that caused it |
| `GET /ships/:ship/fuel` | office | The purchases still aboard, and each burn that went beyond them |
| `GET /books`, `GET /ships` | office | The first open month, and the ships |
| `GET /healthz` | anyone | Whether the server is up |

## Limits
- **An idempotency key lasts a day.** A fact that still stands is refused as a duplicate whenever it's sent
  again. But one that was withdrawn or replaced, and is sent again without a key in force, is a new fact.
- **A delivery note that's posted under two ships counts for both,** which can hide a shortfall. An invoice
  that's posted under two voyages or two items counts twice too.
- **Even a token purchase prices a later shortfall.** After a purchase of 0.001 tonnes for 0.01, short fuel
  costs 10 a tonne. It's still flagged.
- **A ship, a voyage and the fleet each have quotas,** which NOTES.md lists.

## Looking after the data
### Backups
**After a crash, a data file that's cut short opens without its later writes,** so facts are lost and closed
months can be open again. After a clean stop, the server refuses such a file. So take a backup only of
data that was stopped cleanly:

1. Stop the server with SIGTERM or Ctrl-C, and wait until it exits with 0. If it had crashed or been killed,
   start it once and then stop it that way.
2. Copy the whole `DATA` folder, as in `cp -a data backup`, and start the server again.
3. Keep the copy on another machine.

Don't copy the folder while the server runs. To restore a backup, stop the server and put the backup in the
place of `DATA`. Whatever was saved after it is lost, so revoke again any key that was revoked since.

Take a backup before an upgrade too. A new release opens earlier books, and works out their flags as it starts,
but an earlier release may then refuse the data.

### When writes get 507
**A faulty or stolen key can fill the server's memory.** Late facts aren't rationed, one old burn can
correct each of its ship's later voyages, and corrections are kept in memory for good. With 1,000
voyages, one ship's key can add about 5 MB a second, so watch the server's memory. Once three quarters of
`STET_MEMORY` is in use (by default, of the container's or the machine's memory), everyone's posts and
withdrawals get 507, and a close may be refused too. Nothing that was saved is lost, and reading and
revoking still work.

1. Find the key. A ship's facts are listed newest first at `GET /ships/:ship/facts`, with `posted_by`.
2. Revoke it as an admin, with `DELETE /keys/:name`.
3. Restart the server with more memory, as in `STET_MEMORY=8G`, so that the data takes under half of it.
   A full disk gives 507 too, and the log says which it was.
4. Issue a new key, and have its holder withdraw or replace the wrong facts. That mends the figures, but
   frees no memory, since it adds more corrections.
5. Post again whatever got 507, since it wasn't saved.

## What's proved, and what isn't
What is *proved* holds for every input, and `stet prove` checks that. What is *only tested* has been tried on
examples or generated inputs, by `stet test --scripts`. If a rule is *checked on every write*, a write that
would break it is refused. The numbers are those of NOTES.md's rules. An *entry* is an amount in the books
for one voyage and month, made by a close or as a correction.

These gaps apply throughout:
- The proofs trust the library's store, and are about calls that don't panic or run out of memory or time.
  They say what each write keeps true, and don't look at data that's already saved.
- It's proved that the amounts come from all of the standing facts and no others, but not that each fact
  is read just once. That's checked on every write for charges, expenses and burns, and is only tested for
  purchases and accruals.
- That a valid request is accepted is only tested, and so is copying the amounts and flags into a reply.

**1. Closed months**
- Proved: no request changes a closed month's report, as `GET /months/:month` builds it, or what a
  correction in it shows. That includes the route that each voyage counts under. Months close one at a
  time, each with a closing dated after its end.
- Only tested: writing the report as JSON, paging its corrections, and closed months as they appear in
  `GET /routes` and `GET /voyages/:voyage`.

**2. Totals**
- Proved: whenever a fact is posted, replaced or withdrawn, each voyage that it bears on gets the
  dates, freight, fuel and expenses that the standing facts give, and nothing else changes those.
- Proved: bringing a voyage's entries up to a time when it had finished makes them add up to its actual
  totals, to the cent. A close and the open months' reports skip a voyage whose amounts are all entered,
  and lose nothing by that.
- Proved: a closed month has a line for just the voyages with entries in it. Each line's own amounts and
  corrections are the sums of those entries.
- Checked on every write: each voyage that changes, and at a close each one that isn't skipped, has its
  entries brought up to the end of the last closed month.
- Only tested: the sums for a period and in a voyage's own report, and an open month's amounts.

**3. Shortfalls**
- Proved: a burn is short by exactly what it needs beyond the purchased fuel that's still aboard at its
  time. Every burn costs more than nothing, and so does its short part.
- Proved: a voyage has the flag `fuel_shortfall` just when one of its burns is short, and the ship's
  fuel report lists just those burns.
- Proved: a report's line has `has_shortfall` if its `short_tonnes` are above zero. An entry that adds short
  tonnes flags its voyage's and its route's line in that month's report.
- Only tested: that a line isn't flagged without cause.

**4. Prices and shares**
- Proved: a ship's standing purchases and burns are priced in order of time. Each purchase is used up
  before the next is touched, and is then charged exactly what it cost. Each burn counts for its own
  voyage, in its own month by Singapore time.
- Proved: a ship's purchases equal what its voyages were charged from them plus what is still aboard,
  to the cent and the kilogram.
- Proved: a voyage's dates and freight come from all of its standing facts and no others, and its
  expected finish is the last one estimated. Revenue to date is within half a cent of the elapsed share,
  is all of the freight at the finish, and never moves back with time alone, even for a net credit.
- Only tested: that each burn keeps the very cost that the tank gave it, which price a shortfall gets,
  the order of two purchases or two burns at one instant, rounding an exact half, and the revenue of a
  voyage with no departure.

**5. Late facts**
- Proved: entries are only ever added, and only to the first open month.
- Checked on every write: a correction names the fact that was just posted.
- Only tested: the amount of each correction.

**6. Facts**
- Proved: no request removes or rewrites a fact, and one stops counting just when a new one amends it.
  Each is filed under the ship that it's about.
- Proved: a new charge, purchase or expense has a reference of printable ASCII, which differs in more than
  case from those of the voyage's standing charges, the ship's standing purchases or the item's standing
  expenses.
- Checked on every write: a new fact of any type is no duplicate of one that stands.
- Only tested: that a fact is saved with the event, the reason and the poster of its request, and that
  references which differ in more than case are both accepted.

**7. Who may write**
- Proved: a ship's key posts and amends only that ship's reports, and only a clerk's does so for a
  charge, a purchase, an accrual or an expense. Only a clerk's key changes a voyage's route.
- Checked on every write: only a controller closes a month, and only an admin changes keys.
- Only tested: signing in, refusing a key that's revoked during a request, and the other permissions.

**8. What a ship learns**
- Proved: every read of the figures gives a ship the same refusal, whatever is stored. A ship that
  reads, replaces or withdraws a charge, a purchase, an accrual or an expense gets the same 404 as for
  an unknown id, and its lists of facts have none.
- Only tested, by running the server with and without each of those four: that nothing else which a
  ship is sent differs, such as a cursor, an id or the reply to its own post.
- Not hidden: how long a reply takes, and a refusal at the fleet's quota (NOTES.md, Quotas).

**9. Old books**
- Only tested, on data that earlier servers saved: it opens with the same figures and takes new facts,
  its routes can be changed, and its twins and odd references can be withdrawn and replaced.

**10. Flags**
- Proved: a voyage has the flag `freight_unearned` just when it has no standing departure or arrival and
  its standing charges don't add up to zero. Any other voyage has earned all of its freight by its arrival,
  or without one by its expected finish.
- Proved: a voyage has `long_voyage`, `fuel_missing` or `accrual_ignored` just when its standing facts meet
  that flag's rule above, whatever their order.
- Proved: a voyage that has departed and has no flag earns all of its freight within 180 days. One that has
  arrived has a fuel cost or a flag.
- Proved: working out `accrual_ignored` for a saved voyage changes nothing else that's stored.
- Only tested: that a start finds every saved voyage that lacks that flag, the rules for `overdue` and
  `departure_missing`, the flags' order, finding voyages by them, and that they change no status and hold
  nothing up.

**11. Expenses**
- Proved: a voyage's expenses come from all of its standing accruals and expenses and no others. Each
  counts in its own month: an expense in full, and an accrual for what the item's expenses leave of it,
  or for nothing while a final one stands.
- Proved: given that an item has at most one accrual, its facts together count for the sum of its
  expenses, or for its accrual if that's larger and the item is awaited, whatever their order.
- Proved: whenever one of an item's facts changes, what's kept for `GET /expenses` gets those same
  amounts, or is removed if no fact stands. A voyage has the flag `invoice_awaited` just when it has an
  arrival and an awaited item.
- Checked on every write: an item gets no second accrual.
- Only tested: that a month with nothing in it gets no line, the list's order, pages and filters, and
  finding voyages by the flag.

**12. Routes**
- Proved: a write that changes a route changes no fact, entry or item, and nothing else about any voyage,
  so all that the amounts and flags come from stays as it was.
- Proved: in a month that isn't closed, each voyage counts under the route that it has now.
- Proved: grouping a month's voyages by route gives a line for just their routes, each the sum of its own
  voyages. So the routes add up to the same as the voyages.
- Only tested: that a report shows those lines and has their sum as the fleet's, that `GET /routes` puts each
  month's amounts under that month's route, the search by route, the order of the refusals, and that the
  voyage and the route are those of the request.

**13. A refused close**
- Only tested: which bodies a close refuses, and that the month then stays open.

The amounts, routes, flags and fuel reports are tested against a slow model in src/model.tests, with times
to the microsecond and amounts up to the largest allowed. Races, crashes, retries and quotas are only tested,
and so is reading a month that has a million corrections. slow/full_voyage.stet fills a voyage with
accruals and expenses on the built server, and is run by hand, as its first lines say.
