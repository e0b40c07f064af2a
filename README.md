# Voyage Earnings by Month

An HTTP service that spreads a shipping line's revenue and fuel costs over its voyages, month by
month. Freight is earned by elapsed voyage time, and fuel is priced from the oldest purchase aboard.
A fact that arrives after its month has closed becomes a correction in the first open month, which
names that fact. NOTES.md has the choices that were made where SPEC.md is silent.

## Running it

    stet build
    ADMIN_TOKENS=root:change-this-long-random-token tmp/main

It listens on `HOST` and `PORT` (127.0.0.1:8080), and keeps its data in the folder `DATA` (data/).
`ADMIN_TOKENS` is a list of `name:token` pairs, separated by commas. In another shell:

    call() { curl -s "127.0.0.1:8080$2" -H "Authorization: Bearer $1" ${3:+--json} ${3:+"$3"}; echo; }
    key() { call change-this-long-random-token /keys "$1" | sed 's/.*"key":"\([^"]*\)".*/\1/'; }
    clerk=$(key '{"name":"CHEN","role":"clerk"}')
    controller=$(key '{"name":"CORA","role":"controller"}')

    call $controller /books '{"first_month":"2026-01"}'
    call $clerk /ships '{"ship":"MERLION","fallback_price":700}'
    call $clerk /voyages '{"voyage":"V1","ship":"MERLION","route":"SIN-RTM"}'
    ship=$(key '{"name":"MERLION","role":"ship","ship":"MERLION"}')

    call $clerk /facts '{"type":"purchase","ship":"MERLION","reference":"B1","at":"2026-01-20T09:00:00+08:00","tonnes":100,"cost":50000}'
    call $ship /facts '{"type":"departure","voyage":"V1","at":"2026-01-22T00:00:00+08:00","expected_finish":"2026-02-11T00:00:00+08:00"}'
    call $clerk /facts '{"type":"freight","voyage":"V1","reference":"F1","amount":100000}'
    call $ship /facts '{"type":"burn","voyage":"V1","at":"2026-01-31T12:00:00+08:00","tonnes":40}'
    call $controller /months/2026-01/close '{}'
    call $controller /months/2026-01               # revenue 50000.00, fuel 20000.00

    call $ship /facts '{"type":"arrival","voyage":"V1","at":"2026-02-16T00:00:00+08:00"}'
    call $controller /months/2026-02/corrections   # revenue -10000.00, caused by the arrival
    call $controller /voyages/V1                   # both months, which add up to the totals

## Routes
The *office* is any clerk, controller or analyst. A list takes `limit` (up to 500) and `cursor`, which
is the `next` of the page before. A write may carry an `idempotency-key` header. An error is
`{"error": code, "message": …}`.

| Route | Who | What |
|-|-|-|
| `POST /keys` | admin | Issues a key for `{name, role, ship?}`, and shows it once. A role is `ship`, `clerk`, `controller` or `analyst` |
| `GET /keys`, `DELETE /keys/:name` | admin | Lists or revokes keys |
| `POST /books` | controller | Opens the books at `{first_month}`. Facts are refused until then |
| `POST /months/:month/close` | controller | Closes the first open month, once it has ended |
| `POST /ships` | clerk | Registers `{ship, fallback_price}`, where the price is for a tonne |
| `POST /voyages` | clerk | Registers `{voyage, ship, route}` |
| `POST /facts` | see below | Posts an event |
| `POST /facts/:id/replace` | whoever may post both | Puts `{reason, event}` in a wrong fact's place |
| `POST /facts/:id/withdraw` | whoever may post it | Takes a fact back, with `{reason}` |
| `GET /facts/:id`, `/ships/:ship/facts`, `/voyages/:voyage/facts` | office, or a ship for its own reports | Facts, newest first |
| `GET /months/:month` | office | Profit by voyage and by route. An open month is provisional |
| `GET /routes?from=2026-01&to=2026-03` | office | Profit by route over several months |
| `GET /voyages/:voyage` | office | A voyage's months, beside its actual totals |
| `GET /voyages?ship=&route=&flag=` | office | Voyages and their totals. A flag is `fuel_shortfall`, `overdue` or `departure_missing` |
| `GET /months/:month/corrections`, `/voyages/:voyage/corrections` | office | Each correction, with the fact that caused it |
| `GET /ships/:ship/fuel` | office | The purchases still aboard, and each burn that went beyond them |
| `GET /books`, `GET /ships` | office | The first open month, and the ships |
| `GET /healthz` | anyone | Whether the server is up |

| An event's `type` | Posted by | Fields |
|-|-|-|
| `departure`, `estimate` | the voyage's ship | `voyage`, `at`, `expected_finish` |
| `arrival` | the voyage's ship | `voyage`, `at` |
| `burn` | the voyage's ship | `voyage`, `at`, `tonnes` since the last report |
| `freight` | a clerk | `voyage`, `reference`, `amount`, which is negative for a credit |
| `purchase` | a clerk | `ship`, `reference`, `at` (when it came aboard), `tonnes`, `cost` in all |

A report's line has the month's `own` amounts, the `corrections` to earlier months, and their `total`.
`short_tonnes` is the fuel that no purchase covers, and `short_cost` is its estimated part of
`fuel_cost`. Money has two decimal places, and tonnes have three.

## What's proved, and what isn't
Proved, trusting the library's store:
- No route adds an entry to a closed month, edits or removes an entry, reopens a month, or changes a
  voyage's ship or route. That a closed month's report reads nothing else that changes is only tested.
- A voyage's entries always add up to the amount that it has booked, and booking a finished voyage
  brings that amount to its actual totals exactly. That each close and each late fact does book the
  voyages concerned is checked on every write, and tested.
- Given a voyage's dates and freight, the revenue earned is within half a cent of the elapsed share,
  and is all of the freight at the finish. Picking those dates from the facts is only tested.
- A tank uses up each purchase before it touches the next, and charges a used-up purchase exactly what
  it cost. Fuel beyond what's aboard is counted as short, and always costs more than nothing. Feeding
  the tank a ship's facts in order, and adding up its answers by voyage and month, is only tested.
- No route removes a fact, or changes one except to mark it as amended, once.
- The permission check lets a ship's key post only for its own ship, and see no charge or purchase.
  That the routes call it is only tested.

Checked on every write: only a controller closes a month, only an admin changes keys, a correction
names the fact that was just posted, and no two standing facts are duplicates.

Only tested: the amount of each correction and the reports' figures, against a slow model of the
rules; month ends in Singapore time; the other permissions; races, crashes and retries; and the
quotas.
