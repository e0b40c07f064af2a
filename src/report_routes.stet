// The office reads the figures.
import error
import json { Json }
import time { YearMonth }
import server/http { Request, SignedIn }
import server/verbs { Verbs }
import ./access
import ./amounts { Money, Tonnes }
import ./fuel
import ./names { Code }
import ./paging { Page, Wanted }
import ./state { database }
import ./views { Correction }

pub fn add_routes(edit router: http.Router<Text>) {
  router.read("GET /months/:month/corrections", list_month_corrections)
  router.read("GET /voyages/:voyage/corrections", list_voyage_corrections)
  router.read("GET /ships/:ship/fuel", show_fuel)
}

fn list_month_corrections(
  caller: SignedIn<Text>,
  request: Request,
  month: YearMonth,
  wanted: Wanted,
) -> Page<Correction> {
  database.read(request, state => {
    access.holder(state, caller.id).permit(:see_figures)
    entries = state.entries.all().under(month)
    page =
      entries.page(wanted.cursor, wanted.limit, (_, entry) => views.correction(state, month, entry))
    Page { items: page.items, next: page.next }
  })
}

fn list_voyage_corrections(
  caller: SignedIn<Text>,
  request: Request,
  voyage: Code,
  wanted: Wanted,
) -> Page<Correction> {
  database.read(request, state => {
    access.holder(state, caller.id).permit(:see_figures)
    _ = error.found(state.voyages.get(voyage))
    entries = state.entries.all_with_key(it => it.voyage, voyage)
    page = entries.page(
      wanted.cursor,
      wanted.limit,
      ((month, _), entry) => views.correction(state, month, entry),
    )
    Page { items: page.items, next: page.next }
  })
}

data Aboard { fact: Text, tonnes: Tonnes, value: Money }
data Shortfall { fact: Text, voyage: Text, at: Moment, short_tonnes: Tonnes, short_cost: Money }
data FuelReport is Json { ship: Text, aboard: List<Aboard>, shortfalls: List<Shortfall> }

fn show_fuel(caller: SignedIn<Text>, request: Request, ship: Code) -> FuelReport {
  database.read(request, state => {
    access.holder(state, caller.id).permit(:see_figures)
    _ = error.found(state.ships.get(ship))
    history = fuel.history(state, ship)

    var aboard = List<Aboard>()
    for at, lot in history.tank.lots {
      if lot.left() == 0 { continue }
      aboard.push(Aboard {
        fact: history.purchases[at],
        tonnes: lot.left(),
        value: lot.bought.cost - lot.charged,
      })
    }

    shortfalls = history.burns
      .filter(priced => priced.fuel.short_tonnes > 0)
      .map(priced => Shortfall {
        fact: priced.fact,
        voyage: priced.burn.voyage,
        at: priced.burn.at,
        short_tonnes: priced.fuel.short_tonnes,
        short_cost: priced.fuel.short_cost,
      })

    FuelReport { ship, aboard, shortfalls }
  })
}
