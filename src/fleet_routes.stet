// Clerks register the ships and the voyages that facts are about, and change a voyage's route.
import error
import json { Json }
import server/http { Created, Reply, Request, Response, SignedIn }
import server/verbs { Verbs }
import ./access
import ./amounts { PricePerTonne }
import ./names { Code }
import ./paging { Page, Wanted }
import ./quotas
import ./refusals
import ./route_changes
import ./state { database, Ship }
import ./voyage { Voyage }

pub fn add_routes(edit router: http.Router<Text>) {
  router.write("POST /ships", add_ship)
  router.read("GET /ships", list_ships)
  router.write("POST /voyages", add_voyage)
  router.write("POST /voyages/:voyage/route", change_route)
}

data NamedShip is Json { ship: Code, fallback_price: PricePerTonne }

fn add_ship(caller: SignedIn<Text>, request: Request, new: NamedShip) -> Response {
  database.write(request, caller, (state, tx) => {
    access.holder(state, tx.user_id).permit(:manage_fleet)
    if state.ships.has(new.ship) { fail refusals.name_taken() }
    state.ships.insert(new.ship, Ship { fallback_price: new.fallback_price })
    Created(new).respond()
  })
}

fn list_ships(caller: SignedIn<Text>, request: Request, wanted: Wanted) -> Page<NamedShip> {
  access.read_as_office(caller, request, state => {
    page = state.ships.all().page(wanted.cursor, wanted.limit, (name, ship) => {
      NamedShip { ship: name, fallback_price: ship.fallback_price }
    })

    Page { items: page.items, next: page.next }
  })
}

data NamedVoyage is Json { voyage: Code, ship: Code, route: Code }

fn add_voyage(caller: SignedIn<Text>, request: Request, new: NamedVoyage) -> Response {
  database.write(request, caller, (state, tx) => {
    access.holder(state, tx.user_id).permit(:manage_fleet)
    if not state.ships.has(new.ship) { fail refusals.unknown_ship() }
    if state.voyages.has(new.voyage) { fail refusals.name_taken() }
    count = state.voyages.count_by(it => it.ship, new.ship)
    quotas.check(count < quotas.voyages_per_ship, "the ship has too many voyages")
    state.voyages.insert(new.voyage, Voyage { ship: new.ship, route: new.route })
    Created(new).respond()
  })
}

data NewRoute is Json { route: Code }

// The name and the body are looked at last, so that anyone but a clerk gets 403 whatever they send.
fn change_route(
  caller: SignedIn<Text>,
  request: Request,
  voyage: Str,
  new: http.Later<NewRoute>,
) -> Response {
  database.write(request, caller, (state, tx) => {
    access.holder(state, tx.user_id).permit(:manage_fleet)
    code = error.found(Code.of(voyage))
    ship = error.found(state.voyages.get(code)).ship
    route = new.read().route
    route_changes.change(edit state, code, route)
    http.json_of(200, NamedVoyage { voyage: code, ship, route })
  })
}
