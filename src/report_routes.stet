// The office reads the figures.
import error
import json { Json }
import server/http { Request, SignedIn }
import server/verbs { Verbs }
import ./access
import ./amounts { Money, Tonnes }
import ./fuel
import ./names { Code }
import ./state { database }

pub fn add_routes(edit router: http.Router<Text>) {
  router.read("GET /ships/:ship/fuel", show_fuel)
}

data Aboard { fact: Text, tonnes: Tonnes, value: Money }
data Shortfall { fact: Text, voyage: Text, at: Moment, short_tonnes: Tonnes, short_cost: Money }
data FuelReport is Json { ship: Text, aboard: List<Aboard>, shortfalls: List<Shortfall> }

fn show_fuel(caller: SignedIn<Text>, request: Request, ship: Code) -> FuelReport {
  database.read(request, state => {
    access.holder(state, caller.id).permit(:see_figures)
    _ = error.found(state.ships.get(ship))
    history = fuel.history(state, ship)

    var aboard = List<Aboard>()
    for at, lot in history.tank.lots {
      if lot.left() == 0 { continue }
      aboard.push(Aboard {
        fact: history.purchases[at],
        tonnes: lot.left(),
        value: lot.bought.cost - lot.charged,
      })
    }

    shortfalls = history.burns
      .filter(priced => priced.fuel.short_tonnes > 0)
      .map(priced => Shortfall {
        fact: priced.fact,
        voyage: priced.burn.voyage,
        at: priced.burn.at,
        short_tonnes: priced.fuel.short_tonnes,
        short_cost: priced.fuel.short_cost,
      })

    FuelReport { ship, aboard, shortfalls }
  })
}
