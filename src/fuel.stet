// Prices a ship's burns, by running all of its purchases and burns through a Tank. Starting from
// the beginning each time means that a late fact needs no special case.
import ./amounts { Fuel }
import ./facts { Burn }
import ./months
import ./state { State }
import ./tank { Delivery, Tank }
import ./voyage { MonthFuel }

pub data PricedBurn { fact: Text, burn: Burn, fuel: Fuel }

// `purchases` has the id of the fact for each of the tank's lots.
pub data History { tank: Tank, purchases: List<Text> = [], burns: List<PricedBurn> = [] }

pub fn history(state: State, ship: Str) -> History {
  row = state.ships.get(ship) else panic("the ship is registered")
  var past = History { tank: Tank(Delivery { tonnes: 1, cost: row.fallback_price }) }
  for fact in state.facts.all_by(it => it.fuel).under(ship) {
    match fact.value().event {
      :purchase(purchase) => {
        past.tank.fill(Delivery { tonnes: purchase.tonnes, cost: purchase.cost })
        past.purchases.push(fact.key())
      }
      :burn(burn) =>
        past.burns.push(PricedBurn { fact: fact.key(), burn, fuel: past.tank.burn(burn.tonnes) })
      else => panic("the index has only purchases and burns")
    }
  }

  past
}

pub fn History.by_voyage(self) -> Map<Text, List<MonthFuel>> {
  var voyages = Map<Text, List<MonthFuel>>()
  for PricedBurn { burn, fuel, .. } in @burns {
    month = months.containing(burn.at)
    edit burned = voyages.get_or_insert(burn.voyage, [])
    if burned.last()?.month != month { burned.push(MonthFuel { month, fuel: Fuel {} }) }
    edit latest = burned[burned.size - 1]
    latest.fuel = latest.fuel.plus(fuel)
  }

  voyages
}
