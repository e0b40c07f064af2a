// Prices a ship's burns, by running all of its purchases and burns through a Tank. Starting from
// the beginning each time means that a late fact needs no special case.
import ./amounts { Fuel, PricePerTonne }
import ./facts { Burn, Event, Fact, Purchase }
import ./months
import ./state { State }
import ./tank { Delivery, Tank }
import ./voyage { MonthFuel }

pub data PricedBurn { fact: Text, burn: Burn, fuel: Fuel }

// `purchases` has the id of the fact for each of the tank's lots.
pub data History { tank: Tank, purchases: List<Text> = [], burns: List<PricedBurn> = [] }

pub fn history(state: State, ship: Str) -> History {
  row = state.ships.get(ship) else panic("the ship is registered")
  price(facts.fuel_facts(state.facts, ship), row.fallback_price)
}

fn price(rows: [(Text, Fact)], fallback: PricePerTonne) -> History {
  proved require facts.is_in_time_order(rows)

  // Each burn is priced once, and each purchase is one lot.
  claim result.burns.map(priced => (priced.fact, priced.burn)) == burns_in(rows)
  claim result.purchases == purchases_in(rows).map(bought => bought.0)
  claim result.purchases.size == result.tank.lots.size
  claim every at, bought in purchases_in(rows) {
    result.tank.lots[at].bought.tonnes == bought.1.tonnes
      and result.tank.lots[at].bought.cost == bought.1.cost
  }

  claim every priced in result.burns {
    priced.fuel.tonnes == priced.burn.tonnes and priced.fuel.is_paid_for()
  }

  // What was bought has been charged to a burn or is still aboard, to the kilogram and the cent.
  claim rows.sum(row => tonnes_bought(row.1.event))
    == drawn(result.burns) + tank.aboard(result.tank.lots)
  claim rows.sum(row => cost_bought(row.1.event))
    == charged(result.burns) + tank.paid(result.tank.lots) - tank.charged(result.tank.lots)

  // Fuel is short exactly when the purchases that had been delivered by then are used up.
  claim every at in 0..result.burns.size { is_covered_as_far_as_bought(rows, result.burns, at) }

  var past = History { tank: Tank(Delivery { tonnes: 1, cost: fallback }) }
  for done, (id, fact) in rows {
    invariant past.burns.map(priced => (priced.fact, priced.burn)) == burns_in(rows[..done])
    invariant past.purchases == purchases_in(rows[..done]).map(bought => bought.0)
    invariant past.purchases.size == past.tank.lots.size
    invariant every at, bought in purchases_in(rows[..done]) {
      past.tank.lots[at].bought.tonnes == bought.1.tonnes
        and past.tank.lots[at].bought.cost == bought.1.cost
    }

    invariant every priced in past.burns {
      priced.fuel.tonnes == priced.burn.tonnes and priced.fuel.is_paid_for()
    }

    invariant rows[..done].sum(row => tonnes_bought(row.1.event))
      == drawn(past.burns) + tank.aboard(past.tank.lots)
    invariant rows[..done].sum(row => cost_bought(row.1.event))
      == charged(past.burns) + tank.paid(past.tank.lots) - tank.charged(past.tank.lots)
    invariant every at in 0..past.burns.size { is_covered_as_far_as_bought(rows, past.burns, at) }

    match fact.event {
      :purchase(purchase) => {
        past.tank.fill(Delivery { tonnes: purchase.tonnes, cost: purchase.cost })
        past.purchases.push(id)
      }
      :burn(burn) => {
        proof bought_before_burn(rows, done, burn)
        past.burns.push(PricedBurn { fact: id, burn, fuel: past.tank.burn(burn.tonnes) })
      }
      else => panic("the index has only purchases and burns")
    }
  }

  past
}

spec fn burns_in(rows: [(Text, Fact)]) -> [(Text, Burn)] {
  rows.filter_map(row => if row.1.event is :burn(burn) { some((row.0, burn)) } else { none })
}

spec fn purchases_in(rows: [(Text, Fact)]) -> [(Text, Purchase)] {
  rows.filter_map(row => if row.1.event is :purchase(purchase) {
    some((row.0, purchase))
  } else {
    none
  })
}

spec fn tonnes_bought(event: Event) -> Int {
  if event is :purchase(purchase) { purchase.tonnes.units } else { 0 }
}

spec fn cost_bought(event: Event) -> Int {
  if event is :purchase(purchase) { purchase.cost.units } else { 0 }
}

spec fn bought_by(rows: [(Text, Fact)], time: Moment) -> Int {
  rows.sum(row => if row.1.event is :purchase(purchase) and purchase.at <= time {
    purchase.tonnes.units
  } else {
    0
  })
}

// The kilograms that the burns took from purchases, and the cents that they were charged for those.
spec fn drawn(burns: [PricedBurn]) -> Int {
  burns.sum(priced => priced.fuel.tonnes.units - priced.fuel.short_tonnes.units)
}

spec fn charged(burns: [PricedBurn]) -> Int {
  burns.sum(priced => priced.fuel.cost.units - priced.fuel.short_cost.units)
}

spec fn is_covered_as_far_as_bought(rows: [(Text, Fact)], burns: [PricedBurn], at: Int) -> Bool {
  priced = burns.get(at) else return false
  left = bought_by(rows, priced.burn.at) - drawn(burns[..at])
  priced.fuel.short_tonnes.units == max(priced.burn.tonnes.units - left, 0)
}

proof fn bought_before_burn(rows: [(Text, Fact)], at: Size, burn: Burn) {
  require facts.is_in_time_order(rows), at < rows.size, rows[at].1.event == :burn(burn)
  claim bought_by(rows, burn.at) == rows[..at].sum(row => tonnes_bought(row.1.event))

  prove bought_by(rows[..at], burn.at) == rows[..at].sum(row => tonnes_bought(row.1.event))
  prove bought_by(rows[at..], burn.at) == 0
}

pub fn History.by_voyage(self) -> Map<Text, List<MonthFuel>> {
  var voyages = Map<Text, List<MonthFuel>>()
  for PricedBurn { burn, fuel, .. } in @burns {
    month = months.containing(burn.at)
    edit burned = voyages.get_or_insert(burn.voyage, [])
    if burned.last()?.month != month { burned.push(MonthFuel { month, fuel: Fuel {} }) }
    edit latest = burned[burned.size - 1]
    latest.fuel = latest.fuel.plus(fuel)
  }

  voyages
}
