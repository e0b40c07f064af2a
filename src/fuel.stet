// Prices a ship's burns, by running all of its purchases and burns through a Tank. Starting from
// the beginning each time means that a late fact needs no special case.
import time { YearMonth }
import ./amounts { Fuel, Measure, Money, PricePerTonne, Tonnes }
import ./facts { Burn, Event, Fact, Facts, Purchase }
import ./months
import ./state { Ships, State }
import ./tank { Delivery, Tank }
import ./voyage { MonthFuel }

pub data PricedBurn { fact: Text, burn: Burn, fuel: Fuel }

// `purchases` has the id of the fact for each of the tank's lots.
pub data History { tank: Tank, purchases: List<Text> = [], burns: List<PricedBurn> = [] }

pub fn history(ships: Ships, all: Facts, ship: Str) -> History {
  claim if facts.fuel_facts(all, ship) returns rows {
    result.burns.map(priced => (priced.fact, priced.burn)) == burns_in(rows)
      and result.purchases == purchases_in(rows).map(bought => bought.0)
      and every at in 0..result.burns.size { is_covered_as_far_as_bought(rows, result.burns, at) }
  }

  row = ships.get(ship) else panic("the ship is registered")
  price(facts.fuel_facts(all, ship), row.fallback_price)
}

fn price(take rows: List<(Text, Fact)>, fallback: PricePerTonne) -> History {
  proved require facts.is_in_time_order(rows)

  // Each burn is priced once, and each purchase is one lot.
  claim result.burns.map(priced => (priced.fact, priced.burn)) == burns_in(old rows)
  claim result.purchases == purchases_in(old rows).map(bought => bought.0)
  claim result.purchases.size == result.tank.lots.size
  claim every at, bought in purchases_in(old rows) {
    result.tank.lots[at].bought.tonnes == bought.1.tonnes
      and result.tank.lots[at].bought.cost == bought.1.cost
  }

  claim every priced in result.burns {
    priced.fuel.tonnes == priced.burn.tonnes and priced.fuel.is_paid_for()
  }

  // What was bought has been charged to a burn or is still aboard, to the kilogram and the cent.
  claim (old rows).sum(row => tonnes_bought(row.1.event))
    == drawn(result.burns) + tank.aboard(result.tank.lots)
  claim (old rows).sum(row => cost_bought(row.1.event))
    == charged(result.burns) + tank.paid(result.tank.lots) - tank.charged(result.tank.lots)

  // Fuel is short exactly when the purchases that had been delivered by then are used up.
  claim every at in 0..result.burns.size { is_covered_as_far_as_bought(old rows, result.burns, at) }

  spec all = rows
  var past = History { tank: Tank(Delivery { tonnes: 1, cost: fallback }) }
  for done, (id, fact) in take rows {
    invariant past.burns.map(priced => (priced.fact, priced.burn)) == burns_in(all[..done])
    invariant past.purchases == purchases_in(all[..done]).map(bought => bought.0)
    invariant past.purchases.size == past.tank.lots.size
    invariant every at, bought in purchases_in(all[..done]) {
      past.tank.lots[at].bought.tonnes == bought.1.tonnes
        and past.tank.lots[at].bought.cost == bought.1.cost
    }

    invariant every priced in past.burns {
      priced.fuel.tonnes == priced.burn.tonnes and priced.fuel.is_paid_for()
    }

    invariant all[..done].sum(row => tonnes_bought(row.1.event))
      == drawn(past.burns) + tank.aboard(past.tank.lots)
    invariant all[..done].sum(row => cost_bought(row.1.event))
      == charged(past.burns) + tank.paid(past.tank.lots) - tank.charged(past.tank.lots)
    invariant every at in 0..past.burns.size { is_covered_as_far_as_bought(all, past.burns, at) }

    match take fact.event {
      :purchase(purchase) => {
        past.tank.fill(Delivery { tonnes: purchase.tonnes, cost: purchase.cost })
        past.purchases.push(id)
      }
      :burn(burn) => {
        proof bought_before_burn(all, done, burn)
        fuel = past.tank.burn(burn.tonnes)
        past.burns.push(PricedBurn { fact: id, burn, fuel })
      }
      else => panic("the index has only purchases and burns")
    }
  }

  past
}

spec fn burns_in(rows: [(Text, Fact)]) -> [(Text, Burn)] {
  rows.filter_map(row => if row.1.event is :burn(burn) { some((row.0, burn)) } else { none })
}

spec fn purchases_in(rows: [(Text, Fact)]) -> [(Text, Purchase)] {
  rows.filter_map(row => if row.1.event is :purchase(purchase) {
    some((row.0, purchase))
  } else {
    none
  })
}

spec fn tonnes_bought(event: Event) -> Int {
  if event is :purchase(purchase) { purchase.tonnes.units } else { 0 }
}

spec fn cost_bought(event: Event) -> Int {
  if event is :purchase(purchase) { purchase.cost.units } else { 0 }
}

spec fn bought_by(rows: [(Text, Fact)], time: Moment) -> Int {
  rows.sum(row => if row.1.event is :purchase(purchase) and purchase.at <= time {
    purchase.tonnes.units
  } else {
    0
  })
}

// The kilograms that the burns took from purchases, and the cents that they were charged for those.
spec fn drawn(burns: [PricedBurn]) -> Int { burns.sum(priced => priced.fuel.covered_kilograms()) }

spec fn charged(burns: [PricedBurn]) -> Int { burns.sum(priced => priced.fuel.covered_cents()) }

spec fn is_covered_as_far_as_bought(rows: [(Text, Fact)], burns: [PricedBurn], at: Int) -> Bool {
  priced = burns.get(at) else return false
  left = bought_by(rows, priced.burn.at) - drawn(burns[..at])
  priced.fuel.short_tonnes.units == max(priced.burn.tonnes.units - left, 0)
}

proof fn bought_before_burn(rows: [(Text, Fact)], at: Size, burn: Burn) {
  require facts.is_in_time_order(rows), at < rows.size, rows[at].1.event == :burn(burn)
  claim bought_by(rows, burn.at) == rows[..at].sum(row => tonnes_bought(row.1.event))
}

pub fn History.by_voyage(self) -> Map<Text, List<MonthFuel>> {
  // Each burn is counted once, for its own voyage and in its own month.
  claim every code: Text {
    every month: YearMonth {
      every measure: Measure {
        in_month(result.get(code) else [], month, measure)
          == burned_in(@burns, code, month, measure)
      }
    }
  }

  claim every code: Text {
    (result.get(code) else []).is_empty() == has_none_for(@burns, code)
  }

  claim charged_to(result) == charged(@burns) and drawn_by(result) == drawn(@burns)
  claim if every priced in @burns { priced.fuel.is_paid_for() } { are_paid_for(result) }
  claim if every priced in @burns { priced.fuel.is_paid_for() } {
    every code: Text {
      has_short(result.get(code) else []) == any_short(@burns, code)
    }
  }

  var voyages = Map<Text, List<MonthFuel>>()
  for done, priced in @burns {
    invariant every code: Text {
      every month: YearMonth {
        every measure: Measure {
          in_month(voyages.get(code) else [], month, measure)
            == burned_in(@burns[..done], code, month, measure)
        }
      }
    }

    invariant every code: Text {
      (voyages.get(code) else []).is_empty() == has_none_for(@burns[..done], code)
    }

    invariant charged_to(voyages) == charged(@burns[..done])
      and drawn_by(voyages) == drawn(@burns[..done])
    invariant if every each in @burns { each.fuel.is_paid_for() } { are_paid_for(voyages) }
    invariant if every each in @burns { each.fuel.is_paid_for() } {
      every code: Text {
        has_short(voyages.get(code) else []) == any_short(@burns[..done], code)
      }
    }

    add(
      edit voyages.get_or_insert(priced.burn.voyage, []),
      months.containing(priced.burn.at),
      priced.fuel,
    )
  }

  voyages
}

// Burns come in order of time, so only the last month can be this one.
fn add(edit burned: List<MonthFuel>, month: YearMonth, fuel: Fuel) {
  claim every other: YearMonth {
    every measure: Measure {
      in_month(burned, other, measure)
        == in_month(old burned, other, measure)
          + if other == month { fuel.units(measure) } else { 0 }
    }
  }

  claim burned.sum(part => part.fuel.covered_cents())
    == (old burned).sum(part => part.fuel.covered_cents()) + fuel.covered_cents()
  claim burned.sum(part => part.fuel.covered_kilograms())
    == (old burned).sum(part => part.fuel.covered_kilograms()) + fuel.covered_kilograms()
  claim if fuel.is_paid_for() and (old burned).all(part => part.fuel.is_paid_for()) {
    burned.all(part => part.fuel.is_paid_for())
      and has_short(burned) == (has_short(old burned) or fuel.short_tonnes > 0)
  }

  if burned.last()?.month != month { return burned.push(MonthFuel { month, fuel }) }
  edit latest = burned[burned.size - 1]
  latest.fuel = latest.fuel.plus(fuel)
}

spec fn in_month(burned: [MonthFuel], month: YearMonth, measure: Measure) -> Int {
  burned.sum(part => if part.month == month { part.fuel.units(measure) } else { 0 })
}

spec fn burned_in(burns: [PricedBurn], code: Text, month: YearMonth, measure: Measure) -> Int {
  burns.sum(priced => if priced.burn.voyage == code and months.containing(priced.burn.at) == month {
    priced.fuel.units(measure)
  } else {
    0
  })
}

spec fn charged_to(voyages: Map<Text, List<MonthFuel>>) -> Int {
  voyages.values().sum(burned => burned.sum(part => part.fuel.covered_cents()))
}

spec fn drawn_by(voyages: Map<Text, List<MonthFuel>>) -> Int {
  voyages.values().sum(burned => burned.sum(part => part.fuel.covered_kilograms()))
}

spec fn are_paid_for(voyages: Map<Text, List<MonthFuel>>) -> Bool {
  every _, burned in voyages { burned.all(part => part.fuel.is_paid_for()) }
}

spec fn has_short(burned: [MonthFuel]) -> Bool { burned.any(part => part.fuel.short_tonnes > 0) }

pub spec fn any_short(burns: [PricedBurn], code: Text) -> Bool {
  burns.any(priced => priced.burn.voyage == code and priced.fuel.short_tonnes > 0)
}

pub spec fn has_none_for(burns: [PricedBurn], code: Text) -> Bool {
  burns.all(priced => priced.burn.voyage != code)
}

pub data Aboard { fact: Text, tonnes: Tonnes, value: Money }

// What is left of each purchase that hasn't been used up.
pub fn History.aboard(self) -> List<Aboard> {
  claim result.sum(left => left.tonnes.units) == tank.aboard(@tank.lots)
  claim result.sum(left => left.value.units) == tank.paid(@tank.lots) - tank.charged(@tank.lots)

  var aboard = List<Aboard>()
  for at, lot in @tank.lots {
    if lot.left() == 0 { continue }
    aboard.push(Aboard {
      fact: @purchases[at],
      tonnes: lot.left(),
      value: lot.bought.cost - lot.charged,
    })
  }

  aboard
}

pub data Shortfall { fact: Text, voyage: Text, at: Moment, short_tonnes: Tonnes, short_cost: Money }

pub fn History.shortfalls(self) -> List<Shortfall> {
  claim every priced in @burns {
    if priced.fuel.short_tonnes > 0 {
      any listed in result { listed.is_of(priced) }
    }
  }

  claim every listed in result {
    listed.short_tonnes > 0 and any priced in @burns { listed.is_of(priced) }
  }

  claim result.size == @burns.count(priced => priced.fuel.short_tonnes > 0)

  @burns.filter(priced => priced.fuel.short_tonnes > 0).map(priced => Shortfall {
    fact: priced.fact,
    voyage: priced.burn.voyage,
    at: priced.burn.at,
    short_tonnes: priced.fuel.short_tonnes,
    short_cost: priced.fuel.short_cost,
  })
}

spec fn Shortfall.is_of(self, priced: PricedBurn) -> Bool {
  @fact == priced.fact
    and @voyage == priced.burn.voyage
    and @at == priced.burn.at
    and @short_tonnes == priced.fuel.short_tonnes
    and @short_cost == priced.fuel.short_cost
}

// A ship's purchases equal what its voyages were charged from them plus what is still aboard.
pub proof fn purchases_add_up(state: State, ship: Str) {
  claim if history(state.ships, state.facts, ship) returns past
      and past.by_voyage() returns voyages
      and past.aboard() returns aboard
      and facts.fuel_facts(state.facts, ship) returns rows {
    rows.sum(row => cost_bought(row.1.event))
        == charged_to(voyages) + aboard.sum(left => left.value.units)
      and rows.sum(row => tonnes_bought(row.1.event))
        == drawn_by(voyages) + aboard.sum(left => left.tonnes.units)
  }
}
