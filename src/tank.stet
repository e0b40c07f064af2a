// A ship's stock of fuel, which is used up in the order that it came aboard.
import ./amounts { Fuel, Money, Tonnes }

// Fuel costs at least a cent a kilogram, so that no burn is rounded down to nothing.
pub data Delivery { tonnes: Tonnes, cost: Money } where 0 < tonnes.units <= cost.units

// One purchase, with how much of it has been burned and what that has been charged.
pub type Lot {
  pub readonly bought: Delivery,
  pub readonly used: Tonnes = 0,
  pub readonly charged: Money = 0,
}
  claim 0 <= @used <= @bought.tonnes
  claim amounts.is_share(@charged, @bought.cost, @used.units, @bought.tonnes.units)
  claim if @used == @bought.tonnes { @charged == @bought.cost }

pub fn Lot.left(self) -> Tonnes { @bought.tonnes - @used }

// Returns what `tonnes` more of this lot costs.
fn Lot.draw(edit self, tonnes: Tonnes) -> Money {
  require 0 < tonnes <= @left()
  claim @bought == old @bought and @used == old @used + tonnes
  claim @charged == old @charged + result
  claim result > 0

  used = @used + tonnes
  charged = amounts.share(@bought.cost, used.units, @bought.tonnes.units)
  cost = charged - @charged
  self = Lot { bought: @bought, used, charged }
  cost
}

pub type Tank {
  pub readonly lots: List<Lot> = [],  // oldest first
  oldest_aboard: Size = 0,
  fallback: Delivery,  // prices a shortfall until the first purchase
}
  claim @oldest_aboard <= @lots.size
  // A lot is only touched once every older one has been used up.
  claim every at in 0..@oldest_aboard { @lots[at].used == @lots[at].bought.tonnes }
  claim every at in @oldest_aboard + 1..@lots.size { @lots[at].used == 0 }
  claim if @oldest_aboard < @lots.size {
    @lots[@oldest_aboard].used < @lots[@oldest_aboard].bought.tonnes
  }

pub fn Tank.new(fallback: Delivery) -> Tank { Tank { fallback } }

pub fn Tank.fill(edit self, bought: Delivery) {
  claim @lots == old @lots + [Lot { bought }]

  @lots.push(Lot { bought })
}

fn Tank.price_guide(self) -> Delivery { @lots.last()?.bought else @fallback }

pub fn Tank.burn(edit self, tonnes: Tonnes) -> Fuel {
  require tonnes > 0
  claim result.tonnes == tonnes

  // What was aboard is charged as the lots are, and the rest is flagged.
  claim result.short_tonnes.units == max(tonnes.units - aboard(old @lots), 0)
  claim aboard(@lots) == aboard(old @lots) - (tonnes.units - result.short_tonnes.units)
  claim result.cost.units - result.short_cost.units == charged(@lots) - charged(old @lots)
  claim @lots.size == (old @lots).size
  claim every at in 0..@lots.size { @lots[at].bought == (old @lots)[at].bought }

  // A shortfall is priced like the latest purchase.
  claim amounts.is_share(
    result.short_cost,
    @price_guide().cost,
    result.short_tonnes.units,
    @price_guide().tonnes.units,
  )

  // Nothing is free.
  claim result.cost > 0
  claim (result.short_cost > 0) == (result.short_tonnes > 0)
  claim result.is_paid_for()

  var short = tonnes, cost: Money = 0
  while short > 0 and @oldest_aboard < @lots.size {
    invariant 0 <= short <= tonnes and cost >= 0 and (cost > 0 or short == tonnes)

    drawn = min(short, @lots[@oldest_aboard].left())
    cost += @lots[@oldest_aboard].draw(drawn)
    short -= drawn
    if @lots[@oldest_aboard].left() == 0 { @oldest_aboard += 1 }
  }

  short_cost = estimate(@price_guide(), short)
  Fuel { tonnes, cost: cost + short_cost, short_tonnes: short, short_cost }
}

// Returns what `tonnes` would cost at the price of `like`.
fn estimate(like: Delivery, tonnes: Tonnes) -> Money {
  require tonnes >= 0
  claim amounts.is_share(result, like.cost, tonnes.units, like.tonnes.units)
  claim (result > 0) == (tonnes > 0) and result >= 0

  like.cost.mul_div(tonnes.units, like.tonnes.units, :half_up)
    else panic("prices and burns are limited")
}

pub spec fn aboard(lots: [Lot]) -> Int { lots.sum(lot => lot.bought.tonnes.units - lot.used.units) }
pub spec fn paid(lots: [Lot]) -> Int { lots.sum(lot => lot.bought.cost.units) }
pub spec fn charged(lots: [Lot]) -> Int { lots.sum(lot => lot.charged.units) }
