// Money and fuel. Money is rounded only by `share` here and by `tank.estimate`, and fuel never is.

pub type Money = Decimal(2)
pub type Tonnes = Decimal(3)

// The least is a cent a kilogram. The most keeps an estimate at this price far from overflowing.
pub type PricePerTonne = Money where 10 <= it <= 100_000

// Fuel that was burned. `short_tonnes` is the part of `tonnes` that no recorded purchase covers,
// and `short_cost` is the part of `cost` that was estimated for it.
pub data Fuel {
  tonnes: Tonnes = 0,
  cost: Money = 0,
  short_tonnes: Tonnes = 0,
  short_cost: Money = 0,
}

pub fn Fuel.plus(self, other: Fuel) -> Fuel {
  Fuel {
    tonnes: @tonnes + other.tonnes,
    cost: @cost + other.cost,
    short_tonnes: @short_tonnes + other.short_tonnes,
    short_cost: @short_cost + other.short_cost,
  }
}

pub fn Fuel.minus(self, other: Fuel) -> Fuel {
  Fuel {
    tonnes: @tonnes - other.tonnes,
    cost: @cost - other.cost,
    short_tonnes: @short_tonnes - other.short_tonnes,
    short_cost: @short_cost - other.short_cost,
  }
}

// Whether some fuel was burned, and neither it nor its short part was free.
pub spec fn Fuel.is_paid_for(self) -> Bool {
  0 <= @short_tonnes <= @tonnes
    and @tonnes > 0
    and 0 <= @short_cost <= @cost
    and @cost > 0
    and (@short_cost > 0) == (@short_tonnes > 0)
}

// The part that came from recorded purchases.
pub spec fn Fuel.covered_kilograms(self) -> Int { @tonnes.units - @short_tonnes.units }
pub spec fn Fuel.covered_cents(self) -> Int { @cost.units - @short_cost.units }

// Lets one claim speak of each of a Fuel's four amounts.
pub type Measure = tonnes | cost | short_tonnes | short_cost

pub spec fn Fuel.units(self, measure: Measure) -> Int {
  match measure {
    :tonnes => @tonnes.units
    :cost => @cost.units
    :short_tonnes => @short_tonnes.units
    :short_cost => @short_cost.units
  }
}

// What the books record of a voyage. `accrued` is the part of `expenses` that comes from accruals.
pub data Figures {
  revenue: Money = 0,
  fuel: Fuel = Fuel {},
  expenses: Money = 0,
  accrued: Money = 0,
}

pub fn Figures.plus(self, other: Figures) -> Figures {
  Figures {
    revenue: @revenue + other.revenue,
    fuel: @fuel.plus(other.fuel),
    expenses: @expenses + other.expenses,
    accrued: @accrued + other.accrued,
  }
}

pub fn Figures.minus(self, other: Figures) -> Figures {
  Figures {
    revenue: @revenue - other.revenue,
    fuel: @fuel.minus(other.fuel),
    expenses: @expenses - other.expenses,
    accrued: @accrued - other.accrued,
  }
}

pub fn Figures.is_zero(self) -> Bool { self == Figures {} }

// Lets one claim speak of each of the seven amounts.
pub type Amount = revenue | fuel(Measure) | expenses | accrued

pub spec fn Figures.units(self, amount: Amount) -> Int {
  match amount {
    :revenue => @revenue.units
    :fuel(measure) => @fuel.units(measure)
    :expenses => @expenses.units
    :accrued => @accrued.units
  }
}

pub proof fn same_figures(a: Figures, b: Figures) {
  require every amount: Amount { a.units(amount) == b.units(amount) }
  claim a == b

  prove a.units(:revenue) == b.units(:revenue)
  prove a.units(:expenses) == b.units(:expenses) and a.units(:accrued) == b.units(:accrued)
  prove every measure: Measure { a.units(:fuel(measure)) == b.units(:fuel(measure)) }
}

// Returns `part / whole` of `total`, to the nearest cent. Callers take the difference between two
// running shares, and never add up rounded pieces, so no cent is gained or lost.
pub fn share(total: Money, part: Int, whole: Int) -> Money {
  require 0 <= part <= whole and whole > 0
  claim is_share(result, total, part, whole)

  total.mul_div(part, whole, :half_up) else panic("a share is no larger than its total")
}

// Whether `amount` is within half a cent of `part / whole` of `total`.
pub spec fn is_share(amount: Money, total: Money, part: Int, whole: Int) -> Bool {
  -whole <= 2 * (amount.units * whole - total.units * part) <= whole
}

expect share(100.00, 1, 3) == 33.33 and share(100.00, 2, 3) == 66.67
expect share(0.01, 1, 2) == 0.01 and share(-0.01, 1, 2) == -0.01
