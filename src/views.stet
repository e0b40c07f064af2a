// How facts and figures are sent, in every reply that has them.
import json { Json }
import time { YearMonth }
import ./amounts { Figures, Money, Tonnes }
import ./facts { Amendment, Event, Fact }
import ./reports { Line }
import ./state { Entry, State }

// This is part of a closed month's corrections, so it has only what can never change.
pub data FactView is Json {
  id: Text,
  ship: Text,
  event: Event,
  posted_by: Text,
  posted_at: Moment,
  replaces: Text? = none,
  withdraws: Text? = none,
  reason: Text? = none,
}

pub fn fact(id: Str, row: Fact) -> FactView {
  Fact { ship, event, posted_by, posted_at, .. } = row
  view = FactView { id, ship, event, posted_by, posted_at }
  Amendment { fact: amended, reason, is_withdrawal } = row.amends else return view
  if is_withdrawal { return FactView { ..view, withdraws: amended, reason } }
  FactView { ..view, replaces: amended, reason }
}

pub data FiguresView is Json {
  revenue: Money,
  fuel_cost: Money,
  expenses: Money,
  accrued: Money,
  profit: Money,
  fuel_tonnes: Tonnes,
  short_tonnes: Tonnes,
  short_cost: Money,
}

pub fn figures(of: Figures) -> FiguresView {
  claim result.revenue == of.revenue and result.fuel_cost == of.fuel.cost
  claim result.expenses == of.expenses and result.accrued == of.accrued
  claim result.profit.units == result.revenue.units - result.fuel_cost.units - result.expenses.units
  claim result.short_tonnes == of.fuel.short_tonnes and result.short_cost == of.fuel.short_cost

  FiguresView {
    revenue: of.revenue,
    fuel_cost: of.fuel.cost,
    expenses: of.expenses,
    accrued: of.accrued,
    profit: of.revenue - of.fuel.cost - of.expenses,
    fuel_tonnes: of.fuel.tonnes,
    short_tonnes: of.fuel.short_tonnes,
    short_cost: of.fuel.short_cost,
  }
}

pub data LineView is Json {
  own: FiguresView,
  corrections: FiguresView,
  total: FiguresView,
  has_shortfall: Bool,
}

pub fn line(of: Line) -> LineView {
  claim result.has_shortfall == of.has_shortfall
  claim result.has_shortfall
    or [result.own, result.corrections, result.total].all(it => it.short_tonnes <= 0)

  LineView {
    own: figures(of.own),
    corrections: figures(of.corrections),
    total: figures(of.total()),
    has_shortfall: of.has_shortfall,
  }
}

pub data Correction is Json { month: YearMonth, voyage: Text, change: FiguresView, cause: FactView }

// Returns none if the entry isn't a correction.
pub fn correction(state: State, month: YearMonth, entry: Entry) -> Correction? {
  id = try entry.cause
  cause = state.facts.get(id) else panic("a fact is never removed")
  Correction { month, voyage: entry.voyage, change: figures(entry.figures), cause: fact(id, cause) }
}
