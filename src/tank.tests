fn empty_tank() -> Tank { Tank(Delivery { tonnes: 1, cost: 700 }) }

test "the oldest purchase is burned first" {
  var tank = empty_tank()
  tank.fill(Delivery { tonnes: 100, cost: 50_000 })
  tank.fill(Delivery { tonnes: 100, cost: 60_000 })
  expect tank.burn(80) == Fuel { tonnes: 80, cost: 40_000 }
  expect tank.burn(30) == Fuel { tonnes: 30, cost: 16_000 }
}

test "a purchase that is used up has been charged to the cent" {
  var tank = empty_tank()
  tank.fill(Delivery { tonnes: 3, cost: 1000 })
  expect [tank.burn(1).cost, tank.burn(1).cost, tank.burn(1).cost] == [333.33, 333.34, 333.33]
}

test "a shortfall is priced like the latest purchase, and doesn't use up the next" {
  var tank = empty_tank()
  tank.fill(Delivery { tonnes: 10, cost: 5000 })
  tank.fill(Delivery { tonnes: 10, cost: 6000 })
  expect tank.burn(25) == Fuel { tonnes: 25, cost: 14_000, short_tonnes: 5, short_cost: 3000 }
  tank.fill(Delivery { tonnes: 10, cost: 4000 })
  expect tank.burn(10) == Fuel { tonnes: 10, cost: 4000 }
}

test "before any purchase, even a kilogram has the fallback price" {
  var tank = empty_tank()
  expect tank.burn(0.001)
    == Fuel { tonnes: 0.001, cost: 0.70, short_tonnes: 0.001, short_cost: 0.70 }
}
