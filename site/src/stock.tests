const pore = 0
const grain = 1

// One cell of fresh liquid beside one cell of graphite.
fn surface(lithium: Int) -> Stock {
  var stock = Stock()
  stock.renew(pore, :liquid)
  stock.renew(grain, :graphite)
  stock.trade_with_cathode(grain, lithium)
  stock
}

test "lithium that arrives no faster than the surface can take it all goes in" {
  var stock = surface(84_000)
  expect stock.deliver(pore, grain, 1000, :warm) == 1000
  expect stock.cells[grain] == Cell { material: :graphite, lithium: 85_000 }
  expect stock.cells[pore].lithium == liquid_level - 1000
}

test "only the excess plates" {
  var stock = surface(84_000)
  expect stock.deliver(pore, grain, 1001, :warm) == 1001
  expect stock.cells[grain] == Cell { material: :graphite, lithium: 85_000, metal: 1 }
}

test "in the cold, a surface takes a thirty-second of its room, rounded down, and the rest plates" {
  var stock = surface(83_969)
  expect stock.deliver(pore, grain, 1000, :cold) == 1000
  expect stock.cells[grain] == Cell { material: :graphite, lithium: 84_469, metal: 500 }
}

test "a full cell takes no more, by any route" {
  var stock = surface(capacity + 5)
  _ = stock.deliver(pore, grain, 70, :warm)
  expect stock.move(pore, grain, 9) == 0
  stock.absorb_metal(grain, 9)
  expect stock.cells[grain] == Cell { material: :graphite, lithium: capacity, metal: 70 }
}

test "metal soaks in once there is room" {
  var stock = surface(capacity)
  _ = stock.deliver(pore, grain, 70, :warm)
  _ = stock.move(grain, pore, 50)
  stock.absorb_metal(grain, 60)
  expect stock.cells[grain] == Cell { material: :graphite, lithium: capacity, metal: 20 }
}

test "erasing a plated grain returns its lithium and its metal to the cathode" {
  var stock = surface(capacity)
  _ = stock.deliver(pore, grain, 70, :warm)
  stock.renew(grain, :liquid)
  expect stock.cathode == supply - 2 * liquid_level + 70
}

// What a full cell with 71 units of metal gives in a drain, and then its lithium, metal and dead.
fn drained(wanted: Int) -> (Int, Int, Int, Int) {
  var stock = surface(capacity)
  _ = stock.deliver(pore, grain, 71, :warm)
  given = stock.release(grain, pore, wanted, true)
  (given, stock.cells[grain].lithium, stock.cells[grain].metal, stock.cells[grain].dead)
}

test drained {
  -5 => (0, 100_000, 71, 0)
  10 => (10, 100_000, 51, 10)
  35 => (35, 100_000, 1, 35)
  36 => (36, 100_000, 0, 35)
  50 => (50, 99_986, 0, 35)
}

test "a drain does to a cell just what it would do a unit at a time" (
  plated: u8,
  held: u8,
  wanted: u8,
) {
  var stock = surface(capacity)
  _ = stock.deliver(pore, grain, plated, :warm)
  stock.trade_with_cathode(grain, Int(held) - capacity)

  var lithium = Int(held), metal = Int(plated), dead = 0, given = 0
  while given < wanted and lithium + metal > 0 {
    given += 1
    if metal == 0 {
      lithium -= 1
      continue
    }

    metal -= 1
    if metal > 0 { (metal, dead) = (metal - 1, dead + 1) }
  }

  expect stock.release(grain, pore, wanted, true) == given
  expect stock.cells[grain] == Cell { material: :graphite, lithium, metal, dead }
}

test "outside a drain, a cell gives lithium from its graphite and keeps its metal" {
  var stock = surface(capacity)
  _ = stock.deliver(pore, grain, 70, :warm)
  expect stock.release(grain, pore, 50, false) == 50
  expect stock.cells[grain] == Cell { material: :graphite, lithium: capacity - 50, metal: 70 }
}

test "emptying keeps the dead lithium, even if the cathode then can't fill every pore" {
  var stock = surface(capacity)
  for spot in 2..cell_count { stock.renew(spot, :liquid) }
  stock.trade_with_cathode(pore, supply)
  for spot in 2..cell_count { _ = stock.move(spot, pore, supply) }
  _ = stock.deliver(pore, grain, 1_400_000_000, :warm)
  _ = stock.release(grain, pore, 700_000_000, true)
  stock.empty()
  expect stock.cells[grain] == Cell { material: :graphite, dead: 700_000_000 }
  expect stock.cathode == 0 and stock.cells.sum(Cell.total) == supply
}
