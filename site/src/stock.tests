const pore = 0
const grain = 1

// One cell of fresh liquid beside one cell of graphite.
fn surface(lithium: Int) -> Stock {
  var stock = Stock()
  stock.renew(pore, :liquid)
  stock.renew(grain, :graphite)
  stock.trade_with_cathode(grain, lithium)
  stock
}

test "lithium that arrives no faster than the surface can take it all goes in" {
  var stock = surface(84_000)
  expect stock.deliver(pore, grain, 1000) == 1000
  expect stock.cells[grain] == Cell { material: :graphite, lithium: 85_000 }
  expect stock.cells[pore].lithium == liquid_level - 1000
}

test "only the excess plates" {
  var stock = surface(84_000)
  expect stock.deliver(pore, grain, 1001) == 1001
  expect stock.cells[grain] == Cell { material: :graphite, lithium: 85_000, metal: 1 }
}

test "a full cell takes no more, by any route" {
  var stock = surface(capacity + 5)
  _ = stock.deliver(pore, grain, 70)
  expect stock.move(pore, grain, 9) == 0
  stock.absorb_metal(grain, 9)
  expect stock.cells[grain] == Cell { material: :graphite, lithium: capacity, metal: 70 }
}

test "metal soaks in once there is room" {
  var stock = surface(capacity)
  _ = stock.deliver(pore, grain, 70)
  _ = stock.move(grain, pore, 50)
  stock.absorb_metal(grain, 60)
  expect stock.cells[grain] == Cell { material: :graphite, lithium: capacity, metal: 20 }
}

test "erasing a plated grain returns its lithium and its metal to the cathode" {
  var stock = surface(capacity)
  _ = stock.deliver(pore, grain, 70)
  stock.renew(grain, :liquid)
  expect stock.cathode == supply - 2 * liquid_level + 70
}
