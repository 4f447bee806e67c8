import random
import ./helpers { stock_with }

test "a square grain's skin is its outermost cells" {
  network = Network(stock_with((x, y) => 10 <= x < 15 and 10 <= y < 15).cells)
  expect network.skin.size == 16
  expect network.solid_links.size == 40
  expect network.open_pores.size == cell_count - 25
  expect network.feeders[grid.spot_at(10, 12)] == grid.spot_at(9, 12)
  expect network.feeders[grid.spot_at(12, 12)] is none
}

test "a wall seals the pores behind it, and only its front is skin" {
  network = Network(stock_with((x, _) => 50 <= x < 53).cells)
  expect network.open_pores.size == (grid.columns - 53) * grid.rows
  expect network.skin.size == grid.rows
  expect network.skin.all(surface => grid.column_of(surface.grain) == 52)
}

test "no link wraps around from the end of one row to the start of the next" {
  network = Network(stock_with((_, _) => false).cells)
  expect network.liquid_links.size == 2 * cell_count - grid.rows - grid.columns
}

test "a cell that meets an open pore only at a corner isn't skin" {
  network = Network(stock_with((x, y) => x < 60 and (x, y) != (59, 40)).cells)
  expect network.feeders[grid.spot_at(58, 40)] == grid.spot_at(59, 40)
  expect network.feeders[grid.spot_at(58, each(39, 41))] is none
}

test "a sealed pore feeds none of the graphite around it" {
  network = Network(stock_with((x, y) => x < 60 and (x, y) != (30, 40)).cells)
  expect network.skin.size == grid.rows
  expect network.skin.all(surface => surface.pore == surface.grain + 1)
}

test "liquid doesn't leak between two cells that meet at a corner" {
  network = Network(stock_with((x, y) => x == 20 + y).cells)
  expect network.is_open[grid.spot_at(61, 40)] and not network.is_open[grid.spot_at(59, 40)]
}

test "in any rubble, no route is left out or listed twice" (seed: Int) {
  var rng = random.new(seed)
  is_solid = List.filled_by(cell_count, _ => rng.below(100) < 38)
  network = Network(stock_with((x, y) => is_solid[y * 128 + x]).cells)

  var liquid_links = List<Link>(), solid_links = List<Link>()
  for from in 0..cell_count {
    for to in [from + 1, from + 128] {
      if to >= cell_count or (to == from + 1 and to % 128 == 0) { continue }
      if network.is_open[from] and network.is_open[to] { liquid_links.push(Link { from, to }) }
      if is_solid[from] and is_solid[to] { solid_links.push(Link { from, to }) }
    }
  }

  expect network.liquid_links == liquid_links and network.solid_links == solid_links
  expect network.inlets == List.filled_by(80, y => y * 128 + 127).filter(spot => not is_solid[spot])
  expect network.open_pores.size == network.is_open.count(is_open => is_open)
}
