import ./helpers { stock_with }

test "a square grain's skin is its outermost cells" {
  network = Network(stock_with((x, y) => 10 <= x < 15 and 10 <= y < 15).cells)
  expect network.skin.size == 16
  expect network.solid_links.size == 40
  expect network.open_pores.size == cell_count - 25
  expect network.feeders[grid.spot_at(10, 12)] == grid.spot_at(9, 12)
  expect network.feeders[grid.spot_at(12, 12)] is none
}

test "a wall seals the pores behind it, and only its front is skin" {
  network = Network(stock_with((x, _) => 50 <= x < 53).cells)
  expect network.open_pores.size == (grid.columns - 53) * grid.rows
  expect network.skin.size == grid.rows
  expect network.skin.all(surface => grid.column_of(surface.grain) == 52)
}

test "no link wraps around from the end of one row to the start of the next" {
  network = Network(stock_with((_, _) => false).cells)
  expect network.liquid_links.size == 2 * cell_count - grid.rows - grid.columns
}

test "a cell that meets an open pore only at a corner isn't skin" {
  network = Network(stock_with((x, y) => x < 60 and (x, y) != (59, 40)).cells)
  expect network.feeders[grid.spot_at(58, 40)] == grid.spot_at(59, 40)
  expect network.feeders[grid.spot_at(58, each(39, 41))] is none
}

test "a sealed pore feeds none of the graphite around it" {
  network = Network(stock_with((x, y) => x < 60 and (x, y) != (30, 40)).cells)
  expect network.skin.size == grid.rows
  expect network.skin.all(surface => surface.pore == surface.grain + 1)
}
