import ./helpers { stock_with }

test "lithium seeps from the edge of a grain until it's even, and stays in the grain" {
  var lithium = stock_with((x, y) => x < 5 and y == 0)
  network = Network(lithium.cells)
  lithium.trade_with_cathode(0, 100_000)
  seep(edit lithium, network)
  expect lithium.cells[0].lithium > 98_000

  for _ in 0..1200 { seep(edit lithium, network) }
  expect lithium.cells[..5].all(cell => 19_800 < cell.lithium < 20_200)
  expect lithium.cells[..5].sum(cell => cell.lithium) == 100_000
}

test "the liquid refills a drained corner from the cathode" {
  var lithium = stock_with((x, y) => x < 120 and y >= 4), currents = Currents()
  network = Network(lithium.cells)
  for spot in 0..40 { lithium.trade_with_cathode(spot, -liquid_level) }

  for _ in 0..20 { currents.flow(edit lithium, network) }
  expect currents.flows[50].right < 0

  for _ in 0..600 { currents.flow(edit lithium, network) }
  expect network.open_pores.all(spot => (lithium.cells[spot].lithium - liquid_level).abs() < 200)
}

test "a flow out of a pore that runs dry drops to what the pore could give" {
  var lithium = stock_with((_, _) => false), currents = Currents()
  network = Network(lithium.cells)
  lithium.trade_with_cathode(0, 30 - liquid_level)
  currents.flows[0].right = 500
  currents.carry(edit lithium, network)
  expect currents.flows[0].right == 30 and lithium.cells[1].lithium == liquid_level + 30
}
