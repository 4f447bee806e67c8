// Why the flood finds exactly the liquid that's joined to the cathode.
part of network

// Whatever the flood ought to reach next has been reached, or is waiting its turn.
spec fn misses_nothing(is_open: [Bool], frontier: [Spot], shape: [Material]) -> Bool {
  every spot in 0..cell_count {
    if shape[spot] == :liquid and not is_open[spot] and not frontier.has(spot) {
      spot % grid.columns != grid.columns - 1 and is_out_of_reach(spot, is_open)
    }
  }
}

proof fn inlets_are_joined(shape: [Material]) {
  require shape.size == cell_count
  claim every spot in 0..cell_count {
    if shape[spot] == :liquid and spot % grid.columns == grid.columns - 1 { is_joined(spot, shape) }
  }
}

proof fn joined_within(steps: Steps, spot: Spot, shape: [Material]) {
  claim if is_within(steps.count, spot, shape) { is_joined(spot, shape) }
}

proof fn neighbor_is_joined(spot: Spot, next: Spot, shape: [Material]) {
  require shape.size == cell_count and is_joined(spot, shape)
  require are_touching(spot, next) and shape[next] == :liquid
  claim is_joined(next, shape)

  prove every steps: Steps {
    if is_within(steps.count, spot, shape) { is_joined(next, shape) }
  } by {
    prove is_within(steps.count + 1, next, shape)
    joined_within(Steps { count: steps.count + 1 }, next, shape)
  }
}

proof fn near_is_open(steps: Int, is_open: [Bool], shape: [Material]) {
  require shape.size == cell_count and is_open.size == cell_count
  require misses_nothing(is_open, [], shape)
  claim every spot in 0..cell_count {
    if is_within(steps, spot, shape) { is_open[spot] }
  }

  if steps >= 0 { near_is_open(steps - 1, is_open, shape) }
}

proof fn joined_is_open(is_open: [Bool], shape: [Material]) {
  require shape.size == cell_count and is_open.size == cell_count
  require misses_nothing(is_open, [], shape)
  claim every spot in 0..cell_count {
    if is_joined(spot, shape) { is_open[spot] }
  }

  prove every steps: Steps {
    every spot in 0..cell_count {
      if is_within(steps.count, spot, shape) { is_open[spot] }
    }
  } by {
    near_is_open(steps.count, is_open, shape)
  }
}
