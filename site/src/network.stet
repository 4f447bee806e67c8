// The routes that lithium can take through an electrode. They only change when its shape does.
import ./grid { Spot, are_touching, cell_count }
import ./stock { Cell, Material, Stock }

part proofs/network

// Two cells that share a side. `to` is on the right of `from`, or below it.
pub type Link { pub readonly from: Spot, pub readonly to: Spot }
  claim are_touching(@from, @to) and @from < @to

pub fn Link.is_sideways(self) -> Bool { @to == @from + 1 }

// A pore is open if liquid joins it to the separator. A cell of graphite is skin if it touches an
// open pore, and `feeders` then says which one it trades with. `inlets` are the pores that touch
// the cathode. `shape` has the materials that all of this was worked out for.
pub type Network {
  pub readonly shape: ProofOnly<List<Material>>,
  pub readonly is_open: List<Bool>,
  pub readonly feeders: List<Spot?>,
  pub readonly open_pores: List<Spot>,
  pub readonly inlets: List<Spot>,
  pub readonly skin: List<Surface>,
  pub readonly liquid_links: List<Link>,
  pub readonly solid_links: List<Link>,
}
  where is_open.size == cell_count
    and feeders.size == cell_count
    and open_pores.size <= cell_count
    and skin.size <= cell_count
  claim @shape.size == cell_count
  // The open pores are exactly those that a path of liquid joins to the cathode.
  claim every spot in 0..cell_count { @is_open[spot] == is_joined(spot, @shape) }
  claim every spot in 0..cell_count {
    if @is_open[spot] { @shape[spot] == :liquid }
  }
  claim every spot in 0..cell_count { @open_pores.has(spot) == @is_open[spot] }
  // Only graphite is fed, and only by an open pore that touches it.
  claim every grain in 0..cell_count {
    if @feeders[grain] is some(pore) {
      @shape[grain] == :graphite and @is_open[pore] and are_touching(grain, pore)
    }
  }
  // All the graphite that touches an open pore is fed.
  claim every grain in 0..cell_count {
    if @shape[grain] == :graphite and @feeders[grain] is none { is_out_of_reach(grain, @is_open) }
  }
  // `skin` lists all the cells that are fed, and none of them twice.
  claim every grain in 0..cell_count {
    if @feeders[grain] is not none { @skin.any(surface => surface.grain == grain) }
  }
  claim every surface in @skin { @feeders[surface.grain] == surface.pore }
  claim every later in 0..@skin.size {
    every earlier in 0..later { @skin[earlier].grain < @skin[later].grain }
  }
  claim every spot in @inlets { @is_open[spot] and spot % grid.columns == grid.columns - 1 }
  // No link leads into a sealed pore, or crosses a grain's surface.
  claim every link in @liquid_links { @is_open[link.from] and @is_open[link.to] }
  claim every link in @solid_links {
    @shape[link.from] == :graphite and @shape[link.to] == :graphite
  }

pub data Surface { grain: Spot, pore: Spot }

pub fn Network.new(cells: [Cell]) -> Network {
  require cells.size == cell_count
  claim result.fits(cells)

  is_open = flood(cells)
  feeders = List.filled_by(cell_count, spot => {
    if cells[spot].material == :graphite { open_neighbor(spot, is_open) } else { none }
  })

  var open_pores = List<Spot>(), skin = List<Surface>()
  for spot in 0..cell_count {
    if is_open[spot] { open_pores.push(spot) }
    if feeders[spot] is some(pore) { skin.push(Surface { grain: spot, pore }) }
  }

  inlets = open_pores.filter(spot => grid.column_of(spot) == grid.columns - 1)
  liquid_links = links_among(spot => is_open[spot])
  solid_links = links_among(spot => cells[spot].material == :graphite)
  shape: ProofOnly<List<Material>> = proof_only(shape_of(cells))
  Network { shape, is_open, feeders, open_pores, inlets, skin, liquid_links, solid_links }
}

// These cells have the shape that the network was worked out for.
pub spec fn Network.fits(self, cells: [Cell]) -> Bool {
  cells.size == cell_count and every spot in 0..cell_count { cells[spot].material == @shape[spot] }
}

// No lithium has entered a sealed pore, or left one.
pub spec fn Network.keeps_sealed(self, before: Stock, after: Stock) -> Bool {
  every spot in 0..cell_count {
    if @shape[spot] == :liquid and not @is_open[spot] { after.cells[spot] == before.cells[spot] }
  }
}

spec fn shape_of(cells: [Cell]) -> [Material] { cells.map(cell => cell.material) }

// A cell is joined to the cathode if some number of steps through the liquid leads there.
pub spec fn is_joined(spot: Spot, shape: [Material]) -> Bool {
  opaque

  any steps: Steps { is_within(steps.count, spot, shape) }
}

spec data Steps { count: Int }

spec fn is_within(steps: Int, spot: Spot, shape: [Material]) -> Bool {
  if steps < 0 or shape.get(spot) != :liquid { return false }
  spot % grid.columns == grid.columns - 1 or any next in 0..cell_count {
    are_touching(spot, next) and is_within(steps - 1, next, shape)
  }
}

spec fn is_out_of_reach(spot: Spot, is_open: [Bool]) -> Bool {
  every pore in 0..cell_count {
    if are_touching(spot, pore) { not is_open[pore] }
  }
}

fn open_neighbor(spot: Spot, is_open: [Bool]) -> Spot? {
  proved require is_open.size == cell_count
  claim if result is some(pore) { is_open[pore] and are_touching(spot, pore) }
  claim if result is none { is_out_of_reach(spot, is_open) }

  for (right, down) in grid.sides {
    if grid.neighbor(spot, right, down) is some(next) and is_open[next] { return next }
  }

  none
}

// Finds the liquid that can be reached from the cathode's side.
fn flood(cells: [Cell]) -> List<Bool> {
  proved require cells.size == cell_count
  claim result.size == cell_count
  claim every spot in 0..cell_count {
    if result[spot] { cells[spot].material == :liquid }
  }

  claim every spot in 0..cell_count { result[spot] == is_joined(spot, shape_of(cells)) }

  spec shape = shape_of(cells)
  proof inlets_are_joined(shape)

  var is_open = List.filled(cell_count, false)
  var frontier: List<Spot> = List.filled_by(grid.rows, row => grid.spot_at(grid.columns - 1, row))
  prove every spot in 0..cell_count {
    if spot % grid.columns == grid.columns - 1 { frontier[spot / grid.columns] == spot }
  }

  while frontier.pop() is some(spot) {
    decreases (is_open.count(is_found => not is_found), frontier.size)
    invariant every found in 0..cell_count {
      if is_open[found] { is_joined(found, shape) }
    }

    invariant every next in frontier {
      if shape[next] == :liquid { is_joined(next, shape) }
    }

    invariant misses_nothing(is_open, frontier, shape)

    if is_open[spot] or cells[spot].material != :liquid { continue }
    prove every next in 0..cell_count {
      if are_touching(spot, next) and shape[next] == :liquid { is_joined(next, shape) }
    } by {
      neighbor_is_joined(spot, next, shape)
    }

    is_open[spot] = true
    push_neighbors(edit frontier, spot)
  }

  proof joined_is_open(is_open, shape)
  is_open
}

fn push_neighbors(edit spots: List<Spot>, spot: Spot) {
  claim every next in 0..cell_count {
    spots.has(next) == ((old spots).has(next) or are_touching(spot, next))
  }

  for (right, down) in grid.sides {
    if grid.neighbor(spot, right, down) is some(next) { spots.push(next) }
  }
}

fn links_among(is_member: fn(Spot) -> Bool) -> List<Link> {
  claim every link in result { is_member(link.from) and is_member(link.to) }

  var links = List<Link>()
  for from in 0..cell_count {
    if not is_member(from) { continue }
    if grid.neighbor(from, 1, 0) is some(to) and is_member(to) { links.push(Link { from, to }) }
    if grid.neighbor(from, 0, 1) is some(to) and is_member(to) { links.push(Link { from, to }) }
  }

  links
}
