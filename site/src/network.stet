// The routes that lithium can take through an electrode. They only change when its shape does.
import ./grid { Spot, cell_count }
import ./stock { Cell }

// Two cells that share a side. `to` is on the right of `from`, or below it.
pub data Link { from: Spot, to: Spot }

pub fn Link.is_sideways(self) -> Bool { @to == @from + 1 }

// A pore is open if liquid joins it to the separator. A cell of graphite is skin if it touches an
// open pore, and `feeders` then says which one it trades with. `inlets` are the pores that touch
// the cathode.
pub data Network {
  is_open: List<Bool>,
  feeders: List<Spot?>,
  open_pores: List<Spot>,
  inlets: List<Spot>,
  skin: List<Surface>,
  liquid_links: List<Link>,
  solid_links: List<Link>,
}
  where is_open.size == cell_count
    and feeders.size == cell_count
    and open_pores.size <= cell_count
    and skin.size <= cell_count

pub data Surface { grain: Spot, pore: Spot }

pub fn Network.new(cells: [Cell]) -> Network {
  require cells.size == cell_count
  claim result.fits(cells)

  is_open = flood(cells)
  feeders = List.filled_by(cell_count, spot => {
    if cells[spot].material == :graphite { open_neighbor(spot, is_open) } else { none }
  })

  var open_pores = List<Spot>(), skin = List<Surface>()
  for spot in 0..cell_count {
    if is_open[spot] { open_pores.push(spot) }
    if feeders[spot] is some(pore) { skin.push(Surface { grain: spot, pore }) }
  }

  inlets = open_pores.filter(spot => grid.column_of(spot) == grid.columns - 1)
  liquid_links = links_among(spot => is_open[spot])
  solid_links = links_among(spot => cells[spot].material == :graphite)
  Network { is_open, feeders, open_pores, inlets, skin, liquid_links, solid_links }
}

// Inlets are liquid, and links join cells of one material. Each cell of skin is graphite, has a
// pore of liquid, and is listed once.
pub spec fn Network.fits(self, cells: [Cell]) -> Bool {
  cells.size == cell_count
    and (every spot in @inlets { cells[spot].material == :liquid })
    and (every link in @liquid_links { cells[link.from].material == cells[link.to].material })
    and (every link in @solid_links { cells[link.from].material == cells[link.to].material })
    and (every surface in @skin {
      cells[surface.grain].material == :graphite and cells[surface.pore].material == :liquid
    })
    and every later in 0..@skin.size {
      every earlier in 0..later { @skin[earlier].grain < @skin[later].grain }
    }
}

fn open_neighbor(spot: Spot, is_open: [Bool]) -> Spot? {
  for (right, down) in grid.sides {
    if grid.neighbor(spot, right, down) is some(next) and is_open[next] { return next }
  }

  none
}

// Finds the liquid that can be reached from the cathode's side.
fn flood(cells: [Cell]) -> List<Bool> {
  proved require cells.size == cell_count
  claim result.size == cell_count
  claim every spot in 0..cell_count {
    if result[spot] { cells[spot].material == :liquid }
  }

  var is_open = List.filled(cell_count, false)
  var frontier: List<Spot> = List.filled_by(grid.rows, row => grid.spot_at(grid.columns - 1, row))
  while frontier.pop() is some(spot) {
    if is_open[spot] or cells[spot].material != :liquid { continue }
    is_open[spot] = true
    for (right, down) in grid.sides {
      if grid.neighbor(spot, right, down) is some(next) { frontier.push(next) }
    }
  }

  is_open
}

fn links_among(is_member: fn(Spot) -> Bool) -> List<Link> {
  var links = List<Link>()
  for from in 0..cell_count {
    if not is_member(from) { continue }
    if grid.neighbor(from, 1, 0) is some(to) and is_member(to) { links.push(Link { from, to }) }
    if grid.neighbor(from, 0, 1) is some(to) and is_member(to) { links.push(Link { from, to }) }
  }

  links
}
