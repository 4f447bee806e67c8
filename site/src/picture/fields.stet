// Passes the battery's cells to the GPU, and reads them back as smooth fields.
import gpu
import graphics { Frame, Output, Texture }
import shading { Rgba, Vec2, floor, rgba, vec2 }
import ../battery { Battery }
import ../grid { Spot }
import ../sketch { Sketch }
import ../stock { capacity, liquid_level }
import ../ticks { ticks_per_second }

// What there is to see at one place.
pub data Sample {
  // How far inside a grain it is, and the way out.
  depth: F32,
  outward: Vec2,
  // The angle of the graphite's layers.
  tilt: F32,
  // These describe the graphite here or close by, as fractions of its capacity. `inflow` is what
  // crosses its surface in a second.
  fill: F32,
  metal: F32,
  inflow: F32,
  // This falls to 0.0 where there's no graphite close enough to describe.
  graphite_share: F32,
  // These describe the liquid here or close by. `richness` is 1.0 in a battery that's at rest.
  richness: F32,
  is_open: Bool,
}

// A texel of `solid` or `liquid` is all zeros unless its cell is of that kind, and its alpha is
// then 1.0. So dividing a blend by its alpha leaves out the cells of the other kind.
pub type Fields { shape: Texture, solid: Texture, liquid: Texture }

data Texels { depth: F32, tilt: F32, solid: Rgba, liquid: Rgba }

pub fn Fields.new(edit frame: Frame, sketch: Sketch, battery: Battery) -> Fields {
  cells = gpu.Buffer.of(List.filled_by(grid.cell_count, spot => texels_at(spot, sketch, battery)))
  formats: [graphics.Format; 3] = [:rgba16_float, :rgba16_float, :rgba16_float]
  textures = frame.render_to_textures(grid.columns, grid.rows, formats, (edit pass) => {
    pass.fill_with_output(:replace, pixel => {
      (x, y) = (pixel.column(), pixel.row())
      here = nearest(cells, x, y)
      slope_x = nearest(cells, x - 1, y).depth - nearest(cells, x + 1, y).depth
      slope_y = nearest(cells, x, y - 1).depth - nearest(cells, x, y + 1).depth
      shape = rgba(here.depth, slope_x / 2, slope_y / 2, here.tilt)
      Output { color: shape, second: here.solid, third: here.liquid }
    })
  })

  Fields { shape: textures[0], solid: textures[1], liquid: textures[2] }
}

fn nearest(cells: gpu.Buffer<Texels>, x: Int, y: Int) -> Texels {
  cells.items()[grid.spot_at(x.clamp(0, grid.columns - 1), y.clamp(0, grid.rows - 1))]
}

fn texels_at(spot: Spot, sketch: Sketch, battery: Battery) -> Texels {
  (mark, cell) = (sketch.marks[spot], battery.lithium.cells[spot])
  var texels = Texels {
    depth: mark.depth,
    tilt: mark.tilt,
    solid: shading.transparent,
    liquid: shading.transparent,
  }

  if cell.material == :graphite {
    inflow = F32(battery.arrivals[spot]) * ticks_per_second
    texels.solid = rgba(F32(cell.lithium), F32(cell.metal), inflow, capacity) / capacity
  } else if battery.network.is_open[spot] {
    texels.liquid = rgba(F32(cell.lithium) / liquid_level, 0, 0, 1)
  }

  texels
}

pub fn Fields.at(self, at: Vec2) -> Sample {
  (shape, solid, liquid) = (smooth(@shape, at), smooth(@solid, at), smooth(@liquid, at))
  graphite = solid.rgb() / max(solid.a, 0.001)
  Sample {
    depth: shape.r,
    outward: shape.gb(),
    tilt: @shape.load(at.x.to_int_clamped(0, grid.columns), at.y.to_int_clamped(0, grid.rows)).a,
    fill: graphite.r,
    metal: graphite.g,
    inflow: graphite.b,
    graphite_share: solid.a,
    richness: liquid.r / max(liquid.a, 0.001),
    is_open: liquid.a > 0.01,
  }
}

// A cubic B-spline through the sixteen nearest texels, which hides the grid. The GPU blends each
// group of four.
fn smooth(texture: Texture, at: Vec2) -> Rgba {
  corner = (at - 0.5).map(floor)
  t = at - 0.5 - corner
  rest = vec2(1, 1) - t
  (outer_low, outer_high) = (rest * rest * rest / 6, t * t * t / 6)
  high_weight = outer_high + (rest * rest * (rest * 3 - 6) + 4) / 6
  size = vec2(grid.columns, grid.rows)
  low = (corner + 0.5 - outer_low / (vec2(1, 1) - high_weight)) / size
  high = (corner + 1.5 + outer_high / high_weight) / size

  above = texture.sample(low).mix(texture.sample(vec2(high.x, low.y)), high_weight.x)
  below = texture.sample(vec2(low.x, high.y)).mix(texture.sample(high), high_weight.x)
  above.mix(below, high_weight.y)
}
