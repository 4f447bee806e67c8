// The dull crust that dead lithium leaves. Each cell has a patch of it, which thickens with what's
// dead there, and the patches of neighbors run together.
import shading { Quad, Rgba, Vec2, ln, noise, smoothstep, srgb }
import ../battery { Battery }
import ../sketch { Sketch, center_of, distance_to_stroke }
import ../stock { capacity }
import ./layout { coverage }

// A patch is a short bar that lies along the grain's surface, and `reach` is half its thickness.
pub data Patch { from: Vec2, to: Vec2, reach: F32 }

const brown = srgb(0x96744c)

// How far a patch's crumbs may stick out, as a share of its reach.
const roughness: F32 = 0.4

pub fn all(drawing: Sketch, battery: Battery) -> List<Patch> {
  var patches = List<Patch>()
  for spot, cell in battery.lithium.cells {
    if cell.dead == 0 { continue }
    reach = ln(1 + 3 * (F32(cell.dead) / capacity).sqrt()) * 0.6
    outward = drawing.outward(spot)

    // A stroke may have buried the cell, and its crust doesn't follow the surface away.
    middle = center_of(spot) + outward * (min(drawing.marks[spot].depth, 1) + reach * 0.4)
    along = outward.perpendicular() * 0.5
    patches.push(Patch { from: middle - along, to: middle + along, reach })
  }

  patches
}

pub fn Patch.quad(self) -> Quad { Quad.stroke(@from, @to, @reach * (1 + roughness) + 0.3) }

// It has no gleam, and its crumbs go by the place, so that no seam shows between two patches.
pub fn Patch.color_at(self, at: Vec2, pixel_size: F32) -> Rgba {
  crumbs = noise(at * 1.9)
  distance = distance_to_stroke(at, @from, @to) - @reach * (1 + (crumbs * 2 - 1) * roughness)
  shade = 0.4 + 0.45 * smoothstep(0.2, 0.7, crumbs) + 0.3 * noise(at * 4.3)
  (brown * shade).with_alpha(coverage(distance, pixel_size))
}
