// Ready-made electrodes, to charge as they are or to draw on.
import random
import shading { Vec2, exp, ln, noise, vec2 }
import ./grid
import ./sketch { Mark, Sketch }

pub table Design | label: Str {
  mixed          | "Mixed grains"
  boulders       | "Boulders"
  powder         | "Fine powder"
  comb           | "Laser-cut comb"
  slab           | "Solid slab"
  blank          | "Blank"
}

pub fn Design.sketch(self) -> Sketch {
  match self {
    :mixed => packed(scatter(seed: 4, radii: [10, 7.5, 5.5, 4.4], tries: 9))
    :boulders => packed(scatter(seed: 2, radii: [15, 12], tries: 200))
    :powder => packed(scatter(seed: 3, radii: [5.2, 4.2], tries: 400))
    :comb => comb()
    :slab => slab()
    :blank => Sketch(_ => Mark {})
  }
}

// The design that has graphite in just the same cells as a drawing.
pub fn matching(drawing: Sketch) -> Design? {
  Design.all.first_where(design => design.sketch().has_same_graphite(drawing))
}

fn slab() -> Sketch { Sketch(_ => Mark { depth: 99, tilt: 1.2 }) }

// Channels like these are cut into real electrodes by laser.
fn comb() -> Sketch {
  var electrode = slab()
  for row in 7..grid.rows by 13 {
    y = F32(row) + 0.5
    electrode.cut_channel(vec2(6, y), vec2(F32(grid.columns), y), 1.5)
  }

  electrode
}

// The middle of a grain, which spreads out from there until it meets its neighbors.
data Seed { at: Vec2, radius: F32, tilt: F32 }

// Drops circles at random wherever they fit. Each size gets more tries than the one before, since
// there's less room left for it.
fn scatter(seed: Int, radii: [F32], tries: Int) -> List<Seed> {
  var rng = random.new(seed), seeds = List<Seed>()
  for round, radius in radii {
    for _ in 0..tries * (round + 1).pow(3) {
      (x, y) = rng.float32_pair()
      at = vec2(x * (F32(grid.electrode_columns) - radius), y * F32(grid.rows))
      if seeds.all(other => (other.at - at).length() > other.radius + radius) {
        seeds.push(Seed { at, radius, tilt: F32(rng.float()) * 3 })
      }
    }
  }

  seeds
}

// Gives each place to the seed whose circle is nearest. Bending the places first keeps the grains'
// sides from being perfectly straight.
fn packed(seeds: [Seed]) -> Sketch {
  Sketch(place => {
    at = place + (vec2(noise(place * 0.11), noise(place * 0.11 + 40)) - 0.5) * 2.4
    owner = seeds.min_by(seed => seed.power(at)) else return Mark {}
    Mark { depth: owner.depth_at(at, seeds), tilt: owner.tilt }
  })
}

// Two seeds have the same power along a straight line, which is the border between their grains.
fn Seed.power(self, at: Vec2) -> F32 { (at - @at).length_squared() - @radius * @radius }

// The distance to the nearest border, less half of a pore. Blending the distances to all the
// borders, instead of taking the least, rounds off the corners.
fn Seed.depth_at(self, at: Vec2, seeds: [Seed]) -> F32 {
  rounding = 0.5 + @radius * 0.1
  var nearness = exp((at.x - F32(grid.electrode_columns)) / rounding)
  for other in seeds {
    apart = (other.at - @at).length()
    if 0 < apart < 3 * (@radius + other.radius) {
      nearness += exp((@power(at) - other.power(at)) / (2 * apart * rounding))
    }
  }

  -ln(nearness + 1e-20) * rounding - sketch.gap / 2
}
