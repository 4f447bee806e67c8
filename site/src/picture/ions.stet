// Specks of light that ride the real flows through the liquid. They're only for show: each stands
// for a great many units of lithium, and none of them is counted.
import random { Rng }
import shading { Quad, Rgba, Vec2, exp, fract, smoothstep, vec2 }
import ../battery { Battery }
import ../grid { Spot }
import ../sketch { center_of, spot_under }
import ../transport { sweeps_per_tick }
import ./electrode { ion_light }
import ./layout

const ion_count = 900

// An ion fades away in time and appears somewhere else, so that new pores get their share.
const lifetime = 300
const fade_ticks: F32 = 20

// How far an ion may wander in a tick, in cells.
const jostle: F32 = 0.09

// `drift` is in cells a tick. An ion that `is_entering` a grain fades out in its last few ticks.
pub data Ion { at: Vec2, drift: Vec2 = Vec2.zero(), age: i32 = 0, is_entering: Bool = false }

pub type Swarm { pub readonly ions: List<Ion>, rng: Rng }

pub fn Swarm.new(battery: Battery) -> Swarm {
  var rng = random.new(1)
  ions =
    List.filled_by(ion_count, k => Ion { ..anywhere(battery, edit rng), age: i32(k % lifetime) })
  Swarm { ions, rng }
}

// `current` is the battery's, in C.
pub fn Swarm.follow(edit self, battery: Battery, current: F32) {
  for edit ion in @ions {
    ion.age += 1
    if ion.age >= lifetime {
      ion = if ion.is_entering { from_cathode(edit @rng) } else { anywhere(battery, edit @rng) }
    } else if ion.is_entering {
      ion.at += ion.drift
    } else if current < 0 and ion.at.x > layout.cathode_left - 1 {
      ion = from_graphite(battery, edit @rng)
    } else if open_pore_at(ion.at, battery) is some(pore) {
      ion.swim(pore, battery, edit @rng)
      ion.try_to_enter(pore, battery, edit @rng)
    } else {
      ion = anywhere(battery, edit @rng)
    }
  }
}

fn open_pore_at(at: Vec2, battery: Battery) -> Spot? {
  spot = try spot_under(at)
  if battery.network.is_open[spot] { spot } else { none }
}

fn Ion.swim(edit self, pore: Spot, battery: Battery, edit rng: Rng) {
  velocity = velocity_at(@at, pore, battery)
  @drift = @drift.mix(velocity, 0.25)
  next = @at + velocity + (random_point(edit rng) - 0.5) * (2 * jostle)
  if open_pore_at(next, battery) is not none { @at = next }
}

// Blending the flows through a cell's opposite sides gives paths that never run into a wall.
fn velocity_at(at: Vec2, pore: Spot, battery: Battery) -> Vec2 {
  flows = battery.currents.flows
  left = grid.neighbor(pore, -1, 0).map(spot => flows[spot].right) else 0
  above = grid.neighbor(pore, 0, -1).map(spot => flows[spot].down) else 0
  right = if grid.column_of(pore) == grid.columns - 1 { left } else { flows[pore].right }
  (low, high) = (vec2(F32(left), F32(above)), vec2(F32(right), F32(flows[pore].down)))
  flow = (low + (high - low) * at.map(fract)) * sweeps_per_tick
  flow / max(F32(battery.lithium.cells[pore].lithium), flow.length() + 1)
}

// An ion is as likely to go into a grain as any other lithium in its pore was in the last tick.
fn Ion.try_to_enter(edit self, pore: Spot, battery: Battery, edit rng: Rng) {
  (right, down) = grid.sides[@age % 4]
  grain = grid.neighbor(pore, right, down) else return
  if battery.network.feeders[grain] != pore { return }

  // Only one of the pore's four sides gets its turn in each tick.
  if rng.float() * F64(battery.lithium.cells[pore].lithium) < F64(battery.arrivals[grain]) * 4 {
    drift = (center_of(grain) - @at).normalize_or_zero() * 0.1
    self = Ion { at: @at, drift, age: lifetime - 18, is_entering: true }
  }
}

fn anywhere(battery: Battery, edit rng: Rng) -> Ion {
  pore = rng.choice(battery.network.open_pores) else return from_cathode(edit rng)
  Ion { at: center_of(pore) + (random_point(edit rng) - 0.5) * 0.9 }
}

fn from_cathode(edit rng: Rng) -> Ion {
  Ion { at: vec2(layout.cathode_left - 1.1, F32(rng.float()) * (layout.bottom - 0.01)), age: 14 }
}

fn from_graphite(battery: Battery, edit rng: Rng) -> Ion {
  surface = rng.choice(battery.network.skin) else return anywhere(battery, edit rng)
  Ion { at: center_of(surface.pore) + (random_point(edit rng) - 0.5) * 0.9, age: 10 }
}

fn random_point(edit rng: Rng) -> Vec2 {
  (x, y) = rng.float32_pair()
  vec2(x, y)
}

// ## Drawing

const glow_radius: F32 = 0.9

fn Ion.tail(self) -> Vec2 { @at - @drift * 3.5 - vec2(0.01, 0) }

pub fn Ion.quad(self) -> Quad { Quad.stroke(@tail(), @at, glow_radius) }

// A quick ion is drawn as a streak.
pub fn Ion.color_at(self, at: Vec2, pixel_size: F32) -> Rgba {
  apart = sketch.distance_to_stroke(at, @tail(), @at)
  light = layout.coverage(apart - 0.13, pixel_size) * 0.7 + exp(-apart * 5.5) * 0.4
  streak = exp(-(at - @at).length() * 0.9)
  life =
    smoothstep(0, fade_ticks, F32(@age)) * smoothstep(lifetime, lifetime - fade_ticks, F32(@age))
  color = if @is_entering { shading.rgb(1.3, 1.2, 0.9) } else { ion_light }
  color.with_alpha(light * streak * life * smoothstep(glow_radius, 0.5, apart))
}
