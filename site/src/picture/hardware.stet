// The rest of the battery: the separator, the cathode, the metal foils and the wire between them.
import shading {
  Rgb, Vec2, abs, exp, floor, fract, modulo, noise, random, rgb, saturate, sin, smoothstep, srgb,
  vec2,
}
import ./electrode { ion_light }
import ./layout {
  bottom, box_distance, cathode_left, cathode_right, coverage, foil_width, separator_left, wire_y,
}

const copper = srgb(0xd9824e)
const aluminum = srgb(0xaab4c4)
const fiber = srgb(0x9db8c4)
const oxide = srgb(0x5b4794)
const between_layers = srgb(0x0b0d1e)
const electron_light = srgb(0xffe9a8)

// A mat of plastic fibers, which lets the liquid through and keeps the electrodes apart.
pub fn separator(behind: Rgb, at: Vec2, pixel_size: F32) -> Rgb {
  var color = behind
  for strand in 0..7 {
    phase = F32(strand) * 2.4
    sway = sin(at.y * (0.16 + F32(strand) * 0.037) + phase)
    x = separator_left + 2.2 + F32(strand) * 0.55 + sway * 1.1
    off_center = abs(at.x - x)
    lit = fiber * ((0.1 + F32(strand % 3) * 0.09) * (1.2 - off_center * 2.5))
    color = color.mix(lit, coverage(off_center - 0.2, pixel_size) * 0.85)
  }

  color
}

const layer_pitch: F32 = 4
const bead_pitch: F32 = 2

// Sheets of metal oxide, with a bead for each share of the lithium that's stored between them.
// `stocked` runs from 0.0 to 1.0, and the beads nearest to the separator tend to leave first.
pub fn cathode(at: Vec2, stocked: F32, time: F32, pixel_size: F32) -> Rgb {
  (x, y) = (at.x - cathode_left, modulo(at.y + layer_pitch / 2, layer_pitch) - layer_pitch / 2)
  is_facet_up = abs(fract(x / bead_pitch) - 0.5) * 4 - 1 < y / 0.85
  sheet = oxide * ((if is_facet_up { 0.5 } else { 1.0 }) * (0.75 - y * 0.25))

  (column, row) = (floor(x / bead_pitch), floor(at.y / layer_pitch))
  luck = random((column + row * 16).to_int_clamped(0, 1000))
  nearness = 1 - (column + 0.5) * bead_pitch / (cathode_right - cathode_left)
  presence = smoothstep(-0.015, 0.015, stocked - nearness * 0.65 - luck * 0.35)
  tremble = shading.direction(time * (2 + luck * 3) + luck * 50) * 0.07
  center = vec2(cathode_left + (column + 0.5) * bead_pitch, (row + 0.5) * layer_pitch) + tremble
  apart = (at - center).length()
  bead = coverage(apart - 0.5 * presence, pixel_size) * (0.75 - apart * 0.8) + exp(-apart * 3) * 0.3

  (between_layers + ion_light * (bead * presence)).mix(sheet, coverage(abs(y) - 0.85, pixel_size))
}

pub fn foils(behind: Rgb, at: Vec2, pixel_size: F32) -> Rgb {
  with_copper = foil(behind, copper, at + vec2(foil_width, 0), pixel_size)
  foil(with_copper, aluminum, at - vec2(cathode_right, 0), pixel_size)
}

// `at` is measured from the foil's own corner.
fn foil(behind: Rgb, metal: Rgb, at: Vec2, pixel_size: F32) -> Rgb {
  distance = box_distance(at, vec2(0, -1.5), vec2(foil_width, bottom + 1), 0.6)
  brushed = 0.85 + noise(at * vec2(5, 0.06)) * 0.3
  sheen = 0.35 + exp(-(at.x - 1).powi(2) * 1.2) * (0.55 + sin(at.y * 0.07) * 0.15)
  behind.mix(metal * (brushed * sheen), coverage(distance, pixel_size))
}

pub const electron_pitch: F32 = 5

// An electron goes around by the wire for each ion that crosses the liquid. `travel` is how far
// they have moved toward the copper.
pub fn wire(behind: Rgb, at: Vec2, travel: F32, brightness: F32, pixel_size: F32) -> Rgb {
  (left, right) = (-foil_width / 2, cathode_right + foil_width / 2)
  off_center = abs(box_distance(at, vec2(left, wire_y), vec2(right, 20), 2.5))

  // The two short legs of the wire go on from the ends of its long side.
  leg = smoothstep(3, 1, min(at.x - left, right - at.x)) * max(at.y - wire_y, 0)
  along = at.x + leg * shading.sign(at.x - separator_left)
  to_electron =
    vec2(modulo(along + travel, electron_pitch) - electron_pitch / 2, off_center).length()
  glow = coverage(to_electron - 0.3, pixel_size) + exp(-to_electron * 3.5) * 0.8

  cable = copper.mix(aluminum, saturate(at.x / right)) * (0.22 - off_center * 0.3)
  behind.mix(cable, coverage(off_center - 0.35, pixel_size)) + electron_light * (glow * brightness)
}
