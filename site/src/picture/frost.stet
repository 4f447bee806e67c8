// The frost that creeps in from the picture's edges on a cold day.
import shading { Rgb, Vec2, direction, noise, smoothstep, srgb, vec2 }
import ./layout { bottom, box_distance, cathode_right, foil_width }

// It's blue, so that nobody takes it for whiskers of metal.
const ice = srgb(0xa4d8ff)

// How far in the frost reaches, in cells.
const reach: F32 = 10

// `cover` runs from 0.0, for no frost, to 1.0.
pub fn over(behind: Rgb, at: Vec2, cover: F32) -> Rgb {
  (top_left, bottom_right) = (vec2(-foil_width, -1.5), vec2(cathode_right + foil_width, bottom))
  depth = -box_distance(at, top_left, bottom_right, 4)
  if cover <= 0 or depth > reach { return behind }

  ragged_reach = reach * (0.45 + 0.55 * noise(at * 0.13))
  thickness = smoothstep(ragged_reach, 0, depth) * smoothstep(-2, 0, depth) * cover

  // The grains show through the haze, and between the needles.
  behind.mix(ice, thickness * thickness * 0.14 + needles(at, thickness) * 0.7)
}

// Fine crystals that cross at sixty degrees. The thicker the frost, the more of them there are.
fn needles(at: Vec2, thickness: F32) -> F32 {
  var brightest: F32 = 0
  for turn in 0..3 {
    across = direction(0.3 + F32(turn) * 1.047)
    streak =
      noise(vec2(at.dot(across) * 3.6, at.dot(across.perpendicular()) * 0.5 + F32(turn) * 17))
    brightest = max(brightest, smoothstep(0, 0.25, streak - 1 + thickness * 0.36))
  }

  brightest
}
