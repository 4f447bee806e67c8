// The look of the graphite, and of the liquid in its pores.
import shading {
  Rgb, Vec2, Vec3, direction, exp, noise, rgb, saturate, sin, smoothstep, srgb, vec2, vec3,
}
import ./fields { Sample }
import ./layout { coverage }

const gray = srgb(0x565b66)
const blue = srgb(0x2f5fd6)
const red = srgb(0xd2372f)
const gold = srgb(0xffbe32)
pub const silver = srgb(0xe4ecf5)

const starved_liquid = srgb(0x03080f)
const calm_liquid = srgb(0x09343f)
const rich_liquid = srgb(0x10707a)
const sealed_liquid = srgb(0x120d12)
pub const ion_light = srgb(0x62f5dc)

const toward_light = vec3(-0.45, -0.6, 0.66)

// Real graphite goes through these colors, as lithium fills every third gap between its layers,
// then every second, and then all of them.
pub fn graphite_color(fill: F32) -> Rgb {
  gray
    .mix(blue, smoothstep(0.06, 0.28, fill))
    .mix(red, smoothstep(0.33, 0.52, fill))
    .mix(gold, smoothstep(0.58, 0.88, fill))
}

pub fn color_at(at: Vec2, here: Sample, time: F32, pixel_size: F32) -> Rgb {
  liquid(at, here, time).mix(grain(at, here, pixel_size), coverage(-here.depth, pixel_size))
}

fn liquid(at: Vec2, here: Sample, time: F32) -> Rgb {
  if not here.is_open {
    return sealed_liquid * (1 + smoothstep(0.3, 0.9, sin((at.x + at.y) * 3)))
  }

  tint = starved_liquid
    .mix(calm_liquid, smoothstep(0.35, 1, here.richness))
    .mix(rich_liquid, smoothstep(0.95, 1.9, here.richness))
  shimmer = 0.75 + 0.5 * noise(at * 0.22 + vec2(time * 0.25, time * -0.15))
  nearness = exp(min(here.depth, 0) * 1.5)
  reflected =
    graphite_color(here.fill) * (here.fill * here.fill * nearness * here.graphite_share * 0.4)
  tint * (shimmer * (1 - nearness * 0.7)) + reflected
}

fn grain(at: Vec2, here: Sample, pixel_size: F32) -> Rgb {
  // The layers are too fine to draw in a small picture.
  across = direction(here.tilt)
  (height, along) = (at.dot(across), at.dot(across.perpendicular()))
  wavy_height = height + noise(vec2(along * 0.12, height * 0.2)) * 0.9
  layers = sin(wavy_height * 7) * smoothstep(0.45, 0.15, pixel_size)
  flakes = noise(vec2(along * 0.16, wavy_height * 1.3)) - 0.5

  // The grain is lit as if it were a low dome with a rounded rim. It flattens out on top, or a
  // large one would show a crease where its slopes meet.
  steepness = exp(-max(here.depth, 0) * 1.7) * 1.5 + smoothstep(9, 2, here.depth) * 0.17
  normal = Vec3.of(here.outward * steepness + across * (flakes * 0.22), 1).normalize_or_zero()
  facing = saturate(normal.dot(toward_light))
  gleam = saturate(normal.dot(vec3(-0.25, -0.33, 0.91))).powi(28)

  plating = smoothstep(0, 0.08, here.metal) * smoothstep(0.25, -0.25, here.depth - coat(here.metal))
  body = graphite_color(here.fill + flakes * 0.035).mix(silver, plating)
  lit = body * ((0.22 + facing * 0.95) * (1 + layers * 0.1 + flakes * 0.25))
  busy_rim = saturate(here.inflow.abs() * 2.5) * exp(-max(here.depth, 0) * 5)
  lit + (body + 0.12) * (gleam * (0.2 + here.fill * 0.45)) + ion_light * (busy_rim * 0.3)
}

// How thick a coat of metal looks, in cells.
fn coat(metal: F32) -> F32 { min(max(metal, 0).sqrt() * 0.8, 0.8) }
