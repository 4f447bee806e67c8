// Puts the picture together, and keeps the things in it that move but are only for show.
import browser
import gpu
import graphics { Frame, RenderPass }
import shading { Rgb, Rgba, Vec2, saturate, srgb }
import ../battery { Battery }
import ../sketch { Sketch }
import ../stock
import ../ticks { tick_seconds }
import ./crust { Patch }
import ./electrode
import ./fields { Fields }
import ./frost
import ./hardware
import ./ions { Ion, Swarm }
import ./layout
import ./whiskers { Whisker }

// This matches the page around the picture.
const backdrop = srgb(0x0a0e16)

// The shaders' clock starts again after this long, while an F32 can still tell its frames apart.
const clock_period: F32 = 3600

// The frost takes this long to form, or to thaw.
const frost_seconds: F32 = 0.5

// `current` is the battery's, in C, and `travel` is how far that has moved the wire's electrons.
// `frostiness` runs from 0.0 to 1.0.
pub type Scene {
  swarm: Swarm,
  time: F32 = 0,
  current: F32 = 0,
  travel: F32 = 0,
  frostiness: F32 = 0,
}

pub fn Scene.new(battery: Battery) -> Scene { Scene { swarm: Swarm(battery) } }

// Call this after each of the battery's ticks.
pub fn Scene.follow(edit self, battery: Battery) {
  step = F32(tick_seconds)
  @time = shading.modulo(@time + step, clock_period)
  @current = F32(battery.current())
  @travel = shading.modulo(@travel + @current * 6 * step, hardware.electron_pitch)
  freezing = if battery.weather == :cold { step } else { -step }
  @frostiness = saturate(@frostiness + freezing / frost_seconds)
  @swarm.follow(battery, @current)
}

// What the shaders need besides the cells.
data Instant {
  time: F32,
  travel: F32,
  current: F32,
  stocked: F32,
  frostiness: F32,
  pixel_size: F32,
}

pub fn Scene.draw(self, canvas: HTMLCanvasElement, sketch: Sketch, battery: Battery) {
  var frame = Frame.new(canvas)
  cells = Fields(edit frame, sketch, battery)
  now = Instant {
    time: @time,
    travel: @travel,
    current: @current,
    stocked: F32(battery.lithium.cathode) / stock.supply,
    frostiness: @frostiness,
    pixel_size: layout.camera.size.y / F32(frame.height),
  }

  frame.render_to_screen(backdrop, (edit pass) => {
    pass.camera = layout.camera
    pass.fill(pixel => color_at(pixel.position_2d(), cells, now))
    draw_ions(edit pass, @swarm.ions, now)
    draw_crust(edit pass, crust.all(sketch, battery), now)
    draw_whiskers(edit pass, whiskers.all(sketch, battery), now)
  })
}

fn draw_ions(edit pass: RenderPass, swarm: [Ion], now: Instant) {
  pass.draw_quads(
    gpu.Buffer.of(swarm),
    :add,
    ion => ion.quad(),
    (pixel, ion) => {
      at = pixel.position_2d()
      within_electrode(at, ion.color_at(at, now.pixel_size))
    },
  )
}

fn draw_crust(edit pass: RenderPass, patches: [Patch], now: Instant) {
  pass.draw_quads(
    gpu.Buffer.of(patches),
    :alpha,
    patch => patch.quad(),
    (pixel, patch) => {
      at = pixel.position_2d()
      within_electrode(at, patch.color_at(at, now.pixel_size))
    },
  )
}

fn draw_whiskers(edit pass: RenderPass, grown: [Whisker], now: Instant) {
  pass.draw_quads(
    gpu.Buffer.of(grown),
    :premultiplied,
    whisker => whisker.quad(),
    (pixel, whisker) => {
      at = pixel.position_2d()
      within_electrode(at, whisker.color_at(at, now.time, now.pixel_size))
    },
  )
}

fn within_electrode(at: Vec2, color: Rgba) -> Rgba? {
  if at.x > 0 and 0 < at.y < layout.bottom { color } else { none }
}

fn color_at(at: Vec2, cells: Fields, now: Instant) -> Rgb {
  var color = backdrop
  if at.y < 0 {
    brightness = 0.12 + saturate(now.current.abs() / 3) * 0.9
    color = hardware.wire(color, at, now.travel, brightness, now.pixel_size)
  } else if at.y < layout.bottom and 0 <= at.x < layout.cathode_right {
    color = interior(at, cells, now)
  }

  frost.over(hardware.foils(color, at, now.pixel_size), at, now.frostiness)
}

fn interior(at: Vec2, cells: Fields, now: Instant) -> Rgb {
  if at.x >= layout.cathode_left {
    return hardware.cathode(at, now.stocked, now.time, now.pixel_size)
  }

  color = electrode.color_at(at, cells.at(at), now.time, now.pixel_size)
  if at.x < layout.separator_left { color } else { hardware.separator(color, at, now.pixel_size) }
}
