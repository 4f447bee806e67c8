// The silver ferns that plated metal grows into. Each one's size follows the metal on its cell.
import shading {
  Quad, Rgba, Vec2, abs, direction, exp, floor, random, saturate, sin, smoothstep, vec2,
}
import ../battery { Battery }
import ../network { Surface }
import ../sketch { Sketch, center_of }
import ../stock { capacity }
import ./electrode { silver }
import ./layout { coverage }

// `luck` is a number from 0.0 to 1.0 that makes each one different.
pub data Whisker { root: Vec2, heading: Vec2, length: F32, luck: F32 }

// The tallest can just reach across the separator.
const longest: F32 = 7.5

pub fn all(drawing: Sketch, battery: Battery) -> List<Whisker> {
  battery.network.skin.filter_map(surface => {
    metal = F32(battery.lithium.cells[surface.grain].metal) / capacity
    luck = random(surface.grain)
    length = min(metal.sqrt() * (0.8 + luck.powi(3) * 5.5), longest)
    if length > 0.3 { sprout(drawing, surface, length, luck) } else { none }
  })
}

fn sprout(drawing: Sketch, surface: Surface, length: F32, luck: F32) -> Whisker {
  outward = drawing.outward(surface.grain)
  lean = (random(surface.grain + 7777) - 0.5) * 0.9
  Whisker {
    root: center_of(surface.grain) + outward * (drawing.marks[surface.grain].depth - 0.2),
    heading: outward.rotate(direction(lean)),
    length,
    luck,
  }
}

pub fn Whisker.quad(self) -> Quad {
  Quad.stroke(@root, @root + @heading * @length, 0.4 + @length * 0.25)
}

const twig_pitch: F32 = 0.55

// A stem, with twigs that slant forward from both sides and get shorter toward its tip.
pub fn Whisker.color_at(self, at: Vec2, time: F32, pixel_size: F32) -> Rgba {
  along = (at - @root).dot(@heading)
  side = (at - @root).dot(@heading.perpendicular()) + sin(along * 1.1 + @luck * 40) * along * 0.035
  remaining = saturate(1 - along / @length)
  stem = max(abs(side) - 0.04 - remaining * 0.12, max(-along, along - @length))

  fork = (along - abs(side) * 0.9) / twig_pitch + shading.step(0, side) * 0.5
  twig_number = floor(fork + 0.5)
  reach = (@length - twig_number * twig_pitch) * (0.15 + 0.09 * sin(twig_number * 7 + @luck * 90))
  twig = max(abs(fork - twig_number) * twig_pitch * 0.74 - 0.06, max(abs(side) - reach, 0.4 - fork))

  distance = min(stem, twig)
  glint = saturate(sin(time * 1.7 + @luck * 200 - along)).powi(16)
  metal = silver * (0.62 + 0.3 * smoothstep(0.2, -0.2, side) + glint * 0.7)

  // A dark fringe sets it off from the gold behind it.
  fringe = exp(-max(distance, 0) * 14) * 0.55
  solid = coverage(distance, pixel_size)
  (metal * solid).with_alpha(max(solid, fringe))
}
