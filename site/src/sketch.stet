// The outlines of the grains, as they were drawn. The battery is rebuilt from them a cell at a
// time, and the picture uses them for edges that are smoother than the cells.
import shading { Vec2, noise, random, saturate, vec2 }
import ./grid { Spot, cell_count }

// The width of the pore that a new grain clears around itself, in cells.
pub const gap: F32 = 2.4

const far_outside: F32 = -8

// `depth` is how far a cell's center is inside a grain, so it's negative in a pore. `tilt` is the
// angle of the graphite's layers there.
pub data Mark { depth: F32 = far_outside, tilt: F32 = 0 }

// `stroke_count` decides the next grain's tilt and its lumps. It's a part of the sketch so that a
// grain comes out the same when it's drawn again after Undo.
pub type Sketch { pub readonly marks: List<Mark>, stroke_count: Int = 0 }
  where marks.size == cell_count

// One grain by itself, as far as it has been drawn. It has each cell's depth inside that grain.
pub type Grain { depths: List<F32> } where depths.size == cell_count

pub fn Grain.new() -> Grain { Grain { depths: List.filled(cell_count, far_outside) } }

pub fn center_of(spot: Spot) -> Vec2 {
  vec2(F32(grid.column_of(spot)), F32(grid.row_of(spot))) + 0.5
}

// The cell at a place, unless that's outside the grid.
pub fn spot_under(at: Vec2) -> Spot? {
  column = try grid.Column.of(try at.x.floor().to_int())
  grid.spot_at(column, try grid.Row.of(try at.y.floor().to_int()))
}

pub fn Sketch.new(mark_at: fn(Vec2) -> Mark) -> Sketch {
  marks = List.filled_by(cell_count, spot => {
    mark = mark_at(center_of(spot))
    Mark { ..mark, depth: clear_of_separator(mark.depth, center_of(spot)) }
  })

  Sketch { marks }
}

fn clear_of_separator(depth: F32, at: Vec2) -> F32 {
  max(min(depth, F32(grid.electrode_columns) - 0.8 - at.x), far_outside)
}

pub fn Sketch.is_graphite(self, spot: Spot) -> Bool { @marks[spot].depth > 0 }

pub fn Sketch.has_same_graphite(self, other: Sketch) -> Bool {
  for spot in 0..cell_count {
    if @is_graphite(spot) != other.is_graphite(spot) { return false }
  }

  true
}

// A sketch with graphite wherever either of these has it.
pub fn Sketch.joined_with(self, other: Sketch) -> Sketch {
  claim every spot in 0..cell_count {
    result.is_graphite(spot) == (@is_graphite(spot) or other.is_graphite(spot))
  }

  marks = List.filled_by(cell_count, spot => {
    if @is_graphite(spot) { @marks[spot] } else { other.marks[spot] }
  })

  Sketch { ..self, marks }
}

// The direction in which the depth falls fastest, which leads out of a grain.
pub fn Sketch.outward(self, spot: Spot) -> Vec2 {
  var slope = Vec2.zero()
  for (right, down) in grid.sides {
    next = grid.neighbor(spot, right, down) else spot
    slope -= vec2(F32(right), F32(down)) * @marks[next].depth
  }

  slope.normalize() else vec2(1, 0)
}

pub fn Sketch.count_stroke(edit self) { @stroke_count += 1 }

// Adds to a grain, and cuts the other graphite back to leave a gap around it.
pub fn Sketch.draw_grain(edit self, edit grain: Grain, from: Vec2, to: Vec2, radius: F32) {
  tilt = random(@stroke_count) * 3
  for spot in 0..cell_count {
    at = center_of(spot)
    brush_depth = radius - distance_to_stroke(at, from, to)
    if brush_depth < far_outside { continue }

    lumps = (noise(at / radius + tilt * 9) - 0.5) * radius * 0.35
    inside = max(grain.depths[spot], brush_depth + lumps)
    grain.depths[spot] = inside
    edit mark = @marks[spot]
    mark.depth = clear_of_separator(max(inside, min(mark.depth, -inside - gap)), at)
    if inside > -gap / 2 { mark.tilt = tilt }
  }
}

pub fn Sketch.cut_channel(edit self, from: Vec2, to: Vec2, radius: F32) {
  claim every spot in 0..cell_count {
    if @is_graphite(spot) { (old self).is_graphite(spot) }
  }

  for spot in 0..cell_count {
    edit mark = @marks[spot]
    mark.depth = min(mark.depth, distance_to_stroke(center_of(spot), from, to) - radius)
  }
}

pub fn distance_to_stroke(at: Vec2, from: Vec2, to: Vec2) -> F32 {
  span = to - from
  along = saturate((at - from).dot(span) / max(span.length_squared(), 0.0001))
  (at - from - span * along).length()
}
