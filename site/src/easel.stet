// Turns a pointer's presses and drags into strokes on the sketch, each of which can be undone.
import shading { Vec2 }
import extra/undo
import ./grid { Spot, cell_count }
import ./sketch { Sketch }

pub type Tool = grain | channel
pub type BrushSize = Int where 1 <= it <= 6
pub data Brush { tool: Tool, size: BrushSize }

// In cells. Even the thinnest channel is wide enough to join up when it's cut on a slant.
pub fn Brush.radius(self) -> F32 {
  match @tool {
    :grain => 0.5 + F32(@size) * 1.7
    :channel => 0.95 + F32(@size * @size) * 0.15
  }
}

pub type Gesture = press(Brush, Vec2) | drag(Vec2) | lift | undo

// `found` is the sketch as the stroke found it.
data Stroke { brush: Brush, tip: Vec2, found: Sketch }

pub type Easel {
  pub readonly sketch: Sketch,
  earlier: undo.History<Sketch>,
  stroke: Stroke? = none,
}

pub fn Easel.new(take sketch: Sketch) -> Easel {
  Easel { sketch, earlier: undo.History<Sketch>.new(max_steps: 30) }
}

pub fn Easel.can_undo(self) -> Bool { @earlier.can_undo() }

// The shape that the battery should have. A grain's pore runs ahead of the brush, through graphite
// that the brush may yet cover, so the battery keeps all of that graphite until the stroke ends.
pub fn Easel.shape(self) -> Sketch {
  if @stroke is some(stroke) and stroke.brush.tool == :grain {
    @sketch.joined_with(stroke.found)
  } else {
    @sketch
  }
}

// A stroke is under way, and this cell was graphite when it began.
pub spec fn Easel.found_graphite_at(self, spot: Spot) -> Bool {
  @stroke is some(stroke) and stroke.found.is_graphite(spot)
}

// No new stroke has begun, one that's still under way remembers what it found, and each cell that
// it had erased is still erased.
pub spec fn is_same_stroke(before: Easel, after: Easel) -> Bool {
  (after.stroke is none or before.stroke is not none) and every spot in 0..cell_count {
    (after.stroke is none or after.found_graphite_at(spot) == before.found_graphite_at(spot))
      and (not before.has_erased(spot) or after.has_erased(spot))
  }
}

// The shape lacks this cell, and the stroke, if there is one, found it as graphite.
spec fn Easel.has_erased(self, spot: Spot) -> Bool {
  not @shape().is_graphite(spot) and (@stroke is none or @found_graphite_at(spot))
}

// Stops holding back the pore around what has been drawn so far. The stroke goes on.
pub fn Easel.open_pore(edit self) {
  if edit @stroke is some(stroke) { stroke.found = @sketch }
}

// A drag does nothing once its stroke has ended, and nor does an undo with nothing to undo.
pub fn Easel.would_draw(self, gesture: Gesture) -> Bool {
  match gesture {
    :press(_, _) => true
    :drag(_) => @stroke is not none
    :lift => false
    :undo => @can_undo()
  }
}

// Starts from another sketch. That's a step that can be undone, as a stroke is.
pub fn Easel.switch_to(edit self, sketch: Sketch) {
  @stroke = none
  if sketch != @sketch { @earlier.record(replace(edit @sketch, sketch)) }
}

pub fn Easel.follow(edit self, gesture: Gesture) {
  // A stroke remembers what it found, and never erases a cell only to draw it again.
  claim if gesture is :press(_, _) {
    every spot in 0..cell_count { @found_graphite_at(spot) == (old @sketch).is_graphite(spot) }
  }

  claim if gesture is :drag(_) | :lift { is_same_stroke(old self, self) }

  // Once it's over, the shape is just the sketch.
  claim if gesture is :lift | :undo { identical(@shape(), @sketch) }

  match gesture {
    :press(brush, at) => {
      @earlier.record(@sketch)
      @stroke = Stroke { brush, tip: at, found: @sketch }
      @sketch.start_grain()
      @extend_to(at)
    }
    :drag(to) => @extend_to(to)
    :lift => @stroke = none
    :undo => {
      @stroke = none
      @earlier.undo(edit @sketch)
    }
  }
}

fn Easel.extend_to(edit self, to: Vec2) {
  edit stroke = @stroke else return
  (from, radius) = (replace(edit stroke.tip, to), stroke.brush.radius())
  match stroke.brush.tool {
    :grain => @sketch.draw_grain(from, to, radius)
    :channel => @sketch.cut_channel(from, to, radius)
  }
}
