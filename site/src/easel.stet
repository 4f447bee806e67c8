// Turns a pointer's presses and drags into strokes on the sketch, each of which can be undone.
import shading { Vec2 }
import extra/undo
import ./grid { Spot, cell_count }
import ./sketch { Grain, Sketch }

pub type Tool = grain | channel
pub type BrushSize = Int where 1 <= it <= 6
pub data Brush { tool: Tool, size: BrushSize }

// In cells. Even the thinnest channel is wide enough to join up when it's cut on a slant.
pub fn Brush.radius(self) -> F32 {
  match @tool {
    :grain => 0.5 + F32(@size) * 1.7
    :channel => 0.95 + F32(@size * @size) * 0.15
  }
}

pub type Gesture = press(Brush, Vec2) | drag(Vec2) | lift | undo

// Everything about a stroke that's under way. `baseline` is the sketch from the press, or from the
// last `reset_baseline` since. A channel leaves `grain` blank.
data Stroke { brush: Brush, tip: Vec2, baseline: Sketch, grain: Grain = Grain() }

// `on_screen` is the sketch that the picture shows. In the middle of a grain, the battery has
// another, which is `for_battery()`.
pub type Easel {
  pub readonly on_screen: Sketch,
  earlier: undo.History<Sketch>,
  stroke: Stroke? = none,
}

pub fn Easel.new(take sketch: Sketch) -> Easel {
  Easel { on_screen: sketch, earlier: undo.History<Sketch>.new(max_steps: 30) }
}

pub fn Easel.can_undo(self) -> Bool { @earlier.can_undo() }

// The gap around a grain runs ahead of the brush, through graphite that the brush may yet cover. So
// the battery keeps all of the baseline's graphite until the stroke ends.
pub fn Easel.for_battery(self) -> Sketch {
  if @stroke is some(stroke) and stroke.brush.tool == :grain {
    @on_screen.joined_with(stroke.baseline)
  } else {
    @on_screen
  }
}

// Takes what's on screen as the baseline, so that the battery gets the gap around as much of a
// grain as has been drawn. The stroke goes on.
pub fn Easel.reset_baseline(edit self) {
  if edit @stroke is some(stroke) { stroke.baseline = @on_screen }
}

// A drag does nothing once its stroke has ended, and nor does an undo with nothing to undo.
pub fn Easel.would_draw(self, gesture: Gesture) -> Bool {
  match gesture {
    :press(_, _) => true
    :drag(_) => @stroke is not none
    :lift => false
    :undo => @can_undo()
  }
}

// Starts from another sketch. That's a step that can be undone, as a stroke is.
pub fn Easel.switch_to(edit self, sketch: Sketch) {
  @stroke = none
  if sketch != @on_screen { @earlier.record(replace(edit @on_screen, sketch)) }
}

pub fn Easel.follow(edit self, gesture: Gesture) {
  // A stroke's baseline is the sketch at its press, and it never erases a cell only to draw it
  // again.
  claim if gesture is :press(_, _) {
    every spot in 0..cell_count {
      @has_baseline_graphite(spot) == (old @on_screen).is_graphite(spot)
    }
  }

  claim if gesture is :drag(_) | :lift { is_same_stroke(old self, self) }

  // Once it's over, the battery is to have just what's on screen.
  claim if gesture is :lift | :undo { identical(@for_battery(), @on_screen) }

  match gesture {
    :press(brush, at) => {
      @earlier.record(@on_screen)
      @stroke = Stroke { brush, tip: at, baseline: @on_screen }
      @on_screen.count_stroke()
      @extend_to(at)
    }
    :drag(to) => @extend_to(to)
    :lift => @stroke = none
    :undo => {
      @stroke = none
      @earlier.undo(edit @on_screen)
    }
  }
}

fn Easel.extend_to(edit self, to: Vec2) {
  edit stroke = @stroke else return
  (from, radius) = (replace(edit stroke.tip, to), stroke.brush.radius())
  match stroke.brush.tool {
    :grain => @on_screen.draw_grain(edit stroke.grain, from, to, radius)
    :channel => @on_screen.cut_channel(from, to, radius)
  }
}

// ## Words for the claims

// A stroke is under way, and this cell is graphite in its baseline.
pub spec fn Easel.has_baseline_graphite(self, spot: Spot) -> Bool {
  @stroke is some(stroke) and stroke.baseline.is_graphite(spot)
}

// No new stroke has begun, one that's still under way has the same baseline, and each cell that
// it had erased is still erased.
pub spec fn is_same_stroke(before: Easel, after: Easel) -> Bool {
  (after.stroke is none or before.stroke is not none) and every spot in 0..cell_count {
    (after.stroke is none
        or after.has_baseline_graphite(spot) == before.has_baseline_graphite(spot))
      and (not before.has_erased(spot) or after.has_erased(spot))
  }
}

// The battery is to lack this cell, though it's graphite in the stroke's baseline, if there is one.
spec fn Easel.has_erased(self, spot: Spot) -> Bool {
  not @for_battery().is_graphite(spot) and (@stroke is none or @has_baseline_graphite(spot))
}
