// Turns a pointer's presses and drags into strokes on the sketch, each of which can be undone.
import shading { Vec2 }
import extra/undo
import ./sketch { Sketch }

pub type Tool = grain | channel
pub type BrushSize = Int where 1 <= it <= 6
pub data Brush { tool: Tool, size: BrushSize }

// In cells. Even the thinnest channel is wide enough to join up when it's cut on a slant.
pub fn Brush.radius(self) -> F32 {
  match @tool {
    :grain => 0.5 + F32(@size) * 1.7
    :channel => 0.95 + F32(@size * @size) * 0.15
  }
}

pub type Gesture = press(Brush, Vec2) | drag(Vec2) | lift | undo

data Stroke { brush: Brush, tip: Vec2 }

pub type Easel {
  pub readonly sketch: Sketch,
  earlier: undo.History<Sketch>,
  stroke: Stroke? = none,
}

pub fn Easel.new(take sketch: Sketch) -> Easel {
  Easel { sketch, earlier: undo.History<Sketch>.new(max_steps: 30) }
}

pub fn Easel.can_undo(self) -> Bool { @earlier.can_undo() }

// A drag does nothing once its stroke has ended, and nor does an undo with nothing to undo.
pub fn Easel.would_draw(self, gesture: Gesture) -> Bool {
  match gesture {
    :press(_, _) => true
    :drag(_) => @stroke is not none
    :lift => false
    :undo => @can_undo()
  }
}

// Starts from another sketch. That's a step that can be undone, as a stroke is.
pub fn Easel.switch_to(edit self, sketch: Sketch) {
  @stroke = none
  if sketch != @sketch { @earlier.record(replace(edit @sketch, sketch)) }
}

pub fn Easel.follow(edit self, gesture: Gesture) {
  match gesture {
    :press(brush, at) => {
      @earlier.record(@sketch)
      @sketch.start_grain()
      @stroke = Stroke { brush, tip: at }
      @extend_to(at)
    }
    :drag(to) => @extend_to(to)
    :lift => @stroke = none
    :undo => {
      @stroke = none
      @earlier.undo(edit @sketch)
    }
  }
}

fn Easel.extend_to(edit self, to: Vec2) {
  Stroke { brush, tip } = @stroke else return
  match brush.tool {
    :grain => @sketch.draw_grain(tip, to, brush.radius())
    :channel => @sketch.cut_channel(tip, to, brush.radius())
  }

  @stroke = Stroke { brush, tip: to }
}
