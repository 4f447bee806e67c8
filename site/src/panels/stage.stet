// The picture, and the labels on it.
import icons { Icon }
import shading { Vec2, vec2 }
import ../easel { Brush }
import ../picture/layout
import ../session
import ../sketch
import ./toolbar

fn place_of(event: PointerEvent) -> Vec2 {
  layout.from_picture(vec2(F32(event.x / max(event.width, 1)), F32(event.y / max(event.height, 1))))
}

pub view Stage() {
  // Only one pointer draws at a time, so a second finger doesn't pull the stroke across to itself.
  var drawing_pointer: Int? = none
  var hover: Vec2? = none

  fn press(event: PointerEvent) {
    at = place_of(event)
    if event.button != 0 or @drawing_pointer is not none or not is_drawable(at) { return }
    @drawing_pointer = event.id
    session.send(:draw(:press(toolbar.brush, at)))
  }

  fn move(event: PointerEvent) {
    at = place_of(event)
    @hover = if is_drawable(at) and not event.touch { at } else { none }
    session.probe_at(sketch.spot_under(at))
    if @drawing_pointer == event.id { session.send(:draw(:drag(at))) }
  }

  fn lift(event: PointerEvent) {
    if @drawing_pointer != event.id { return }
    @drawing_pointer = none
    session.send(:draw(:lift))
  }

  <figure class="stage">
    <session.Picture
      role="img"
      aria-label="A slice through a battery, with grains of graphite that change color as they fill."
      on.pointerdown={press(event)}
      on.pointermove={move(event)}
      on.pointerup={lift(event)}
      on.pointercancel={lift(event)}
      on.pointerleave={@hover = none}
    />
    if @hover is some(at) {
      <Cursor at={at} brush={toolbar.brush} note={session.under_probe}/>
    }
    <Meter current={session.latest.current}/>
    if session.has_gpu == false {
      <p class="no-gpu">"The picture needs a browser with WebGPU."</p>
    }
    <figcaption>
      <span class="legend">"Graphite: empty" <i></i> "full"</span>
      <span class="separator-label">"Separator"</span>
      <span class="cathode-label">"Cathode"</span>
    </figcaption>
  </figure>
}

// A stroke may start in the separator, since that's where a channel has to lead.
fn is_drawable(at: Vec2) -> Bool { sketch.spot_under(at) is not none }

view Cursor(at: Vec2, brush: Brush, note: Str) {
  // The picture is as wide as the stage, so a length of 100cqw spans the camera.
  corner = (at - layout.camera.top_left) * 100 / layout.camera.size.x
  width = brush.radius() * 200 / layout.camera.size.x

  <div class="cursor" style.left="{corner.x}cqw" style.top="{corner.y}cqw" style.width="{width}cqw">
    <span>{note}</span>
  </div>
}

// This sits on the wire, and shows the current that really flows.
view Meter(current: F64) {
  multiple = current.abs().to_fixed(1)

  <div class="on-wire" class.live={current.abs() >= 0.05}>
    if current >= 0.05 {
      <Icon name={icons.zap}/>"{multiple}C flowing in"
    } else if current <= -0.05 {
      <Icon name={icons.lightbulb}/>"{multiple}C flowing out"
    } else {
      <Icon name={icons.unplug}/>"No current"
    }
  </div>
}
