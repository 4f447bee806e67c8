// The picture, and the labels on it.
import icons { Icon }
import shading { Vec2, vec2 }
import widgets/floating
import ../easel { Brush }
import ../grid
import ../picture/layout
import ../session
import ../sketch
import ./toolbar

fn place_of(event: PointerEvent) -> Vec2 {
  layout.from_picture(vec2(F32(event.x / max(event.width, 1)), F32(event.y / max(event.height, 1))))
}

// The keyboard's brush starts here, and moves by a cell at a time, or by a stride with Shift.
const middle = sketch.center_of(grid.spot_at(grid.electrode_columns / 2, grid.rows / 2))
const stride: F32 = 8

fn direction_of(key: Str) -> Vec2? {
  match key {
    "ArrowLeft" => vec2(-1, 0)
    "ArrowRight" => vec2(1, 0)
    "ArrowUp" => vec2(0, -1)
    "ArrowDown" => vec2(0, 1)
    else => none
  }
}

fn nearest_drawable(at: Vec2) -> Vec2 {
  vec2(at.x.clamp(0.5, F32(grid.columns) - 0.5), at.y.clamp(0.5, F32(grid.rows) - 0.5))
}

type Hand = pointer(Int) | keyboard

pub view Stage() {
  // Only one hand draws at a time, so a second finger doesn't pull the stroke across to itself.
  var drawing_hand: Hand? = none
  var hover: Vec2? = none

  fn press(hand: Hand, at: Vec2) {
    if @drawing_hand is not none or not is_drawable(at) { return }
    @drawing_hand = hand
    session.send(:draw(:press(toolbar.brush, at)))
  }

  fn move(hand: Hand, at: Vec2, shows_brush: Bool) {
    if @drawing_hand is some(other) and other != hand { return }
    @hover = if shows_brush and is_drawable(at) { at } else { none }
    session.probe_at(sketch.spot_under(at))
    if @drawing_hand == hand { session.send(:draw(:drag(at))) }
  }

  fn lift(hand: Hand) {
    if @drawing_hand != hand { return }
    @drawing_hand = none
    session.send(:draw(:lift))
  }

  fn hide_brush() {
    if @drawing_hand is none { @hover = none }
  }

  fn hear_key(event: KeyEvent) {
    if event.ctrl or event.alt or event.meta { return }
    if direction_of(event.key) is some(direction) {
      step = if event.shift { direction * stride } else { direction }
      move(:keyboard, nearest_drawable((@hover else middle) + step), true)

      // Unlike a pointer, the keys could take the brush to a part that's scrolled out of sight.
      Window.scroll_into_view("picture")
      event.prevent_default()
    } else if event.key == " " and @hover is some(at) {
      press(:keyboard, at)
      event.prevent_default()
    }
  }

  <figure class="stage">
    <session.Picture
      id="picture"
      role="application"
      tabindex="0"
      aria-label="A slice through a battery, with grains of graphite that change color as they fill."
      aria-describedby="brush-keys"
      on.pointerdown={if event.button == 0 { press(:pointer(event.id), place_of(event)) }}
      on.pointermove={move(:pointer(event.id), place_of(event), not event.touch)}
      on.pointerup={lift(:pointer(event.id))}
      on.pointercancel={lift(:pointer(event.id))}
      on.pointerleave={hide_brush()}
      on.keydown={hear_key(event)}
      on.keyup={if event.key == " " { lift(:keyboard) }}
      on.blur={
        lift(:keyboard)
        hide_brush()
      }
    />
    <p id="brush-keys">"Arrow keys move the brush, and Shift hurries it. Hold Space to draw."</p>
    if @hover is some(at) {
      <Cursor at={at} brush={toolbar.brush} note={session.under_probe}/>
    }
    <Meter current={session.latest.current}/>
    if session.has_gpu == false {
      <p class="no-gpu">"The picture needs a browser with WebGPU."</p>
    }
    <figcaption>
      <span class="legend">
        <span>"Graphite: empty" <i class="fill"></i> "full"</span>
        <span><i class="whiskers"></i>"Whiskers of metal"</span>
        <span><i class="crust"></i>"Crust of dead lithium"</span>
      </span>
      <span class="separator-label">"Separator"</span>
      <span class="cathode-label">"Cathode"</span>
    </figcaption>
  </figure>
}

// A stroke may start in the separator, since that's where a channel has to lead.
fn is_drawable(at: Vec2) -> Bool { sketch.spot_under(at) is not none }

view Cursor(at: Vec2, brush: Brush, note: Str) {
  // The picture is as wide as the stage, so a length of 100cqw spans the camera.
  corner = (at - layout.camera.top_left) * 100 / layout.camera.size.x
  width = brush.radius() * 200 / layout.camera.size.x

  <div class="cursor" style.left="{corner.x}cqw" style.top="{corner.y}cqw" style.width="{width}cqw">
    <floating.Panel
      id="brush-label"
      anchor={:element(".cursor")}
      placement={floating.Placement { side: :top, align: :center }}
    >
      <p>{note}</p>
    </floating.Panel>
  </div>
}

// This sits on the wire, and shows the current that really flows.
view Meter(current: F64) {
  multiple = current.abs().to_fixed(1)

  <div class="on-wire" class.live={current.abs() >= 0.05}>
    if current >= 0.05 {
      <Icon name={icons.zap}/>"{multiple}C flowing in"
    } else if current <= -0.05 {
      <Icon name={icons.lightbulb}/>"{multiple}C flowing out"
    } else if current != 0 {
      <Icon name={icons.droplet}/>"A trickle"
    } else {
      <Icon name={icons.unplug}/>"No current"
    }
  </div>
}
