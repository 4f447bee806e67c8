// The browser's slider, for a page that scrolls. Left to itself, it jumps to a finger as soon as
// that lands, though the finger may only be about to scroll.
import browser

// A finger may wander this far, in pixels, before the browser decides whether it's scrolling.
const wobble = 16.0

data Place { x: F64, y: F64 }

// Until a finger lifts or goes sideways, the value that's under it is only `asked` for.
type Finger = undecided(landed: Place, asked: Int?) | scrolling

fn place_of(event: BasicEvent) -> Place? {
  touch = try browser.event_of(event.handle)?.as<TouchEvent>()?.changed_touches.first()
  Place { x: touch.client_x, y: touch.client_y }
}

pub view Slider(setting: Int, on.choose: Int, ...input) {
  var finger: Finger? = none

  fn hear(asked: Int) {
    match @finger {
      none => on.choose(asked)
      some(:undecided(landed, _)) => @finger = :undecided(landed, asked)
      some(:scrolling) => {}
    }
  }

  fn stop_waiting() {
    if @finger.take() is some(:undecided(_, some(asked))) { on.choose(asked) }
  }

  fn follow(event: BasicEvent) {
    some(:undecided(landed, _)) = @finger else return
    now = place_of(event) else return
    if (now.x - landed.x).abs() > max((now.y - landed.y).abs(), wobble) { stop_waiting() }
  }

  // The browser cancels a finger's pointer when it takes over to scroll, but its touch goes on.
  <input
    type="range"
    value={setting}
    on.input={hear(value)}
    on.touchstart={@finger = place_of(event).map(landed => Finger.undecided(landed, none))}
    on.touchmove={follow(event)}
    on.pointercancel={if @finger is not none { @finger = :scrolling }}
    on.touchend={stop_waiting()}
    on.touchcancel={@finger = none}
    ...
  />
}
