// The picture, and the labels on it.
import icons { Icon }
import ../session

pub view Stage() {
  <figure class="stage">
    <session.Picture
      role="img"
      aria-label="A slice through a battery, with grains of graphite that change color as they fill."
    />
    <Meter current={session.latest.current}/>
    if session.has_gpu == false {
      <p class="no-gpu">"The picture needs a browser with WebGPU."</p>
    }
    <figcaption>
      <span class="legend">"Graphite: empty" <i></i> "full"</span>
      <span class="separator-label">"Separator"</span>
      <span class="cathode-label">"Cathode"</span>
    </figcaption>
  </figure>
}

// This sits on the wire, and shows the current that really flows.
view Meter(current: F64) {
  multiple = current.abs().to_fixed(1)

  <div class="on-wire" class.live={current.abs() >= 0.05}>
    if current >= 0.05 {
      <Icon name={icons.zap}/>"{multiple}C flowing in"
    } else if current <= -0.05 {
      <Icon name={icons.lightbulb}/>"{multiple}C flowing out"
    } else {
      <Icon name={icons.unplug}/>"No current"
    }
  </div>
}
