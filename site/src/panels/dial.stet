// The slider that sets the charging rate, buttons for the usual rates, and two switches.
import ../charger { Rate }
import ../session
import ./slider { Slider }

table Setting | label: Str | rate: Rate {
  drain       | "Drain"    | -30
  rest        | "Rest"     | 0
  gentle      | "Gentle"   | 10
  rush        | "Rush"     | 60
}

fn describe(rate: Rate) -> Text {
  if rate == 0 { return "Resting" }
  (multiple, minutes) = ((F64(rate.abs()) / 10).to_fixed(1), (600 / F64(rate.abs())).to_fixed(0))
  "{multiple}C, {if rate > 0 { "a fill" } else { "a drain" }} in {minutes} min"
}

pub view Dial() {
  <section class="dial">
    <header><h2>"Charging rate"</h2><span class="asked">{describe(session.rate)}</span></header>
    <Slider
      class="slider"
      aria-label="Charging rate"
      aria-valuetext={describe(session.rate)}
      min="-40"
      max="80"
      step="5"
      setting={session.rate}
      on.choose={session.send(:set_rate(Rate(value)))}
    />
    <div class="segmented">
      for setting in Setting.all {
        <button
          aria-pressed={session.rate == setting.rate}
          on.click={session.send(:set_rate(setting.rate))}
        >
          {setting.label}
        </button>
      }
    </div>
    <div class="switches">
      <label>
        <input
          type="checkbox"
          role="switch"
          checked={session.mode is :demo(_)}
          on.change={session.send(if checked { :start_demo } else { :set_rate(session.rate) })}
        />
        "Let the demo drive"
      </label>
      <label class="cold">
        <input
          type="checkbox"
          role="switch"
          checked={session.weather == :cold}
          on.change={session.send(:set_weather(if checked { :cold } else { :warm }))}
        />
        "A cold day"
      </label>
    </div>
  </section>
}
