// The wear test: its button, and a chart of Health with a line for each trial.
import ../health { Health }
import ../history { chart_height, chart_width }
import ../session
import ../wear_test { Trial, cycles, most_kept }

// The chart's bottom is the next multiple of 5% under the lowest point, so that small losses show.
fn floor_of(trials: [Trial]) -> Health {
  lowest = trials.flat_map(trial => trial.healths).min() else health.perfect
  min(lowest, health.perfect - 1) / 50 * 50
}

fn points_of(trial: Trial, floor: Health) -> List<Text> {
  var points = List<Text>()
  for cycle, left in trial.healths {
    y = F64(health.perfect - left) / F64(health.perfect - floor) * chart_height
    points.push("{cycle * chart_width / cycles},{y.to_fixed(1)}")
  }

  points
}

// A line keeps its color as older ones go, and no two on the chart share one.
fn color_of(trial: Trial) -> Int { trial.number % (most_kept + 1) }

fn name_of(trial: Trial) -> Text {
  electrode = trial.design.map(design => design.label) else "Your own"
  weather = if trial.weather == :cold { ", cold" } else { "" }
  "{electrode}, {(F64(trial.rate) / 10).to_fixed(1)}C{weather}"
}

pub view Wear() {
  live shown = if session.mode is :wear_test(running) {
    session.trials + [running]
  } else {
    session.trials
  }

  <section class="wear">
    <header>
      <h2>"Wear test"</h2>
      if session.mode is :wear_test(running) {
        <strong class="cycle line-{color_of(running)}">
          "Cycle {running.cycle()} of {cycles}"
        </strong>
      } else {
        <span>"Health after each cycle"</span>
      }
      <button
        class="primary small"
        aria-label="Start the wear test"
        on.click={session.send(:start_wear_test)}
      >
        "Start"
      </button>
    </header>
    <Plot trials={@shown}/>
    if session.trials.is_empty() {
      <p>"Charge at the dial's rate and drain, five times over. How much Health is left?"</p>
    } else {
      <ul>
        for trial in session.trials key trial.number {
          <li class="line-{color_of(trial)}">
            <b>{name_of(trial)}</b>
            <span>"{trial.score} million, Health {health.describe(trial.healths[cycles])}"</span>
          </li>
        }
      </ul>
    }
  </section>
}

view Plot(trials: List<Trial>) {
  floor = floor_of(trials)

  <div class="plot">
    <small class="level">"100%"</small>
    <small class="level" style.top="100%">"{floor / 10}%"</small>
    <svg
      viewBox="0 0 {chart_width} {chart_height}"
      preserveAspectRatio="none"
      role="img"
      aria-label="Health after each cycle"
    >
      <line x1="0" x2={chart_width} y1="0" y2="0"/>
      <line x1="0" x2={chart_width} y1={chart_height} y2={chart_height}/>
      for trial in trials key trial.number {
        points = points_of(trial, floor)
        <g class="line-{color_of(trial)}">
          <polyline points={points.join(" ")}/>
          <path d={points.map(point => "M{point}h0").join("")}/>
        </g>
      }
    </svg>
    for cycle in 0..=cycles {
      <small class="count" style.left="{cycle * 100 / cycles}%">"{cycle}"</small>
    }
  </div>
}
