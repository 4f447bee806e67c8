// What the gauge says, beside what's really inside and how much room has been lost.
import ../health
import ../readings { Readings, percent }

pub view Gauge(now: Readings) {
  (says, inside, slip) = (percent(now.gauge), percent(now.charge), now.slip())

  <section class="gauges" aria-label="Charge">
    <div class="meter says">
      <h2>"The gauge says"</h2>
      <span class="slip">
        if slip > 0 { "▼ {slip} at rest" } else if slip < 0 { "▲ {-slip} at rest" }
      </span>
      <strong>"{says}%"</strong>
      <div class="cell">
        <div class="ghost-level" style.width="{now.gauge_at_stop * 100}%"></div>
        <div class="level" style.width="{now.gauge * 100}%"></div>
      </div>
    </div>
    <div class="meter inside">
      <h2>"Really inside"</h2>
      <span class="health" class.worn={now.health() < health.perfect}>
        "Health {health.describe(now.health())}"
      </span>
      <strong>"{inside}%"</strong>
      <div class="cell">
        <div class="level" style.width="{now.charge * 100}%"></div>
        <div class="lost" style.width="{F64(health.perfect - now.health()) / 10}%"></div>
      </div>
    </div>
  </section>
}
