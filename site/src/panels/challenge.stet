// The ten-minute pit stop: its button, its clock and its medals.
import ../pit_stop { Medal, Outcome, score_of }
import ../session
import ../ticks { ticks_per_minute }

fn clock(ticks: Int) -> Text {
  "{ticks / ticks_per_minute}:{(ticks % ticks_per_minute).zero_pad(2)}"
}

fn describe(outcome: Outcome) -> Text {
  if outcome.has_plated {
    "Metal plated at {clock(outcome.ticks)}, with {outcome.score} million stored. Try a lower rate, or thinner grains."
  } else {
    "A clean stop, with {outcome.score} million stored. Could it take a higher rate, or more graphite?"
  }
}

pub view Challenge() {
  <section class="challenge">
    <header>
      <h2>"Ten-minute pit stop"</h2>
      <button class="primary small" on.click={session.send(:start_pit_stop)}>"Start"</button>
    </header>
    <p>
      if session.mode is :pit_stop(elapsed) {
        left = clock(pit_stop.length_in_ticks - elapsed)
        <strong>"{left} left, {score_of(session.latest.tally.graphite)} million stored"</strong>
      } else if session.last_outcome is some(outcome) {
        {describe(outcome)}
      } else {
        "From empty, store all the lithium that you can. The first trace of metal ends the stop."
      }
    </p>
    <ul>
      for medal in Medal.all {
        is_won = session.best_score >= medal.score
        <li class={medal.name} class.won={is_won}>
          "{if is_won { "★" } else { "☆" }} {medal.label} {medal.score}"
        </li>
      }
      <li class="best">"Best {session.best_score}"</li>
    </ul>
  </section>
}
