// When the caption changes. Times are by the clock, in which a second is 60 ticks.
import ./charger { Rate }
import ./designs { Design }
import ./lab { Lab }
import ./readings { Situation }

const second = 60

// The caption that's on the page.
fn Lab.shown(self) -> Situation { @readings.situation() }

data Change { tick: Int, to: Situation }

// Runs at a new rate, and returns each change of caption.
fn Lab.watch(edit self, rate: Rate, ticks: Int) -> List<Change> {
  var changes = List<Change>()
  @obey([:set_rate(rate)])
  for tick in 0..ticks {
    before = @shown()
    @tick()
    if @shown() != before { changes.push(Change { tick, to: @shown() }) }
  }

  changes
}

fn lab_with(design: Design) -> Lab {
  var lab = Lab()
  lab.obey([:load(design)])
  lab
}

test "the caption doesn't flicker as the slab's gauge creeps to a stop" {
  set_time_limit(10m)
  var lab = lab_with(:slab)
  _ = lab.watch(60, second)
  changes = lab.watch(0, 500 * second)
  expect changes.count(change => change.tick >= 10 * second) <= 3
  expect changes.map(change => change.to) == [:slipping, :out_of_reach]
}
