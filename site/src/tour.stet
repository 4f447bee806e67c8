// The demonstration that runs until somebody takes the controls.
import ./charger { Rate }
import ./designs { Design }
import ./ticks { ticks_per_minute }

data Stage { rate: Rate, minutes: Int }

// Each electrode is rushed, rested, topped up gently, rested again and drained.
const stages = [
  Stage { rate: 60, minutes: 8 },
  Stage { rate: 0, minutes: 13 },
  Stage { rate: 10, minutes: 22 },
  Stage { rate: 0, minutes: 4 },
  Stage { rate: -40, minutes: 19 },
]

const electrodes: [Design; 4] = [:mixed, :boulders, :powder, :comb]

const ticks_per_round = stages.sum(stage => stage.minutes) * ticks_per_minute

pub fn rate_at(tick: Size) -> Rate {
  var minute = tick % ticks_per_round / ticks_per_minute
  for stage in stages {
    if minute < stage.minutes { return stage.rate }
    minute -= stage.minutes
  }

  panic("A round ends with its last stage.")
}

// The electrode to change to, if a round has just ended.
pub fn new_design_at(tick: Size) -> Design? {
  // A new electrode is empty, so it mustn't arrive in a rest.
  claim if result is not none { rate_at(tick) > 0 }

  if tick == 0 or tick % ticks_per_round != 0 { return none }
  electrodes[tick / ticks_per_round % electrodes.size]
}
