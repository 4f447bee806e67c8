// The figures that the battery gave before it had any weather, which it still has to give in the
// warm. Times are by the clock, in which a second is 60 ticks.
import ./charger { Rate }
import ./designs { Design }
import ./lab { Lab }

// Long enough for the slab to reach its limit of metal, and for the boulders to be full.
const stages: List<(Rate, Int)> = [(80, 115), (0, 3), (-5, 2), (20, 4), (-40, 6), (0, 2), (60, 3)]

// Sums up the ledger and the caption after each tick, and every cell after each stage.
fn checksum(design: Design) -> Int {
  var lab = Lab(), sum = 0
  lab.obey([:load(design)])
  for (rate, seconds) in stages {
    lab.obey([:set_rate(rate)])
    for _ in 0..seconds * 60 {
      lab.tick()
      now = lab.readings.tally
      sum = fold(sum, [now.cathode, now.liquid, now.graphite, now.metal, now.dead])
      for letter in lab.caption.situation.name.bytes { sum = fold(sum, [Int(letter)]) }
    }

    for cell in lab.battery.lithium.cells { sum = fold(sum, [cell.lithium, cell.metal, cell.dead]) }
  }

  sum
}

fn fold(start: Int, figures: [Int]) -> Int {
  var sum = start
  for figure in figures { sum = (sum * 1_000_003 + figure) % 999_999_999_989 }
  sum
}

test "while it has never been cold, the same rates give the same figures, to the unit" {
  set_time_limit(5m)
  (design, expected) = each(
    (Design.mixed, 991_123_516_575),
    (:boulders, 164_145_956_454),
    (:powder, 356_263_809_160),
    (:comb, 237_437_767_120),
    (:slab, 673_324_846_344),
  )
  expect checksum(design) == expected
}
