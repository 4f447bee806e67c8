// Checksums of a long, warm run on each electrode, which notice a change to any figure or caption.
import ./charger { Rate }
import ./designs { Design }
import ./helpers { lab_with, second }

// Each has a rate and its seconds. That's long enough for the slab to reach its limit of metal, and
// for the boulders to be full.
const stages: List<(Rate, Int)> = [(80, 115), (0, 3), (-5, 2), (20, 4), (-40, 6), (0, 2), (60, 3)]

// One sums up the ledger after each tick and every cell after each stage, and the other the caption
// after each tick.
fn checksums(design: Design) -> (Int, Int) {
  var lab = lab_with(design), sum = 0, captions = 0
  for (rate, seconds) in stages {
    lab.obey([:set_rate(rate)])
    for _ in 0..seconds * second {
      lab.tick()
      now = lab.readings().tally
      sum = fold(sum, [now.cathode, now.liquid, now.graphite, now.metal, now.dead])
      for letter in lab.caption().name.bytes { captions = fold(captions, [Int(letter)]) }
    }

    for cell in lab.battery.lithium.cells { sum = fold(sum, [cell.lithium, cell.metal, cell.dead]) }
  }

  (sum, captions)
}

fn fold(start: Int, figures: [Int]) -> Int {
  var sum = start
  for figure in figures { sum = (sum * 1_000_003 + figure) % 999_999_999_989 }
  sum
}

test "a long, warm run gives these figures to the unit, and these captions to the tick" {
  set_time_limit(5m)
  (design, figures, captions) = each(
    (Design.mixed, 641_702_296_259, 269_764_915_525),
    (:boulders, 130_081_252_883, 255_211_145_458),
    (:powder, 241_937_114_375, 353_442_077_427),
    (:comb, 537_345_200_160, 519_839_242_334),
    (:slab, 800_556_544_061, 754_586_300_396),
  )
  expect checksums(design) == (figures, captions)
}
