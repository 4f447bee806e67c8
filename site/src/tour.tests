test "the demo takes four electrodes in turn, and changes only between rounds" {
  var changes = List<(Int, Design)>()
  for tick in 0..300 * 60 {
    if new_design_at(tick) is some(design) { changes.push((tick, design)) }
  }

  expect changes == [(3960, :boulders), (7920, :powder), (11_880, :comb), (15_840, :mixed)]
}
