test "a line runs from left to right, with larger values higher up" {
  var history = History()
  expect history.line(0, 1, entry => entry.gauge) == ""

  history.record(Readings { gauge: 0.25, rate: -40 })
  history.record(Readings { gauge: 1, rate: 20 })
  expect history.line(0, 1, entry => entry.gauge) == "0,75.0 1,0.0"
  expect history.line(-4, 8, entry => entry.asked) == "0,100.0 1,50.0"
}

test "only the last hour is kept" {
  var history = History()
  for k in 0..=1000 { history.record(Readings { charge: F64(k) / 1000 }) }
  line = history.line(0, 1, entry => entry.charge)
  expect line.starts_with("0,30.0 ") and line.ends_with(" 300,0.0")
}

expect between("0,1 1,2", "0,5 1,6") == "0,1 1,2 1,6 0,5"
