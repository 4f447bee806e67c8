import ./helpers { add_grain, has_graphite_at }

fn slab() -> Sketch { Sketch(_ => Mark { depth: 99 }) }

test "a grain follows the whole of a stroke" {
  var sketch = Sketch(_ => Mark {})
  add_grain(edit sketch, [vec2(20, 30), vec2(60, 30)], 4)
  expect has_graphite_at(sketch, each(19, 40, 60), 30)
  expect not has_graphite_at(sketch, 40, 37) and not has_graphite_at(sketch, 67, 30)
}

test "a grain that's drawn over another has a pore around it, but none across it" {
  var sketch = slab()
  add_grain(edit sketch, [vec2(30, 30), vec2(32, 30), vec2(50, 30)], 5)
  expect every column in 27..53 { has_graphite_at(sketch, column, 30) }
  expect any row in 33..39 { not has_graphite_at(sketch, 40, row) }
  expect has_graphite_at(sketch, 40, 40)
}

test "a channel is as wide as its brush" {
  var sketch = slab()
  sketch.cut_channel(vec2(10, 40), vec2(100, 40), 2)
  expect every row in 0..grid.rows { has_graphite_at(sketch, 50, row) == (row < 38 or row >= 42) }
}

test "nothing can be drawn in the separator" {
  var sketch = slab()
  add_grain(edit sketch, [vec2(110, 40), vec2(140, 40)], 9)
  expect not has_graphite_at(sketch, each(grid.electrode_columns..grid.columns), 40)
}

expect spot_under(vec2(2.9, 1.1)) == grid.columns + 2
expect spot_under(each(vec2(-0.1, 5), vec2(128, 5), vec2(5, -0.1), vec2(5, 80))) is none
