import shading { vec2 }
import ./battery { Battery }
import ./designs { Design }
import ./helpers { has_graphite_at }

const pencil = Brush { tool: :grain, size: 2 }

test "only a drag between a press and a lift draws" {
  var easel = Easel(Design.blank.sketch())
  gestures: List<Gesture> = [:drag(vec2(10, 10)), :press(pencil, vec2(30, 10)), :drag(vec2(50, 10))]
  for gesture in gestures + [:lift, :drag(vec2(70, 10))] { easel.follow(gesture) }
  expect has_graphite_at(easel.on_screen, 40, 10)
  expect not has_graphite_at(easel.on_screen, each(20, 60), 10)
}

test "undo takes back one whole stroke" {
  var easel = Easel(Design.blank.sketch())
  for row in [F32(10), 40] {
    easel.follow(:press(pencil, vec2(30, row)))
    easel.follow(:drag(vec2(50, row)))
    easel.follow(:lift)
  }

  easel.follow(:undo)
  expect has_graphite_at(easel.on_screen, 50, 10) and not has_graphite_at(easel.on_screen, 30, 40)
  easel.follow(:undo)
  expect not has_graphite_at(easel.on_screen, 50, 10) and not easel.can_undo()
}

test "undo goes back 30 steps, so the first two of 32 grains remain" {
  var easel = Easel(Design.blank.sketch())
  places = List.filled_by(32, k => (grid.Column(10 + k % 8 * 14), grid.Row(10 + k / 8 * 20)))
  for (column, row) in places {
    easel.follow(:press(Brush { tool: :grain, size: 1 }, vec2(F32(column), F32(row))))
    easel.follow(:lift)
  }

  expect places.all(((column, row)) => has_graphite_at(easel.on_screen, column, row))
  for _ in 0..30 {
    expect easel.can_undo()
    easel.follow(:undo)
  }

  expect not easel.can_undo()
  expect places.filter(((column, row)) => has_graphite_at(easel.on_screen, column, row))
    == places[..2]
}

test "the thinnest channel is open to its end at any slant" {
  row = each(2, 17, 40, 63, 78)
  var easel = Easel(Design.slab.sketch())
  easel.follow(:press(Brush { tool: :channel, size: 1 }, vec2(122, 40)))
  easel.follow(:drag(vec2(84.5, F32(row) + 0.5)))
  expect Battery(easel.on_screen).network.is_open[grid.spot_at(84, row)]
}

test "an undo in the middle of a stroke ends it" {
  var easel = Easel(Design.blank.sketch())
  gestures: List<Gesture> = [:press(pencil, vec2(30, 10)), :undo, :drag(vec2(50, 10))]
  for gesture in gestures { easel.follow(gesture) }
  expect easel.on_screen == Design.blank.sketch() and not easel.can_undo()
}

test "switching sketches ends the stroke, and is no step if it changes nothing" {
  var easel = Easel(Design.blank.sketch())
  easel.switch_to(Design.blank.sketch())
  expect not easel.can_undo()

  easel.follow(:press(pencil, vec2(30, 10)))
  easel.switch_to(Design.blank.sketch())
  easel.follow(:drag(vec2(50, 10)))
  expect easel.on_screen == Design.blank.sketch()
}
