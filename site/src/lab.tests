import shading { vec2 }
import ./charger { ticks_per_minute }
import ./easel { Brush }

fn Lab.run(edit self, minutes: Int) {
  for _ in 0..minutes * ticks_per_minute { @tick() }
}

test "the demo rushes, rests, fills and drains, and then changes the electrode" {
  set_time_limit(2m)
  var lab = Lab()
  lab.run(6)
  expect lab.readings.situation() == :plating
  lab.run(6)
  expect lab.readings.situation() == :slipping
  lab.run(31)
  expect lab.readings.charge > 0.8
  lab.run(23)
  expect lab.readings.charge < 0.2 and lab.easel.sketch == Design.mixed.sketch()
  lab.run(1)
  expect lab.easel.sketch == Design.boulders.sketch() and lab.rate == 60
}

test "the demo never replaces an electrode that somebody drew or chose" {
  set_time_limit(2m)
  var lab = Lab()
  lab.obey([each(:draw(:press(Brush { tool: :grain, size: 3 }, vec2(40, 40))), :load(:powder))])
  theirs = copy lab.easel.sketch
  lab.run(67)
  expect lab.driver is :demo(_) and lab.easel.sketch == theirs
}

test "setting the rate ends the demo" {
  var lab = Lab()
  lab.obey([:set_rate(15)])
  lab.run(9)
  expect lab.rate == 15 and lab.driver == :person
}
