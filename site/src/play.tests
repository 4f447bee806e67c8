// Plays with the lab at random, and checks the world's rules on the running code.
import shading { Vec2, vec2 }
import ./charger { Rate }
import ./designs { Design }
import ./easel { Brush }
import ./helpers { after, lab_with, press, run_ticks, stored, stroke, taken_up }
import ./lab { Command, Lab }
import ./picture/ions { Swarm }
import ./picture/whiskers
import ./sketch { Sketch }
import ./stock { Cell, Weather }

// A drag can leave the picture on any side.
fn place(x: u8, y: u8) -> Vec2 { vec2(F32(x) * 0.7 - 20, F32(y) * 0.45 - 15) }

type Move =
  | stroke(Brush, u8, u8, u8, u8)
  | undo
  | load(Design)
  | empty
  | new_battery
  | pit_stop
  | wear_test
  | demo
  | weather(Weather)

fn commands_for(move: Move) -> List<Command> {
  match move {
    :stroke(brush, x, y, to_x, to_y) =>
      stroke(brush.tool, brush.size, place(x, y), place(to_x, to_y))
    :undo => [:draw(:undo)]
    :load(design) => [:load(design)]
    :empty => [:empty]
    :new_battery => [:new_battery]
    :pit_stop => [:start_pit_stop]
    :wear_test => [:start_wear_test]
    :demo => [:start_demo]
    :weather(weather) => [:set_weather(weather)]
  }
}

fn check_rules(before: [Cell], lab: Lab) {
  var units = lab.battery.lithium.cathode
  for spot, cell in lab.battery.lithium.cells {
    units += cell.lithium + cell.metal + cell.dead
    if cell.material == :liquid { continue }
    expect cell.lithium <= 100_000

    // A surface can take a sixteenth of its room in a tick, or a thirty-second in the cold.
    if cell.metal > before[spot].metal {
      divisor = if lab.weather == :cold { 32 } else { 16 }
      expect lab.battery.arrivals[spot] > (100_000 - before[spot].lithium) / divisor
    }
  }

  expect units == 1_500_000_000
  expect 0 <= lab.readings().gauge <= 1 and 0 <= lab.readings().charge <= 1
}

test "no way of playing breaks the rules" (
  design: Design,
  weather: Weather,
  turns: [(Move, Rate); 3],
) {
  set_time_limit(5m)
  var lab = Lab(), swarm = Swarm(lab.battery)
  lab.obey([:load(design), :set_weather(weather), :set_rate(80)])
  run_ticks(edit lab, 30)

  for (move, rate) in turns {
    lab.obey([Command.set_rate(rate)] + commands_for(move))
    for _ in 0..8 {
      before = copy lab.battery.lithium.cells
      lab.tick()
      check_rules(before, lab)
      swarm.follow(lab.battery, F32(lab.readings().current))
    }

    expect whiskers.all(lab.easel.on_screen, lab.battery).all(whisker => whisker.length < 8)
  }
}

test "no way of playing leads to a rest that changes the charge" (
  design: Design,
  weather: Weather,
  turns: [(Rate, Move); 2],
) {
  set_time_limit(5m)
  var lab = after(design, [(80, 30)], weather)
  for (rate, move) in turns {
    run_ticks(edit lab, 8, rate: rate)

    lab.obey(commands_for(move) + [Command.set_rate(0)])
    at_first = stored(lab.battery)
    for _ in 0..8 {
      before = copy lab.battery.lithium.cells
      lab.tick()
      check_rules(before, lab)
      expect stored(lab.battery) == at_first
    }
  }
}

test "whatever replaces a drawing, Undo brings it back" (moves: [Move; 4]) {
  set_time_limit(5m)
  var lab = Lab(), replaced = List<Sketch>()
  for move in moves {
    before = copy lab.easel.on_screen
    lab.obey(commands_for(move))
    lab.tick()
    if move == :undo {
      expect lab.easel.on_screen == (replaced.pop() else before)
    } else if lab.easel.on_screen != before {
      replaced.push(before)
    }
  }

  while replaced.pop() is some(drawing) {
    lab.obey([:draw(:undo)])
    expect lab.easel.on_screen == drawing
  }

  expect not lab.easel.can_undo()
}

test "the liquid settles again after the worst that can be done to it" {
  set_time_limit(2m)
  var lab = lab_with(each(:boulders, :comb, :slab), each(Weather.all))
  for rate in [Rate(80), -40, 80, -40, 80] { run_ticks(edit lab, 100, rate: rate) }

  run_ticks(edit lab, 500, rate: 0)
  for pore in lab.battery.network.open_pores {
    expect 70_000 < lab.battery.lithium.cells[pore].lithium < 90_000
  }
}

// A slab whose face has both metal and dead lithium on it.
fn worn_slab() -> Lab { after(:slab, [(80, 200), (-40, 2)]) }

test "no way of playing revives lithium, kills it outside a drain, or adds to a full battery" (
  is_thin: Bool,
  weather: Weather,
  turns: [(Move, Rate); 2],
) {
  set_time_limit(5m)
  var lab = worn_slab()
  lab.obey([:set_weather(weather)])

  // What's left is two cells thick, and holds so little that it's full.
  if is_thin {
    for step in 0..10 {
      x = 111 - step * 12
      lab.obey([press(:channel, 6, vec2(F32(x), -9))])
      lab.obey([:draw(:drag(vec2(F32(x), 89)))])
    }

    expect stored(lab.battery) > lab.battery.could_hold()
  }

  for (move, rate) in turns {
    lab.obey(commands_for(move) + [Command.set_rate(rate)])
    for _ in 0..4 {
      before = copy lab.battery
      lab.tick()
      check_rules(before.lithium.cells, lab)
      for spot, cell in lab.battery.lithium.cells {
        died = cell.dead - before.lithium.cells[spot].dead
        expect 0 <= died <= (if rate < 0 { max(-lab.battery.arrivals[spot], 0) } else { 0 })
      }

      if taken_up(before) >= before.could_hold() {
        expect taken_up(lab.battery) <= taken_up(before)
      }
    }
  }
}
