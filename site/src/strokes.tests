// What a whole stroke does to the battery, which runs on from press to release.
import shading { Vec2, vec2 }
import ./charger { Rate }
import ./designs { Design }
import ./easel { Brush, Gesture }
import ./grid { cell_count }
import ./helpers { after, lab_with, press, run_ticks, second }
import ./lab { Command, Lab }

const grain = Brush { tool: :grain, size: 3 }

// Draws as the arrow keys do, at twenty moves a second.
fn Lab.draw_grain(edit self, from: Vec2, to: Vec2, stride: F32) {
  @obey([:draw(:press(grain, from))])
  var at = from
  while at != to {
    run_ticks(edit self, 3)
    at += (to - at).map(left => min(left, stride))
    @obey([:draw(:drag(at))])
  }

  @obey([:draw(:lift)])
}

test "a grain that's drawn down a worn slab's face doesn't paint the wear away, at any speed" {
  set_time_limit(5m)
  worn = after(:slab, [(80, 60 * second), (-30, 4 * second), (0, second)])
  dead = worn.battery.in_dead()
  expect dead / 1000 == 71_334 and worn.readings().health() == 925

  for stride in [F32(1), 8] {
    var lab = copy worn
    lab.draw_grain(vec2(116.5, 0.5), vec2(116.5, 79.5), stride)
    expect lab.readings().tally.dead == dead and lab.readings().health() == 923
    expect 50_000_000 < lab.readings().tally.graphite < 53_000_000
    lab.obey([:draw(:undo)])
    expect lab.readings().health() == 925
  }
}

test "a grain that's drawn across charged ones keeps their lithium, at any speed" {
  set_time_limit(5m)
  charged = after(:mixed, [(10, 60 * second), (0, second)])
  for stride in [F32(1), 8] {
    var lab = copy charged
    lab.draw_grain(vec2(12.5, 40.5), vec2(108.5, 40.5), stride)
    expect lab.readings().tally.graphite > 565_000_000
  }
}

// One move of the hand, by up to 12 cells each way. With no ticks, it shares its frame with the
// next.
type Nudge = Int where -12 <= it <= 12
type Ticks = Int where 0 <= it <= 3
data Step { right: Nudge, down: Nudge, ticks: Ticks }

// Obeys one frame's commands, and notes each cell that they changed in any way.
fn Lab.obey_noting(edit self, commands: [Command], edit is_changed: List<Bool>) {
  before = copy @battery.lithium.cells
  @obey(commands)
  for spot, cell in @battery.lithium.cells {
    if cell != before[spot] { is_changed[spot] = true }
  }
}

test "however it's drawn, a stroke leaves alone each cell that's graphite before and after it" (
  design: Design,
  size: easel.BrushSize,
  rate: Rate,
  start: (grid.Column, grid.Row),
  steps: [Step; 8],
) {
  set_time_limit(5m)
  var lab = after(design, [(80, 3 * second)])
  run_ticks(edit lab, 2, rate: -40)
  lab.obey([:set_rate(rate)])
  before = copy lab.battery.lithium.cells

  var at = vec2(F32(start.0), F32(start.1)), is_changed = List.filled(cell_count, false)
  var frame: List<Command> = [:draw(:press(Brush { tool: each(:grain, :channel), size }, at))]
  var at_once = copy lab, whole = copy frame
  for step in steps {
    if step.ticks > 0 { lab.obey_noting(replace(edit frame, []), edit is_changed) }
    run_ticks(edit lab, step.ticks)
    at += vec2(F32(step.right), F32(step.down))
    frame.push(:draw(:drag(at)))
    whole.push(:draw(:drag(at)))
  }

  lab.obey_noting(frame + [Command.draw(:lift)], edit is_changed)
  at_once.obey(whole + [Command.draw(:lift)])
  for spot, cell in lab.battery.lithium.cells {
    if before[spot].material == :graphite and cell.material == :graphite {
      expect not is_changed[spot]
    }

    // Nor does the speed change the finished shape.
    expect cell.material == at_once.battery.lithium.cells[spot].material
  }
}

test "the battery has a grain as it's drawn, and the pore around it once it's let go" {
  var lab = lab_with(:comb)
  (middle, beside) = (grid.spot_at(60, 33), grid.spot_at(60, 40))
  lab.obey([:draw(:press(grain, vec2(60.5, 33.5)))])
  expect lab.battery.lithium.cells[middle].material == :graphite
  expect lab.battery.lithium.cells[beside].material == :graphite
  lab.obey([:draw(:lift)])
  expect lab.battery.lithium.cells[beside].material == :liquid
}

test "an undo in the middle of a grain leaves the slab just as it was" {
  set_time_limit(2m)
  var lab = after(:slab, [(80, 3 * second)])
  before = copy lab.battery.lithium
  for gesture in [Gesture.press(grain, vec2(116, 20)), :drag(vec2(116, 30)), :undo, :lift] {
    lab.obey([:draw(gesture)])
  }

  expect lab.battery.lithium == before
}

test "a wear test that starts in the middle of a grain keeps one shape through the release" {
  var lab = lab_with(:slab)
  lab.obey([:draw(:press(grain, vec2(116, 20))), :start_wear_test])
  run_ticks(edit lab, 3)
  before = copy lab.battery.lithium
  lab.obey([:draw(:lift)])
  expect lab.mode is :wear_test(_) and lab.battery.lithium == before
}

test "in the middle of a grain, Empty keeps the graphite under its pore and New battery doesn't" {
  set_time_limit(5m)
  var lab = after(:slab, [(80, 60 * second), (-30, 4 * second), (0, second)])
  (button, cells, dead) = each((Command.empty, 9520, 71_334_601), (:new_battery, 9379, 0))
  for command in [press(:grain, 3, vec2(116.5, 0.5)), :draw(:drag(vec2(116.5, 40.5))), button] {
    lab.obey([command])
  }

  expect (lab.battery.graphite_cells(), lab.battery.in_dead()) == (cells, dead)
  lab.obey([:draw(:drag(vec2(116.5, 79.5)))])
  lab.obey([:draw(:lift)])
  expect (lab.battery.graphite_cells(), lab.battery.in_dead()) == (9318, dead)
}
