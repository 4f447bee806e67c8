import shading { vec2 }
import ./designs { Design }
import ./helpers { add_grain, after, battery_minute, lab_with, stored, taken_up, tick_battery }

// The lithium in graphite that's at least this deep inside a grain, for each cell of it.
fn Battery.mean_below(self, shape: Sketch, depth: F32) -> Int {
  var total = 0, count = 0
  for spot, mark in shape.marks {
    if mark.depth < depth { continue }
    total += @lithium.cells[spot].lithium
    count += 1
  }

  total / count
}

test "a rate of 2C stores a tenth of a charge in three minutes" {
  battery = after(:mixed, [(20, 3 * battery_minute)]).battery
  expect 0.099 < battery.charge() < 0.101
  expect 1.98 < battery.current() < 2.02
  expect not battery.charger.is_pressure_capped
}

test "rushing fills only the skins, and the charger has to slow down" {
  battery = after(:mixed, [(60, 5 * battery_minute)]).battery
  expect battery.gauge() > 0.85 and battery.charge() < 0.5
  expect battery.mean_below(Design.mixed.sketch(), 6) < capacity / 20
  expect battery.charger.is_pressure_capped and battery.current() < 4
}

test "in a rest the gauge falls as the cores fill, though no charge is lost" {
  shape = Design.mixed.sketch()
  rushed = after(:mixed, [(60, 5 * battery_minute)]).battery
  var rested = copy rushed
  tick_battery(edit rested, 10 * battery_minute, rate: 0)
  expect rested.gauge() < rushed.gauge() - 0.25
  expect rushed.charge() <= rested.charge() < rushed.charge() + 0.01
  expect rested.mean_below(shape, 6) > rushed.mean_below(shape, 6) + capacity / 10
  expect rested.in_metal() < rushed.in_metal()
}

test "small grains take a fast charge better than large ones" {
  rush: [(Rate, Int); 1] = [(60, 5 * battery_minute)]
  expect after(:powder, rush).battery.charge() > 1.5 * after(:boulders, rush).battery.charge()
}

fn Battery.in_liquid(self) -> Int {
  @lithium.cells.sum(cell => if cell.material == :liquid { cell.lithium } else { 0 })
}

test "the cathode gives what the graphite takes, and the liquid stays as rich as it was" {
  (before, charged) = (lab_with(:mixed).battery, after(:mixed, [(30, 2 * battery_minute)]).battery)
  expect (charged.in_liquid() - before.in_liquid()).abs() < 1000
  expect (before.lithium.cathode - charged.lithium.cathode - charged.in_graphite()).abs() < 1000
}

test "with no graphite, nothing charges" {
  battery = after(:blank, [(80, battery_minute)]).battery
  expect (battery.gauge(), battery.charge(), battery.current()) == (0, 0, 0)
}

test "a channel cut in mid charge opens new skin, and leaves the rest as full as it was" {
  var shape = Design.slab.sketch(), battery = after(:slab, [(40, 2 * battery_minute)]).battery
  (skin_before, far_corner) = (battery.network.skin.size, grid.spot_at(118, 2))
  held = battery.lithium.cells[far_corner]
  shape.cut_channel(vec2(60, 40), vec2(125, 40), 2)
  battery.reshape(shape)
  expect battery.network.skin.size > skin_before + 100
  expect held.lithium > 0 and battery.lithium.cells[far_corner] == held
}

test "the recorded arrivals are what the graphite and all that's on it really gained" {
  var battery = after(:mixed, [(60, 4 * battery_minute)]).battery
  before = stored(battery)
  battery.tick(each(60, 0, -40), :warm)
  expect battery.arrivals.sum() == taken_up(battery) - before
}

test "a pore that's sealed in mid charge keeps what it held, and the metal around it stops growing" {
  var shape = Design.slab.sketch()
  shape.cut_channel(vec2(90, 40), vec2(125, 40), 2)
  var battery = Battery(shape)
  tick_battery(edit battery, 2 * battery_minute, rate: 80)

  shape = Design.slab.sketch()
  shape.cut_channel(vec2(90, 40), vec2(112, 40), 2)
  battery.reshape(shape)
  (pore, wall) = (grid.spot_at(110, 38), grid.spot_at(110, 37))
  before = copy battery.lithium.cells
  expect before[pore].lithium != stock.liquid_level and before[wall].metal > 0

  tick_battery(edit battery, battery_minute, rate: each(80, 0, -40))
  expect battery.lithium.cells[pore] == before[pore]
  expect battery.lithium.cells[wall].metal < before[wall].metal
}

test "replaying the recorded arrivals gives every cell what the tick gave it" {
  var battery = after(:mixed, [(60, 4 * battery_minute)]).battery
  expect battery.in_metal() > 0
  var replayed = copy battery.lithium
  (currents, rate) = (copy battery.currents, each(Rate(60), 5, 0, -40))
  battery.tick(rate, :warm)

  for grain, arrived in battery.arrivals {
    if arrived == 0 { continue }
    pore = battery.network.feeders[grain] else panic("Only skin has arrivals.")
    given = replayed.release(grain, pore, -arrived, rate < 0)
    expect replayed.deliver(pore, grain, arrived, :warm) - given == arrived
  }

  expect after_spreading(replayed, currents, battery.network) == battery.lithium
}

// Nothing seeps out of a grain that's a single cell, so all that it gains has crossed its surface.
// The slab behind the specks keeps the charger pressing, and gives them somewhere to rest into.
test "a speck of graphite gains what's recorded for it, and plates only the excess" {
  shape = Sketch(at => {
    sketch.Mark { depth: if at.x < 58 or (at.x % 4 < 1 and at.y % 4 < 1) { 1 } else { -1 } }
  })

  var battery = Battery(shape)
  tick_battery(edit battery, battery_minute, rate: 80)
  (before, rate) = (copy battery.lithium.cells, each(Rate(80), 0, -40))
  battery.tick(rate, :warm)

  specks = battery.network.skin.map(surface => surface.grain).filter(spot => spot % 128 >= 60)
  expect specks.size == 300 and specks.any(speck => battery.arrivals[speck] != 0)
  expect specks.any(speck => battery.lithium.cells[speck].metal > before[speck].metal) == (rate > 0)
  for speck in specks {
    (was, now) = (before[speck], battery.lithium.cells[speck])
    gained = now.lithium + now.metal + now.dead - was.lithium - was.metal - was.dead
    expect gained == battery.arrivals[speck]
    expect now.metal - was.metal <= max(gained - (100_000 - was.lithium) / 16, 0)
  }
}

test "a grain that's drawn in a current stops the flows into it and out of it, and no others" {
  var shape = Design.mixed.sketch(), battery = after(:mixed, [(60, battery_minute)]).battery
  before = copy battery.currents.flows
  add_grain(edit shape, [vec2(90, 20), vec2(100, 60)], 8)
  battery.reshape(shape)

  var kept = List.filled(cell_count, transport.Flow {})
  for link in battery.network.liquid_links {
    if link.is_sideways() {
      kept[link.from].right = before[link.from].right
    } else {
      kept[link.from].down = before[link.from].down
    }
  }

  expect kept != before and battery.currents.flows == kept
}
