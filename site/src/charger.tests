type Held = Int where 0 <= it <= capacity

fn skin_holding(lithium: Held) -> Cell {
  var all = Stock()
  all.renew(0, :graphite)
  all.trade_with_cathode(0, lithium)
  all.cells[0]
}

test "a cut sends each surface what it would have had, up to all that it can take" (
  in_pore: Held,
  in_skin: Held,
  pressure_used: u8,
) {
  (weather, divisor, least) =
    each((Weather.warm, 16, capacity + 1), (:cold, 32, capacity + 1), (:cold, 32, 60_000))
  (pressure, skin) = (least + Int(pressure_used) * 40, skin_holding(in_skin))
  full = Drive { rate: 80, pressure, best_supply: 0.8, is_pressure_capped: true, may_plate: true }
  cut = Drive { ..full, may_plate: false }
  can_take = (capacity - in_skin) / divisor
  expect cut.wanted(in_pore, skin, weather) == min(full.wanted(in_pore, skin, :warm), can_take)
}
