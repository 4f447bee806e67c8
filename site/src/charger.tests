type Held = Int where 0 <= it <= capacity

test "a cut sends each surface what it would have had, up to all that it can take" (
  in_pore: Held,
  in_skin: Held,
  headroom_used: u8,
) {
  pressure = capacity + 1 + Int(headroom_used) * 40
  full = Drive { pressure, best_supply: 0.8, is_at_limit: true, is_cut_back: false }
  cut = Drive { ..full, is_cut_back: true }
  can_take = (capacity - in_skin) / 16
  expect cut.wanted(in_pore, in_skin) == min(full.wanted(in_pore, in_skin), can_take)
}
