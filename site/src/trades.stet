// What crosses the grains' surfaces in a tick. First the emptier cells of skin take from their
// pores, and then the fuller ones give to theirs. Any rate can have both, since the skin is uneven.
part of battery

fn Battery.trade(edit self, drive: Drive, tally: Tally) {
  proved require tally.graphite_cells == @lithium.cells.count(cell => cell.material == :graphite)
  proved require if drive.rate == 0 or tally.is_full() { drive.rate <= 0 and not drive.may_plate }
  claim @has_traded_from(old @lithium, drive.rate)
  claim @arrivals.sum() == @lithium.taken_up() - (old @lithium).taken_up()
  claim if drive.rate == 0 { @lithium.stored() == (old @lithium).stored() }
  claim if tally.is_full() { @lithium.taken_up() <= (old @lithium).taken_up() }
  claim if drive.rate < 0 { (old self).is_within_rate(-@arrivals.sum(), drive.rate) }
  claim if not drive.may_plate { has_no_new_metal(old @lithium, @lithium) }
  claim only_excess_plated(old @lithium, @lithium, @arrivals, @weather)
  claim only_skin_plated(old @lithium, @lithium, @network, @weather)
  claim @network.keeps_sealed(old @lithium, @lithium)

  // The charger's pressure only balances the taking and the giving roughly. That will do while a
  // current flows, but a battery that's resting or full mustn't gain even one unit.
  (taken, offers) = if drive.rate == 0 or tally.is_full() {
    @take_within_offers(drive)
  } else {
    @take_by_pressure(drive)
  }

  given = drive.most_given(offers.sum(), taken, tally)
  @give_to_pores(share_out(given, offers), drive.rate)
}

// ## Taking while a current flows

// Each cell of skin is sent all that the pressure drives to it, which is how metal plates. Returns
// how much they took, and what each of the others then offers.
fn Battery.take_by_pressure(edit self, drive: Drive) -> (Size, List<Wish>) {
  taken = @feed_skin(drive)
  (taken, @offers_by_turns(drive))
}

// Returns how much the skin was sent.
fn Battery.feed_skin(edit self, drive: Drive) -> Size {
  claim result == @arrivals.sum() == @lithium.taken_up() - (old @lithium).taken_up()
  claim @has_traded_from(old @lithium, drive.rate)
  claim every spot in 0..cell_count { @arrivals[spot] >= 0 }
  claim only_excess_plated(old @lithium, @lithium, @arrivals, @weather)
  claim only_skin_plated(old @lithium, @lithium, @network, @weather)
  claim @network.keeps_sealed(old @lithium, @lithium)
  claim if not drive.may_plate { has_no_new_metal(old @lithium, @lithium) }

  @arrivals.fill(0)
  var taken = 0
  for grain in 0..cell_count {
    invariant 0 <= taken <= grain * stock.supply
    invariant taken == @arrivals.sum() == @lithium.taken_up() - (old @lithium).taken_up()
    invariant @has_traded_from(old @lithium, drive.rate)
    invariant every spot in grain..cell_count { @arrivals[spot] == 0 }

    // A grain that hasn't had its turn is untouched, so it can take what it could at the start.
    invariant every spot in grain..cell_count {
      if (old @lithium).cells[spot].material == :graphite {
        @lithium.cells[spot] == (old @lithium).cells[spot]
      } else {
        @lithium.cells[spot].material == :liquid
      }
    }

    pore = @network.feeders[grain] else continue
    @arrivals[grain] = @lithium.deliver(pore, grain, @wanted(drive, pore, grain), @weather)
    taken += @arrivals[grain]
  }

  taken
}

// What the pressure would draw from each cell of skin that hasn't just been fed. They go by turns,
// so each feels what those before it would have given to its pore.
fn Battery.offers_by_turns(self, drive: Drive) -> List<Wish> {
  claim @can_give(result)

  var offers = List<Wish>(), given = List.filled(cell_count, 0)
  for index, surface in @network.skin {
    invariant offers.size == index and given.size == cell_count

    (pore, grain) = (surface.pore, surface.grain)
    in_pore = @lithium.cells[pore].lithium + given[pore]
    wanted = drive.wanted(in_pore, @lithium.cells[grain], @weather)
    offer = if @arrivals[grain] == 0 { max(-wanted, 0) } else { 0 }
    offers.push(offer)
    given[pore] += offer
  }

  offers
}

// ## Taking in a rest, or when the battery is full

// The emptier cells share out no more than the fuller ones offer, so the offers have to be known
// before any cell takes. Returns how much they took, and those offers.
fn Battery.take_within_offers(edit self, drive: Drive) -> (Size, List<Wish>) {
  proved require not drive.may_plate
  claim @can_give(result.1) and result.0 <= result.1.sum()
  claim @has_traded_from(old @lithium, drive.rate)
  claim result.0 == @arrivals.sum() == @lithium.taken_up() - (old @lithium).taken_up()
  claim @lithium.stored() == (old @lithium).stored() + result.0
  claim has_no_new_metal(old @lithium, @lithium)
  claim @network.keeps_sealed(old @lithium, @lithium)

  (asks, offers) = @asks_and_offers(drive)
  @arrivals.fill(0)
  taken = @take_from_pores(share_out(offers.sum(), asks))
  prove every spot in 0..cell_count { @arrivals[spot] >= 0 }
  (taken, offers)
}

// What the pressure would send to each cell of skin, and what it would draw from each. Unlike
// `offers_by_turns`, they all go by the pores as they are now.
fn Battery.asks_and_offers(self, drive: Drive) -> (List<Wish>, List<Wish>) {
  proved require not drive.may_plate

  var asks = List<Wish>(), offers = List<Wish>()
  for index, surface in @network.skin {
    invariant asks.size == index and offers.size == index
    invariant every i in 0..index { offers[i] <= @in_skin(i) }
    invariant every i in 0..index {
      asks[i] <= @intake_at(i) and (asks[i] == 0 or offers[i] == 0)
    }

    wanted = @wanted(drive, surface.pore, surface.grain)
    asks.push(max(wanted, 0))
    offers.push(max(-wanted, 0))
  }

  (asks, offers)
}

// Each cell of skin takes its share, unless its pore runs short. Returns how much they all took.
fn Battery.take_from_pores(edit self, shares: [Wish]) -> Size {
  proved require shares.size == @network.skin.size
  proved require every i in 0..shares.size { shares[i] <= @intake_at(i) }
  proved require every spot in 0..cell_count { @arrivals[spot] == 0 }
  claim @has_traded_from(old @lithium, 0)
  claim every i in 0..shares.size { 0 <= @arrived_at(i) <= shares[i] }
  claim 0 <= result <= shares.sum() and @lithium.stored() == (old @lithium).stored() + result
  claim @lithium.taken_up() == (old @lithium).taken_up() + result and @arrivals.sum() == result
  claim every i in 0..shares.size { @in_skin(i) >= (old self).in_skin(i) }
  claim has_no_new_metal(old @lithium, @lithium)
  claim @network.keeps_sealed(old @lithium, @lithium)

  var taken = 0
  for index, surface in @network.skin {
    invariant @has_traded_from(old @lithium, 0)
    invariant every i in 0..shares.size { 0 <= @arrived_at(i) <= shares[i] }
    invariant every i in index..shares.size { @arrived_at(i) == 0 }
    invariant 0 <= taken <= shares[..index].sum()
    invariant @lithium.stored() == (old @lithium).stored() + taken
    invariant @lithium.taken_up() == (old @lithium).taken_up() + taken and @arrivals.sum() == taken
    invariant every i in 0..shares.size { @in_skin(i) >= (old self).in_skin(i) }

    @arrivals[surface.grain] = @lithium.move(surface.pore, surface.grain, shares[index])
    taken += @arrivals[surface.grain]
  }

  taken
}

fn Battery.wanted(self, drive: Drive, pore: Spot, grain: Spot) -> Int {
  drive.wanted(@lithium.cells[pore].lithium, @lithium.cells[grain], @weather)
}

// ## Giving

// Each cell of skin gives its share. In a drain that comes from its metal first.
fn Battery.give_to_pores(edit self, shares: [Wish], rate: Rate) {
  proved require @can_give(shares)
  claim every start: Stock {
    if (old self).has_traded_from(start, rate) { @has_traded_from(start, rate) }
  }

  claim rate < 0 or @lithium.stored() == (old @lithium).stored() - shares.sum()
  claim @lithium.taken_up() == (old @lithium).taken_up() - shares.sum()
  claim @arrivals.sum() == (old @arrivals).sum() - shares.sum()
  claim every spot in 0..cell_count { max(@arrivals[spot], 0) == max((old @arrivals)[spot], 0) }
  claim has_no_new_metal(old @lithium, @lithium)
  claim @network.keeps_sealed(old @lithium, @lithium)

  for index, surface in @network.skin {
    invariant rate < 0 or @lithium.stored() == (old @lithium).stored() - shares[..index].sum()
    invariant @lithium.taken_up() == (old @lithium).taken_up() - shares[..index].sum()
    invariant @arrivals.sum() == (old @arrivals).sum() - shares[..index].sum()
    invariant every i in index..shares.size { shares[i] <= @in_skin(i) }
    invariant @network.keeps_sealed(old @lithium, @lithium)
    invariant every i in index..shares.size { shares[i] == 0 or @arrived_at(i) == 0 }
    invariant every start: Stock {
      if (old self).has_traded_from(start, rate) { @has_traded_from(start, rate) }
    }

    if shares[index] == 0 { continue }
    @arrivals[surface.grain] =
      -@lithium.release(surface.grain, surface.pore, shares[index], rate < 0)
  }
}

// ## Words for the claims

// The record of arrivals accounts for all that has changed since `start`.
spec fn Battery.has_traded_from(self, start: Stock, rate: Rate) -> Bool {
  is_traded(start, @lithium, @network, @arrivals, rate < 0, @weather)
}

// There's an amount for each cell of skin. The cell has that much, and gives none if it has taken.
spec fn Battery.can_give(self, amounts: [Wish]) -> Bool {
  amounts.size == @network.skin.size and every i in 0..amounts.size {
    amounts[i] <= @in_skin(i) and (amounts[i] == 0 or @arrived_at(i) == 0)
  }
}

// The lithium in one cell of skin, by its place in the network's list.
spec fn Battery.in_skin(self, index: Int) -> Int {
  @lithium.cells[@network.skin[index].grain].lithium
}

spec fn Battery.intake_at(self, index: Int) -> Int {
  @lithium.cells[@network.skin[index].grain].intake(@weather)
}

spec fn Battery.arrived_at(self, index: Int) -> Int { @arrivals[@network.skin[index].grain] }
