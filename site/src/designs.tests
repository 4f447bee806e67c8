fn percent_graphite(design: Design) -> Int {
  drawn = design.sketch()
  100 * drawn.marks.count(mark => mark.depth > 0) / grid.cell_count
}

expect 40 <= percent_graphite(each(:mixed, :boulders, :powder, :comb)) <= 85
expect percent_graphite(:slab) > 90
expect percent_graphite(:blank) == 0
