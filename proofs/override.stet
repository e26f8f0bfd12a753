// Why the override counts its harm rightly, and does the least that it can.
part of tielines

// Any list of just those who'd be blacked out, each once, has the counts of `harm`.
proof fn Pool.lost_are_the_harm(
  self,
  lost: [DestinationId],
  way: [TieId],
  source: SourceId,
  asking: DestinationId,
) {
  require lost.all_distinct(each => each)
  require every each: DestinationId { lost.has(each) == @blacks_out(way, source, asking, each) }
  claim (lost.count(each => @is_on_air(each)), lost.size) == @harm(way, source, asking)

  all = @destinations.ids().filter(each => @blacks_out(way, source, asking, each))
  same_size(lost, all)
  same_size(lost.filter(each => @is_on_air(each)), all.filter(each => @is_on_air(each)))
}

proof fn same_size(a: [DestinationId], b: [DestinationId]) {
  require a.all_distinct(each => each), b.all_distinct(each => each)
  require every each: DestinationId { a.has(each) == b.has(each) }
  claim a.size == b.size

  pigeonhole(a, each => each, b)
  pigeonhole(b, each => each, a)
}

spec fn Pool.is_least_harmful(
  self,
  source: SourceId,
  destination: DestinationId,
  way: [TieId],
  reach: Reach,
) -> Bool {
  @is_open(source, destination, way, reach) and every other: List<TieId> {
    if @is_open(source, destination, other, reach) {
      @harm(way, source, destination) <= @harm(other, source, destination)
    }
  }
}

proof fn Pool.no_harm_is_least(
  self,
  source: SourceId,
  destination: DestinationId,
  way: [TieId],
  reach: Reach,
) {
  require @is_open(source, destination, way, reach) and @harm(way, source, destination) == (0, 0)
  claim @is_least_harmful(source, destination, way, reach)
}

proof fn Pool.harm_counts_air(self, way: [TieId], source: SourceId, asking: DestinationId) {
  claim @harm(way, source, asking).0 >= 0
  claim (@harm(way, source, asking).0 == 0) == @spares_air(way, source, asking)
}

proof fn Pool.least_harm_spares_air(
  self,
  source: SourceId,
  destination: DestinationId,
  way: [TieId],
  reach: Reach,
) {
  require @is_least_harmful(source, destination, way, reach)
  claim every other: List<TieId> {
    if @is_open(source, destination, other, reach) and @spares_air(other, source, destination) {
      @spares_air(way, source, destination)
    }
  } by {
    @harm_counts_air(way, source, destination)
    @harm_counts_air(other, source, destination)
  }
}
