// Why an ordinary request blacks nobody out, and shares a way if it can.
part of tielines

// A way that's open to an ordinary request is open to the override, and costs nobody a picture.
proof fn Pool.is_harmless(self, source: SourceId, destination: DestinationId, way: [TieId]) {
  require @is_open(source, destination, way, :ordinary)
  claim every other: DestinationId { not @blacks_out(way, source, destination, other) }
  claim @harm(way, source, destination) == (0, 0)
  claim every reach: Reach { @is_open(source, destination, way, reach) }
}

proof fn Pool.reuses_what_is_there(
  self,
  source: SourceId,
  destination: DestinationId,
  way: [TieId],
) {
  require @is_best(source, destination, way, :ordinary)
  claim if @could_share_a_way(source, destination) { @switches_nothing(way, source) }

  if @source_at(destination) == source { return }
  @is_harmless(source, destination, way)
  prove every other: List<TieId> {
    if @is_open(source, destination, other, :ordinary) {
      @work(way, source).0 <= @work(other, source).0
    }
  } by {
    @is_harmless(source, destination, other)
  }
}
