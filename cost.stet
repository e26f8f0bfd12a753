// What taking a way would switch, and who it would black out.
part of tielines

// True unless the tie already carries the source by this way's first tie.
fn Pool.needs_switching(self, tie: TieId, way: [TieId], source: SourceId) -> Bool {
  claim result == not @is_set_for(tie, source, way.first())

  @source_on(tie) != source or @first_tie_of(tie) != way.first()
}

fn Pool.route_by(self, way: [TieId], source: SourceId) -> Route {
  claim result.map(leg => leg.tie()) == way
  claim every leg in result {
    way.has(leg.tie()) and (leg is :reused(_)) == @is_set_for(leg.tie(), source, way.first())
  }

  way.map(tie => if @needs_switching(tie, way, source) { Leg.fresh(tie) } else { Leg.reused(tie) })
}

// Counts the ties that the way would switch, all of its ties, and those switched while in use.
fn Pool.count_work(self, way: [TieId], source: SourceId) -> (Int, Int, Int) {
  claim result == @work(way, source)

  switched = way.filter(tie => @needs_switching(tie, way, source))
  (switched.size, way.size, switched.count(tie => @source_on(tie) is not none))
}

// Counts the on-air destinations that taking the way would black out, and then all of them.
fn Pool.count_harm(self, way: [TieId], source: SourceId, destination: DestinationId) -> (Int, Int) {
  claim if way.size <= 2 { result == @harm(way, source, destination) }

  lost = @blacked_out_by(way, source, destination)
  proof if way.size <= 2 { @lost_are_the_harm(lost, way, source, destination) }
  (lost.count(each => @is_on_air(each)), lost.size)
}

// Returns the other destinations on the ties that the way would switch, each once.
fn Pool.blacked_out_by(
  self,
  way: [TieId],
  source: SourceId,
  destination: DestinationId,
) -> List<DestinationId> {
  claim result.all_distinct(lost => lost)
  claim if way.size <= 2 {
    every other: DestinationId {
      result.has(other) == @blacks_out(way, source, destination, other)
    }
  }

  first = way.get(0) else return []
  lost = @displaced_from(first, way, source, destination)
  second = way.get(1) else return lost
  lost + @displaced_from(second, way, source, destination).filter(fed => not @is_fed_by(fed, first))
}

fn Pool.displaced_from(
  self,
  tie: TieId,
  way: [TieId],
  source: SourceId,
  destination: DestinationId,
) -> List<DestinationId> {
  claim result.all_distinct(lost => lost)
  claim every other: DestinationId {
    result.has(other)
      == (other != destination and @feeds(tie, other) and not @is_set_for(tie, source, way.first()))
  }

  if not @needs_switching(tie, way, source) { return [] }
  @destinations_fed_by(tie).filter(fed => fed != destination)
}
