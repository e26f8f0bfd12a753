// Which ties are on a way, and so whether a refusal may say that two frames aren't joined.
part of tielines

// A tie's two ends, and the ties that meet them, tell whether it's on a way.
proof fn Pool.ends_tell_ways(
  self,
  source: SourceId,
  destination: DestinationId,
  from: FrameId,
  to: FrameId,
) {
  require from != to
  require @are_in(source, destination, from, to)
  claim every tie: TieId {
    @is_on_a_way(source, destination, tie)
      == (@ties.get(tie) is some(ends)
        and if ends.from == from {
          ends.to == to or not @ties_between(ends.to, to).is_empty()
        } else {
          ends.to == to and not @ties_between(from, ends.from).is_empty()
        })
  } by {
    if @ties.get(tie) is some(ends) {
      if ends.from == from and @ties_between(ends.to, to).first() is some(second) {
        prove @is_way(source, destination, [tie, second])
      }

      if ends.to == to and @ties_between(from, ends.from).first() is some(first) {
        prove @is_way(source, destination, [first, tie])
      }
    }
  }
}

proof fn Pool.joined_by_ties(self, source: SourceId, destination: DestinationId) {
  require not @can_route(source, destination)
  claim every way: List<TieId> {
    if @is_way(source, destination, way) {
      not way.is_empty() and @is_on_a_way(source, destination, way[0])
    }
  }

  claim every tie: TieId {
    if @is_on_a_way(source, destination, tie) {
      any way: List<TieId> { @is_way(source, destination, way) }
    }
  }
}
