// Stands in for the real frames. It knows none of the pool's rules.
import tielines { DestinationId, Route, SourceId, TieId }

// What a frame has connected to a tie or a destination.
pub type Input = source(SourceId) | tie(TieId)

pub data Crosspoints {
  into_ties: Map<TieId, Input> = Map(),
  into_destinations: Map<DestinationId, Input> = Map(),
}

// Follows the crosspoints back to a source, and returns it with the ties in order from there.
pub fn Crosspoints.trace(self, destination: DestinationId) -> (SourceId, List<TieId>)? {
  var input = try @into_destinations.get(destination), ties = List<TieId>()
  loop {
    match input {
      :source(source) => return (source, ties)
      :tie(tie) if ties.has(tie) => return none
      :tie(tie) => {
        ties.insert(0, tie)
        input = try @into_ties.get(tie)
      }
    }
  }
}

// Switches just what the route says to.
pub fn Crosspoints.switch(edit self, source: SourceId, destination: DestinationId, route: Route) {
  var input = Input.source(source)
  for leg in route {
    if leg is :fresh(tie) { @into_ties[tie] = input }
    input = :tie(leg.tie())
  }

  @into_destinations[destination] = input
}

// Makes every connection on the way, as an engineer would by hand.
pub fn Crosspoints.patch(edit self, source: SourceId, destination: DestinationId, way: [TieId]) {
  @switch(source, destination, way.map(tie => :fresh(tie)))
}

pub fn Crosspoints.switch_away(edit self, destination: DestinationId) {
  _ = @into_destinations.swap_remove(destination)
}
