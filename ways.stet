// The ways that the plant has from one frame to another, whatever its ties carry. A way is one tie,
// or two end to end through a third frame.
part of tielines

fn Pool.frames_of(self, source: SourceId, destination: DestinationId) -> (FrameId, FrameId)
    fails Refusal {
  from = @sources.get(source)?.frame else fail :unknown_source
  to = @destinations.get(destination)?.frame else fail :unknown_destination
  (from, to)
}

// Returns the ties that run straight from one frame to the other, in the order they were added.
fn Pool.ties_between(self, from: FrameId, to: FrameId) -> [TieId] {
  claim every tie: TieId { result.has(tie) == @runs(tie, from, to) }

  @bundles.get((from, to)) else []
}

// Returns the ties that are on any way from one frame to the other, in the order they were added.
fn Pool.ties_on_ways(self, from: FrameId, to: FrameId) -> List<TieId> {
  claim result.all_distinct(tie => tie)
  claim every source: SourceId {
    every destination: DestinationId {
      if @are_in(source, destination, from, to) {
        every tie: TieId { result.has(tie) == @is_on_a_way(source, destination, tie) }
      }
    }
  } by {
    if from != to and @are_in(source, destination, from, to) {
      @ends_tell_ways(source, destination, from, to)
    }
  }

  if from == to { return [] }

  @ties.ids().filter(tie => {
    // `at` would leave a guard, which a caller's `must not panic` rejects.
    ends = @ties.get(tie) else return false
    if ends.from == from {
      ends.to == to or not @ties_between(ends.to, to).is_empty()
    } else {
      ends.to == to and not @ties_between(from, ends.from).is_empty()
    }
  })
}

// True if the ties are a way from one frame to the other, or there are none and it's the same
// frame.
fn Pool.is_way_between(self, ties: [TieId], from: FrameId, to: FrameId) -> Bool {
  claim every source: SourceId {
    every destination: DestinationId {
      if @are_in(source, destination, from, to) { result == @is_way(source, destination, ties) }
    }
  }

  match ties {
    [] => from == to
    [tie] => @ties_between(from, to).has(tie)
    [first, second] => {
      ends = @ties.get(first) else return false
      from != to and ends.from == from and @ties_between(ends.to, to).has(second)
    }
    else => false
  }
}

// Numbers the ties from 1, in the order they were added. No tie at all comes before them.
fn Pool.place_of(self, tie: TieId?) -> Int {
  if tie is some(id) and @ties.has(id) { @ties.position_of(id) + 1 } else { 0 }
}
