// Why comparing just the contenders finds the best way.
part of tielines

// True if the way switches no tie beside a first tie that it could share, and none that's in use
// beside one that's spare.
spec fn Pool.is_thrifty(self, way: [TieId], source: SourceId) -> Bool {
  every tie in way {
    @is_set_for(tie, source, way.first()) or @is_worth_switching(tie, source)
  }
}

// True if no tie beside this one would do better, by being shared or by being spare.
spec fn Pool.is_worth_switching(self, tie: TieId, source: SourceId) -> Bool {
  every other: TieId {
    if @are_parallel(tie, other) {
      not (@is_in_service(other) and @is_first_tie_for(other, source))
        and (@feeds_nothing(tie) or not @is_spare(other))
    }
  }
}

// True if the search may list the way.
spec fn Pool.is_contending(
  self,
  source: SourceId,
  destination: DestinationId,
  way: [TieId],
  reach: Reach,
) -> Bool {
  @is_open(source, destination, way, reach) and @is_thrifty(way, source)
}

// True if a tie costs no more than the other, on ways that begin with `first` and `other_first`.
spec fn Pool.is_no_worse(
  self,
  tie: TieId,
  first: TieId?,
  other: TieId,
  other_first: TieId?,
  source: SourceId,
) -> Bool {
  @is_set_for(tie, source, first)
    or (not @is_set_for(other, source, other_first) and (tie == other or @feeds_nothing(tie)))
}

// The same, where each tie begins its own way.
spec fn Pool.is_no_worse_as_first(self, tie: TieId, other: TieId, source: SourceId) -> Bool {
  @is_no_worse(tie, first: tie, other, other_first: other, source)
}

// True if the way is as long as the other, and no worse tie for tie.
spec fn Pool.matches(self, way: [TieId], other: [TieId], source: SourceId) -> Bool {
  way.size == other.size and every at in 0..way.size {
    @is_no_worse(way[at], way.first(), other[at], other.first(), source)
  }
}

spec fn Pool.has_match(self, ways: [List<TieId>], other: [TieId], source: SourceId) -> Bool {
  any way in ways { @matches(way, other, source) }
}

proof fn Pool.match_costs_no_more(
  self,
  way: [TieId],
  other: [TieId],
  source: SourceId,
  asking: DestinationId,
) {
  require way.size <= 2, @matches(way, other, source)
  claim @cost(way, source, asking) <= @cost(other, source, asking)

  prove every each: DestinationId {
    if @blacks_out(way, source, asking, each) { @blacks_out(other, source, asking, each) }
  }

  prove @harm(way, source, asking) <= @harm(other, source, asking)
  prove @work(way, source) <= @work(other, source)
}

proof fn Pool.least_is_best(
  self,
  ways: [List<TieId>],
  chosen: [TieId],
  source: SourceId,
  destination: DestinationId,
  reach: Reach,
) {
  require every way in ways {
    @cost(chosen, source, destination) <= @cost(way, source, destination)
  }

  require every way: List<TieId> {
    if @is_open(source, destination, way, reach) { @has_match(ways, way, source) }
  }

  claim every other: List<TieId> {
    if @is_open(source, destination, other, reach) {
      @cost(chosen, source, destination) <= @cost(other, source, destination)
    }
  } by {
    if ways.first_where(way => @matches(way, other, source)) is some(way) {
      @match_costs_no_more(way, other, source, destination)
    }
  }
}

proof fn Pool.pair_contends(
  self,
  source: SourceId,
  destination: DestinationId,
  way: [TieId],
  reach: Reach,
) {
  require way.size == 2, @is_way(source, destination, way)
  require @is_usable_as_first(way[0], source, destination, reach)
  require @is_first_tie_for(way[0], source) or @is_worth_switching(way[0], source)
  require @is_switchable(way[1], destination, reach)
  require @feeds_nothing(way[1])
    or every other: TieId { not (@are_parallel(way[1], other) and @is_spare(other)) }

  claim @is_contending(source, destination, way, reach)

  prove @is_worth_switching(way[1], source)
}

proof fn Pool.shared_way_contends(
  self,
  source: SourceId,
  destination: DestinationId,
  way: [TieId],
  reach: Reach,
) {
  require way.size == 2, way[0] != way[1]
  require @destinations.has(destination)
  require @ties.get(way[1])?.to == @destinations.get(destination)?.frame
  require every tie in way { @is_set_for(tie, source, way[0]) and @is_in_service(tie) }
  claim @is_contending(source, destination, way, reach)
}

proof fn Pool.pair_matches(
  self,
  ways: [List<TieId>],
  firsts: [TieId],
  seconds: [TieId],
  other: [TieId],
  source: SourceId,
) {
  require other.size == 2, not @is_set_for(other[1], source, other[0])
  require any first in firsts { @is_no_worse_as_first(first, other[0], source) }
  require any second in seconds { second == other[1] or @feeds_nothing(second) }
  require every first in firsts {
    every second in seconds { ways.has([first, second]) }
  }

  claim @has_match(ways, other, source)
}

proof fn Pool.matches_stay(self, ways: [List<TieId>], more: [List<TieId>], source: SourceId) {
  claim every way: List<TieId> {
    if @has_match(ways, way, source) or @has_match(more, way, source) {
      @has_match(ways + more, way, source)
    }
  }
}
