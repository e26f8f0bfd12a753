// Chooses the way for a request. It lists a few contenders, which the best way is proved to be
// among, and takes the one that costs least.
part of tielines

// Which ties in service a request may switch, besides a free one, or its destination's own while
// off air.
pub type Reach =
  | ordinary               // None.
  | named(TieId?, TieId?)  // Those that the override was told to sacrifice.
  | any_tie                // All of them, since the override was left to choose.

// Returns the way that an ordinary request would take, or else the best that the override may use.
fn Pool.way_to_seize(
  self,
  source: SourceId,
  destination: DestinationId,
  reach: Reach,
) -> List<TieId> fails Refusal {
  claim if fails refusal {
    @is_true_reason(refusal, source, destination, reach)
      and (not @is_suitable(source, destination, reach)
        or every way: List<TieId> { not @is_open(source, destination, way, reach) })
  }

  claim if succeeds {
    @is_suitable(source, destination, reach)
      and @is_least_harmful(source, destination, result, reach)
  }

  claim if succeeds and @can_route(source, destination) {
    @is_best(source, destination, result, :ordinary)
      and every other: DestinationId { not @blacks_out(result, source, destination, other) }
  }

  claim if succeeds and not @can_route(source, destination) {
    @is_best(source, destination, result, reach)
  }

  claim if succeeds {
    @is_thrifty(result, source)
      and (@switches_nothing(result, source) or not @could_share_a_way(source, destination))
  }

  (from, to) = @frames_of(source, destination)
  if reach is :named(a, b) and not (@may_name(a, from, to) and @may_name(b, from, to)) {
    fail :unsuitable_tie
  }

  if @best_way(from, to, source, destination, :ordinary) is some(way) {
    proof @is_harmless(source, destination, way)
    proof @reuses_what_is_there(source, destination, way)
    proof @no_harm_is_least(source, destination, way, reach)
    return way
  }

  @best_way(from, to, source, destination, reach) else fail @shortage(from, to)
}

fn Pool.may_name(self, sacrifice: TieId?, from: FrameId, to: FrameId) -> Bool {
  tie = sacrifice else return true
  @ties_on_ways(from, to).has(tie) and @is_in_service(tie)
}

// Returns the refusal for a request between these frames that has no way that it may use.
fn Pool.shortage(self, from: FrameId, to: FrameId) -> Refusal {
  claim result is :frames_not_joined | :no_free_tie
  claim every source: SourceId {
    every destination: DestinationId {
      if @are_in(source, destination, from, to) and not @can_route(source, destination) {
        @is_true_reason(result, source, destination, :ordinary)
      }
    }
  } by {
    if not @can_route(source, destination) { @joined_by_ties(source, destination) }
  }

  if @ties_on_ways(from, to).is_empty() { :frames_not_joined } else { :no_free_tie }
}

// Returns the way that a request should take, or none if there's none that it may use.
fn Pool.best_way(
  self,
  from: FrameId,
  to: FrameId,
  source: SourceId,
  destination: DestinationId,
  reach: Reach,
) -> List<TieId>? {
  proved require @are_in(source, destination, from, to)
  claim if result is none {
    every way: List<TieId> { not @is_open(source, destination, way, reach) }
  }

  claim if result is some(way) {
    @is_best(source, destination, way, reach) and @is_thrifty(way, source)
  }

  if from == to { return [] }
  if @source_at(destination) == source { return @ties_feeding(destination) }

  ways = @contending_ways(from, to, source, destination, reach)
  best: List<TieId>? = copy ways.min_by(way => {
    order_added = (@place_of(way.get(0)), @place_of(way.get(1)))
    (@count_harm(way, source, destination), @count_work(way, source), order_added)
  })

  proof if best is some(chosen) { @least_is_best(ways, chosen, source, destination, reach) }
  best
}

// Returns the ways that the best one is among.
fn Pool.contending_ways(
  self,
  from: FrameId,
  to: FrameId,
  source: SourceId,
  destination: DestinationId,
  reach: Reach,
) -> List<List<TieId>> {
  proved require from != to
  proved require @are_in(source, destination, from, to)
  proved require @source_at(destination) != source
  claim every way in result { @is_contending(source, destination, way, reach) }
  claim every way: List<TieId> {
    if @is_open(source, destination, way, reach) { @has_match(result, way, source) }
  }

  var ways = @first_contenders(from, to, source, destination, reach).map(tie => List.filled(1, tie))
  thirds = @frames.ids()
  for at, third in thirds {
    invariant every way in ways { @is_contending(source, destination, way, reach) }
    invariant every way: List<TieId> {
      if @is_open(source, destination, way, reach)
          and (way.size == 1 or any done in thirds[..at] { @runs(way[0], from, done) }) {
        @has_match(ways, way, source)
      }
    }

    through = @ways_through(from, third, to, source, destination, reach)
    proof @matches_stay(ways, through, source)
    ways.append(through)
  }

  ways
}

// Returns the ways through one third frame that the best of those is among.
fn Pool.ways_through(
  self,
  from: FrameId,
  third: FrameId,
  to: FrameId,
  source: SourceId,
  destination: DestinationId,
  reach: Reach,
) -> List<List<TieId>> {
  proved require from != to
  proved require @are_in(source, destination, from, to)
  proved require @source_at(destination) != source
  claim every way in result { @is_contending(source, destination, way, reach) }
  claim every way: List<TieId> {
    if @is_open(source, destination, way, reach) and way.size == 2 and @runs(way[0], from, third) {
      @has_match(result, way, source)
    }
  }

  firsts = @first_contenders(from, third, source, destination, reach)
  seconds = @contenders_to_switch(third, to, destination, reach)
  switching = pairs(firsts, seconds)
  sharing = @ways_to_share(third, to, source)
  prove every way in switching { @is_contending(source, destination, way, reach) } by {
    @pair_contends(source, destination, way, reach)
  }

  prove every way in sharing { @is_contending(source, destination, way, reach) } by {
    @shared_way_contends(source, destination, way, reach)
  }

  prove every way: List<TieId> {
    if @is_open(source, destination, way, reach) and way.size == 2 and @runs(way[0], from, third) {
      @has_match(switching, way, source) or @has_match(sharing, way, source)
    }
  } by {
    prove @is_usable_as_first(way[0], source, destination, reach)
    prove @is_usable(way[1], way[0], source, destination, reach) and @runs(way[1], third, to)
    if @is_set_for(way[1], source, way[0]) {
      prove sharing.has([way[0], way[1]])
      prove @matches([way[0], way[1]], way, source)
    } else {
      @pair_matches(switching, firsts, seconds, way, source)
    }
  }

  switching + sharing
}

fn pairs(firsts: [TieId], seconds: [TieId]) -> List<List<TieId>> {
  claim every way in result { way.size == 2 and firsts.has(way[0]) and seconds.has(way[1]) }
  claim every first in firsts {
    every second in seconds { result.has([first, second]) }
  }

  firsts.flat_map(first => seconds.map(second => copy [first, second][..]))
}

// Returns the ways in service that already carry the source through a third frame to another.
fn Pool.ways_to_share(self, third: FrameId, to: FrameId, source: SourceId) -> List<List<TieId>> {
  claim every way in result {
    way.size == 2
      and way[0] != way[1]
      and @runs(way[1], third, to)
      and every tie in way { @is_set_for(tie, source, way[0]) and @is_in_service(tie) }
  }

  claim every first: TieId {
    every second: TieId {
      if first != second
          and @runs(second, third, to)
          and @is_set_for(second, source, first)
          and @is_in_service(first)
          and @is_in_service(second) {
        result.has([first, second])
      }
    }
  }

  @ties_between(third, to).filter_map(second => {
    if @source_on(second) != source or not @is_in_service(second) { return none }
    first = try @first_tie_of(second)

    // The search tries every frame as the third, even the source's own. A tie out of that frame is
    // its own first tie, and is no way of two.
    if first != second and @is_in_service(first) { copy [first, second][..] } else { none }
  })
}

// Returns the ties out of the source's frame that the best way might begin with, unless it shares
// two. The earliest in service that carries the source beats all the rest.
fn Pool.first_contenders(
  self,
  from: FrameId,
  to: FrameId,
  source: SourceId,
  destination: DestinationId,
  reach: Reach,
) -> List<TieId> {
  proved require @sources.get(source)?.frame == from and @source_at(destination) != source
  claim every tie in result {
    @runs(tie, from, to)
      and @is_usable_as_first(tie, source, destination, reach)
      and (@is_first_tie_for(tie, source) or @is_worth_switching(tie, source))
  }

  claim every tie: TieId {
    if @runs(tie, from, to) and @is_usable_as_first(tie, source, destination, reach) {
      any contender in result { @is_no_worse_as_first(contender, tie, source) }
    }
  }

  ties = @ties_between(from, to)
  if ties.first_where(tie => @source_on(tie) == source and @is_in_service(tie)) is some(tie) {
    return [tie]
  }

  @contenders_to_switch(from, to, destination, reach)
}

// Returns the ties between two frames that the best way might switch. The first free one in service
// beats all the rest, which keeps the ways to compare few.
fn Pool.contenders_to_switch(
  self,
  from: FrameId,
  to: FrameId,
  destination: DestinationId,
  reach: Reach,
) -> List<TieId> {
  claim every tie in result {
    @runs(tie, from, to)
      and @is_switchable(tie, destination, reach)
      and (@feeds_nothing(tie)
        or every other: TieId { not (@runs(other, from, to) and @is_spare(other)) })
  }

  claim every tie: TieId {
    if @runs(tie, from, to) and @is_switchable(tie, destination, reach) {
      any contender in result { contender == tie or @feeds_nothing(contender) }
    }
  }

  ties = @ties_between(from, to)
  if ties.first_where(tie => @is_free(tie) and @is_in_service(tie)) is some(tie) { return [tie] }
  ties.filter(tie => @is_within_reach(tie, destination, reach) and @is_in_service(tie))
}

// True if the tie's being in use doesn't keep the request off it. It may still be out of service.
fn Pool.is_within_reach(self, tie: TieId, destination: DestinationId, reach: Reach) -> Bool {
  claim result
    == ((@feeds_only(tie, destination) and not @is_on_air(destination))
      or reach == :any_tie
      or reach.names(tie))

  if @destinations_fed_by(tie) == [destination] and not @is_on_air(destination) { return true }

  match reach {
    :ordinary => false
    :named(a, b) => a == tie or b == tie
    :any_tie => true
  }
}
