// Why comparing just the contenders finds the best way.
part of tielines

// True if no tie beside this one carries the source, and it's only switched in use if none is
// spare.
spec fn Pool.is_thrifty(self, tie: TieId, source: SourceId) -> Bool {
  every other: TieId {
    if @are_parallel(tie, other) {
      @source_on(other) != source
        and (@source_on(tie) == source or @feeds_nothing(tie) or not @is_spare(other))
    }
  }
}

spec fn Pool.is_contending(
  self,
  source: SourceId,
  destination: DestinationId,
  way: [TieId],
  reach: Reach,
) -> Bool {
  @is_open(source, destination, way, reach) and every tie in way { @is_thrifty(tie, source) }
}

// True if a way costs no more with this tie in place of the other.
spec fn Pool.is_no_worse(self, tie: TieId, other: TieId, source: SourceId) -> Bool {
  tie == other or @source_on(tie) == source or (@feeds_nothing(tie) and @source_on(other) != source)
}

spec fn Pool.matches(self, way: [TieId], other: [TieId], source: SourceId) -> Bool {
  way.size == other.size and every at in 0..way.size { @is_no_worse(way[at], other[at], source) }
}

spec fn Pool.has_match(self, ways: [List<TieId>], other: [TieId], source: SourceId) -> Bool {
  any way in ways { @matches(way, other, source) }
}

proof fn Pool.match_costs_no_more(
  self,
  way: [TieId],
  other: [TieId],
  source: SourceId,
  asking: DestinationId,
) {
  require way.size <= 2, @matches(way, other, source)
  claim @cost(way, source, asking) <= @cost(other, source, asking)

  prove every each: DestinationId {
    if @blacks_out(way, source, asking, each) { @blacks_out(other, source, asking, each) }
  }

  prove @toll(way, source, asking) <= @toll(other, source, asking)
  prove @effort(way, source) <= @effort(other, source)
}

proof fn Pool.least_is_best(
  self,
  ways: [List<TieId>],
  chosen: [TieId],
  source: SourceId,
  destination: DestinationId,
  reach: Reach,
) {
  require every way in ways {
    @cost(chosen, source, destination) <= @cost(way, source, destination)
  }

  require every way: List<TieId> {
    if @is_open(source, destination, way, reach) { @has_match(ways, way, source) }
  }

  claim every other: List<TieId> {
    if @is_open(source, destination, other, reach) {
      @cost(chosen, source, destination) <= @cost(other, source, destination)
    }
  } by {
    if ways.first_where(way => @matches(way, other, source)) is some(way) {
      @match_costs_no_more(way, other, source, destination)
    }
  }
}

proof fn Pool.pair_matches(
  self,
  ways: [List<TieId>],
  firsts: [TieId],
  seconds: [TieId],
  other: [TieId],
  source: SourceId,
) {
  require other.size == 2
  require any first in firsts { @is_no_worse(first, other[0], source) }
  require any second in seconds { @is_no_worse(second, other[1], source) }
  require every first in firsts {
    every second in seconds { ways.has([first, second]) }
  }

  claim @has_match(ways, other, source)
}

proof fn Pool.matches_stay(self, ways: [List<TieId>], more: [List<TieId>], source: SourceId) {
  claim every way: List<TieId> {
    if @has_match(ways, way, source) or @has_match(more, way, source) {
      @has_match(ways + more, way, source)
    }
  }
}

// The pool's rule against two ties between the same frames, said of the ties and not their routes.
proof fn Pool.carriers_are_alone(self, source: SourceId) {
  claim every tie: TieId {
    if @source_on(tie) == source { @is_thrifty(tie, source) }
  }

  prove every tie: TieId {
    every other: TieId {
      if @source_on(tie) == source and @source_on(other) == source { not @are_parallel(tie, other) }
    }
  }
}

proof fn Pool.stays_open(self, source: SourceId, destination: DestinationId, reach: Reach) {
  require @source_at(destination) == source
  claim every tie in @way_to(destination) { @source_on(tie) == source and @is_thrifty(tie, source) }
  claim @is_open(source, destination, @way_to(destination), reach)
}

// Any list of just those who'd be blacked out, each once, has the toll's counts.
proof fn Pool.counts_toll(
  self,
  lost: [DestinationId],
  way: [TieId],
  source: SourceId,
  asking: DestinationId,
) {
  require lost.all_distinct(each => each)
  require every each: DestinationId { lost.has(each) == @blacks_out(way, source, asking, each) }
  claim (lost.count(each => @is_on_air(each)), lost.size) == @toll(way, source, asking)

  all = @destinations.ids().filter(each => @blacks_out(way, source, asking, each))
  same_size(lost, all)
  same_size(lost.filter(each => @is_on_air(each)), all.filter(each => @is_on_air(each)))
}

proof fn same_size(a: [DestinationId], b: [DestinationId]) {
  require a.all_distinct(each => each), b.all_distinct(each => each)
  require every each: DestinationId { a.has(each) == b.has(each) }
  claim a.size == b.size

  pigeonhole(a, each => each, b)
  pigeonhole(b, each => each, a)
}

// A way that's open to an ordinary request is open to the override, and costs nobody a picture.
proof fn Pool.is_harmless(self, source: SourceId, destination: DestinationId, way: [TieId]) {
  require @is_open(source, destination, way, :ordinary)
  claim every other: DestinationId { not @blacks_out(way, source, destination, other) }
  claim @toll(way, source, destination) == (0, 0)
  claim every reach: Reach { @is_open(source, destination, way, reach) }
}

// A tie that brings the source to the destination's frame ends a way that needs no switching. It's
// open unless the source is stranded, and then no fresh tie is.
proof fn Pool.arrived_way(self, source: SourceId, destination: DestinationId, tie: TieId) {
  require @source_on(tie) == source and @ties.get(tie)?.to == @destinations.get(destination)?.frame
  require @sources.get(source)?.frame != @destinations.get(destination)?.frame
  require not @is_stranded(source)
  claim any way: List<TieId> {
    @is_open(source, destination, way, :ordinary) and @effort(way, source).0 == 0
  }

  fed = @destinations_fed_by(tie).first() else return
  @stays_open(source, fed, :ordinary)
  if @first_ties.owner_of(fed) == tie {
    prove @is_open(source, destination, [tie], :ordinary) and @effort([tie], source).0 == 0
  } else {
    first = @first_ties.owner_of(fed) else return
    prove @is_open(source, destination, [first, tie], :ordinary)
      and @effort([first, tie], source).0 == 0
  }
}

proof fn Pool.arrived_is_open(self, source: SourceId, destination: DestinationId) {
  claim if @has_arrived(source, destination)
      and not @is_stranded(source)
      and @sources.get(source)?.frame != @destinations.get(destination)?.frame {
    any way: List<TieId> {
      @is_open(source, destination, way, :ordinary) and @effort(way, source).0 == 0
    }
  }

  if @is_stranded(source) { return }
  if @sources.get(source)?.frame == @destinations.get(destination)?.frame { return }
  tie = @ties.ids().first_where(tie => {
    @source_on(tie) == source and @ties.get(tie)?.to == @destinations.get(destination)?.frame
  }) else return

  @arrived_way(source, destination, tie)
}

proof fn Pool.reuses_what_is_there(
  self,
  source: SourceId,
  destination: DestinationId,
  way: [TieId],
) {
  require @is_best(source, destination, way, :ordinary)
  claim if @has_arrived(source, destination) {
    every tie in way { @source_on(tie) == source }
  }

  if not @has_arrived(source, destination) or way.is_empty() or @source_at(destination) == source {
    return
  }

  if @is_stranded(source) { return }
  @arrived_is_open(source, destination)
  @is_harmless(source, destination, way)
  prove every other: List<TieId> {
    if @is_open(source, destination, other, :ordinary) {
      @effort(way, source).0 <= @effort(other, source).0
    }
  } by {
    @is_harmless(source, destination, other)
  }

  prove @effort(way, source).0 <= 0
}

proof fn Pool.ties_on_ways(
  self,
  source: SourceId,
  destination: DestinationId,
  from: FrameId,
  to: FrameId,
) {
  require from != to
  require @sources.get(source)?.frame == from and @destinations.get(destination)?.frame == to
  claim every tie: TieId {
    @is_on_a_way(source, destination, tie)
      == (@ties.get(tie) is some(ends)
        and if ends.from == from {
          ends.to == to or not @ties_between(ends.to, to).is_empty()
        } else {
          ends.to == to and not @ties_between(from, ends.from).is_empty()
        })
  } by {
    if @ties.get(tie) is some(ends) {
      if ends.from == from and @ties_between(ends.to, to).first() is some(second) {
        prove @is_path(source, destination, [tie, second])
      }

      if ends.to == to and @ties_between(from, ends.from).first() is some(first) {
        prove @is_path(source, destination, [first, tie])
      }
    }
  }
}

proof fn Pool.joined_by_ties(self, source: SourceId, destination: DestinationId) {
  require not @can_route(source, destination)
  claim every way: List<TieId> {
    if @is_path(source, destination, way) {
      not way.is_empty() and @is_on_a_way(source, destination, way[0])
    }
  }

  claim every tie: TieId {
    if @is_on_a_way(source, destination, tie) {
      any way: List<TieId> { @is_path(source, destination, way) }
    }
  }
}

spec fn Pool.is_least_harmful(
  self,
  source: SourceId,
  destination: DestinationId,
  way: [TieId],
  reach: Reach,
) -> Bool {
  @is_open(source, destination, way, reach) and every other: List<TieId> {
    if @is_open(source, destination, other, reach) {
      @toll(way, source, destination) <= @toll(other, source, destination)
    }
  }
}

proof fn Pool.no_toll_is_least(
  self,
  source: SourceId,
  destination: DestinationId,
  way: [TieId],
  reach: Reach,
) {
  require @is_open(source, destination, way, reach) and @toll(way, source, destination) == (0, 0)
  claim @is_least_harmful(source, destination, way, reach)
}

proof fn Pool.toll_counts_air(self, way: [TieId], source: SourceId, asking: DestinationId) {
  claim @toll(way, source, asking).0 >= 0
  claim (@toll(way, source, asking).0 == 0) == @spares_air(way, source, asking)
}

proof fn Pool.least_toll_spares_air(
  self,
  source: SourceId,
  destination: DestinationId,
  way: [TieId],
  reach: Reach,
) {
  require @is_least_harmful(source, destination, way, reach)
  claim every other: List<TieId> {
    if @is_open(source, destination, other, reach) and @spares_air(other, source, destination) {
      @spares_air(way, source, destination)
    }
  } by {
    @toll_counts_air(way, source, destination)
    @toll_counts_air(other, source, destination)
  }
}

// Blacking destinations out puts no new source on a tie.
proof fn Pool.only_loses_sources(self, before: Pool) {
  require every each: DestinationId { @is_dark(each) or @is_undisturbed(each, before) }
  claim every tie: TieId {
    @source_on(tie) is none or @source_on(tie) == before.source_on(tie)
  }
}

proof fn Pool.keeps_sources(self, before: Pool) {
  require every each: DestinationId { before.is_dark(each) or @is_undisturbed(each, before) }
  claim every tie: TieId {
    before.feeds_nothing(tie) or @source_on(tie) == before.source_on(tie)
  }
}

// Part of a pool has no tie that conflicts with one of the whole's routes.
proof fn Pool.parts_agree(self, source: SourceId, destination: DestinationId, way: [TieId]) {
  claim every live: Pool {
    if @is_part_of(live) and live.has_route(source, destination, way) {
      every tie in way { not @goes_by_another_tie(source, tie) }
    }
  } by {
    @only_loses_sources(live)
    live.stays_open(source, destination, :ordinary)
  }
}

// A second tie that carries the source gets it from the one first tie that does.
proof fn Pool.reuse_starts_at_source(
  self,
  source: SourceId,
  destination: DestinationId,
  way: [TieId],
) {
  require @is_path(source, destination, way) and every tie in way { @is_thrifty(tie, source) }
  claim if way.size == 2 and @source_on(way[1]) == source { @source_on(way[0]) == source }

  if way.size != 2 or @source_on(way[1]) != source { return }
  fed = @destinations_fed_by(way[1]).first() else return
  first = @first_ties.owner_of(fed) else return
  prove @source_on(first) == source and (first == way[0] or @are_parallel(way[0], first))
}
