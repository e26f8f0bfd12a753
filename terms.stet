// The terms that the claims are written in. None of this is compiled, and the code mustn't be
// merged with it, since one slip would then change both.
part of tielines

// Ties and pictures

// The destination's ties, in order from its source.
pub spec fn Pool.way_to(self, destination: DestinationId) -> [TieId] {
  match (@first_ties.owner_of(destination), @second_ties.owner_of(destination)) {
    (some(first), some(second)) => [first, second]
    (some(first), none) => [first]
    (none, _) => []
  }
}

pub spec fn Pool.has_route(
  self,
  source: SourceId,
  destination: DestinationId,
  way: [TieId],
) -> Bool {
  @source_at(destination) == source and @way_to(destination) == way
}

pub spec fn Pool.is_dark(self, destination: DestinationId) -> Bool {
  @source_at(destination) is none and @way_to(destination).is_empty()
}

pub spec fn Pool.feeds(self, tie: TieId, destination: DestinationId) -> Bool {
  @first_ties.owner_of(destination) == tie or @second_ties.owner_of(destination) == tie
}

pub spec fn Pool.feeds_nothing(self, tie: TieId) -> Bool {
  every destination: DestinationId { not @feeds(tie, destination) }
}

pub spec fn Pool.feeds_only(self, tie: TieId, destination: DestinationId) -> Bool {
  every fed: DestinationId { @feeds(tie, fed) == (fed == destination) }
}

pub spec fn Pool.is_spare(self, tie: TieId) -> Bool { @feeds_nothing(tie) and @is_in_service(tie) }

pub spec fn Pool.carries_another_source(self, tie: TieId, source: SourceId) -> Bool {
  any fed: DestinationId { @feeds(tie, fed) and @source_at(fed) != source }
}

pub spec fn Pool.has_another_feeder(self, second: TieId, first: TieId) -> Bool {
  any fed: DestinationId { @feeds(second, fed) and @first_ties.owner_of(fed) != first }
}

// True if a way that begins with `first` wouldn't have to switch the tie, since it's on a route of
// the source that begins the same.
pub spec fn Pool.is_set_for(self, tie: TieId, source: SourceId, first: TieId?) -> Bool {
  any fed: DestinationId {
    @feeds(tie, fed) and @source_at(fed) == source and @first_ties.owner_of(fed) == first
  }
}

// True if the tie carries the source as a route's first tie, or its only one. Such a tie is itself
// the one that its way begins with.
pub spec fn Pool.is_first_tie_for(self, tie: TieId, source: SourceId) -> Bool {
  @is_set_for(tie, source, first: tie)
}

// Ways

// True if the source is in the frame `from`, and the destination in the frame `to`.
pub spec fn Pool.are_in(
  self,
  source: SourceId,
  destination: DestinationId,
  from: FrameId,
  to: FrameId,
) -> Bool {
  @sources.get(source)?.frame == from and @destinations.get(destination)?.frame == to
}

pub spec fn Pool.runs(self, tie: TieId, from: FrameId, to: FrameId) -> Bool {
  @ties.get(tie) is some(ends) and ends.from == from and ends.to == to
}

// True if these are two different ties between the same two frames.
pub spec fn Pool.are_parallel(self, a: TieId?, b: TieId?) -> Bool {
  one = a else return false
  other = b else return false
  one != other and @ties.get(one) is some(ends) and @runs(other, ends.from, ends.to)
}

// True if the ties are a way from the source's frame to the destination's, or with no tie, if those
// are the same frame.
pub spec fn Pool.is_way(self, source: SourceId, destination: DestinationId, way: [TieId]) -> Bool {
  from = @sources.get(source)?.frame else return false
  to = @destinations.get(destination)?.frame else return false
  match way {
    [] => from == to
    [tie] => @runs(tie, from, to)
    [first, second] => {
      third = @ties.get(first)?.to else return false
      from != to and @runs(first, from, third) and @runs(second, third, to)
    }
    else => false
  }
}

pub spec fn Pool.is_on_a_way(
  self,
  source: SourceId,
  destination: DestinationId,
  tie: TieId,
) -> Bool {
  @is_way(source, destination, [tie]) or any other: TieId {
    @is_way(source, destination, [tie, other]) or @is_way(source, destination, [other, tie])
  }
}

pub spec fn Pool.has_spare_way(self, source: SourceId, destination: DestinationId) -> Bool {
  any way: List<TieId> {
    @is_way(source, destination, way) and every tie in way { @is_spare(tie) }
  }
}

pub spec fn Pool.switches_nothing(self, way: [TieId], source: SourceId) -> Bool {
  every tie in way { @is_set_for(tie, source, way.first()) }
}

// True if a way that's all in service already carries the source to the destination's frame.
pub spec fn Pool.could_share_a_way(self, source: SourceId, destination: DestinationId) -> Bool {
  any way: List<TieId> {
    @is_way(source, destination, way)
      and @switches_nothing(way, source)
      and every tie in way { @is_in_service(tie) }
  }
}

// What a request may use

// True if the request can be met without the override.
pub spec fn Pool.can_route(self, source: SourceId, destination: DestinationId) -> Bool {
  any way: List<TieId> { @is_open(source, destination, way, :ordinary) }
}

// True if a request with this reach may take this way.
pub spec fn Pool.is_open(
  self,
  source: SourceId,
  destination: DestinationId,
  way: [TieId],
  reach: Reach,
) -> Bool {
  @is_way(source, destination, way)
    and every tie in way { @is_usable(tie, way.first(), source, destination, reach) }
}

// True if a request may share the tie or switch it, on a way that begins with `first`. A tie that's
// out of service is only for those who already have the source by it.
pub spec fn Pool.is_usable(
  self,
  tie: TieId,
  first: TieId?,
  source: SourceId,
  destination: DestinationId,
  reach: Reach,
) -> Bool {
  if @is_set_for(tie, source, first) { return @is_in_service(tie) or @feeds(tie, destination) }
  @is_switchable(tie, destination, reach)
}

// True if a request may begin its way with the tie.
pub spec fn Pool.is_usable_as_first(
  self,
  tie: TieId,
  source: SourceId,
  destination: DestinationId,
  reach: Reach,
) -> Bool {
  @is_usable(tie, first: tie, source, destination, reach)
}

// True if a request may switch the tie, since it's in service, and is free or within its reach.
pub spec fn Pool.is_switchable(self, tie: TieId, destination: DestinationId, reach: Reach) -> Bool {
  if not @is_in_service(tie) { return false }

  @feeds_nothing(tie)
    or (@feeds_only(tie, destination) and not @is_on_air(destination))
    or reach == :any_tie
    or reach.names(tie)
}

// The override may take the ties that are named, or any tie if none is.
pub spec fn override_reach(sacrifice: TieId?, second_sacrifice: TieId?) -> Reach {
  match (sacrifice, second_sacrifice) {
    (none, none) => :any_tie
    else => :named(sacrifice, second_sacrifice)
  }
}

pub spec fn Reach.names(self, tie: TieId) -> Bool {
  self is :named(a, b) and (a == tie or b == tie)
}

// True if each tie that's named for sacrifice is in service, and on some way for the request.
pub spec fn Pool.is_suitable(
  self,
  source: SourceId,
  destination: DestinationId,
  reach: Reach,
) -> Bool {
  every tie: TieId {
    if reach.names(tie) {
      @is_in_service(tie) and @is_on_a_way(source, destination, tie)
    }
  }
}

// Which way is best

// True if the request may take this way, and should. A destination that shows the source stays as
// it is, and otherwise no way that's open costs less.
pub spec fn Pool.is_best(
  self,
  source: SourceId,
  destination: DestinationId,
  way: [TieId],
  reach: Reach,
) -> Bool {
  @is_open(source, destination, way, reach)
    and if @source_at(destination) == source {
      way == @way_to(destination)
    } else {
      every other: List<TieId> {
        if @is_open(source, destination, other, reach) {
          @cost(way, source, destination) <= @cost(other, source, destination)
        }
      }
    }
}

pub spec fn Pool.cost(
  self,
  way: [TieId],
  source: SourceId,
  asking: DestinationId,
) -> ((Int, Int), (Int, Int, Int)) {
  (@harm(way, source, asking), @work(way, source))
}

// How many on-air destinations the way would black out, and how many in all.
pub spec fn Pool.harm(self, way: [TieId], source: SourceId, asking: DestinationId) -> (Int, Int) {
  opaque
  lost = @destinations.ids().filter(each => @blacks_out(way, source, asking, each))
  (lost.count(each => @is_on_air(each)), lost.size)
}

// How many ties the way would switch, how many it has, and how many of those switched are in use.
pub spec fn Pool.work(self, way: [TieId], source: SourceId) -> (Int, Int, Int) {
  opaque
  switched = way.count(tie => not @is_set_for(tie, source, way.first()))
  in_use = way.count(tie => not @is_set_for(tie, source, way.first()) and not @feeds_nothing(tie))
  (switched, way.size, in_use)
}

// True if `other` would lose its picture, since the way would switch a tie that feeds it.
pub spec fn Pool.blacks_out(
  self,
  way: [TieId],
  source: SourceId,
  asking: DestinationId,
  other: DestinationId,
) -> Bool {
  other != asking and any tie in way {
    @feeds(tie, other) and not @is_set_for(tie, source, way.first())
  }
}

pub spec fn Pool.spares_air(self, way: [TieId], source: SourceId, asking: DestinationId) -> Bool {
  every other: DestinationId {
    not (@is_on_air(other) and @blacks_out(way, source, asking, other))
  }
}

// What a request answers

// True if the destination now shows the source by this route, and the route is what it says it is.
// A fresh tie is only taken if no whole way could be shared, and no tie beside it. It's in service,
// and is only one in use if no such tie beside it was free.
pub spec fn Pool.has_routed(
  self,
  source: SourceId,
  destination: DestinationId,
  route: Route,
  before: Pool,
) -> Bool {
  @has_plant_of(before)
    and @has_route(source, destination, route.map(leg => leg.tie()))
    and route is not [:fresh(_), :reused(_)]
    and every leg in route {
      match leg {
        :reused(tie) => before.is_set_for(tie, source, @way_to(destination).first())
        :fresh(tie) => not before.is_set_for(tie, source, @way_to(destination).first())
          and before.is_in_service(tie)
          and not before.could_share_a_way(source, destination)
          and every other: TieId {
            if before.are_parallel(tie, other) {
              not (before.is_in_service(other) and before.is_first_tie_for(other, source))
                and (before.feeds_nothing(tie) or not before.is_spare(other))
            }
          }
      }
    }
}

// True if what the refusal says of this request is so.
pub spec fn Pool.is_true_reason(
  self,
  refusal: Refusal,
  source: SourceId,
  destination: DestinationId,
  reach: Reach,
) -> Bool {
  is_known = @sources.has(source) and @destinations.has(destination)
  is_joined = any way: List<TieId> { @is_way(source, destination, way) }
  match refusal {
    :unknown_source => not @sources.has(source)
    :unknown_destination => not @destinations.has(destination)
    :unsuitable_tie => is_known and not @is_suitable(source, destination, reach)
    :frames_not_joined => is_known and not is_joined
    :no_free_tie => is_joined and not @can_route(source, destination)
    :tie_within_one_frame | :unknown_frame | :unknown_tie => false
    :destination_has_another_route | :tie_has_another_source | :source_has_another_tie => false
  }
}

// What a call changes, and what it leaves alone

// True if the destination shows the source that it did before, by the same ties.
pub spec fn Pool.is_undisturbed(self, destination: DestinationId, before: Pool) -> Bool {
  @source_at(destination) == before.source_at(destination)
    and @way_to(destination) == before.way_to(destination)
}

// True if these destinations are dark, and nothing else has changed.
pub spec fn Pool.has_blacked_out(self, dark: [DestinationId], before: Pool) -> Bool {
  @has_plant_of(before) and every destination: DestinationId {
    if dark.has(destination) { @is_dark(destination) } else { @is_undisturbed(destination, before) }
  }
}

// True if the equipment and the marks are as they were.
pub spec fn Pool.has_plant_of(self, before: Pool) -> Bool {
  identical(@frames, before.frames)
    and identical(@sources, before.sources)
    and identical(@destinations, before.destinations)
    and identical(@ties, before.ties)
    and identical(@out_of_service, before.out_of_service)
}

// True if all the equipment that was there still is, as it was described. Marks may have changed.
pub spec fn Pool.keeps_equipment_of(self, before: Pool) -> Bool {
  keeps_all(@frames, before.frames)
    and keeps_all(@sources, before.sources)
    and keeps_all(@ties, before.ties)
    and every id: DestinationId {
      if before.destinations.get(id) is some(was) {
        @destinations.get(id) is some(now) and now.name == was.name and now.frame == was.frame
      }
    }
}

pub spec fn keeps_all<T>(now: IdMap<T>, before: IdMap<T>) -> Bool {
  every id: Id<T> {
    if before.has(id) { identical(now.get(id), before.get(id)) }
  }
}

// True if the id is new, and every other id finds what it did before.
pub spec fn gained_only<T>(now: IdMap<T>, before: IdMap<T>, added: Id<T>) -> Bool {
  now.has(added)
    and not before.has(added)
    and every id: Id<T> { id == added or identical(now.get(id), before.get(id)) }
}

// What records are held to: another pool, or the real frames

// True if the other pool has the same equipment in the same frames, and every route that this one
// has. Their marks may differ.
pub spec fn Pool.is_part_of(self, whole: Pool) -> Bool {
  identical(@sources, whole.sources)
    and identical(@ties, whole.ties)
    and every destination: DestinationId {
      @destinations.get(destination)?.frame == whole.destinations.get(destination)?.frame
        and (@is_dark(destination) or @is_undisturbed(destination, whole))
    }
}

// True if the frames deliver every picture by the very ties that the pool names for it.
pub spec fn Pool.agrees_with(self, crosspoints: Map<TieId, Input>) -> Bool {
  every destination: DestinationId {
    if @source_at(destination) is some(source) {
      delivers(crosspoints, source, @way_to(destination))
    }
  }
}

// True if the first tie is connected to the source, and any second one to the first.
pub spec fn delivers(crosspoints: Map<TieId, Input>, source: SourceId, way: [TieId]) -> Bool {
  every at in 0..way.size {
    crosspoints.get(way[at]) == if at == 0 { Input.source(source) } else { Input.tie(way[at - 1]) }
  }
}

// What a real frame has connected to a tie.
pub spec type Input = source(SourceId) | tie(TieId)
