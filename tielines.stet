// Picks tie lines between the routing frames of a broadcast plant.
//
// A Pool only decides and keeps track. The control software that owns it switches the crosspoints.

pub module

// A panic or a hang here would take the plant's control software down with it.
must not panic
must terminate
must be proved

// This file has the types and the public calls. Its parts have the code behind them, the terms that
// the claims use, and the lemmas.
part cost, links, search, terms, ways
part proofs/contenders, proofs/override, proofs/record, proofs/route, proofs/ways

import idmap { Groups, Id, IdMap }

// Names are labels for people. The pool never compares them.
pub data Frame { name: Text }
pub data Source { name: Text, frame: FrameId }
pub data Destination { name: Text, frame: FrameId, is_on_air: Bool = false }

// A tie runs one way, from an output of one frame to an input of another.
pub data Tie { name: Text, from: FrameId, to: FrameId }

// Use an id only with the pool that gave it out, since it may mean something else in another.
pub type FrameId = Id<Frame>
pub type SourceId = Id<Source>
pub type DestinationId = Id<Destination>
pub type TieId = Id<Tie>

// How a source gets to a destination, which tells the caller what to switch. It has a leg for each
// tie, in order from the source, and none if the two are in one frame. The destination is connected
// to the last leg's tie, or else to the source.
pub type Route = List<Leg>

pub type Leg =
  | reused(TieId)  // The tie already carries the source, from the previous leg's tie if any.
  | fresh(TieId)   // Connect the tie to the source, or to the previous leg's tie.

pub fn Leg.tie(self) -> TieId {
  match self {
    :reused(tie) | :fresh(tie) => tie
  }
}

// What the override did. The destinations in `lost` have no picture until they're routed again.
pub data Seizure { route: Route, lost: List<DestinationId> }

// Why a call was refused. A refused call changes nothing.
pub table Refusal               | message: Str {
  no_free_tie                   | "every way between the two frames needs a tie that's in use or out of service"
  frames_not_joined             | "no way of one or two ties runs from the source's frame to the destination's"
  unsuitable_tie                | "the ties named don't fit a way between the two frames, or one to sacrifice is out of service"
  tie_within_one_frame          | "a tie has to join two different frames"
  unknown_frame                 | "the pool has no such frame"
  unknown_source                | "the pool has no such source"
  unknown_destination           | "the pool has no such destination"
  destination_has_another_route | "the destination already has another route"
  tie_has_another_source        | "a tie that was named carries another source"
  source_has_another_tie        | "another first tie already brings the source to the second tie that was named"
  unknown_tie                   | "the pool has no such tie"
}

Refusal is Shown {
  fn text(self) -> Text { @message }
}

// A tie's source isn't stored. It's whatever the tie's destinations show, so it can't go stale, and
// nothing has to remember to free a tie.
pub type Pool {
  pub readonly frames: IdMap<Frame> = IdMap.new(),
  pub readonly sources: IdMap<Source> = IdMap.new(),
  pub readonly destinations: IdMap<Destination> = IdMap.new(),
  pub readonly ties: IdMap<Tie> = IdMap.new(),
  bundles: Map<(FrameId, FrameId), List<TieId>> = Map(),  // The ties from one frame to another.
  pictures: Groups<Source, Destination> = Groups.new(),
  first_ties: Groups<Tie, Destination> = Groups.new(),   // A route's first tie, or its only one.
  second_ties: Groups<Tie, Destination> = Groups.new(),  // Its tie out of a third frame, if any.
  out_of_service: Set<TieId> = Set(),
}
  claim @pictures.joins(@sources, @destinations)
  claim @first_ties.joins(@ties, @destinations) and @second_ties.joins(@ties, @destinations)
  claim every tie in @out_of_service { @ties.has(tie) }
  claim every tie: TieId {
    if @ties.get(tie) is some(ends) {
      ends.from != ends.to and @frames.has(ends.from) and @frames.has(ends.to)
    }
  }

  claim every from: FrameId {
    every to: FrameId {
      every tie: TieId {
        (@bundles.get((from, to)) is some(bundle) and bundle.has(tie)) == @runs(tie, from, to)
      }
    }
  }

  // Every picture has an unbroken way from its source.
  claim every destination: DestinationId {
    if @pictures.owner_of(destination) is some(source) {
      @is_way(source, destination, @way_to(destination))
    } else {
      @first_ties.owner_of(destination) is none
    }
  }

  claim every destination: DestinationId {
    @first_ties.owner_of(destination) is not none or @second_ties.owner_of(destination) is none
  }

  // A tie carries at most one source.
  claim every a: DestinationId {
    every b: DestinationId {
      every tie: TieId {
        if @feeds(tie, a) and @feeds(tie, b) { @pictures.owner_of(a) == @pictures.owner_of(b) }
      }
    }
  }

  // A second tie is fed by one first tie.
  claim every a: DestinationId {
    every b: DestinationId {
      if @second_ties.owner_of(a) is some(tie) and @second_ties.owner_of(b) == tie {
        @first_ties.owner_of(a) == @first_ties.owner_of(b)
      }
    }
  }

  // Only the override switches a tie that feeds the air. Any other call leaves its source on it, by
  // the same first tie, or frees it because the destination itself has let go.
  claim every pub method except [seize] {
    every destination: DestinationId {
      every tie: TieId {
        if (old self).is_on_air(destination) and (old self).feeds(tie, destination) {
          every fed: DestinationId {
            if @feeds(tie, fed) {
              @source_at(fed) == (old self).source_at(destination)
                and @first_ties.owner_of(fed) == (old @first_ties).owner_of(destination)
            }
          }
        }
      }
    }
  }

  // No request switches a tie that's out of service, or puts another destination on it.
  claim every pub method except [record] {
    every destination: DestinationId {
      every tie: TieId {
        if @feeds(tie, destination) and not (old self).is_in_service(tie) {
          @is_undisturbed(destination, old self)
        }
      }
    }
  }

  claim every pub method except [route, record, release, seize] {
    every destination: DestinationId { @is_undisturbed(destination, old self) }
  }

  claim every pub method except [set_on_air] {
    every destination: DestinationId {
      @is_on_air(destination) == (old self).is_on_air(destination)
    }
  }

  claim every pub method except [set_in_service] {
    every tie: TieId {
      if (old @ties).has(tie) { @is_in_service(tie) == (old self).is_in_service(tie) }
    }
  }

  claim every pub method { @keeps_equipment_of(old self) }

// The claims about every method don't see a plain function, so only these methods, which each claim
// whose pictures they leave alone, may change the links. test/only_methods.sh keeps a plain
// function from editing a pool some other way.
claim never uses Pool.connect except [Pool.route, Pool.record, Pool.seize]
claim never uses Pool.disconnect except [Pool.release, Pool.seize]

pub fn Pool.new() -> Pool {
  claim result.frames.size() == 0 and result.sources.size() == 0
  claim result.destinations.size() == 0 and result.ties.size() == 0

  Pool {}
}

// Describing the plant

pub fn Pool.add_frame(edit self, name: Str) -> FrameId {
  claim gained_only(@frames, old @frames, result) and @frames.at(result).name == name
  claim identical(self, Pool { ..old self, frames: @frames })

  @frames.add(Frame { name })
}

pub fn Pool.add_source(edit self, name: Str, frame: FrameId) -> SourceId fails Refusal {
  claim succeeds == (old @frames).has(frame)
  claim if fails { fails :unknown_frame and identical(self, old self) }
  claim if succeeds {
    gained_only(@sources, old @sources, result)
      and @sources.at(result) == Source { name, frame }
      and identical(self, Pool { ..old self, sources: @sources })
  }

  if not @frames.has(frame) { fail :unknown_frame }
  @sources.add(Source { name, frame })
}

pub fn Pool.add_destination(edit self, name: Str, frame: FrameId) -> DestinationId fails Refusal {
  claim succeeds == (old @frames).has(frame)
  claim if fails { fails :unknown_frame and identical(self, old self) }
  claim if succeeds {
    gained_only(@destinations, old @destinations, result)
      and @destinations.at(result) == Destination { name, frame, is_on_air: false }
      and @is_dark(result)
      and identical(self, Pool { ..old self, destinations: @destinations })
  }

  if not @frames.has(frame) { fail :unknown_frame }
  @destinations.add(Destination { name, frame })
}

// Adds a tie that can take any source of the frame `from` to the destinations of the frame `to`.
pub fn Pool.add_tie(edit self, name: Str, from: FrameId, to: FrameId) -> TieId fails Refusal {
  claim if not (old @frames).has(from) or not (old @frames).has(to) {
    fails :unknown_frame
  } else if from == to {
    fails :tie_within_one_frame
  } else {
    succeeds
  }

  claim if fails { identical(self, old self) }
  claim if succeeds {
    gained_only(@ties, old @ties, result)
      and @ties.at(result) == Tie { name, from, to }
      and @feeds_nothing(result)
      and @is_in_service(result)
      and identical(self, Pool { ..old self, ties: @ties, bundles: @bundles })
  }

  if not @frames.has(from) or not @frames.has(to) { fail :unknown_frame }
  if from == to { fail :tie_within_one_frame }
  tie = @ties.add(Tie { name, from, to })
  @bundles.get_or_insert((from, to), []).push(tie)
  tie
}

// Reading the routes. An id that the pool doesn't have is linked to nothing.

// Returns the source that the destination is routed to, or none if it has no picture.
pub fn Pool.source_at(self, destination: DestinationId) -> SourceId? {
  @pictures.owner_of(destination)
}

// Returns the ties that feed the destination, in order from its source. There are none if its
// source is local or it has no picture.
pub fn Pool.ties_feeding(self, destination: DestinationId) -> List<TieId> {
  claim result == @way_to(destination)
  claim every tie: TieId { result.has(tie) == @feeds(tie, destination) }

  first = @first_ties.owner_of(destination) else return []
  second = @second_ties.owner_of(destination) else return [first]
  [first, second]
}

// Returns the destinations that the tie feeds, near or far, in no particular order.
pub fn Pool.destinations_fed_by(self, tie: TieId) -> [DestinationId] {
  claim every fed: DestinationId { result.has(fed) == @feeds(tie, fed) }
  claim result.all_distinct(fed => fed)

  // A tie is first in all of its routes if it leaves its source's frame, and otherwise second in
  // all.
  fed = @first_ties.members_of(tie)
  if fed.is_empty() { @second_ties.members_of(tie) } else { fed }
}

// Returns the source that the tie carries, or none if it's free.
pub fn Pool.source_on(self, tie: TieId) -> SourceId? {
  claim every destination: DestinationId {
    if @feeds(tie, destination) { result is not none and result == @source_at(destination) }
  }

  claim (result is none) == @feeds_nothing(tie)

  @source_at(try @destinations_fed_by(tie).first())
}

pub fn Pool.is_free(self, tie: TieId) -> Bool {
  claim result == (@ties.has(tie) and @feeds_nothing(tie))

  @ties.has(tie) and @destinations_fed_by(tie).is_empty()
}

pub fn Pool.is_on_air(self, destination: DestinationId) -> Bool {
  claim result == (@destinations.has(destination) and @destinations.at(destination).is_on_air)

  @destinations.get(destination) is some(found) and found.is_on_air
}

pub fn Pool.is_in_service(self, tie: TieId) -> Bool {
  claim if not @ties.has(tie) { not result }

  @ties.has(tie) and not @out_of_service.has(tie)
}

// Returns the ties that are on any way from the source to the destination, whether or not they're
// in use or in service, in the order they were added.
pub fn Pool.ties_for(self, source: SourceId, destination: DestinationId) -> List<TieId>
    fails Refusal {
  claim succeeds == (@sources.has(source) and @destinations.has(destination))
  claim if fails refusal { @is_true_reason(refusal, source, destination, :ordinary) }
  claim if succeeds {
    result.all_distinct(tie => tie)
      and every tie: TieId { result.has(tie) == @is_on_a_way(source, destination, tie) }
  }

  (from, to) = @frames_of(source, destination)
  @ties_on_ways(from, to)
}

// Changing the routes

// Marks the destination as on air or off air. The mark stays through any change of route.
pub fn Pool.set_on_air(edit self, destination: DestinationId, is_on_air: Bool) fails Refusal {
  claim succeeds == (old @destinations).has(destination)
  claim if succeeds { @is_on_air(destination) == is_on_air } else { identical(self, old self) }
  claim if fails { fails :unknown_destination }
  claim every other: DestinationId {
    other == destination or @is_on_air(other) == (old self).is_on_air(other)
  }

  claim identical(self, Pool { ..old self, destinations: @destinations })
  claim @destinations.size() == (old @destinations).size()

  if not @destinations.has(destination) { fail :unknown_destination }
  @destinations.at(destination).is_on_air = is_on_air
}

// Takes the tie out of service, or puts it back. Its routes stay, so there's nothing to switch.
pub fn Pool.set_in_service(edit self, tie: TieId, is_in_service: Bool) fails Refusal {
  claim succeeds == (old @ties).has(tie)
  claim if succeeds { @is_in_service(tie) == is_in_service } else { identical(self, old self) }
  claim if fails { fails :unknown_tie }
  claim every other: TieId {
    other == tie or @is_in_service(other) == (old self).is_in_service(other)
  }

  claim identical(self, Pool { ..old self, out_of_service: @out_of_service })
  claim if (old self).is_in_service(tie) == is_in_service { identical(self, old self) }

  if not @ties.has(tie) { fail :unknown_tie }
  if is_in_service { @out_of_service.swap_remove(tie) } else { @out_of_service.add(tie) }
}

// Routes the source to the destination, in place of whatever it showed. It may use a tie in service
// that carries the source, is free, or is the destination's own while off air, and it takes the way
// that switches the fewest. It shares a second tie only along with the first tie that feeds it. If
// it fails, the destination keeps its picture.
pub fn Pool.route(edit self, source: SourceId, destination: DestinationId) -> Route fails Refusal {
  claim succeeds == (old self).can_route(source, destination)
  claim if fails { identical(self, old self) }
  claim if fails refusal {
    (old self).is_true_reason(refusal, source, destination, :ordinary)
  }

  claim if succeeds { @has_routed(source, destination, result, old self) }

  // It takes a way that it may use, which costs nobody a picture. No other switches fewer ties, or
  // as few and is shorter, or is as short and switches fewer that are in use.
  claim if succeeds {
    (old self).is_best(source, destination, @way_to(destination), :ordinary)
  }

  // Nothing that other ties carry can keep a source off a way that's all free and in service.
  claim if (old self).has_spare_way(source, destination) { succeeds }

  // Asking again for the same source moves nothing.
  claim if (old self).source_at(destination) == source {
    succeeds
      and @is_undisturbed(destination, old self)
      and every leg in result { leg is :reused(_) }
  }

  // Nobody else's picture is touched.
  claim every other: DestinationId { other == destination or @is_undisturbed(other, old self) }

  (from, to) = @frames_of(source, destination)
  way = @best_way(from, to, source, destination, :ordinary) else fail @shortage(from, to)
  proof @is_harmless(source, destination, way)
  proof @reuses_what_is_there(source, destination, way)
  route = @route_by(way, source)
  @connect(source, destination, way)
  route
}

// Records a route that's already switched, as after a restart, so there's nothing to switch.
// `through` is its ties in order from the source, or empty if the two are in one frame.
pub fn Pool.record(edit self, source: SourceId, destination: DestinationId, through: [TieId])
    fails Refusal {
  claim if (old self).has_route(source, destination, through) {
    succeeds and identical(self, old self)
  } else if not (old @sources).has(source) {
    fails :unknown_source
  } else if not (old @destinations).has(destination) {
    fails :unknown_destination
  } else if not (old self).is_way(source, destination, through) {
    fails :unsuitable_tie
  } else if not (old self).is_dark(destination) {
    fails :destination_has_another_route
  } else if any tie in through { (old self).carries_another_source(tie, source) } {
    fails :tie_has_another_source
  } else if through is [first, second] and (old self).has_another_feeder(second, first) {
    fails :source_has_another_tie
  } else {
    succeeds
  }

  claim if fails { identical(self, old self) }
  claim if succeeds {
    @has_plant_of(old self) and @has_route(source, destination, through)
  }

  claim every other: DestinationId { other == destination or @is_undisturbed(other, old self) }

  // No picture changes, even the named destination's, and nor does the source on a tie in use.
  claim every each: DestinationId { (old self).is_dark(each) or @is_undisturbed(each, old self) }
  claim every tie: TieId {
    (old self).feeds_nothing(tie) or @source_on(tie) == (old self).source_on(tie)
  }

  // Any pool's routes can be taken up in any order, since each one leaves the rest acceptable.
  claim every live: Pool {
    if (old self).is_part_of(live) and live.has_route(source, destination, through) {
      succeeds and @is_part_of(live)
    }
  }

  // So can any routes that the frames really hold, each on a way, however they were patched.
  claim every patched: Map<TieId, Input> {
    if (old self).agrees_with(patched)
        and (old self).is_dark(destination)
        and (old self).is_way(source, destination, through)
        and delivers(patched, source, through) {
      succeeds and @agrees_with(patched)
    }
  }

  (from, to) = @frames_of(source, destination)
  if not @is_way_between(through, from, to) { fail :unsuitable_tie }
  if @source_at(destination) is some(shown) {
    if shown == source and @ties_feeding(destination) == through { return }
    fail :destination_has_another_route
  }

  if through.any(tie => @source_on(tie) != source and not @is_free(tie)) {
    fail :tie_has_another_source
  }

  if through is [first, second] and @first_tie_of(second) is some(feeder) and feeder != first {
    fail :source_has_another_tie
  }

  spec before = self
  @connect(source, destination, through)
  proof @keeps_sources(before)
}

// Takes the destination's picture away. That frees each of its ties that feeds no others.
pub fn Pool.release(edit self, destination: DestinationId) fails Refusal {
  claim succeeds == (old @destinations).has(destination)
  claim if succeeds { @has_blacked_out([destination], old self) } else { identical(self, old self) }
  claim if fails { fails :unknown_destination }

  if not @destinations.has(destination) { fail :unknown_destination }
  @disconnect([destination])
}

// The emergency override. It does what `route` would, but where that finds no free tie, it takes
// ties that are in use, even if they feed the air. It takes the way that blacks out the fewest
// on-air destinations, and then the fewest in all. If the caller names one or two to sacrifice, it
// may use only those and what `route` may. It passes over a tie that's out of service, as `route`
// does.
pub restricted fn Pool.seize(
  edit self,
  source: SourceId,
  destination: DestinationId,
  sacrifice: TieId? = none,
  second_sacrifice: TieId? = none,
) -> Seizure fails Refusal {
  weakens "A destination that's on air may lose its picture."

  spec allowed = override_reach(sacrifice, second_sacrifice)

  // With no tie named, it doesn't matter how busy the ties are.
  claim succeeds
    == ((old self).is_suitable(source, destination, allowed)
      and any way: List<TieId> { (old self).is_open(source, destination, way, allowed) })

  claim if fails { identical(self, old self) }
  claim if fails refusal {
    (old self).is_true_reason(refusal, source, destination, allowed)
  }

  claim if succeeds { @has_routed(source, destination, result.route, old self) }

  // The caller hears of exactly those who lost a picture, and nobody else is touched.
  claim if succeeds {
    every other: DestinationId {
      result.lost.has(other) == ((old self).source_at(other) is not none and @is_dark(other))
        and (result.lost.has(other) or other == destination or @is_undisturbed(other, old self))
    }
  }

  claim if succeeds { result.lost.all_distinct(lost => lost) }

  // Nobody loses a picture for nothing, or unless they were on a tie that was switched.
  claim if succeeds and (old self).can_route(source, destination) { result.lost.is_empty() }
  claim if succeeds and (old self).has_spare_way(source, destination) { result.lost.is_empty() }
  claim if succeeds {
    every lost in result.lost {
      (old self).blacks_out(@way_to(destination), source, destination, lost)
    }
  }

  // It takes the way that `route` would if there is one, and otherwise the best that it may use.
  claim if succeeds {
    used = if (old self).can_route(source, destination) { Reach.ordinary } else { allowed }
    (old self).is_best(source, destination, @way_to(destination), used)
  }

  // It spares the air if any way that it may use allows that.
  claim if succeeds {
    every way: List<TieId> {
      if (old self).is_open(source, destination, way, allowed)
          and (old self).spares_air(way, source, destination) {
        every lost in result.lost { not (old self).is_on_air(lost) }
      }
    }
  }

  // No such way would black out fewer on-air destinations, or as few of those and fewer in all.
  claim if succeeds {
    on_air = result.lost.count(lost => (old self).is_on_air(lost))
    every way: List<TieId> {
      if (old self).is_open(source, destination, way, allowed) {
        (on_air, result.lost.size) <= (old self).harm(way, source, destination)
      }
    }
  }

  names_a_tie = sacrifice is not none or second_sacrifice is not none
  reach = if names_a_tie { Reach.named(sacrifice, second_sacrifice) } else { Reach.any_tie }
  way = @way_to_seize(source, destination, reach)
  route = @route_by(way, source)
  lost = @blacked_out_by(way, source, destination)
  proof @lost_are_the_harm(lost, way, source, destination)
  proof @least_harm_spares_air(source, destination, way, allowed)
  @disconnect(lost)
  @connect(source, destination, way)
  Seizure { route, lost }
}
