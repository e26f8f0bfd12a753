// Compares the pool with a plain model, in which each tie stores its source and its destinations,
// and everything is a number. The model is written from SPEC.md and NOTES.md, and calls nothing of
// the pool's.
import idmap { Id }
import random
import tielines { DestinationId, FrameId, Pool, Refusal, Route, SourceId, TieId }
import ./frames { Crosspoints }
import ./helpers/plants { unknown }

// Each kind of equipment is numbered as it's added. A number past the last is an unknown id.
type Step =
  | add_frame
  | add_source(Size)
  | add_destination(Size)
  | add_tie(Size, Size)
  | route(Size, Size)
  | record(Size, Size, List<Size>)
  | seize(Size, Size, Size?, Size?)
  | release(Size)
  | set_on_air(Size, Bool)
  | set_in_service(Size, Bool)

// A route's legs, and then the destinations that lost their picture.
type Answer = done | routed(List<ModelLeg>, List<Int>) | refused(Refusal)

data ModelLeg { tie: Int, is_fresh: Bool }

data ModelTie {
  from: Int,
  to: Int,
  source: Int? = none,
  feeder: Int? = none,  // The first tie that feeds it, while it's a second one.
  fed: List<Int> = [],
  is_out: Bool = false,
}

data Model {
  frame_count: Int = 0,
  source_frames: List<Int> = [],
  destination_frames: List<Int> = [],
  ties: List<ModelTie> = [],
  pictures: List<Int?> = [],
  ways: List<List<Int>> = [],
  on_air: List<Bool> = [],
}

fn Model.apply(edit self, step: Step) -> Answer {
  if @refusal_of_ids(step) is some(refusal) { return :refused(refusal) }

  match step {
    :add_frame => @frame_count += 1
    :add_source(frame) => @source_frames.push(frame)
    :add_destination(frame) => {
      @destination_frames.push(frame)
      @pictures.push(none)
      @ways.push([])
      @on_air.push(false)
    }
    :add_tie(from, to) if from == to => return :refused(:tie_within_one_frame)
    :add_tie(from, to) => @ties.push(ModelTie { from, to })
    :route(source, destination) => return @request(source, destination, false, [])
    :record(source, destination, named) =>
      return @record(source, destination, named.map(n => Int(n)))
    :seize(source, destination, a, b) =>
      return @request(source, destination, true, [a, b].filter_map(named => named.map(n => Int(n))))
    :release(destination) => @let_go(destination)
    :set_on_air(destination, is_on_air) => @on_air[destination] = is_on_air
    :set_in_service(n, is_in_service) => @ties[n].is_out = not is_in_service
  }

  :done
}

fn Model.refusal_of_ids(self, step: Step) -> Refusal? {
  match step {
    :add_source(frame) | :add_destination(frame) if frame >= @frame_count => :unknown_frame
    :add_tie(from, to) if max(from, to) >= @frame_count => :unknown_frame
    :route(n, _) | :record(n, _, _) | :seize(n, _, _, _) if n >= @source_frames.size =>
      :unknown_source
    :route(_, n) | :record(_, n, _) | :seize(_, n, _, _) if n >= @pictures.size =>
      :unknown_destination
    :release(n) | :set_on_air(n, _) if n >= @pictures.size => :unknown_destination
    :set_in_service(n, _) if n >= @ties.size => :unknown_tie
    else => none
  }
}

fn Model.request(
  edit self,
  source: Int,
  destination: Int,
  is_override: Bool,
  named: [Int],
) -> Answer {
  answer = @decide(source, destination, is_override, named)
  :routed(legs, lost) = answer else return answer
  for other in lost { @let_go(other) }

  @let_go(destination)
  @connect(source, destination, legs.map(leg => leg.tie))
  answer
}

fn Model.record(edit self, source: Int, destination: Int, named: List<Int>) -> Answer {
  if @pictures[destination] == source and @ways[destination] == named { return :done }
  if not @ways_for(source, destination).has(named) { return :refused(:unsuitable_tie) }
  if @pictures[destination] is not none { return :refused(:destination_has_another_route) }
  for n in named {
    if @ties[n].source is some(carried) and carried != source {
      return :refused(:tie_has_another_source)
    }
  }

  if named is [first, second] and @ties[second].feeder is some(feeder) and feeder != first {
    return :refused(:source_has_another_tie)
  }

  @connect(source, destination, named)
  :done
}

// Lists every way for the request. Within one frame there's just one, which has no ties.
fn Model.ways_for(self, source: Int, destination: Int) -> List<List<Int>> {
  from = @source_frames[source]
  to = @destination_frames[destination]
  if from == to { return [[]] }

  var ways = List<List<Int>>()
  for n, first in @ties {
    if first.from != from { continue }
    if first.to == to { ways.push([n]) }
    for m, second in @ties {
      if second.from == first.to and second.to == to { ways.push([n, m]) }
    }
  }

  ways
}

fn Model.decide(self, source: Int, destination: Int, is_override: Bool, named: [Int]) -> Answer {
  all_ways = @ways_for(source, destination)
  if named.any(n => not all_ways.any(way => way.has(n)) or @ties[n].is_out) {
    return :refused(:unsuitable_tie)
  }

  if @source_frames[source] == @destination_frames[destination] { return :routed([], []) }
  if @pictures[destination] == source { return @taking(@ways[destination], source, destination) }
  if all_ways.is_empty() { return :refused(:frames_not_joined) }

  ways = all_ways.filter(way => way.all(n => not @ties[n].is_out))
  open = ways.filter(way => way.all(n => @may_use(n, way, source, destination)))
  if open.min_by(way => @rank(way, source)) is some(way) {
    return @taking(way, source, destination)
  }

  if not is_override { return :refused(:no_free_tie) }

  allowed = ways.filter(way => {
    named.is_empty() or way.all(n => named.has(n) or @may_use(n, way, source, destination))
  })

  best = allowed.min_by(way => {
    lost = @lost_by(way, source, destination)
    (lost.count(n => @on_air[n]), lost.size, @rank(way, source))
  })

  if best is some(way) { @taking(way, source, destination) } else { :refused(:no_free_tie) }
}

// A second tie can be shared only along with the first tie that feeds it.
fn Model.shares(self, n: Int, way: [Int], source: Int) -> Bool {
  @ties[n].source == source and (n == way[0] or @ties[n].feeder == way[0])
}

fn Model.taking(self, way: [Int], source: Int, destination: Int) -> Answer {
  legs = way.map(tie => ModelLeg { tie, is_fresh: not @shares(tie, way, source) })
  :routed(legs, @lost_by(way, source, destination))
}

fn Model.lost_by(self, way: [Int], source: Int, destination: Int) -> List<Int> {
  fed = way.filter(n => not @shares(n, way, source)).flat_map(n => @ties[n].fed)
  Set.of(fed).keys().filter(n => n != destination).sorted()
}

fn Model.may_use(self, n: Int, way: [Int], source: Int, destination: Int) -> Bool {
  tie = @ties[n]
  is_own = tie.fed == [destination] and not @on_air[destination]
  @shares(n, way, source) or tie.source is none or is_own
}

// An ordinary request's order of ways, lowest first.
fn Model.rank(self, way: [Int], source: Int) -> List<Int> {
  switched = way.count(n => not @shares(n, way, source))
  in_use = way.count(n => @ties[n].source is not none and not @shares(n, way, source))
  [switched, way.size, in_use, way[0], way[way.size - 1]]
}

fn Model.ties_for(self, source: Int, destination: Int) -> List<Int> {
  Set.of(@ways_for(source, destination).flat_map(way => way)).keys().sorted()
}

fn Model.connect(edit self, source: Int, destination: Int, way: [Int]) {
  @pictures[destination] = source
  @ways[destination] = copy way
  for n in way {
    @ties[n].source = source
    @ties[n].fed.push(destination)
  }

  if way is [first, second] { @ties[second].feeder = first }
}

fn Model.let_go(edit self, destination: Int) {
  @pictures[destination] = none
  @ways[destination] = []
  for edit tie in @ties {
    tie.fed.retain(fed => fed != destination)
    if tie.fed.is_empty() {
      tie.source = none
      tie.feeder = none
    }
  }
}

// The real pool, with the id that each of the model's numbers stands for.
data Real {
  pool: Pool = Pool.new(),
  frames: List<FrameId> = [],
  sources: List<SourceId> = [],
  destinations: List<DestinationId> = [],
  ties: List<TieId> = [],
}

// What the pool answered, in its own ids.
type Outcome = done | routed(Route, List<DestinationId>) | refused(Refusal)

// Takes the step, and answers in the model's numbers.
fn Real.apply(edit self, step: Step) -> Answer {
  match @outcome_of(step) {
    :done => :done
    :refused(refusal) => :refused(refusal)
    :routed(route, lost) => {
      legs = route.map(leg => {
        ModelLeg { tie: number_of(@ties, leg.tie()), is_fresh: leg is :fresh(_) }
      })

      :routed(legs, lost.map(id => number_of(@destinations, id)).sorted())
    }
  }
}

// Takes the step, and answers in the pool's ids.
fn Real.outcome_of(edit self, step: Step) -> Outcome {
  @call(step) catch refusal { Outcome.refused(refusal) }
}

fn Real.call(edit self, step: Step) -> Outcome {
  match step {
    :add_frame => @frames.push(@pool.add_frame(""))
    :add_source(frame) => @sources.push(@pool.add_source("", id_of(@frames, frame)))
    :add_destination(frame) => @destinations.push(@pool.add_destination("", id_of(@frames, frame)))
    :add_tie(from, to) => @ties.push(@pool.add_tie("", id_of(@frames, from), id_of(@frames, to)))
    :route(source, destination) => {
      route = @pool.route(id_of(@sources, source), id_of(@destinations, destination))
      return :routed(route, [])
    }
    :record(source, destination, named) => {
      through = named.map(n => id_of(@ties, n))
      @pool.record(id_of(@sources, source), id_of(@destinations, destination), through)
    }
    :seize(source, destination, a, b) => {
      (first, second) = (a.map(n => id_of(@ties, n)), b.map(n => id_of(@ties, n)))
      seizure =
        @pool.seize(id_of(@sources, source), id_of(@destinations, destination), first, second)
      return :routed(seizure.route, seizure.lost)
    }
    :release(destination) => @pool.release(id_of(@destinations, destination))
    :set_on_air(n, is_on_air) => @pool.set_on_air(id_of(@destinations, n), is_on_air)
    :set_in_service(n, is_in_service) => @pool.set_in_service(id_of(@ties, n), is_in_service)
  }

  :done
}

fn number_of<T: Equal>(ids: [T], id: T) -> Size {
  ids.find(id) else panic("the pool made up an id")
}

fn id_of<T>(ids: [Id<T>], number: Size) -> Id<T> { ids.get(number) else unknown() }

// Takes the steps in both, starting with no equipment, and compares the two after each.
fn expect_agreement(steps: [Step]) {
  var real = Real {}, model = Model {}
  for step in steps {
    expect real.apply(step) == model.apply(step)
    expect_same_state(real, model)

    if step is :route(source, destination) and model.refusal_of_ids(step) is none {
      ties = real.pool.ties_for(real.sources[source], real.destinations[destination])
      expect ties == model.ties_for(source, destination).map(n => real.ties[n])
    }
  }
}

fn expect_same_state(real: Real, model: Model) {
  expect real.pool.frames.ids() == real.frames and real.pool.sources.ids() == real.sources
  expect real.pool.destinations.ids() == real.destinations and real.pool.ties.ids() == real.ties

  for n, tie in real.ties {
    expect real.pool.source_on(tie) == model.ties[n].source.map(source => real.sources[source])
    expect real.pool.is_free(tie) == model.ties[n].fed.is_empty()
    expect real.pool.is_in_service(tie) == not model.ties[n].is_out
    fed = real.pool.destinations_fed_by(tie).map(id => number_of(real.destinations, id))
    expect fed.sorted() == model.ties[n].fed.sorted()
  }

  for n, destination in real.destinations {
    expect real.pool.ties_feeding(destination) == model.ways[n].map(at => real.ties[at])
    expect real.pool.source_at(destination) == model.pictures[n].map(at => real.sources[at])
    expect real.pool.is_on_air(destination) == model.on_air[n]
  }
}

// This plant is short of ties, so that requests compete. No tie runs from frame 2 to frame 0.
const source_frames = [0, 0, 0, 0, 1, 2, 2]
const destination_frames = [1, 1, 1, 1, 1, 2, 0]
const tie_ends = [(0, 1), (2, 1), (0, 1), (0, 2), (1, 0)]

fn small_plant() -> List<Step> {
  List.filled(3, Step.add_frame)
    + source_frames.map(frame => Step.add_source(frame))
    + destination_frames.map(frame => Step.add_destination(frame))
    + tie_ends.map(((from, to)) => Step.add_tie(from, to))
}

// Brings a generated step's numbers down to the small plant's, or one more, so that steps overlap.
fn Step.in_small_plant(self) -> Step {
  match self {
    :add_frame => :add_frame
    :add_source(frame) => :add_source(frame % 4)
    :add_destination(frame) => :add_destination(frame % 4)
    :add_tie(from, to) => :add_tie(from % 4, to % 4)
    :route(source, destination) => :route(source % 8, destination % 8)
    :record(source, destination, named) =>
      :record(source % 8, destination % 8, named.map(n => n % 6))
    :seize(source, destination, a, b) =>
      :seize(source % 8, destination % 8, a.map(n => n % 6), b.map(n => n % 6))
    :release(destination) => :release(destination % 8)
    :set_on_air(destination, is_on_air) => :set_on_air(destination % 8, is_on_air)
    :set_in_service(n, is_in_service) => :set_in_service(n % 6, is_in_service)
  }
}

test "the pool agrees with the model" (steps: List<Step>) {
  expect_agreement(small_plant() + steps.map(step => step.in_small_plant()))
}

fn tie_or_none(edit rng: random.Rng, count: Size) -> Size? {
  if rng.below(2) == 0 { none } else { rng.below(count) }
}

// Returns up to three ties for a record, and most often one or two.
fn some_ties(edit rng: random.Rng, count: Size) -> List<Size> {
  List.filled_by([0, 0, 1, 1, 1, 1, 1, 2, 2, 2, 2, 3][rng.below(12)], _ => rng.below(count))
}

// Generated runs are short, and seldom fill the ties.
test "the pool agrees with the model through a long, busy day" {
  var rng = random.new(1)
  steps = List.filled_by(25_000, _ => {
    source = rng.below(source_frames.size)
    destination = rng.below(destination_frames.size)
    match rng.below(10) {
      0 => Step.release(destination)
      1 => Step.set_on_air(destination, rng.below(2) == 0)
      2 => Step.seize(
        source,
        destination,
        rng.below(tie_ends.size),
        tie_or_none(edit rng, tie_ends.size),
      )
      3 => Step.seize(source, destination, none, none)
      4..=5 => Step.record(source, destination, some_ties(edit rng, tie_ends.size))
      else => Step.route(source, destination)
    }
  })

  expect_agreement(small_plant() + steps)
}

// Most sources are in frame 0 and most destinations in frame 1, and both come faster than ties. So
// a dozen or so ties compete, each with its own mix of destinations on and off the air.
fn growing_plant(seed: u64) -> List<Step> {
  var rng = random.new(seed), model = Model {}
  List.filled_by(1100, _ => {
    // Each of these is now and then unknown.
    from = if rng.below(8) == 0 { rng.below(model.frame_count + 1) } else { 0 }
    to = if rng.below(8) == 0 { rng.below(model.frame_count + 1) } else { 1 }
    source = rng.below(model.source_frames.size + 1)
    destination = rng.below(model.destination_frames.size + 1)
    step = match rng.below(110) {
      _ if model.frame_count < 2 and rng.below(2) == 0 => Step.add_frame
      0 if model.frame_count < 4 => Step.add_frame
      0..=1 => Step.add_tie(from, to)
      2..=4 => Step.add_source(from)
      5..=12 => Step.add_destination(to)
      13..=15 => Step.release(destination)
      16..=30 => Step.set_on_air(destination, rng.below(3) > 0)
      31..=32 => Step.seize(source, destination, rng.below(model.ties.size + 1), none)
      33..=40 => Step.seize(source, destination, none, none)
      41..=50 => Step.record(source, destination, some_ties(edit rng, model.ties.size + 1))
      else => Step.route(source, destination)
    }

    _ = model.apply(step)
    step
  })
}

test "the pool agrees with the model while equipment is added to a live plant" (seed: u64) {
  expect_agreement(growing_plant(seed))
}

// Four or five frames with ties at random, so that most routes have several ways, through more than
// one third frame. Most records and sacrifices name ties that are on one of them.
fn meshed_plant(seed: u64) -> List<Step> {
  var rng = random.new(seed), model = Model {}
  frames = 4 + rng.below(2)

  // Sources crowd into the first frames and destinations into the last, so that they compete.
  plant = List.filled(frames, Step.add_frame)
    + List.filled_by(8, _ => Step.add_source(min(rng.below(frames), rng.below(frames))))
    + List.filled_by(16, _ => Step.add_destination(max(rng.below(frames), rng.below(frames))))
    + List.filled_by(8 + rng.below(16), _ => Step.add_tie(rng.below(frames), rng.below(frames)))
  for step in plant { _ = model.apply(step) }

  plant + List.filled_by(400, _ => {
    source = rng.below(8)
    destination = rng.below(16)
    ways = model.ways_for(source, destination).map(way => way.map(n => Size(n)))
    way = rng.choice(ways) else some_ties(edit rng, model.ties.size + 1)
    ties = ways.flat_map(each => each)
    step = match rng.below(100) {
      0..=1 => Step.add_tie(rng.below(frames), rng.below(frames))
      2..=9 => Step.release(destination)
      10..=19 => Step.set_on_air(destination, rng.below(2) == 0)
      20..=34 => Step.seize(source, destination, none, none)
      35..=39 => Step.seize(source, destination, way.get(1), way.get(0))
      40..=44 => Step.seize(source, destination, rng.choice(ties), rng.choice(ties))
      45..=47 => Step.seize(source, destination, rng.choice(ties), none)
      48..=49 => Step.seize(source, destination, rng.choice(ties), rng.below(model.ties.size + 1))
      50..=64 => Step.record(source, destination, way)
      else => Step.route(source, destination)
    }

    _ = model.apply(step)
    step
  })
}

test "the pool agrees with the model in a mesh of frames" (seed: u64) {
  expect_agreement(meshed_plant(seed))
}

// Marks a tie now and then among the steps, so that about a quarter come to be out of service.
fn with_bad_cables(steps: [Step], seed: u64) -> List<Step> {
  var rng = random.new(~seed), model = Model {}, marked = List<Step>()
  for step in steps {
    _ = model.apply(step)
    marked.push(step)
    if rng.below(6) == 0 {
      marked.push(:set_in_service(rng.below(model.ties.size + 1), rng.below(4) > 0))
    }
  }

  marked
}

test "the pool agrees with the model while ties go out of service and come back" (seed: u64) {
  steps = if each(false, true) { meshed_plant(seed) } else { growing_plant(seed) }
  expect_agreement(with_bad_cables(steps, seed))
}

// This has no model of the pool, so it doesn't share a misreading of the rules with one. A record
// stands for a route that's patched by hand.
fn expect_right_pictures(steps: [Step]) {
  var real = Real {}, frames = Crosspoints {}
  for step in steps {
    air = real.destinations
      .filter(each => real.pool.is_on_air(each))
      .flat_map(each => real.pool.ties_feeding(each))

    match (step, real.outcome_of(step)) {
      (:release(n), :done) => frames.switch_away(real.destinations[n])
      (:route(source, n) | :seize(source, n, _, _), :routed(route, lost)) => {
        for dark in lost { frames.switch_away(dark) }

        for leg in route {
          if leg is :fresh(tie) {
            expect real.pool.is_in_service(tie)
            expect step is :seize(_, _, _, _) or not air.has(tie)
          }
        }

        frames.switch(real.sources[source], real.destinations[n], route)
      }
      (:record(source, n, named), :done) =>
        frames.patch(real.sources[source], real.destinations[n], named.map(at => real.ties[at]))
      (:record(source, n, named), :refused(:tie_has_another_source | :source_has_another_tie)) => {
        // The frames really couldn't hold this route along with the others.
        var tried = copy frames
        tried.patch(real.sources[source], real.destinations[n], named.map(at => real.ties[at]))
        others = real.destinations.filter(other => other != real.destinations[n])
        expect others.any(other => tried.trace(other) != frames.trace(other))
      }
      else => {}
    }

    for destination in real.destinations {
      named = real.pool.source_at(destination)
        .map(source => (source, real.pool.ties_feeding(destination)))
      expect frames.trace(destination) == named
    }
  }
}

test "switching what each answer says gives every destination its picture, by its ties" (
  seed: u64,
) {
  steps = meshed_plant(seed)
  expect_right_pictures(if each(false, true) { with_bad_cables(steps, seed) } else { steps })
}

// Describes the plant to a new pool, and then records its routes and marks in a shuffled order.
fn Real.restarted(self, edit rng: random.Rng) -> Real {
  plant = @frames.map(_ => Step.add_frame)
    + @pool.sources.values.map(source => Step.add_source(number_of(@frames, source.frame)))
    + @pool.destinations.values.map(each => Step.add_destination(number_of(@frames, each.frame)))
    + @pool.ties.values.map(tie => {
      Step.add_tie(number_of(@frames, tie.from), number_of(@frames, tie.to))
    })

  var live = List<Step>()
  for n, destination in @destinations {
    if @pool.is_on_air(destination) { live.push(:set_on_air(n, true)) }
    if @pool.source_at(destination) is some(source) {
      ties = @pool.ties_feeding(destination).map(id => number_of(@ties, id))
      live.push(:record(number_of(@sources, source), n, ties))
    }
  }

  for n, tie in @ties {
    if not @pool.is_in_service(tie) { live.push(:set_in_service(n, false)) }
  }

  rng.shuffle(edit live)
  var restarted = Real {}
  for step in plant + live { expect restarted.apply(step) == :done }
  restarted
}

test "a pool that's restarted now and then answers as one that never was" (seed: u64) {
  var rng = random.new(seed), steady = Real {}, restarted = Real {}, model = Model {}
  steps = if each(false, true) { meshed_plant(seed) } else { growing_plant(seed) }
  for step in if each(false, true) { with_bad_cables(steps, seed) } else { steps } {
    if rng.below(50) == 0 { restarted = restarted.restarted(edit rng) }

    expect restarted.apply(step) == steady.apply(step)
    _ = model.apply(step)
    expect_same_state(restarted, model)
  }
}
