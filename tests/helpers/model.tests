// A plain model of the pool, in which each tie stores its source and its destinations, and
// everything is a number. It's written from the rules in SPEC.md, README.md and NOTES.md, and calls
// nothing of the pool's.
import tielines { Refusal }
import ./step { Answer, ModelLeg, Step }

pub data ModelTie {
  from: Int,
  to: Int,
  source: Int? = none,
  feeder: Int? = none,  // The first tie that feeds it, while it's a second one.
  fed: List<Int> = [],
  is_out: Bool = false,
}

pub data Model {
  frame_count: Int = 0,
  source_frames: List<Int> = [],
  destination_frames: List<Int> = [],
  ties: List<ModelTie> = [],
  pictures: List<Int?> = [],
  ways: List<List<Int>> = [],
  on_air: List<Bool> = [],
}

pub fn Model.apply(edit self, step: Step) -> Answer {
  if @refusal_of_ids(step) is some(refusal) { return :refused(refusal) }

  match step {
    :add_frame => @frame_count += 1
    :add_source(frame) => @source_frames.push(frame)
    :add_destination(frame) => {
      @destination_frames.push(frame)
      @pictures.push(none)
      @ways.push([])
      @on_air.push(false)
    }
    :add_tie(from, to) if from == to => return :refused(:tie_within_one_frame)
    :add_tie(from, to) => @ties.push(ModelTie { from, to })
    :route(source, destination) => return @request(source, destination, false, [])
    :record(source, destination, named) =>
      return @record(source, destination, named.map(n => Int(n)))
    :seize(source, destination, a, b) =>
      return @request(source, destination, true, [a, b].filter_map(named => named.map(n => Int(n))))
    :release(destination) => @let_go(destination)
    :set_on_air(destination, is_on_air) => @on_air[destination] = is_on_air
    :set_in_service(n, is_in_service) => @ties[n].is_out = not is_in_service
  }

  :done
}

pub fn Model.refusal_of_ids(self, step: Step) -> Refusal? {
  match step {
    :add_source(frame) | :add_destination(frame) if frame >= @frame_count => :unknown_frame
    :add_tie(from, to) if max(from, to) >= @frame_count => :unknown_frame
    :route(n, _) | :record(n, _, _) | :seize(n, _, _, _) if n >= @source_frames.size =>
      :unknown_source
    :route(_, n) | :record(_, n, _) | :seize(_, n, _, _) if n >= @pictures.size =>
      :unknown_destination
    :release(n) | :set_on_air(n, _) if n >= @pictures.size => :unknown_destination
    :set_in_service(n, _) if n >= @ties.size => :unknown_tie
    else => none
  }
}

fn Model.request(
  edit self,
  source: Int,
  destination: Int,
  is_override: Bool,
  named: [Int],
) -> Answer {
  answer = @decide(source, destination, is_override, named)
  :routed(legs, lost) = answer else return answer
  for other in lost { @let_go(other) }

  @let_go(destination)
  @connect(source, destination, legs.map(leg => leg.tie))
  answer
}

fn Model.record(edit self, source: Int, destination: Int, named: List<Int>) -> Answer {
  if @pictures[destination] == source and @ways[destination] == named { return :done }
  if not @ways_for(source, destination).has(named) { return :refused(:unsuitable_tie) }
  if @pictures[destination] is not none { return :refused(:destination_has_another_route) }
  for n in named {
    if @ties[n].source is some(carried) and carried != source {
      return :refused(:tie_has_another_source)
    }
  }

  if named is [first, second] and @ties[second].feeder is some(feeder) and feeder != first {
    return :refused(:source_has_another_tie)
  }

  @connect(source, destination, named)
  :done
}

// Lists every way for the request. Within one frame there's just one, which has no ties.
pub fn Model.ways_for(self, source: Int, destination: Int) -> List<List<Int>> {
  from = @source_frames[source]
  to = @destination_frames[destination]
  if from == to { return [[]] }

  var ways = List<List<Int>>()
  for n, first in @ties {
    if first.from != from { continue }
    if first.to == to { ways.push([n]) }
    for m, second in @ties {
      if second.from == first.to and second.to == to { ways.push([n, m]) }
    }
  }

  ways
}

fn Model.decide(self, source: Int, destination: Int, is_override: Bool, named: [Int]) -> Answer {
  all_ways = @ways_for(source, destination)
  if named.any(n => not all_ways.any(way => way.has(n)) or @ties[n].is_out) {
    return :refused(:unsuitable_tie)
  }

  if @source_frames[source] == @destination_frames[destination] { return :routed([], []) }
  if @pictures[destination] == source { return @taking(@ways[destination], source, destination) }
  if all_ways.is_empty() { return :refused(:frames_not_joined) }

  ways = all_ways.filter(way => way.all(n => not @ties[n].is_out))
  open = ways.filter(way => way.all(n => @may_use(n, way, source, destination)))
  if open.min_by(way => @rank(way, source)) is some(way) {
    return @taking(way, source, destination)
  }

  if not is_override { return :refused(:no_free_tie) }

  allowed = ways.filter(way => {
    named.is_empty() or way.all(n => named.has(n) or @may_use(n, way, source, destination))
  })

  best = allowed.min_by(way => {
    lost = @lost_by(way, source, destination)
    (lost.count(n => @on_air[n]), lost.size, @rank(way, source))
  })

  if best is some(way) { @taking(way, source, destination) } else { :refused(:no_free_tie) }
}

// A second tie can be shared only along with the first tie that feeds it.
fn Model.shares(self, n: Int, way: [Int], source: Int) -> Bool {
  @ties[n].source == source and (n == way[0] or @ties[n].feeder == way[0])
}

fn Model.taking(self, way: [Int], source: Int, destination: Int) -> Answer {
  legs = way.map(tie => ModelLeg { tie, is_fresh: not @shares(tie, way, source) })
  :routed(legs, @lost_by(way, source, destination))
}

fn Model.lost_by(self, way: [Int], source: Int, destination: Int) -> List<Int> {
  fed = way.filter(n => not @shares(n, way, source)).flat_map(n => @ties[n].fed)
  Set.of(fed).keys().filter(n => n != destination).sorted()
}

fn Model.may_use(self, n: Int, way: [Int], source: Int, destination: Int) -> Bool {
  tie = @ties[n]
  is_own = tie.fed == [destination] and not @on_air[destination]
  @shares(n, way, source) or tie.source is none or is_own
}

// An ordinary request's order of ways, lowest first.
fn Model.rank(self, way: [Int], source: Int) -> List<Int> {
  switched = way.count(n => not @shares(n, way, source))
  in_use = way.count(n => @ties[n].source is not none and not @shares(n, way, source))
  [switched, way.size, in_use, way[0], way[way.size - 1]]
}

pub fn Model.ties_for(self, source: Int, destination: Int) -> List<Int> {
  Set.of(@ways_for(source, destination).flat_map(way => way)).keys().sorted()
}

fn Model.connect(edit self, source: Int, destination: Int, way: [Int]) {
  @pictures[destination] = source
  @ways[destination] = copy way
  for n in way {
    @ties[n].source = source
    @ties[n].fed.push(destination)
  }

  if way is [first, second] { @ties[second].feeder = first }
}

fn Model.let_go(edit self, destination: Int) {
  @pictures[destination] = none
  @ways[destination] = []
  for edit tie in @ties {
    tie.fed.retain(fed => fed != destination)
    if tie.fed.is_empty() {
      tie.source = none
      tie.feeder = none
    }
  }
}
