// Compares the pool with a plain model, in which each tie stores its source and its destinations,
// and everything is a number. The model is written from SPEC.md and NOTES.md, and calls nothing of
// the pool's.
import random
import tielines { DestinationId, Pool, Refusal, Route, SourceId, TieId }

// The plant is short of ties, so that requests compete. Nothing runs from frame 2 to frame 0.
const source_frames = [0, 0, 0, 0, 1, 2, 2]
const destination_frames = [1, 1, 1, 1, 1, 2, 0]
const tie_ends = [(0, 1), (2, 1), (0, 1), (0, 2), (1, 0)]

type SourceNumber = Int where 0 <= it < 7
type DestinationNumber = Int where 0 <= it < 7
type TieNumber = Int where 0 <= it < 5

type Step =
  | route(SourceNumber, DestinationNumber)
  | seize(SourceNumber, DestinationNumber, TieNumber?)
  | release(DestinationNumber)
  | set_on_air(DestinationNumber, Bool)

type Answer = done | local | reused(Int) | fresh(Int, List<Int>) | refused(Refusal)

data ModelTie { from: Int, to: Int, source: Int? = none, fed: List<Int> = [] }
data Model { ties: List<ModelTie>, pictures: List<Int?>, on_air: List<Bool> }

fn Model.new() -> Model {
  Model {
    ties: tie_ends.map(((from, to)) => ModelTie { from, to }),
    pictures: List<Int?>.filled(destination_frames.size, none),
    on_air: List.filled(destination_frames.size, false),
  }
}

fn Model.apply(edit self, step: Step) -> Answer {
  match step {
    :route(source, destination) => return @request(source, destination, false, none)
    :seize(source, destination, named) => return @request(source, destination, true, named)
    :release(destination) => @let_go(destination)
    :set_on_air(destination, is_on_air) => @on_air[destination] = is_on_air
  }

  :done
}

fn Model.request(
  edit self,
  source: Int,
  destination: Int,
  is_override: Bool,
  named: Int?,
) -> Answer {
  answer = @decide(source, destination, is_override, named)
  if answer is :refused(_) { return answer }

  if answer is :fresh(_, lost) {
    for other in lost { @let_go(other) }
  }

  @let_go(destination)
  @pictures[destination] = source
  if answer is :reused(tie) | :fresh(tie, _) {
    @ties[tie].source = source
    @ties[tie].fed.push(destination)
  }

  answer
}

fn Model.decide(self, source: Int, destination: Int, is_override: Bool, named: Int?) -> Answer {
  from = source_frames[source]
  to = destination_frames[destination]
  var joining = List<Int>()
  for n, tie in @ties {
    if tie.from == from and tie.to == to { joining.push(n) }
  }

  if named is some(n) and not joining.has(n) { return :refused(:unsuitable_tie) }
  if from == to { return :local }
  if joining.is_empty() { return :refused(:frames_not_joined) }
  for n in joining {
    if @ties[n].source == source { return :reused(n) }
  }

  for n in joining {
    if @ties[n].source is none { return :fresh(n, []) }
  }

  for n in joining {
    if @ties[n].fed == [destination] and not @on_air[destination] { return :fresh(n, []) }
  }

  if not is_override { return :refused(:no_free_tie) }

  // One on-air destination outweighs all of this plant's others.
  var best = joining[0], best_cost = Int.max_value()
  for n in joining {
    cost =
      @ties[n].fed.sum(fed => if fed == destination { 0 } else if @on_air[fed] { 101 } else { 1 })
    if cost < best_cost { (best, best_cost) = (n, cost) }
  }

  taken = named else best
  :fresh(taken, @ties[taken].fed.filter(fed => fed != destination).sorted())
}

fn Model.let_go(edit self, destination: Int) {
  @pictures[destination] = none
  for edit tie in @ties {
    tie.fed.retain(fed => fed != destination)
    if tie.fed.is_empty() { tie.source = none }
  }
}

// The real pool, with the id that each of the model's numbers stands for.
data Real {
  pool: Pool,
  sources: List<SourceId>,
  destinations: List<DestinationId>,
  ties: List<TieId>,
}

fn Real.new() -> Real {
  var pool = Pool.new()
  frames = List.filled_by(3, _ => pool.add_frame(""))
  sources = source_frames.map(frame => pool.add_source("", frames[frame]))
  destinations = destination_frames.map(frame => pool.add_destination("", frames[frame]))
  ties = tie_ends.map(((from, to)) => pool.add_tie("", frames[from], frames[to]))
  Real { pool, sources, destinations, ties }
}

fn Real.apply(edit self, step: Step) -> Answer {
  match step {
    :route(source, destination) => {
      route = @pool.route(@sources[source], @destinations[destination])
      return @answer(route, [])
    }
    :seize(source, destination, named) => {
      seizure = @pool.seize(@sources[source], @destinations[destination], named.map(n => @ties[n]))
      return @answer(seizure.route, seizure.lost)
    }
    :release(destination) => @pool.release(@destinations[destination])
    :set_on_air(destination, is_on_air) => @pool.set_on_air(@destinations[destination], is_on_air)
  }

  :done
}

fn Real.answer(self, route: Route, lost: [DestinationId]) -> Answer {
  expect route is :fresh(_) or lost.is_empty()
  match route {
    :local => :local
    :reused(tie) => :reused(number_of(@ties, tie))
    :fresh(tie) =>
      :fresh(number_of(@ties, tie), lost.map(id => number_of(@destinations, id)).sorted())
  }
}

fn number_of<T: Equal>(ids: [T], id: T) -> Int { ids.find(id) else panic("the pool made up an id") }

fn expect_agreement(steps: [Step]) {
  var real = Real.new(), model = Model.new()
  for step in steps {
    answer = real.apply(step) catch refusal { Answer.refused(refusal) }
    expect answer == model.apply(step)

    for n, tie in real.ties {
      expect real.pool.source_on(tie) == model.ties[n].source.map(source => real.sources[source])
      expect real.pool.is_free(tie) == model.ties[n].fed.is_empty()
      fed = real.pool.destinations_fed_by(tie).map(id => number_of(real.destinations, id))
      expect fed.sorted() == model.ties[n].fed.sorted()
    }

    for n, destination in real.destinations {
      tie = model.ties.find_where(each => each.fed.has(n))
      expect real.pool.tie_feeding(destination) == tie.map(at => real.ties[at])
      expect real.pool.source_at(destination) == model.pictures[n].map(at => real.sources[at])
      expect real.pool.is_on_air(destination) == model.on_air[n]
    }
  }
}

test "the pool agrees with the model" (steps: List<Step>) { expect_agreement(steps) }

// Generated runs are short, and seldom fill the ties.
test "the pool agrees with the model through a long, busy day" {
  var rng = random.new(1)
  steps = List.filled_by(20_000, _ => {
    source = rng.below(source_frames.size)
    destination = rng.below(destination_frames.size)
    match rng.below(8) {
      0 => Step.release(destination)
      1 => Step.set_on_air(destination, rng.below(2) == 0)
      2 => Step.seize(source, destination, rng.below(tie_ends.size))
      3 => Step.seize(source, destination, none)
      else => Step.route(source, destination)
    }
  })

  expect_agreement(steps)
}
