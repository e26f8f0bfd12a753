// Makes up days of calls. A day begins with no equipment, so its steps also describe its plant.
import random
import ./model { Model }
import ./step { Step }

// This plant is short of ties, so that requests compete. No tie runs from frame 2 to frame 0.
const source_frames = [0, 0, 0, 0, 1, 2, 2]
const destination_frames = [1, 1, 1, 1, 1, 2, 0]
const tie_ends = [(0, 1), (2, 1), (0, 1), (0, 2), (1, 0)]

// Returns the steps that describe that plant.
pub fn small_plant() -> List<Step> {
  List.filled(3, Step.add_frame)
    + source_frames.map(frame => Step.add_source(frame))
    + destination_frames.map(frame => Step.add_destination(frame))
    + tie_ends.map(((from, to)) => Step.add_tie(from, to))
}

// Brings a generated step's numbers down to the small plant's, or one more, so that steps overlap.
pub fn in_small_plant(step: Step) -> Step {
  match step {
    :add_frame => :add_frame
    :add_source(frame) => :add_source(frame % 4)
    :add_destination(frame) => :add_destination(frame % 4)
    :add_tie(from, to) => :add_tie(from % 4, to % 4)
    :route(source, destination) => :route(source % 8, destination % 8)
    :record(source, destination, named) =>
      :record(source % 8, destination % 8, named.map(n => n % 6))
    :seize(source, destination, a, b) =>
      :seize(source % 8, destination % 8, a.map(n => n % 6), b.map(n => n % 6))
    :release(destination) => :release(destination % 8)
    :set_on_air(destination, is_on_air) => :set_on_air(destination % 8, is_on_air)
    :set_in_service(n, is_in_service) => :set_in_service(n % 6, is_in_service)
  }
}

pub fn day_in_small_plant(seed: u64) -> List<Step> {
  var rng = random.new(seed)
  small_plant() + List.filled_by(25_000, _ => {
    source = rng.below(source_frames.size)
    destination = rng.below(destination_frames.size)
    match rng.below(10) {
      0 => Step.release(destination)
      1 => Step.set_on_air(destination, rng.below(2) == 0)
      2 => Step.seize(
        source,
        destination,
        rng.below(tie_ends.size),
        tie_or_none(edit rng, tie_ends.size),
      )
      3 => Step.seize(source, destination, none, none)
      4..=5 => Step.record(source, destination, some_ties(edit rng, tie_ends.size))
      else => Step.route(source, destination)
    }
  })
}

// Most sources are in frame 0 and most destinations in frame 1, and both come faster than ties. So
// a dozen or so ties compete, each with its own mix of destinations on and off the air.
pub fn day_in_growing_plant(seed: u64) -> List<Step> {
  var rng = random.new(seed), model = Model {}
  List.filled_by(1100, _ => {
    // Each of these is now and then unknown.
    from = if rng.below(8) == 0 { rng.below(model.frame_count + 1) } else { 0 }
    to = if rng.below(8) == 0 { rng.below(model.frame_count + 1) } else { 1 }
    source = rng.below(model.source_frames.size + 1)
    destination = rng.below(model.destination_frames.size + 1)
    step = match rng.below(110) {
      _ if model.frame_count < 2 and rng.below(2) == 0 => Step.add_frame
      0 if model.frame_count < 4 => Step.add_frame
      0..=1 => Step.add_tie(from, to)
      2..=4 => Step.add_source(from)
      5..=12 => Step.add_destination(to)
      13..=15 => Step.release(destination)
      16..=30 => Step.set_on_air(destination, rng.below(3) > 0)
      31..=32 => Step.seize(source, destination, rng.below(model.ties.size + 1), none)
      33..=40 => Step.seize(source, destination, none, none)
      41..=50 => Step.record(source, destination, some_ties(edit rng, model.ties.size + 1))
      else => Step.route(source, destination)
    }

    _ = model.apply(step)
    step
  })
}

// Four or five frames with ties at random, so that most routes have several ways, through more than
// one third frame. Most records and sacrifices name ties that are on one of them.
pub fn day_in_mesh(seed: u64) -> List<Step> {
  var rng = random.new(seed), model = Model {}
  frames = 4 + rng.below(2)

  // Sources crowd into the first frames and destinations into the last, so that they compete.
  plant = List.filled(frames, Step.add_frame)
    + List.filled_by(8, _ => Step.add_source(min(rng.below(frames), rng.below(frames))))
    + List.filled_by(16, _ => Step.add_destination(max(rng.below(frames), rng.below(frames))))
    + List.filled_by(8 + rng.below(16), _ => Step.add_tie(rng.below(frames), rng.below(frames)))
  for step in plant { _ = model.apply(step) }

  plant + List.filled_by(400, _ => {
    source = rng.below(8)
    destination = rng.below(16)
    ways = model.ways_for(source, destination).map(way => way.map(n => Size(n)))
    way = rng.choice(ways) else some_ties(edit rng, model.ties.size + 1)
    ties = ways.flat_map(each => each)
    step = match rng.below(100) {
      0..=1 => Step.add_tie(rng.below(frames), rng.below(frames))
      2..=9 => Step.release(destination)
      10..=19 => Step.set_on_air(destination, rng.below(2) == 0)
      20..=34 => Step.seize(source, destination, none, none)
      35..=39 => Step.seize(source, destination, way.get(1), way.get(0))
      40..=44 => Step.seize(source, destination, rng.choice(ties), rng.choice(ties))
      45..=47 => Step.seize(source, destination, rng.choice(ties), none)
      48..=49 => Step.seize(source, destination, rng.choice(ties), rng.below(model.ties.size + 1))
      50..=64 => Step.record(source, destination, way)
      else => Step.route(source, destination)
    }

    _ = model.apply(step)
    step
  })
}

// Marks a tie now and then among the steps, so that about a quarter come to be out of service.
pub fn with_bad_cables(steps: [Step], seed: u64) -> List<Step> {
  var rng = random.new(~seed), model = Model {}, marked = List<Step>()
  for step in steps {
    _ = model.apply(step)
    marked.push(step)
    if rng.below(6) == 0 {
      marked.push(:set_in_service(rng.below(model.ties.size + 1), rng.below(4) > 0))
    }
  }

  marked
}

fn tie_or_none(edit rng: random.Rng, count: Size) -> Size? {
  if rng.below(2) == 0 { none } else { rng.below(count) }
}

// Returns up to three ties for a record, and most often one or two.
fn some_ties(edit rng: random.Rng, count: Size) -> List<Size> {
  List.filled_by([0, 0, 1, 1, 1, 1, 1, 2, 2, 2, 2, 3][rng.below(12)], _ => rng.below(count))
}
