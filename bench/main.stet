// Times each kind of request with 16 frames, and 32 ties from each to each. It exits with 1 if an
// ordinary one takes a millisecond or more, on average. test/speed.sh builds and runs it.
import tielines { Pool, TieId }

const frame_count = 16
const ties_each_way = 32
const destinations_per_tie = 4
const rounds = 300

// Prints and returns how long each of the rounds took, on average.
fn timed(label: Str, round: fn(Int)) -> Duration {
  start = Clock.monotonic()
  for n in 0..rounds { round(n) }
  each = (Clock.monotonic() - start) / rounds
  Console.print("{label}: {each}")
  each
}

fn main() -> u8 {
  var pool = Pool.new()
  frames = List.filled_by(frame_count, _ => pool.add_frame("Frame"))
  for from in frames {
    for to in frames.filter(to => to != from) {
      for _ in 0..ties_each_way { _ = pool.add_tie("TIE", from, to) }
    }
  }

  (studio, control) = (frames[0], frames[frame_count - 1])
  cameras = List.filled_by(rounds, _ => pool.add_source("CAM", studio))
  monitor = pool.add_destination("MON", control)
  direct = timed("direct", n => {
    _ = pool.route(cameras[n], monitor) catch _ { panic("refused") }
  })

  pool.release(monitor)

  fill(edit pool, pool.ties.ids().filter(tie => {
    pool.ties.at(tie).from == studio and pool.ties.at(tie).to == control
  }))

  round_about = timed("through a third frame", n => {
    route = pool.route(cameras[n], monitor) catch _ { panic("refused") }
    if route.size != 2 { panic("it didn't go round") }
  })

  pool.release(monitor)
  fill(edit pool, pool.ties.ids().filter(tie => pool.is_free(tie)))
  refused = timed("refused", n => {
    _ = pool.route(cameras[n], monitor) catch _ { return }
    panic("a busy tie was taken")
  })

  // On air, it can't just switch the tie that it seized the round before.
  pool.set_on_air(monitor, true)
  _ = timed("override", n => {
    _ = pool.seize(cameras[n], monitor) catch _ { panic("refused") }
  })

  for tie in pool.ties.ids() { pool.set_in_service(tie, false) }
  latecomer = pool.add_source("CAM", studio)
  out_of_service = timed("refused, all out of service", _ => {
    _ = pool.route(latecomer, monitor) catch _ { return }
    panic("a tie that's out of service was taken")
  })

  ordinary = [direct, round_about, refused, out_of_service, time_sharing()]
  if ordinary.all(each => each < 1ms) { 0 } else { 1 }
}

// Sharing a way blacks nobody out, so it mustn't go through the destinations that are on it.
fn time_sharing() -> Duration {
  var pool = Pool.new()
  (studio, hub, control) =
    (pool.add_frame("Studio"), pool.add_frame("Hub"), pool.add_frame("Control"))
  camera = pool.add_source("CAM", studio)
  ways = List.filled_by(ties_each_way, _ => {
    [pool.add_tie("UP", studio, hub), pool.add_tie("DOWN", hub, control)]
  })

  for way in ways {
    for _ in 0..30_000 {
      pool.record(camera, pool.add_destination("MON", control), way)
    }
  }

  monitors = List.filled_by(rounds, _ => pool.add_destination("MON", control))
  timed("shared, on every tie of a hub", n => {
    _ = pool.route(camera, monitors[n]) catch _ { panic("refused") }
  })
}

// Gives each of the ties a source and destinations of its own.
fn fill(edit pool: Pool, ties: [TieId]) {
  for tie in ties {
    source = pool.add_source("CAM", pool.ties.at(tie).from)
    for _ in 0..destinations_per_tie {
      pool.record(source, pool.add_destination("MON", pool.ties.at(tie).to), [tie])
    }
  }
}
