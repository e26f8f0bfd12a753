// README.md's steps, which callers copy.
import random
import system { FakeStdout }
import tielines { DestinationId, Pool, Refusal, Seizure, Tie, TieId }
import ../demo/steps { LiveRoute, move_off, take_up }
import ./helpers/crosspoints { Crosspoints, Input }
import ./helpers/plants { HubPlant, unknown }

with Console = FakeStdout.new()

const readme: Str = embed "../README.md"
const steps_file: Str = embed "../demo/steps.stet"

test "README.md has the very steps that are tested" {
  declarations = steps_file.split_text("\npub ").list()[1..].map(each => each.trim())
  expect not declarations.is_empty()
  for declaration in declarations { expect readme.contains(declaration) }
}

test "after a restart, a live route of three ties keeps them" {
  var HubPlant { pool, control, up_1, up_2, down_1, cam_4, news, rec, .. } = HubPlant.new()
  truck = pool.add_frame("Truck")
  tx = pool.add_destination("TX", truck)
  out = pool.add_tie("OUT", from: control, to: truck)
  pool.set_on_air(tx, true)

  take_up(edit pool, [LiveRoute { source: cam_4, destination: tx, ties: [up_1, down_1, out] }])
  expect pool.record(cam_4, tx, [up_1, down_1, out]) fails :unsuitable_tie
  expect Console.out.utf8_lossy().starts_with("An engineer has to deal with the route to TX: ")
  expect pool.route(news, rec) == [:fresh(up_2)]
  expect pool.ties.ids().filter(tie => not pool.is_in_service(tie)) == [up_1, down_1, out]
}

test "after a restart, an unknown id doesn't keep the steps from the other ties and routes" {
  var HubPlant { pool, up_1, up_2, down_1, cam_4, news, rec, .. } = HubPlant.new()
  take_up(edit pool, [
    LiveRoute { source: cam_4, destination: unknown(), ties: [up_1, unknown<Tie>(), down_1] },
    LiveRoute { source: news, destination: rec, ties: [up_2] },
  ])

  expect pool.ties.ids().filter(tie => not pool.is_in_service(tie)) == [up_1, down_1]
  expect pool.ties_feeding(rec) == [up_2]
}

test "after a restart, a refused record's ties stay out of service when a route on them lets go" {
  var HubPlant {
    pool,
    control,
    up_1,
    up_2,
    down_1,
    down_2,
    cam_4,
    news,
    clock,
    rec,
    mon_1,
    mon_2,
    ..,
  } = HubPlant.new()

  truck = pool.add_frame("Truck")
  tx = pool.add_destination("TX", truck)
  out = pool.add_tie("OUT", from: control, to: truck)
  pool.set_on_air(tx, true)

  refused = LiveRoute { source: cam_4, destination: tx, ties: [up_1, down_1, out] }
  accepted = LiveRoute { source: cam_4, destination: mon_1, ties: [up_1, down_1] }
  take_up(edit pool, each([refused, accepted], [accepted, refused]))
  expect Console.out.utf8_lossy()
    == "An engineer has to deal with the route to TX: {Refusal.unsuitable_tie}\n"
  expect pool.source_at(mon_1) == cam_4

  pool.release(mon_1)
  expect [up_1, down_1].all(tie => pool.is_free(tie) and not pool.is_in_service(tie))
  expect pool.route(news, rec) == [:fresh(up_2)]
  expect pool.seize(clock, mon_2) == Seizure { route: [:fresh(up_2), :fresh(down_2)], lost: [rec] }
}

test "off a bad cable, the air is left dark and reported if it has no spare way" {
  var HubPlant { pool, up_1, up_2, down_1, down_2, program, mon_1, .. } = HubPlant.busy()
  move_off(edit pool, down_1)
  expect Console.out.utf8_lossy()
    == "Switch PROGRAM away\nPROGRAM is left dark: {Refusal.no_free_tie}\n"
  expect pool.source_at(program) is none
  expect pool.ties_feeding(mon_1) == [up_2, down_2] and pool.is_free(up_1)

  pool.set_in_service(down_1, true)
  expect pool.source_at(program) is none
}

test "the steps for a bad cable only mark a free tie, and refuse an unknown one" {
  var HubPlant { pool, up_1, .. } = HubPlant.new()
  expect move_off(edit pool, up_1) succeeds
  expect not pool.is_in_service(up_1)

  expect move_off(edit pool, unknown()) fails :unknown_tie
  expect Console.out.is_empty()
}

test "off a bad cable, the air gets its spare way though another destination has none" {
  var HubPlant { pool, studio, hub, control, up_1, cam_4, news, rec, program, .. } = HubPlant.new()
  for destination in [rec, program] { _ = pool.route(cam_4, destination) }
  direct = pool.add_tie("DIRECT", from: studio, to: control)
  _ = pool.route(news, pool.add_destination("REC 2", hub))

  expect move_off(edit pool, up_1) succeeds
  expect pool.source_at(program) == cam_4 and pool.ties_feeding(program) == [direct]
  expect pool.source_at(rec) is none
  expect left_dark() == ["REC"]
}

// Returns the names of the destinations that the steps have reported as dark.
fn left_dark() -> List<Text> {
  Console.out.utf8_lossy().lines().filter_map(line => {
    (name, reason) = line.cut_text(" is left dark: ")
    reason.map(_ => copy name)
  })
}

test "off a bad second tie, the air gets a whole new way if its first tie is bad too" {
  var HubPlant { pool, up_1, up_2, down_1, down_2, cam_4, rec, program, .. } = HubPlant.new()
  for destination in [rec, program] { _ = pool.route(cam_4, destination) }
  pool.set_in_service(up_1, false)

  move_off(edit pool, down_1)
  expect pool.ties_feeding(program) == [up_2, down_2] and pool.ties_feeding(rec) == [up_1]
  expect Console.out.utf8_lossy().ends_with("""
    In Studio, connect CAM 4 to UP 2
    In Hub, connect UP 2 to DOWN 2
    In Control, connect DOWN 2 to PROGRAM

    """)
}

fn pick<T: Copy>(edit rng: random.Rng, items: [T]) -> T {
  copy rng.choice(items) else panic("there's nothing to pick")
}

// Four frames with a few dozen ties at random, and no routes. Half the destinations are on air.
fn mesh(edit rng: random.Rng) -> Pool {
  var pool = Pool.new()
  frames = List.filled_by(4, _ => pool.add_frame(""))
  for frame in frames {
    for _ in 0..2 { _ = pool.add_source("", frame) }
    for _ in 0..4 {
      destination = pool.add_destination("OUT {pool.destinations.size()}", frame)
      pool.set_on_air(destination, rng.below(2) == 0)
    }

    for _ in 0..2 + rng.below(8) {
      _ = pool.add_tie("", frame, pick(edit rng, frames.filter(other => other != frame)))
    }
  }

  pool
}

// Connects each tie and destination to any input of its frame, so a route may be of any length.
fn patched_at_random(edit rng: random.Rng, pool: Pool) -> Crosspoints {
  var frames = Crosspoints {}
  for frame in pool.frames.ids() {
    sources = pool.sources.ids().filter(source => pool.sources.at(source).frame == frame)
    ties_in = pool.ties.ids().filter(tie => pool.ties.at(tie).to == frame)
    inputs = sources.map(source => Input.source(source)) + ties_in.map(tie => Input.tie(tie))
    for tie in pool.ties.ids().filter(tie => pool.ties.at(tie).from == frame) {
      frames.into_ties[tie] = pick(edit rng, inputs)
    }

    for each in pool.destinations.ids().filter(each => pool.destinations.at(each).frame == frame) {
      frames.into_destinations[each] = pick(edit rng, inputs)
    }
  }

  frames
}

fn live_routes(pool: Pool, frames: Crosspoints) -> List<LiveRoute> {
  pool.destinations.ids().filter_map(destination => {
    (source, ties) = try frames.trace(destination)
    LiveRoute { source, destination, ties }
  })
}

// Runs README.md's steps for a restart, and the one that it leaves to the caller, which is to
// switch away each destination whose tie has no source.
fn restart(edit pool: Pool, edit frames: Crosspoints, found: [LiveRoute]) {
  take_up(edit pool, found)
  for destination in pool.destinations.ids() {
    if frames.trace(destination) is none { frames.switch_away(destination) }
  }
}

// Restarts on these frames, and then makes requests at random.
fn expect_safe_restart(edit rng: random.Rng, edit pool: Pool, edit frames: Crosspoints) {
  var found = live_routes(pool, frames)
  rng.shuffle(edit found)
  restart(edit pool, edit frames, found)

  // Every route that's on a way was accepted.
  for LiveRoute { source, destination, ties } in found {
    is_local = pool.sources.at(source).frame == pool.destinations.at(destination).frame
    is_way = ties.size <= if is_local { 0 } else { 2 }
    expect (pool.source_at(destination) == source and pool.ties_feeding(destination) == ties)
      == is_way
  }

  for _ in 0..40 {
    before = live_routes(pool, frames)
    source = pick(edit rng, pool.sources.ids())
    asking = pick(edit rng, pool.destinations.ids())
    Seizure { route, lost } = (if rng.below(4) == 0 {
      pool.seize(source, asking)
    } else {
      Seizure { route: pool.route(source, asking), lost: [] }
    }) catch _ {
      continue
    }

    for dark in lost { frames.switch_away(dark) }
    frames.switch(source, asking, route)
    expect frames.trace(asking) == (source, pool.ties_feeding(asking))
    for other in before.filter(
      each => each.destination != asking and not lost.has(each.destination)
    ) {
      expect frames.trace(other.destination) == (other.source, other.ties)
    }
  }
}

test "however the frames were patched, no later request changes a picture unasked" (seed: u64) {
  var rng = random.new(seed), pool = mesh(edit rng), frames = patched_at_random(edit rng, pool)
  expect_safe_restart(edit rng, edit pool, edit frames)
}

// UP 1 and a tie back to Studio feed each other, so neither has a source. REC is connected to UP 1,
// and CAM 4 is on PROGRAM by the other ties.
fn patched_in_a_loop() -> (HubPlant, Crosspoints) {
  var plant = HubPlant.new(), frames = Crosspoints {}
  back = plant.pool.add_tie("BACK", from: plant.hub, to: plant.studio)
  frames.into_ties[plant.up_1] = :tie(back)
  frames.into_ties[back] = :tie(plant.up_1)
  frames.into_destinations[plant.rec] = :tie(plant.up_1)
  frames.patch(plant.cam_4, plant.program, [plant.up_2, plant.down_2])
  (plant, frames)
}

test "a destination that was left on a loop of ties shows nothing that they carry later" {
  var (HubPlant { pool, up_1, down_1, news, rec, mon_1, .. }, frames) = patched_in_a_loop()
  var never_switched_away = copy frames
  found = live_routes(pool, frames)
  restart(edit pool, edit frames, found)

  route = pool.route(news, mon_1)
  expect route == [:fresh(up_1), :fresh(down_1)]
  frames.switch(news, mon_1, route)
  expect frames.trace(rec) is none

  never_switched_away.switch(news, mon_1, route)
  expect never_switched_away.trace(rec) == (news, [up_1])
}

test "after a restart on a loop of ties, no later request changes a picture unasked" (seed: u64) {
  var (HubPlant { pool, .. }, frames) = patched_in_a_loop()
  var rng = random.new(seed)
  expect_safe_restart(edit rng, edit pool, edit frames)
}

test "off any bad cable, only those with no spare way are left dark, and each is reported" (
  seed: u64,
) {
  // With few sources, a tie feeds several frames.
  var rng = random.new(seed), pool = mesh(edit rng)
  sources = List.filled_by(3, _ => pick(edit rng, pool.sources.ids()))
  for destination in pool.destinations.ids() {
    _ = pool.route(pick(edit rng, sources), destination) catch _ { continue }
  }

  for tie in pool.ties.ids() { pool.set_in_service(tie, rng.below(4) > 0) }
  bad = pick(edit rng, pool.ties.ids())
  before = copy pool
  expect move_off(edit pool, bad) succeeds
  expect pool.is_free(bad) and not pool.is_in_service(bad)

  var dark = List<Text>()
  for destination in pool.destinations.ids() {
    name = pool.destinations.at(destination).name
    if not before.ties_feeding(destination).has(bad) {
      expect pool.source_at(destination) == before.source_at(destination)
      expect pool.ties_feeding(destination) == before.ties_feeding(destination)
      continue
    }

    // Otherwise it could show whatever its old ties carry next.
    expect Console.out.utf8_lossy().contains("Switch {name} away\n")

    if could_get_source_again(before, bad, destination) {
      expect pool.source_at(destination) == before.source_at(destination)
      expect pool.ties_feeding(destination).all(tie => pool.is_in_service(tie))
    } else {
      expect pool.source_at(destination) is none
      dark.push(name)
    }
  }

  expect left_dark().sorted() == dark.sorted()
}

// True if the destination could get its source again, were it the first to ask.
fn could_get_source_again(before: Pool, bad: TieId, destination: DestinationId) -> Bool {
  source = before.source_at(destination) else return false
  var pool = copy before
  pool.set_in_service(bad, false)
  for fed in before.destinations_fed_by(bad) { pool.release(fed) }
  _ = pool.route(source, destination) catch _ { return false }
  true
}
