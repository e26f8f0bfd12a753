import ./tests/helpers/plants { NumberedPlant, unknown }

test "equipment is found by the id that it was given" {
  var pool = Pool.new()
  studio = pool.add_frame("Studio")
  control = pool.add_frame("Control")
  camera = pool.add_source("CAM 1", studio)
  monitor = pool.add_destination("MON 1", control)
  tie = pool.add_tie("TIE 1", studio, control)

  expect pool.frames.at(control).name == "Control"
  expect pool.sources.at(camera) == Source { name: "CAM 1", frame: studio }
  expect pool.destinations.at(monitor) == Destination { name: "MON 1", frame: control }
  expect pool.ties.at(tie) == Tie { name: "TIE 1", from: studio, to: control }
}

test "equipment has to be in a known frame, and a tie has to join two" {
  var pool = Pool.new()
  studio = pool.add_frame("Studio")

  expect pool.add_source("CAM 1", unknown()) fails :unknown_frame
  expect pool.add_destination("MON 1", unknown()) fails :unknown_frame
  expect pool.add_tie("TIE 1", studio, unknown()) fails :unknown_frame
  expect pool.add_tie("TIE 1", unknown(), studio) fails :unknown_frame
  expect pool.add_tie("TIE 1", studio, studio) fails :tie_within_one_frame
  expect pool.sources.size() == 0 and pool.destinations.size() == 0 and pool.ties.size() == 0
}

test "a source in the destination's own frame needs no tie" {
  var NumberedPlant { pool, player, monitors, .. } = NumberedPlant.with_ties(0)
  expect pool.route(player, monitors[0]) == []
  expect pool.source_at(monitors[0]) == player and pool.ties_feeding(monitors[0]) == []
}

test "a tie that carries the source is reused, even if an earlier one is free" {
  var NumberedPlant { pool, cameras, monitors, ties, .. } = NumberedPlant.with_ties(2)
  expect pool.route(cameras[0], monitors[0]) == [:fresh(ties[0])]
  expect pool.route(cameras[1], monitors[1]) == [:fresh(ties[1])]
  pool.release(monitors[0])

  expect pool.route(cameras[1], monitors[2]) == [:reused(ties[1])]
  expect pool.destinations_fed_by(ties[1]) == [monitors[1], monitors[2]]
  expect pool.is_free(ties[0])
}

test "a tie is freed when its last destination lets go, however often each one asked" {
  var NumberedPlant { pool, cameras, monitors, ties, .. } = NumberedPlant.with_ties(1)
  for n in [0, 1, 1] { _ = pool.route(cameras[0], monitors[n]) }

  pool.release(monitors[0])
  pool.release(monitors[0])
  expect pool.source_on(ties[0]) == cameras[0] and not pool.is_free(ties[0])

  pool.release(monitors[1])
  expect pool.source_on(ties[0]) is none and pool.is_free(ties[0])
  expect pool.source_at(monitors[1]) is none
}

test "a destination that changes source lets go of its old tie" {
  var NumberedPlant { pool, cameras, player, monitors, ties, .. } = NumberedPlant.with_ties(2)
  _ = pool.route(cameras[0], monitors[0])

  expect pool.route(cameras[1], monitors[0]) == [:fresh(ties[1])]
  expect pool.is_free(ties[0])
  expect pool.route(player, monitors[0]) == []
  expect pool.is_free(ties[1])
}

test "with no free tie a request fails, and the destination keeps its picture" {
  var NumberedPlant { pool, cameras, monitors, ties, .. } = NumberedPlant.with_ties(1)
  for n in [0, 1] { _ = pool.route(cameras[0], monitors[n]) }

  expect pool.route(cameras[1], monitors[0]) fails :no_free_tie
  expect pool.source_at(monitors[0]) == cameras[0] and pool.ties_feeding(monitors[0]) == [ties[0]]
}

test "with no free tie, a destination switches the tie that it has to itself only while off air" {
  var NumberedPlant { pool, cameras, monitors, ties, .. } = NumberedPlant.with_ties(1)
  _ = pool.route(cameras[0], monitors[0])

  pool.set_on_air(monitors[0], true)
  expect pool.route(cameras[1], monitors[0]) fails :no_free_tie
  expect pool.source_on(ties[0]) == cameras[0]

  pool.set_on_air(monitors[0], false)
  expect pool.route(cameras[1], monitors[0]) == [:fresh(ties[0])]
  expect pool.source_on(ties[0]) == cameras[1]
}

test "a destination can't switch its own tie to a source in a third frame" {
  var NumberedPlant { pool, control, cameras, monitors, .. } = NumberedPlant.with_ties(1)
  truck = pool.add_frame("Truck")
  near = pool.add_source("OB 1", truck)
  far = pool.add_source("OB 2", truck)
  _ = pool.add_tie("TIE T", truck, control)
  _ = pool.route(cameras[0], monitors[0])
  _ = pool.route(near, monitors[1])

  expect pool.route(far, monitors[0]) fails :no_free_tie
}

test "an on-air destination may change source by a free tie, or let go, and keeps its mark" {
  var NumberedPlant { pool, cameras, monitors, ties, .. } = NumberedPlant.with_ties(2)
  pool.set_on_air(monitors[0], true)
  _ = pool.route(cameras[0], monitors[0])

  expect pool.route(cameras[1], monitors[0]) == [:fresh(ties[1])]
  pool.release(monitors[0])
  expect pool.is_on_air(monitors[0]) and ties.all(tie => pool.is_free(tie))
}

test "a tie runs one way, and serves only the frame that it reaches" {
  var NumberedPlant { pool, studio, cameras, player, monitors, .. } = NumberedPlant.with_ties(2)
  floor_monitor = pool.add_destination("FLOOR", studio)
  expect pool.route(player, floor_monitor) fails :frames_not_joined

  edit_suite = pool.add_frame("Edit")
  recorder = pool.add_destination("REC", edit_suite)
  _ = pool.route(cameras[0], monitors[0])
  expect pool.route(cameras[0], recorder) fails :frames_not_joined

  tie = pool.add_tie("TIE E", studio, edit_suite)
  expect pool.route(cameras[0], recorder) == [:fresh(tie)]
}

test "two frames may have any number of ties, and one more helps at once when all are busy" {
  var NumberedPlant { pool, studio, control, .. } = NumberedPlant.with_ties(0)
  for n in 0..300 {
    camera = pool.add_source("CAM", studio)
    monitor = pool.add_destination("MON", control)
    if n > 0 { expect pool.route(camera, monitor) fails :no_free_tie }

    tie = pool.add_tie("TIE", studio, control)
    expect pool.route(camera, monitor) == [:fresh(tie)]
  }
}

test "an unknown id is refused, and is linked to nothing" {
  var NumberedPlant { pool, cameras, monitors, .. } = NumberedPlant.with_ties(1)
  expect pool.route(unknown(), monitors[0]) fails :unknown_source
  expect pool.route(cameras[0], unknown()) fails :unknown_destination
  expect pool.seize(unknown(), monitors[0]) fails :unknown_source
  expect pool.seize(cameras[0], unknown()) fails :unknown_destination
  expect pool.release(unknown()) fails :unknown_destination
  expect pool.set_on_air(unknown(), true) fails :unknown_destination

  expect pool.source_at(unknown()) is none and pool.ties_feeding(unknown()) == []
  expect pool.source_on(unknown()) is none and pool.destinations_fed_by(unknown()).is_empty()
  expect not pool.is_free(unknown()) and not pool.is_on_air(unknown())
}

// The claims are about which refusal is given, and not the words that an operator reads.
test "each refusal is put in its own words" {
  expect Refusal.all.map(refusal => "{refusal.name}: {refusal}") == [
    "no_free_tie: every way between the two frames needs a tie that's in use or out of service",
    "frames_not_joined: no way of one or two ties runs from the source's frame to the destination's",
    "unsuitable_tie: the ties named don't fit a way between the two frames, or one to sacrifice is out of service",
    "tie_within_one_frame: a tie has to join two different frames",
    "unknown_frame: the pool has no such frame",
    "unknown_source: the pool has no such source",
    "unknown_destination: the pool has no such destination",
    "destination_has_another_route: the destination already has another route",
    "tie_has_another_source: a tie that was named carries another source",
    "source_has_another_tie: another first tie already brings the source to the second tie that was named",
    "unknown_tie: the pool has no such tie",
  ]
}
