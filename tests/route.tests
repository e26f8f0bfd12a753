// Ordinary requests, and letting go.
import ./helpers/plants { HubPlant, NumberedPlant }

// With one tie at most

test "a source in the destination's own frame needs no tie" {
  var NumberedPlant { pool, player, monitors, .. } = NumberedPlant.with_ties(0)
  expect pool.route(player, monitors[0]) == []
  expect pool.source_at(monitors[0]) == player and pool.ties_feeding(monitors[0]) == []
}

test "a tie that carries the source is reused, even if an earlier one is free" {
  var NumberedPlant { pool, cameras, monitors, ties, .. } = NumberedPlant.with_ties(2)
  expect pool.route(cameras[0], monitors[0]) == [:fresh(ties[0])]
  expect pool.route(cameras[1], monitors[1]) == [:fresh(ties[1])]
  pool.release(monitors[0])

  expect pool.route(cameras[1], monitors[2]) == [:reused(ties[1])]
  expect pool.destinations_fed_by(ties[1]) == [monitors[1], monitors[2]]
  expect pool.is_free(ties[0])
}

test "a tie is freed when its last destination lets go, however often each one asked" {
  var NumberedPlant { pool, cameras, monitors, ties, .. } = NumberedPlant.with_ties(1)
  for n in [0, 1, 1] { _ = pool.route(cameras[0], monitors[n]) }

  pool.release(monitors[0])
  pool.release(monitors[0])
  expect pool.source_on(ties[0]) == cameras[0] and not pool.is_free(ties[0])

  pool.release(monitors[1])
  expect pool.source_on(ties[0]) is none and pool.is_free(ties[0])
  expect pool.source_at(monitors[1]) is none
}

test "a destination that changes source lets go of its old tie" {
  var NumberedPlant { pool, cameras, player, monitors, ties, .. } = NumberedPlant.with_ties(2)
  _ = pool.route(cameras[0], monitors[0])

  expect pool.route(cameras[1], monitors[0]) == [:fresh(ties[1])]
  expect pool.is_free(ties[0])
  expect pool.route(player, monitors[0]) == []
  expect pool.is_free(ties[1])
}

test "with no free tie a request fails, and the destination keeps its picture" {
  var NumberedPlant { pool, cameras, monitors, ties, .. } = NumberedPlant.with_ties(1)
  for n in [0, 1] { _ = pool.route(cameras[0], monitors[n]) }

  expect pool.route(cameras[1], monitors[0]) fails :no_free_tie
  expect pool.source_at(monitors[0]) == cameras[0] and pool.ties_feeding(monitors[0]) == [ties[0]]
}

test "with no free tie, a destination switches the tie that it has to itself only while off air" {
  var NumberedPlant { pool, cameras, monitors, ties, .. } = NumberedPlant.with_ties(1)
  _ = pool.route(cameras[0], monitors[0])

  pool.set_on_air(monitors[0], true)
  expect pool.route(cameras[1], monitors[0]) fails :no_free_tie
  expect pool.source_on(ties[0]) == cameras[0]

  pool.set_on_air(monitors[0], false)
  expect pool.route(cameras[1], monitors[0]) == [:fresh(ties[0])]
  expect pool.source_on(ties[0]) == cameras[1]
}

test "a destination can't switch its own tie to a source in a third frame" {
  var NumberedPlant { pool, control, cameras, monitors, .. } = NumberedPlant.with_ties(1)
  truck = pool.add_frame("Truck")
  near = pool.add_source("OB 1", truck)
  far = pool.add_source("OB 2", truck)
  _ = pool.add_tie("TIE T", truck, control)
  _ = pool.route(cameras[0], monitors[0])
  _ = pool.route(near, monitors[1])

  expect pool.route(far, monitors[0]) fails :no_free_tie
}

test "an on-air destination may change source by a free tie, or let go, and keeps its mark" {
  var NumberedPlant { pool, cameras, monitors, ties, .. } = NumberedPlant.with_ties(2)
  pool.set_on_air(monitors[0], true)
  _ = pool.route(cameras[0], monitors[0])

  expect pool.route(cameras[1], monitors[0]) == [:fresh(ties[1])]
  pool.release(monitors[0])
  expect pool.is_on_air(monitors[0]) and ties.all(tie => pool.is_free(tie))
}

test "a tie runs one way, and serves only the frame that it reaches" {
  var NumberedPlant { pool, studio, cameras, player, monitors, .. } = NumberedPlant.with_ties(2)
  floor_monitor = pool.add_destination("FLOOR", studio)
  expect pool.route(player, floor_monitor) fails :frames_not_joined

  edit_suite = pool.add_frame("Edit")
  recorder = pool.add_destination("REC", edit_suite)
  _ = pool.route(cameras[0], monitors[0])
  expect pool.route(cameras[0], recorder) fails :frames_not_joined

  tie = pool.add_tie("TIE E", studio, edit_suite)
  expect pool.route(cameras[0], recorder) == [:fresh(tie)]
}

test "two frames may have any number of ties, and one more helps at once when all are busy" {
  var NumberedPlant { pool, studio, control, .. } = NumberedPlant.with_ties(0)
  for n in 0..300 {
    camera = pool.add_source("CAM", studio)
    monitor = pool.add_destination("MON", control)
    if n > 0 { expect pool.route(camera, monitor) fails :no_free_tie }

    tie = pool.add_tie("TIE", studio, control)
    expect pool.route(camera, monitor) == [:fresh(tie)]
  }
}

// Through a third frame

test "both ties are shared, and each is freed when its last destination lets go, near or far" {
  var HubPlant { pool, up_1, down_1, cam_4, rec, program, mon_1, mon_2, .. } = HubPlant.new()
  expect pool.route(cam_4, program) == [:fresh(up_1), :fresh(down_1)]
  expect pool.route(cam_4, mon_1) == [:reused(up_1), :reused(down_1)]
  expect pool.route(cam_4, rec) == [:reused(up_1)]
  expect pool.destinations_fed_by(up_1) == [program, mon_1, rec]
  expect pool.destinations_fed_by(down_1) == [program, mon_1]

  pool.release(program)
  pool.release(mon_1)
  expect pool.is_free(down_1) and pool.source_on(up_1) == cam_4
  expect pool.route(cam_4, mon_2) == [:reused(up_1), :fresh(down_1)]
}

test "a first tie is protected by a far destination, which may switch both of its own off air" {
  var HubPlant { pool, up_2, down_2, cam_4, news, clock, rec, program, mon_1, .. } = HubPlant.new()
  for destination in [rec, program] { _ = pool.route(cam_4, destination) }
  expect pool.route(news, mon_1) == [:fresh(up_2), :fresh(down_2)]
  expect pool.route(clock, rec) fails :no_free_tie
  expect pool.route(clock, mon_1) == [:fresh(up_2), :fresh(down_2)]

  pool.set_on_air(mon_1, true)
  expect pool.route(news, mon_1) fails :no_free_tie
}

test "a request switches the fewest ties, and then takes the shorter way, but moves nobody" {
  var HubPlant {
    pool,
    studio,
    control,
    up_1,
    up_2,
    down_1,
    cam_4,
    news,
    rec,
    program,
    mon_1,
    mon_2,
    ..,
  } = HubPlant.new()

  direct = pool.add_tie("DIRECT", from: studio, to: control)
  expect pool.route(news, rec) == [:fresh(up_1)]
  expect pool.route(news, mon_1) == [:fresh(direct)]
  expect pool.route(cam_4, program) == [:fresh(up_2), :fresh(down_1)]

  pool.release(mon_1)
  expect pool.route(cam_4, mon_2) == [:reused(up_2), :reused(down_1)]
  expect pool.is_free(direct)

  expect pool.record(cam_4, mon_1, [direct]) succeeds
  expect pool.route(cam_4, mon_2) == [:reused(up_2), :reused(down_1)]
  expect pool.ties_feeding(mon_2) == [up_2, down_1]
}

test "off air, a destination switches its own direct tie sooner than two free ones" {
  var HubPlant { pool, studio, control, up_1, down_1, cam_4, news, mon_1, .. } = HubPlant.new()
  direct = pool.add_tie("DIRECT", from: studio, to: control)
  _ = pool.route(cam_4, mon_1)
  expect pool.route(news, mon_1) == [:fresh(direct)]

  pool.set_on_air(mon_1, true)
  expect pool.route(cam_4, mon_1) == [:fresh(up_1), :fresh(down_1)]
}

test "between two hubs, a request spares a tie in use, and then takes the earliest first tie" {
  var HubPlant { pool, studio, hub, control, cam_4, news, clock, rec, program, mon_1, mon_2, .. } =
    HubPlant.new()
  _ = pool.route(cam_4, program)
  _ = pool.route(news, mon_1)

  // The later frame has the earlier first tie, and the later second one.
  annex = pool.add_frame("Annex")
  _ = pool.add_tie("DOWN 3", from: hub, to: control)
  in_annex = pool.add_tie("IN", from: studio, to: annex)
  out_of_annex = pool.add_tie("OUT", from: annex, to: control)
  expect pool.route(clock, mon_1) == [:fresh(in_annex), :fresh(out_of_annex)]

  pool.release(mon_1)
  _ = pool.route(news, rec)
  _ = pool.add_tie("UP 3", from: studio, to: hub)
  expect pool.route(clock, mon_2) == [:fresh(in_annex), :fresh(out_of_annex)]
}

test "a route never takes three ties" {
  var HubPlant { pool, control, up_1, up_2, down_1, down_2, cam_4, bars, program, .. } =
    HubPlant.new()
  truck = pool.add_frame("Truck")
  tx = pool.add_destination("TX", truck)
  out = pool.add_tie("OUT", from: control, to: truck)

  expect pool.route(cam_4, tx) fails :frames_not_joined
  expect pool.seize(cam_4, tx) fails :frames_not_joined
  expect pool.route(bars, tx) == [:fresh(down_1), :fresh(out)]
  expect pool.ties_for(cam_4, program) == [up_1, up_2, down_1, down_2]
}

test "an on-air destination changes source only by spare ties, and frees its old ones" {
  var HubPlant { pool, up_1, up_2, down_1, down_2, cam_4, news, clock, bars, program, mon_1, .. } =
    HubPlant.new()
  _ = pool.route(cam_4, program)
  expect pool.route(news, program) == [:fresh(up_2), :fresh(down_2)]
  expect pool.route(clock, mon_1) == [:fresh(up_1), :fresh(down_1)]

  for source in [cam_4, bars] { expect pool.route(source, program) fails :no_free_tie }
  expect pool.source_at(program) == news
}
