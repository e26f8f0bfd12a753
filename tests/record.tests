// Recording the routes that were live before a restart.
import tielines { Seizure, Tie }
import ./helpers/plants { HubPlant, TwoFramePlant, unknown }

// Which records are accepted

test "routes are recorded on the ties that they name, in either order, and marks stay" {
  var TwoFramePlant { pool, tie_1, tie_2, back, cam_4, news, program, mon_1, .. } =
    TwoFramePlant.new()
  live = [(news, mon_1, tie_2), (cam_4, program, tie_1)]
  for n in each([0, 1], [1, 0]) {
    (source, destination, tie) = live[n]
    pool.record(source, destination, [tie])
  }

  expect pool.source_on(tie_1) == cam_4 and pool.destinations_fed_by(tie_1) == [program]
  expect pool.source_on(tie_2) == news and pool.destinations_fed_by(tie_2) == [mon_1]
  expect pool.is_free(back)
  expect pool.is_on_air(program) and not pool.is_on_air(mon_1)
}

test "a record takes no notice of the mark, and leaves it alone" {
  var HubPlant { pool, up_1, down_1, cam_4, program, .. } = HubPlant.new()
  pool.set_in_service(up_1, false)
  expect pool.record(cam_4, program, [up_1, down_1]) succeeds
  expect pool.ties_feeding(program) == [up_1, down_1] and not pool.is_in_service(up_1)

  pool.set_in_service(up_1, false)
  pool.set_in_service(up_1, true)
  expect pool.is_in_service(up_1)
}

test "a source is recorded on a second tie once that's free, and a request reuses the earlier" {
  var TwoFramePlant { pool, tie_1, tie_2, cam_4, news, program, mon_1, mon_2, .. } =
    TwoFramePlant.new()
  pool.record(cam_4, program, [tie_2])
  pool.record(news, mon_1, [tie_1])
  expect pool.record(cam_4, mon_2, [tie_1]) fails :tie_has_another_source

  pool.release(mon_1)
  expect pool.record(cam_4, mon_2, [tie_1]) succeeds
  expect pool.route(cam_4, mon_1) == [:reused(tie_1)]
}

test "a source is recorded on two ways, in either order, and the air's is protected" {
  var HubPlant { pool, up_1, up_2, down_1, down_2, cam_4, news, rec, program, mon_1, .. } =
    HubPlant.new()
  live = [(mon_1, [up_1, down_1]), (program, [up_2, down_2])]
  for n in each([0, 1], [1, 0]) {
    (destination, through) = live[n]
    expect pool.record(cam_4, destination, through) succeeds
  }

  expect pool.route(news, rec) fails :no_free_tie
  expect pool.seize(news, rec) == Seizure { route: [:fresh(up_1)], lost: [mon_1] }
  expect pool.ties_feeding(program) == [up_2, down_2]
}

test "two sources are each recorded on two ties, and asking again switches nothing" {
  var HubPlant {
    pool,
    studio,
    hub,
    up_1,
    up_2,
    down_1,
    down_2,
    cam_4,
    news,
    rec,
    program,
    mon_1,
    ..,
  } = HubPlant.new()

  up_3 = pool.add_tie("UP 3", from: studio, to: hub)
  up_4 = pool.add_tie("UP 4", from: studio, to: hub)
  rec_2 = pool.add_destination("REC 2", hub)
  pool.set_on_air(mon_1, true)

  expect pool.record(cam_4, rec, [up_1]) succeeds
  expect pool.record(news, rec_2, [up_2]) succeeds
  expect pool.record(cam_4, program, [up_3, down_2]) succeeds
  expect pool.record(news, mon_1, [up_4, down_1]) succeeds
  expect pool.route(cam_4, program) == [:reused(up_3), :reused(down_2)]
}

// Which are refused, and why

test "a record names no tie within a frame, and a suitable one between two" {
  var TwoFramePlant { pool, tie_1, tie_2, back, cam_4, bars, mon_1, mon_2, .. } =
    TwoFramePlant.new()
  pool.record(bars, mon_1, [])
  expect pool.source_at(mon_1) == bars and [tie_1, tie_2, back].all(tie => pool.is_free(tie))

  expect pool.record(bars, mon_2, [tie_1]) fails :unsuitable_tie
  expect pool.record(cam_4, mon_2, []) fails :unsuitable_tie
  expect pool.record(cam_4, mon_2, [unknown<Tie>()]) fails :unsuitable_tie
  expect pool.record(unknown(), unknown(), []) fails :unknown_source
  expect pool.record(cam_4, unknown(), [unknown<Tie>()]) fails :unknown_destination
}

test "a record can't name three ties, an unknown one, or two that come back to its frame" {
  var HubPlant { pool, hub, control, up_1, down_1, cam_4, bars, rec, mon_1, .. } = HubPlant.new()
  back = pool.add_tie("BACK", from: control, to: hub)
  expect pool.record(cam_4, rec, [up_1, down_1, back]) fails :unsuitable_tie
  expect pool.record(bars, rec, [down_1, back]) fails :unsuitable_tie

  expect pool.record(cam_4, mon_1, [unknown<Tie>(), down_1]) fails :unsuitable_tie
  expect pool.record(cam_4, mon_1, [up_1, unknown<Tie>()]) fails :unsuitable_tie
}

test "a record's ties have to form a way, and agree with what the ties carry" {
  var HubPlant { pool, up_1, up_2, down_1, down_2, cam_4, news, rec, program, mon_1, .. } =
    HubPlant.new()
  pool.record(cam_4, program, [up_2, down_1])
  expect pool.ties_feeding(program) == [up_2, down_1]

  expect pool.record(news, mon_1, [down_2, up_1]) fails :unsuitable_tie
  expect pool.record(news, mon_1, [up_1]) fails :unsuitable_tie
  expect pool.record(news, mon_1, [up_1, down_1]) fails :tie_has_another_source
  expect pool.record(news, mon_1, [up_2, down_2]) fails :tie_has_another_source
  expect pool.record(cam_4, mon_1, [up_1, down_1]) fails :source_has_another_tie
  expect pool.is_free(up_1) and pool.is_free(down_2) and pool.source_at(mon_1) is none

  expect pool.record(cam_4, program, [up_2, down_1]) succeeds
  expect pool.record(cam_4, program, [up_2, down_2]) fails :destination_has_another_route
  expect pool.route(cam_4, rec) == [:reused(up_2)]
  expect pool.record(cam_4, mon_1, [each(up_1, up_2), down_2]) succeeds
}

test "a record never replaces a destination's route" {
  var TwoFramePlant { pool, tie_1, tie_2, back, cam_4, news, bars, program, .. } =
    TwoFramePlant.new()
  pool.record(cam_4, program, [tie_2])

  expect pool.record(news, program, [tie_2]) fails :destination_has_another_route
  expect pool.record(cam_4, program, [tie_1]) fails :destination_has_another_route
  expect pool.record(bars, program, []) fails :destination_has_another_route
  expect pool.record(news, program, [back]) fails :unsuitable_tie
  expect pool.source_at(program) == cam_4 and pool.ties_feeding(program) == [tie_2]
}

test "a record has to agree with what the ties carry, and may be repeated" {
  var TwoFramePlant { pool, tie_1, tie_2, cam_4, news, program, mon_1, .. } = TwoFramePlant.new()
  pool.record(cam_4, program, [tie_2])

  expect pool.record(news, mon_1, [tie_2]) fails :tie_has_another_source
  expect pool.source_at(mon_1) is none and pool.is_free(tie_1)

  for _ in 0..2 { expect pool.record(cam_4, mon_1, [tie_2]) succeeds }
  expect pool.destinations_fed_by(tie_2) == [program, mon_1]
  pool.release(mon_1)
  expect pool.source_at(mon_1) is none and pool.ties_feeding(mon_1) == []
}

test "a first tie's other source is reported before a second tie's other feeder" {
  var HubPlant { pool, up_1, up_2, down_1, cam_4, news, rec, program, mon_1, .. } = HubPlant.new()
  pool.record(cam_4, program, [up_1, down_1])
  pool.record(news, rec, [up_2])
  expect pool.record(cam_4, mon_1, [up_2, down_1]) fails :tie_has_another_source
}

test "a second tie's other source is reported, whichever first tie is named" {
  var HubPlant { pool, up_1, up_2, down_1, cam_4, bars, rec, program, mon_1, .. } = HubPlant.new()
  pool.record(cam_4, rec, [up_1])
  pool.record(bars, program, [down_1])
  expect pool.record(cam_4, mon_1, [up_2, down_1]) fails :tie_has_another_source
}

test "a second tie is shared only along with the first tie that feeds it" {
  var HubPlant { pool, up_1, up_2, down_1, down_2, cam_4, program, mon_1, mon_2, .. } =
    HubPlant.new()
  expect pool.record(cam_4, program, [up_2, down_1]) succeeds
  expect pool.record(cam_4, mon_1, [up_1, down_2]) succeeds

  expect pool.record(cam_4, mon_2, [up_1, down_1]) fails :source_has_another_tie
  expect pool.route(cam_4, mon_2) == [:reused(up_1), :reused(down_2)]
}

// A recorded route is like any other

test "a recorded tie is reused, and is freed when its last destination lets go" {
  var TwoFramePlant { pool, tie_1, tie_2, cam_4, news, program, mon_1, mon_2, .. } =
    TwoFramePlant.new()
  pool.record(cam_4, program, [tie_2])
  expect pool.route(cam_4, mon_1) == [:reused(tie_2)]
  expect pool.route(news, mon_2) == [:fresh(tie_1)]

  pool.release(program)
  expect pool.source_on(tie_2) == cam_4
  pool.release(mon_1)
  expect pool.is_free(tie_2)
}

test "a recorded tie isn't free, and the override spares the one that feeds the air" {
  var TwoFramePlant { pool, tie_1, tie_2, cam_4, news, clock, program, mon_1, mon_2, .. } =
    TwoFramePlant.new()
  pool.record(news, mon_1, [tie_2])
  pool.record(cam_4, program, [tie_1])

  expect pool.route(clock, mon_2) fails :no_free_tie
  expect pool.seize(clock, mon_2) == Seizure { route: [:fresh(tie_2)], lost: [mon_1] }
}

// test/only_methods.sh shows that a plain function which cleared this tie would be caught.
test "an on-air destination's tie outlasts every ordinary call that doesn't name it" {
  var TwoFramePlant { pool, tie_1, tie_2, cam_4, news, clock, program, mon_1, mon_2, .. } =
    TwoFramePlant.new()
  expect pool.route(cam_4, program) == [:fresh(tie_1)]

  expect pool.record(news, mon_1, [tie_1]) fails :tie_has_another_source
  pool.record(news, mon_1, [tie_2])
  expect pool.route(clock, mon_2) fails :no_free_tie
  expect pool.route(cam_4, mon_2) == [:reused(tie_1)]
  pool.release(mon_2)
  expect pool.source_at(program) == cam_4 and pool.ties_feeding(program) == [tie_1]
}
