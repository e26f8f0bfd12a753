// Recording the routes that were live before a restart.
import tielines { Seizure, Tie }
import ./helpers/plants { TwoFramePlant, unknown }

test "routes are recorded on the ties that they name, in either order, and marks stay" {
  var TwoFramePlant { pool, tie_1, tie_2, back, cam_4, news, program, mon_1, .. } =
    TwoFramePlant.new()
  live = [(news, mon_1, tie_2), (cam_4, program, tie_1)]
  for n in each([0, 1], [1, 0]) {
    (source, destination, tie) = live[n]
    pool.record(source, destination, [tie])
  }

  expect pool.source_on(tie_1) == cam_4 and pool.destinations_fed_by(tie_1) == [program]
  expect pool.source_on(tie_2) == news and pool.destinations_fed_by(tie_2) == [mon_1]
  expect pool.is_free(back)
  expect pool.is_on_air(program) and not pool.is_on_air(mon_1)
}

test "a recorded tie isn't free, and the override spares the one that feeds the air" {
  var TwoFramePlant { pool, tie_1, tie_2, cam_4, news, clock, program, mon_1, mon_2, .. } =
    TwoFramePlant.new()
  pool.record(news, mon_1, [tie_2])
  pool.record(cam_4, program, [tie_1])

  expect pool.route(clock, mon_2) fails :no_free_tie
  expect pool.seize(clock, mon_2) == Seizure { route: [:fresh(tie_2)], lost: [mon_1] }
}

test "a recorded tie is reused, and is freed when its last destination lets go" {
  var TwoFramePlant { pool, tie_1, tie_2, cam_4, news, program, mon_1, mon_2, .. } =
    TwoFramePlant.new()
  pool.record(cam_4, program, [tie_2])
  expect pool.route(cam_4, mon_1) == [:reused(tie_2)]
  expect pool.route(news, mon_2) == [:fresh(tie_1)]

  pool.release(program)
  expect pool.source_on(tie_2) == cam_4
  pool.release(mon_1)
  expect pool.is_free(tie_2)
}

test "a record has to agree with what the ties carry, and may be repeated" {
  var TwoFramePlant { pool, tie_1, tie_2, cam_4, news, program, mon_1, .. } = TwoFramePlant.new()
  pool.record(cam_4, program, [tie_2])

  expect pool.record(news, mon_1, [tie_2]) fails :tie_has_another_source
  expect pool.source_at(mon_1) is none and pool.is_free(tie_1)

  for _ in 0..2 { expect pool.record(cam_4, mon_1, [tie_2]) succeeds }
  expect pool.destinations_fed_by(tie_2) == [program, mon_1]
  pool.release(mon_1)
  expect pool.source_at(mon_1) is none and pool.ties_feeding(mon_1) == []
}

test "a source is recorded on a second tie once that's free, and a request reuses the earlier" {
  var TwoFramePlant { pool, tie_1, tie_2, cam_4, news, program, mon_1, mon_2, .. } =
    TwoFramePlant.new()
  pool.record(cam_4, program, [tie_2])
  pool.record(news, mon_1, [tie_1])
  expect pool.record(cam_4, mon_2, [tie_1]) fails :tie_has_another_source

  pool.release(mon_1)
  expect pool.record(cam_4, mon_2, [tie_1]) succeeds
  expect pool.route(cam_4, mon_1) == [:reused(tie_1)]
}

test "a record never replaces a destination's route" {
  var TwoFramePlant { pool, tie_1, tie_2, back, cam_4, news, bars, program, .. } =
    TwoFramePlant.new()
  pool.record(cam_4, program, [tie_2])

  expect pool.record(news, program, [tie_2]) fails :destination_has_another_route
  expect pool.record(cam_4, program, [tie_1]) fails :destination_has_another_route
  expect pool.record(bars, program, []) fails :destination_has_another_route
  expect pool.record(news, program, [back]) fails :unsuitable_tie
  expect pool.source_at(program) == cam_4 and pool.ties_feeding(program) == [tie_2]
}

test "a record names no tie within a frame, and a suitable one between two" {
  var TwoFramePlant { pool, tie_1, tie_2, back, cam_4, bars, mon_1, mon_2, .. } =
    TwoFramePlant.new()
  pool.record(bars, mon_1, [])
  expect pool.source_at(mon_1) == bars and [tie_1, tie_2, back].all(tie => pool.is_free(tie))

  expect pool.record(bars, mon_2, [tie_1]) fails :unsuitable_tie
  expect pool.record(cam_4, mon_2, []) fails :unsuitable_tie
  expect pool.record(cam_4, mon_2, [unknown<Tie>()]) fails :unsuitable_tie
  expect pool.record(unknown(), unknown(), []) fails :unknown_source
  expect pool.record(cam_4, unknown(), [unknown<Tie>()]) fails :unknown_destination
}

// test/only_methods.sh shows that a plain function which cleared this tie would be caught.
test "an on-air destination's tie outlasts every ordinary call that doesn't name it" {
  var TwoFramePlant { pool, tie_1, tie_2, cam_4, news, clock, program, mon_1, mon_2, .. } =
    TwoFramePlant.new()
  expect pool.route(cam_4, program) == [:fresh(tie_1)]

  expect pool.record(news, mon_1, [tie_1]) fails :tie_has_another_source
  pool.record(news, mon_1, [tie_2])
  expect pool.route(clock, mon_2) fails :no_free_tie
  expect pool.route(cam_4, mon_2) == [:reused(tie_1)]
  pool.release(mon_2)
  expect pool.source_at(program) == cam_4 and pool.ties_feeding(program) == [tie_1]
}
