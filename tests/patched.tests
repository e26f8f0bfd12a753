// Frames that were patched by hand, and have one source on two ties, in the hub plant.
import tielines { Seizure }
import ./helpers/plants { HubPlant }

test "a source is recorded on two ways, in either order, and the air's is protected" {
  var HubPlant { pool, up_1, up_2, down_1, down_2, cam_4, news, rec, program, mon_1, .. } =
    HubPlant.new()
  live = [(mon_1, [up_1, down_1]), (program, [up_2, down_2])]
  for n in each([0, 1], [1, 0]) {
    (destination, through) = live[n]
    expect pool.record(cam_4, destination, through) succeeds
  }

  expect pool.route(news, rec) fails :no_free_tie
  expect pool.seize(news, rec) == Seizure { route: [:fresh(up_1)], lost: [mon_1] }
  expect pool.ties_feeding(program) == [up_2, down_2]
}

test "two sources are each recorded on two ties, and asking again switches nothing" {
  var HubPlant {
    pool,
    studio,
    hub,
    up_1,
    up_2,
    down_1,
    down_2,
    cam_4,
    news,
    rec,
    program,
    mon_1,
    ..,
  } = HubPlant.new()

  up_3 = pool.add_tie("UP 3", from: studio, to: hub)
  up_4 = pool.add_tie("UP 4", from: studio, to: hub)
  rec_2 = pool.add_destination("REC 2", hub)
  pool.set_on_air(mon_1, true)

  expect pool.record(cam_4, rec, [up_1]) succeeds
  expect pool.record(news, rec_2, [up_2]) succeeds
  expect pool.record(cam_4, program, [up_3, down_2]) succeeds
  expect pool.record(news, mon_1, [up_4, down_1]) succeeds
  expect pool.route(cam_4, program) == [:reused(up_3), :reused(down_2)]
}

test "a second tie is shared only along with the first tie that feeds it" {
  var HubPlant { pool, up_1, up_2, down_1, down_2, cam_4, program, mon_1, mon_2, .. } =
    HubPlant.new()
  expect pool.record(cam_4, program, [up_2, down_1]) succeeds
  expect pool.record(cam_4, mon_1, [up_1, down_2]) succeeds

  expect pool.record(cam_4, mon_2, [up_1, down_1]) fails :source_has_another_tie
  expect pool.route(cam_4, mon_2) == [:reused(up_1), :reused(down_2)]
}

test "only the override switches a second tie to another first tie, though both have the source" {
  var HubPlant { pool, up_1, up_2, down_1, down_2, cam_4, bars, rec, program, mon_1, mon_2, .. } =
    HubPlant.new()
  pool.record(cam_4, mon_1, [up_1, down_1])
  pool.record(cam_4, rec, [up_2])
  pool.record(bars, program, [down_2])
  pool.set_in_service(up_1, false)

  expect pool.route(cam_4, mon_2) fails :no_free_tie
  expect pool.seize(cam_4, mon_2, each(none, down_1))
    == Seizure { route: [:reused(up_2), :fresh(down_1)], lost: [mon_1] }
}
