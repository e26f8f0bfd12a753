// Ties that are taken out of service, in the hub plant.
import tielines { Seizure, Tie }
import ./helpers/plants { HubPlant, unknown }

test "a new tie is in service, and repeating a mark changes nothing" {
  var HubPlant { pool, up_1, up_2, .. } = HubPlant.new()
  expect pool.is_in_service(up_1)

  for is_in_service in [true, false, false, true] {
    pool.set_in_service(up_1, is_in_service)
    expect pool.is_in_service(up_1) == is_in_service and pool.is_in_service(up_2)
  }
}

test "an unknown tie can't be marked, and isn't in service" {
  var HubPlant { pool, .. } = HubPlant.new()
  expect pool.set_in_service(unknown<Tie>(), each(false, true)) fails :unknown_tie
  expect not pool.is_in_service(unknown<Tie>())
}

test "a request passes over a tie that's out of service, until it's put back" {
  var HubPlant { pool, up_1, up_2, down_1, cam_4, news, rec, program, .. } = HubPlant.new()
  pool.set_in_service(up_1, false)
  expect pool.route(cam_4, program) == [:fresh(up_2), :fresh(down_1)]
  expect pool.route(news, rec) fails :no_free_tie

  pool.set_in_service(up_1, true)
  expect pool.route(news, rec) == [:fresh(up_1)]
}

test "a tie keeps its routes when it's taken out, and is then free and still out of service" {
  var HubPlant { pool, up_1, down_1, down_2, cam_4, bars, program, mon_1, .. } = HubPlant.new()
  _ = pool.route(cam_4, program)
  pool.set_in_service(down_1, false)
  expect pool.source_at(program) == cam_4 and pool.ties_feeding(program) == [up_1, down_1]
  expect pool.route(cam_4, program) == [:reused(up_1), :reused(down_1)]
  expect pool.seize(cam_4, program) == Seizure { route: [:reused(up_1), :reused(down_1)], lost: [] }

  pool.release(program)
  expect pool.is_free(down_1) and not pool.is_in_service(down_1)
  expect pool.route(bars, mon_1) == [:fresh(down_2)]
}

test "a destination can't switch its own tie while that's out of service" {
  var HubPlant { pool, up_2, down_2, news, clock, mon_1, .. } = HubPlant.busy()
  pool.set_in_service(down_2, false)
  expect pool.route(clock, mon_1) fails :no_free_tie
  expect pool.source_at(mon_1) == news

  pool.set_in_service(down_2, true)
  expect pool.route(clock, mon_1) == [:fresh(up_2), :fresh(down_2)]
}

test "the override passes over a tie that's out of service, even if that blacks out the air" {
  var HubPlant { pool, up_1, up_2, news, clock, rec, program, mon_1, .. } = HubPlant.busy()
  pool.set_in_service(up_2, false)
  expect pool.seize(clock, rec) == Seizure { route: [:fresh(up_1)], lost: [program] }
  expect pool.source_at(mon_1) == news
}

test "a tie that's out of service can't be named to sacrifice, even if none is needed" {
  var HubPlant { pool, up_1, up_2, cam_4, clock, rec, .. } = HubPlant.busy()
  pool.set_in_service(up_2, false)
  source = each(clock, cam_4)
  expect pool.seize(source, rec, up_2) fails :unsuitable_tie
  expect pool.seize(source, rec, up_1, up_2) fails :unsuitable_tie
}

test "a named tie isn't enough if the rest of its way is out of service" {
  var HubPlant { pool, up_1, down_1, down_2, clock, mon_2, .. } = HubPlant.busy()
  for tie in [down_1, down_2] { pool.set_in_service(tie, false) }
  expect pool.seize(clock, mon_2, up_1) fails :no_free_tie
}

test "frames are still joined by ties that are out of service" {
  var HubPlant { pool, up_1, up_2, down_1, cam_4, bars, rec, program, .. } = HubPlant.new()
  for tie in [up_1, up_2] { pool.set_in_service(tie, false) }
  expect pool.route(cam_4, rec) fails :no_free_tie
  expect pool.seize(cam_4, rec) fails :no_free_tie
  expect pool.ties_for(cam_4, rec) == [up_1, up_2]
  expect pool.route(bars, program) == [:fresh(down_1)]
}

test "a request goes round a direct tie that's out of service, and stays when it's put back" {
  var HubPlant { pool, studio, control, up_1, down_1, cam_4, news, program, mon_1, .. } =
    HubPlant.new()
  direct = pool.add_tie("DIRECT", from: studio, to: control)
  pool.set_in_service(direct, false)
  expect pool.route(cam_4, program) == [:fresh(up_1), :fresh(down_1)]

  pool.set_in_service(direct, true)
  expect pool.ties_feeding(program) == [up_1, down_1]
  expect pool.route(news, mon_1) == [:fresh(direct)]
}

// A source that's still on a tie that's out of service.

test "the override for a source on a bad tie takes the spare ones, and spares the air" {
  var HubPlant { pool, studio, control, up_2, up_1, down_1, cam_4, news, rec, program, mon_1, .. } =
    HubPlant.new()
  _ = pool.route(cam_4, rec)
  _ = pool.add_tie("DIRECT", from: studio, to: control)
  _ = pool.route(news, program)
  pool.set_in_service(up_1, false)
  expect pool.seize(cam_4, mon_1) == Seizure { route: [:fresh(up_2), :fresh(down_1)], lost: [] }
}

test "a source on a bad direct tie goes round by a hub" {
  var HubPlant { pool, studio, control, up_1, down_1, cam_4, program, mon_1, .. } = HubPlant.new()
  direct = pool.add_tie("DIRECT", from: studio, to: control)
  _ = pool.route(cam_4, mon_1)
  pool.set_in_service(direct, false)

  route = if each(false, true) {
    pool.seize(cam_4, program).route
  } else {
    pool.route(cam_4, program)
  }

  expect route == [:fresh(up_1), :fresh(down_1)]
}

test "a source on a bad way through a hub takes a direct tie" {
  var HubPlant { pool, studio, control, up_1, down_1, cam_4, program, mon_1, .. } = HubPlant.new()
  _ = pool.route(cam_4, program)
  direct = pool.add_tie("DIRECT", from: studio, to: control)
  pool.set_in_service(each(up_1, down_1), false)
  expect pool.route(cam_4, mon_1) == [:fresh(direct)]

  pool.release(program)
  expect pool.route(cam_4, program) == [:reused(direct)]
}

test "a source on a bad second tie gets the one beside it, and stays when that's put back" {
  var HubPlant { pool, up_1, down_1, down_2, cam_4, program, mon_1, mon_2, .. } = HubPlant.new()
  _ = pool.route(cam_4, mon_1)
  pool.set_in_service(down_1, false)
  expect pool.route(cam_4, program) == [:reused(up_1), :fresh(down_2)]

  pool.set_in_service(down_1, true)
  expect pool.ties_feeding(program) == [up_1, down_2]
  expect pool.route(cam_4, mon_2) == [:reused(up_1), :reused(down_1)]
}

test "a source on a bad first tie gets a whole new way, since its second tie can't be shared" {
  var HubPlant { pool, up_1, up_2, down_1, down_2, cam_4, rec, program, mon_1, .. } = HubPlant.new()
  _ = pool.route(cam_4, mon_1)
  pool.set_in_service(up_1, false)
  expect pool.route(cam_4, program) == [:fresh(up_2), :fresh(down_2)]
  expect pool.ties_feeding(mon_1) == [up_1, down_1]

  pool.set_in_service(up_1, true)
  pool.release(mon_1)
  expect pool.route(cam_4, rec) == [:reused(up_2)]
  expect pool.is_free(up_1)
}

test "only the override takes a second tie from the same source's bad first tie" {
  var HubPlant { pool, up_1, up_2, down_1, cam_4, bars, program, mon_1, mon_2, .. } = HubPlant.new()
  _ = pool.route(cam_4, mon_1)
  _ = pool.route(bars, program)
  pool.set_in_service(up_1, false)

  expect pool.route(cam_4, mon_2) fails :no_free_tie
  expect pool.seize(cam_4, mon_2)
    == Seizure { route: [:fresh(up_2), :fresh(down_1)], lost: [mon_1] }
  expect pool.is_free(up_1) and pool.source_at(program) == bars
}

test "only the override switches a second tie to another first tie, though both have the source" {
  var HubPlant { pool, up_1, up_2, down_1, down_2, cam_4, bars, rec, program, mon_1, mon_2, .. } =
    HubPlant.new()
  pool.record(cam_4, mon_1, [up_1, down_1])
  pool.record(cam_4, rec, [up_2])
  pool.record(bars, program, [down_2])
  pool.set_in_service(up_1, false)

  expect pool.route(cam_4, mon_2) fails :no_free_tie
  expect pool.seize(cam_4, mon_2, each(none, down_1))
    == Seizure { route: [:reused(up_2), :fresh(down_1)], lost: [mon_1] }
}

test "a source on a bad tie still takes the shorter way, where there's a choice" {
  var HubPlant { pool, studio, control, up_1, cam_4, rec, program, .. } = HubPlant.new()
  _ = pool.route(cam_4, rec)
  pool.set_in_service(up_1, false)
  direct = pool.add_tie("DIRECT", from: studio, to: control)
  expect pool.route(cam_4, program) == [:fresh(direct)]
}

test "of a source's two ways into a frame, a request shares the one that's in service" {
  var HubPlant { pool, studio, control, up_1, down_1, cam_4, program, mon_1, mon_2, .. } =
    HubPlant.new()
  direct = pool.add_tie("DIRECT", from: studio, to: control)
  pool.record(cam_4, program, [direct])
  pool.record(cam_4, mon_1, [up_1, down_1])
  pool.set_in_service(direct, false)
  expect pool.route(cam_4, mon_2) == [:reused(up_1), :reused(down_1)]
}
