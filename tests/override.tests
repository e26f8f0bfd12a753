// The override, `seize`. What it does about a tie that's out of service is in service.tests.
import tielines { DestinationId, Seizure, Tie, TieId }
import ./helpers/plants { HubPlant, NumberedPlant, unknown }

// Which way it takes, and who loses a picture

test "the override takes an on-air tie, and returns everyone who lost a picture" {
  var NumberedPlant { pool, cameras, monitors, ties, .. } = NumberedPlant.with_ties(1)
  for n in [0, 1, 2] { _ = pool.route(cameras[0], monitors[n]) }
  pool.set_on_air(monitors[0], true)

  // The destination that asked was on that tie too, but it has a picture.
  seizure = pool.seize(cameras[1], monitors[1])
  expect seizure == Seizure { route: [:fresh(ties[0])], lost: [monitors[0], monitors[2]] }
  expect pool.source_on(ties[0]) == cameras[1]
    and pool.destinations_fed_by(ties[0]) == [monitors[1]]
  expect seizure.lost.all(lost => pool.source_at(lost) is none and pool.ties_feeding(lost) == [])
  expect pool.is_on_air(monitors[0])
}

test "the override blacks nobody out if an ordinary request would do, even when it names a tie" {
  var NumberedPlant { pool, cameras, player, monitors, ties, .. } = NumberedPlant.with_ties(2)
  _ = pool.route(cameras[0], monitors[0])

  expect pool.seize(cameras[1], monitors[1], ties[0])
    == Seizure { route: [:fresh(ties[1])], lost: [] }
  expect pool.seize(cameras[1], monitors[2], ties[0])
    == Seizure { route: [:reused(ties[1])], lost: [] }
  expect pool.seize(player, monitors[3]) == Seizure { route: [], lost: [] }
}

test "the override spares the air first, and then the most destinations, unless it names a tie" {
  var NumberedPlant { pool, cameras, monitors, ties, .. } = NumberedPlant.with_ties(2)
  for n in [0, 1] { _ = pool.route(cameras[0], monitors[n]) }
  _ = pool.route(cameras[1], monitors[2])

  (on_air, sacrifice, lost): (List<Int>, TieId?, List<Int>) =
    each(([], none, [2]), ([2], none, [0, 1]), ([0, 2], none, [2]), ([2], ties[1], [2]))
  for n in on_air { pool.set_on_air(monitors[n], true) }
  expect pool.seize(cameras[2], monitors[3], sacrifice).lost == lost.map(n => monitors[n])
}

test "the override blacks out one on-air destination and two others, sooner than two on air" {
  var NumberedPlant { pool, control, cameras, monitors, ties, .. } = NumberedPlant.with_ties(2)
  pair = [monitors[0], monitors[1]]
  trio = [monitors[2], monitors[3], pool.add_destination("MON 4", control)]
  for on_air in [pair[0], pair[1], trio[0]] { pool.set_on_air(on_air, true) }

  // Either group may be on the earlier tie.
  trio_at = each(0, 1)
  for n in 0..2 {
    for fed in if n == trio_at { trio[..] } else { pair[..] } { _ = pool.route(cameras[n], fed) }
  }

  seizure = pool.seize(cameras[2], pool.add_destination("ALERT", control))
  expect seizure.route == [:fresh(ties[trio_at])] and seizure.lost == trio
}

test "the override switches an on-air destination's own tie, at nobody else's cost" {
  var NumberedPlant { pool, cameras, monitors, ties, .. } = NumberedPlant.with_ties(2)
  for n in [0, 1] { _ = pool.route(cameras[n], monitors[n]) }
  pool.set_on_air(monitors[1], true)

  expect pool.seize(cameras[2], monitors[1]) == Seizure { route: [:fresh(ties[1])], lost: [] }
}

test "a request gets its whole way or nothing, and the override takes just the tie that it lacks" {
  var HubPlant { pool, up_2, down_2, cam_4, news, bars, program, mon_1, mon_2, .. } = HubPlant.new()
  _ = pool.route(cam_4, program)
  expect pool.route(bars, mon_1) == [:fresh(down_2)]
  expect pool.route(news, mon_2) fails :no_free_tie
  expect pool.is_free(up_2)
  expect pool.seize(news, mon_2) == Seizure { route: [:fresh(up_2), :fresh(down_2)], lost: [mon_1] }
}

test "seizing a first tie blacks out its far destinations, and frees their second tie" {
  var HubPlant { pool, up_1, up_2, down_1, down_2, clock, rec, program, mon_1, .. } =
    HubPlant.busy()
  expect pool.seize(clock, rec, down_1) fails :unsuitable_tie
  expect pool.seize(clock, rec, up_1, down_1) fails :unsuitable_tie

  (sacrifice, taken, lost, freed): (TieId?, TieId, DestinationId, TieId) =
    each((none, up_2, mon_1, down_2), (up_1, up_1, program, down_1))
  expect pool.seize(clock, rec, sacrifice) == Seizure { route: [:fresh(taken)], lost: [lost] }
  expect pool.is_free(freed) and pool.ties_feeding(lost) == []
}

test "a destination on both seized ties is returned once" {
  var HubPlant { pool, up_2, down_2, clock, mon_1, mon_2, .. } = HubPlant.busy()
  expect pool.seize(clock, mon_2)
    == Seizure { route: [:fresh(up_2), :fresh(down_2)], lost: [mon_1] }
}

test "the override counts a destination on both ties once, and so spares a direct tie with two" {
  var HubPlant {
    pool,
    studio,
    control,
    up_2,
    down_2,
    cam_4,
    news,
    clock,
    program,
    mon_1,
    mon_2,
    ..,
  } = HubPlant.new()

  _ = pool.add_tie("DIRECT", from: studio, to: control)
  vtr = pool.add_source("VTR", studio)
  mon_3 = pool.add_destination("MON 3", control)
  mon_4 = pool.add_destination("MON 4", control)
  for destination in [mon_2, mon_3] { _ = pool.route(news, destination) }
  _ = pool.route(cam_4, program)
  _ = pool.route(clock, mon_1)

  expect pool.seize(vtr, mon_4) == Seizure { route: [:fresh(up_2), :fresh(down_2)], lost: [mon_1] }
}

test "the override takes an earlier tie that it blacks out anyway, sooner than its own" {
  var HubPlant { pool, up_1, down_1, down_2, cam_4, news, clock, bars, rec, mon_1, mon_2, .. } =
    HubPlant.new()
  pool.set_on_air(rec, true)
  _ = pool.route(cam_4, mon_1)
  _ = pool.route(news, rec)
  expect pool.route(bars, mon_2) == [:fresh(down_2)]
  expect pool.seize(clock, mon_2)
    == Seizure { route: [:fresh(up_1), :fresh(down_1)], lost: [mon_1] }
}

test "a lost destination stays dark and keeps its mark, until it's routed again" {
  var HubPlant { pool, up_1, up_2, down_1, down_2, cam_4, news, clock, rec, program, mon_1, .. } =
    HubPlant.busy()
  expect pool.seize(clock, rec, up_1).lost == [program]
  pool.release(rec)
  expect pool.is_free(up_1) and pool.is_free(down_1)
  expect pool.source_at(program) is none and pool.is_on_air(program)

  expect pool.release(program) succeeds
  expect pool.source_at(program) is none and pool.is_on_air(program)
  expect pool.source_at(mon_1) == news and pool.ties_feeding(mon_1) == [up_2, down_2]
  expect pool.route(cam_4, program) == [:fresh(up_1), :fresh(down_1)]
}

// Which ties may be named to sacrifice

test "the override can't use a tie that doesn't join the two frames" {
  var NumberedPlant { pool, studio, control, cameras, monitors, .. } = NumberedPlant.with_ties(0)
  return_tie = pool.add_tie("RETURN", control, studio)
  expect pool.seize(cameras[0], monitors[0]) fails :frames_not_joined

  _ = pool.add_tie("TIE 0", studio, control)
  expect pool.seize(cameras[0], monitors[0], each(return_tie, unknown<Tie>())) fails :unsuitable_tie
  expect pool.source_at(monitors[0]) is none
}

test "the ties that are named have to be enough, and may be named in either order" {
  var HubPlant { pool, up_1, up_2, down_1, clock, program, mon_2, .. } = HubPlant.busy()
  expect pool.seize(clock, mon_2, up_1) fails :no_free_tie
  expect pool.seize(clock, mon_2, up_1, each(up_1, up_2)) fails :no_free_tie

  (a, b) = each((up_1, down_1), (down_1, up_1))
  expect pool.seize(clock, mon_2, a, b)
    == Seizure { route: [:fresh(up_1), :fresh(down_1)], lost: [program] }
}

test "of two named ties, the override takes only the less harmful if one is enough" {
  var HubPlant { pool, up_1, up_2, clock, rec, mon_1, .. } = HubPlant.busy()
  expect pool.seize(clock, rec, up_1, up_2) == Seizure { route: [:fresh(up_2)], lost: [mon_1] }
}
