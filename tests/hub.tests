// Routes that pass through a third frame.
import tielines { Tie }
import ./helpers/plants { HubPlant, unknown }

test "both ties are shared, and each is freed when its last destination lets go, near or far" {
  var HubPlant { pool, up_1, down_1, cam_4, rec, program, mon_1, mon_2, .. } = HubPlant.new()
  expect pool.route(cam_4, program) == [:fresh(up_1), :fresh(down_1)]
  expect pool.route(cam_4, mon_1) == [:reused(up_1), :reused(down_1)]
  expect pool.route(cam_4, rec) == [:reused(up_1)]
  expect pool.destinations_fed_by(up_1) == [program, mon_1, rec]
  expect pool.destinations_fed_by(down_1) == [program, mon_1]

  pool.release(program)
  pool.release(mon_1)
  expect pool.is_free(down_1) and pool.source_on(up_1) == cam_4
  expect pool.route(cam_4, mon_2) == [:reused(up_1), :fresh(down_1)]
}

test "a first tie is protected by a far destination, which may switch both of its own off air" {
  var HubPlant { pool, up_2, down_2, cam_4, news, clock, rec, program, mon_1, .. } = HubPlant.new()
  for destination in [rec, program] { _ = pool.route(cam_4, destination) }
  expect pool.route(news, mon_1) == [:fresh(up_2), :fresh(down_2)]
  expect pool.route(clock, rec) fails :no_free_tie
  expect pool.route(clock, mon_1) == [:fresh(up_2), :fresh(down_2)]

  pool.set_on_air(mon_1, true)
  expect pool.route(news, mon_1) fails :no_free_tie
}

test "a request switches the fewest ties, and then takes the shorter way, but moves nobody" {
  var HubPlant {
    pool,
    studio,
    control,
    up_1,
    up_2,
    down_1,
    cam_4,
    news,
    rec,
    program,
    mon_1,
    mon_2,
    ..,
  } = HubPlant.new()

  direct = pool.add_tie("DIRECT", from: studio, to: control)
  expect pool.route(news, rec) == [:fresh(up_1)]
  expect pool.route(news, mon_1) == [:fresh(direct)]
  expect pool.route(cam_4, program) == [:fresh(up_2), :fresh(down_1)]

  pool.release(mon_1)
  expect pool.route(cam_4, mon_2) == [:reused(up_2), :reused(down_1)]
  expect pool.is_free(direct)

  expect pool.record(cam_4, mon_1, [direct]) succeeds
  expect pool.route(cam_4, mon_2) == [:reused(up_2), :reused(down_1)]
  expect pool.ties_feeding(mon_2) == [up_2, down_1]
}

test "off air, a destination switches its own direct tie sooner than two free ones" {
  var HubPlant { pool, studio, control, up_1, down_1, cam_4, news, mon_1, .. } = HubPlant.new()
  direct = pool.add_tie("DIRECT", from: studio, to: control)
  _ = pool.route(cam_4, mon_1)
  expect pool.route(news, mon_1) == [:fresh(direct)]

  pool.set_on_air(mon_1, true)
  expect pool.route(cam_4, mon_1) == [:fresh(up_1), :fresh(down_1)]
}

test "between two hubs, a request spares a tie in use, and then takes the earliest first tie" {
  var HubPlant { pool, studio, hub, control, cam_4, news, clock, rec, program, mon_1, mon_2, .. } =
    HubPlant.new()
  _ = pool.route(cam_4, program)
  _ = pool.route(news, mon_1)

  // The later frame has the earlier first tie, and the later second one.
  annex = pool.add_frame("Annex")
  _ = pool.add_tie("DOWN 3", from: hub, to: control)
  in_annex = pool.add_tie("IN", from: studio, to: annex)
  out_of_annex = pool.add_tie("OUT", from: annex, to: control)
  expect pool.route(clock, mon_1) == [:fresh(in_annex), :fresh(out_of_annex)]

  pool.release(mon_1)
  _ = pool.route(news, rec)
  _ = pool.add_tie("UP 3", from: studio, to: hub)
  expect pool.route(clock, mon_2) == [:fresh(in_annex), :fresh(out_of_annex)]
}

test "a route never takes three ties" {
  var HubPlant { pool, control, up_1, up_2, down_1, down_2, cam_4, bars, program, .. } =
    HubPlant.new()
  truck = pool.add_frame("Truck")
  tx = pool.add_destination("TX", truck)
  out = pool.add_tie("OUT", from: control, to: truck)

  expect pool.route(cam_4, tx) fails :frames_not_joined
  expect pool.seize(cam_4, tx) fails :frames_not_joined
  expect pool.route(bars, tx) == [:fresh(down_1), :fresh(out)]
  expect pool.ties_for(cam_4, program) == [up_1, up_2, down_1, down_2]
}

test "an on-air destination changes source only by spare ties, and frees its old ones" {
  var HubPlant { pool, up_1, up_2, down_1, down_2, cam_4, news, clock, bars, program, mon_1, .. } =
    HubPlant.new()
  _ = pool.route(cam_4, program)
  expect pool.route(news, program) == [:fresh(up_2), :fresh(down_2)]
  expect pool.route(clock, mon_1) == [:fresh(up_1), :fresh(down_1)]

  for source in [cam_4, bars] { expect pool.route(source, program) fails :no_free_tie }
  expect pool.source_at(program) == news
}

test "the override reports an unknown source, then destination, then an unsuitable tie" {
  var HubPlant { pool, up_1, cam_4, bars, rec, .. } = HubPlant.new()
  expect pool.seize(unknown(), unknown(), unknown<Tie>()) fails :unknown_source
  expect pool.seize(cam_4, unknown(), unknown<Tie>()) fails :unknown_destination
  expect pool.seize(bars, rec, up_1) fails :unsuitable_tie

  tx = pool.add_destination("TX", pool.add_frame("Truck"))
  pool.set_on_air(tx, true)
  expect pool.seize(cam_4, tx, up_1) fails :unsuitable_tie
  expect pool.seize(cam_4, tx) fails :frames_not_joined
}

test "the ties for a route are those on a whole way, in the order they were added" {
  var HubPlant {
    pool,
    studio,
    control,
    up_1,
    up_2,
    down_1,
    down_2,
    cam_4,
    bars,
    rec,
    program,
    ..,
  } = HubPlant.new()

  expect pool.ties_for(bars, rec) == []

  truck = pool.add_frame("Truck")
  tx = pool.add_destination("TX", truck)
  pool.set_on_air(tx, true)
  expect pool.ties_for(cam_4, tx) == []

  into_truck = pool.add_tie("IN", from: studio, to: truck)
  expect pool.ties_for(cam_4, program) == [up_1, up_2, down_1, down_2]

  back = pool.add_tie("BACK", from: truck, to: control)
  expect pool.ties_for(cam_4, program) == [up_1, up_2, down_1, down_2, into_truck, back]
}
