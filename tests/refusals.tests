// Unknown ids, which of several reasons is given, and the words for each.
import tielines { Refusal, Tie }
import ./helpers/plants { HubPlant, NumberedPlant, unknown }

test "an unknown id is refused, and is linked to nothing" {
  var NumberedPlant { pool, cameras, monitors, .. } = NumberedPlant.with_ties(1)
  expect pool.route(unknown(), monitors[0]) fails :unknown_source
  expect pool.route(cameras[0], unknown()) fails :unknown_destination
  expect pool.seize(unknown(), monitors[0]) fails :unknown_source
  expect pool.seize(cameras[0], unknown()) fails :unknown_destination
  expect pool.release(unknown()) fails :unknown_destination
  expect pool.set_on_air(unknown(), true) fails :unknown_destination

  expect pool.source_at(unknown()) is none and pool.ties_feeding(unknown()) == []
  expect pool.source_on(unknown()) is none and pool.destinations_fed_by(unknown()).is_empty()
  expect not pool.is_free(unknown()) and not pool.is_on_air(unknown())
}

test "the override reports an unknown source, then destination, then an unsuitable tie" {
  var HubPlant { pool, up_1, cam_4, bars, rec, .. } = HubPlant.new()
  expect pool.seize(unknown(), unknown(), unknown<Tie>()) fails :unknown_source
  expect pool.seize(cam_4, unknown(), unknown<Tie>()) fails :unknown_destination
  expect pool.seize(bars, rec, up_1) fails :unsuitable_tie

  tx = pool.add_destination("TX", pool.add_frame("Truck"))
  pool.set_on_air(tx, true)
  expect pool.seize(cam_4, tx, up_1) fails :unsuitable_tie
  expect pool.seize(cam_4, tx) fails :frames_not_joined
}

// The claims are about which refusal is given, and not the words that an operator reads.
test "each refusal is put in its own words" {
  expect Refusal.all.map(refusal => "{refusal.name}: {refusal}") == [
    "no_free_tie: every way between the two frames needs a tie that's in use or out of service",
    "frames_not_joined: no way of one or two ties runs from the source's frame to the destination's",
    "unsuitable_tie: the ties named don't fit a way between the two frames, or one to sacrifice is out of service",
    "tie_within_one_frame: a tie has to join two different frames",
    "unknown_frame: the pool has no such frame",
    "unknown_source: the pool has no such source",
    "unknown_destination: the pool has no such destination",
    "destination_has_another_route: the destination already has another route",
    "tie_has_another_source: a tie that was named carries another source",
    "source_has_another_tie: another first tie already brings the source to the second tie that was named",
    "unknown_tie: the pool has no such tie",
  ]
}
