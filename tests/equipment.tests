// Describing the plant, and asking which ties could carry a route.
import tielines { Destination, Pool, Source, Tie }
import ./helpers/plants { HubPlant, unknown }

test "equipment is found by the id that it was given" {
  var pool = Pool.new()
  studio = pool.add_frame("Studio")
  control = pool.add_frame("Control")
  camera = pool.add_source("CAM 1", studio)
  monitor = pool.add_destination("MON 1", control)
  tie = pool.add_tie("TIE 1", studio, control)

  expect pool.frames.at(control).name == "Control"
  expect pool.sources.at(camera) == Source { name: "CAM 1", frame: studio }
  expect pool.destinations.at(monitor) == Destination { name: "MON 1", frame: control }
  expect pool.ties.at(tie) == Tie { name: "TIE 1", from: studio, to: control }
}

test "equipment has to be in a known frame, and a tie has to join two" {
  var pool = Pool.new()
  studio = pool.add_frame("Studio")

  expect pool.add_source("CAM 1", unknown()) fails :unknown_frame
  expect pool.add_destination("MON 1", unknown()) fails :unknown_frame
  expect pool.add_tie("TIE 1", studio, unknown()) fails :unknown_frame
  expect pool.add_tie("TIE 1", unknown(), studio) fails :unknown_frame
  expect pool.add_tie("TIE 1", studio, studio) fails :tie_within_one_frame
  expect pool.sources.size() == 0 and pool.destinations.size() == 0 and pool.ties.size() == 0
}

test "the ties for a route are those on a whole way, in the order they were added" {
  var HubPlant {
    pool,
    studio,
    control,
    up_1,
    up_2,
    down_1,
    down_2,
    cam_4,
    bars,
    rec,
    program,
    ..,
  } = HubPlant.new()

  expect pool.ties_for(bars, rec) == []

  truck = pool.add_frame("Truck")
  tx = pool.add_destination("TX", truck)
  pool.set_on_air(tx, true)
  expect pool.ties_for(cam_4, tx) == []

  into_truck = pool.add_tie("IN", from: studio, to: truck)
  expect pool.ties_for(cam_4, program) == [up_1, up_2, down_1, down_2]

  back = pool.add_tie("BACK", from: truck, to: control)
  expect pool.ties_for(cam_4, program) == [up_1, up_2, down_1, down_2, into_truck, back]
}
