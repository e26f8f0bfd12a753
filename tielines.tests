// Returns an id that no pool in these tests gives out.
fn unknown<T>() -> Id<T> { Id.from_number<T>(999) }

test "equipment is found by the id that it was given" {
  var pool = Pool.new()
  studio = pool.add_frame("Studio")
  control = pool.add_frame("Control")
  camera = pool.add_source("CAM 1", studio)
  monitor = pool.add_destination("MON 1", control)
  tie = pool.add_tie("TIE 1", studio, control)

  expect pool.frames.at(control).name == "Control"
  expect pool.sources.at(camera) == Source { name: "CAM 1", frame: studio }
  expect pool.destinations.at(monitor) == Destination { name: "MON 1", frame: control }
  expect pool.ties.at(tie) == Tie { name: "TIE 1", from: studio, to: control }
}

test "equipment has to be in a known frame, and a tie has to join two" {
  var pool = Pool.new()
  studio = pool.add_frame("Studio")

  expect pool.add_source("CAM 1", unknown()) fails :unknown_frame
  expect pool.add_destination("MON 1", unknown()) fails :unknown_frame
  expect pool.add_tie("TIE 1", studio, unknown()) fails :unknown_frame
  expect pool.add_tie("TIE 1", unknown(), studio) fails :unknown_frame
  expect pool.add_tie("TIE 1", studio, studio) fails :tie_within_one_frame
  expect pool.sources.size() == 0 and pool.destinations.size() == 0 and pool.ties.size() == 0
}
