// A short shift in a plant whose studio has only two ties to its control room.
import tielines { DestinationId, Pool, Route, SourceId }

fn describe(pool: Pool, route: Route) -> Text {
  if route.is_empty() { return "needs no tie" }

  legs = route.map(leg => match leg {
    :reused(tie) => "shares {pool.ties.at(tie).name}"
    :fresh(tie) => "takes {pool.ties.at(tie).name}"
  })

  legs.join(" and ")
}

fn label(pool: Pool, source: SourceId, destination: DestinationId) -> Text {
  "{pool.sources.at(source).name} to {pool.destinations.at(destination).name}"
}

// An operator's request, which never costs anyone else a picture.
fn request(edit pool: Pool, source: SourceId, destination: DestinationId) {
  route = pool.route(source, destination) catch refusal {
    Console.print("{label(pool, source, destination)} is refused: {refusal}")
    return
  }

  Console.print("{label(pool, source, destination)} {describe(pool, route)}")
}

// An engineer's override, which has to tell whoever it blacks out.
fn override(edit pool: Pool, source: SourceId, destination: DestinationId) {
  seizure = pool.seize(source, destination)
  Console.print("OVERRIDE: {label(pool, source, destination)} {describe(pool, seizure.route)}")
  for id in seizure.lost {
    lost = pool.destinations.at(id)
    Console.print("  {lost.name} lost its picture{if lost.is_on_air { " ON AIR" } else { "" }}")
  }
}

fn main() {
  var pool = Pool.new()
  studio = pool.add_frame("Studio")
  control = pool.add_frame("Control")
  for n in 1..=2 { _ = pool.add_tie("TIE {n}", from: studio, to: control) }

  camera_1 = pool.add_source("CAM 1", studio)
  camera_4 = pool.add_source("CAM 4", studio)
  news = pool.add_source("NEWS", studio)
  program = pool.add_destination("PROGRAM", control)
  stream = pool.add_destination("STREAM", control)
  monitor = pool.add_destination("MON 1", control)
  alert = pool.add_destination("ALERT", control)
  pool.set_on_air(program, true)
  pool.set_on_air(stream, true)

  request(edit pool, camera_1, program)
  request(edit pool, camera_4, stream)
  request(edit pool, camera_1, monitor)
  request(edit pool, news, alert)
  override(edit pool, news, alert)

  pool.release(alert)
  Console.print("ALERT lets go")
  request(edit pool, camera_4, stream)
}
