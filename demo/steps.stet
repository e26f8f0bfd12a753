// README.md's steps for control software. tests/readme.tests runs them, and checks that README.md
// has each of them word for word.
import tielines { DestinationId, Pool, SourceId, TieId }

pub fn request(edit pool: Pool, source: SourceId, destination: DestinationId) {
  var input = pool.sources.at(source).name
  for leg in pool.route(source, destination) {
    tie = pool.ties.at(leg.tie())
    if leg is :fresh(_) {
      Console.print("In {pool.frames.at(tie.from).name}, connect {input} to {tie.name}")
    }

    input = tie.name
  }

  output = pool.destinations.at(destination)
  Console.print("In {pool.frames.at(output.frame).name}, connect {input} to {output.name}")
}

pub fn move_off(edit pool: Pool, tie: TieId) {
  pool.set_in_service(tie, false)
  source = pool.source_on(tie) else return
  moving = copy pool.destinations_fed_by(tie)
  for destination in moving {
    pool.release(destination)
    Console.print("Switch {pool.destinations.at(destination).name} away")
  }

  // One refusal mustn't stop the rest, since another destination may have a spare way.
  for destination in moving {
    request(edit pool, source, destination) catch refusal {
      Console.print("{pool.destinations.at(destination).name} is left dark: {refusal}")
    }
  }
}

pub data LiveRoute { source: SourceId, destination: DestinationId, ties: List<TieId> }

pub fn take_up(edit pool: Pool, routes: [LiveRoute]) {
  for route in routes {
    pool.record(route.source, route.destination, route.ties) catch refusal {
      name = pool.destinations.get(route.destination)?.name else "an unknown destination"
      Console.print("An engineer has to deal with the route to {name}: {refusal}")

      // The pool doesn't know that these ties are live, so keep every request off them.
      for tie in route.ties {
        if pool.ties.has(tie) { pool.set_in_service(tie, false) }
      }
    }
  }
}
