// README.md's steps for control software. tests/readme.tests runs them, and checks that README.md
// has each of them word for word.
import tielines { DestinationId, Pool, SourceId, TieId }

pub data LiveRoute { source: SourceId, destination: DestinationId, ties: List<TieId> }

pub fn take_up(edit pool: Pool, routes: [LiveRoute]) {
  for route in routes {
    pool.record(route.source, route.destination, route.ties) catch refusal {
      name = pool.destinations.get(route.destination)?.name else "an unknown destination"
      Console.print("An engineer has to deal with the route to {name}: {refusal}")

      // The pool doesn't know that these ties are live, so keep every request off them.
      for tie in route.ties {
        if pool.ties.has(tie) { pool.set_in_service(tie, false) }
      }
    }
  }
}
