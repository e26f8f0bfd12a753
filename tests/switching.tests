// Switches simulated frames as each answer says, and checks the pictures that they then deliver.
import ./helpers/crosspoints { Crosspoints }
import ./helpers/days { day_in_mesh, with_bad_cables }
import ./helpers/real { Real }
import ./helpers/step { Step }

// This has no model of the pool, so it doesn't share a misreading of the rules with one. A record
// stands for a route that's patched by hand.
fn expect_right_pictures(steps: [Step]) {
  var real = Real {}, frames = Crosspoints {}
  for step in steps {
    air = real.destinations
      .filter(each => real.pool.is_on_air(each))
      .flat_map(each => real.pool.ties_feeding(each))

    match (step, real.outcome_of(step)) {
      (:release(n), :done) => frames.switch_away(real.destinations[n])
      (:route(source, n) | :seize(source, n, _, _), :routed(route, lost)) => {
        for dark in lost { frames.switch_away(dark) }

        for leg in route {
          if leg is :fresh(tie) {
            expect real.pool.is_in_service(tie)
            expect step is :seize(_, _, _, _) or not air.has(tie)
          }
        }

        frames.switch(real.sources[source], real.destinations[n], route)
      }
      (:record(source, n, named), :done) =>
        frames.patch(real.sources[source], real.destinations[n], named.map(at => real.ties[at]))
      (:record(source, n, named), :refused(:tie_has_another_source | :source_has_another_tie)) => {
        // The frames really couldn't hold this route along with the others.
        var tried = copy frames
        tried.patch(real.sources[source], real.destinations[n], named.map(at => real.ties[at]))
        others = real.destinations.filter(other => other != real.destinations[n])
        expect others.any(other => tried.trace(other) != frames.trace(other))
      }
      else => {}
    }

    for destination in real.destinations {
      named = real.pool.source_at(destination)
        .map(source => (source, real.pool.ties_feeding(destination)))
      expect frames.trace(destination) == named
    }
  }
}

test "switching what each answer says gives every destination its picture, by its ties" (
  seed: u64,
) {
  steps = day_in_mesh(seed)
  expect_right_pictures(if each(false, true) { with_bad_cables(steps, seed) } else { steps })
}
