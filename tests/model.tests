// Runs days of calls on the pool, and holds it to the model, to the crosspoints and to a restart.
import random
import ./frames { Crosspoints }
import ./helpers/days {
  day_in_growing_plant, day_in_mesh, day_in_small_plant, in_small_plant, small_plant,
  with_bad_cables,
}
import ./helpers/model { Model }
import ./helpers/real { Real, expect_same_state, number_of }
import ./helpers/step { Step }

// Takes the steps in both, starting with no equipment, and compares the two after each.
fn expect_agreement(steps: [Step]) {
  var real = Real {}, model = Model {}
  for step in steps {
    expect real.apply(step) == model.apply(step)
    expect_same_state(real, model)

    if step is :route(source, destination) and model.refusal_of_ids(step) is none {
      ties = real.pool.ties_for(real.sources[source], real.destinations[destination])
      expect ties == model.ties_for(source, destination).map(n => real.ties[n])
    }
  }
}

test "the pool agrees with the model" (steps: List<Step>) {
  expect_agreement(small_plant() + steps.map(step => in_small_plant(step)))
}

// Generated runs are short, and seldom fill the ties.
test "the pool agrees with the model through a long, busy day" {
  expect_agreement(day_in_small_plant(seed: 1))
}

test "the pool agrees with the model while equipment is added to a live plant" (seed: u64) {
  expect_agreement(day_in_growing_plant(seed))
}

test "the pool agrees with the model in a mesh of frames" (seed: u64) {
  expect_agreement(day_in_mesh(seed))
}

test "the pool agrees with the model while ties go out of service and come back" (seed: u64) {
  steps = if each(false, true) { day_in_mesh(seed) } else { day_in_growing_plant(seed) }
  expect_agreement(with_bad_cables(steps, seed))
}

// This has no model of the pool, so it doesn't share a misreading of the rules with one. A record
// stands for a route that's patched by hand.
fn expect_right_pictures(steps: [Step]) {
  var real = Real {}, frames = Crosspoints {}
  for step in steps {
    air = real.destinations
      .filter(each => real.pool.is_on_air(each))
      .flat_map(each => real.pool.ties_feeding(each))

    match (step, real.outcome_of(step)) {
      (:release(n), :done) => frames.switch_away(real.destinations[n])
      (:route(source, n) | :seize(source, n, _, _), :routed(route, lost)) => {
        for dark in lost { frames.switch_away(dark) }

        for leg in route {
          if leg is :fresh(tie) {
            expect real.pool.is_in_service(tie)
            expect step is :seize(_, _, _, _) or not air.has(tie)
          }
        }

        frames.switch(real.sources[source], real.destinations[n], route)
      }
      (:record(source, n, named), :done) =>
        frames.patch(real.sources[source], real.destinations[n], named.map(at => real.ties[at]))
      (:record(source, n, named), :refused(:tie_has_another_source | :source_has_another_tie)) => {
        // The frames really couldn't hold this route along with the others.
        var tried = copy frames
        tried.patch(real.sources[source], real.destinations[n], named.map(at => real.ties[at]))
        others = real.destinations.filter(other => other != real.destinations[n])
        expect others.any(other => tried.trace(other) != frames.trace(other))
      }
      else => {}
    }

    for destination in real.destinations {
      named = real.pool.source_at(destination)
        .map(source => (source, real.pool.ties_feeding(destination)))
      expect frames.trace(destination) == named
    }
  }
}

test "switching what each answer says gives every destination its picture, by its ties" (
  seed: u64,
) {
  steps = day_in_mesh(seed)
  expect_right_pictures(if each(false, true) { with_bad_cables(steps, seed) } else { steps })
}

// Describes the plant to a new pool, and then records its routes and marks in a shuffled order.
fn Real.restarted(self, edit rng: random.Rng) -> Real {
  plant = @frames.map(_ => Step.add_frame)
    + @pool.sources.values.map(source => Step.add_source(number_of(@frames, source.frame)))
    + @pool.destinations.values.map(each => Step.add_destination(number_of(@frames, each.frame)))
    + @pool.ties.values.map(tie => {
      Step.add_tie(number_of(@frames, tie.from), number_of(@frames, tie.to))
    })

  var live = List<Step>()
  for n, destination in @destinations {
    if @pool.is_on_air(destination) { live.push(:set_on_air(n, true)) }
    if @pool.source_at(destination) is some(source) {
      ties = @pool.ties_feeding(destination).map(id => number_of(@ties, id))
      live.push(:record(number_of(@sources, source), n, ties))
    }
  }

  for n, tie in @ties {
    if not @pool.is_in_service(tie) { live.push(:set_in_service(n, false)) }
  }

  rng.shuffle(edit live)
  var restarted = Real {}
  for step in plant + live { expect restarted.apply(step) == :done }
  restarted
}

test "a pool that's restarted now and then answers as one that never was" (seed: u64) {
  var rng = random.new(seed), steady = Real {}, restarted = Real {}, model = Model {}
  steps = if each(false, true) { day_in_mesh(seed) } else { day_in_growing_plant(seed) }
  for step in if each(false, true) { with_bad_cables(steps, seed) } else { steps } {
    if rng.below(50) == 0 { restarted = restarted.restarted(edit rng) }

    expect restarted.apply(step) == steady.apply(step)
    _ = model.apply(step)
    expect_same_state(restarted, model)
  }
}
