// Restarts a pool in the middle of a day, and compares it with one that ran on.
import random
import ./helpers/days { day_in_growing_plant, day_in_mesh, with_bad_cables }
import ./helpers/model { Model }
import ./helpers/real { Real, expect_same_state, number_of }
import ./helpers/step { Step }

// Describes the plant to a new pool, and then records its routes and marks in a shuffled order.
fn Real.restarted(self, edit rng: random.Rng) -> Real {
  plant = @frames.map(_ => Step.add_frame)
    + @pool.sources.values.map(source => Step.add_source(number_of(@frames, source.frame)))
    + @pool.destinations.values.map(each => Step.add_destination(number_of(@frames, each.frame)))
    + @pool.ties.values.map(tie => {
      Step.add_tie(number_of(@frames, tie.from), number_of(@frames, tie.to))
    })

  var live = List<Step>()
  for n, destination in @destinations {
    if @pool.is_on_air(destination) { live.push(:set_on_air(n, true)) }
    if @pool.source_at(destination) is some(source) {
      ties = @pool.ties_feeding(destination).map(id => number_of(@ties, id))
      live.push(:record(number_of(@sources, source), n, ties))
    }
  }

  for n, tie in @ties {
    if not @pool.is_in_service(tie) { live.push(:set_in_service(n, false)) }
  }

  rng.shuffle(edit live)
  var restarted = Real {}
  for step in plant + live { expect restarted.apply(step) == :done }
  restarted
}

test "a pool that's restarted now and then answers as one that never was" (seed: u64) {
  var rng = random.new(seed), steady = Real {}, restarted = Real {}, model = Model {}
  steps = if each(false, true) { day_in_mesh(seed) } else { day_in_growing_plant(seed) }
  for step in if each(false, true) { with_bad_cables(steps, seed) } else { steps } {
    if rng.below(50) == 0 { restarted = restarted.restarted(edit rng) }

    expect restarted.apply(step) == steady.apply(step)
    _ = model.apply(step)
    expect_same_state(restarted, model)
  }
}
