// Compares the pool with the plain model, after every call of a day.
import ./helpers/days {
  day_in_growing_plant, day_in_mesh, day_in_small_plant, in_small_plant, small_plant,
  with_bad_cables,
}
import ./helpers/model { Model }
import ./helpers/real { Real, expect_same_state }
import ./helpers/step { Step }

// Takes the steps in both, starting with no equipment, and compares the two after each.
fn expect_agreement(steps: [Step]) {
  var real = Real {}, model = Model {}
  for step in steps {
    expect real.apply(step) == model.apply(step)
    expect_same_state(real, model)

    if step is :route(source, destination) and model.refusal_of_ids(step) is none {
      ties = real.pool.ties_for(real.sources[source], real.destinations[destination])
      expect ties == model.ties_for(source, destination).map(n => real.ties[n])
    }
  }
}

test "the pool agrees with the model" (steps: List<Step>) {
  expect_agreement(small_plant() + steps.map(step => in_small_plant(step)))
}

// Generated runs are short, and seldom fill the ties.
test "the pool agrees with the model through a long, busy day" {
  expect_agreement(day_in_small_plant(seed: 1))
}

test "the pool agrees with the model while equipment is added to a live plant" (seed: u64) {
  expect_agreement(day_in_growing_plant(seed))
}

test "the pool agrees with the model in a mesh of frames" (seed: u64) {
  expect_agreement(day_in_mesh(seed))
}

test "the pool agrees with the model while ties go out of service and come back" (seed: u64) {
  steps = if each(false, true) { day_in_mesh(seed) } else { day_in_growing_plant(seed) }
  expect_agreement(with_bad_cables(steps, seed))
}
