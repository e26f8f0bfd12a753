// README.md's steps, which callers copy. The plant is that of hub.tests.
import system { FakeStdout }
import ../demo/steps { LiveRoute, take_up }
import ./hub { Plant }

with Console = FakeStdout.new()

const readme: Str = embed "../README.md"
const steps_file: Str = embed "../demo/steps.stet"

test "README.md has the very steps that are tested" {
  declarations = steps_file.split_text("\npub ").list()[1..].map(each => each.trim())
  expect not declarations.is_empty()
  for declaration in declarations { expect readme.contains(declaration) }
}

test "after a restart, a live route of three ties keeps them" {
  var Plant { pool, control, up_1, up_2, down_1, cam_4, news, rec, .. } = Plant.new()
  truck = pool.add_frame("Truck")
  tx = pool.add_destination("TX", truck)
  out = pool.add_tie("OUT", from: control, to: truck)
  pool.set_on_air(tx, true)

  take_up(edit pool, [LiveRoute { source: cam_4, destination: tx, ties: [up_1, down_1, out] }])
  expect pool.record(cam_4, tx, [up_1, down_1, out]) fails :unsuitable_tie
  expect Console.out.utf8_lossy().starts_with("An engineer has to deal with the route to TX: ")
  expect pool.route(news, rec) == [:fresh(up_2)]
  expect pool.ties.ids().filter(tie => not pool.is_in_service(tie)) == [up_1, down_1, out]
}
