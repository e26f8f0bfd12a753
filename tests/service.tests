// Ties that are taken out of service, in the plant of hub.tests.
import idmap { Id }
import tielines { Tie }
import ./hub { Plant }

test "a new tie is in service, and repeating a mark changes nothing" {
  var Plant { pool, up_1, up_2, .. } = Plant.new()
  expect pool.is_in_service(up_1)

  for is_in_service in [true, false, false, true] {
    pool.set_in_service(up_1, is_in_service)
    expect pool.is_in_service(up_1) == is_in_service and pool.is_in_service(up_2)
  }
}

test "an unknown tie can't be marked, and isn't in service" {
  var Plant { pool, .. } = Plant.new()
  unknown = Id.from_number<Tie>(999)
  expect pool.set_in_service(unknown, each(false, true)) fails :unknown_tie
  expect not pool.is_in_service(unknown)
}

test "a record takes no notice of the mark, and leaves it alone" {
  var Plant { pool, up_1, down_1, cam_4, program, .. } = Plant.new()
  pool.set_in_service(up_1, false)
  expect pool.record(cam_4, program, [up_1, down_1]) succeeds
  expect pool.ties_feeding(program) == [up_1, down_1] and not pool.is_in_service(up_1)

  pool.set_in_service(up_1, false)
  pool.set_in_service(up_1, true)
  expect pool.is_in_service(up_1)
}
