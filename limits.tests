import ./jointring { Settings }
import ./rig { Rig }
import ./simulation { Ring }

test "the driver doesn't start unless there are limits for each joint, or none" {
  limits = List.filled(each(0, 2, 4), Limits {})
  expect Rig.new(Ring.typical(3), Settings { limits }) fails :wrong_limit_count(3)
}

test "the driver doesn't start if a range is empty, but one position is enough" {
  var limits: List<Limits> = [Limits {}, Limits { low: 5, high: 5 }, Limits { low: 1, high: 0 }]
  expect Rig.new(Ring.typical(3), Settings { limits }) fails :empty_range(2)
  limits[2].high = 1
  expect Rig.new(Ring.typical(3), Settings { limits }).driver.joint_count == 3
}

test "a plain move is refused out of range, and the refusal changes nothing" {
  limits: List<Limits> = [Limits {}, Limits { low: 5 }, Limits { low: -1000, high: 1000 }]
  var rig = Rig.ready(3, settings: Settings { limits })
  sign = each(i32(-1), 1)
  expect rig.driver.move_to([0, 5, sign * 1001]) fails :out_of_range(2)
  expect rig.driver.move_to([0, 4, sign * 1001]) fails :out_of_range(1)
  rig.run(12)
  expect rig.driver.state() is :ready and rig.starts() == [0, 0, 0]

  expect rig.driver.move_to([0, 5, sign * 1000]) == 1
  rig.run(12)
  expect rig.positions() == [0, 5, sign * 1000]
}

test "by default a joint may be sent anywhere" {
  var rig = Rig.ready(2)
  expect rig.driver.move_to([i32.min_value(), i32.max_value()]) == 1
}
