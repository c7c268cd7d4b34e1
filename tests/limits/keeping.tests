// Rule 9: a move or a path is only accepted if it keeps to each joint's range and top speed.

import ../../jointring { Limits, Settings }
import ../../simulation { Ring }
import ../support/paths { limited_rig, to, verdict }
import ../support/rig { Rig }

test "a plain move is refused out of range, and the refusal changes nothing" {
  limits: List<Limits> = [Limits {}, Limits { low: 5 }, Limits { low: -1000, high: 1000 }]
  var rig = Rig.ready(3, settings: Settings { limits })
  sign = each(i32(-1), 1)
  expect rig.driver.move_to([0, 5, sign * 1001]) fails :out_of_range(2)
  expect rig.driver.move_to([0, 4, sign * 1001]) fails :out_of_range(1)
  rig.run(12)
  expect rig.driver.state() is :ready and rig.starts() == [0, 0, 0]

  expect rig.driver.move_to([0, 5, sign * 1000]) == 1
  rig.run(12)
  expect rig.positions() == [0, 5, sign * 1000]
}

test "by default a joint may be sent anywhere" {
  var rig = Rig.ready(2)
  expect rig.driver.move_to([i32.min_value(), i32.max_value()]) == 1
}

test "a path is refused for its first bad waypoint, and that one's lowest joint" {
  expect verdict([to([0, 2000, 1000])]) is none
  expect verdict([to([0, -2001, 0])]) == :bad_waypoint(0, :too_fast(1))
  expect verdict([to([0, 0, 500]), to([0, 0, 1001]), to([0, 9000, 0])])
    == :bad_waypoint(1, :out_of_range(2))
  expect verdict([to([0, 2001, -1001])]) == :bad_waypoint(0, :too_fast(1))
  expect verdict([to([0, 0, 900_000])]) == :bad_waypoint(0, :out_of_range(2))
}

test "a leg's speed goes by the waypoint before it, and by default is a million counts a second" {
  expect verdict([to([0, 2000, 0]), to([0, 6000, 0], 40)]) is none
  expect verdict([to([0, 2000, 0]), to([0, -1, 0])]) == :bad_waypoint(1, :too_fast(1))
  expect verdict([to([20_000, 0, 0]), to([-1, 0, 0])]) == :bad_waypoint(1, :too_fast(0))
}

test "the first leg's speed goes by where a move or a hold left the joint" {
  var rig = limited_rig()
  _ = rig.driver.move_to([0, 5000, 0])
  rig.run_through(2)
  if each(false, true) { rig.driver.hold() }
  rig.run(5)
  rig.driver.resume()
  stands = rig.positions()[1]
  expect stands >= 3000
  expect rig.driver.follow([to([0, stands - 2001, 0])]) fails :bad_waypoint(0, :too_fast(1))
  expect rig.driver.follow([to([0, stands + 2000, 0])]) == 2
}

test "a joint whose top speed is 0 can stand still on a path, and can make a plain move" {
  var rig = Rig.ready_on(Ring.typical(3), cycles: 20)
  rig.driver.set_limits(1, Limits { top_speed: 0 })
  expect rig.driver.follow([to([2000, 1, 0])]) fails :bad_waypoint(0, :too_fast(1))
  _ = rig.driver.follow([to([2000, 0, 0])])
  rig.run(40)
  expect rig.driver.has_arrived() and rig.positions() == [2000, 0, 0]
  _ = rig.driver.move_to([2000, 500, 0])
  rig.run(12)
  expect rig.driver.has_arrived() and rig.positions() == [2000, 500, 0]
}
