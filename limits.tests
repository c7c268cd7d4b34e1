import ./jointring { Settings, Waypoint }
import ./rig { Rig }
import ./simulation { Ring }

test "the driver doesn't start unless there are limits for each joint, or none" {
  limits = List.filled(each(0, 2, 4), Limits {})
  expect Rig.new(Ring.typical(3), Settings { limits }) fails :wrong_limit_count(3)
}

test "the driver doesn't start if a range is empty, but one position is enough" {
  var limits: List<Limits> = [Limits {}, Limits { low: 5, high: 5 }, Limits { low: 1, high: 0 }]
  expect Rig.new(Ring.typical(3), Settings { limits }) fails :empty_range(2)
  limits[2].high = 1
  expect Rig.new(Ring.typical(3), Settings { limits }).driver.joint_count == 3
}

test "a plain move is refused out of range, and the refusal changes nothing" {
  limits: List<Limits> = [Limits {}, Limits { low: 5 }, Limits { low: -1000, high: 1000 }]
  var rig = Rig.ready(3, settings: Settings { limits })
  sign = each(i32(-1), 1)
  expect rig.driver.move_to([0, 5, sign * 1001]) fails :out_of_range(2)
  expect rig.driver.move_to([0, 4, sign * 1001]) fails :out_of_range(1)
  rig.run(12)
  expect rig.driver.state() is :ready and rig.starts() == [0, 0, 0]

  expect rig.driver.move_to([0, 5, sign * 1000]) == 1
  rig.run(12)
  expect rig.positions() == [0, 5, sign * 1000]
}

test "by default a joint may be sent anywhere" {
  var rig = Rig.ready(2)
  expect rig.driver.move_to([i32.min_value(), i32.max_value()]) == 1
}

// Joint 1 may go 2,000 counts in 20 periods, and joint 2 stays within 1,000 of 0.
fn limited_rig() -> Rig {
  limits: List<Limits> = [
    Limits {},
    Limits { top_speed: 100_000 },
    Limits { low: -1000, high: 1000 },
  ]

  Rig.ready(3, settings: Settings { limits })
}

fn to(take targets: List<Position>, periods: Int = 20) -> Waypoint { Waypoint { targets, periods } }

// Why a path is refused, if it is. A refusal has to leave the arm as it was.
fn verdict(waypoints: List<Waypoint>) -> jointring.Refusal? {
  var rig = limited_rig()
  _ = rig.driver.follow(waypoints) catch refusal {
    rig.run(12)
    expect rig.driver.has_arrived() and rig.starts() == [0, 0, 0]
    expect rig.driver.move_to([0, 0, 0]) == 1
    return refusal
  }

  none
}

test "a path is refused for its first bad waypoint, and that one's lowest joint" {
  expect verdict([to([0, 2000, 1000])]) is none
  expect verdict([to([0, -2001, 0])]) == :bad_waypoint(0, :too_fast(1))
  expect verdict([to([0, 0, 500]), to([0, 0, 1001]), to([0, 9000, 0])])
    == :bad_waypoint(1, :out_of_range(2))
  expect verdict([to([0, 2001, -1001])]) == :bad_waypoint(0, :too_fast(1))
  expect verdict([to([0, 0, 900_000])]) == :bad_waypoint(0, :out_of_range(2))
}

test "a leg's speed goes by the waypoint before it, and by default is a million counts a second" {
  expect verdict([to([0, 2000, 0]), to([0, 6000, 0], 40)]) is none
  expect verdict([to([0, 2000, 0]), to([0, -1, 0])]) == :bad_waypoint(1, :too_fast(1))
  expect verdict([to([20_000, 0, 0]), to([-1, 0, 0])]) == :bad_waypoint(1, :too_fast(0))
}

test "a malformed path is refused" {
  still = to([0, 0, 0])
  expect verdict([to([0, 0, 0], each(Int.min_value(), 0, 19, 1_000_001, Int.max_value()))])
    == :bad_waypoint(0, :bad_time)
  expect verdict([still, to(List.filled(each(0, 2, 4), i32(0))), still])
    == :bad_waypoint(1, :wrong_target_count)
  expect verdict(List.filled(each(0, 1001), still)) == :wrong_waypoint_count
}

expect verdict(List.filled(1000, to([0, 0, 0], 1_000_000))) is none

test "the first leg's speed goes by where a move or a hold left the joint" {
  var rig = limited_rig()
  _ = rig.driver.move_to([0, 5000, 0])
  rig.run_through(2)
  if each(false, true) { rig.driver.hold() }
  rig.run(5)
  rig.driver.resume()
  stands = rig.positions()[1]
  expect stands >= 3000
  expect rig.driver.follow([to([0, stands - 2001, 0])]) fails :bad_waypoint(0, :too_fast(1))
  expect rig.driver.follow([to([0, stands + 2000, 0])]) == 2
}

test "a refusal says what's wrong, and where" {
  expect "{jointring.Refusal.bad_waypoint(4, :too_fast(1))}"
    == "at waypoint 4, joint 1 would have to go above its top speed"
}
