// Rule 9: a joint's limits can be changed at any time, unless that rules out work that isn't over.
// Times are in periods after the first command's start.

import ../../jointring { Limits, Refusal, Settings, Waypoint }
import ../support/paths { rig_on, three_legs, to }
import ../support/rig { Rig }

fn Rig.limits(self) -> List<Limits> {
  List.filled_by(@driver.joint_count, joint => @driver.limits(joint))
}

const tight = Limits { low: -1000, high: 1000, top_speed: 100_000 }
const tight_range = Limits { low: -1000, high: 1000 }

test "new limits read back, move nothing, use no command number, and bind the next move" {
  var rig = Rig.ready(3)
  rig.driver.set_limits(2, tight)
  expect rig.limits() == [Limits {}, Limits {}, tight]
  rig.run(20)
  expect rig.driver.state() is :ready and rig.starts() == [0, 0, 0]

  expect rig.driver.move_to([0, 0, 1001]) fails :out_of_range(2)
  expect rig.driver.move_to([5000, 0, 1000]) == 1
  rig.run(15)
  expect rig.driver.has_arrived() and rig.positions() == [5000, 0, 1000]
}

test "a top speed that's raised above the settings' counts at once" {
  limits: List<Limits> = [Limits {}, Limits { top_speed: 100_000 }, Limits {}]
  var rig = Rig.ready(3, settings: Settings { limits })
  expect rig.limits() == limits
  expect rig.driver.follow([to([0, 4000, 0])]) fails :bad_waypoint(0, :too_fast(1))
  rig.driver.set_limits(1, Limits { top_speed: 200_000 })
  expect rig.driver.follow([to([0, 4000, 0])]) == 1
  rig.run_to(10.0)
  rig.expect_near([0, 2000, 0])
}

test "a change is refused for an empty range or a joint that doesn't exist, and says which" {
  var rig = Rig.ready(3)
  empty = Limits { low: 5, high: 4, top_speed: 7 }
  expect rig.driver.set_limits(0, empty) fails :empty_range
  expect rig.driver.set_limits(
    each(3, -1, Int.max_value()),
    each(tight, empty),
  ) fails :no_such_joint
  expect rig.limits() == [Limits {}, Limits {}, Limits {}]

  rig.driver.set_limits(0, Limits { low: 0, high: 0 })
  expect rig.driver.limits(0) == Limits { low: 0, high: 0 }
}

test "a joint at rest outside its new range stays there, and can be led or moved back in" {
  var rig = Rig.ready(3)
  _ = rig.driver.move_to([3000, 0, 0])
  rig.run_through(4)
  rig.driver.set_limits(0, Limits { low: -1000, high: 1000 })
  rig.run(20)
  expect rig.positions() == [3000, 0, 0] and rig.driver.state() is :ready
  expect rig.driver.has_arrived()
  expect rig.driver.move_to([3000, 1, 0]) fails :out_of_range(0)

  if each(true, false) {
    expect rig.driver.follow([to([1000, 0, 0])]) == 2
    rig.run_to(33.0 + 10.0)
    rig.expect_near([2000, 0, 0])
  } else {
    expect rig.driver.move_to([1000, 0, 0]) == 2
  }

  rig.run_through(54)
  expect rig.positions() == [1000, 0, 0]
}

test "an unreachable joint's new limits outlast the hold and its restart, but not the driver" {
  var rig = Rig.ready(3)
  for link in [1, 2] { rig.ring.break_link(link) }
  rig.run()
  rig.driver.set_limits(1, Limits { low: -500, high: 500 })
  expect rig.driver.state() == :holding(:unreachable(1))

  for link in [1, 2] { rig.ring.mend_link(link) }
  rig.ring.restart_joint(1)
  rig.run(15)
  rig.driver.resume()
  expect rig.driver.move_to([0, 501, 0]) fails :out_of_range(1)
  _ = rig.driver.move_to([0, 500, 0])
  rig.run(12)
  expect rig.driver.has_arrived() and rig.positions() == [0, 500, 0]
  expect Rig.new(rig.ring).driver.limits(1) == Limits {}
}

test "limits can be changed over a cable that works in only one direction" {
  var rig = Rig.ready(3)
  rig.ring.garble(1, :a, frames: 100)
  rig.run(5)
  rig.driver.set_limits(2, tight)
  expect rig.driver.move_to([0, 0, 1001]) fails :out_of_range(2)
  _ = rig.driver.move_to([0, 0, 1000])
  rig.run(12)
  expect rig.positions() == [0, 0, 1000]
}

test "a plain move goes on through a change, and can't be ruled out until it has arrived" {
  var rig = Rig.ready(3)
  _ = rig.driver.move_to([0, 5000, 0])
  cycle = each(-9..=5)
  rig.run_through(cycle)
  state = rig.driver.state()

  // Top speeds don't apply to plain moves.
  just_enough = Limits { low: 5000, high: 5000, top_speed: 0 }
  rig.driver.set_limits(1, just_enough)
  too_tight = each(Limits { high: 4999 }, Limits { low: 5001 })
  if cycle < 5 {
    expect rig.driver.set_limits(1, too_tight) fails :conflicts_with_command
    expect rig.driver.limits(1) == just_enough
  } else {
    rig.driver.set_limits(1, too_tight)
  }

  expect rig.driver.state() == state
  if cycle < 5 {
    rig.run_to(4.5)
    rig.expect_near([0, 4500, 0])
  }

  rig.run_through(6)
  expect rig.driver.has_arrived() and rig.positions() == [0, 5000, 0]
}

test "a change can't rule out a plain move until every joint has started the next" {
  var rig = Rig.ready(3)
  _ = rig.driver.move_to([100_000, 0, 0])
  rig.run_to(2.0)
  rig.expect_near([2000, 0, 0])
  expect rig.driver.state() is :ready
  narrow = Limits { low: -5000, high: 5000 }
  expect rig.driver.set_limits(0, narrow) fails :conflicts_with_command

  _ = rig.driver.move_to([0, 0, 0])
  for _ in 0..9 {
    expect rig.driver.set_limits(0, narrow) fails :conflicts_with_command
    rig.run()
  }

  expect rig.driver.state() is :ready
  rig.driver.set_limits(0, narrow)
  rig.run(12)
  expect rig.positions() == [0, 0, 0]
}

test "a jammed joint's plain move can't be ruled out until a hold, but an arrived joint's can" {
  var rig = Rig.ready(3)
  rig.ring.jam_motor(0)
  _ = rig.driver.move_to([3000, 3000, 0])
  rig.run(30)
  expect rig.driver.set_limits(0, tight_range) fails :conflicts_with_command
  rig.driver.set_limits(1, tight_range)

  rig.driver.hold()
  rig.driver.set_limits(0, tight_range)
  rig.run(2)
  rig.ring.free_motor(0)
  rig.driver.resume()
  rig.run(30)
  expect rig.positions() == [0, 3000, 0]
}

test "a plain move is over for a joint up to the allowance from its target, and no further" {
  allowance = each(u32(0), 100, 700)
  beyond = each(0, 1)
  var rig = Rig.ready(3, settings: Settings { allowance })
  rig.ring.jam_motor(2)
  _ = rig.driver.move_to([0, 0, i32(each(-1, 1) * (Int(allowance) + beyond))])
  rig.run(12)
  if each(false, true) { _ = rig.driver.move_to([0, 0, 0]) }
  if beyond == 0 {
    rig.driver.set_limits(2, Limits { low: 0, high: 0 })
  } else {
    expect rig.driver.set_limits(2, Limits { low: 0, high: 0 }) fails :conflicts_with_command
  }
}

test "a move or a leg isn't over while one joint hasn't reported starting the next" {
  var rig = Rig.ready(3)
  rig.ring.break_link(2)
  if each(true, false) {
    _ = rig.driver.follow([to([20_000, 0, 0]), to([0, 0, 0])])
  } else {
    _ = rig.driver.move_to([50_000, 0, 0])
    rig.run_through(11)
    _ = rig.driver.move_to([0, 0, 0])
  }

  // The next one starts at 20, and joint 2's answer is lost then.
  rig.run_through(19)
  rig.ring.garble(3, :b)
  rig.run()
  expect rig.starts() == [2, 2, 2]
  expect rig.driver.set_limits(0, tight_range) fails :conflicts_with_command
  rig.run()
  rig.driver.set_limits(0, tight_range)
}

test "a plain move is over once a path has started, or a hold has come between" {
  var rig = Rig.ready(3)
  _ = rig.driver.move_to([5000, 0, 0])
  if each(true, false) {
    rig.run_through(5)
    _ = rig.driver.follow([to([0, 0, 0])])
    rig.run(12)
  } else {
    rig.run_through(1)
    if each(true, false) { rig.driver.hold() } else { rig.ring.restart_joint(1) }
    rig.run(12)
    rig.driver.resume()
    _ = rig.driver.move_to([0, 0, 0])
  }

  expect 1000 < rig.positions()[0] < 4900
  rig.driver.set_limits(0, tight_range)
}

expect "{Refusal.conflicts_with_command}".contains("has started and isn't over")

test "a path goes on with the same timing through a change of limits" {
  var rig = rig_on(three_legs)
  rig.run_to(10.5)
  rig.driver.set_limits(2, Limits { low: -1000, high: 1000, top_speed: 100_000 })
  expect rig.driver.state() is :following
  rig.run_to(40.0)
  rig.expect_near([2000, 0, 300])
  rig.run_to(70.0)
  rig.expect_near([1000, 2000, 300])
  rig.run_to(80.0)
  expect rig.positions() == [0, 0, 0]
  rig.run_through(81)
  expect rig.driver.has_arrived()
  rig.expect_started(3, at: 60)
  expect rig.driver.move_to([0, 0, 1001]) fails :out_of_range(2)
}

test "a change can't rule out a leg until it's over, and the path goes on" {
  // Each has a joint, limits that only just fit, and ones that rule out the leg that ends then.
  (joint, enough, too_tight, end) = each(
    (1, Limits { low: -4000 }, Limits { low: -3999 }, 20),
    (1, Limits { high: 4000 }, Limits { high: 3999 }, 60),
    (0, Limits { low: 0 }, Limits { low: 1 }, 80),
    (2, Limits { top_speed: 30_000 }, Limits { top_speed: 29_999 }, 80),
  )

  for cycle in -9..=80 {
    var rig = rig_on(three_legs)
    rig.run_through(cycle)
    rig.driver.set_limits(joint, enough)
    if cycle < end {
      expect rig.driver.set_limits(joint, too_tight) fails :conflicts_with_command
      expect rig.driver.limits(joint) == enough
    } else {
      rig.driver.set_limits(joint, too_tight)
      expect rig.driver.limits(joint) == too_tight
    }

    rig.run_through(81)
    expect rig.driver.has_arrived() and rig.positions() == [0, 0, 0]
    rig.expect_started(3, at: 60)
  }
}

test "a hold makes way for limits that the path would break" {
  var rig = rig_on(three_legs)
  rig.run_to(10.5)
  slow = Limits { top_speed: 1000 }
  expect rig.driver.set_limits(1, slow) fails :conflicts_with_command
  rig.driver.hold()
  rig.driver.set_limits(1, slow)
  rig.run(2)
  rig.driver.resume()
  expect rig.driver.follow(three_legs) fails :bad_waypoint(0, :too_fast(1))
}

test "a change can't rule out the last leg while it runs, by its target or by its speed" {
  var rig = rig_on([Waypoint { targets: [100_000, 0, 0], periods: 10_000 }])
  rig.run_to(50.0)
  expect rig.driver.set_limits(0, Limits { low: -1000, high: 1000 }) fails :conflicts_with_command
  expect rig.driver.limits(0) == Limits {}

  enough = Limits { low: 0, high: 100_000, top_speed: 10_000 }
  expect rig.driver.set_limits(0, Limits {
    ..enough,
    top_speed: 9999,
  }) fails :conflicts_with_command

  rig.driver.set_limits(0, enough)
  rig.run_through(10_001)
  expect rig.driver.has_arrived() and rig.positions() == [100_000, 0, 0]
}

test "a joint that's on its way back in may be given a range that it's still outside" {
  var rig = rig_on([
    Waypoint { targets: [2000, 0, 0], periods: 20 },
    Waypoint { targets: [0, 0, 0], periods: 20 },
  ])

  narrow = Limits { low: -1000, high: 1000 }
  for time in [10.0, 19.0] {
    rig.run_to(time)
    expect rig.driver.set_limits(0, narrow) fails :conflicts_with_command
  }

  rig.run_to(25.0)
  rig.expect_near([1500, 0, 0])
  rig.driver.set_limits(0, narrow)
  rig.run_through(41)
  expect rig.driver.has_arrived() and rig.positions() == [0, 0, 0]
}
