// Which refusal a call gets, and what it says. Those that come from a joint's limits are in
// limits/.

import ../jointring { Limits, Refusal, Settings }
import ../simulation { Ring }
import ./support/paths { to, verdict }
import ./support/rig { Rig }

test "calls that come at the wrong time are refused" {
  var rig = Rig.new(Ring.typical(2))
  expect rig.driver.move_to([1, 2]) fails :holding
  expect rig.driver.resume() fails :not_confirmed(0)
  rig.run()
  expect rig.driver.resume() fails :misaligned(0)
  rig.run(7)
  rig.driver.resume()
  expect rig.driver.move_to([1]) fails :wrong_target_count
  expect rig.driver.move_to([1, 2]) == 1
  expect rig.driver.move_to([3, 4]) fails :busy

  // A hold can't be taken back before the joints have heard it.
  rig.run(2)
  rig.driver.hold()
  expect rig.driver.resume() fails :not_confirmed(0)
  rig.run(10)
  expect rig.driver.state() == :holding(:requested) and rig.starts() == [0, 0]
}

test "a malformed path is refused" {
  still = to([0, 0, 0])
  expect verdict([to([0, 0, 0], each(Int.min_value(), 0, 19, 1_000_001, Int.max_value()))])
    == :bad_waypoint(0, :bad_time)
  expect verdict([still, to(List.filled(each(0, 2, 4), i32(0))), still])
    == :bad_waypoint(1, :wrong_target_count)
  expect verdict(List.filled(each(0, 1001), still)) == :wrong_waypoint_count
}

expect verdict(List.filled(1000, to([0, 0, 0], 1_000_000))) is none

test "of several causes for refusing a move or a path, the first is named" {
  limits: List<Limits> = [Limits {}, Limits {}, Limits { low: -1000, high: 1000 }]
  var rig = Rig.ready_on(Ring.typical(3), Settings { limits }, cycles: 20)
  rig.driver.hold()
  expect rig.driver.move_to([0, 0]) fails :wrong_target_count
  expect rig.driver.move_to([0, 0, 1001]) fails :holding
  expect rig.driver.follow([]) fails :holding

  rig.run()
  rig.driver.resume()
  _ = rig.driver.move_to([50_000, 0, 0])
  expect rig.driver.move_to([0, 0, 1001]) fails :busy
  expect rig.driver.follow([]) fails :busy
  rig.run(12)
  expect rig.driver.follow([]) fails :not_arrived

  rig.run(50)
  expect rig.driver.has_arrived()
  expect rig.driver.follow([to([0, 0], 19)]) fails :bad_waypoint(0, :wrong_target_count)
  expect rig.driver.follow([to([0, 0, 1001], 19)]) fails :bad_waypoint(0, :bad_time)
}

test "a refusal says what's wrong, and where" {
  expect "{Refusal.bad_waypoint(4, :too_fast(1))}"
    == "at waypoint 4, joint 1 would have to go above its top speed"
}
