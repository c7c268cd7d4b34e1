// Starting a driver: counting the joints, checking the settings and taking over from another.

import ../frame { End }
import ../jointring { Bus, Driver, Limits, Settings }
import ../simulation { Ring }
import ./support/adapters { Forger }
import ./support/rig { Rig }

test "the driver counts the joints" {
  joints = each(1, 2, 7, 254)
  rig = Rig.new(Ring.typical(joints))
  expect rig.driver.joint_count == joints and rig.driver.wiring is :whole
}

test "a ring that can't be counted is refused" {
  expect Rig.new(Ring.typical(0)) fails :no_joints
  expect Rig.new(Ring.typical(255)) fails :too_many_joints
  expect Rig.new(Ring.typical(300)) fails :too_many_joints
  expect Rig.new(Ring.typical(6), Settings { joints: 7 }) fails :wrong_count(6)

  var ring = Ring.typical(7)
  ring.garble(3, each(End.all))
  expect Rig.new(ring) fails :no_answer
}

test "a broken ring starts only if the number of joints is given" {
  var ring = Ring.typical(7)
  ring.break_link(2)
  expect Rig.new(ring) fails :broken_ring
  expect Rig.new(ring, Settings { joints: 6 }) fails :wrong_count(7)
  expect Rig.new(ring, Settings { joints: 7 }).driver.wiring == :broken(2)
  ring.break_link(4)
  expect Rig.new(ring, Settings { joints: 7 }).driver.wiring == :severed(2, 4)
}

test "a ring isn't started if its two ends count differently" {
  var ring = Ring.typical(4)
  forger = Forger.of_counts(each(End.all), hops: each(u8(3), 5), returns: 0)
  with Bus = edit ring, Bus = forger { expect Driver.start() fails :no_answer }
}

test "the driver doesn't start unless there are limits for each joint, or none" {
  limits = List.filled(each(0, 2, 4), Limits {})
  expect Rig.new(Ring.typical(3), Settings { limits }) fails :wrong_limit_count(3)
}

test "the driver doesn't start if a range is empty, but one position is enough" {
  var limits: List<Limits> = [Limits {}, Limits { low: 5, high: 5 }, Limits { low: 1, high: 0 }]
  expect Rig.new(Ring.typical(3), Settings { limits }) fails :empty_range(2)
  limits[2].high = 1
  expect Rig.new(Ring.typical(3), Settings { limits }).driver.joint_count == 3
}

test "a new driver stops the arm, and goes on from the joints' command numbers" {
  var first = Rig.ready(2)
  _ = first.driver.move_to([90_000, 90_000])
  first.run(10)

  expect Rig.new(first.ring).ring.nodes.all(node => node.controller.goal is none)
  var rig = Rig.ready_on(first.ring)
  expect rig.driver.move_to([5, 6]) == 2
}
