// Rule 12: a driver that has seen the wrong number of joints stays stopped, and no one cable can
// make it see that.

import random
import ../frame { End }
import ../jointring { Bus, Limits, Refusal, Settings, Waypoint }
import ../simulation { Ring }
import ./support/adapters { Loose, Repairer }
import ./support/rig { Rig }

test "nothing is believed from a ring that has gained or lost a joint" {
  var rig = Rig.new(Ring.typical(3))
  joints = each(2, 4)
  rig.ring = Ring.typical(joints)
  if joints == 4 and each(false, true) { rig.ring.break_link(2) }
  rig.run()
  expect rig.driver.wiring is :wrong_count
  for joint in 0..3 { expect rig.driver.position(joint) is none }
}

test "once the ring has gained a joint, cutting one off doesn't let the arm move" {
  var ring = Ring.typical(4)
  for link in [0, 1] { ring.break_link(link) }
  limits: List<Limits> = [Limits { low: -1000, high: 1000 }, Limits {}, Limits {}]
  var rig = Rig.ready_on(ring, Settings { joints: 3, limits }, cycles: 20)
  for link in [0, 1] { rig.ring.mend_link(link) }
  rig.run(20)
  for link in [2, 3] { rig.ring.break_link(link) }
  rig.run(20)

  expect rig.driver.wiring is :wrong_count and rig.driver.state() == :holding(:unreachable(0))
  rig.expect_no_positions()
  expect rig.driver.resume() fails :ring_changed
  expect rig.driver.move_to([500, 50_000, 700]) fails :holding
  rig.run(100)
  expect rig.positions() == [0, 0, 0, 0]

  for link in [2, 3] { rig.ring.mend_link(link) }
  rig.run(20)
  expect rig.driver.resume() fails :ring_changed

  var fresh = Rig.ready_on(rig.ring, cycles: 20)
  expect fresh.driver.joint_count == 4
  _ = fresh.driver.move_to([1, 2, 3, 4])
  fresh.run(12)
  expect fresh.positions() == [1, 2, 3, 4]
}

test "once the ring has lost a joint, a break doesn't give one joint's position as another's" {
  var first = Rig.ready(3)
  _ = first.driver.move_to([100, 300, 400])
  first.run(12)
  first.ring.break_link(1)
  var rig = Rig.new(first.ring, Settings { joints: 4 })
  rig.ring.mend_link(1)
  rig.run(20)
  expect rig.driver.wiring is :wrong_count

  rig.ring.break_link(0)
  rig.run(20)
  rig.expect_no_positions()
  expect rig.driver.wiring is :wrong_count
}

test "a wrong count drops a path, and keeps the last leg that was started" {
  var ring = Ring.typical(4)
  for link in [0, 1] { ring.break_link(link) }
  var rig = Rig.ready_on(ring, Settings { joints: 3 }, cycles: 20)
  path = [
    Waypoint { targets: [1000, 1000, 1000], periods: 20 },
    Waypoint { targets: [0, 0, 0], periods: 100 },
  ]

  _ = rig.driver.follow(path)
  rig.run(39)
  for link in [0, 1] { rig.ring.mend_link(link) }
  rig.run()
  expect rig.driver.wiring is :wrong_count and rig.driver.state() == :holding(:unreachable(0))
  expect rig.driver.last_leg_started() == 1

  rig.driver.set_limits(0, Limits { low: 5, high: 5 })
  expect rig.driver.limits(0) == Limits { low: 5, high: 5 }
  expect rig.driver.follow(path) fails :holding
}

expect "{Refusal.ring_changed}" == "the ring has changed, so only a new driver can use it"

// A driver for one joint too many or too few, which breaks keep it from seeing. If the ring has one
// to spare, that one is dead, and the arm is ready.
fn miscounted_rig(edit rng: random.Rng) -> Rig {
  nodes = rng.between(2, 5)
  hidden = rng.below(nodes)
  has_gained = rng.below(2) == 0
  var ring = Ring.typical(nodes, seed: rng.below(1_000_000))
  ring.break_link(hidden)
  if has_gained { ring.break_link(hidden + 1) }
  if has_gained { return Rig.ready_on(ring, Settings { joints: nodes - 1 }) }
  var rig = Rig.new(ring, Settings { joints: nodes + 1 })
  rig.run(10)
  rig
}

// Does what an operator who wants the arm to move would.
fn Rig.try_to_move(edit self) {
  @driver.resume() catch _ {}
  _ = @driver.move_to(List.filled(@driver.joint_count, i32(500))) catch _ {}
}

test "after a wrong count, whatever the cables do, no command is given and no position" (
  seed: Int,
) {
  var rng = random.new(seed), rig = miscounted_rig(edit rng)
  links = rig.ring.nodes.size + 1
  for _ in 0..rng.below(12) {
    rig.try_to_move()
    rig.run()
  }

  for link in 0..links { rig.ring.mend_link(link) }
  rig.run()
  commands = rig.ring.nodes.map(node => node.controller.accepted.number)
  for _ in 0..20 {
    for _ in 0..rng.between(1, 15) {
      rig.try_to_move()
      expect rig.driver.wiring is :wrong_count and rig.driver.state() is :holding(_)
      rig.expect_no_positions()
      rig.run()
      expect rig.ring.nodes.map(node => node.controller.accepted.number) == commands
    }

    for link in 0..links {
      match rng.below(8) {
        0..=2 => rig.ring.break_link(link)
        3 => rig.ring.garble(link, End.all[rng.below(2)], frames: rng.between(1, 4))
        else => rig.ring.mend_link(link)
      }
    }
  }
}

// The ring has one more joint than the driver knows of. It's dead, and so passes for one break.
fn rig_with_a_dead_joint(joints: Size, dead: Size, seed: Int) -> Rig {
  var ring = Ring.typical(joints + 1, seed)
  for link in [dead, dead + 1] { ring.break_link(link) }
  Rig.ready_on(ring, Settings { joints })
}

test "a joint that comes to life after a release doesn't set another one off" {
  var rig = rig_with_a_dead_joint(3, dead: 2, seed: 2)
  _ = rig.driver.move_to([90_000, 90_000, 90_000])
  rig.run(2)
  for link in [2, 3] { rig.ring.mend_link(link) }
  rig.run(12)
  expect rig.driver.state() is :holding(_)
  expect rig.starts() == [0, 0, 0, 0]
}

test "wherever and whenever the ring grows, a joint starts on time with its own target, or not" (
  seed: Int,
) {
  var rng = random.new(seed)
  for periods_left in 1..=9 {
    dead = rng.below(4)
    var rig = rig_with_a_dead_joint(3, dead, seed)
    _ = rig.driver.move_to([1, 2, 3])
    rig.run_through(-periods_left)
    for link in [dead, dead + 1] { rig.ring.mend_link(link) }
    rig.run_with_losses(12, edit rng)

    expect rig.driver.state() is :holding(_) and rig.ring.nodes[dead].starts == 0
    if periods_left > 5 { expect rig.starts() == [0, 0, 0, 0] }
    for joint in 0..3 {
      node = rig.ring.nodes[if joint < dead { joint } else { joint + 1 }]
      if node.started_at is some(at) { expect (at - rig.start_time()).abs() <= 100 }
      if node.controller.accepted.number > 0 { expect node.controller.accepted.target == joint + 1 }
    }
  }
}

test "breaking and mending one cable never passes for a ring that has changed" (seed: Int) {
  var rng = random.new(seed)
  var rig = Rig.new(Ring.typical(3, seed))
  var loose = Loose { ring: rig.ring, link: rng.below(4), rng }
  for _ in 0..200 {
    loose.ring.wait_for_tick(rig.period)
    with Bus = edit loose { rig.driver.cycle() }
    expect rig.driver.wiring is :whole | :unknown or rig.driver.wiring == :broken(loose.link)
  }
}

// A link was broken for five cycles, and between the two frames of the next, the break moved.
fn rig_with_a_moved_break(from: Size, to: Size) -> Rig {
  var rig = Rig.ready_on(Ring.typical(3), cycles: 20)
  rig.ring.break_link(from)
  rig.run(5)
  rig.ring.wait_for_tick(rig.period)
  var repairer = Repairer { ring: rig.ring, mends: from, breaks: to }
  with Bus = edit repairer { rig.driver.cycle() }
  rig.ring = repairer.ring
  rig
}

test "a break that moves toward end a between a cycle's frames reads as a wrong count" {
  var rig = rig_with_a_moved_break(from: 2, to: 1)
  expect rig.driver.wiring is :wrong_count
  rig.run(20)
  expect rig.driver.wiring is :wrong_count
  expect rig.driver.resume() fails :ring_changed
}

test "a break that moves toward end b between a cycle's frames only holds the arm" {
  var rig = rig_with_a_moved_break(from: 1, to: 2)
  expect rig.driver.wiring == :severed(1, 2) and rig.driver.state() is :holding(_)
  rig.run(20)
  expect rig.driver.wiring == :broken(2)
  rig.driver.resume()
  expect rig.driver.state() is :ready
}
