import random
import ./jointring { Bus, Driver, Limits, Settings, Waypoint }
import ./tests/support/adapters { Forger, Lagging, Loose, Recorder, Recording, Repairer }
import ./tests/support/rig { Rig }
import ./simulation { Ring }

test "any one or two breaks are located, and only the joints between them go silent" {
  first = each(0..=4)
  last = each(first..=4)
  var rig = Rig.new(Ring.typical(4))
  rig.ring.break_link(first)
  rig.ring.break_link(last)
  rig.run()
  expect rig.driver.wiring == if first == last { :broken(first) } else { :severed(first, last) }
  for joint in 0..4 {
    expect (rig.driver.position(joint) is none) == (first <= joint < last)
  }

  rig.ring.mend_link(first)
  rig.ring.mend_link(last)
  rig.run()
  expect rig.driver.wiring is :whole
}

test "a frame that's turned toward a second break is dropped, and the next cycle locates both" {
  var rig = Rig.ready(4)
  rig.ring.break_link(3)
  rig.ring.wait_for_tick(rig.period)
  rig.ring.break_link(1, after: rig.ring.delay(0) + rig.ring.delay(1) + 20)
  var recorder = Recorder {}
  with Bus = edit rig.ring, Bus = edit recorder { rig.driver.cycle() }

  // End a's frame passed three joints on its way out, and joints 2 and 1 on its way back.
  Recording { end, outcome, bytes } = recorder.frames[0]
  expect end is :a and outcome is :lost and frame.hops(bytes) == 3 and frame.returns(bytes) == 2
  rig.run()
  expect rig.driver.wiring == :severed(1, 3) and rig.driver.state() == :holding(:unreachable(1))
}

test "when one frame is lost, the other still collects every position" {
  var rig = Rig.new(Ring.typical(3))
  rig.ring.garble(each(0..=3), each(frame.End.all))
  rig.run()
  expect rig.driver.wiring is :unknown
  for joint in 0..3 { expect rig.driver.position(joint) == 0 }
}

test "nothing is believed from a ring that has gained or lost a joint" {
  var rig = Rig.new(Ring.typical(3))
  joints = each(2, 4)
  rig.ring = Ring.typical(joints)
  if joints == 4 and each(false, true) { rig.ring.break_link(2) }
  rig.run()
  expect rig.driver.wiring is :wrong_count
  for joint in 0..3 { expect rig.driver.position(joint) is none }
}

fn Rig.expect_no_positions(self) {
  for joint in 0..@driver.joint_count { expect @driver.position(joint) is none }
}

test "once the ring has gained a joint, cutting one off doesn't let the arm move" {
  var ring = Ring.typical(4)
  for link in [0, 1] { ring.break_link(link) }
  limits: List<Limits> = [Limits { low: -1000, high: 1000 }, Limits {}, Limits {}]
  var rig = Rig.ready_on(ring, Settings { joints: 3, limits }, cycles: 20)
  for link in [0, 1] { rig.ring.mend_link(link) }
  rig.run(20)
  for link in [2, 3] { rig.ring.break_link(link) }
  rig.run(20)

  expect rig.driver.wiring is :wrong_count and rig.driver.state() == :holding(:unreachable(0))
  rig.expect_no_positions()
  expect rig.driver.resume() fails :ring_changed
  expect rig.driver.move_to([500, 50_000, 700]) fails :holding
  rig.run(100)
  expect rig.positions() == [0, 0, 0, 0]

  for link in [2, 3] { rig.ring.mend_link(link) }
  rig.run(20)
  expect rig.driver.resume() fails :ring_changed

  var fresh = Rig.ready_on(rig.ring, cycles: 20)
  expect fresh.driver.joint_count == 4
  _ = fresh.driver.move_to([1, 2, 3, 4])
  fresh.run(12)
  expect fresh.positions() == [1, 2, 3, 4]
}

test "once the ring has lost a joint, a break doesn't give one joint's position as another's" {
  var first = Rig.ready(3)
  _ = first.driver.move_to([100, 300, 400])
  first.run(12)
  first.ring.break_link(1)
  var rig = Rig.new(first.ring, Settings { joints: 4 })
  rig.ring.mend_link(1)
  rig.run(20)
  expect rig.driver.wiring is :wrong_count

  rig.ring.break_link(0)
  rig.run(20)
  rig.expect_no_positions()
  expect rig.driver.wiring is :wrong_count
}

// A driver for one joint too many or too few, which breaks keep it from seeing. If the ring has one
// to spare, that one is dead, and the arm is ready.
fn miscounted_rig(edit rng: random.Rng) -> Rig {
  nodes = rng.between(2, 5)
  hidden = rng.below(nodes)
  has_gained = rng.below(2) == 0
  var ring = Ring.typical(nodes, seed: rng.below(1_000_000))
  ring.break_link(hidden)
  if has_gained { ring.break_link(hidden + 1) }
  if has_gained { return Rig.ready_on(ring, Settings { joints: nodes - 1 }) }
  var rig = Rig.new(ring, Settings { joints: nodes + 1 })
  rig.run(10)
  rig
}

// Does what an operator who wants the arm to move would.
fn Rig.try_to_move(edit self) {
  @driver.resume() catch _ {}
  _ = @driver.move_to(List.filled(@driver.joint_count, i32(500))) catch _ {}
}

test "after a wrong count, whatever the cables do, no command is given and no position" (
  seed: Int,
) {
  var rng = random.new(seed), rig = miscounted_rig(edit rng)
  links = rig.ring.nodes.size + 1
  for _ in 0..rng.below(12) {
    rig.try_to_move()
    rig.run()
  }

  for link in 0..links { rig.ring.mend_link(link) }
  rig.run()
  commands = rig.ring.nodes.map(node => node.controller.accepted.number)
  for _ in 0..20 {
    for _ in 0..rng.between(1, 15) {
      rig.try_to_move()
      expect rig.driver.wiring is :wrong_count and rig.driver.state() is :holding(_)
      rig.expect_no_positions()
      rig.run()
      expect rig.ring.nodes.map(node => node.controller.accepted.number) == commands
    }

    for link in 0..links {
      match rng.below(8) {
        0..=2 => rig.ring.break_link(link)
        3 => rig.ring.garble(link, frame.End.all[rng.below(2)], frames: rng.between(1, 4))
        else => rig.ring.mend_link(link)
      }
    }
  }
}

expect "{jointring.Refusal.ring_changed}" == "the ring has changed, so only a new driver can use it"

test "breaking and mending one cable never passes for a ring that has changed" (seed: Int) {
  var rng = random.new(seed)
  var rig = Rig.new(Ring.typical(3, seed))
  var loose = Loose { ring: rig.ring, link: rng.below(4), rng }
  for _ in 0..200 {
    loose.ring.wait_for_tick(rig.period)
    with Bus = edit loose { rig.driver.cycle() }
    expect rig.driver.wiring is :whole | :unknown or rig.driver.wiring == :broken(loose.link)
  }
}

test "a frame from an earlier cycle counts as lost" {
  var rig = Rig.new(Ring.typical(3)), lagging = Lagging {}
  for cycle in 0..2 {
    rig.ring.wait(1000)
    with Bus = edit rig.ring, Bus = edit lagging { rig.driver.cycle() }
    expect (rig.driver.position(0) is none) == (cycle == 1)
  }
}

test "a frame whose returns don't match its hops counts as lost, and locates no break" {
  var rig = Rig.new(Ring.typical(4))
  rig.ring.break_link(2)
  (end, hops, returns) = (each(frame.End.all), each(u8(0), 1, 2, 3), each(u8(1), 2, 3, 255))
  if returns == hops { return }
  with Bus = edit rig.ring, Bus = Forger.of_counts(end, hops, returns) { rig.driver.cycle() }
  expect rig.driver.wiring is :unknown
  for joint in 0..4 {
    expect (rig.driver.position(joint) is none) == ((joint < 2) == (end is :a))
  }
}

test "a wrong count drops a path, and keeps the last leg that was started" {
  var ring = Ring.typical(4)
  for link in [0, 1] { ring.break_link(link) }
  var rig = Rig.ready_on(ring, Settings { joints: 3 }, cycles: 20)
  path = [
    Waypoint { targets: [1000, 1000, 1000], periods: 20 },
    Waypoint { targets: [0, 0, 0], periods: 100 },
  ]

  _ = rig.driver.follow(path)
  rig.run(39)
  for link in [0, 1] { rig.ring.mend_link(link) }
  rig.run()
  expect rig.driver.wiring is :wrong_count and rig.driver.state() == :holding(:unreachable(0))
  expect rig.driver.last_leg_started() == 1

  rig.driver.set_limits(0, Limits { low: 5, high: 5 })
  expect rig.driver.limits(0) == Limits { low: 5, high: 5 }
  expect rig.driver.follow(path) fails :holding
}

// A link was broken for five cycles, and between the two frames of the next, the break moved.
fn rig_with_a_moved_break(from: Size, to: Size) -> Rig {
  var rig = Rig.ready_on(Ring.typical(3), cycles: 20)
  rig.ring.break_link(from)
  rig.run(5)
  rig.ring.wait_for_tick(rig.period)
  var repairer = Repairer { ring: rig.ring, mends: from, breaks: to }
  with Bus = edit repairer { rig.driver.cycle() }
  rig.ring = repairer.ring
  rig
}

test "a break that moves toward end a between a cycle's frames reads as a wrong count" {
  var rig = rig_with_a_moved_break(from: 2, to: 1)
  expect rig.driver.wiring is :wrong_count
  rig.run(20)
  expect rig.driver.wiring is :wrong_count
  expect rig.driver.resume() fails :ring_changed
}

test "a break that moves toward end b between a cycle's frames only holds the arm" {
  var rig = rig_with_a_moved_break(from: 1, to: 2)
  expect rig.driver.wiring == :severed(1, 2) and rig.driver.state() is :holding(_)
  rig.run(20)
  expect rig.driver.wiring == :broken(2)
  rig.driver.resume()
  expect rig.driver.state() is :ready
}

test "a cable that garbles frames both ways holds the arm, and is only located once it breaks" {
  var rig = Rig.ready_on(Ring.typical(3), cycles: 20)
  for toward in frame.End.all { rig.ring.garble(2, toward, frames: 1000) }
  rig.run()
  expect rig.driver.state() is :ready and rig.driver.wiring is :unknown
  rig.expect_no_positions()
  rig.run()
  expect rig.driver.state() == :holding(:unreachable(0))

  rig.run(20)
  rig.ring.break_link(2)
  rig.run()
  expect rig.driver.wiring == :broken(2)
  rig.driver.resume()
  _ = rig.driver.move_to([1, 2, 3])
  rig.run(12)
  expect rig.driver.has_arrived() and rig.positions() == [1, 2, 3]
}
