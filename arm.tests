import ./jointring { Settings }
import ./tests/support/rig { Rig }
import ./simulation { Ring }

test "all joints start at the released instant, with any one cable broken or none" {
  var rig = Rig.ready(3)
  if each(none, some(0), some(1), some(2), some(3)) is some(link) { rig.ring.break_link(link) }
  expect rig.driver.move_to([100, -200, 300]) == 1
  rig.run()
  expect rig.driver.state() == :staging(1)
  rig.run()
  :released(1, start) = rig.driver.state() else panic("it wasn't released")
  expect start == rig.start_time()

  rig.run(8)
  expect rig.driver.state() is :ready and rig.starts() == [1, 1, 1]
  for node in rig.ring.nodes {
    expect node.started_at is some(at) and (at - start).abs() <= 50
  }

  expect [0, 1, 2].map(joint => rig.driver.position(joint)) == [100, -200, 300]
}

const periods = [100_000, 1_000_000, 7_000_000, 1_000_000_000]

test "a movement starts seven periods after its release, whatever the period" {
  period_ns = each(periods)
  var rig = Rig.ready(3, settings: Settings { period_ns })
  _ = rig.driver.move_to([1, 2, 3])
  rig.run(2)
  expect rig.driver.state() == :released(1, rig.start_time())
  rig.run(8)
  for node in rig.ring.nodes {
    expect node.started_at is some(at) and (at - rig.start_time()).abs() <= 50
  }
}

test "a joint stops by itself after three periods of silence, whatever the period" {
  period_ns = each(periods)
  var rig = Rig.ready(3, settings: Settings { period_ns })
  _ = rig.driver.move_to([1, 2, 3])
  rig.run(10)
  rig.ring.wait(period_ns * 29 / 10)
  expect rig.phases() == [:started, :started, :started]
  rig.ring.wait(period_ns * 2 / 10)
  expect rig.phases() == [:tripped, :tripped, :tripped]
}

test "a command isn't released while one joint hasn't confirmed it" {
  var rig = Rig.ready(3)
  rig.ring.break_link(2)
  rig.ring.garble(3, :a)
  _ = rig.driver.move_to([1, 2, 3])
  rig.run(2)
  expect rig.driver.state() == :staging(1)
  expect rig.ring.nodes.all(node => node.controller.phase is :staged)
  rig.run(10)
  expect rig.positions() == [1, 2, 3]
}

test "when a joint is cut off, the others are held in the next cycle, and it stops by itself" {
  var rig = Rig.ready(3)
  _ = rig.driver.move_to([90_000, 90_000, 90_000])
  rig.run(12)
  rig.ring.break_link(1)
  rig.ring.break_link(2)
  rig.run()
  expect rig.driver.state() == :holding(:unreachable(1))
  rig.run()
  expect rig.ring.nodes.map(node => node.controller.phase) == [:holding, :started, :holding]
  rig.run(2)
  expect rig.ring.nodes[1].controller.phase is :tripped
  expect rig.driver.resume() fails :not_confirmed(1)

  // Neither a repair nor a resume starts the old movement again.
  stopped_at = rig.positions()
  rig.ring.mend_link(1)
  rig.run(5)
  expect rig.driver.state() == :holding(:unreachable(1))
  rig.driver.resume()
  rig.run(5)
  expect rig.driver.state() is :ready and rig.positions() == stopped_at
}

test "if one joint misses the release, no joint starts, even if the hold is lost too" {
  period_ns = each(periods)
  var rig = Rig.ready(3, settings: Settings { period_ns })
  rig.ring.break_link(2)
  _ = rig.driver.move_to([1, 2, 3])
  rig.run()
  rig.period = each(period_ns, period_ns * 29 / 10)
  rig.ring.garble(3, :a, frames: 100)
  rig.run(2)
  expect rig.ring.nodes.map(node => node.controller.phase)[..2] == [:released, :released]
  expect rig.driver.state() == :holding(:unreachable(2))
  if each(false, true) { rig.ring.garble(0, :b, frames: 100) }
  rig.run(12)
  expect rig.starts() == [0, 0, 0]
}

test "the arm holds if a joint restarts, a clock jumps or the driver stalls" {
  var rig = Rig.ready(3)
  _ = rig.driver.move_to([1, 2, 3])
  rig.run(3)
  reason = each(Reason.tripped(1), :misaligned(2), :tripped(0))
  match reason {
    :tripped(1) => rig.ring.restart_joint(1)
    :misaligned(_) => rig.ring.set_drift(2, 5_000_000)
    else => rig.ring.wait(10_000_000)
  }

  rig.run(20)
  expect rig.driver.state() == :holding(reason) and rig.starts() == [0, 0, 0]
  rig.driver.resume()
  expect rig.driver.move_to([4, 5, 6]) == 2
  rig.run(10)
  expect rig.positions() == [4, 5, 6]
}

fn new_arm(joints: Size) -> Arm {
  Arm.new(List.filled(joints, Limits {}), allowance: 100, period: 10)
}

fn answer(phase: Phase, command: u64) -> News {
  News {
    answer: :reported(Report { phase, command, position: 0, stamp: 0 }, frame.Steering {}),
    is_aligned: true,
  }
}

test "a joint that confirms another number holds the arm" {
  var arm = new_arm(2)
  arm.update([answer(:holding, 4), answer(:holding, 0)])
  arm.resume()
  expect arm.move_to([1, 2]) == 5
  arm.update([answer(:staged, 5), answer(:staged, each(u64(4), 6))])
  expect arm.state() == :holding(:out_of_step(1)) and arm.next_order(0) is :hold
}

// Command 1 has been released to two joints.
fn released_arm() -> Arm {
  var arm = new_arm(2)
  arm.update([answer(:holding, 0), answer(:holding, 0)])
  arm.resume()
  _ = arm.move_to([1, 2])
  arm.update([answer(:staged, 1), answer(:staged, 1)])
  expect arm.next_order(900) == :release(1, 900)
  arm
}

test "the arm isn't ready until the last joint has said that it started" {
  var arm = released_arm()
  arm.update([answer(:started, 1), each(answer(:released, 1), News { is_aligned: true })])
  expect arm.state() == :released(1, 900)
  arm.update([answer(:started, 1), answer(:started, 1)])
  expect arm.state() is :ready
}

test "a joint that doesn't follow a release holds the arm" {
  var arm = released_arm()
  wrong = each(answer(:staged, 1), answer(:holding, 1), answer(:released, 0), answer(:started, 2))
  arm.update([answer(:released, 1), wrong])
  expect arm.state() == :holding(:out_of_step(1))
}

test "the number of a command that no joint heard isn't used again" {
  var rig = Rig.ready(2)
  expect rig.driver.move_to([1, 2]) == 1
  rig.driver.hold()
  rig.run()
  rig.driver.resume()
  expect rig.driver.move_to([3, 4]) == 2
}

test "command numbers never start over" {
  var arm = new_arm(1)
  arm.update([answer(:holding, u64.max_value())])
  arm.resume()
  expect arm.move_to([1]) fails :out_of_numbers
}

test "a path needs a command number for each leg" {
  var arm = new_arm(1)
  arm.update([answer(:holding, u64.max_value() - 2)])
  arm.resume()
  still = Waypoint { targets: [0], periods: 20 }
  expect arm.follow([still, still, still]) fails :out_of_numbers
  expect arm.follow([still, still]) == u64.max_value() - 1
}

test "a path runs late if a joint never says that it started the leg before" {
  var arm = new_arm(2)
  arm.update([answer(:holding, 0), answer(:holding, 0)])
  arm.resume()
  _ = arm.follow(List.filled(2, Waypoint { targets: [0, 0], periods: 20 }))
  expect arm.next_order(0) == :stage_leg(1, 200)
  arm.update([answer(:staged, 1), answer(:staged, 1)])
  expect arm.next_order(900) == :release(1, 900)
  arm.update([answer(:started, 1), answer(:released, 1)])
  expect arm.next_order(1100) == :release(1, 900)
  expect arm.next_order(1101) is :hold and arm.state() == :holding(:late)
}

test "the largest ring moves together, whole or broken" {
  var rig = Rig.ready(frame.max_joints)
  if each(false, true) { rig.ring.break_link(100) }
  targets = List.filled_by(frame.max_joints, joint => i32(joint))
  _ = rig.driver.move_to(targets)
  rig.run(10)
  expect rig.positions() == targets
  for node in rig.ring.nodes {
    expect node.starts == 1 and node.started_at is some(at) and (at - rig.start_time()).abs() <= 100
  }
}

test "a plain move is ready once it has started, and has arrived once every joint is there" {
  var rig = Rig.ready(3)
  _ = rig.driver.move_to([50_000, 5000, 500])
  rig.run_through(-1)
  expect rig.driver.state() is :released(_, _) and not rig.driver.has_arrived()
  rig.run_through(0)
  expect rig.driver.state() is :ready
  rig.run_through(49)
  expect not rig.driver.has_arrived()
  rig.run_through(50)
  expect rig.driver.has_arrived()
}

test "a joint has arrived up to the allowance from its target, and no further" {
  (settings, allowance) = each((Settings {}, 100), (Settings { allowance: 0 }, 0))
  beyond = each(0, 1)
  var rig = Rig.ready(3, settings: settings)
  rig.ring.jam_motor(2)
  _ = rig.driver.move_to([5, 5, i32(each(-1, 1) * (allowance + beyond))])
  rig.run(12)
  expect rig.driver.state() is :ready and rig.driver.has_arrived() == (beyond == 0)
}

test "after a hold any answer counts as arrival, but a missed cycle doesn't" {
  var rig = Rig.ready(3)
  _ = rig.driver.move_to([50_000, 5000, 500])
  rig.run(12)
  rig.driver.hold()
  rig.run()
  expect not rig.driver.has_arrived()
  rig.driver.resume()
  expect rig.driver.has_arrived()

  for toward in frame.End.all { rig.ring.garble(1, toward) }
  rig.run()
  expect rig.driver.state() is :ready and not rig.driver.has_arrived()
}

fn Rig.reason_for_hold(self) -> Text {
  :holding(reason) = @driver.state() else panic("it isn't holding")
  "{reason}"
}

test "a hold keeps its first reason until a resume" {
  var rig = Rig.ready_on(Ring.typical(3), cycles: 20)
  _ = rig.driver.follow([Waypoint { targets: [50_000, 0, 0], periods: 100 }])
  rig.run(19)
  rig.ring.jam_motor(0)
  rig.run()
  expect rig.driver.state() == :holding(:strayed(0))
  expect rig.reason_for_hold() == "joint 0 strayed from the path"

  rig.driver.hold()
  expect rig.driver.state() == :holding(:strayed(0))
  rig.ring.restart_joint(1)
  rig.run()
  expect rig.driver.state() == :holding(:strayed(0))
  for link in [1, 2] { rig.ring.break_link(link) }
  rig.run()
  expect rig.driver.state() == :holding(:strayed(0))

  for link in [1, 2] { rig.ring.mend_link(link) }
  rig.run(20)
  rig.driver.resume()
  rig.driver.hold()
  expect rig.reason_for_hold() == "a hold was requested"
}
