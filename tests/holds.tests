// Rule 3: what makes the arm hold, and what ends a hold. Holds on a path are in paths.tests.

import ../jointring { Reason, Settings, Waypoint }
import ../simulation { Ring }
import ./support/rig { Rig, some_periods }

test "when a joint is cut off, the others are held in the next cycle, and it stops by itself" {
  var rig = Rig.ready(3)
  _ = rig.driver.move_to([90_000, 90_000, 90_000])
  rig.run(12)
  rig.ring.break_link(1)
  rig.ring.break_link(2)
  rig.run()
  expect rig.driver.state() == :holding(:unreachable(1))
  rig.run()
  expect rig.ring.nodes.map(node => node.controller.phase) == [:holding, :started, :holding]
  rig.run(2)
  expect rig.ring.nodes[1].controller.phase is :tripped
  expect rig.driver.resume() fails :not_confirmed(1)

  // Neither a repair nor a resume starts the old movement again.
  stopped_at = rig.positions()
  rig.ring.mend_link(1)
  rig.run(5)
  expect rig.driver.state() == :holding(:unreachable(1))
  rig.driver.resume()
  rig.run(5)
  expect rig.driver.state() is :ready and rig.positions() == stopped_at
}

test "a joint stops by itself after three periods of silence, whatever the period" {
  period_ns = each(some_periods)
  var rig = Rig.ready(3, settings: Settings { period_ns })
  _ = rig.driver.move_to([1, 2, 3])
  rig.run(10)
  rig.ring.wait(period_ns * 29 / 10)
  expect rig.phases() == [:started, :started, :started]
  rig.ring.wait(period_ns * 2 / 10)
  expect rig.phases() == [:tripped, :tripped, :tripped]
}

test "the arm holds if a joint restarts, a clock jumps or the driver stalls" {
  var rig = Rig.ready(3)
  _ = rig.driver.move_to([1, 2, 3])
  rig.run(3)
  reason = each(Reason.tripped(1), :misaligned(2), :tripped(0))
  match reason {
    :tripped(1) => rig.ring.restart_joint(1)
    :misaligned(_) => rig.ring.set_drift(2, 5_000_000)
    else => rig.ring.wait(10_000_000)
  }

  rig.run(20)
  expect rig.driver.state() == :holding(reason) and rig.starts() == [0, 0, 0]
  rig.driver.resume()
  expect rig.driver.move_to([4, 5, 6]) == 2
  rig.run(10)
  expect rig.positions() == [4, 5, 6]
}

fn Rig.reason_for_hold(self) -> Text {
  :holding(reason) = @driver.state() else panic("it isn't holding")
  "{reason}"
}

test "a hold keeps its first reason until a resume" {
  var rig = Rig.ready_on(Ring.typical(3), cycles: 20)
  _ = rig.driver.follow([Waypoint { targets: [50_000, 0, 0], periods: 100 }])
  rig.run(19)
  rig.ring.jam_motor(0)
  rig.run()
  expect rig.driver.state() == :holding(:strayed(0))
  expect rig.reason_for_hold() == "joint 0 strayed from the path"

  rig.driver.hold()
  expect rig.driver.state() == :holding(:strayed(0))
  rig.ring.restart_joint(1)
  rig.run()
  expect rig.driver.state() == :holding(:strayed(0))
  for link in [1, 2] { rig.ring.break_link(link) }
  rig.run()
  expect rig.driver.state() == :holding(:strayed(0))

  for link in [1, 2] { rig.ring.mend_link(link) }
  rig.run(20)
  rig.driver.resume()
  rig.driver.hold()
  expect rig.reason_for_hold() == "a hold was requested"
}
