// Rule 4, that all joints start at the same instant or none does, and its exceptions in NOTES.md.
// Each exception is tried from both sides, so a change that moves one has to change the notes too.
// The one for delays that can't be measured is in lost_direction.tests.

import random
import ../frame
import ../jointring { Settings, Waypoint }
import ../simulation { Crystal, Ring }
import ./support/rig { Rig, periods_to_start, some_periods }

const period = 1_000_000

test "all joints start at the released instant, with any one cable broken or none" {
  var rig = Rig.ready(3)
  if each(none, some(0), some(1), some(2), some(3)) is some(link) { rig.ring.break_link(link) }
  expect rig.driver.move_to([100, -200, 300]) == 1
  rig.run()
  expect rig.driver.state() == :staging(1)
  rig.run()
  :released(1, start) = rig.driver.state() else panic("it wasn't released")
  expect start == rig.start_time()

  rig.run(8)
  expect rig.driver.state() is :ready and rig.starts() == [1, 1, 1]
  for node in rig.ring.nodes {
    expect node.started_at is some(at) and (at - start).abs() <= 50
  }

  expect [0, 1, 2].map(joint => rig.driver.position(joint)) == [100, -200, 300]
}

test "a movement starts seven periods after its release, whatever the period" {
  period_ns = each(some_periods)
  var rig = Rig.ready(3, settings: Settings { period_ns })
  _ = rig.driver.move_to([1, 2, 3])
  rig.run(2)
  expect rig.driver.state() == :released(1, rig.start_time())
  rig.run(8)
  for node in rig.ring.nodes {
    expect node.started_at is some(at) and (at - rig.start_time()).abs() <= 50
  }
}

test "the largest ring moves together, whole or broken" {
  var rig = Rig.ready(frame.max_joints)
  if each(false, true) { rig.ring.break_link(100) }
  targets = List.filled_by(frame.max_joints, joint => i32(joint))
  _ = rig.driver.move_to(targets)
  rig.run(10)
  expect rig.positions() == targets
  for node in rig.ring.nodes {
    expect node.starts == 1 and node.started_at is some(at) and (at - rig.start_time()).abs() <= 100
  }
}

test "if one joint misses the release, no joint starts, even if the hold is lost too" {
  period_ns = each(some_periods)
  var rig = Rig.ready(3, settings: Settings { period_ns })
  rig.ring.break_link(2)
  _ = rig.driver.move_to([1, 2, 3])
  rig.run()
  rig.period = each(period_ns, period_ns * 29 / 10)
  rig.ring.garble(3, :a, frames: 100)
  rig.run(2)
  expect rig.ring.nodes.map(node => node.controller.phase)[..2] == [:released, :released]
  expect rig.driver.state() == :holding(:unreachable(2))
  if each(false, true) { rig.ring.garble(0, :b, frames: 100) }
  rig.run(12)
  expect rig.starts() == [0, 0, 0]
}

// A movement is due, and the cycle that's `periods_left` before its instant has just ended. With 8
// left it's staged, and with 7 it has been released.
fn rig_with(periods_left: Size, seed: Int = 0) -> Rig {
  var rig = Rig.ready(3, seed)
  _ = rig.driver.move_to([90_000, 90_000, 90_000])
  rig.run_through(-periods_left)
  rig
}

// For how many periods each joint moved, to the nearest, or none if it never started. A motor turns
// 1,000 counts in a period.
fn Rig.periods_moved(self, command: Size = 1) -> List<Int?> {
  @ring.nodes.map(node => if node.starts >= command {
    (Int(node.position) + 500) / 1000
  } else {
    none
  })
}

type Fault =
  | restart
  | cut_off
  | hold
  | hold_in_an_early_cycle
  | hold_that_one_joint_misses
  | restart_with_the_worst_losses

fn outcome(fault: Fault, periods_left: Size) -> List<Int?> {
  var rig = rig_with(periods_left)
  suffer(edit rig, fault)
  rig.periods_moved()
}

fn suffer(edit rig: Rig, fault: Fault) {
  match fault {
    :restart => rig.ring.restart_joint(1)
    :cut_off => for link in [1, 2] { rig.ring.break_link(link) }
    :hold => rig.driver.hold()
    :hold_in_an_early_cycle => {
      rig.driver.hold()
      rig.ring.wait(rig.time_to_tick() - 1000)
      rig.cycle()
      rig.ring.wait(10_000)
    }
    :hold_that_one_joint_misses => {
      rig.driver.hold()
      rig.ring.garble(1, :b, frames: 100)
      rig.ring.garble(2, :a, frames: 100)
    }
    :restart_with_the_worst_losses => {
      // For two cycles the joints hear the release, and their answers are lost. Then the hold is.
      rig.ring.restart_joint(1)
      rig.ring.garble(3, :b, frames: 2)
      rig.ring.garble(0, :a, frames: 2)
      rig.run(2)
      rig.ring.garble(0, :b, frames: 100)
      rig.ring.garble(3, :a, frames: 100)
    }
  }

  rig.run(20)
  expect rig.driver.state() is :holding(_)
}

test outcome {
  :restart, 3                       => [none, none, none]
  :restart, 2                       => [0, none, 0]
  :restart, 1                       => [1, none, 1]
  :cut_off, 4                       => [none, none, none]
  :cut_off, 3                       => [none, 0, none]
  :cut_off, 2                       => [0, 1, 0]
  :cut_off, 1                       => [1, 2, 1]
  :hold, 2                          => [none, none, none]
  :hold, 1                          => [0, 0, 0]
  :hold_in_an_early_cycle, 2        => [none, none, none]
  :hold_in_an_early_cycle, 1        => [none, 0, 0]
  :hold_that_one_joint_misses, 4    => [none, none, none]
  :hold_that_one_joint_misses, 3    => [none, 0, none]
  :hold_that_one_joint_misses, 1    => [0, 2, 0]
  :restart_with_the_worst_losses, 6 => [none, none, none]
  :restart_with_the_worst_losses, 5 => [0, none, 0]
  :restart_with_the_worst_losses, 1 => [4, none, 4]
}

test "a late fault does to a later leg just what it does to a plain move" {
  fault = each(Fault.all)
  periods_left = each(1..=7)
  var rig = Rig.ready(3)
  _ = rig.driver.follow([
    Waypoint { targets: [0, 0, 0], periods: 20 },
    Waypoint { targets: [90_000, 90_000, 90_000], periods: 90 },
  ])

  rig.run_through(20 - periods_left)
  suffer(edit rig, fault)
  expect rig.periods_moved(command: 2) == outcome(fault, periods_left)
}

test "whatever is lost, an early fault starts no joint, and a late one is soon stopped" (
  seed: Int,
) {
  var rng = random.new(seed)
  for periods_left in 1..=8 {
    for fault in [Fault.restart, :cut_off, :hold] {
      var rig = rig_with(periods_left, seed)
      joint = rng.below(3)
      match fault {
        :restart => rig.ring.restart_joint(joint)
        :cut_off => for link in [joint, joint + 1] { rig.ring.break_link(link) }
        else => rig.driver.hold()
      }

      rig.run_with_losses(periods_left + 1, edit rng)
      expect rig.driver.state() is :holding(_)
      rig.run_with_losses(10, edit rng)
      expect rig.positions().all(position => position < 5000)
      if periods_left > if fault is :hold { 3 } else { 5 } { expect rig.starts() == [0, 0, 0] }
    }
  }
}

// Joint 1's drift jumps by `ppm`, which adds that many nanoseconds in a period, just after the
// cycle that's `periods_left` before a movement's instant. Returns how early that joint starts, or
// none if no joint does. Unless it `is_measured`, its clock isn't for as long as the driver allows.
fn early_start(ppm: Int, periods_left: Size, is_measured: Bool, command_cycle: Size = 40) -> Int? {
  var rig = Rig.new(Ring.new([Crystal {}, Crystal {}, Crystal {}], [900, 900, 900, 900]))
  instant = command_cycle + periods_to_start
  for cycle in 1..=instant + 2 {
    rig.run()
    if cycle == 8 { rig.driver.resume() }
    if cycle == command_cycle {
      _ = rig.driver.move_to([1, 2, 3]) catch :holding {}
    }

    if cycle == instant - periods_left { rig.ring.set_drift(1, ppm * 1000) }
    if cycle == instant - 11 and not is_measured {
      rig.ring.mend_link(0, 20_000)
      rig.ring.garble(1, :a, frames: 100)
    }
  }

  if rig.starts() == [0, 0, 0] { return none }
  instant * period - (rig.ring.nodes[1].started_at else panic("the others started without it"))
}

test early_start {
  120, 7, true  => 470
  130, 7, true  => 508
  200, 5, true  => 724
  200, 6, true  => none
  5000, 2, true => 9914
  5000, 3, true => none
  40, 13, false => 471
  45, 13, false => 530
}

test "a jump in drift of up to 120 ppm, or 40 if it isn't measured, keeps a start in tolerance" {
  (ppm, is_measured, command_cycle) = each((120, true, 10), (120, true, 40), (40, false, 40))
  sign = each(-1, 1)
  for periods_left in 1..=command_cycle + 1 {
    early = early_start(sign * ppm, periods_left, is_measured, command_cycle)
    expect early is some(ns) and ns.abs() <= 500
  }
}

test "a larger jump shifts a start by up to 4 periods' worth, or 12 if it isn't measured" {
  ppm = each(130, 150, 170, 200, 300, 499, 600, -130, -170, -200)
  (is_measured, worth) = each((true, 4), (false, 12))
  for periods_left in 1..=25 {
    if early_start(ppm, periods_left, is_measured) is some(ns) {
      expect ns.abs() <= worth * ppm.abs()
    }
  }
}

// The driver's last cycle comes 4 µs before its tick, with `periods_left` before the instant.
fn starts_if_the_driver_dies(periods_left: Size) -> List<Size> {
  var rig = rig_with(periods_left + 1)
  rig.ring.wait(rig.time_to_tick() - 4000)
  rig.cycle()
  rig.ring.wait(10 * period)
  expect rig.phases() == [:tripped, :tripped, :tripped]
  rig.starts()
}

test starts_if_the_driver_dies {
  4 => [0, 0, 0]
  3 => [1, 1, 0]
  2 => [1, 1, 1]
}
