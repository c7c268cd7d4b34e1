// Rules 8, 10 and 11: the joints keep in step along a path, each leg starts on time, and a joint
// that strays holds the arm. Times are in periods after the first leg's start.

import ../jointring { Reason, Settings, Waypoint }
import ../simulation { Crystal, Ring }
import ./support/paths { expect_three_legs, one_leg, rig_on, three_legs }
import ./support/rig { Rig }

const period = 1_000_000

test "the joints keep in step along a leg, and the arm is ready when it's over" (seed: Int) {
  var rig = rig_on(one_leg, seed)
  for cycle in -8..100 {
    expect rig.driver.state() is :following and not rig.driver.has_arrived()
    rig.run_through(cycle)
    expect rig.driver.move_to([0, 0, 0]) fails :busy
    expect rig.driver.follow(one_leg) fails :busy
    if cycle == 25 {
      rig.run_to(25.5)
      rig.expect_near([12_750, 1275, 127])
    }
  }

  rig.run_to(100.0)
  expect rig.positions() == [50_000, 5000, 500] and rig.driver.state() is :following
  rig.run_through(101)
  expect rig.driver.state() is :ready and rig.driver.has_arrived()
}

test "each leg starts as the one before ends, whatever the period" {
  var rig = rig_on(three_legs, settings: Settings { period_ns: each(period, 7 * period) })
  expect_three_legs(edit rig)
}

test "a path ends on time though the two halves of the ring never answer in the same cycle" {
  var rig = rig_on(three_legs)
  rig.ring.break_link(2)
  rig.run_through(-8)
  for cycle in -7..=81 {
    if cycle % 2 == 0 { rig.ring.garble(0, :a) } else { rig.ring.garble(3, :b) }
    rig.run()
    expect (rig.driver.state() is :ready) == (cycle == 81)
  }

  expect rig.positions() == [0, 0, 0] and rig.starts() == [3, 3, 3]
}

test "a long leg goes by the driver's time, and not by each joint's crystal" {
  crystals = [Crystal { drift_ppb: 100_000 }, Crystal { drift_ppb: -100_000 }]
  var rig = Rig.ready_on(Ring.new(crystals, [500, 600, 700], jitter: 4))
  _ = rig.driver.follow([Waypoint { targets: [6_000_000, 6_000_000], periods: 60_000 }])
  rig.run_to(30_000.0)
  rig.expect_near([3_000_000, 3_000_000])
  rig.run_through(60_001)
  expect rig.driver.has_arrived() and rig.positions() == [6_000_000, 6_000_000]
}

test "the longest path of the shortest legs runs to its end, and so does one on the largest ring" {
  (joints, legs) = each((7, 1000), (254, 4))
  var rig = rig_on(List.filled_by(legs, leg => Waypoint {
    targets: List.filled(joints, i32(if leg % 2 == 0 { 18_000 } else { 0 })),
    periods: 20,
  }))

  rig.run_through(20 * legs + 1)
  expect rig.driver.has_arrived() and rig.positions().all(position => position == 0)
  rig.expect_started(legs, at: 20 * (legs - 1))
}

test "a path waits for a plain move to arrive, and begins at its target" {
  var rig = Rig.ready(3)
  home = [Waypoint { targets: [0, 0, 0], periods: 100 }]

  // The second one is still 80 counts short when it counts as having arrived.
  target = each(i32(50_000), 50_080)
  _ = rig.driver.move_to([target, 5000, 500])
  expect rig.driver.follow(home) fails :busy
  rig.run_through(49)
  expect rig.driver.follow(home) fails :not_arrived
  rig.run_through(50)
  expect rig.driver.follow(home) == 2
  rig.run_to(59.0 + 50.0)
  rig.expect_near([target / 2, 2500, 250])
}

test "a path or a plain move can come after a path" {
  var rig = rig_on(three_legs)
  rig.run_through(81)
  expect rig.driver.follow(one_leg) == 4
  rig.run_to(90.0 + 50.0)
  rig.expect_near([25_000, 2500, 250])
  rig.run_through(191)
  expect rig.driver.move_to([49_500, 4500, 0]) == 5
  rig.run_to(200.6)
  expect rig.positions() == [49_500, 4500, 0] and rig.driver.state() is :ready
}

test "a jammed joint holds the arm, and doesn't move when it's freed" {
  var rig = rig_on(one_leg)
  rig.run_to(10.5)
  rig.ring.jam_motor(0)
  rig.run_through(11)
  expect rig.driver.state() == :holding(:strayed(0))
  rig.run_through(15)
  rig.expect_near([5250, 600, 60])
  stopped_at = rig.positions()
  rig.ring.free_motor(0)
  rig.driver.resume()
  rig.run(100)
  expect rig.positions() == stopped_at and rig.driver.has_arrived()
}

test "a joint may be the allowance off its path, on either side, and no further" {
  allowance = each(u32(30), 100, 150)
  beyond = each(0, 1)
  far = i32(each(-1, 1) * (Int(allowance) + beyond))

  // It's furthest off at the very end, when the arm would otherwise be ready.
  var rig = rig_on([Waypoint { targets: [0, 0, far], periods: 20 }], 0, Settings { allowance })
  rig.ring.jam_motor(2)
  rig.run_through(19)
  expect rig.driver.state() is :following
  rig.run_through(21)
  expect rig.driver.state() == if beyond == 0 { :ready } else { :holding(:strayed(2)) }
}

test "a joint is judged on its own leg while the next one is staged and released" {
  jammed = each(20..58)
  var rig = rig_on(three_legs)
  rig.run_to(F64(jammed) + 0.25)
  rig.ring.jam_motor(1)
  rig.run_through(jammed + 1)
  expect rig.driver.state() == :holding(:strayed(1))
}

test "a joint is judged at the moment of its report, however late in the cycle that is" {
  // A frame takes 400 µs to get round, in which a joint moves 400 counts.
  var ring = Ring.typical(3)
  for link in 0..=3 { ring.mend_link(link, 100_000) }
  var rig = Rig.ready_on(ring, Settings { allowance: 2 })
  if each(false, true) { rig.ring.break_link(each(1, 2)) }
  _ = rig.driver.follow([
    Waypoint { targets: [20_000, -20_000, 7], periods: 20 },
    Waypoint { targets: [0, 0, 0], periods: 20 },
  ])

  rig.run_through(41)
  expect rig.driver.has_arrived() and rig.starts() == [2, 2, 2]
}

test "a joint that restarts or loses its clock is named for that, and not for straying" {
  var rig = rig_on(one_leg)
  rig.run_to(10.5)
  reason = each(Reason.tripped(1), :misaligned(1))
  if reason is :tripped(_) { rig.ring.restart_joint(1) } else { rig.ring.set_drift(1, 500_000_000) }
  rig.ring.jam_motor(0)
  rig.run()
  expect rig.driver.state() == :holding(reason)
}

test "a joint that's cut off stops mid-leg, and a new path begins where the joints stopped" {
  var rig = rig_on(three_legs)
  rig.run_to(30.5)
  for link in [1, 2] { rig.ring.break_link(link) }
  rig.run_through(34)
  expect rig.driver.state() == :holding(:unreachable(1)) and rig.driver.last_leg_started() == 1
  rig.expect_near([2000, -1400, 180])
  stopped_at = rig.positions()

  // The third leg had been released, and is dropped.
  for link in [1, 2] { rig.ring.mend_link(link) }
  rig.run(10)
  rig.driver.resume()
  rig.run_through(100)
  expect rig.positions() == stopped_at and rig.starts() == [2, 2, 2]
  expect rig.driver.has_arrived() and rig.driver.last_leg_started() == 1

  _ = rig.driver.follow([Waypoint { targets: [0, 0, 0], periods: 20 }])
  expect rig.driver.last_leg_started() is none
  rig.run_to(109.0 + 10.0)
  rig.expect_near([1000, -700, 90])
}

test "a hold at any point drops the rest of the path, and keeps the last leg that was reported" {
  var rig = rig_on(three_legs)
  cycle = each(-9..80)
  rig.run_through(cycle)
  last_leg = [0, 20, 60].find_last_where(start => start <= cycle)
  expect rig.driver.last_leg_started() == last_leg

  // Before the first cycle, the joints still confirm the hold that the arm began with.
  rig.driver.hold()
  if cycle > -9 { rig.run() }
  (stopped_at, starts) = (rig.positions(), rig.starts())
  rig.driver.resume()
  rig.run(100)
  expect rig.positions() == stopped_at and rig.starts() == starts
  expect rig.driver.has_arrived() and rig.driver.last_leg_started() == last_leg
}

test "the last leg outlasts its path and any refusal, but not the next move" {
  var rig = rig_on(three_legs)
  rig.run_through(90)
  expect rig.driver.move_to([1]) fails :wrong_target_count
  expect rig.driver.follow([]) fails :wrong_waypoint_count
  expect rig.driver.last_leg_started() == 2
  _ = rig.driver.move_to([1, 2, 3])
  expect rig.driver.last_leg_started() is none
  rig.run(12)
  expect rig.driver.last_leg_started() is none
}

test "a leg counts as started once every joint has said so, even as the arm holds" {
  var rig = rig_on(three_legs)
  rig.ring.break_link(2)
  rig.run_through(19)
  rig.ring.garble(3, :b)
  rig.run()
  expect rig.driver.last_leg_started() == 0
  rig.ring.restart_joint(0)
  rig.run()
  expect rig.driver.state() == :holding(:tripped(0)) and rig.driver.last_leg_started() == 1
}

// Runs a cycle that many nanoseconds after the first leg's start.
fn Rig.cycle_at(edit self, time: Int) {
  @ring.wait(@start_time() + time - @ring.time)
  @cycle()
}

test "a leg is released up to seven periods ahead, and after that the path has run late" {
  var rig = rig_on(three_legs)
  rig.run_through(-1)

  // The cycles come slowly, and the answers to every other one are lost. So the second leg, which
  // is due at 20, isn't confirmed until 10.6.
  for cycle, time in [1_900_000, 4_800_000, 7_700_000, 10_600_000] {
    if cycle % 2 == 0 {
      rig.ring.garble(3, :b)
      rig.ring.garble(0, :a)
    }

    rig.cycle_at(time)
  }

  is_late = each(false, true)
  rig.cycle_at(13 * period + if is_late { 1 } else { 0 })
  expect rig.phases().all(phase => phase == if is_late { :holding } else { :released })
  rig.run_through(30)
  if is_late {
    expect rig.driver.state() == :holding(:late) and rig.starts() == [1, 1, 1]
    rig.expect_near([1300, -2600, 0])
  } else {
    rig.expect_started(2, at: 20)
  }
}

test "a path begins at the last one's final waypoint, even for a joint that didn't get there" {
  var rig = Rig.ready_on(Ring.typical(3), cycles: 20)
  rig.ring.jam_motor(2)
  _ = rig.driver.follow([Waypoint { targets: [0, 0, 80], periods: 20 }])
  rig.run(40)
  expect rig.driver.has_arrived() and rig.driver.position(2) == 0

  too_far = [Waypoint { targets: [0, 0, -19_921], periods: 20 }]
  expect rig.driver.follow(too_far) fails :bad_waypoint(0, :too_fast(2))
  rig.ring.free_motor(2)
  _ = rig.driver.follow([Waypoint { targets: [0, 0, 20_080], periods: 20 }])
  rig.run(40)
  expect rig.driver.has_arrived() and rig.positions() == [0, 0, 20_080]
}
