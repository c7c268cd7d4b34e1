// Aligning the joints' clocks, and holding the arm when one isn't aligned.

import ../jointring { Settings }
import ../simulation { Crystal, Ring }
import ./support/clocks { quiet_rig, settled_rig }
import ./support/rig { Rig }

test "clocks that start far apart are aligned in eight cycles" (seed: Int) {
  var rig = Rig.new(Ring.typical(7, seed))
  rig.run(7)
  expect not rig.driver.is_aligned(0)
  rig.run()
  rig.expect_aligned(within: 25)
}

test "a clock has no error until there's a line to measure it against" {
  var rig = Rig.new(Ring.typical(1))
  rig.run()
  expect rig.driver.clock_error_ns(0) is none
  rig.run()
  expect rig.driver.clock_error_ns(0) is not none
}

test "clocks are aligned at short and long periods, and with poor crystals" {
  crystals = [Crystal { start: 1 << 59, drift_ppb: 2_000_000 }, Crystal { drift_ppb: -2_000_000 }]
  period_ns = each(10_000, 1_000_000, 1_000_000_000)
  var rig = Rig.new(Ring.new(crystals, [500, 600, 700], jitter: 4), Settings { period_ns })
  rig.run(20)
  rig.expect_aligned(within: 25)
}

test "clocks stay aligned through a break, and a repair with a longer cable" {
  var rig = settled_rig()
  link = each(0..=7)
  rig.ring.break_link(link)
  for cycle in 0..60 {
    if cycle == 30 { rig.ring.mend_link(link, 20_000) }
    rig.run()
    rig.expect_aligned(within: 25)
  }
}

test "a slow change of drift is followed" {
  var rig = Rig.new(Ring.new([Crystal {}], [500, 500], jitter: 4))
  rig.run(20)
  for step in 0..300 {
    rig.ring.set_drift(0, step * 100)
    rig.run()
    rig.expect_aligned(within: 25)
  }
}

test "a clock that jumps isn't trusted until it has settled again" {
  var rig = settled_rig()
  if each(true, false) { rig.ring.restart_joint(3) } else { rig.ring.set_drift(3, 5_000_000) }
  rig.run()
  expect not rig.driver.is_aligned(3) and rig.driver.is_aligned(2)
  rig.run(7)
  rig.expect_aligned(within: 25)
}

test "the arm holds when a clock leaves the tolerance in the settings" {
  tolerance_ns = each(u32(50), 500, 20_000)
  percent = each(-110, -90, 90, 110)
  var rig = quiet_rig(Settings { tolerance_ns })
  match each(0..3) {
    0 => {}
    1 => rig.ring.break_link(each(0..=2))
    else => rig.ring.garble(0, :a)
  }

  // Each 1,000 parts per billion add a nanosecond by the next cycle.
  rig.ring.set_drift(1, 1000 * Int(tolerance_ns) * percent / 100)
  rig.run()
  expect rig.driver.state() == if percent.abs() < 100 { :ready } else { :holding(:misaligned(1)) }
}

test "a clock is trusted for nine periods without a measurement, whatever the period" {
  var rig = quiet_rig(Settings { period_ns: each(100_000, 1_000_000, 7_000_000) })
  rig.ring.mend_link(2, 5000)
  rig.ring.garble(0, :a, frames: 100)
  rig.run(9)
  expect rig.driver.state() is :ready
  rig.run()
  expect rig.driver.state() == :holding(:misaligned(0))
}

test "clocks stay aligned though a cable breaks between the two frames of every cycle" {
  var rig = quiet_rig(Settings {})
  link = each(0..=2)
  for _ in 0..30 {
    rig.ring.mend_link(link)

    // End a's frame takes 1,500 ns, and is just past the link when it breaks.
    rig.ring.break_link(link, after: rig.time_to_tick() + 500 * (link + 1) + 1)
    rig.run()
    expect rig.driver.wiring is :unknown
    rig.expect_aligned(within: 0)
  }
}
