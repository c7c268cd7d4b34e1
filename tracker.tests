import ./tests/support/rig { Rig }
import ./simulation { Crystal, Ring }

// Judges by the simulation's true time, and not only by the driver's own measure.
fn Rig.expect_aligned(self, within: Int) {
  for joint in 0..@driver.joint_count {
    expect @driver.is_aligned(joint)
    expect @ring.clock_error(joint).abs() <= within
    expect @driver.clock_error_ns(joint) is some(error) and error.abs() <= within
  }
}

fn settled_rig(seed: Int = 0) -> Rig {
  var rig = Rig.new(Ring.typical(7, seed))
  rig.run(20)
  rig
}

test "clocks that start far apart are aligned in eight cycles" (seed: Int) {
  var rig = Rig.new(Ring.typical(7, seed))
  rig.run(7)
  expect not rig.driver.is_aligned(0)
  rig.run()
  rig.expect_aligned(within: 25)
}

test "a clock has no error until there's a line to measure it against" {
  var rig = Rig.new(Ring.typical(1))
  rig.run()
  expect rig.driver.clock_error_ns(0) is none
  rig.run()
  expect rig.driver.clock_error_ns(0) is not none
}

test "clocks are aligned at short and long periods, and with poor crystals" {
  crystals = [Crystal { start: 1 << 59, drift_ppb: 2_000_000 }, Crystal { drift_ppb: -2_000_000 }]
  period_ns = each(10_000, 1_000_000, 1_000_000_000)
  var rig = Rig.new(Ring.new(crystals, [500, 600, 700], jitter: 4), Settings { period_ns })
  rig.run(20)
  rig.expect_aligned(within: 25)
}

test "clocks stay aligned through a break, and a repair with a longer cable" {
  var rig = settled_rig()
  link = each(0..=7)
  rig.ring.break_link(link)
  for cycle in 0..60 {
    if cycle == 30 { rig.ring.mend_link(link, 20_000) }
    rig.run()
    rig.expect_aligned(within: 25)
  }
}

test "a slow change of drift is followed" {
  var rig = Rig.new(Ring.new([Crystal {}], [500, 500], jitter: 4))
  rig.run(20)
  for step in 0..300 {
    rig.ring.set_drift(0, step * 100)
    rig.run()
    rig.expect_aligned(within: 25)
  }
}

test "a clock that jumps isn't trusted until it has settled again" {
  var rig = settled_rig()
  if each(true, false) { rig.ring.restart_joint(3) } else { rig.ring.set_drift(3, 5_000_000) }
  rig.run()
  expect not rig.driver.is_aligned(3) and rig.driver.is_aligned(2)
  rig.run(7)
  rig.expect_aligned(within: 25)
}

test "a clock stays trusted just while its stamp is within the tolerance of the frame's trip" {
  (stamp, is_possible) = each((499, false), (500, true), (3500, true), (3501, false))
  var tracker = Tracker.new()
  for cycle in 0..20 { tracker.observe(cycle * 1_000_000, 70_000, Settings {}) }
  tracker.check(20_070_000 + stamp, Trip { sent: 20_001_000, received: 20_003_000 }, 500)
  expect tracker.is_settled() == is_possible
}

test "a sample is trusted up to the tolerance in the settings, and no further" {
  settings = Settings { tolerance_ns: each(u32(0), 50, 500, 20_000) }
  beyond = each(0, 1)
  error = each(-1, 1) * (Int(settings.tolerance_ns) + beyond)
  var tracker = Tracker.new()
  for cycle in 0..20 { tracker.observe(cycle * 1_000_000, 70_000, settings) }
  tracker.observe(20_000_000, 70_000 + error, settings)
  expect tracker.error == error and tracker.is_settled() == (beyond == 0)
}

// Its clocks have settled and don't drift, and its arm is ready.
fn quiet_rig(settings: Settings) -> Rig {
  Rig.ready_on(Ring.new([Crystal {}, Crystal {}], [500, 500, 500]), settings, cycles: 20)
}

test "the arm holds when a clock leaves the tolerance in the settings" {
  tolerance_ns = each(u32(50), 500, 20_000)
  percent = each(-110, -90, 90, 110)
  var rig = quiet_rig(Settings { tolerance_ns })
  match each(0..3) {
    0 => {}
    1 => rig.ring.break_link(each(0..=2))
    else => rig.ring.garble(0, :a)
  }

  // Each 1,000 parts per billion add a nanosecond by the next cycle.
  rig.ring.set_drift(1, 1000 * Int(tolerance_ns) * percent / 100)
  rig.run()
  expect rig.driver.state() == if percent.abs() < 100 { :ready } else { :holding(:misaligned(1)) }
}

test "with one direction lost, the delays must add up to within the tolerance in the settings" {
  tolerance_ns = each(u32(50), 400, 20_000)
  change = each(-1, 1) * (Int(tolerance_ns) + each(0, 1))
  var rig = quiet_rig(Settings { tolerance_ns })
  rig.ring.mend_link(2, 30_000)
  rig.run()
  rig.ring.mend_link(2, 30_000 + change)
  rig.ring.garble(0, :a, frames: 100)
  rig.run(12)
  expect rig.driver.is_aligned(0) == (change.abs() <= tolerance_ns)
}

test "a clock is trusted for nine periods without a measurement, whatever the period" {
  var rig = quiet_rig(Settings { period_ns: each(100_000, 1_000_000, 7_000_000) })
  rig.ring.mend_link(2, 5000)
  rig.ring.garble(0, :a, frames: 100)
  rig.run(9)
  expect rig.driver.state() is :ready
  rig.run()
  expect rig.driver.state() == :holding(:misaligned(0))
}

test "the known delays keep clocks aligned while one direction is lost" {
  var rig = settled_rig()
  rig.ring.garble(4, each(frame.End.all), frames: 100)
  rig.ring.set_drift(5, 0)
  rig.run(100)
  expect rig.driver.wiring is :unknown
  rig.expect_aligned(within: 25)
}

test "a clock that jumps with one direction lost is aligned once the cable is mended or pulled" {
  var rig = settled_rig()
  rig.ring.garble(4, each(frame.End.all), frames: 100)
  rig.ring.restart_joint(3)
  rig.run(20)
  expect not rig.driver.is_aligned(3) and rig.driver.is_aligned(2)
  if each(true, false) { rig.ring.mend_link(4) } else { rig.ring.break_link(4) }
  rig.run(8)
  rig.expect_aligned(within: 25)
}

test "clocks stay aligned though a cable breaks between the two frames of every cycle" {
  var rig = quiet_rig(Settings {})
  link = each(0..=2)
  for _ in 0..30 {
    rig.ring.mend_link(link)

    // End a's frame takes 1,500 ns, and is just past the link when it breaks.
    rig.ring.break_link(link, after: rig.time_to_tick() + 500 * (link + 1) + 1)
    rig.run()
    expect rig.driver.wiring is :unknown
    rig.expect_aligned(within: 0)
  }
}

test "a link's delay is remembered through two breaks, but only one link's is relied on" {
  var rig = quiet_rig(Settings {})
  for link in [1, 2] { rig.ring.break_link(link) }
  rig.run()
  rig.ring.mend_link(2)
  is_measured_between = each(false, true)
  if is_measured_between { rig.run() }
  rig.ring.mend_link(1)
  rig.ring.garble(1, :a, frames: 100)
  rig.run(20)
  for joint in 0..2 { expect rig.driver.is_aligned(joint) == is_measured_between }
}

test "clocks aren't trusted on delays that no longer add up" {
  var rig = settled_rig()
  rig.ring.mend_link(2, 5000)
  rig.ring.garble(4, :a, frames: 100)
  rig.run(10)
  for joint in 0..7 { expect not rig.driver.is_aligned(joint) }
}

test "no sample can overflow a tracker" (samples: List<(Time, Offset)>, settings: Settings) {
  var tracker = Tracker.new()
  for (time, offset) in samples {
    tracker.observe(time, offset, settings)
    expect tracker.steering.time == time
  }
}

test "a link that was never measured holds the arm if it comes back one way" {
  var ring = Ring.typical(3)
  ring.break_link(1)
  var rig = Rig.ready_on(ring, Settings { joints: 3 }, cycles: 20)
  rig.ring.mend_link(1)
  rig.ring.garble(1, :a, frames: 1000)
  rig.run(9)
  expect rig.driver.state() is :ready
  rig.run()
  expect rig.driver.state() == :holding(:misaligned(0))
  rig.run(100)
  expect rig.driver.resume() fails :misaligned(0)

  rig.ring.mend_link(1)
  rig.run()
  rig.driver.resume()
  expect rig.driver.state() is :ready
}
