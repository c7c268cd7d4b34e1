// A cable that works in only one direction, as "A lost direction" in NOTES.md has it. The arm goes
// on (rule 5), and its joints start together but for changes of delay that can't be seen (rule 4).

import random
import ../frame { End }
import ../jointring { Settings, Waypoint }
import ../simulation { Crystal, Ring }
import ./support/clocks { quiet_rig, settled_rig, steady_rig }
import ./support/paths { rig_on }
import ./support/rig { Rig }

test "when one frame is lost, the other still collects every position" {
  var rig = Rig.new(Ring.typical(3))
  rig.ring.garble(each(0..=3), each(End.all))
  rig.run()
  expect rig.driver.wiring is :unknown
  for joint in 0..3 { expect rig.driver.position(joint) == 0 }
}

test "a path goes on if a broken cable comes back working in only one direction" {
  var rig = rig_on([Waypoint { targets: [10_000, 0, 0], periods: 1000 }])
  link = each(0..=3)
  rig.run_to(10.0)
  rig.ring.break_link(link)
  rig.run(each(1, 100))
  rig.ring.mend_link(link)
  rig.ring.garble(link, each(End.all), frames: 10_000)
  rig.run_to(500.0)
  expect rig.driver.state() == :following
  rig.expect_near([5000, 0, 0])
  rig.run_through(1001)
  expect rig.driver.has_arrived() and rig.positions() == [10_000, 0, 0]

  _ = rig.driver.move_to([0, 5, 5])
  rig.run(25)
  rig.expect_started(2, at: 1010)
  expect rig.driver.has_arrived() and rig.positions() == [0, 5, 5]
}

test "a link that comes back one way has no delay until it has been measured both ways" {
  var rig = steady_rig()
  rig.run()
  rig.ring.break_link(1)
  rig.run()
  rig.ring.mend_link(1)
  rig.ring.garble(1, :a, frames: 20)
  rig.run(20)
  expect rig.delays() == [310, none, 9000, 702]
  rig.run()
  expect rig.delays() == [310, 45, 9000, 702]
}

test "the known delays keep clocks aligned while one direction is lost" {
  var rig = settled_rig()
  rig.ring.garble(4, each(End.all), frames: 100)
  rig.ring.set_drift(5, 0)
  rig.run(100)
  expect rig.driver.wiring is :unknown
  rig.expect_aligned(within: 25)
}

test "with one direction lost, the delays must add up to within the tolerance in the settings" {
  tolerance_ns = each(u32(50), 400, 20_000)
  change = each(-1, 1) * (Int(tolerance_ns) + each(0, 1))
  var rig = quiet_rig(Settings { tolerance_ns })
  rig.ring.mend_link(2, 30_000)
  rig.run()
  rig.ring.mend_link(2, 30_000 + change)
  rig.ring.garble(0, :a, frames: 100)
  rig.run(12)
  expect rig.driver.is_aligned(0) == (change.abs() <= tolerance_ns)
}

test "clocks aren't trusted on delays that no longer add up" {
  var rig = settled_rig()
  rig.ring.mend_link(2, 5000)
  rig.ring.garble(4, :a, frames: 100)
  rig.run(10)
  for joint in 0..7 { expect not rig.driver.is_aligned(joint) }
}

test "a link's delay is remembered through two breaks, but only one link's is relied on" {
  var rig = quiet_rig(Settings {})
  for link in [1, 2] { rig.ring.break_link(link) }
  rig.run()
  rig.ring.mend_link(2)
  is_measured_between = each(false, true)
  if is_measured_between { rig.run() }
  rig.ring.mend_link(1)
  rig.ring.garble(1, :a, frames: 100)
  rig.run(20)
  for joint in 0..2 { expect rig.driver.is_aligned(joint) == is_measured_between }
}

test "a link that was never measured holds the arm if it comes back one way" {
  var ring = Ring.typical(3)
  ring.break_link(1)
  var rig = Rig.ready_on(ring, Settings { joints: 3 }, cycles: 20)
  rig.ring.mend_link(1)
  rig.ring.garble(1, :a, frames: 1000)
  rig.run(9)
  expect rig.driver.state() is :ready
  rig.run()
  expect rig.driver.state() == :holding(:misaligned(0))
  rig.run(100)
  expect rig.driver.resume() fails :misaligned(0)

  rig.ring.mend_link(1)
  rig.run()
  rig.driver.resume()
  expect rig.driver.state() is :ready
}

test "a clock that jumps with one direction lost is aligned once the cable is mended or pulled" {
  var rig = settled_rig()
  rig.ring.garble(4, each(End.all), frames: 100)
  rig.ring.restart_joint(3)
  rig.run(20)
  expect not rig.driver.is_aligned(3) and rig.driver.is_aligned(2)
  if each(true, false) { rig.ring.mend_link(4) } else { rig.ring.break_link(4) }
  rig.run(8)
  rig.expect_aligned(within: 25)
}

test "a joint that restarts while its clock can't be measured isn't left behind" {
  var rig = Rig.ready(3)
  rig.driver.hold()
  rig.ring.break_link(0)
  rig.run()

  // The new cable only works one way, so if it's another length, its delay stays unknown.
  rig.ring.mend_link(0, each(rig.ring.delay(0), 5000))
  rig.ring.garble(0, :a, frames: 100)
  rig.ring.restart_joint(1)
  rig.run()
  expect not rig.driver.is_aligned(1) and rig.driver.is_aligned(0)
  expect rig.driver.resume() fails :misaligned(1)
}

// Asks for one movement, as soon as the driver allows it, and judges it by the true time.
fn Rig.expect_one_movement_or_none(edit self) {
  var is_asked = false, instant = 0
  for _ in 0..25 {
    if not is_asked {
      @driver.resume() catch _ {}
      is_asked = @driver.state() is :ready
      if is_asked { _ = @driver.move_to([1, 2, 3]) }
    }

    @run()
    if @driver.state() is :released(_, start) { instant = start }
    for joint in 0..3 {
      if @driver.is_aligned(joint) and @driver.position(joint) is not none {
        expect @ring.clock_error(joint).abs() <= 100
      }
    }
  }

  if @starts() == [0, 0, 0] { return }
  for node in @ring.nodes {
    expect node.started_at is some(at) and (at - instant).abs() <= 100
  }
}

test "a broken cable that comes back one way, with any delay, shifts no start" {
  ring = Ring.new([Crystal {}, Crystal {}, Crystal {}], [900, 900, 900, 900])
  var rig = Rig.ready_on(ring, cycles: 30)
  link = each(0..=3)
  rig.ring.break_link(link)
  rig.run()
  rig.ring.mend_link(link, 900 + each(-800, -480, 0, 200, 480, 501, 5000))
  rig.ring.garble(link, each(End.all), frames: 100)
  rig.run(each(0, 3, 8, 20))
  rig.expect_one_movement_or_none()
}

test "while one direction is lost, a clock isn't aligned anew on delays that are wrong" {
  var rig = Rig.new(Ring.new([Crystal {}, Crystal {}, Crystal {}], [500, 20_000, 500, 20_000]))
  rig.run(10)
  if each(true, false) {
    // Two cables are swapped, so the delays still add up.
    rig.ring.mend_link(0, 20_000)
    rig.ring.mend_link(1, 500)
  } else {
    // The second restart passes for a drift, which skews the delays on each side of the joint.
    for before_tick in [10_000, 800_000] {
      rig.ring.wait(rig.time_to_tick() - before_tick)
      rig.ring.restart_joint(1)
      rig.run()
    }
  }

  rig.ring.garble(0, :a, frames: 100)
  rig.run(10)
  rig.expect_one_movement_or_none()
}

// Upsets the ring before a cycle. Only one direction is ever lost.
fn Rig.upset(edit self, lost: End, edit rng: random.Rng) {
  @ring.wait(rng.below(@time_to_tick()))
  if rng.below(3) == 0 { @ring.restart_joint(rng.below(3)) }
  if rng.below(3) == 0 {
    @ring.break_link(rng.below(4))
  } else {
    var delays = List.filled_by(4, link => @ring.delay(link))
    if rng.below(2) == 0 { rng.shuffle(edit delays) }
    for link, delay in delays { @ring.mend_link(link, delay) }
    if rng.below(2) == 0 { @ring.garble(rng.below(4), lost, frames: 100) }
  }
}

test "whatever happened during a hold, the next movement starts everywhere on time, or nowhere" (
  seed: Int,
) {
  var rng = random.new(seed)
  for lost in End.all {
    // The cables differ by more than the tolerance, so none can pass for another.
    var rig = Rig.new(Ring.typical(3, seed))
    for link, delay in [500, 3000, 9000, 20_000] { rig.ring.mend_link(link, delay) }
    rig.run(10)
    for _ in 0..3 {
      rig.upset(lost, edit rng)
      rig.run()
    }

    rig.expect_one_movement_or_none()
  }
}

// With one direction lost, a change of delay that's within the tolerance passes for one of clocks.
test "a change of delay that the driver can't see shifts a start by up to a quarter more" {
  var worst = 0
  for periods_before in 0..20 {
    var rig = Rig.ready_on(Ring.new([Crystal {}], [900, 900]), cycles: 30)
    rig.ring.garble(1, :a, frames: 100)
    rig.ring.mend_link(0, 900 + 480)
    rig.run(periods_before)
    _ = rig.driver.move_to([1])
    rig.run(10)
    started_at = rig.ring.nodes[0].started_at else panic("it didn't start")
    worst = max(worst, (started_at - rig.start_time(periods_before)).abs())
  }

  expect 500 < worst <= 480 * 5 / 4
}

test "small changes of delay that cancel out are never seen while one direction is lost" {
  var rig = Rig.ready_on(Ring.new([Crystal {}, Crystal {}], [500, 20_000, 500]), cycles: 30)
  is_lost = each(false, true)
  if is_lost { rig.ring.garble(2, :a, frames: 1000) }
  for step in 1..=100 {
    rig.ring.mend_link(0, 500 + 50 * step)
    rig.ring.mend_link(1, 20_000 - 50 * step)
    rig.run()
  }

  _ = rig.driver.move_to([1, 2])
  rig.run(10)
  expect rig.ring.nodes.map(node => node.started_at)
    == [rig.start_time(100) + if is_lost { 5193 } else { 0 }, rig.start_time(100)]
}
