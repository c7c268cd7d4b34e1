// A driver that's plugged into a simulated ring, for the other tests to use.

import random
import ../../frame { End, Phase }
import ../../jointring { Bus, Driver, Settings }
import ../../simulation { Ring }

// Clocks are aligned after eight cycles, so a rig can resume after this many.
const settling_cycles = 10

// A command is staged in the next cycle, is released in the one after, and starts seven periods
// later.
pub const periods_to_start = 2 + 7

// Periods to try a rule with, from short to the longest.
pub const some_periods = [100_000, 1_000_000, 7_000_000, 1_000_000_000]

pub data Rig {
  ring: Ring,
  driver: Driver,
  period: Size,

  // When the first command starts, in periods, if it's given once the rig is ready and isn't
  // delayed.
  first_start: Int = settling_cycles + periods_to_start,
}

pub fn Rig.new(take ring: Ring, settings: Settings = Settings {}) -> Rig {
  driver = with Bus = edit ring { Driver.start(settings) }
  Rig { ring, driver, period: settings.period_ns }
}

// A rig on that ring, whose clocks have settled for that many cycles, and whose arm is ready to
// move.
pub fn Rig.ready_on(
  take ring: Ring,
  settings: Settings = Settings {},
  cycles: Size = settling_cycles,
) -> Rig {
  var rig = Rig.new(ring, settings)
  rig.run(cycles)
  rig.driver.resume()
  rig.first_start = rig.ring.time / rig.period + periods_to_start
  rig
}

// The same on a typical ring.
pub fn Rig.ready(joints: Size, seed: Int = 0, settings: Settings = Settings {}) -> Rig {
  Rig.ready_on(Ring.typical(joints, seed), settings)
}

// The true time of the first command's start, or of that many periods after it.
pub fn Rig.start_time(self, periods_later: Int = 0) -> Int {
  (@first_start + periods_later) * @period
}

pub fn Rig.time_to_tick(self) -> Size { @period - @ring.time % @period }

// Runs a cycle at once, whether or not one is due.
pub fn Rig.cycle(edit self) {
  with Bus = edit @ring { @driver.cycle() }
}

// Runs a cycle on each of the next ticks.
pub fn Rig.run(edit self, cycles: Size = 1) {
  for _ in 0..cycles {
    @ring.wait_for_tick(@period)
    @cycle()
  }
}

// Runs until that many periods after the first command's start. It stops a nanosecond short, so
// that a cycle that's due just then is still to come.
pub fn Rig.run_to(edit self, periods: F64) {
  time = ((F64(@first_start) + periods) * F64(@period)).round().to_int() else panic("too far")
  while @ring.time + @time_to_tick() < time { @run() }
  @ring.wait(time - 1 - @ring.time)
}

// Runs the cycle that's due that many periods after the first command's start, and all before it.
pub fn Rig.run_through(edit self, periods: Int) {
  @run(@first_start + periods - @ring.time / @period)
}

pub fn Rig.positions(self) -> List<i32> { @ring.nodes.map(node => node.position) }

pub fn Rig.starts(self) -> List<Size> { @ring.nodes.map(node => node.starts) }

pub fn Rig.phases(self) -> List<Phase> { @ring.nodes.map(node => node.controller.phase) }

pub fn Rig.expect_no_positions(self) {
  for joint in 0..@driver.joint_count { expect @driver.position(joint) is none }
}

pub fn Rig.delays(self) -> List<u32?> {
  List.filled_by(@driver.joint_count + 1, link => @driver.link_delay_ns(link))
}

pub fn Rig.expect_near(self, positions: [Int]) {
  for joint, position in @positions() { expect (position - positions[joint]).abs() <= 3 }
}

// Every joint has applied that many commands, and the last one at that time.
pub fn Rig.expect_started(self, commands: Size, at: Int) {
  for node in @ring.nodes {
    expect node.starts == commands and node.started_command == commands
    expect node.started_at is some(time) and (time - @start_time(at)).abs() <= 100
  }
}

pub fn Rig.mend_all(edit self) {
  for link in 0..=@ring.nodes.size { @ring.mend_link(link) }
}

// Now and then, does something that an arm has to put up with.
pub fn Rig.disturb(edit self, edit rng: random.Rng) {
  joints = @ring.nodes.size
  link = rng.below(joints + 1)
  match rng.below(80) {
    0 | 1 => @ring.break_link(link)
    2 | 3 => @ring.break_link(link, after: @time_to_tick() + rng.below(8000))
    4..=9 => @ring.garble(link, End.all[rng.below(2)], frames: rng.between(1, 4))
    10..=16 => @mend_all()
    17 => @ring.restart_joint(rng.below(joints))
    18 => @ring.wait(rng.below(4 * @period))
    19 => @driver.hold()
    else => {}
  }
}

// Each frame is garbled half of the time, on one of the first four links.
pub fn Rig.run_with_losses(edit self, cycles: Size, edit rng: random.Rng) {
  for _ in 0..cycles {
    for toward in End.all {
      if rng.below(2) == 0 { @ring.garble(rng.below(4), toward) }
    }

    @run()
  }
}

// Judges by the simulation's true time, and not only by the driver's own measure.
pub fn Rig.expect_aligned(self, within: Int) {
  for joint in 0..@driver.joint_count {
    expect @driver.is_aligned(joint)
    expect @ring.clock_error(joint).abs() <= within
    expect @driver.clock_error_ns(joint) is some(error) and error.abs() <= within
  }
}
