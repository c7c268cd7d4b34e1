// A driver that's plugged into a simulated ring, for the other tests to use.

import ./frame { Phase }
import ./jointring { Bus, Driver, Settings }
import ./simulation { Ring }

pub data Rig {
  ring: Ring,
  driver: Driver,
  period: Size,

  // When the first command starts, in periods, if it's given once the rig is ready and isn't
  // delayed.
  first_start: Int = 19,
}

pub fn Rig.new(take ring: Ring, settings: Settings = Settings {}) -> Rig {
  driver = with Bus = edit ring { Driver.start(settings) }
  Rig { ring, driver, period: settings.period_ns }
}

// Runs a cycle on each of the next ticks.
pub fn Rig.run(edit self, cycles: Size = 1) {
  for _ in 0..cycles {
    @ring.wait_for_tick(@period)
    with Bus = edit @ring { @driver.cycle() }
  }
}

// A rig whose clocks have settled, and whose arm is ready to move.
pub fn Rig.ready(joints: Size, seed: Int = 0, settings: Settings = Settings {}) -> Rig {
  var rig = Rig.new(Ring.typical(joints, seed), settings)
  rig.run(10)
  rig.driver.resume()
  rig
}

// Runs until that many periods after the first command's start. It stops a nanosecond short, so
// that a cycle that's due just then is still to come.
pub fn Rig.run_to(edit self, periods: F64) {
  time = ((F64(@first_start) + periods) * F64(@period)).round().to_int() else panic("too far")
  while @ring.time - @ring.time % @period + @period < time { @run() }
  @ring.wait(time - 1 - @ring.time)
}

// Runs the cycle that's due that many periods after the first command's start, and all before it.
pub fn Rig.run_through(edit self, periods: Int) {
  @run(@first_start + periods - @ring.time / @period)
}

pub fn Rig.positions(self) -> List<i32> { @ring.nodes.map(node => node.position) }

pub fn Rig.starts(self) -> List<Size> { @ring.nodes.map(node => node.starts) }

pub fn Rig.phases(self) -> List<Phase> { @ring.nodes.map(node => node.controller.phase) }

pub fn Rig.expect_near(self, positions: [Int]) {
  for joint, position in @positions() { expect (position - positions[joint]).abs() <= 3 }
}
