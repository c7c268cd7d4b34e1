// A driver that's plugged into a simulated ring, for the other tests to use.

import ./jointring { Bus, Driver, Settings }
import ./simulation { Ring }

pub data Rig { ring: Ring, driver: Driver, period: Size }

pub fn Rig.new(take ring: Ring, settings: Settings = Settings {}) -> Rig {
  driver = with Bus = edit ring { Driver.start(settings) }
  Rig { ring, driver, period: settings.period_ns }
}

// Runs a cycle on each of the next ticks.
pub fn Rig.run(edit self, cycles: Size = 1) {
  for _ in 0..cycles {
    @ring.wait_for_tick(@period)
    with Bus = edit @ring { @driver.cycle() }
  }
}
