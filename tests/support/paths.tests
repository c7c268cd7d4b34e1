// Sample paths, and rigs to run them on. Times are in periods after the first leg's start.

import ../../jointring { Limits, Position, Refusal, Settings, Waypoint }
import ./rig { Rig }

pub fn to(take targets: List<Position>, periods: Int = 20) -> Waypoint {
  Waypoint { targets, periods }
}

pub const one_leg: List<Waypoint> = [Waypoint { targets: [50_000, 5000, 500], periods: 100 }]

pub const three_legs: List<Waypoint> = [
  Waypoint { targets: [2000, -4000, 0], periods: 20 },
  Waypoint { targets: [2000, 4000, 600], periods: 40 },
  Waypoint { targets: [0, 0, 0], periods: 20 },
]

pub fn rig_on(waypoints: [Waypoint], seed: Int = 0, settings: Settings = Settings {}) -> Rig {
  var rig = Rig.ready(waypoints[0].targets.size, seed, settings)
  expect rig.driver.follow(waypoints) == 1
  rig
}

pub fn expect_three_legs(edit rig: Rig) {
  rig.run_to(10.0)
  rig.expect_near([1000, -2000, 0])
  rig.expect_started(1, at: 0)
  rig.run_to(40.0)
  rig.expect_near([2000, 0, 300])
  rig.expect_started(2, at: 20)
  rig.run_to(70.0)
  rig.expect_near([1000, 2000, 300])
  rig.run_to(80.0)
  expect rig.positions() == [0, 0, 0]
  rig.run_through(81)
  expect rig.driver.state() is :ready

  // A cable that snaps in this very cycle can cost it an answer, and arrival needs them all.
  expect rig.driver.has_arrived() == [0, 1, 2].all(joint => rig.driver.position(joint) is not none)
  rig.expect_started(3, at: 60)
}

// Joint 1 may go 2,000 counts in 20 periods, and joint 2 stays within 1,000 of 0.
pub fn limited_rig() -> Rig {
  limits: List<Limits> = [
    Limits {},
    Limits { top_speed: 100_000 },
    Limits { low: -1000, high: 1000 },
  ]

  Rig.ready(3, settings: Settings { limits })
}

// Why a path is refused, if it is. A refusal has to leave the arm as it was.
pub fn verdict(waypoints: List<Waypoint>) -> Refusal? {
  var rig = limited_rig()
  _ = rig.driver.follow(waypoints) catch refusal {
    rig.run(12)
    expect rig.driver.has_arrived() and rig.starts() == [0, 0, 0]
    expect rig.driver.move_to([0, 0, 0]) == 1
    return refusal
  }

  none
}
