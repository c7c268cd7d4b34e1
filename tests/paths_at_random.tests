// Rule 8 under random faults, judged by a slow model of the path.

import random
import ../jointring { Waypoint }
import ./support/random_runs { joints, random_path }
import ./support/rig { Rig }

// A slow model of a path, which goes by the true time and knows nothing of the driver.
type Itinerary {
  first_number: u64 = 0,
  origin: List<i32> = [],
  waypoints: List<Waypoint> = [],
  start: Int? = none,
}

fn Itinerary.start_of(self, leg: Size) -> Int {
  start = @start else panic("it hasn't started")
  start + @waypoints[..leg].sum(waypoint => waypoint.periods) * 1_000_000
}

fn Itinerary.position(self, joint: Size, time: Int) -> F64 {
  var from = F64(@origin[joint])
  for leg, waypoint in @waypoints {
    to = F64(waypoint.targets[joint])
    fraction = F64(time - @start_of(leg)) / F64(waypoint.periods * 1_000_000)
    if fraction < 1.0 { return from + (to - from) * max(fraction, 0.0) }
    from = to
  }

  from
}

// Every joint that's being driven is on the path, and began its leg on time.
fn Itinerary.judge(edit self, rig: Rig) {
  for joint, node in rig.ring.nodes {
    if node.controller.goal is none or node.started_command < @first_number { continue }
    started_at = node.started_at else panic("it has a goal")

    // Cycles are on the tick, so the first instant is too.
    if @start is none { @start = (started_at + 500_000) / 1_000_000 * 1_000_000 }
    leg = Int(node.started_command - @first_number)
    expect (started_at - @start_of(leg)).abs() <= 100

    // Half a count is rounding, and the motor may be waiting for its next step.
    expect (F64(node.position) - @position(joint, rig.ring.time)).abs() <= 1.6
  }
}

// Returns how many paths were run to their end.
fn follow_with_faults(seed: Int, cycles: Size) -> Int {
  var rig = Rig.ready(joints, seed), rng = random.new(seed), finished = 0
  var itinerary = Itinerary {}
  for _ in 0..cycles {
    if rng.below(3) == 0 { rig.disturb(edit rng) }
    rig.driver.resume() catch _ {}
    if rig.driver.has_arrived() {
      origin = rig.positions()
      waypoints = random_path(origin, edit rng)
      itinerary = Itinerary { first_number: rig.driver.follow(waypoints), origin, waypoints }
    }

    rig.ring.wait(rng.below(rig.time_to_tick()))
    itinerary.judge(rig)
    was_following = rig.driver.state() is :following
    rig.run()
    rig.ring.wait(0)  // Each joint has only been simulated up to the last frame that passed it.
    itinerary.judge(rig)

    // No motor is jammed, so no fault may pass for straying.
    expect rig.driver.state() is not :holding(:strayed(_))
    if was_following and rig.driver.state() is :ready {
      finished += 1
      expect rig.ring.time >= itinerary.start_of(itinerary.waypoints.size)
      expect rig.positions() == itinerary.waypoints.last()?.targets
    }
  }

  finished
}

test "until it's stopped, every joint keeps to its path, whatever fails" (seed: Int) {
  _ = follow_with_faults(seed, 400)
}

test "a long run with faults still gets paths to their end" {
  expect follow_with_faults(1, 20_000) > 50
}
