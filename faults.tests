// Runs the driver through random faults, and judges it by what the simulated joints really did.

import random
import ./frame { End }
import ./jointring { Bus, Limits, Settings, Trip, Waypoint }
import ./tests/support/adapters { Forger, Recorder }
import ./tests/support/random_runs { Witness, joints, random_path }
import ./tests/support/rig { Rig }

// Returns how many movements were started.
fn run_with_faults(seed: Int, cycles: Size) -> Int {
  var rig = Rig.ready(joints, seed), rng = random.new(seed), witness = Witness {}
  for cycle in 0..cycles {
    rig.disturb(edit rng)
    rig.driver.resume() catch _ {}
    if rig.driver.state() is :ready and rng.below(2) == 0 {
      targets = List.filled_by(joints, index => i32(cycle * 10 + index))
      witness.targets[rig.driver.move_to(targets)] = targets
    }

    rig.ring.wait_for_tick(rig.period)
    witness.look_at(rig)
    was_holding = rig.driver.state() is :holding(_)
    rig.cycle()
    witness.look_at(rig)

    if rig.driver.wiring is :severed(_, _) { expect rig.driver.state() is :holding(_) }
    for index, node in rig.ring.nodes {
      if was_holding and rig.driver.position(index) is not none {
        expect node.controller.goal is none
      }
    }
  }

  // Whatever happened, the arm works again once the cables are sound.
  rig.mend_all()
  rig.run(25)
  rig.driver.resume()
  _ = rig.driver.move_to([1, 2, 3, 4])
  rig.run(10 + cycles / 100 + 1)  // A motor turns 1,000 counts in a cycle.
  expect rig.positions() == [1, 2, 3, 4]
  witness.instants.size
}

test "joints move together, once, and only as confirmed, whatever fails" (seed: Int) {
  _ = run_with_faults(seed, 300)
}

test "a long run with faults keeps the rules, and still gets work done" {
  expect run_with_faults(1, 10_000) > 200
}

// Leaves a cable sound, broken or working one way, or has it snap during the next cycle.
fn Rig.jiggle(edit self, link: Size, edit rng: random.Rng) {
  @ring.mend_link(link)
  if rng.below(2) == 0 { @ring.garble(link, End.all[rng.below(2)], frames: 1000) }
  match rng.below(4) {
    0 => @ring.break_link(link)
    1 => @ring.break_link(link, after: @time_to_tick() + rng.below(8000))
    else => {}
  }
}

test "whatever one loose cable does, the arm goes on, and its joints start together" (seed: Int) {
  var rig = Rig.ready(joints, seed), rng = random.new(seed), witness = Witness {}
  link = rng.below(joints + 1)
  for _ in 0..20 {
    rig.jiggle(link, edit rng)

    // A snap can cost the joints one cycle, and two in a row would rightly hold the arm.
    for _ in 0..rng.between(2, 25) {
      if rig.driver.state() is :ready {
        targets = List.filled_by(joints, _ => i32(rng.below(1000)))
        witness.targets[rig.driver.move_to(targets)] = targets
      }

      rig.run()
      witness.look_at(rig)
      expect rig.driver.state() is not :holding(_)
      for joint in 0..joints { expect rig.ring.clock_error(joint).abs() <= 100 }
    }
  }

  expect witness.instants.size >= 2
}

// A slow model of a path, which goes by the true time and knows nothing of the driver.
type Itinerary {
  first_number: u64 = 0,
  origin: List<i32> = [],
  waypoints: List<Waypoint> = [],
  start: Int? = none,
}

fn Itinerary.start_of(self, leg: Size) -> Int {
  start = @start else panic("it hasn't started")
  start + @waypoints[..leg].sum(waypoint => waypoint.periods) * 1_000_000
}

fn Itinerary.position(self, joint: Size, time: Int) -> F64 {
  var from = F64(@origin[joint])
  for leg, waypoint in @waypoints {
    to = F64(waypoint.targets[joint])
    fraction = F64(time - @start_of(leg)) / F64(waypoint.periods * 1_000_000)
    if fraction < 1.0 { return from + (to - from) * max(fraction, 0.0) }
    from = to
  }

  from
}

// Every joint that's being driven is on the path, and began its leg on time.
fn Itinerary.judge(edit self, rig: Rig) {
  for joint, node in rig.ring.nodes {
    if node.controller.goal is none or node.started_command < @first_number { continue }
    started_at = node.started_at else panic("it has a goal")

    // Cycles are on the tick, so the first instant is too.
    if @start is none { @start = (started_at + 500_000) / 1_000_000 * 1_000_000 }
    leg = Int(node.started_command - @first_number)
    expect (started_at - @start_of(leg)).abs() <= 100

    // Half a count is rounding, and the motor may be waiting for its next step.
    expect (F64(node.position) - @position(joint, rig.ring.time)).abs() <= 1.6
  }
}

// Returns how many paths were run to their end.
fn follow_with_faults(seed: Int, cycles: Size) -> Int {
  var rig = Rig.ready(joints, seed), rng = random.new(seed), finished = 0
  var itinerary = Itinerary {}
  for _ in 0..cycles {
    if rng.below(3) == 0 { rig.disturb(edit rng) }
    rig.driver.resume() catch _ {}
    if rig.driver.has_arrived() {
      origin = rig.positions()
      waypoints = random_path(origin, edit rng)
      itinerary = Itinerary { first_number: rig.driver.follow(waypoints), origin, waypoints }
    }

    rig.ring.wait(rng.below(rig.time_to_tick()))
    itinerary.judge(rig)
    was_following = rig.driver.state() is :following
    rig.run()
    rig.ring.wait(0)  // Each joint has only been simulated up to the last frame that passed it.
    itinerary.judge(rig)

    // No motor is jammed, so no fault may pass for straying.
    expect rig.driver.state() is not :holding(:strayed(_))
    if was_following and rig.driver.state() is :ready {
      finished += 1
      expect rig.ring.time >= itinerary.start_of(itinerary.waypoints.size)
      expect rig.positions() == itinerary.waypoints.last()?.targets
    }
  }

  finished
}

test "until it's stopped, every joint keeps to its path, whatever fails" (seed: Int) {
  _ = follow_with_faults(seed, 400)
}

test "a long run with faults still gets paths to their end" {
  expect follow_with_faults(1, 20_000) > 50
}

// A forged count of hops can't be told from a ring that has changed, and takes a new driver.
fn Rig.expect_to_recover_from(edit self, forgers: [Forger]) {
  if @driver.wiring is :wrong_count {
    size = frame.size_for(joints)
    expect forgers.any(forger => forger.edits.any(((at, _)) => at % size is 2 | 3))
    expect @driver.resume() fails :ring_changed
    self = Rig.new(@ring, Settings { joints })
    @run(20)
  }

  @driver.resume()
  expect @driver.state() is :ready
}

test "no frame or timestamp crashes the driver" (forgers: List<Forger>, is_broken: Bool) {
  var rig = Rig.ready(joints)
  if is_broken { rig.ring.break_link(2) }
  for forger in forgers {
    rig.ring.wait(1000)
    with Bus = edit rig.ring, Bus = forger { rig.driver.cycle() }
  }

  rig.run(20)
  rig.expect_to_recover_from(forgers)
}

test "no frame or timestamp crashes the driver on a path" (forgers: List<Forger>, cycles: u8) {
  var rig = Rig.ready(joints), rng = random.new(cycles)
  _ = rig.driver.follow(random_path(rig.positions(), edit rng))
  rig.run(cycles % 64)
  for forger in forgers {
    rig.ring.wait(1000)
    with Bus = edit rig.ring, Bus = forger { rig.driver.cycle() }
  }

  rig.run(150)
  rig.expect_to_recover_from(forgers)
}

test "the driver sends one frame from each end in a cycle" {
  var rig = Rig.ready(7), recorder = Recorder {}
  if each(false, true) { rig.ring.break_link(3) }
  with Bus = edit rig.ring, Bus = edit recorder { rig.driver.cycle() }
  expect recorder.frames.map(sent => (sent.end, sent.bytes.size)) == [(:a, 211), (:b, 211)]
}
