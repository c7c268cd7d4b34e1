// Runs the driver through random faults, and judges it by what the simulated joints really did.

import random
import ./frame { End }
import ./jointring { Bus, Limits, Settings, Trip, Waypoint }
import ./tests/support/adapters { Forger, Recorder }
import ./tests/support/random_runs { Witness, joints, random_limits, random_path }
import ./tests/support/rig { Rig }

// Returns how many movements were started.
fn run_with_faults(seed: Int, cycles: Size) -> Int {
  var rig = Rig.ready(joints, seed), rng = random.new(seed), witness = Witness {}
  for cycle in 0..cycles {
    rig.disturb(edit rng)
    rig.driver.resume() catch _ {}
    if rig.driver.state() is :ready and rng.below(2) == 0 {
      targets = List.filled_by(joints, index => i32(cycle * 10 + index))
      witness.targets[rig.driver.move_to(targets)] = targets
    }

    rig.ring.wait_for_tick(rig.period)
    witness.look_at(rig)
    was_holding = rig.driver.state() is :holding(_)
    rig.cycle()
    witness.look_at(rig)

    if rig.driver.wiring is :severed(_, _) { expect rig.driver.state() is :holding(_) }
    for index, node in rig.ring.nodes {
      if was_holding and rig.driver.position(index) is not none {
        expect node.controller.goal is none
      }
    }
  }

  // Whatever happened, the arm works again once the cables are sound.
  rig.mend_all()
  rig.run(25)
  rig.driver.resume()
  _ = rig.driver.move_to([1, 2, 3, 4])
  rig.run(10 + cycles / 100 + 1)  // A motor turns 1,000 counts in a cycle.
  expect rig.positions() == [1, 2, 3, 4]
  witness.instants.size
}

test "joints move together, once, and only as confirmed, whatever fails" (seed: Int) {
  _ = run_with_faults(seed, 300)
}

test "a long run with faults keeps the rules, and still gets work done" {
  expect run_with_faults(1, 10_000) > 200
}

// Leaves a cable sound, broken or working one way, or has it snap during the next cycle.
fn Rig.jiggle(edit self, link: Size, edit rng: random.Rng) {
  @ring.mend_link(link)
  if rng.below(2) == 0 { @ring.garble(link, End.all[rng.below(2)], frames: 1000) }
  match rng.below(4) {
    0 => @ring.break_link(link)
    1 => @ring.break_link(link, after: @time_to_tick() + rng.below(8000))
    else => {}
  }
}

test "whatever one loose cable does, the arm goes on, and its joints start together" (seed: Int) {
  var rig = Rig.ready(joints, seed), rng = random.new(seed), witness = Witness {}
  link = rng.below(joints + 1)
  for _ in 0..20 {
    rig.jiggle(link, edit rng)

    // A snap can cost the joints one cycle, and two in a row would rightly hold the arm.
    for _ in 0..rng.between(2, 25) {
      if rig.driver.state() is :ready {
        targets = List.filled_by(joints, _ => i32(rng.below(1000)))
        witness.targets[rig.driver.move_to(targets)] = targets
      }

      rig.run()
      witness.look_at(rig)
      expect rig.driver.state() is not :holding(_)
      for joint in 0..joints { expect rig.ring.clock_error(joint).abs() <= 100 }
    }
  }

  expect witness.instants.size >= 2
}

// A slow model of a path, which goes by the true time and knows nothing of the driver.
type Itinerary {
  first_number: u64 = 0,
  origin: List<i32> = [],
  waypoints: List<Waypoint> = [],
  start: Int? = none,
}

fn Itinerary.start_of(self, leg: Size) -> Int {
  start = @start else panic("it hasn't started")
  start + @waypoints[..leg].sum(waypoint => waypoint.periods) * 1_000_000
}

fn Itinerary.position(self, joint: Size, time: Int) -> F64 {
  var from = F64(@origin[joint])
  for leg, waypoint in @waypoints {
    to = F64(waypoint.targets[joint])
    fraction = F64(time - @start_of(leg)) / F64(waypoint.periods * 1_000_000)
    if fraction < 1.0 { return from + (to - from) * max(fraction, 0.0) }
    from = to
  }

  from
}

// Every joint that's being driven is on the path, and began its leg on time.
fn Itinerary.judge(edit self, rig: Rig) {
  for joint, node in rig.ring.nodes {
    if node.controller.goal is none or node.started_command < @first_number { continue }
    started_at = node.started_at else panic("it has a goal")

    // Cycles are on the tick, so the first instant is too.
    if @start is none { @start = (started_at + 500_000) / 1_000_000 * 1_000_000 }
    leg = Int(node.started_command - @first_number)
    expect (started_at - @start_of(leg)).abs() <= 100

    // Half a count is rounding, and the motor may be waiting for its next step.
    expect (F64(node.position) - @position(joint, rig.ring.time)).abs() <= 1.6
  }
}

// Returns how many paths were run to their end.
fn follow_with_faults(seed: Int, cycles: Size) -> Int {
  var rig = Rig.ready(joints, seed), rng = random.new(seed), finished = 0
  var itinerary = Itinerary {}
  for _ in 0..cycles {
    if rng.below(3) == 0 { rig.disturb(edit rng) }
    rig.driver.resume() catch _ {}
    if rig.driver.has_arrived() {
      origin = rig.positions()
      waypoints = random_path(origin, edit rng)
      itinerary = Itinerary { first_number: rig.driver.follow(waypoints), origin, waypoints }
    }

    rig.ring.wait(rng.below(rig.time_to_tick()))
    itinerary.judge(rig)
    was_following = rig.driver.state() is :following
    rig.run()
    rig.ring.wait(0)  // Each joint has only been simulated up to the last frame that passed it.
    itinerary.judge(rig)

    // No motor is jammed, so no fault may pass for straying.
    expect rig.driver.state() is not :holding(:strayed(_))
    if was_following and rig.driver.state() is :ready {
      finished += 1
      expect rig.ring.time >= itinerary.start_of(itinerary.waypoints.size)
      expect rig.positions() == itinerary.waypoints.last()?.targets
    }
  }

  finished
}

test "until it's stopped, every joint keeps to its path, whatever fails" (seed: Int) {
  _ = follow_with_faults(seed, 400)
}

test "a long run with faults still gets paths to their end" {
  expect follow_with_faults(1, 20_000) > 50
}

// One joint's share of a command, as it left the driver. Only a leg has a speed.
data Sent { target: Int, speed: F64 = 0.0 }

fn Sent.breaks(self, limits: Limits) -> Bool {
  @target < limits.low or @target > limits.high or @speed > F64(limits.top_speed)
}

// Reads the commands off the cable, and knows nothing of the driver's limits.
type Listener {
  commands: Map<u64, List<Sent>> = Map(),
  goals: List<Int> = [],         // Where the next leg would begin.
  heard: List<List<Sent>> = [],  // One for each frame that staged or released a command.
}

Listener is Bus {
  forward now

  fn exchange(edit self, end: End, edit bytes: [u8]) -> Bus.exchange {
    order = frame.read_order(bytes) else panic("the driver's frames are sound")
    if order is :stage_leg(number, duration) and not @commands.has(number) {
      targets = List.filled_by(joints, joint => target_in(bytes, joint))
      @commands[number] = List.filled_by(joints, joint => Sent {
        target: targets[joint],
        speed: F64((targets[joint] - @goals[joint]).abs()) * 1e9 / F64(duration),
      })

      @goals = targets
    } else if order is :stage(number) {
      @commands[number] = List.filled_by(joints, joint => Sent { target: target_in(bytes, joint) })
    }

    if order is :stage(number) | :stage_leg(number, _) | :release(number, _) {
      @heard.push(@commands[number])
    }

    Bus.exchange(end, edit bytes)
  }
}

fn target_in(bytes: [u8], joint: Size) -> Int {
  frame.read_setpoint(bytes, joint)?.target else panic("each joint has a slot")
}

// Changes limits at random on one arm, and never on its twin, which gets the same faults and work.
// Returns how many changes were made during a path, and how many were refused.
fn change_limits_with_faults(seed: Int, cycles: Size) -> (Int, Int) {
  var rig = Rig.ready(joints, seed), twin = Rig.ready(joints, seed), rng = random.new(seed)
  var limits = List.filled(joints, Limits {}), listener = Listener {}, made = 0, refused = 0
  var plain_move: List<i32>? = none
  for _ in 0..cycles {
    if rng.below(3) == 0 {
      var same_rng = copy rng
      twin.disturb(edit same_rng)
      rig.disturb(edit rng)
    }

    rig.driver.resume() catch _ {}
    twin.driver.resume() catch _ {}
    if rig.driver.has_arrived() {
      limits.fill(Limits {})
      for joint in 0..joints { rig.driver.set_limits(joint, Limits {}) }
      listener.goals = rig.positions().map(position => Int(position))
      waypoints = random_path(rig.positions(), edit rng)
      if rng.below(3) == 0 {
        expect rig.driver.move_to(waypoints[0].targets) == twin.driver.move_to(waypoints[0].targets)
        plain_move = waypoints[0].targets
      } else {
        expect rig.driver.follow(waypoints) == twin.driver.follow(waypoints)
        plain_move = none
      }
    }

    joint = rng.below(joints)
    wanted = random_limits(rig.positions()[joint], edit rng)
    {
      rig.driver.set_limits(joint, wanted)
      limits[joint] = wanted
      if rig.driver.state() is :following { made += 1 }
    } catch refusal {
      expect refusal is :conflicts_with_command and rig.driver.state() is not :holding(_)
      if rig.driver.state() is :ready {
        // Only a plain move that the joint hasn't finished can be in the way.
        target = (plain_move else panic("a finished path is over"))[joint]
        expect not wanted.has(target)
        if rig.driver.position(joint) is some(at) { expect (Int(at) - target).abs() > 100 }
      }

      refused += 1
    }

    twin.run()
    rig.ring.wait_for_tick(rig.period)
    with Bus = edit rig.ring, Bus = edit listener { rig.driver.cycle() }
    for index in 0..joints {
      expect rig.driver.limits(index) == limits[index]
      for command in listener.heard { expect not command[index].breaks(limits[index]) }
    }

    listener.heard.clear()
    expect rig.driver.state() == twin.driver.state() and rig.positions() == twin.positions()
  }

  (made, refused)
}

test "no frame breaks the limits of its time, and no change alters the work, whatever fails" (
  seed: Int,
) {
  _ = change_limits_with_faults(seed, 300)
}

test "a long run with faults both makes and refuses changes of limits" {
  (made, refused) = change_limits_with_faults(1, 10_000)
  expect made > 1000 and refused > 1000
}

fn distance_outside(limits: Limits, position: Int) -> Int {
  max(0, max(limits.low - position, position - limits.high))
}

// Gives the arm a path or a plain move, which may replace another, and may find a motor jammed.
fn Rig.give_work(edit self, edit rng: random.Rng) {
  waypoints = random_path(@positions(), edit rng)
  for joint in 0..joints { @ring.free_motor(joint) }
  if @driver.has_arrived() and rng.below(2) == 0 {
    _ = @driver.follow(waypoints)
  } else {
    if rng.below(3) == 0 { @ring.jam_motor(rng.below(joints)) }
    _ = @driver.move_to(waypoints[0].targets)
  }
}

// Judges changes of limits only by where the motors then go. Returns how many were accepted while
// the arm had work to do.
fn keep_room_with_faults(seed: Int, cycles: Size) -> Int {
  var rig = Rig.ready(joints, seed), rng = random.new(seed), made = 0
  allowance = Int(Settings {}.allowance)

  // The nearest that each joint has been to its range, since it got it or the arm last held.
  var nearest = [0; joints]
  for _ in 0..cycles {
    if rng.below(6) == 0 { rig.disturb(edit rng) }
    if rng.below(20) == 0 { rig.ring.free_motor(rng.below(joints)) }
    rig.driver.resume() catch _ {}
    if rig.driver.state() is :ready and rng.below(15) == 0 {
      for joint in 0..joints { rig.driver.set_limits(joint, Limits {}) }
      nearest.fill(0)
      rig.give_work(edit rng)
    }

    rig.ring.wait(0)
    (began, before, state) = (rig.ring.time, rig.positions(), rig.driver.state())
    changed = rng.below(joints)
    wanted = random_limits(before[changed] + i32(rng.between(-20_000, 20_000)), edit rng)
    {
      rig.driver.set_limits(changed, wanted)
      nearest[changed] = distance_outside(wanted, before[changed])
      if state is not :holding(_) and not rig.driver.has_arrived() { made += 1 }
    } catch :conflicts_with_command {
      expect state is not :holding(_)
    }

    rig.run()
    rig.ring.wait(0)
    for joint, position in rig.positions() {
      limits = rig.driver.limits(joint)
      distance = distance_outside(limits, position)
      nearest[joint] = if state is :holding(_) { distance } else { min(nearest[joint], distance) }
      expect distance <= nearest[joint] + allowance
      if state is :following {
        reach = Int(limits.top_speed) * (rig.ring.time - began) / 1_000_000_000
        expect (Int(position) - before[joint]).abs() <= reach + allowance
      }
    }
  }

  made
}

test "no joint is driven away from its range, or led above its top speed, whatever fails" (
  seed: Int,
) {
  _ = keep_room_with_faults(seed, 300)
}

test "a long run with faults keeps the room, and still takes changes during the work" {
  expect keep_room_with_faults(1, 10_000) > 1000
}

// A forged count of hops can't be told from a ring that has changed, and takes a new driver.
fn Rig.expect_to_recover_from(edit self, forgers: [Forger]) {
  if @driver.wiring is :wrong_count {
    size = frame.size_for(joints)
    expect forgers.any(forger => forger.edits.any(((at, _)) => at % size is 2 | 3))
    expect @driver.resume() fails :ring_changed
    self = Rig.new(@ring, Settings { joints })
    @run(20)
  }

  @driver.resume()
  expect @driver.state() is :ready
}

test "no frame or timestamp crashes the driver" (forgers: List<Forger>, is_broken: Bool) {
  var rig = Rig.ready(joints)
  if is_broken { rig.ring.break_link(2) }
  for forger in forgers {
    rig.ring.wait(1000)
    with Bus = edit rig.ring, Bus = forger { rig.driver.cycle() }
  }

  rig.run(20)
  rig.expect_to_recover_from(forgers)
}

test "no frame or timestamp crashes the driver on a path" (forgers: List<Forger>, cycles: u8) {
  var rig = Rig.ready(joints), rng = random.new(cycles)
  _ = rig.driver.follow(random_path(rig.positions(), edit rng))
  rig.run(cycles % 64)
  for forger in forgers {
    rig.ring.wait(1000)
    with Bus = edit rig.ring, Bus = forger { rig.driver.cycle() }
  }

  rig.run(150)
  rig.expect_to_recover_from(forgers)
}

test "the driver sends one frame from each end in a cycle" {
  var rig = Rig.ready(7), recorder = Recorder {}
  if each(false, true) { rig.ring.break_link(3) }
  with Bus = edit rig.ring, Bus = edit recorder { rig.driver.cycle() }
  expect recorder.frames.map(sent => (sent.end, sent.bytes.size)) == [(:a, 211), (:b, 211)]
}
