// Rule 9 under random faults and random changes of limits. One run is judged by the frames, and the
// other by where the motors go.

import random
import ../../frame { End }
import ../../jointring { Bus, Limits, Settings }
import ../support/random_runs { joints, random_path }
import ../support/rig { Rig }

// One joint's share of a command, as it left the driver. Only a leg has a speed.
data Sent { target: Int, speed: F64 = 0.0 }

fn Sent.breaks(self, limits: Limits) -> Bool {
  @target < limits.low or @target > limits.high or @speed > F64(limits.top_speed)
}

// Reads the commands off the cable, and knows nothing of the driver's limits.
type Listener {
  commands: Map<u64, List<Sent>> = Map(),
  goals: List<Int> = [],         // Where the next leg would begin.
  heard: List<List<Sent>> = [],  // One for each frame that staged or released a command.
}

Listener is Bus {
  forward now

  fn exchange(edit self, end: End, edit bytes: [u8]) -> Bus.exchange {
    order = frame.read_order(bytes) else panic("the driver's frames are sound")
    if order is :stage_leg(number, duration) and not @commands.has(number) {
      targets = List.filled_by(joints, joint => target_in(bytes, joint))
      @commands[number] = List.filled_by(joints, joint => Sent {
        target: targets[joint],
        speed: F64((targets[joint] - @goals[joint]).abs()) * 1e9 / F64(duration),
      })

      @goals = targets
    } else if order is :stage(number) {
      @commands[number] = List.filled_by(joints, joint => Sent { target: target_in(bytes, joint) })
    }

    if order is :stage(number) | :stage_leg(number, _) | :release(number, _) {
      @heard.push(@commands[number])
    }

    Bus.exchange(end, edit bytes)
  }
}

fn target_in(bytes: [u8], joint: Size) -> Int {
  frame.read_setpoint(bytes, joint)?.target else panic("each joint has a slot")
}

fn random_limits(around: i32, edit rng: random.Rng) -> Limits {
  Limits {
    low: around - i32(rng.below(50_000)),
    high: around + i32(rng.below(50_000)),
    top_speed: u64(rng.below(1_500_000)),
  }
}

// Changes limits at random on one arm, and never on its twin, which gets the same faults and work.
// Returns how many changes were made during a path, and how many were refused.
fn change_limits_with_faults(seed: Int, cycles: Size) -> (Int, Int) {
  var rig = Rig.ready(joints, seed), twin = Rig.ready(joints, seed), rng = random.new(seed)
  var limits = List.filled(joints, Limits {}), listener = Listener {}, made = 0, refused = 0
  var plain_move: List<i32>? = none
  for _ in 0..cycles {
    if rng.below(3) == 0 {
      var same_rng = copy rng
      twin.disturb(edit same_rng)
      rig.disturb(edit rng)
    }

    rig.driver.resume() catch _ {}
    twin.driver.resume() catch _ {}
    if rig.driver.has_arrived() {
      limits.fill(Limits {})
      for joint in 0..joints { rig.driver.set_limits(joint, Limits {}) }
      listener.goals = rig.positions().map(position => Int(position))
      waypoints = random_path(rig.positions(), edit rng)
      if rng.below(3) == 0 {
        expect rig.driver.move_to(waypoints[0].targets) == twin.driver.move_to(waypoints[0].targets)
        plain_move = waypoints[0].targets
      } else {
        expect rig.driver.follow(waypoints) == twin.driver.follow(waypoints)
        plain_move = none
      }
    }

    joint = rng.below(joints)
    wanted = random_limits(rig.positions()[joint], edit rng)
    {
      rig.driver.set_limits(joint, wanted)
      limits[joint] = wanted
      if rig.driver.state() is :following { made += 1 }
    } catch refusal {
      expect refusal is :conflicts_with_command and rig.driver.state() is not :holding(_)
      if rig.driver.state() is :ready {
        // Only a plain move that the joint hasn't finished can be in the way.
        target = (plain_move else panic("a finished path is over"))[joint]
        expect not wanted.has(target)
        if rig.driver.position(joint) is some(at) { expect (Int(at) - target).abs() > 100 }
      }

      refused += 1
    }

    twin.run()
    rig.ring.wait_for_tick(rig.period)
    with Bus = edit rig.ring, Bus = edit listener { rig.driver.cycle() }
    for index in 0..joints {
      expect rig.driver.limits(index) == limits[index]
      for command in listener.heard { expect not command[index].breaks(limits[index]) }
    }

    listener.heard.clear()
    expect rig.driver.state() == twin.driver.state() and rig.positions() == twin.positions()
  }

  (made, refused)
}

test "no frame breaks the limits of its time, and no change alters the work, whatever fails" (
  seed: Int,
) {
  _ = change_limits_with_faults(seed, 300)
}

test "a long run with faults both makes and refuses changes of limits" {
  (made, refused) = change_limits_with_faults(1, 10_000)
  expect made > 1000 and refused > 1000
}

fn distance_outside(limits: Limits, position: Int) -> Int {
  max(0, max(limits.low - position, position - limits.high))
}

// Gives the arm a path or a plain move, which may replace another, and may find a motor jammed.
fn Rig.give_work(edit self, edit rng: random.Rng) {
  waypoints = random_path(@positions(), edit rng)
  for joint in 0..joints { @ring.free_motor(joint) }
  if @driver.has_arrived() and rng.below(2) == 0 {
    _ = @driver.follow(waypoints)
  } else {
    if rng.below(3) == 0 { @ring.jam_motor(rng.below(joints)) }
    _ = @driver.move_to(waypoints[0].targets)
  }
}

// Judges changes of limits only by where the motors then go. Returns how many were accepted while
// the arm had work to do.
fn keep_room_with_faults(seed: Int, cycles: Size) -> Int {
  var rig = Rig.ready(joints, seed), rng = random.new(seed), made = 0
  allowance = Int(Settings {}.allowance)

  // The nearest that each joint has been to its range, since it got it or the arm last held.
  var nearest = [0; joints]
  for _ in 0..cycles {
    if rng.below(6) == 0 { rig.disturb(edit rng) }
    if rng.below(20) == 0 { rig.ring.free_motor(rng.below(joints)) }
    rig.driver.resume() catch _ {}
    if rig.driver.state() is :ready and rng.below(15) == 0 {
      for joint in 0..joints { rig.driver.set_limits(joint, Limits {}) }
      nearest.fill(0)
      rig.give_work(edit rng)
    }

    rig.ring.wait(0)
    (began, before, state) = (rig.ring.time, rig.positions(), rig.driver.state())
    changed = rng.below(joints)
    wanted = random_limits(before[changed] + i32(rng.between(-20_000, 20_000)), edit rng)
    {
      rig.driver.set_limits(changed, wanted)
      nearest[changed] = distance_outside(wanted, before[changed])
      if state is not :holding(_) and not rig.driver.has_arrived() { made += 1 }
    } catch :conflicts_with_command {
      expect state is not :holding(_)
    }

    rig.run()
    rig.ring.wait(0)
    for joint, position in rig.positions() {
      limits = rig.driver.limits(joint)
      distance = distance_outside(limits, position)
      nearest[joint] = if state is :holding(_) { distance } else { min(nearest[joint], distance) }
      expect distance <= nearest[joint] + allowance
      if state is :following {
        reach = Int(limits.top_speed) * (rig.ring.time - began) / 1_000_000_000
        expect (Int(position) - before[joint]).abs() <= reach + allowance
      }
    }
  }

  made
}

test "no joint is driven away from its range, or led above its top speed, whatever fails" (
  seed: Int,
) {
  _ = keep_room_with_faults(seed, 300)
}

test "a long run with faults keeps the room, and still takes changes during the work" {
  expect keep_room_with_faults(1, 10_000) > 1000
}
