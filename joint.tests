import ./frame { Header, Setpoint }
import ./tests/support/frames { sealed_frame }

fn header_for(order: Order, origin: End) -> Header {
  Header { order, origin, time: 0, watchdog: 1000 }
}

// A frame for a ring of one joint, whose counter is 50 ahead of the driver's clock.
fn frame_for(order: Order, origin: End = :a, target: Position = 70, hops: Size = 0) -> List<u8> {
  setpoint = Setpoint { target, steering: Steering { offset: 50 } }
  sealed_frame(header_for(order, origin), [setpoint], hops)
}

fn Joint.hear(edit self, order: Order, now: Time, origin: End = :a, target: Position = 70) {
  var bytes = frame_for(order, origin, target)
  expect @pass(edit bytes, origin, now, 0)
}

// Command 1 is due when this joint's counter reads 550, and its watchdog at 1020.
fn released_joint() -> Joint {
  var joint = Joint.new()
  joint.hear(:hold, 0)
  joint.hear(:stage(1), 10)
  joint.hear(:release(1, 500), 20)
  joint
}

test "a joint swaps its setpoint for a report, and stamps the frame again on its way back" {
  var joint = Joint.new(), bytes = frame_for(:hold)
  expect joint.pass(edit bytes, :a, 100, -4) and joint.pass(edit bytes, :b, 130, -5)
  expect frame.read_header(bytes) is not none
  expect frame.hops(bytes) == 1 and frame.returns(bytes) == 1
  expect frame.read_report(bytes, 0)
    == Report { phase: :holding, command: 0, position: -4, stamp: 100 }
  expect frame.time_beyond(bytes, 0) == 30
}

test "a command is applied at its instant, on the steered clock" {
  var joint = released_joint()
  expect joint.wake_time() == 550
  expect joint.poll(549) is none and joint.goal is none
  expect joint.poll(550) == Command { number: 1, target: 70 }
  expect joint.goal == 70
}

test "a command that arrives from both directions is applied once" {
  var joint = released_joint()
  joint.hear(:release(1, 500), 30, :b)
  expect joint.poll(550) is not none
  joint.hear(:stage(1), 560, :b, target: 99)
  joint.hear(:release(1, 600), 570, :b)
  expect joint.poll(700) is none and joint.goal == 70
}

test "a joint applies only the command that it staged" {
  var joint = Joint.new()
  joint.hear(:hold, 0)
  joint.hear(:release(0, 500), 5)
  joint.hear(:stage(2), 10)
  joint.hear(:release(each(u64(1), 3), 500), 20)
  expect joint.poll(600) is none and joint.phase is :staged
}

test "a hold cancels a released command for good" {
  var joint = released_joint()
  joint.hear(:hold, 30)
  joint.hear(:stage(1), 40)
  joint.hear(:release(1, 500), 50)
  expect joint.poll(600) is none and joint.phase is :holding
}

test "a hold or a silence stops a movement" {
  var joint = released_joint()
  expect joint.poll(550) is not none and joint.wake_time() == 1020
  expect joint.poll(1019) is none and joint.goal == 70
  if each(true, false) { joint.hear(:hold, 1019) } else { _ = joint.poll(1020) }
  expect joint.goal is none
}

test "after a silence, a joint takes no command until it's told to hold" {
  var joint = released_joint()
  joint.hear(:stage(2), 1020)
  expect joint.phase is :tripped and joint.accepted.number == 1
  joint.hear(:hold, 1030)
  joint.hear(:stage(2), 1040)
  expect joint.phase is :staged
}

test "a release that arrives after its instant trips the joint" {
  var joint = Joint.new()
  joint.hear(:hold, 0)
  joint.hear(:stage(1), 10)
  joint.hear(:release(1, 500), 550)
  expect joint.poll(551) is none and joint.phase is :tripped
}

test "a joint that has no slot counts itself, and stops" {
  var joint = released_joint(), bytes = frame_for(:carry_on, hops: 1)
  expect joint.pass(edit bytes, :a, 30, 0)
  expect frame.hops(bytes) == 2 and joint.phase is :tripped
}

test "a joint whose slot moves stops, and takes no command there until it's told to hold" {
  origin = each(End.all)
  var joint = released_joint(), phases = List<Phase>()
  for order in [each(Order.carry_on, :stage(2), :release(1, 500)), :stage(3), :hold, :stage(4)] {
    // Of two slots, the joint now gets the second.
    second = Setpoint { target: 99, steering: Steering {} }
    var bytes = sealed_frame(
      header_for(order, origin),
      [none, second],
      hops: if origin is :a { 1 } else { 0 },
    )
    expect joint.pass(edit bytes, origin, 30, 0)
    phases.push(joint.phase)
  }

  expect phases == [:tripped, :tripped, :holding, :staged]
}

test "a damaged frame is dropped, and doesn't feed the watchdog" {
  var joint = released_joint(), bytes = frame_for(:hold)
  bytes[40] ^= 1
  expect not joint.pass(edit bytes, :a, 30, 0)
  expect joint == released_joint()
}

test "a frame whose slot already holds a report is dropped" {
  var joint = released_joint(), bytes = frame_for(:stage(2))
  frame.write_report(edit bytes, 0, Report { phase: :staged, command: 2, position: 9, stamp: 0 })
  frame.seal(edit bytes)
  expect not joint.pass(edit bytes, :a, 30, 0)
  expect joint == released_joint()
}

// Firmware as the comment on `pass` has it, for a row of joints with a break on each side. The
// frame has passed `hops` joints, and the first break is behind it. Returns how often it's turned.
fn turns_between_breaks(joints: Size, origin: End, hops: Size) -> Int {
  setpoints: List<Setpoint?> =
    List.filled(hops + joints + 1, Setpoint { target: 0, steering: Steering {} })
  var bytes = sealed_frame(header_for(:hold, origin), setpoints, hops)
  var row = List.filled(joints, Joint.new()), at = 0, side = origin, turns = 0, is_turning = false
  while turns < 1000 and row[at].pass(edit bytes, side, 0, 0) {
    if is_turning { turns += 1 }
    next = if side == origin { at + 1 } else { at - 1 }
    is_turning = not (0 <= next < joints)
    if is_turning { side = side.opposite() } else { at = next }
  }

  turns
}

test "a frame that's caught between two breaks is turned once, and then dropped" {
  expect turns_between_breaks(each(2, 1, 5), each(End.all), hops: each(1, 0)) == 1
}

// It stood at 10, and goes to 70 while its counter runs from 150 to 750.
fn joint_on_a_leg() -> Joint {
  var joint = Joint.new(), bytes = frame_for(:stage_leg(1, 600))
  joint.hear(:hold, 0)
  expect joint.pass(edit bytes, :a, 10, position: 10)
  joint.hear(:stage_leg(1, 900), 15, :b, target: 99)
  joint.hear(:release(1, 100), 20)
  expect joint.goal_at(149) is none

  // The firmware is slow to poll, which doesn't shift the leg.
  expect joint.poll(170) is not none
  joint
}

test "a leg runs from where the joint stood, on the steered clock" {
  joint = joint_on_a_leg()
  expect [170, 450, 750, 900].map(now => joint.goal_at(now)) == [12, 40, 70, 70]
}

test "the next leg is staged and released during this one, and begins where it ends" {
  var joint = joint_on_a_leg()
  joint.hear(:stage_leg(2, 200), 200, target: -30)
  expect joint.goal_at(250) == 20
  joint.hear(:release(2, 700), 300)
  expect joint.poll(650) is none and joint.goal_at(650) == 60
  expect joint.poll(750)?.number == 2
  expect [750, 850, 950].map(now => joint.goal_at(now)) == [70, 20, -30]
}

test "a plain move after a leg goes straight to its target" {
  var joint = joint_on_a_leg()
  joint.hear(:stage(2), 800, target: 5)
  joint.hear(:release(2, 800), 810)
  expect joint.poll(850) is not none and joint.goal_at(850) == 5
}

test "a hold or a silence stops a leg" {
  var joint = joint_on_a_leg()
  if each(true, false) { joint.hear(:hold, 400) } else { _ = joint.poll(1020) }
  expect joint.goal_at(1020) is none
}
