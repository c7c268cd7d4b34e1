// This file is only here for its proofs. The package's users can't import it.

import ./frame { End, Position, Time }
import ./joint { Joint }
import ./jointring { Bus, Driver, Limits, Waypoint }

pub type Event = arrival(List<u8>, End, Time, Position) | tick(Time)

// Returns the numbers of the commands that a joint applies. Whatever bytes arrive, from either
// side and at any time, each number is higher than all those before it.
pub fn commands_applied(edit controller: Joint, events: [Event]) -> List<u64> {
  claim every later in 0..result.size {
    every earlier in 0..later { result[earlier] < result[later] }
  }

  var numbers = List<u64>()
  for event in events {
    invariant every number in numbers { number <= controller.applied }

    match event {
      :arrival(sent, side, now, position) => {
        var bytes = copy sent
        _ = controller.pass(edit bytes, side, now, position)
      }
      :tick(now) => if controller.poll(now) is some(command) { numbers.push(command.number) }
    }
  }

  numbers
}

pub data Visit { controller: Joint, side: End, now: Time, position: Position }

// Hands one frame to any joints, on any sides, until one drops it. Returns how often it was taken
// going the other way than before. So no firmware can keep a frame going back and forth.
pub fn times_turned(edit bytes: [u8], visits: [Visit]) -> Int {
  claim result <= 1

  var turns = 0, last_side: End? = none
  for visit in visits {
    invariant if last_side is some(side) {
      frame.read_header(bytes) is some(sent)
        and if side == sent.origin { turns == 0 } else { frame.returns(bytes) > 0 }
    } else {
      turns == 0
    }

    var controller = copy visit.controller
    if not controller.pass(edit bytes, visit.side, visit.now, visit.position) { break }
    if last_side == visit.side.opposite() { turns += 1 }
    last_side = visit.side
  }

  turns
}

// An adapter that may answer anything at each end, but doesn't itself allocate or panic.
pub data Adapter { time: Time, outcomes: [Bus.exchange; 2], replies: [List<u8>; 2] }

Adapter is Bus {
  fn now(self) -> Time { @time }

  fn exchange(self, end: End, edit bytes: [u8]) -> Bus.exchange {
    reply = @replies[Int(end)]
    if reply.size == bytes.size { bytes.copy_from(reply) }
    @outcomes[Int(end)]
  }
}

// Once it has started, the driver never panics or touches the heap, and each call comes to an end.
pub fn drive(edit driver: Driver, adapter: Adapter, targets: [Position], path: [Waypoint]) {
  claim never panics
  claim never allocates
  claim never frees
  claim terminates

  driver.resume() catch _ {}
  _ = driver.move_to(targets) catch _ {}
  _ = driver.follow(path) catch _ {}
  with Bus = adapter { driver.cycle() }
  _ = (driver.state(), driver.has_arrived(), driver.last_leg_started())
  driver.hold()
}

// The same goes for changing limits, with any joint number, and for reading each joint's.
pub fn change_limits(edit driver: Driver, joint: Int, limits: Limits) {
  claim never panics
  claim never allocates
  claim never frees
  claim terminates

  driver.set_limits(joint, limits) catch _ {}
  for index in 0..driver.joint_count { _ = driver.limits(index) }
}
