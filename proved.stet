// This file is only here for its proofs. The package's users can't import it.

import ./frame { End, Position, Time }
import ./joint { Joint }
import ./jointring { Bus, Driver, Trip }

pub type Event = arrival(List<u8>, End, Time, Position) | tick(Time)

// Returns the numbers of the commands that a joint applies. Whatever bytes arrive, from either
// side and at any time, each number is higher than all those before it.
pub fn commands_applied(edit controller: Joint, events: [Event]) -> List<u64> {
  claim every later in 0..result.size {
    every earlier in 0..later { result[earlier] < result[later] }
  }

  var numbers = List<u64>()
  for event in events {
    invariant every number in numbers { number <= controller.applied }

    match event {
      :arrival(sent, side, now, position) => {
        var bytes = copy sent
        _ = controller.pass(edit bytes, side, now, position)
      }
      :tick(now) => if controller.poll(now) is some(command) { numbers.push(command.number) }
    }
  }

  numbers
}

// An adapter that doesn't allocate. The compiler can't know that of one that it hasn't seen.
type Adapter { trip: Trip }

Adapter is Bus {
  fn now(self) -> Time { @trip.sent }

  fn exchange(self, _end: End, edit _bytes: [u8]) -> Bus.exchange { :back(@trip) }
}

// Once it has started, the driver never touches the heap, and each call comes to an end.
pub fn drive(edit driver: Driver, trip: Trip, targets: [Position]) {
  claim never allocates
  claim never frees
  claim terminates

  driver.resume() catch _ {}
  _ = driver.move_to(targets) catch _ {}
  with Bus = (Adapter { trip }) { driver.cycle() }
  driver.hold()
}
