// This file is only here for its proofs. The package's users can't import it.

import ./frame { End, Position, Time }
import ./joint { Joint }

pub type Event = arrival(List<u8>, End, Time, Position) | tick(Time)

// Returns the numbers of the commands that a joint applies. Whatever bytes arrive, from either
// side and at any time, each number is higher than all those before it.
pub fn commands_applied(edit controller: Joint, events: [Event]) -> List<u64> {
  claim every later in 0..result.size {
    every earlier in 0..later { result[earlier] < result[later] }
  }

  var numbers = List<u64>()
  for event in events {
    invariant every number in numbers { number <= controller.applied }

    match event {
      :arrival(sent, side, now, position) => {
        var bytes = copy sent
        _ = controller.pass(edit bytes, side, now, position)
      }
      :tick(now) => if controller.poll(now) is some(command) { numbers.push(command.number) }
    }
  }

  numbers
}
