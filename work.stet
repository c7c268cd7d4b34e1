// What the arm is doing. It's the one record of that, and the state that callers see is worked out
// from it.

import ./frame { StartTime }
import ./path { LegCount, LegIndex }
import ./state { Reason, State }

must not panic

// How far a command has got. A u64 is its number. It's released for an instant on the driver's
// clock, and has `started` once every joint has reported so.
pub type Step = staging(u64) | released(u64, StartTime) | started

pub type Work =
  | holding(Reason)
  | resumed              // No command has been given since the hold, so the joints have no target.
  | plain_move(Step)     // It stays `started` whether or not the joints have arrived.
  | leg(LegIndex, Step)  // A path's newest leg. Until it has started, the one before it still runs.
  | path_ended           // Every joint has reported from after the end of the last leg.

pub table Work.state(self) -> State {
  :holding(reason)                                 => :holding(reason)
  :resumed or :plain_move(:started) or :path_ended => :ready
  :plain_move(:staging(number))                    => :staging(number)
  :plain_move(:released(number, at))               => :released(number, at)
  :leg(_, _)                                       => :following
}

// How far the newest command has got, whether it's a plain move or a leg.
pub fn Work.step(self) -> Step? {
  match self {
    :plain_move(step) | :leg(_, step) => step
    :holding(_) | :resumed | :path_ended => none
  }
}

// The same command at another step.
pub fn Work.at_step(self, step: Step) -> Work {
  require @step() is not none

  if self is :leg(leg, _) { :leg(leg, step) } else { :plain_move(step) }
}

// How many legs have been released, of the path that's being followed.
pub fn Work.legs_released(self) -> LegCount {
  :leg(leg, step) = self else return 0
  if step is :staging(_) { leg } else { leg + 1 }
}

// A leg of the path that's being followed is over once every joint has started the next.
pub spec fn Work.is_past(self, leg: Int) -> Bool {
  self is :leg(newest, step) and (leg + 1 < newest or leg + 1 == newest and step is :started)
}
