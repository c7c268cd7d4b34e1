// What callers are told that the arm is doing, and why it holds.

import ./frame { StartTime }

must not panic

// A plain move is `staging` and then `released`, with its command number and its instant on the
// driver's clock. The arm is `ready` again once every joint has reported that it started. It's
// `following` for the whole of a path.
pub type State = holding(Reason) | ready | staging(u64) | released(u64, StartTime) | following

// The first cause of a hold. A Size is the joint at fault.
pub type Reason =
  | starting
  | requested
  | unreachable(Size)
  | tripped(Size)
  | out_of_step(Size)
  | misaligned(Size)
  | strayed(Size)
  | late

pub Reason is Shown {
  fn text(self) -> Text {
    match self {
      :starting => "the driver has just started"
      :requested => "a hold was requested"
      :unreachable(joint) => "joint {joint} is unreachable"
      :tripped(joint) => "joint {joint} stopped by itself"
      :out_of_step(joint) => "joint {joint} didn't follow its order"
      :misaligned(joint) => "joint {joint}'s clock isn't aligned"
      :strayed(joint) => "joint {joint} strayed from the path"
      :late => "the path ran late"
    }
  }
}
