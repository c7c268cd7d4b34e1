// Why the driver refused a call, and the words for it.

import ./path

must not panic

pub type Refusal =
  | holding
  | busy
  | wrong_target_count
  | out_of_numbers
  | not_confirmed(Size)
  | misaligned(Size)
  | out_of_range(Size)
  | not_arrived
  | wrong_waypoint_count
  | bad_waypoint(Size, Flaw)
  | no_such_joint
  | empty_range
  | conflicts_with_command
  | ring_changed

pub Refusal is Shown {
  fn text(self) -> Text {
    match self {
      :holding => "the arm is holding"
      :busy => "the last command hasn't started yet, or the arm is following a path"
      :wrong_target_count => "a command needs one target for each joint"
      :out_of_numbers => "every command number has been used"
      :not_confirmed(joint) => "joint {joint} didn't confirm the hold in the last cycle"
      :misaligned(joint) => "joint {joint}'s clock isn't aligned"
      :out_of_range(joint) => "joint {joint}'s target is out of its range"
      :not_arrived => "the arm hasn't arrived"
      :wrong_waypoint_count => "a path needs 1 to {path.max_waypoints} waypoints"
      :bad_waypoint(index, flaw) => "at waypoint {index}, {flaw}"
      :no_such_joint => "there's no such joint"
      :empty_range => "the range is empty"
      :conflicts_with_command =>
        "a move or a leg that's unsent, or has started and isn't over, would break those limits"
      :ring_changed => "the ring has changed, so only a new driver can use it"
    }
  }
}

// What's wrong with a waypoint. A Size is the lowest joint at fault.
pub type Flaw = wrong_target_count | bad_time | out_of_range(Size) | too_fast(Size)

pub Flaw is Shown {
  fn text(self) -> Text {
    match self {
      :wrong_target_count => "there isn't one target for each joint"
      :bad_time => "the leg's time isn't 20 to 1,000,000 periods"
      :out_of_range(joint) => "joint {joint}'s target is out of its range"
      :too_fast(joint) => "joint {joint} would have to go above its top speed"
    }
  }
}
