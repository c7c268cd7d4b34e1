// Changes a joint's limits, unless that would rule out work that it still has to do.

part of arm

pub fn Arm.set_limits(edit self, joint: Int, limits: Limits) fails Refusal {
  claim if fails { identical(self, old self) }
  claim @differs_only_in_limits(old self)
  claim every other in 0..@limits.size {
    @limits[other] == if succeeds and other == joint { limits } else { (old @limits)[other] }
  }

  claim if not (0 <= joint < @limits.size) {
    fails :no_such_joint
  } else if limits.low > limits.high {
    fails :empty_range
  } else if (old self).would_break(joint, limits) {
    fails :conflicts_with_command
  } else {
    succeeds
  }

  if not (0 <= joint < @limits.size) { fail :no_such_joint }
  if limits.is_empty() { fail :empty_range }
  if not @can_go_on_within(joint, limits) { fail :conflicts_with_command }

  @limits[joint] = limits
}

pub spec fn Arm.differs_only_in_limits(self, earlier: Arm) -> Bool {
  identical(self, Arm { ..earlier, limits: @limits })
}

// Whether a move or a leg that's still to be sent, or has started and isn't over for this joint, is
// beyond these limits.
pub spec fn Arm.would_break(self, joint: Int, limits: Limits) -> Bool {
  if not (0 <= joint < @targets.size) { return false }
  if @running_move[joint] is some(target)
      and (Int(@statuses[joint].position) - target).abs() > @allowance
      and not (limits.low <= target <= limits.high) {
    return true
  }

  if @work is not :leg(_, _) {
    return @work is :plain_move(:staging(_) | :released(_, _))
      and not (limits.low <= @targets[joint] <= limits.high)
  }

  not every leg in 0..@path.size { @work.is_past(leg) or @path.is_safe(leg, joint, limits) }
}

// Whether the rest of a joint's work keeps to these limits.
fn Arm.can_go_on_within(self, joint: Size, limits: Limits) -> Bool {
  require joint < @targets.size

  if @running_move[joint] is some(target) {
    is_on_its_way = not @is_near(@statuses[joint].position, target)
    if is_on_its_way and not limits.has(target) { return false }
  }

  match @work {
    :holding(_) | :resumed | :plain_move(:started) | :path_ended => true
    :plain_move(_) => limits.has(@targets[joint])
    :leg(leg, :started) => @path.fits(joint, limits, first_leg: leg)
    :leg(leg, _) => @path.fits(joint, limits, first_leg: max(leg - 1, 0))
  }
}
