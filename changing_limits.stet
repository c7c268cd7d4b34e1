// Changes a joint's limits, unless that would rule out work that it still has to do.

part of arm

pub fn Arm.set_limits(edit self, joint: Int, limits: Limits) fails Refusal {
  claim if fails { identical(self, old self) }
  claim @differs_only_in_limits(old self)
  claim every other in 0..@limits.size {
    @limits[other] == if succeeds and other == joint { limits } else { (old @limits)[other] }
  }

  claim if not (0 <= joint < @limits.size) {
    fails :no_such_joint
  } else if limits.low > limits.high {
    fails :empty_range
  } else if (old self).would_break(joint, limits) {
    fails :conflicts_with_command
  } else {
    succeeds
  }

  if not (0 <= joint < @limits.size) { fail :no_such_joint }
  if limits.is_empty() { fail :empty_range }
  if not @can_go_on_within(joint, limits) { fail :conflicts_with_command }

  @limits[joint] = limits
}

pub spec fn Arm.differs_only_in_limits(self, earlier: Arm) -> Bool {
  identical(self, Arm { ..earlier, limits: @limits })
}

// Whether a move or a leg that's still to be sent, or has started and isn't over for this joint, is
// beyond these limits.
pub spec fn Arm.would_break(self, joint: Int, limits: Limits) -> Bool {
  if not (0 <= joint < @targets.size) { return false }
  if @is_on_move
      and (Int(@statuses[joint].position) - @move_targets[joint]).abs() > @allowance
      and not (limits.low <= @move_targets[joint] <= limits.high) {
    return true
  }

  if @aim is not :path {
    return @state is :staging(_) | :released(_, _)
      and not (limits.low <= @targets[joint] <= limits.high)
  }

  not every leg in 0..@path.size {
    has_next_started = leg + 1 < @path.released - (if @state is :released(_, _) { 1 } else { 0 })
    if not has_next_started {
      limits.is_safe(
        @path.points[leg][joint],
        @path.points[leg + 1][joint],
        @path.spans[leg].duration,
      )
    }
  }
}

// Whether the rest of a joint's work keeps to these limits.
fn Arm.can_go_on_within(self, joint: Size, limits: Limits) -> Bool {
  require joint < @targets.size

  target = @move_targets[joint]
  is_on_its_way = @is_on_move and not @is_near(@statuses[joint].position, target)
  if is_on_its_way and not limits.has(target) { return false }

  match @aim {
    :nothing => true
    :targets => @state is :ready or limits.has(@targets[joint])
    :path => @path.fits(joint, limits, first_leg: @first_leg_not_over())
  }
}

// A leg stays `released` until every joint has reported its start, which ends the one before.
fn Arm.first_leg_not_over(self) -> Size {
  require @aim is :path

  started = if @state is :released(_, _) { @path.released - 1 } else { @path.released }
  max(started - 1, 0)
}
