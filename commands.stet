// Takes a plain move, and decides when a move or a leg is staged and released.

part of arm

pub fn Arm.move_to(edit self, targets: [Position]) -> u64 fails Refusal {
  claim if succeeds {
    old @state is :ready and @state == :staging(result) and @targets == targets and @aim is :targets
  } else {
    identical(self, old self)
  }

  // The number is new, so nothing that a joint said earlier can pass for its confirmation.
  claim if succeeds {
    result > old @last_number
      and @last_number == result
      and every status in @statuses { status.command < result }
  }

  if targets.size != @targets.size { fail :wrong_target_count }
  if @state is :holding(_) { fail :holding }
  if @state is not :ready { fail :busy }
  for joint, target in targets {
    if not @limits[joint].has(target) { fail :out_of_range(joint) }
  }

  number = @newest_number().checked_add(1) else fail :out_of_numbers

  @targets.copy_from(targets)
  @aim = :targets
  @path.forget_progress()
  @last_number = number
  @state = :staging(number)
  number
}

// The joints may remember numbers from an earlier driver.
fn Arm.newest_number(self) -> u64 {
  claim result >= @last_number and every status in @statuses { status.command <= result }

  var newest = @last_number
  for status in @statuses { newest = max(newest, status.command) }
  newest
}

// A path's next leg would have to be released for an instant that's sooner than this.
pub spec fn Arm.is_late(self, soonest: Int) -> Bool {
  @aim is :path and 0 < @path.released < @path.size and @path.end_of(@path.released - 1) < soonest
}

// The order for the cycle that's beginning. A command that's released now starts at `start`, unless
// it's a later leg of a path, whose instant is fixed and mustn't be sooner.
pub fn Arm.next_order(edit self, start: Soonest) -> Order {
  spec is_late = (old self).is_late(start)
  spec is_later_leg = old @aim is :path and old @path.released > 0

  claim identical(@statuses, old @statuses)
  claim (result is :hold) == (old @state is :holding(_) or is_late)
  claim (@state is :holding(_)) == (old @state is :holding(_) or is_late)
  claim if is_late { @state == :holding(:late) } else { @aim == old @aim }
  claim (@state is :released(_, _)) == (result is :release(_, _))
  claim if result is :release(number, _) {
    every status in @statuses { status.confirms(number) }
  }

  // It's released as soon as it may be, and its instant never changes.
  claim if old @state is :staging(number)
      and @statuses.all(status => status.confirms(number))
      and not is_late {
    result is :release(released, _) and released == number
  }

  claim if old @state is :released(number, at) and not is_late { result == :release(number, at) }
  claim if result is :release(number, at) {
    @state == :released(number, at)
      and (old @state is :released(_, _)
        or at >= start
          and at == if is_later_leg { (old @path).end_of(old @path.released - 1) } else { start })
  }

  // A leg is never staged as a plain move, or with any time but its own.
  claim if result is :stage(number) { old @state == :staging(number) and old @aim is :targets }
  claim if result is :stage_leg(number, duration) {
    old @state == :staging(number)
      and old @aim is :path
      and duration == (old @path.spans)[old @path.released].duration
  }

  if @aim is :path and @path.is_late(start) { @stop(:late) }
  if @state is :staging(number) and @statuses.all(status => status.confirms(number)) {
    @state = :released(number, if @aim is :path { @path.release(start) } else { start })
  }

  match @state {
    :holding(_) => :hold
    :ready | :following => :carry_on
    :staging(number) if @aim is :path => :stage_leg(number, @path.spans[@path.released].duration)
    :staging(number) => :stage(number)
    :released(number, at) => :release(number, at)
  }
}
