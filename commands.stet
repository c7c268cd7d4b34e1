// Takes a plain move, and decides when a move or a leg is staged and released.

part of arm

pub fn Arm.move_to(edit self, targets: [Position]) -> u64 fails Refusal {
  claim if succeeds {
    old @state() is :ready and @work == :plain_move(:staging(result)) and @targets == targets
  } else {
    identical(self, old self)
  }

  // The number is new, so nothing that a joint said earlier can pass for its confirmation.
  claim if succeeds {
    result > old @last_number
      and @last_number == result
      and every status in @statuses { status.command < result }
  }

  if targets.size != @targets.size { fail :wrong_target_count }
  if @work is :holding(_) { fail :holding }
  if @state() is not :ready { fail :busy }
  for joint, target in targets {
    if not @limits[joint].has(target) { fail :out_of_range(joint) }
  }

  number = @newest_number().checked_add(1) else fail :out_of_numbers

  @targets.copy_from(targets)
  @path.forget_progress()
  @last_number = number
  @work = :plain_move(:staging(number))
  number
}

// The joints may remember numbers from an earlier driver.
fn Arm.newest_number(self) -> u64 {
  claim result >= @last_number and every status in @statuses { status.command <= result }

  var newest = @last_number
  for status in @statuses { newest = max(newest, status.command) }
  newest
}

// A path's next leg would have to be released for an instant that's sooner than this.
spec fn Arm.is_late(self, soonest: Int) -> Bool {
  0 < @work.legs_released() < @path.size and @path.end_of(@work.legs_released() - 1) < soonest
}

// The instant for the command that's being staged, if it's a leg that comes after another.
pub spec fn Arm.fixed_instant(self) -> Int? {
  if @work is :leg(leg, _) and leg > 0 { @path.end_of(leg - 1) } else { none }
}

// The order for the cycle that's beginning. A command that's released now starts at `start`, unless
// it's a later leg of a path, whose instant is fixed and mustn't be sooner.
pub fn Arm.next_order(edit self, start: Soonest) -> Order {
  spec is_late = (old self).is_late(start)
  spec step = (old @work).step()

  claim identical(@statuses, old @statuses)
  claim (result is :hold) == (old @work is :holding(_) or is_late)
  claim (@work.step() is some(:released(_, _))) == (result is :release(_, _))
  claim if result is :release(number, _) {
    every status in @statuses { status.confirms(number) }
  }

  // The work only changes by a path's running late, or by the release of its command.
  claim if is_late {
    @work == :holding(:late)
  } else if result is :release(number, at) {
    @work == (old @work).at_step(:released(number, at))
  } else {
    @work == old @work
  }

  // It's released as soon as it may be, and its instant never changes.
  claim if step is some(:staging(number))
      and @statuses.all(status => status.confirms(number))
      and not is_late {
    result is :release(released, _) and released == number
  }

  claim if step is some(:released(number, at)) and not is_late { result == :release(number, at) }
  claim if result is :release(_, at) and step is not some(:released(_, _)) {
    at >= start and at == ((old self).fixed_instant() else start)
  }

  // A leg is never staged as a plain move, or with any time but its own.
  claim if result is :stage(number) { old @work == :plain_move(:staging(number)) }
  claim if result is :stage_leg(number, duration) {
    old @work is :leg(leg, :staging(staged))
      and staged == number
      and duration == (old @path.spans)[leg].duration
  }

  if @path.is_late(@work.legs_released(), start) { @stop(:late) }
  if @work.step() is some(:staging(number)) and @statuses.all(status => status.confirms(number)) {
    at = if @work is :leg(leg, _) { @path.release(leg, start) } else { start }
    @work = @work.at_step(:released(number, at))
  }

  match @work {
    :holding(_) => :hold
    :resumed | :plain_move(:started) | :leg(_, :started) | :path_ended => :carry_on
    :plain_move(:staging(number)) => :stage(number)
    :leg(leg, :staging(number)) => :stage_leg(number, @path.spans[leg].duration)
    :plain_move(:released(number, at)) | :leg(_, :released(number, at)) => :release(number, at)
  }
}
