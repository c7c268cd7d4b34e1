// Judges each cycle's reports by the order that the joints were given.

part of arm

// Takes in the cycle that has just ended.
pub inline fn Arm.update(edit self, news: [News]) {
  require news.size == @statuses.size
  claim @statuses.size == news.size
  claim if old @work is :holding(_) { @work == old @work }
  claim every joint in 0..news.size {
    reflects(@statuses[joint], (old @statuses)[joint], news[joint])
  }

  // The arm holds if any joint isn't in order, and for no other cause.
  claim if old @work is not :holding(_) {
    (@work is not :holding(_)) == every status in @statuses { is_in_order(status, old @work) }
  }

  // Otherwise a command is done just when every joint has started it, and nothing else changes.
  claim if @work is not :holding(_) {
    if (old @work).step() is some(:released(number, _))
        and every status in @statuses { status.command == number and status.phase is :started } {
      @work == (old @work).at_step(:started) and every joint, target in @running_move {
        target == if @work is :plain_move(_) { @targets[joint] } else { none }
      }
    } else {
      @work == old @work and @running_move == old @running_move
    }
  }

  // A leg's start counts even if this cycle ends in a hold.
  if @work is :leg(leg, :released(number, _)) { note_starts(edit @path, news, leg, number) }

  work = @work  // The loop is faster with a copy that can't change.
  for joint in 0..news.size {
    invariant @work is :holding(_) or @work == old @work and @running_move == old @running_move
    invariant if old @work is not :holding(_) {
      (@work is not :holding(_))
        == every done in 0..joint { is_in_order(@statuses[done], old @work) }
    }

    status = updated(@statuses[joint], news[joint])

    // The arm stops before it keeps a status that's at fault, so its claims hold throughout.
    if fault(work, joint, status) is some(reason) and @work is not :holding(_) { @stop(reason) }
    @statuses[joint] = status
  }

  if @work.step() is some(:released(_, _)) and @statuses.all(status => status.phase is :started) {
    @work = @work.at_step(:started)
    for joint, target in @targets {
      @running_move[joint] = if @work is :plain_move(_) { target } else { none }
    }
  }
}

// A joint that has missed one cycle gets the benefit of the doubt about its order.
spec fn is_in_order(status: Status, work: Work) -> Bool {
  if status.contact is :unreachable or status.phase is :tripped or not status.is_aligned {
    return false
  }

  is_released = work.step() is some(:released(number, _)) and number == status.command
  status.contact is :missed or match status.phase {
    :tripped => false
    :holding => work.state() is :ready
    :staged => work.step() == :staging(status.command)
    :released => is_released
    :started => is_released or work.state() is :ready or work is :leg(_, :started)
  }
}

fn fault(work: Work, joint: Size, status: Status) -> Reason? {
  if status.contact is :unreachable { return :unreachable(joint) }
  if status.phase is :tripped { return :tripped(joint) }
  if status.contact is :answered and not follows(work, status) { return :out_of_step(joint) }
  if status.is_aligned { none } else { :misaligned(joint) }
}

// Whether this is how a joint answers the order that's sent for this work.
fn follows(work: Work, status: Status) -> Bool {
  match work {
    :holding(_) => status.phase is :holding
    :resumed | :plain_move(:started) | :path_ended => status.phase is :holding | :started
    :leg(_, :started) => status.phase is :started
    :plain_move(:staging(number)) | :leg(_, :staging(number)) =>
      status.command == number and status.phase is :staged
    :plain_move(:released(number, _)) | :leg(_, :released(number, _)) =>
      status.command == number and status.phase is :released | :started
  }
}
