// Judges each cycle's reports by the order that the joints were given.

part of arm

// Takes in the cycle that has just ended. If it's known that a joint that didn't answer
// `is_cut_off`, it gets no second chance.
pub fn Arm.update(edit self, news: [News], is_cut_off: Bool) {
  require news.size == @statuses.size
  claim @statuses.size == news.size
  claim if old @state is :holding(_) { @state == old @state }
  claim every joint in 0..news.size {
    reflects(@statuses[joint], (old @statuses)[joint], news[joint], is_cut_off)
  }

  // The arm holds if any joint isn't in order, and for no other cause.
  claim if old @state is not :holding(_) {
    (@state is not :holding(_)) == every status in @statuses { is_in_order(status, old @state) }
  }

  // Otherwise a command is done just when every joint has started it, and nothing else changes.
  claim if @state is not :holding(_) { @aim == old @aim }
  claim if @state is not :holding(_) {
    if old @state is :released(number, _)
        and every status in @statuses { status.command == number and status.phase is :started } {
      @state == (if @aim is :path { State.following } else { State.ready })
        and @is_on_move == (@aim is :targets)
        and if @is_on_move { @move_targets == @targets }
    } else {
      @state == old @state and @has_same_move(old self)
    }
  }

  // A start counts even if this cycle ends in a hold.
  if @aim is :path and @state is :released(number, _) { note_starts(edit @path, news, number) }

  var first_fault: Reason? = none
  for joint in 0..news.size {
    invariant if @state is not :holding(_) {
      (first_fault is none) == every done in 0..joint { is_in_order(@statuses[done], @state) }
    }

    status = updated(@statuses[joint], news[joint], is_cut_off)
    @statuses[joint] = status
    if first_fault is none { first_fault = fault(@state, joint, status) }
  }

  if @state is :holding(_) { return }
  if first_fault is some(reason) {
    @state = :holding(reason)
    @aim = :nothing
    @is_on_move = false
  } else if @state is :released(_, _) and @statuses.all(status => status.phase is :started) {
    @state = if @aim is :path { :following } else { :ready }
    @is_on_move = @aim is :targets
    if @is_on_move { @move_targets.copy_from(@targets) }
  }
}

// A joint that has missed one cycle gets the benefit of the doubt about its order.
spec fn is_in_order(status: Status, state: State) -> Bool {
  if status.contact is :unreachable or status.phase is :tripped or not status.is_aligned {
    return false
  }

  status.contact is :missed or match status.phase {
    :tripped => false
    :holding => state is :ready
    :staged => state == :staging(status.command)
    :released => state is :released(number, _) and number == status.command
    :started =>
      state is :ready | :following or state is :released(number, _) and number == status.command
  }
}

fn fault(state: State, joint: Size, status: Status) -> Reason? {
  if status.contact is :unreachable { return :unreachable(joint) }
  if status.phase is :tripped { return :tripped(joint) }
  if status.contact is :answered and not follows(state, status) { return :out_of_step(joint) }
  if status.is_aligned { none } else { :misaligned(joint) }
}

// Whether this is how a joint answers the order that's sent in this state.
fn follows(state: State, status: Status) -> Bool {
  match state {
    :holding(_) => status.phase is :holding
    :ready => status.phase is :holding | :started
    :following => status.phase is :started
    :staging(number) => status.command == number and status.phase is :staged
    :released(number, _) => status.command == number and status.phase is :released | :started
  }
}
