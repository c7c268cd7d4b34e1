// Decides what the joints are told: when a command is staged, when it's released, and when the arm
// holds. It knows nothing of frames or cables.

part following

import ./frame { Order, Period, Phase, Position, Report, StartTime }
import ./limits { Limits }
import ./path { Path, Periods, Soonest, Waypoint }

must not panic

// A u64 is a command number. A released command starts at the given time on the driver's clock,
// and the arm is `ready` again once every joint has reported that it started. If the command was a
// leg, the arm is `following` its path instead. Callers see that state for the whole of a path.
pub type State = holding(Reason) | ready | staging(u64) | released(u64, StartTime) | following

// The first cause of a hold. A Size is the joint at fault.
pub type Reason =
  | starting
  | requested
  | unreachable(Size)
  | tripped(Size)
  | out_of_step(Size)
  | misaligned(Size)
  | strayed(Size)
  | late

pub Reason is Shown {
  fn text(self) -> Text {
    match self {
      :starting => "the driver has just started"
      :requested => "a hold was requested"
      :unreachable(joint) => "joint {joint} is unreachable"
      :tripped(joint) => "joint {joint} stopped by itself"
      :out_of_step(joint) => "joint {joint} didn't follow its order"
      :misaligned(joint) => "joint {joint}'s clock isn't aligned"
      :strayed(joint) => "joint {joint} strayed from the path"
      :late => "the path ran late"
    }
  }
}

pub type Refusal =
  | holding
  | busy
  | wrong_target_count
  | out_of_numbers
  | not_confirmed(Size)
  | misaligned(Size)
  | out_of_range(Size)
  | not_arrived
  | wrong_waypoint_count
  | bad_waypoint(Size, Flaw)
  | no_such_joint
  | empty_range
  | conflicts_with_command
  | ring_changed

pub Refusal is Shown {
  fn text(self) -> Text {
    match self {
      :holding => "the arm is holding"
      :busy => "the last command hasn't started yet, or the arm is following a path"
      :wrong_target_count => "a command needs one target for each joint"
      :out_of_numbers => "every command number has been used"
      :not_confirmed(joint) => "joint {joint} didn't confirm the hold in the last cycle"
      :misaligned(joint) => "joint {joint}'s clock isn't aligned"
      :out_of_range(joint) => "joint {joint}'s target is out of its range"
      :not_arrived => "the arm hasn't arrived"
      :wrong_waypoint_count => "a path needs 1 to {path.max_waypoints} waypoints"
      :bad_waypoint(index, flaw) => "at waypoint {index}, {flaw}"
      :no_such_joint => "there's no such joint"
      :empty_range => "the range is empty"
      :conflicts_with_command =>
        "a move or a leg that's unsent, or has started and isn't over, would break those limits"
      :ring_changed => "the ring has changed, so only a new driver can use it"
    }
  }
}

// What's wrong with a waypoint. A Size is the lowest joint at fault.
pub type Flaw = wrong_target_count | bad_time | out_of_range(Size) | too_fast(Size)

pub Flaw is Shown {
  fn text(self) -> Text {
    match self {
      :wrong_target_count => "there isn't one target for each joint"
      :bad_time => "the leg's time isn't 20 to 1,000,000 periods"
      :out_of_range(joint) => "joint {joint}'s target is out of its range"
      :too_fast(joint) => "joint {joint} would have to go above its top speed"
    }
  }
}

// What one cycle found out about a joint. Only a path needs the `time` of the report, on the
// driver's clock, which on a long ring is well after the cycle began.
pub data News { report: Report? = none, is_aligned: Bool = false, time: Int = 0 }

pub type Contact = answered | missed | unreachable

// `phase`, `command` and `position` are from the joint's latest report.
pub data Status {
  contact: Contact = :unreachable,
  phase: Phase = :tripped,
  command: u64 = 0,
  position: Position = 0,
  is_aligned: Bool = false,
}

pub fn Status.confirms(self, number: u64) -> Bool {
  @command == number and @phase is :staged | :released | :started
}

fn Status.is_holding(self) -> Bool { @contact is :answered and @phase is :holding }

// What the joints were last sent to. A hold leaves them nothing.
pub type Aim = nothing | targets | path

pub type Arm {
  pub readonly state: State = :holding(:starting),
  pub readonly aim: Aim = :nothing,
  pub readonly statuses: List<Status>,
  pub readonly targets: List<Position>,
  pub readonly limits: List<Limits>,
  pub readonly allowance: u32,
  pub readonly period: Period,
  pub readonly path: Path,
  last_number: u64 = 0,

  // Whether the last command that every joint reported starting was a plain move, with no hold
  // since, and if so its targets. The joints go on to those while the next command goes out.
  is_on_move: Bool = false,
  move_targets: List<Position>,
}
  where targets.size == statuses.size
    and limits.size == statuses.size
    and move_targets.size == statuses.size
  // A movement is released only while every joint confirms its number.
  claim if @state is :released(number, _) {
    every status in @statuses { status.confirms(number) }
  }

  // While any joint is unreachable, or its clock isn't aligned, the arm holds.
  claim if @state is not :holding(_) {
    every status in @statuses { status.contact is not :unreachable and status.is_aligned }
  }

  // A hold leaves no target and no path.
  claim match @state {
    :holding(_) => @aim is :nothing
    :ready => @aim is not :path
    :staging(_) | :released(_, _) => @aim is not :nothing
    :following => @aim is :path
  }

  // Only a hold, or the joints' reports, can end a plain move that has started.
  claim if @aim is :nothing { not @is_on_move }
  claim every method except [update] { @state is :holding(_) or @has_same_move(old self) }

  // No command that's still to be sent is out of range.
  claim @path.joints == @statuses.size
  claim if @state is :staging(_) | :released(_, _) {
    every joint, target in @targets { @limits[joint].low <= target <= @limits[joint].high }
  }

  // No leg is out of range or too fast, from the one that's running on.
  claim if @aim is :path {
    @path.keeps_to(
      @limits,
      max(0, if @state is :released(_, _) { @path.released - 2 } else { @path.released - 1 }),
    )
  }

  // On a path, each command is the next leg, with the next number and its instant in the timetable.
  claim if @aim is :path {
    @last_number >= @path.size
      and if @state is :staging(number) {
        @path.released < @path.size
          and number == @last_number - @path.size + @path.released + 1
          and @targets == @path.points[@path.released + 1]
      } else {
        @path.released > 0
          and @targets == @path.points[@path.released]
          and if @state is :released(number, at) {
            number == @last_number - @path.size + @path.released
              and at == @path.start_of(@path.released - 1)
          }
      }
  }

  // A number that has been used is never forgotten.
  claim every method { @last_number >= old @last_number }

pub fn Arm.new(take limits: List<Limits>, allowance: u32, period: Period) -> Arm {
  require limits.size <= frame.max_joints
  claim result.limits == limits and result.allowance == allowance and result.period == period

  joints = limits.size
  Arm {
    statuses: List.filled(joints, Status {}),
    targets: List.filled(joints, i32(0)),
    move_targets: List.filled(joints, i32(0)),
    limits,
    allowance,
    period,
    path: Path.new(joints),
  }
}

pub fn Arm.hold(edit self) {
  claim @state is :holding(_)

  if @state is not :holding(_) { @stop(:requested) }
}

fn Arm.stop(edit self, reason: Reason) {
  @state = :holding(reason)
  @aim = :nothing
  @is_on_move = false
}

spec fn Arm.has_same_move(self, earlier: Arm) -> Bool {
  @is_on_move == earlier.is_on_move and @move_targets == earlier.move_targets
}

pub fn Arm.has_arrived(self) -> Bool {
  claim result
    == (@state is :ready and every joint, status in @statuses {
      status.contact is :answered
        and (@aim is :nothing or (Int(status.position) - @targets[joint]).abs() <= @allowance)
    })

  if @state is not :ready { return false }
  for joint, status in @statuses {
    if status.contact is not :answered { return false }
    if @aim is not :nothing and not @is_near(status.position, @targets[joint]) { return false }
  }

  true
}

fn Arm.is_near(self, position: Position, wanted: Position) -> Bool {
  (Int(position) - wanted).abs() <= @allowance
}

pub fn Arm.resume(edit self) fails Refusal {
  claim if old @state is :holding(_) {
    succeeds == @statuses.all(status => status.is_holding() and status.is_aligned)
  }

  claim @state == if succeeds and old @state is :holding(_) { State.ready } else { old @state }

  if @state is not :holding(_) { return }
  for joint, status in @statuses {
    if not status.is_holding() { fail :not_confirmed(joint) }
    if not status.is_aligned { fail :misaligned(joint) }
  }

  @state = :ready
}

pub fn Arm.move_to(edit self, targets: [Position]) -> u64 fails Refusal {
  claim if succeeds {
    old @state is :ready and @state == :staging(result) and @targets == targets and @aim is :targets
  } else {
    identical(self, old self)
  }

  // The number is new, so nothing that a joint said earlier can pass for its confirmation.
  claim if succeeds {
    result > old @last_number
      and @last_number == result
      and every status in @statuses { status.command < result }
  }

  if targets.size != @targets.size { fail :wrong_target_count }
  if @state is :holding(_) { fail :holding }
  if @state is not :ready { fail :busy }
  for joint, target in targets {
    if not @limits[joint].has(target) { fail :out_of_range(joint) }
  }

  number = @newest_number().checked_add(1) else fail :out_of_numbers

  @targets.copy_from(targets)
  @aim = :targets
  @path.forget_progress()
  @last_number = number
  @state = :staging(number)
  number
}

pub fn Arm.set_limits(edit self, joint: Int, limits: Limits) fails Refusal {
  claim if fails { identical(self, old self) }
  claim @differs_only_in_limits(old self)
  claim every other in 0..@limits.size {
    @limits[other] == if succeeds and other == joint { limits } else { (old @limits)[other] }
  }

  claim if not (0 <= joint < @limits.size) {
    fails :no_such_joint
  } else if limits.low > limits.high {
    fails :empty_range
  } else if (old self).would_break(joint, limits) {
    fails :conflicts_with_command
  } else {
    succeeds
  }

  if not (0 <= joint < @limits.size) { fail :no_such_joint }
  if limits.is_empty() { fail :empty_range }
  if not @can_go_on_within(joint, limits) { fail :conflicts_with_command }

  @limits[joint] = limits
}

pub spec fn Arm.differs_only_in_limits(self, earlier: Arm) -> Bool {
  identical(self, Arm { ..earlier, limits: @limits })
}

// Whether a move or a leg that's still to be sent, or has started and isn't over for this joint, is
// beyond these limits.
pub spec fn Arm.would_break(self, joint: Int, limits: Limits) -> Bool {
  if not (0 <= joint < @targets.size) { return false }
  if @is_on_move
      and (Int(@statuses[joint].position) - @move_targets[joint]).abs() > @allowance
      and not (limits.low <= @move_targets[joint] <= limits.high) {
    return true
  }

  if @aim is not :path {
    return @state is :staging(_) | :released(_, _)
      and not (limits.low <= @targets[joint] <= limits.high)
  }

  not every leg in 0..@path.size {
    has_next_started = leg + 1 < @path.released - (if @state is :released(_, _) { 1 } else { 0 })
    if not has_next_started {
      limits.is_safe(
        @path.points[leg][joint],
        @path.points[leg + 1][joint],
        @path.spans[leg].duration,
      )
    }
  }
}

// Whether the rest of a joint's work keeps to these limits.
fn Arm.can_go_on_within(self, joint: Size, limits: Limits) -> Bool {
  require joint < @targets.size

  target = @move_targets[joint]
  is_on_its_way = @is_on_move and not @is_near(@statuses[joint].position, target)
  if is_on_its_way and not limits.has(target) { return false }

  match @aim {
    :nothing => true
    :targets => @state is :ready or limits.has(@targets[joint])
    :path => @path.fits(joint, limits, first_leg: @first_leg_not_over())
  }
}

// A leg stays `released` until every joint has reported its start, which ends the one before.
fn Arm.first_leg_not_over(self) -> Size {
  require @aim is :path

  started = if @state is :released(_, _) { @path.released - 1 } else { @path.released }
  max(started - 1, 0)
}

// The joints may remember numbers from an earlier driver.
fn Arm.newest_number(self) -> u64 {
  claim result >= @last_number and every status in @statuses { status.command <= result }

  var newest = @last_number
  for status in @statuses { newest = max(newest, status.command) }
  newest
}

// A path's next leg would have to be released for an instant that's sooner than this.
pub spec fn Arm.is_late(self, soonest: Int) -> Bool {
  @aim is :path and 0 < @path.released < @path.size and @path.end_of(@path.released - 1) < soonest
}

// The order for the cycle that's beginning. A command that's released now starts at `start`, unless
// it's a later leg of a path, whose instant is fixed and mustn't be sooner.
pub fn Arm.next_order(edit self, start: Soonest) -> Order {
  spec is_late = (old self).is_late(start)
  spec is_later_leg = old @aim is :path and old @path.released > 0

  claim identical(@statuses, old @statuses)
  claim (result is :hold) == (old @state is :holding(_) or is_late)
  claim (@state is :holding(_)) == (old @state is :holding(_) or is_late)
  claim if is_late { @state == :holding(:late) } else { @aim == old @aim }
  claim (@state is :released(_, _)) == (result is :release(_, _))
  claim if result is :release(number, _) {
    every status in @statuses { status.confirms(number) }
  }

  // It's released as soon as it may be, and its instant never changes.
  claim if old @state is :staging(number)
      and @statuses.all(status => status.confirms(number))
      and not is_late {
    result is :release(released, _) and released == number
  }

  claim if old @state is :released(number, at) and not is_late { result == :release(number, at) }
  claim if result is :release(number, at) {
    @state == :released(number, at)
      and (old @state is :released(_, _)
        or at >= start
          and at == if is_later_leg { (old @path).end_of(old @path.released - 1) } else { start })
  }

  // A leg is never staged as a plain move, or with any time but its own.
  claim if result is :stage(number) { old @state == :staging(number) and old @aim is :targets }
  claim if result is :stage_leg(number, duration) {
    old @state == :staging(number)
      and old @aim is :path
      and duration == (old @path.spans)[old @path.released].duration
  }

  if @aim is :path and @path.is_late(start) { @stop(:late) }
  if @state is :staging(number) and @statuses.all(status => status.confirms(number)) {
    @state = :released(number, if @aim is :path { @path.release(start) } else { start })
  }

  match @state {
    :holding(_) => :hold
    :ready | :following => :carry_on
    :staging(number) if @aim is :path => :stage_leg(number, @path.spans[@path.released].duration)
    :staging(number) => :stage(number)
    :released(number, at) => :release(number, at)
  }
}

// Takes in the cycle that has just ended. If it's known that a joint that didn't answer
// `is_cut_off`, it gets no second chance.
pub fn Arm.update(edit self, news: [News], is_cut_off: Bool) {
  require news.size == @statuses.size
  claim @statuses.size == news.size
  claim if old @state is :holding(_) { @state == old @state }
  claim every joint in 0..news.size {
    reflects(@statuses[joint], (old @statuses)[joint], news[joint], is_cut_off)
  }

  // The arm holds if any joint isn't in order, and for no other cause.
  claim if old @state is not :holding(_) {
    (@state is not :holding(_)) == every status in @statuses { is_in_order(status, old @state) }
  }

  // Otherwise a command is done just when every joint has started it, and nothing else changes.
  claim if @state is not :holding(_) { @aim == old @aim }
  claim if @state is not :holding(_) {
    if old @state is :released(number, _)
        and every status in @statuses { status.command == number and status.phase is :started } {
      @state == (if @aim is :path { State.following } else { State.ready })
        and @is_on_move == (@aim is :targets)
        and if @is_on_move { @move_targets == @targets }
    } else {
      @state == old @state and @has_same_move(old self)
    }
  }

  // A start counts even if this cycle ends in a hold.
  if @aim is :path and @state is :released(number, _) { note_starts(edit @path, news, number) }

  var first_fault: Reason? = none
  for joint in 0..news.size {
    invariant if @state is not :holding(_) {
      (first_fault is none) == every done in 0..joint { is_in_order(@statuses[done], @state) }
    }

    status = updated(@statuses[joint], news[joint], is_cut_off)
    @statuses[joint] = status
    if first_fault is none { first_fault = fault(@state, joint, status) }
  }

  if @state is :holding(_) { return }
  if first_fault is some(reason) {
    @state = :holding(reason)
    @aim = :nothing
    @is_on_move = false
  } else if @state is :released(_, _) and @statuses.all(status => status.phase is :started) {
    @state = if @aim is :path { :following } else { :ready }
    @is_on_move = @aim is :targets
    if @is_on_move { @move_targets.copy_from(@targets) }
  }
}

// Only a joint's own report changes what it confirms, and silence soon makes it unreachable.
pub spec fn reflects(status: Status, earlier: Status, news: News, is_cut_off: Bool) -> Bool {
  if status.is_aligned != news.is_aligned { return false }
  if news.report is some(report) {
    status.contact is :answered
      and status.phase == report.phase
      and status.command == report.command
      and status.position == report.position
  } else {
    status.contact is not :answered
      and status.phase == earlier.phase
      and status.command == earlier.command
      and (status.contact is :unreachable) == (is_cut_off or earlier.contact is not :answered)
  }
}

// A joint that has missed one cycle gets the benefit of the doubt about its order.
spec fn is_in_order(status: Status, state: State) -> Bool {
  if status.contact is :unreachable or status.phase is :tripped or not status.is_aligned {
    return false
  }

  status.contact is :missed or match status.phase {
    :tripped => false
    :holding => state is :ready
    :staged => state == :staging(status.command)
    :released => state is :released(number, _) and number == status.command
    :started =>
      state is :ready | :following or state is :released(number, _) and number == status.command
  }
}

fn updated(status: Status, news: News, is_cut_off: Bool) -> Status {
  is_aligned = news.is_aligned
  if news.report is some(report) {
    Report { phase, command, position, .. } = report
    return Status { contact: :answered, phase, command, position, is_aligned }
  }

  has_second_chance = status.contact is :answered and not is_cut_off
  Status { ..status, contact: if has_second_chance { :missed } else { :unreachable }, is_aligned }
}

fn fault(state: State, joint: Size, status: Status) -> Reason? {
  if status.contact is :unreachable { return :unreachable(joint) }
  if status.phase is :tripped { return :tripped(joint) }
  if status.contact is :answered and not follows(state, status) { return :out_of_step(joint) }
  if status.is_aligned { none } else { :misaligned(joint) }
}

// Whether this is how a joint answers the order that's sent in this state.
fn follows(state: State, status: Status) -> Bool {
  match state {
    :holding(_) => status.phase is :holding
    :ready => status.phase is :holding | :started
    :following => status.phase is :started
    :staging(number) => status.command == number and status.phase is :staged
    :released(number, _) => status.command == number and status.phase is :released | :started
  }
}
