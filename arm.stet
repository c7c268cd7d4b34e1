// Decides what the joints are told: when a command is staged, when it's released, and when the arm
// holds. It knows nothing of frames or cables. This file has what the arm keeps, and its holds, and
// each of its parts has one other job.

part commands, following, changing_limits, judging

import ./frame { Order, Period, Phase, Position, Report, StartTime }
import ./limits { Limits }
import ./path { Path, Periods, Soonest, Waypoint }
import ./refusal { Flaw, Refusal }
import ./state { Reason, State }
import ./status { News, Status, reflects, updated }

must not panic

// What the joints were last sent to. A hold leaves them nothing.
pub type Aim = nothing | targets | path

pub type Arm {
  pub readonly state: State = :holding(:starting),
  pub readonly aim: Aim = :nothing,
  pub readonly statuses: List<Status>,
  pub readonly targets: List<Position>,
  pub readonly limits: List<Limits>,
  pub readonly allowance: u32,
  pub readonly period: Period,
  pub readonly path: Path,
  last_number: u64 = 0,

  // Whether the last command that every joint reported starting was a plain move, with no hold
  // since, and if so its targets. The joints go on to those while the next command goes out.
  is_on_move: Bool = false,
  move_targets: List<Position>,
}
  where targets.size == statuses.size
    and limits.size == statuses.size
    and move_targets.size == statuses.size
  // A movement is released only while every joint confirms its number.
  claim if @state is :released(number, _) {
    every status in @statuses { status.confirms(number) }
  }

  // While any joint is unreachable, or its clock isn't aligned, the arm holds.
  claim if @state is not :holding(_) {
    every status in @statuses { status.contact is not :unreachable and status.is_aligned }
  }

  // A hold leaves no target and no path.
  claim match @state {
    :holding(_) => @aim is :nothing
    :ready => @aim is not :path
    :staging(_) | :released(_, _) => @aim is not :nothing
    :following => @aim is :path
  }

  // Only a hold, or the joints' reports, can end a plain move that has started.
  claim if @aim is :nothing { not @is_on_move }
  claim every method except [update] { @state is :holding(_) or @has_same_move(old self) }

  // No command that's still to be sent is out of range.
  claim @path.joints == @statuses.size
  claim if @state is :staging(_) | :released(_, _) {
    every joint, target in @targets { @limits[joint].low <= target <= @limits[joint].high }
  }

  // No leg is out of range or too fast, from the one that's running on.
  claim if @aim is :path {
    @path.keeps_to(
      @limits,
      max(0, if @state is :released(_, _) { @path.released - 2 } else { @path.released - 1 }),
    )
  }

  // On a path, each command is the next leg, with the next number and its instant in the timetable.
  claim if @aim is :path {
    @last_number >= @path.size
      and if @state is :staging(number) {
        @path.released < @path.size
          and number == @last_number - @path.size + @path.released + 1
          and @targets == @path.points[@path.released + 1]
      } else {
        @path.released > 0
          and @targets == @path.points[@path.released]
          and if @state is :released(number, at) {
            number == @last_number - @path.size + @path.released
              and at == @path.start_of(@path.released - 1)
          }
      }
  }

  // A number that has been used is never forgotten.
  claim every method { @last_number >= old @last_number }

pub fn Arm.new(take limits: List<Limits>, allowance: u32, period: Period) -> Arm {
  require limits.size <= frame.max_joints
  claim result.limits == limits and result.allowance == allowance and result.period == period

  joints = limits.size
  Arm {
    statuses: List.filled(joints, Status {}),
    targets: List.filled(joints, i32(0)),
    move_targets: List.filled(joints, i32(0)),
    limits,
    allowance,
    period,
    path: Path.new(joints),
  }
}

pub fn Arm.hold(edit self) {
  claim @state is :holding(_)

  if @state is not :holding(_) { @stop(:requested) }
}

fn Arm.stop(edit self, reason: Reason) {
  @state = :holding(reason)
  @aim = :nothing
  @is_on_move = false
}

spec fn Arm.has_same_move(self, earlier: Arm) -> Bool {
  @is_on_move == earlier.is_on_move and @move_targets == earlier.move_targets
}

pub fn Arm.has_arrived(self) -> Bool {
  claim result
    == (@state is :ready and every joint, status in @statuses {
      status.contact is :answered
        and (@aim is :nothing or (Int(status.position) - @targets[joint]).abs() <= @allowance)
    })

  if @state is not :ready { return false }
  for joint, status in @statuses {
    if status.contact is not :answered { return false }
    if @aim is not :nothing and not @is_near(status.position, @targets[joint]) { return false }
  }

  true
}

fn Arm.is_near(self, position: Position, wanted: Position) -> Bool {
  (Int(position) - wanted).abs() <= @allowance
}

pub fn Arm.resume(edit self) fails Refusal {
  claim if old @state is :holding(_) {
    succeeds == @statuses.all(status => status.is_holding() and status.is_aligned)
  }

  claim @state == if succeeds and old @state is :holding(_) { State.ready } else { old @state }

  if @state is not :holding(_) { return }
  for joint, status in @statuses {
    if not status.is_holding() { fail :not_confirmed(joint) }
    if not status.is_aligned { fail :misaligned(joint) }
  }

  @state = :ready
}
