// Decides what the joints are told: when a command is staged, when it's released, and when the arm
// holds. It knows nothing of frames or cables. This file has what the arm keeps, and its holds, and
// each of its parts has one other job.

part commands, following, changing_limits, judging

import ./frame { Order, Period, Phase, Position, Report, StartTime }
import ./limits { Limits }
import ./path { LegIndex, Path, Periods, Soonest, Waypoint }
import ./refusal { Flaw, Refusal }
import ./state { Reason, State }
import ./status { News, Status, reflects, updated }
import ./work { Work }

must not panic

pub type Arm {
  pub readonly work: Work = :holding(:starting),
  pub readonly targets: List<Position>,  // Those of the newest command, which the frames carry.

  // The targets of the plain move that every joint reported starting, or none for each once another
  // command has started or the arm has held. The joints go on to them while a newer one goes out.
  running_move: List<Position?>,

  pub readonly path: Path,
  pub readonly statuses: List<Status>,
  pub readonly limits: List<Limits>,
  pub readonly allowance: u32,
  pub readonly period: Period,
  last_number: u64 = 0,
}
  where targets.size == statuses.size
    and limits.size == statuses.size
    and running_move.size == statuses.size
  // A movement is released only while every joint confirms its number.
  claim if @work.step() is some(:released(number, _)) {
    every status in @statuses { status.confirms(number) }
  }

  // While any joint is unreachable, or its clock isn't aligned, the arm holds.
  claim if @work is not :holding(_) {
    every status in @statuses { status.contact is not :unreachable and status.is_aligned }
  }

  // A hold ends a plain move that has started, and otherwise only the joints' reports can.
  claim if @work is :holding(_) | :resumed {
    every target in @running_move { target is none }
  }
  claim every method except [update] { @work is :holding(_) or @running_move == old @running_move }

  // No command that's still to be sent is out of range.
  claim @path.joints == @statuses.size
  claim if @work.step() is some(:staging(_) | :released(_, _)) {
    every joint, target in @targets { @limits[joint].low <= target <= @limits[joint].high }
  }

  // No leg is out of range or too fast, from the one that's running on.
  claim if @work is :leg(_, _) {
    every leg in 0..@path.size {
      @work.is_past(leg)
        or every joint in 0..@path.joints { @path.is_safe(leg, joint, @limits[joint]) }
    }
  }

  // Each leg has its own targets, its own number and its instant in the timetable. The last leg has
  // the last number.
  claim if @work is :leg(leg, step) {
    leg < @path.size <= @last_number
      and @targets == @path.points[leg + 1]
      and (if step is :staging(number) | :released(number, _) {
        number == @last_number - @path.size + leg + 1
      })
      and if step is :released(_, at) { at == @path.start_of(leg) }
  }

  // A number that has been used is never forgotten.
  claim every method { @last_number >= old @last_number }

pub fn Arm.new(take limits: List<Limits>, allowance: u32, period: Period) -> Arm {
  require limits.size <= frame.max_joints
  claim result.limits == limits and result.allowance == allowance and result.period == period

  joints = limits.size
  Arm {
    statuses: List.filled(joints, Status {}),
    targets: List.filled(joints, i32(0)),
    running_move: List.filled(joints, none),
    limits,
    allowance,
    period,
    path: Path.new(joints),
  }
}

pub fn Arm.state(self) -> State { @work.state() }

pub fn Arm.hold(edit self) {
  claim @work is :holding(_)

  if @work is not :holding(_) { @stop(:requested) }
}

fn Arm.stop(edit self, reason: Reason) {
  @work = :holding(reason)
  @running_move.fill(none)
}

pub fn Arm.has_arrived(self) -> Bool {
  claim result
    == (@state() is :ready and every joint, status in @statuses {
      status.contact is :answered
        and (@work is :resumed or (Int(status.position) - @targets[joint]).abs() <= @allowance)
    })

  if @state() is not :ready { return false }
  for joint, status in @statuses {
    if status.contact is not :answered { return false }
    if @work is not :resumed and not @is_near(status.position, @targets[joint]) { return false }
  }

  true
}

fn Arm.is_near(self, position: Position, wanted: Position) -> Bool {
  (Int(position) - wanted).abs() <= @allowance
}

pub fn Arm.resume(edit self) fails Refusal {
  claim if old @work is :holding(_) {
    succeeds == @statuses.all(status => status.is_holding() and status.is_aligned)
  }

  claim @work == if succeeds and old @work is :holding(_) { Work.resumed } else { old @work }

  if @work is not :holding(_) { return }
  for joint, status in @statuses {
    if not status.is_holding() { fail :not_confirmed(joint) }
    if not status.is_aligned { fail :misaligned(joint) }
  }

  @work = :resumed
}
