// A path's timetable: where each leg goes and when it starts, and what the joints have reported of
// it. It has room for the longest path from the beginning, so that taking one allocates nothing.

import ./frame { JointCount, LegTime, Period, Position, StartTime }
import ./leg { Leg }
import ./limits { Limits }

must not panic

pub const max_waypoints = 1000

// How many periods a leg may take.
pub type Periods = Int where 20 <= it <= 1_000_000

// `periods` is the time for the leg that leads here.
pub data Waypoint { targets: List<Position>, periods: Int }

pub type LegCount = Int where 0 <= it <= max_waypoints
pub type LegIndex = Int where 0 <= it < max_waypoints

// The soonest instant that a cycle may release a command for, which is a few periods after a Time.
// The longest path that starts then still ends at a StartTime.
pub type Soonest = Int where 0 <= it < (1 << 60) + (1 << 33)

type Elapsed = Int where 0 <= it <= 1_000_000_000_000_000_000

// A leg `begins` that long after the first one.
pub data Span { begins: Elapsed = 0, duration: LegTime = 1 }

// What one joint has reported of the path. It has finished once it reports from after the end.
pub data Progress { legs_started: LegCount = 0, has_finished: Bool = false }

pub type Path {
  pub readonly joints: JointCount,
  pub readonly size: LegCount = 0,
  pub readonly points: List<List<Position>>,  // Leg n goes from point n to point n + 1.
  pub readonly spans: List<Span>,
  pub readonly start: Soonest = 0,  // The first leg's instant, once that's released.
  pub readonly progress: List<Progress>,
}
  claim @points.size == max_waypoints + 1 and @spans.size == max_waypoints
  claim every point in @points { point.size == @joints }
  claim @progress.size == @joints

  // Each leg starts at the instant that the one before it ends.
  claim every leg in 0..@size {
    @spans[leg].begins
      == if leg == 0 { 0 } else { @spans[leg - 1].begins + @spans[leg - 1].duration }
  }

// This leg ends in the joint's range, and needs no more than its top speed.
pub spec fn Path.is_safe(self, leg: Int, joint: Int, limits: Limits) -> Bool {
  0 <= leg < @size
    and 0 <= joint < @joints
    and limits.is_safe(@points[leg][joint], @points[leg + 1][joint], @spans[leg].duration)
}

pub fn Path.new(joints: JointCount) -> Path {
  Path {
    joints,
    points: List.filled(max_waypoints + 1, List.filled(joints, i32(0))),
    spans: List.filled(max_waypoints, Span {}),
    progress: List.filled(joints, Progress {}),
  }
}

pub fn Path.load(edit self, origin: [Position], waypoints: [Waypoint], period: Period) {
  proved require origin.size == @joints and waypoints.size <= max_waypoints
  proved require every waypoint in waypoints {
    waypoint.targets.size == @joints and 20 <= waypoint.periods <= 1_000_000
  }

  claim @size == waypoints.size and @points[0] == origin
  claim every leg, waypoint in waypoints {
    @points[leg + 1] == waypoint.targets and @spans[leg].duration == waypoint.periods * period
  }

  @points[0].copy_from(origin)
  var begins: Elapsed = 0
  for leg, waypoint in waypoints {
    duration = waypoint.periods * period
    @points[leg + 1].copy_from(waypoint.targets)
    @spans[leg] = Span { begins, duration }
    begins += duration
  }

  @size = waypoints.size
  @forget_progress()
}

// Whether one joint's share of the path keeps to these limits, from that leg on.
pub fn Path.fits(self, joint: Size, limits: Limits, first_leg: Size) -> Bool {
  require joint < @joints
  claim result == every leg in first_leg..@size { @is_safe(leg, joint, limits) }

  for index in first_leg..@size {
    Leg { from, to, duration, .. } = @leg(index, joint)
    if not (limits.has(to) and limits.allows(from, to, duration)) { return false }
  }

  true
}

pub fn Path.start_of(self, leg: Size) -> StartTime {
  require leg < @size

  @start + @spans[leg].begins
}

pub spec fn Path.end_of(self, leg: Int) -> Int {
  @start + (@spans.get(leg).map(span => span.begins + span.duration) else 0)
}

// Whether the leg after those that are `released` is due before the soonest instant that it could
// still be released for.
pub fn Path.is_late(self, released: LegCount, soonest: Soonest) -> Bool {
  0 < released < @size and @start_of(released) < soonest
}

// Returns a leg's instant. The first leg starts as soon as it may, which fixes the others.
pub fn Path.release(edit self, leg: LegIndex, soonest: Soonest) -> StartTime {
  require leg < @size

  if leg == 0 { @start = soonest }
  @start_of(leg)
}

// Takes in that a joint made a report at a time on the driver's clock.
pub fn Path.note_report(edit self, joint: Size, time: Int, released: LegCount) {
  require joint < @joints

  if @size > 0 and released == @size and time >= @start_of(@size - 1) + @spans[@size - 1].duration {
    @progress[joint].has_finished = true
  }
}

// Takes in that a joint reported starting a leg.
pub fn Path.note_start(edit self, joint: Size, leg: LegIndex) {
  require joint < @joints

  @progress[joint].legs_started = leg + 1
}

pub fn Path.is_finished(self) -> Bool { @progress.all(joint => joint.has_finished) }

pub fn Path.last_leg_started(self) -> Size? {
  slowest = try @progress.min_by(joint => joint.legs_started)
  Size.of(slowest.legs_started - 1)
}

pub fn Path.forget_progress(edit self) { @progress.fill(Progress {}) }

// Where the released legs have a joint at a time on the driver's clock. A leg is only released once
// the one before it has started, so no report is from before the last two.
pub fn Path.position_at(self, joint: Size, time: Int, released: LegCount) -> Position {
  require joint < @joints, released <= @size

  if released == 0 { return @points[0][joint] }
  last = released - 1
  @leg(if last > 0 and time < @start_of(last) { last - 1 } else { last }, joint).position_at(time)
}

pub fn Path.leg(self, leg: Size, joint: Size) -> Leg {
  require leg < @size, joint < @joints

  Leg {
    from: @points[leg][joint],
    to: @points[leg + 1][joint],
    start: @start_of(leg),
    duration: @spans[leg].duration,
  }
}

// Whether the legs and their times are the same, however far along them the joints are.
pub spec fn Path.has_timetable_of(self, other: Path) -> Bool {
  identical(@points, other.points) and identical(@spans, other.spans) and @size == other.size
}
