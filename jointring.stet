// A driver for a ring of joint controllers, which is cabled to it at both ends:
//
//     end a --link 0-- joint 0 --link 1-- joint 1 ... joint n-1 --link n-- end b
//
// Start a Driver, and then call its `cycle`, which is in cycle.stet, once in every period. This
// file has all of its other calls.

pub module

part cycle

import ./arm { Arm }
import ./frame { JointCount, Setpoint, Steering }
import ./lane { Lane }
import ./limits
import ./path
import ./refusal
import ./state
import ./status { Answer, News, reflects }
import ./timing { Timing }
import ./wiring

// `must not panic` would bind each user's adapter too. proved.stet rules out the driver's own
// panics.
must only panic explicitly

pub type End = frame.End
pub type Flaw = refusal.Flaw
pub type Limits = limits.Limits
pub type Period = frame.Period
pub type Position = frame.Position
pub type Reason = state.Reason
pub type Refusal = refusal.Refusal
pub type State = state.State
pub type Time = frame.Time
pub type Waypoint = path.Waypoint
pub type Wiring = wiring.Wiring

pub data Settings {
  period_ns: Period = 1_000_000,  // How often you'll call `cycle`.
  tolerance_ns: u32 = 500,        // How far a joint's clock may be from the driver's.

  // How many joints the arm should have. A broken ring can't be started without it, since a second
  // break could be hiding some.
  joints: JointCount? = none,

  limits: List<Limits>? = none,  // What each joint begins with. Without them, it's `Limits {}`.
  allowance: u32 = 100,          // How many counts a joint may be from where it should be.
}

// When a frame left the driver, and when it came back.
pub data Trip { sent: Time, received: Time }

// The adapter that the ring is plugged into.
pub port Bus {
  // The clock that stamps each Trip. It never goes back.
  now() readonly -> Time

  // Sends a frame from one end, and overwrites it with the frame that comes back at either end.
  // `no_link` means that this end's own cable is broken, and `lost` that nothing came in time.
  exchange(end: End, edit bytes: [u8]) -> back(Trip) | no_link | lost
}

pub type StartError =
  | no_answer
  | no_joints
  | too_many_joints
  | broken_ring
  | wrong_count(u8)
  | wrong_limit_count(u8)
  | empty_range(Size)

pub StartError is Shown {
  fn text(self) -> Text {
    match self {
      :no_answer => "the frames that count the joints were lost, or disagreed"
      :no_joints => "the ring has no joints"
      :too_many_joints => "the ring has more than {frame.max_joints} joints"
      :broken_ring => "the ring is broken, so the settings must say how many joints it has"
      :wrong_count(found) => "found {found} joints, which isn't the number in the settings"
      :wrong_limit_count(joints) => "the settings need limits for each of the {joints} joints"
      :empty_range(joint) => "joint {joint}'s range is empty"
    }
  }
}

pub unique type Driver {
  pub readonly joint_count: JointCount,
  pub readonly wiring: Wiring,  // As of the last cycle, except that `wrong_count` is for good.
  settings: Settings,
  from_a: Lane,
  from_b: Lane,
  news: List<News>,
  arm: Arm,
  timing: Timing,
}
  claim @joint_count > 0
  claim @from_a.origin is :a and @from_b.origin is :b
  claim @from_a.joints == @joint_count and @from_b.joints == @joint_count
  claim @news.size == @joint_count and @timing.joints == @joint_count
  claim @arm.statuses.size == @joint_count and @timing.settings == @settings
  claim @arm.period == @settings.period_ns and @arm.allowance == @settings.allowance

  // Limits last until they're changed.
  claim every method except [set_limits] { @arm.limits == old @arm.limits }

  // A driver that has seen the wrong number of joints holds for good, and knows no position.
  claim every method {
    if old @wiring is :wrong_count { @wiring is :wrong_count }
  }
  claim if @wiring is :wrong_count {
    @arm.work is :holding(_)
      and every news in @news { news.answer is :unidentified }
      and every status in @arm.statuses { status.contact is :unreachable }
  }

  // A joint counts as aligned, as it must for the arm to move, only if its clock was within the
  // tolerance when it was last measured.
  claim every joint in 0..@joint_count {
    @arm.statuses[joint].is_aligned == @news[joint].is_aligned
      and if @news[joint].is_aligned { @timing.clocks[joint].is_within(@settings.tolerance_ns) }
  }

// Counts the joints, which also stops them, and allocates all that the driver will ever need.
pub fn Driver.start(settings: Settings = Settings {}) -> Driver fails StartError uses Bus {
  claim if succeeds { result.settings == settings }
  claim if succeeds {
    if settings.limits is some(given) {
      result.arm.limits == given
    } else {
      every one in result.arm.limits { one == Limits {} }
    }
  }

  from_a = count_from(:a)
  from_b = count_from(:b)
  found = match (from_a, from_b) {
    (:through(one_way), :through(other_way)) if one_way == other_way => Int(one_way)
    (:turned(near_a), :turned(near_b)) => Int(near_a) + near_b
    else => fail :no_answer
  }

  counted = JointCount.of(found) else fail :too_many_joints
  if from_a is :turned(_) and settings.joints is none { fail :broken_ring }
  joints = settings.joints else counted
  cables = wiring.locate(joints, from_a, from_b)
  if cables is :wrong_count { fail :wrong_count(u8(counted)) }
  if joints == 0 { fail :no_joints }

  given = settings.limits else List.filled(joints, Limits {})
  if given.size != joints { fail :wrong_limit_count(u8(joints)) }
  if given.find_where(one => one.is_empty()) is some(joint) { fail :empty_range(joint) }

  Driver {
    joint_count: joints,
    wiring: cables,
    settings,
    from_a: Lane.new(:a, joints),
    from_b: Lane.new(:b, joints),
    news: List.filled(joints, News {}),
    arm: Arm.new(given, settings.allowance, settings.period_ns),
    timing: Timing.new(joints, settings),
  }
}

// A frame with no slots only collects a hop from each joint.
fn count_from(origin: End) -> wiring.Route {
  var lane = Lane.new(origin, 0)
  lane.send(:hold, Bus.now(), 0)
  lane.route
}

pub fn Driver.state(self) -> State { @arm.state() }

// Whether the arm is ready, and in the last cycle every joint answered from within the allowance of
// its last target. A hold leaves no target, so after one any answer will do.
pub fn Driver.has_arrived(self) -> Bool { @arm.has_arrived() }

// Ends a hold. It's refused unless every joint confirmed the hold in the last cycle, with its clock
// aligned, and always once the wiring has read `wrong_count`. No movement that the hold stopped
// goes on.
pub fn Driver.resume(edit self) fails Refusal {
  claim (fails :ring_changed) == (@wiring is :wrong_count)
  claim if old @state() is :holding(_) {
    succeeds == every status in @arm.statuses {
      status.contact is :answered and status.phase is :holding and status.is_aligned
    }
  }

  claim @state()
    == if succeeds and old @state() is :holding(_) { State.ready } else { old @state() }

  if @wiring is :wrong_count { fail :ring_changed }
  @arm.resume()
}

// Stages a movement, with a target for each joint, and returns its command number. The following
// cycles release it once every joint has confirmed that number.
pub fn Driver.move_to(edit self, targets: [Position]) -> u64 fails Refusal {
  claim if succeeds {
    old @state() is :ready and @arm.targets == targets and @state() == :staging(result)
  } else {
    identical(@arm, old @arm)
  }

  @arm.move_to(targets)
}

// Takes a path, which the following cycles run to its end. Returns the first leg's command number,
// and the other legs get the numbers after it. The path is copied, so you needn't keep it.
pub fn Driver.follow(edit self, waypoints: [Waypoint]) -> u64 fails Refusal {
  claim if succeeds {
    (old self).has_arrived() and @state() is :following
  } else {
    identical(@arm, old @arm)
  }

  @arm.follow(waypoints)
}

// Gives one joint a new range and top speed, at once and in any state. Any move or path goes on, so
// the change is refused if it rules out a move or a leg that's still to be sent, or that has
// started and isn't over. A hold ends them all, so to have the new limits at once, `hold` first.
pub fn Driver.set_limits(edit self, joint: Int, limits: Limits) fails Refusal {
  claim succeeds
    == (0 <= joint < @joint_count
      and limits.low <= limits.high
      and not (old @arm).would_break(joint, limits))
  claim every other in 0..@joint_count {
    @limits(other) == if succeeds and other == joint { limits } else { (old self).limits(other) }
  }

  // Nothing else changes, so no joint is set moving, and no work is disturbed.
  claim identical(self, Driver { ..old self, arm: @arm }) and @arm.differs_only_in_limits(old @arm)
  claim if fails { identical(self, old self) }

  @arm.set_limits(joint, limits)
}

// A joint's present limits, which are those of the settings until they're changed.
pub fn Driver.limits(self, joint: Size) -> Limits {
  require joint < @joint_count

  @arm.limits[joint]
}

// The last leg that every joint reported starting, counting from 0. It outlasts the path, and any
// hold, until the next move or path is accepted.
pub fn Driver.last_leg_started(self) -> Size? { @arm.path.last_leg_started() }

// From the next cycle on, tells every joint to stop, and to drop any command that it hasn't
// started.
pub fn Driver.hold(edit self) {
  claim @state() is :holding(_)

  @arm.hold()
}

// Where a joint was in the last cycle, or none if it didn't answer.
pub fn Driver.position(self, joint: Size) -> Position? {
  require joint < @joint_count

  if @news[joint].answer is :reported(report, _) { report.position } else { none }
}

// A link's one-way delay as last measured, or none if it's broken, cut off or not yet measured.
pub fn Driver.link_delay_ns(self, link: Size) -> u32? {
  require link <= @joint_count

  @timing.delay(link)
}

// How far a joint's steered clock was ahead of the driver's, when that was last measured.
pub fn Driver.clock_error_ns(self, joint: Size) -> Int? {
  require joint < @joint_count

  @timing.clocks[joint].error
}

// Whether a joint's clock has settled within the tolerance, and has been measured lately.
pub fn Driver.is_aligned(self, joint: Size) -> Bool {
  require joint < @joint_count
  claim if @state() is not :holding(_) { result }
  claim if result {
    @clock_error_ns(joint) is some(error) and error.abs() <= @settings.tolerance_ns
  }

  @news[joint].is_aligned
}
