// Measures the ring from the timestamps in each cycle's frames.
//
// Every joint sees a frame leave one end, and later sees a frame head back to that end. In a whole
// ring those are the two frames, and in a broken one it's the same frame, turned back. The driver
// times the whole loop and the joint times the gap between its two sightings, so the difference is
// twice the joint's distance from that end. Neither needs to know how the other's clock is set.
// And halfway through the gap is halfway through the loop, which gives the offset between the
// clocks.

import ./frame { JointCount, Time }
import ./jointring { Settings, Trip }
import ./lane { Lane }
import ./tracker { Tracker }
import ./wiring

// A link's one-way delay in nanoseconds, with half of the time spent in the joint at each end.
pub type Delay = u32

// The difference between two Times.
type Interval = Int where -(1 << 60) < it < 1 << 60

// A clock that hasn't been measured for this many periods is no longer trusted.
const max_unmeasured_periods = 9

// A link's delay as last measured. It's in doubt if the link has been broken or cut off since, as
// the cable may have been replaced by one of another length.
data Link { delay: Delay? = none, is_in_doubt: Bool = false }

// When a frame that `entered` the link left it. A link that's in doubt is given the trip's surplus,
// so that a change in it doesn't pass for one of clocks.
fn Link.crossed_at(self, entered: Time, surplus: Interval) -> Time? {
  Time.of(entered + (try @delay) + if @is_in_doubt { surplus } else { 0 })
}

pub type Timing {
  pub readonly joints: JointCount,
  pub readonly clocks: List<Tracker>,
  links: List<Link>,
  pub readonly settings: Settings,
} where clocks.size == joints and links.size == joints + 1
  claim every clock in @clocks {
    if clock.is_settled() { clock.is_within(@settings.tolerance_ns) }
  }

pub fn Timing.new(joints: JointCount, settings: Settings) -> Timing {
  clocks = List.filled(joints, Tracker.new())
  Timing { joints, clocks, links: List.filled(joints + 1, Link {}), settings }
}

pub fn Timing.is_aligned(self, joint: Size, now: Time) -> Bool {
  require joint < @joints
  claim if result {
    @clocks[joint].is_within(@settings.tolerance_ns)
      and now - @clocks[joint].steering.time <= 9 * @settings.period_ns
  }

  clock = @clocks[joint]
  clock.is_settled() and now - clock.steering.time <= max_unmeasured_periods * @settings.period_ns
}

pub fn Timing.delay(self, link: Size) -> Delay? {
  require link <= @joints

  if @links[link].is_in_doubt { none } else { @links[link].delay }
}

// Takes in a cycle's two frames. What they can measure depends on how far each of them got.
pub fn Timing.measure(edit self, from_a: Lane, from_b: Lane) {
  require from_a.joints == @joints, from_b.joints == @joints
  require wiring.fits(@joints, from_a.route), wiring.fits(@joints, from_b.route)
  claim @joints == old @joints and @settings == old @settings

  match (from_a.route, from_b.route) {
    (:through(_), :through(_)) => @measure_whole(from_a, from_b)

    // The ring is broken. Nothing is measured between two breaks.
    (:turned(near_a), :turned(near_b)) => {
      @measure_turned(from_a, near_a)
      @measure_turned(from_b, near_b)
      if wiring.locate(@joints, from_a.route, from_b.route) is :severed(first, last) {
        for edit link in @links[first..=last] { link.is_in_doubt = true }
      }
    }

    // A cable changed between the two frames.
    (:turned(near_a), :through(_)) => {
      @measure_turned(from_a, near_a)
      @measure_one_way(from_b, other: from_a)
    }
    (:through(_), :turned(near_b)) => {
      @measure_turned(from_b, near_b)
      @measure_one_way(from_a, other: from_b)
    }

    // A frame was lost.
    (:turned(near_a), :lost) => @measure_turned(from_a, near_a)
    (:lost, :turned(near_b)) => @measure_turned(from_b, near_b)
    (:through(_), :lost) => @measure_one_way(from_a, other: from_b)
    (:lost, :through(_)) => @measure_one_way(from_b, other: from_a)
    (:lost, :lost) => {}
  }

  @check_clocks(from_a)
  @check_clocks(from_b)
}

fn Timing.measure_whole(edit self, from_a: Lane, from_b: Lane) {
  require from_a.joints == @joints, from_b.joints == @joints

  round_trip = Trip { sent: from_a.trip.sent, received: from_b.trip.received }
  var previous = 0
  for joint in 0..@joints {
    first = from_a.report(joint) else return
    second = from_b.report(joint) else return
    distance = @measure_joint(joint, round_trip, first.stamp, second.stamp - first.stamp)
    @links[joint] = Link { delay: Delay.of(distance - previous) }
    previous = distance
  }

  // Distances average both directions. So must this, or the last link would get all their jitter.
  both_ways = from_a.trip.received - from_a.trip.sent + from_b.trip.received - from_b.trip.sent
  @links[@joints] = Link { delay: Delay.of(both_ways / 2 - previous) }
}

// Measures the joints that a frame reached before a break turned it back.
inline fn Timing.measure_turned(edit self, lane: Lane, reached: Size) {
  require lane.joints == @joints, reached <= @joints

  var previous = 0
  for hop in 0..reached {
    joint = frame.slot_at(lane.origin, hop, @joints)
    report = lane.report(joint) else return
    distance = @measure_joint(joint, lane.trip, report.stamp, lane.time_beyond(joint))
    @links[@link_at(lane, hop)] = Link { delay: Delay.of(distance - previous) }
    previous = distance
  }

  @links[@link_at(lane, reached)].is_in_doubt = true
}

// Gives the joint's tracker a sample, and returns the joint's distance from the loop's end, in
// nanoseconds. The joint's counter read `stamp` at its first sighting, and `gap` more at its
// second.
fn Timing.measure_joint(edit self, joint: Size, trip: Trip, stamp: Time, gap: Interval) -> Int {
  require joint < @joints

  span = trip.received - trip.sent
  edit clock = @clocks[joint]
  clock.observe((trip.sent + trip.received) / 2, stamp - trip.sent + (gap - span) / 2, @settings)

  gained = Int((i128(gap) * i128(clock.steering.drift) + (1 << 31)) >> 32)
  (span - (gap - gained)) / 2
}

// When only one frame gets through, the delays that are already known stand in for the other, as
// long as they still add up to its trip. They can do that and still be wrong, which looks like a
// jump in a clock. So they only keep a clock settled, and never settle one.
fn Timing.measure_one_way(edit self, lane: Lane, other: Lane) {
  require lane.joints == @joints, other.joints == @joints

  if @surplus_of(lane.trip) is some(surplus) { @sample_clocks(lane, other, surplus) }
}

// How much longer a trip round the whole ring took than its delays add up to, or none if they can't
// account for it.
fn Timing.surplus_of(self, trip: Trip) -> Interval? {
  var expected = 0
  for link in @links { expected += try link.delay }
  surplus = trip.received - trip.sent - expected

  // There's no telling how two links that are in doubt would share the surplus.
  is_explained =
    surplus.abs() <= @settings.tolerance_ns and @links.count(link => link.is_in_doubt) <= 1
  if is_explained { surplus } else { none }
}

// Works out from the delays when the frame passed each joint, and gives that joint's clock a
// sample.
fn Timing.sample_clocks(edit self, lane: Lane, other: Lane, surplus: Interval) {
  require lane.joints == @joints, other.joints == @joints

  var passed = lane.trip.sent
  for hop in 0..@joints {
    joint = frame.slot_at(lane.origin, hop, @joints)
    report = lane.report(joint) else return
    passed = @links[@link_at(lane, hop)].crossed_at(passed, surplus) else return

    // If a cable changed between the two frames, the other has measured the joints on its side.
    edit clock = @clocks[joint]
    if other.report(joint) is none and clock.is_settled() {
      clock.observe(passed, report.stamp - passed, @settings)
    }
  }
}

// A clock can't always be measured, and a joint that has restarted mustn't coast on its old one.
fn Timing.check_clocks(edit self, lane: Lane) {
  require lane.joints == @joints

  for joint in 0..@joints {
    if lane.report(joint) is some(report) {
      @clocks[joint].check(report.stamp, lane.trip, @settings.tolerance_ns)
    }
  }
}

// The link that a lane's frame crosses after `hop` joints.
fn Timing.link_at(self, lane: Lane, hop: Size) -> Size {
  require hop <= @joints

  if lane.origin is :a { hop } else { @joints - hop }
}
