// Follows one joint's counter, and keeps the steering that turns it into the driver's time.
//
// It's an alpha-beta filter whose gains begin as those of a least-squares line. So two samples give
// a first drift, and later ones average out the jitter.

import ./frame { Offset, Steering, Time }
import ./jointring { Period, Settings, Trip }

// The gains stop shrinking after this many samples, so that a change of drift is still followed.
const memory = 16

// A clock is trusted once its line rests on this many samples.
const samples_to_trust = 8

type Samples = Int where 0 <= it <= memory

pub type Tracker {
  pub readonly steering: Steering = Steering {},
  pub readonly error: Int? = none,  // How far ahead the steered clock was at the last sample.
  samples: Samples = 0,
}

pub fn Tracker.new() -> Tracker { Tracker {} }

pub fn Tracker.is_settled(self) -> Bool { @samples >= samples_to_trust }

pub spec fn Tracker.is_within(self, tolerance: u32) -> Bool {
  @error is some(error) and -Int(tolerance) <= error <= tolerance
}

// Takes in that the joint's counter was `offset` ahead of the driver's clock at `time`.
pub fn Tracker.observe(edit self, time: Time, offset: Offset, settings: Settings) {
  claim @steering.time == time
  claim if @is_settled() {
    @error == offset - (old @steering).offset_at(time) and @is_within(settings.tolerance_ns)
  }

  error = offset - @steering.offset_at(time)
  @error = if @samples > 0 { error } else { none }

  // One sample says nothing of the drift, so the second may be well off the line.
  is_on_line = @samples == 1 or @samples > 1 and error.abs() <= settings.tolerance_ns
  if is_on_line and @refined(time, error, settings.period_ns) is some(steering) {
    @steering = steering
    @samples = min(@samples + 1, memory)
  } else {
    @steering = Steering { time, offset, drift: @steering.drift }
    @samples = 1
  }
}

// Takes in that the joint's counter read `stamp` at some moment of a frame's trip. That's too vague
// to steer by, but if the line can't account for it, the line is wrong.
pub fn Tracker.check(edit self, stamp: Time, trip: Trip, tolerance: u32) {
  if not @is_settled() { return }
  earliest = trip.sent + @steering.offset_at(trip.sent) - tolerance
  latest = trip.received + @steering.offset_at(trip.received) + tolerance
  if not (earliest <= stamp <= latest) { @samples = 0 }
}

// Returns none if the line would no longer fit in a frame.
fn Tracker.refined(self, time: Time, error: Int, period: Period) -> Steering? {
  require @samples >= 1

  count = @samples + 1
  weight = count * (count + 1)

  // Over a very short interval, a little jitter would pass for a large drift.
  interval = max(time - @steering.time, period)
  offset_step = rounded_quotient(i128(error) * (4 * count - 2), weight)
  drift_step = rounded_quotient(i128(error) * (6 << 32), i128(weight) * interval)
  Steering {
    time,
    offset: try Offset.of(offset_step + @steering.offset_at(time)),
    drift: try i32.of(drift_step + @steering.drift),
  }
}

fn rounded_quotient(dividend: i128, divisor: i128) -> i128 {
  require -(1 << 100) < dividend < 1 << 100, 0 < divisor < 1 << 100

  (if dividend < 0 { dividend - divisor / 2 } else { dividend + divisor / 2 }) / divisor
}
