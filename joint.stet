// A joint controller's side of the protocol. It uses no clock or device of its own: the firmware
// hands it each frame, calls `poll` at its `wake_time`, and keeps driving the motor to its
// `goal_at` the present time.

pub module

import ./frame { End, LegTime, Order, Phase, Position, Report, StartTime, Steering, Time }
import ./leg { Leg }

must not panic

// A leg has a ramp, and a plain move has none.
pub data Command { number: u64, target: Position, ramp: Ramp? = none }

pub data Ramp { from: Position, duration: LegTime }

pub type Joint {
  pub readonly phase: Phase = :tripped,
  pub readonly goal: Position? = none,  // Where the movement ends. With none, hold still.
  pub readonly applied: u64 = 0,        // The number of the last command that was applied.
  pub readonly accepted: Command = Command { number: 0, target: 0 },
  pub readonly steering: Steering = Steering {},
  leg: Leg? = none,  // The way to the goal, unless that was a plain move.
  slot: Size = 0,    // Where its last setpoint was in the frame.
  start: StartTime = 0,
  silence_limit: Int = 0,  // When the watchdog trips, on the joint's counter.
}
  claim @applied <= @accepted.number
  claim if @phase is :staged | :released { @applied < @accepted.number }
  claim if @phase is :tripped | :holding { @goal is none }
  claim if @leg is some(leg) { @goal == leg.to }

// A joint that has just been switched on. It holds still until a driver has taken charge of it.
pub fn Joint.new() -> Joint {
  claim result.phase is :tripped

  Joint {}
}

// Handles a frame that arrived on the given side, when the joint's counter read `now`. Returns
// false if the frame must be dropped. Otherwise send it on from the other side. If the cable there
// is broken, pass it here again as if it had come back by that cable, and go by the new answer.
// A frame is dropped if it's damaged, or at its second break, since it's only ever turned once.
pub fn Joint.pass(edit self, edit bytes: [u8], side: End, now: Time, position: Position) -> Bool {
  claim never allocates
  claim @applied == old @applied and (@goal == old @goal or @goal is none)
  claim @leg == old @leg or @goal is none
  claim if @phase is :released { @accepted == old @accepted }
  claim if frame.read_header(old bytes) is none { not result and identical(self, old self) }

  // A hold that reaches a joint stops it, and only a release of its own number arms it.
  claim if result
      and frame.read_header(old bytes) is some(sent)
      and sent.origin == side
      and sent.order is :hold {
    @phase is :holding | :tripped
  }

  claim if @phase is :released and old @phase is not :released {
    frame.read_order(old bytes) is some(:release(number, _))
      and number == @accepted.number
      and @accepted == old @accepted
  }

  // A frame that's on its way back, or is dropped, leaves the joint as it was.
  claim if not result or frame.read_header(old bytes) is some(sent) and sent.origin != side {
    identical(self, old self)
  }

  // A frame that has been turned back never heads out again.
  spec was_turned = (old bytes).get(3) != 0
  claim if was_turned and frame.read_header(old bytes) is some(sent) and sent.origin == side {
    not result
  }

  // Any other sound frame is taken. The joint obeys its own slot, and leaves a true report there.
  claim if frame.read_header(old bytes) is some(sent)
      and sent.origin == side
      and not was_turned
      and own_slot(old bytes, side) is some(slot)
      and frame.read_setpoint(old bytes, slot) is some(setpoint) {
    result
      and @silence_limit == now + sent.watchdog
      and @slot == slot
      and @steering == setpoint.steering
      and @has_obeyed(old self, sent.order, setpoint.target, now, position)
      and frame.read_report(bytes, slot)
        == Report { phase: @phase, command: @accepted.number, position, stamp: now }
  }

  // A sound frame also goes on if it's on its way back, or has no slot for this joint, which stops.
  claim if frame.read_header(old bytes) is some(sent) {
    if sent.origin != side {
      result
    } else if not was_turned and own_slot(old bytes, side) is none {
      result and @phase is :tripped
    }
  }

  // The frame goes on with the same header, counted once, and with the other slots as they were.
  claim if result {
    frame.read_header(old bytes) is some(sent)
      and frame.read_header(bytes) == sent
      and bytes[2] == min((old bytes)[2] + if sent.origin == side { 1 } else { 0 }, 255)
      and bytes[3] == min((old bytes)[3] + if sent.origin == side { 0 } else { 1 }, 255)
  }

  claim if result and frame.read_header(old bytes) is some(sent) {
    every slot in 0..frame.slot_count(bytes) {
      if sent.origin != side {
        frame.read_report(bytes, slot) == frame.read_report(old bytes, slot)
      } else if own_slot(old bytes, side) != slot {
        frame.read_report(bytes, slot) == frame.read_report(old bytes, slot)
          and frame.read_setpoint(bytes, slot) == frame.read_setpoint(old bytes, slot)
      }
    }
  }

  header = frame.read_header(bytes) else return false
  slots = frame.slot_count(bytes)
  hops = Int(frame.hops(bytes))

  if side != header.origin {
    // The frame is on its way back, so this joint has already obeyed it.
    hop = hops - 1 - frame.returns(bytes)
    if 0 <= hop < slots {
      frame.write_return_stamp(edit bytes, frame.slot_at(header.origin, hop, slots), now)
    }

    frame.count_return(edit bytes)
  } else if frame.returns(bytes) > 0 {
    // This is its second break, and it would go round between the two without end.
    return false
  } else if hops >= slots {
    // The driver is counting its joints, or doesn't know about this one.
    @stop(:tripped)
    frame.count_hop(edit bytes)
  } else {
    slot = frame.slot_at(header.origin, hops, slots)
    setpoint = frame.read_setpoint(bytes, slot) else return false

    // A frame that comes too late mustn't hide the silence before it.
    if now >= @silence_limit { @stop(:tripped) }
    @silence_limit = now + header.watchdog

    // Slots go by position, so if the ring has changed, this one was meant for another joint.
    if slot != @slot { @stop(:tripped) }
    @slot = slot

    @steering = setpoint.steering
    @obey(header.order, setpoint.target, now, position)

    report = Report { phase: @phase, command: @accepted.number, position, stamp: now }
    frame.write_report(edit bytes, slot, report)
    frame.count_hop(edit bytes)
  }

  frame.seal(edit bytes)
  true
}

// The slot of the next joint that a frame from this end meets, or none if the frame has run out.
spec fn own_slot(bytes: [u8], origin: End) -> Size? {
  if bytes.size < 36 { return none }
  slots = (bytes.size - 36) / 25
  if bytes[2] >= slots { return none }
  Size.of(if origin is :a { Int(bytes[2]) } else { slots - 1 - bytes[2] })
}

// What an order does to a joint. One that has tripped, or should have by now, only hears a hold.
// So does one that's offered another slot than before.
spec fn Joint.has_obeyed(
  self,
  earlier: Joint,
  order: Order,
  target: Position,
  now: Time,
  position: Position,
) -> Bool {
  keeps_command = @accepted == earlier.accepted
  if order is :hold { return keeps_command and @phase is :holding }
  if earlier.phase is :tripped or now >= earlier.silence_limit or @slot != earlier.slot {
    return keeps_command and @phase is :tripped
  }

  if order is :stage(number) and number > earlier.accepted.number {
    @phase is :staged and @accepted == Command { number, target }
  } else if order is :stage_leg(number, duration) and number > earlier.accepted.number {
    ramp = Ramp { from: earlier.goal else position, duration }
    @phase is :staged and @accepted == Command { number, target, ramp } and @goal == earlier.goal
  } else if order is :release(number, start)
      and earlier.phase is :staged
      and number == earlier.accepted.number {
    is_in_time = now < start + @steering.offset_at(start)
    keeps_command
      and @start == start
      and if is_in_time {
        @phase is :released and @goal == earlier.goal
      } else {
        @phase is :tripped
      }
  } else {
    keeps_command and @start == earlier.start and @phase == earlier.phase and @goal == earlier.goal
  }
}

// An order that's repeated, from either direction, changes nothing. A hold keeps the accepted
// number, so a command that it canceled can never be staged or released again.
fn Joint.obey(edit self, order: Order, target: Position, now: Time, position: Position) {
  match order {
    :hold => @stop(:holding)
    :carry_on => {}
    :stage(number) => @stage(Command { number, target })
    :stage_leg(number, duration) => {
      // A leg is staged while the one before it is still running, and begins where that one ends.
      @stage(Command { number, target, ramp: Ramp { from: @goal else position, duration } })
    }
    :release(number, start) => if @phase is :staged and number == @accepted.number {
      @start = start
      if now < @local_start() { @phase = :released } else { @stop(:tripped) }
    }
  }
}

fn Joint.stage(edit self, command: Command) {
  if @phase is not :tripped and command.number > @accepted.number {
    @accepted = command
    @phase = :staged
  }
}

fn Joint.stop(edit self, phase: Phase) {
  require phase is :tripped | :holding

  @goal = none
  @leg = none
  @phase = phase
}

// The instant of the released movement, on the joint's counter.
fn Joint.local_start(self) -> Int { @start + @steering.offset_at(@start) }

// Where to drive the motor when the joint's counter reads `now`. With none, hold still. On a leg
// this changes between frames too, so ask on every step of the motor's loop, after any `poll`.
pub fn Joint.goal_at(self, now: Time) -> Position? {
  claim never allocates
  claim (result is none) == (@goal is none)
  claim if @leg is some(leg) {
    result == leg.position_at(@steering.time_at(now))
  } else {
    result == @goal
  }

  if @leg is some(leg) { leg.position_at(@steering.time_at(now)) } else { @goal }
}

// When `poll` next has something to do, on the joint's counter. Each `pass` and `poll` changes it.
pub fn Joint.wake_time(self) -> Int? {
  match @phase {
    :tripped => none
    :released => min(@local_start(), @silence_limit)
    :holding | :staged | :started => @silence_limit
  }
}

// Runs the watchdog, and applies the released command if its instant has come. Returns the command
// that it applied.
pub fn Joint.poll(edit self, now: Time) -> Command? {
  claim never allocates
  claim (result is not none)
    == (old @phase is :released
      and old @start + (old @steering).offset_at(old @start) <= now < old @silence_limit)
  claim @accepted == old @accepted and (@phase is not :released or old @phase is :released)
  claim if now >= old @silence_limit { @goal is none }

  // Firmware that sleeps until `wake_time` misses nothing, and isn't woken for nothing.
  claim identical(self, old self) == not ((old self).wake_time() is some(wake) and wake <= now)
  claim @silence_limit == old @silence_limit
    and (@phase is :started)
      == (result is not none or old @phase is :started and now < old @silence_limit)
  claim if result is some(command) {
    old @phase is :released
      and command == old @accepted
      and @goal == command.target
      and old @applied < command.number
      and @applied == command.number
  } else {
    @applied == old @applied and (@goal == old @goal and @leg == old @leg or @goal is none)
  }

  // A leg is timed from its released instant, and not from the call that noticed it.
  claim if result is some(command) {
    if command.ramp is some(Ramp { from, duration }) {
      @leg == Leg { from, to: command.target, start: old @start, duration }
    } else {
      @leg is none
    }
  }

  if now >= @silence_limit { @stop(:tripped) }
  if @phase is not :released or now < @local_start() { return none }

  @phase = :started
  @applied = @accepted.number
  @goal = @accepted.target
  @leg = if @accepted.ramp is some(Ramp { from, duration }) {
    Leg { from, to: @accepted.target, start: @start, duration }
  } else {
    none
  }

  @accepted
}
