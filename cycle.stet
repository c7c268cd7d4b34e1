// One cycle of the driver: what it promises, then its steps, then the terms of its claims.

part of jointring

// A joint stops by itself after this many periods of silence. It rides out one lost cycle.
const watchdog_periods = 3

// A movement starts this long after its release. If a joint misses the release, the driver knows by
// the next cycle, which is within one watchdog. Within a second watchdog every joint has either
// heard the hold or tripped. So no joint starts without one that missed the release. A fault that
// comes later leaves less time, and rule 4 in NOTES.md says what can happen then.
const lead_periods = 2 * watchdog_periods + 1

// Sends one frame from each end, and takes in what they bring back. Call it once in every period.
pub fn Driver.cycle(edit self) uses Bus {
  // One frame goes from each end, and its size depends only on the number of joints.
  claim Bus.exchange.calls.size == 2
  claim before Bus.exchange(end, bytes) {
    (end is :a) == (Bus.exchange.calls.size == 0) and bytes.size == 36 + 25 * old @joint_count
  }

  // Each frame is sound, and has the cycle's time, a watchdog of three periods and a safe order.
  claim @settings == old @settings
  claim before Bus.exchange(end, bytes) {
    frame.read_header(bytes) is some(header)
      and header.origin == end
      and (last Bus.now returned now and header.time == now)
      and header.watchdog == 3 * old @settings.period_ns
      and (old self).is_safe_to_send(header.order, header.time)
  }

  // Each joint's slot has that joint's own target and clock setting.
  claim before Bus.exchange(_, bytes) {
    every joint in 0..old @joint_count {
      frame.read_setpoint(bytes, joint) == (old self).setpoint(joint)
    }
  }

  // What the driver believes of the cables, and of each joint, comes from the frames.
  claim old @wiring is :wrong_count
    or @wiring == wiring.locate(@joint_count, @from_a.route, @from_b.route)
  claim every joint in 0..@joint_count {
    @has_news_from_frames(joint)
      and reflects(@arm.statuses[joint], (old @arm.statuses)[joint], @news[joint])
  }

  // A cycle never ends a hold. Only what the frames bring back, or a late path, can make it start
  // one, and only the frames can finish a command.
  claim if old @arm.work is :holding(_) or @wiring is :severed(_, _) { @arm.work is :holding(_) }
  claim Arm.update.calls.size == 1 and Arm.keep_to_path.calls.size == 1 and Arm.hold never called

  // The work goes on as it was accepted, and the arm keeps the instant that the frames carry.
  claim @arm.path.has_timetable_of(old @arm.path) and @goes_on_from(old self)
  claim if @arm.work.step() is some(:released(_, instant)) and @arm.work != old @arm.work {
    last Bus.now returned now and (old self).is_instant(instant, now)
  }

  @fill_slots()
  time = Bus.now()
  order = @arm.next_order(start: time + lead_periods * @settings.period_ns)
  prove (old self).is_safe_to_send(order, time)
  @send_frames(order, time)
  @read_frames(time)
}

fn Driver.fill_slots(edit self) {
  for joint in 0..@joint_count {
    // Filling a slot leaves the earlier ones alone.
    invariant every done in 0..joint {
      @from_a.setpoint(done) == (old self).setpoint(done)
        and @from_b.setpoint(done) == (old self).setpoint(done)
    }

    setpoint = Setpoint { target: @arm.targets[joint], steering: @timing.clocks[joint].steering }
    @from_a.load(joint, setpoint)
    @from_b.load(joint, setpoint)
  }
}

fn Driver.send_frames(edit self, order: frame.Order, time: Time) {
  watchdog = u32(watchdog_periods * @settings.period_ns)
  @from_a.send(order, time, watchdog)
  @from_b.send(order, time, watchdog)
}

// Works out what the frames say of the cables, the clocks and each joint, and tells the arm.
fn Driver.read_frames(edit self, time: Time) {
  // No command is released here, and none that is gets another instant.
  claim if @arm.work.step() is some(:released(_, _)) { @arm.work == old @arm.work }
  claim @arm.path.has_timetable_of(old @arm.path) and @goes_on_from(old self)

  @wiring = wiring.locate_after(@wiring, @joint_count, @from_a.route, @from_b.route)
  if @wiring is :wrong_count {
    // Slots go by position, so nothing in these frames is measured or believed.
    for joint in 0..@joint_count {
      @news[joint] = News { answer: :unidentified, is_aligned: @timing.is_aligned(joint, time) }
    }
  } else {
    @timing.measure(@from_a, @from_b)
    for joint in 0..@joint_count {
      answer = answer_of(joint, @wiring, @from_a, @from_b, @timing.clocks[joint].steering)
      @news[joint] = News { answer, is_aligned: @timing.is_aligned(joint, time) }
    }
  }

  @arm.update(@news)
  @arm.keep_to_path(@news)
  prove if @wiring is :severed(first, _) {
    @news[first].answer is :cut_off and @arm.statuses[first].contact is :unreachable
  }

  prove if @wiring is :wrong_count { @arm.statuses[0].contact is :unreachable }
}

// End b's frame went second, so it has the newer report.
fn answer_of(joint: Size, cables: Wiring, from_a: Lane, from_b: Lane, clock: Steering) -> Answer {
  require joint < from_a.joints, joint < from_b.joints

  if (from_b.report(joint) else from_a.report(joint)) is some(report) {
    return :reported(report, clock)
  }

  if cables is :severed(_, _) { :cut_off } else { :lost }
}

// Whether this order may go out in a cycle that begins `now`.
spec fn Driver.is_safe_to_send(self, order: frame.Order, now: Time) -> Bool {
  opaque

  @is_confirmed(order)
    and @holds_if_it_must(order)
    and @is_within_limits(order)
    and if order is :release(_, start) { @is_instant(start, now) }
}

// No frame says "release" unless every joint has confirmed that very number.
spec fn Driver.is_confirmed(self, order: frame.Order) -> Bool {
  if order is :release(number, _) {
    every status in @arm.statuses {
      status.command == number and status.phase is :staged | :released | :started
    }
  } else {
    true
  }
}

// Once any joint is unreachable, the frames from both ends say "hold", until a resume.
spec fn Driver.holds_if_it_must(self, order: frame.Order) -> Bool {
  must_hold =
    @arm.work is :holding(_) or @arm.statuses.any(status => status.contact is :unreachable)
  order is :hold or not must_hold
}

// A movement starts seven periods after the cycle that first releases it, and later frames repeat
// that instant. A path's later legs start at least that long after it, just as the leg before ends.
spec fn Driver.is_instant(self, start: Int, now: Int) -> Bool {
  soonest = now + 7 * @settings.period_ns
  if @arm.work.step() is some(:released(_, instant)) { return start == instant }
  start >= soonest and start == (@arm.fixed_instant() else soonest)
}

spec fn Driver.setpoint(self, joint: Size) -> Setpoint? {
  Setpoint {
    target: try @arm.targets.get(joint),
    steering: (try @timing.clocks.get(joint)).steering,
  }
}

// No frame has a command that's out of range, or a leg that's too fast. On a path, it has to be a
// leg.
spec fn Driver.is_within_limits(self, order: frame.Order) -> Bool {
  every joint, target in @arm.targets {
    bounds = @arm.limits[joint]
    match (order, @arm.work) {
      (:hold | :carry_on, _) => true
      (:stage(_) | :release(_, _), :plain_move(_)) => bounds.low <= target <= bounds.high
      (:stage_leg(_, duration), :leg(leg, _)) =>
        bounds.is_safe(@arm.path.points[leg][joint], target, duration)
      (:release(_, _), :leg(leg, _)) =>
        bounds.is_safe(@arm.path.points[leg][joint], target, @arm.path.spans[leg].duration)
      else => false
    }
  }
}

// A joint's report is one from its own slot, and it has none only if neither frame brought one.
spec fn Driver.has_news_from_frames(self, joint: Size) -> Bool {
  (first, second) = (@from_a.report(joint), @from_b.report(joint))
  is_silent = first is none and second is none
  match @news[joint].answer {
    :unidentified => @wiring is :wrong_count
    :reported(report, clock) => @wiring is not :wrong_count
      and report == (second else first)
      and clock == @timing.clocks[joint].steering
    :cut_off => is_silent and @wiring is :severed(_, _)
    :lost => is_silent and @wiring is :whole | :broken(_) | :unknown
  }
}

// No leg is passed over without being staged, and only a path changes the targets.
spec fn Driver.goes_on_from(self, earlier: Driver) -> Bool {
  released = if @arm.work is :path_ended { @arm.path.size } else { @arm.work.legs_released() }
  if earlier.arm.work is :leg(leg, step) {
    @arm.work is :holding(_) or released == leg + 1 or released == leg and step is :staging(_)
  } else {
    @arm.work is not :leg(_, _) and @arm.targets == earlier.arm.targets
  }
}
