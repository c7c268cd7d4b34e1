// A simulated ring that provides the Bus. It runs the real joint controller, with crystals that
// drift and cables that take time, garble frames and break. Its clock is the true time.

pub module

import random
import ./frame { End, Position, Time }
import ./joint { Joint }
import ./jointring { Bus, Trip }

const billion = 1_000_000_000
const ns_per_count = 1000  // How fast a motor turns.

// A joint's counter reads `start` when the simulation begins, and gains `drift_ppb` ns a second.
pub data Crystal { start: Time = 0, drift_ppb: DriftPpb = 0 }

pub type DriftPpb = Int where -billion < it < billion

type Link {
  delay: Size,
  breaks_at: Int? = none,
  to_garble: [Size; 2] = [0, 0],  // How many more frames, for each end that they head toward.
}

// A joint controller and its motor.
pub type Node {
  pub readonly controller: Joint = Joint.new(),
  pub readonly position: Position = 0,
  pub readonly starts: Size = 0,          // How many times it has applied a command.
  pub readonly started_at: Time? = none,  // When it last did so.
  pub readonly started_command: u64 = 0,  // Which one that was. A restart doesn't clear this.
  is_jammed: Bool = false,
  crystal: Crystal,
  epoch: Time = 0,  // When its counter read `crystal.start`.
  time: Time = 0,   // It has been simulated up to here.
}

pub type Ring {
  pub readonly time: Time = 0,
  pub readonly nodes: List<Node>,
  links: List<Link>,
  jitter: Size,
  rng: random.Rng,
} where links.size == nodes.size + 1

// `delays` has each link's delay in nanoseconds. Each crossing takes up to `jitter` more.
pub fn Ring.new(crystals: [Crystal], delays: [Size], jitter: Size = 0, seed: Int = 0) -> Ring {
  require delays.size == crystals.size + 1

  Ring {
    nodes: crystals.map(crystal => Node { crystal }),
    links: delays.map(delay => Link { delay }),
    jitter,
    rng: random.new(seed),
  }
}

// A ring with links of 300 to 900 ns and 4 ns of jitter. Its counters start up to an hour apart,
// and drift by up to 100 parts per million.
pub fn Ring.typical(joints: Size, seed: Int = 0) -> Ring {
  var rng = random.new(seed), crystals = List<Crystal>(), delays = List<Size>()
  for _ in 0..joints {
    start = rng.below(3600 * billion)
    crystals.push(Crystal { start, drift_ppb: rng.between(-100_000, 100_000) })
  }

  for _ in 0..=joints { delays.push(rng.between(300, 900)) }
  Ring.new(crystals, delays, 4, seed)
}

pub fn Ring.delay(self, link: Size) -> Size { @links[link].delay }

// How far a joint's steered clock is really ahead, at this moment.
pub fn Ring.clock_error(self, index: Size) -> Int {
  node = @nodes[index]
  node.counter(@time) - node.controller.steering.offset_at(@time) - @time
}

// Breaks a cable, now or after some nanoseconds. A frame that's on it at that moment is lost.
pub fn Ring.break_link(edit self, link: Size, after: Size = 0) {
  at = @time + after
  @links[link].breaks_at = min(at, @links[link].breaks_at else at)
}

// Puts in a sound cable, with the same delay unless another is given. Only this mends a break.
pub fn Ring.mend_link(edit self, link: Size, delay: Size? = none) {
  @links[link] = Link { delay: delay else @links[link].delay }
}

// Flips a bit in each of the next frames that cross a link toward the given end.
pub fn Ring.garble(edit self, link: Size, toward: End, frames: Size = 1) {
  edit to_garble = @links[link].to_garble[Int(toward)]
  to_garble = max(to_garble, frames)
}

// Switches a joint's controller off and on, so that it forgets everything and counts from 0.
pub fn Ring.restart_joint(edit self, index: Size) {
  edit node = @nodes[index]
  node.run_until(@time)
  node.controller = Joint.new()
  node.epoch = @time
  node.crystal.start = 0
}

// Changes how fast a joint's counter runs, as the sun does when it warms a crystal.
pub fn Ring.set_drift(edit self, index: Size, drift_ppb: DriftPpb) {
  edit node = @nodes[index]
  node.run_until(@time)
  node.crystal = Crystal { start: node.counter(@time), drift_ppb }
  node.epoch = @time
}

// Stops a joint's motor where it is, whatever its controller asks for, until it's freed.
pub fn Ring.jam_motor(edit self, index: Size) { @nodes[index].set_jammed(true, @time) }

pub fn Ring.free_motor(edit self, index: Size) { @nodes[index].set_jammed(false, @time) }

// Lets time pass until the next multiple of `period`, as a driver's timer would.
pub fn Ring.wait_for_tick(edit self, period: Size) {
  require period > 0

  @wait(period - @time % period)
}

pub fn Ring.wait(edit self, nanoseconds: Size) {
  @time += nanoseconds
  for edit node in @nodes { node.run_until(@time) }
}

pub Ring is Bus {
  fn now(self) -> Time { @time }

  fn exchange(edit self, end: End, edit bytes: [u8]) -> Bus.exchange {
    sent = @time
    var toward = end.opposite(), link = if end is :a { 0 } else { @nodes.size }
    if @is_broken(link) { return :no_link }

    loop {
      if not @cross(link, toward, edit bytes) { return :lost }
      index = if toward is :b { link } else { link - 1 }
      if not (0 <= index < @nodes.size) { return :back(Trip { sent, received: @time }) }

      // The firmware does just what the comment on `Joint.pass` says.
      loop {
        if not @nodes[index].pass(edit bytes, toward.opposite(), @time) { return :lost }
        link = if toward is :b { index + 1 } else { index }
        if not @is_broken(link) { break }
        toward = toward.opposite()
      }
    }
  }
}

fn Ring.is_broken(self, link: Size) -> Bool { @links[link].breaks_at is some(at) and at <= @time }

// Returns whether the frame got to the other end of the link.
fn Ring.cross(edit self, link: Size, toward: End, edit bytes: [u8]) -> Bool {
  @time += @links[link].delay + @rng.below(@jitter + 1)
  edit to_garble = @links[link].to_garble[Int(toward)]
  if to_garble > 0 and not bytes.is_empty() {
    to_garble -= 1
    bytes[@rng.below(bytes.size)] ^= u8(1) << @rng.below(8)
  }

  not @is_broken(link)
}

fn Node.counter(self, time: Time) -> Time {
  @crystal.start + Int(i128(time - @epoch) * (billion + @crystal.drift_ppb) / billion)
}

// The first true time at which the counter has reached `count`.
fn Node.time_of(self, count: Int) -> i128 {
  rate = i128(billion + @crystal.drift_ppb)
  (i128(count - @crystal.start) * billion + rate - 1) / rate + @epoch
}

fn Node.set_jammed(edit self, is_jammed: Bool, time: Time) {
  @run_until(time)
  @is_jammed = is_jammed
}

fn Node.pass(edit self, edit bytes: [u8], side: End, time: Time) -> Bool {
  @run_until(time)
  @controller.pass(edit bytes, side, @counter(time), @position)
}

fn Node.run_until(edit self, time: Time) {
  while @controller.wake_time() is some(count) and count <= @counter(time) {
    @turn_motor_until(Int(max(@time_of(count), i128(@time))))
    if @controller.poll(@counter(@time)) is some(command) {
      @starts += 1
      @started_at = @time
      @started_command = command.number
    }
  }

  @turn_motor_until(time)
}

fn Node.turn_motor_until(edit self, time: Time) {
  if not @is_jammed and @controller.goal_at(@counter(time)) is some(goal) {
    reach = time / ns_per_count - @time / ns_per_count
    @position = i32(Int(goal).clamp(Int(@position) - reach, Int(@position) + reach))
  }

  @time = time
}
