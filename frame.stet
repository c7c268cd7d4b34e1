// The frame that travels round the ring. Numbers are little-endian, and times are in nanoseconds.
//
//     header, 32 bytes | a slot of 25 bytes for each joint | CRC-32C of all that, 4 bytes
//
// A slot leaves the driver holding a Setpoint. Its joint takes that out, and puts a Report in its
// place.

pub module

import crc

must not panic

// The hop count is one byte, and stops at 255, which therefore means "too many".
pub const max_joints = 254

const header_size = 32
const slot_size = 25
const checksum_size = 4

pub type JointCount = Int where 0 <= it <= max_joints

// A reading of the driver's clock, or of a joint's own counter. The range is 36 years.
pub type Time = Int where 0 <= it < 1 << 60

// A time on the driver's clock that may still lie ahead.
pub type StartTime = Int where 0 <= it < 1 << 61

// The limit keeps the watchdog within its 32 bits of the frame.
pub type Period = Int where 1 <= it <= 1_000_000_000

// How long a leg of a path takes. The limit is a million of the longest periods.
pub type LegTime = Int where 1 <= it <= 1_000_000_000_000_000

pub type Offset = Int where -(1 << 61) <= it <= 1 << 61

// A joint's angle, in the counts of its encoder.
pub type Position = i32

// The driver's two connectors, and also the two sides of a joint. Joint 0 is next to end a.
pub type End = a | b

pub fn End.opposite(self) -> End {
  if self is :a { :b } else { :a }
}

// What a frame tells every joint. A u64 is a command number. A plain move goes as fast as the motor
// can, and a leg takes the given time.
pub type Order = hold | carry_on | stage(u64) | stage_leg(u64, LegTime) | release(u64, StartTime)

// The part of the header that no joint changes.
pub data Header {
  order: Order,
  origin: End,
  time: Time,     // When the cycle began. It tells this cycle's frames from older ones.
  watchdog: u32,  // A joint that hears nothing for this long stops by itself.
}

// A joint's counter was `offset` ahead of the driver's clock at `time`, and gains `drift` in every
// 2^32 ns. This is the whole setting and not a correction, so it can be lost or repeated safely.
pub data Steering { time: Time = 0, offset: Offset = 0, drift: i32 = 0 }

// How far the joint's counter is ahead of the driver's clock at that time.
pub fn Steering.offset_at(self, time: StartTime) -> Int {
  claim -(1 << 62) < result < 1 << 62

  @offset + Int((i128(time - @time) * i128(@drift) + (1 << 31)) >> 32)
}

// The time on the driver's clock at which the joint's counter reads this.
pub fn Steering.time_at(self, counter: Time) -> Int {
  counted = counter - @offset - @time
  @time + Int(i128(counted) * (1 << 32) / ((1 << 32) + Int(@drift)))
}

pub data Setpoint { target: Position, steering: Steering }

// A joint that's `tripped` has stopped by itself, and takes no command until it's told to hold.
pub type Phase = tripped | holding | staged | released | started

pub data Report {
  phase: Phase,
  command: u64,  // The newest command that the joint has accepted, or 0.
  position: Position,
  stamp: Time,  // The joint's counter as the frame passed on its way out.
}

pub fn size_for(joints: JointCount) -> Size { header_size + joints * slot_size + checksum_size }

pub fn has_header(frame: [u8]) -> Bool { frame.size >= header_size + checksum_size }

pub fn slot_count(frame: [u8]) -> Size {
  require has_header(frame)

  (frame.size - header_size - checksum_size) / slot_size
}

// The slot of the joint that a frame from `origin` meets after `hop` others.
pub fn slot_at(origin: End, hop: Size, slots: Size) -> Size {
  require hop < slots
  claim result < slots

  if origin is :a { hop } else { slots - 1 - hop }
}

pub fn has_slot(frame: [u8], slot: Size) -> Bool {
  header_size + (slot + 1) * slot_size + checksum_size <= frame.size
}

// Starts a new frame, which no joint has seen.
pub fn write_header(edit frame: [u8], header: Header) {
  require has_header(frame)
  claim every slot in 0..slot_count(frame) {
    read_setpoint(frame, slot) == read_setpoint(old frame, slot)
  }

  (code, command, timing) = match header.order {
    :hold => (u8(0), u64(0), u64(0))
    :carry_on => (u8(1), u64(0), u64(0))
    :stage(number) => (u8(2), number, u64(0))
    :release(number, at) => (u8(3), number, u64(at))
    :stage_leg(number, duration) => (u8(4), number, u64(duration))
  }

  frame[0] = code
  frame[1] = u8(Int(header.origin))
  frame[2] = 0
  frame[3] = 0
  frame.store_le32(4, header.watchdog)
  frame.store_le64(8, u64(header.time))
  frame.store_le64(16, command)
  frame.store_le64(24, timing)
}

// Returns none for a frame that's damaged, or isn't one of ours.
pub fn read_header(frame: [u8]) -> Header? {
  claim if result is not none {
    frame.size >= 36
      and (frame.size - 36) % 25 == 0
      and frame.le32(frame.size - 4) == crc.crc32c(0, frame[..frame.size - 4])
  }

  if not has_header(frame) { return none }
  end = frame.size - checksum_size
  if (end - header_size) % slot_size != 0 { return none }
  if frame.load_le32(end) != crc.crc32c(0, frame[..end]) { return none }

  Header {
    order: try read_order(frame),
    origin: try End.all.get(frame[1]),
    time: try Time.of(frame.load_le64(8)),
    watchdog: frame.load_le32(4),
  }
}

// The order in a frame's header, whether or not its checksum is right.
pub fn read_order(frame: [u8]) -> Order? {
  if not has_header(frame) { return none }
  match frame[0] {
    0 => :hold
    1 => :carry_on
    2 => :stage(frame.load_le64(16))
    3 => :release(frame.load_le64(16), try StartTime.of(frame.load_le64(24)))
    4 => :stage_leg(frame.load_le64(16), try LegTime.of(frame.load_le64(24)))
    else => none
  }
}

// Writes the checksum. Call it after the last change to a frame.
pub fn seal(edit frame: [u8]) {
  require has_header(frame)
  claim every slot in 0..slot_count(frame) {
    read_setpoint(frame, slot) == read_setpoint(old frame, slot)
  }

  end = frame.size - checksum_size
  frame.store_le32(end, crc.crc32c(0, frame[..end]))
}

// How many joints the frame has passed on its way out.
pub fn hops(frame: [u8]) -> u8 {
  require has_header(frame)

  frame[2]
}

// How many joints the frame has passed again, since a break turned it back.
pub fn returns(frame: [u8]) -> u8 {
  require has_header(frame)

  frame[3]
}

pub fn count_hop(edit frame: [u8]) {
  require has_header(frame)

  if frame[2] <= max_joints { frame[2] += 1 }
}

pub fn count_return(edit frame: [u8]) {
  require has_header(frame)

  if frame[3] <= max_joints { frame[3] += 1 }
}

pub fn write_setpoint(edit frame: [u8], slot: Size, setpoint: Setpoint) {
  require has_slot(frame, slot)
  claim read_setpoint(frame, slot) == setpoint
  claim every other in 0..slot_count(frame) {
    other == slot or read_setpoint(frame, other) == read_setpoint(old frame, other)
  }

  at = header_size + slot * slot_size
  frame.store_le32(at, u32.wrap(setpoint.target))
  frame.store_le64(at + 4, u64(setpoint.steering.time))
  frame.store_le64(at + 12, u64.wrap(setpoint.steering.offset))
  frame.store_le32(at + 20, u32.wrap(setpoint.steering.drift))
  frame[at + 24] = 0xff  // No phase has this code, so a setpoint can't be read as a report.
}

pub fn read_setpoint(frame: [u8], slot: Size) -> Setpoint? {
  require has_slot(frame, slot)

  at = header_size + slot * slot_size
  if frame[at + 24] != 0xff { return none }
  Setpoint {
    target: i32.wrap(frame.load_le32(at)),
    steering: Steering {
      time: try Time.of(frame.load_le64(at + 4)),
      offset: try Offset.of(Int.wrap(frame.load_le64(at + 12))),
      drift: i32.wrap(frame.load_le32(at + 20)),
    },
  }
}

pub fn write_report(edit frame: [u8], slot: Size, report: Report) {
  require has_slot(frame, slot)

  at = header_size + slot * slot_size
  frame.store_le32(at, u32.wrap(report.position))
  frame.store_le64(at + 4, u64(report.stamp))
  frame.store_le64(at + 12, report.command)
  frame.store_le32(at + 20, 0)
  frame[at + 24] = u8(Int(report.phase))
}

pub fn read_report(frame: [u8], slot: Size) -> Report? {
  require has_slot(frame, slot)

  at = header_size + slot * slot_size
  Report {
    phase: try Phase.all.get(frame[at + 24]),
    command: frame.load_le64(at + 12),
    position: i32.wrap(frame.load_le32(at)),
    stamp: try Time.of(frame.load_le64(at + 4)),
  }
}

// Adds the low 32 bits of the joint's counter to its report, as the frame passes on its way back.
pub fn write_return_stamp(edit frame: [u8], slot: Size, now: Time) {
  require has_slot(frame, slot)

  frame.store_le32(header_size + slot * slot_size + 20, u32.wrap(now))
}

// How long a frame that was turned back spent beyond this joint.
pub fn time_beyond(frame: [u8], slot: Size) -> u32 {
  require has_slot(frame, slot)

  at = header_size + slot * slot_size
  frame.load_le32(at + 20) -% frame.load_le32(at + 4)
}
