fn blank(joints: JointCount) -> List<u8> { List.filled(size_for(joints), u8(0)) }

expect size_for(7) == 211

test "the layout is fixed" {
  var frame = blank(1)
  write_header(edit frame, Header { order: :release(5, 6), origin: :b, time: 7, watchdog: 0x0809 })
  count_hop(edit frame)
  write_report(edit frame, 0, Report { phase: :released, command: 5, position: -2, stamp: 0x0a0b })
  write_return_stamp(edit frame, 0, 0x0c0d)
  expect frame[..8] == [3, 1, 1, 0, 9, 8, 0, 0]
  expect frame.le64(8) == 7 and frame.le64(16) == 5 and frame.le64(24) == 6
  expect frame.le32(32) == 0xffff_fffe and frame.le64(36) == 0x0a0b and frame.le64(44) == 5
  expect frame.le32(52) == 0x0c0d and frame[56] == 3
}

test "a header and its setpoints read back" (header: Header, first: Setpoint, second: Setpoint) {
  var frame = blank(2)
  write_header(edit frame, header)
  write_setpoint(edit frame, 0, first)
  write_setpoint(edit frame, 1, second)
  seal(edit frame)
  expect read_header(frame) == header
  expect read_setpoint(frame, 0) == first and read_setpoint(frame, 1) == second
  expect read_report(frame, 0) is none
}

test "a report reads back, and isn't taken for a setpoint" (report: Report) {
  var frame = blank(1)
  write_report(edit frame, 0, report)
  expect read_report(frame, 0) == report and read_setpoint(frame, 0) is none
}

test "the time beyond a joint is right when its low 32 bits roll over" {
  var frame = blank(1)
  write_report(edit frame, 0, Report {
    phase: :holding,
    command: 0,
    position: 0,
    stamp: 0xffff_fff0,
  })

  write_return_stamp(edit frame, 0, 0x1_0000_0010)
  expect time_beyond(frame, 0) == 32
}

test "a frame with a flipped bit, or with its end cut off, is refused" {
  var frame = blank(2)
  write_header(edit frame, Header { order: :stage(1), origin: :a, time: 1, watchdog: 1 })
  seal(edit frame)
  for at in 0..frame.size {
    expect read_header(frame[..at]) is none
    for bit in 0..8 {
      frame[at] ^= u8(1) << bit
      expect read_header(frame) is none
      frame[at] ^= u8(1) << bit
    }
  }
}

test "a frame of a size that no ring has is refused, even with a good checksum" {
  var frame = List.filled(size_for(1) + each(-1, 1), u8(0))
  write_header(edit frame, Header { order: :hold, origin: :a, time: 1, watchdog: 1 })
  seal(edit frame)
  expect read_header(frame) is none
}

test "a field that's out of range is refused, even with a good checksum" {
  var frame = blank(0)
  write_header(edit frame, Header { order: :release(1, 1), origin: :a, time: 1, watchdog: 1 })
  frame[each(0, 1, 15, 31)] = 0x7f
  seal(edit frame)
  expect read_header(frame) is none
}

test "steering follows the drift in both directions" {
  steering = Steering { time: 1 << 32, offset: 500, drift: -100 }
  expect steering.offset_at(0) == 600 and steering.offset_at(3 << 32) == 300
}

test "steering turns a counter back into the driver's time, however old it is" {
  steering = Steering { time: 1 << 40, offset: 1 << 50, drift: each(i32(-9_000_000), 0, 430_000) }
  time = each(0, 1 << 40, (1 << 40) + 3_000_001, 1 << 59)
  expect (steering.time_at(time + steering.offset_at(time)) - time).abs() <= 1
}

test "a leg's time goes where a release has its instant, and can't be 0" {
  var frame = blank(0)
  write_header(edit frame, Header { order: :stage_leg(5, 6), origin: :a, time: 1, watchdog: 1 })
  expect frame[0] == 4 and frame.le64(16) == 5 and frame.le64(24) == 6
  frame[24] = 0
  seal(edit frame)
  expect read_header(frame) is none
}
