test "a leg is steady between its ends, and still outside them" {
  sign = each(i32(-1), 1)
  leg = Leg { from: 100, to: 100 + sign * 10, start: 1000, duration: 400 }
  expect [0, 1000, 1019, 1021, 1200, 1381, 1400, 9000].map(time => leg.position_at(time))
    == [i32(0), 0, 0, 1, 5, 10, 10, 10].map(covered => 100 + sign * covered)
}

test "the longest leg can cross every position" {
  duration = 1_000_000_000_000_000
  leg = Leg { from: i32.max_value(), to: i32.min_value(), start: 1 << 60, duration }
  expect leg.position_at(leg.start + duration / 4) == (1 << 30) - 1
  expect leg.position_at(leg.start + duration - 1) == i32.min_value()
}
