// One joint goes from 10 to 210 in 200 ns, to -190 in 400 ns, and to 0 in 200 ns.
fn short_path() -> Path {
  var path = Path.new(1)
  waypoints = [
    Waypoint { targets: [210], periods: 20 },
    Waypoint { targets: [-190], periods: 40 },
    Waypoint { targets: [0], periods: 20 },
  ]

  path.load([10], waypoints, period: 10)
  path
}

test "the first leg starts as soon as it may, and each later one as the one before ends" {
  var path = short_path()
  expect not path.is_late(0, 5000) and path.release(0, 1000) == 1000
  expect not path.is_late(1, 1200) and path.is_late(1, 1201) and path.release(1, 1100) == 1200
  expect not path.is_late(2, 1600) and path.is_late(2, 1601) and path.release(2, 1600) == 1600
  expect not path.is_late(3, 5000)
}

test "a path has a joint at its origin, and then on the legs that have been released" {
  var path = short_path()
  times = [900, 1100, 1200, 1400, 1700]
  expect times.map(time => path.position_at(0, time, released: 0)) == [10, 10, 10, 10, 10]
  _ = path.release(0, 1000)
  expect times.map(time => path.position_at(0, time, released: 1)) == [10, 110, 210, 210, 210]
  _ = path.release(1, 1000)
  expect times.map(time => path.position_at(0, time, released: 2)) == [10, 110, 210, 10, -190]
}

test "the longest path can start at the last moment" {
  var path = Path.new(1), last = 0
  waypoints = List.filled(max_waypoints, Waypoint { targets: [1], periods: 1_000_000 })
  path.load([0], waypoints, period: 1_000_000_000)
  soonest = (1 << 60) + 7_000_000_000
  for leg in 0..max_waypoints { last = path.release(leg, soonest) }
  expect last == soonest + 999_000_000_000_000_000
}
