test "a clock stays trusted just while its stamp is within the tolerance of the frame's trip" {
  (stamp, is_possible) = each((499, false), (500, true), (3500, true), (3501, false))
  var tracker = Tracker.new()
  for cycle in 0..20 { tracker.observe(cycle * 1_000_000, 70_000, Settings {}) }
  tracker.check(20_070_000 + stamp, Trip { sent: 20_001_000, received: 20_003_000 }, 500)
  expect tracker.is_settled() == is_possible
}

test "a sample is trusted up to the tolerance in the settings, and no further" {
  settings = Settings { tolerance_ns: each(u32(0), 50, 500, 20_000) }
  beyond = each(0, 1)
  error = each(-1, 1) * (Int(settings.tolerance_ns) + beyond)
  var tracker = Tracker.new()
  for cycle in 0..20 { tracker.observe(cycle * 1_000_000, 70_000, settings) }
  tracker.observe(20_000_000, 70_000 + error, settings)
  expect tracker.error == error and tracker.is_settled() == (beyond == 0)
}

test "no sample can overflow a tracker" (samples: List<(Time, Offset)>, settings: Settings) {
  var tracker = Tracker.new()
  for (time, offset) in samples {
    tracker.observe(time, offset, settings)
    expect tracker.steering.time == time
  }
}
