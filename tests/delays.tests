// Measuring each link's delay.

import ../simulation { Crystal, Ring }
import ./support/clocks { steady_rig }
import ./support/rig { Rig }

test "each link's delay is exact on a ring with no noise" {
  var rig = steady_rig()
  expect rig.delays() == [none, none, none, none]
  rig.run()
  expect rig.delays() == [310, 45, 9000, 702]
}

test "after a break, the other links are measured from both ends" {
  var rig = steady_rig(), expected: List<u32?> = [310, 45, 9000, 702]
  broken = each(0..4)
  if each(false, true) { rig.run() }
  rig.ring.break_link(broken)
  rig.run()
  expected[broken] = none
  expect rig.delays() == expected

  rig.ring.mend_link(broken, 1234)
  rig.run()
  expected[broken] = 1234
  expect rig.delays() == expected
}

test "links that are cut off have no delay" {
  var rig = steady_rig()
  rig.run()
  rig.ring.break_link(1)
  rig.ring.break_link(3)
  rig.run()
  expect rig.delays() == [310, none, none, none]
}

test "a poor crystal doesn't skew the delays of long cables" {
  crystals = [Crystal { drift_ppb: 2_000_000 }, Crystal { drift_ppb: -2_000_000 }]
  var rig = Rig.new(Ring.new(crystals, [50_000, 50_000, 50_000]))
  rig.run(20)
  for delay in rig.delays() {
    expect delay is some(measured) and (Int(measured) - 50_000).abs() <= 2
  }
}

fn expect_delays_within_jitter(seed: Int) {
  var rig = Rig.new(Ring.typical(7, seed))
  rig.run(20)
  for link, delay in rig.delays() {
    expect delay is some(measured) and (Int(measured) - rig.ring.delay(link)).abs() <= 8
  }
}

test "with drift and jitter, each delay is right to 8 ns" (seed: Int) {
  expect_delays_within_jitter(seed)
}

test "the last link doesn't collect the others' jitter" {
  expect_delays_within_jitter(632619274039526)
}
