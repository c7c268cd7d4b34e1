// Rule 6, that a cycle sends one frame from each end, and rule 7, that a bad frame does no harm.

import random
import ../frame { End }
import ../jointring { Bus, Settings }
import ../simulation { Ring }
import ./support/adapters { Forger, Lagging, Recorder }
import ./support/random_runs { joints, random_path }
import ./support/rig { Rig }

test "the driver sends one frame from each end in a cycle" {
  var rig = Rig.ready(7), recorder = Recorder {}
  if each(false, true) { rig.ring.break_link(3) }
  with Bus = edit rig.ring, Bus = edit recorder { rig.driver.cycle() }
  expect recorder.frames.map(sent => (sent.end, sent.bytes.size)) == [(:a, 211), (:b, 211)]
}

test "a frame from an earlier cycle counts as lost" {
  var rig = Rig.new(Ring.typical(3)), lagging = Lagging {}
  for cycle in 0..2 {
    rig.ring.wait(1000)
    with Bus = edit rig.ring, Bus = edit lagging { rig.driver.cycle() }
    expect (rig.driver.position(0) is none) == (cycle == 1)
  }
}

test "a frame whose returns don't match its hops counts as lost, and locates no break" {
  var rig = Rig.new(Ring.typical(4))
  rig.ring.break_link(2)
  (end, hops, returns) = (each(End.all), each(u8(0), 1, 2, 3), each(u8(1), 2, 3, 255))
  if returns == hops { return }
  with Bus = edit rig.ring, Bus = Forger.of_counts(end, hops, returns) { rig.driver.cycle() }
  expect rig.driver.wiring is :unknown
  for joint in 0..4 {
    expect (rig.driver.position(joint) is none) == ((joint < 2) == (end is :a))
  }
}

// A forged count of hops can't be told from a ring that has changed, and takes a new driver.
fn Rig.expect_to_recover_from(edit self, forgers: [Forger]) {
  if @driver.wiring is :wrong_count {
    size = frame.size_for(joints)
    expect forgers.any(forger => forger.edits.any(((at, _)) => at % size is 2 | 3))
    expect @driver.resume() fails :ring_changed
    self = Rig.new(@ring, Settings { joints })
    @run(20)
  }

  @driver.resume()
  expect @driver.state() is :ready
}

test "no frame or timestamp crashes the driver" (forgers: List<Forger>, is_broken: Bool) {
  var rig = Rig.ready(joints)
  if is_broken { rig.ring.break_link(2) }
  for forger in forgers {
    rig.ring.wait(1000)
    with Bus = edit rig.ring, Bus = forger { rig.driver.cycle() }
  }

  rig.run(20)
  rig.expect_to_recover_from(forgers)
}

test "no frame or timestamp crashes the driver on a path" (forgers: List<Forger>, cycles: u8) {
  var rig = Rig.ready(joints), rng = random.new(cycles)
  _ = rig.driver.follow(random_path(rig.positions(), edit rng))
  rig.run(cycles % 64)
  for forger in forgers {
    rig.ring.wait(1000)
    with Bus = edit rig.ring, Bus = forger { rig.driver.cycle() }
  }

  rig.run(150)
  rig.expect_to_recover_from(forgers)
}
