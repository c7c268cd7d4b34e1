import ./jointring { Bus, Driver, Limits, Settings, Waypoint }
import ./tests/support/adapters { Forger, Lagging, Loose, Recorder, Recording, Repairer }
import ./tests/support/rig { Rig }
import ./simulation { Ring }

test "any one or two breaks are located, and only the joints between them go silent" {
  first = each(0..=4)
  last = each(first..=4)
  var rig = Rig.new(Ring.typical(4))
  rig.ring.break_link(first)
  rig.ring.break_link(last)
  rig.run()
  expect rig.driver.wiring == if first == last { :broken(first) } else { :severed(first, last) }
  for joint in 0..4 {
    expect (rig.driver.position(joint) is none) == (first <= joint < last)
  }

  rig.ring.mend_link(first)
  rig.ring.mend_link(last)
  rig.run()
  expect rig.driver.wiring is :whole
}

test "a frame that's turned toward a second break is dropped, and the next cycle locates both" {
  var rig = Rig.ready(4)
  rig.ring.break_link(3)
  rig.ring.wait_for_tick(rig.period)
  rig.ring.break_link(1, after: rig.ring.delay(0) + rig.ring.delay(1) + 20)
  var recorder = Recorder {}
  with Bus = edit rig.ring, Bus = edit recorder { rig.driver.cycle() }

  // End a's frame passed three joints on its way out, and joints 2 and 1 on its way back.
  Recording { end, outcome, bytes } = recorder.frames[0]
  expect end is :a and outcome is :lost and frame.hops(bytes) == 3 and frame.returns(bytes) == 2
  rig.run()
  expect rig.driver.wiring == :severed(1, 3) and rig.driver.state() == :holding(:unreachable(1))
}

test "when one frame is lost, the other still collects every position" {
  var rig = Rig.new(Ring.typical(3))
  rig.ring.garble(each(0..=3), each(frame.End.all))
  rig.run()
  expect rig.driver.wiring is :unknown
  for joint in 0..3 { expect rig.driver.position(joint) == 0 }
}

test "a frame from an earlier cycle counts as lost" {
  var rig = Rig.new(Ring.typical(3)), lagging = Lagging {}
  for cycle in 0..2 {
    rig.ring.wait(1000)
    with Bus = edit rig.ring, Bus = edit lagging { rig.driver.cycle() }
    expect (rig.driver.position(0) is none) == (cycle == 1)
  }
}

test "a frame whose returns don't match its hops counts as lost, and locates no break" {
  var rig = Rig.new(Ring.typical(4))
  rig.ring.break_link(2)
  (end, hops, returns) = (each(frame.End.all), each(u8(0), 1, 2, 3), each(u8(1), 2, 3, 255))
  if returns == hops { return }
  with Bus = edit rig.ring, Bus = Forger.of_counts(end, hops, returns) { rig.driver.cycle() }
  expect rig.driver.wiring is :unknown
  for joint in 0..4 {
    expect (rig.driver.position(joint) is none) == ((joint < 2) == (end is :a))
  }
}

test "a cable that garbles frames both ways holds the arm, and is only located once it breaks" {
  var rig = Rig.ready_on(Ring.typical(3), cycles: 20)
  for toward in frame.End.all { rig.ring.garble(2, toward, frames: 1000) }
  rig.run()
  expect rig.driver.state() is :ready and rig.driver.wiring is :unknown
  rig.expect_no_positions()
  rig.run()
  expect rig.driver.state() == :holding(:unreachable(0))

  rig.run(20)
  rig.ring.break_link(2)
  rig.run()
  expect rig.driver.wiring == :broken(2)
  rig.driver.resume()
  _ = rig.driver.move_to([1, 2, 3])
  rig.run(12)
  expect rig.driver.has_arrived() and rig.positions() == [1, 2, 3]
}
