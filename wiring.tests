import ./tests/support/rig { Rig }
import ./simulation { Ring }

test "when one frame is lost, the other still collects every position" {
  var rig = Rig.new(Ring.typical(3))
  rig.ring.garble(each(0..=3), each(frame.End.all))
  rig.run()
  expect rig.driver.wiring is :unknown
  for joint in 0..3 { expect rig.driver.position(joint) == 0 }
}
