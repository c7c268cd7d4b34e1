// Rule 5, that one broken cable is located and doesn't stop the arm, and rule 13, that a frame is
// dropped at a second break.

import random
import ../frame { End }
import ../jointring { Bus }
import ../simulation { Ring }
import ./support/adapters { Recorder, Recording }
import ./support/random_runs { Witness, joints }
import ./support/paths { expect_three_legs, three_legs }
import ./support/rig { Rig }

const period = 1_000_000

test "any one or two breaks are located, and only the joints between them go silent" {
  first = each(0..=4)
  last = each(first..=4)
  var rig = Rig.new(Ring.typical(4))
  rig.ring.break_link(first)
  rig.ring.break_link(last)
  rig.run()
  expect rig.driver.wiring == if first == last { :broken(first) } else { :severed(first, last) }
  for joint in 0..4 {
    expect (rig.driver.position(joint) is none) == (first <= joint < last)
  }

  rig.ring.mend_link(first)
  rig.ring.mend_link(last)
  rig.run()
  expect rig.driver.wiring is :whole
}

test "a frame that's turned toward a second break is dropped, and the next cycle locates both" {
  var rig = Rig.ready(4)
  rig.ring.break_link(3)
  rig.ring.wait_for_tick(rig.period)
  rig.ring.break_link(1, after: rig.ring.delay(0) + rig.ring.delay(1) + 20)
  var recorder = Recorder {}
  with Bus = edit rig.ring, Bus = edit recorder { rig.driver.cycle() }

  // End a's frame passed three joints on its way out, and joints 2 and 1 on its way back.
  Recording { end, outcome, bytes } = recorder.frames[0]
  expect end is :a and outcome is :lost and frame.hops(bytes) == 3 and frame.returns(bytes) == 2
  rig.run()
  expect rig.driver.wiring == :severed(1, 3) and rig.driver.state() == :holding(:unreachable(1))
}

test "a cable that garbles frames both ways holds the arm, and is only located once it breaks" {
  var rig = Rig.ready_on(Ring.typical(3), cycles: 20)
  for toward in End.all { rig.ring.garble(2, toward, frames: 1000) }
  rig.run()
  expect rig.driver.state() is :ready and rig.driver.wiring is :unknown
  rig.expect_no_positions()
  rig.run()
  expect rig.driver.state() == :holding(:unreachable(0))

  rig.run(20)
  rig.ring.break_link(2)
  rig.run()
  expect rig.driver.wiring == :broken(2)
  rig.driver.resume()
  _ = rig.driver.move_to([1, 2, 3])
  rig.run(12)
  expect rig.driver.has_arrived() and rig.positions() == [1, 2, 3]
}

test "a cable that snaps under a frame doesn't stop a command" {
  var rig = Rig.ready(3)
  _ = rig.driver.move_to([1, 2, 3])
  rig.run(each(0, 1, 8))
  rig.ring.break_link(each(0..=3), after: rig.time_to_tick() + 400 * each(0..14))
  rig.run(12)
  expect rig.driver.state() is :ready and rig.positions() == [1, 2, 3] and rig.starts() == [1, 1, 1]
}

// A lost confirmation delays a release, and so the first leg too.
fn start_of_a_plain_move(ring: Ring) -> Int {
  var twin = Rig.ready(3)
  twin.ring = ring
  _ = twin.driver.move_to([0, 0, 0])
  twin.run(3)
  :released(_, start) = twin.driver.state() else panic("it wasn't released")
  start / period
}

test "a path goes on if any cable snaps in any cycle, under either frame or between them" {
  for link in 0..=3 {
    for cycle in 1..=91 {
      for into_cycle in 0..6000 by 400 {
        var rig = Rig.ready(3)
        rig.ring.break_link(link, after: rig.time_to_tick() + (cycle - 1) * period + into_cycle)
        rig.first_start = start_of_a_plain_move(rig.ring)
        _ = rig.driver.follow(three_legs)
        expect_three_legs(edit rig)
      }
    }
  }
}

// Leaves a cable sound, broken or working one way, or has it snap during the next cycle.
fn Rig.jiggle(edit self, link: Size, edit rng: random.Rng) {
  @ring.mend_link(link)
  if rng.below(2) == 0 { @ring.garble(link, End.all[rng.below(2)], frames: 1000) }
  match rng.below(4) {
    0 => @ring.break_link(link)
    1 => @ring.break_link(link, after: @time_to_tick() + rng.below(8000))
    else => {}
  }
}

test "whatever one loose cable does, the arm goes on, and its joints start together" (seed: Int) {
  var rig = Rig.ready(joints, seed), rng = random.new(seed), witness = Witness {}
  link = rng.below(joints + 1)
  for _ in 0..20 {
    rig.jiggle(link, edit rng)

    // A snap can cost the joints one cycle, and two in a row would rightly hold the arm.
    for _ in 0..rng.between(2, 25) {
      if rig.driver.state() is :ready {
        targets = List.filled_by(joints, _ => i32(rng.below(1000)))
        witness.targets[rig.driver.move_to(targets)] = targets
      }

      rig.run()
      witness.look_at(rig)
      expect rig.driver.state() is not :holding(_)
      for joint in 0..joints { expect rig.ring.clock_error(joint).abs() <= 100 }
    }
  }

  expect witness.instants.size >= 2
}
