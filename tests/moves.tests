// Rules 1 and 2, that a command is released only once it's confirmed, and is applied only once. And
// when a plain move has arrived.

import random
import ../frame { End }
import ../jointring { Settings }
import ./support/random_runs { Witness, joints }
import ./support/rig { Rig }

test "a command isn't released while one joint hasn't confirmed it" {
  var rig = Rig.ready(3)
  rig.ring.break_link(2)
  rig.ring.garble(3, :a)
  _ = rig.driver.move_to([1, 2, 3])
  rig.run(2)
  expect rig.driver.state() == :staging(1)
  expect rig.ring.nodes.all(node => node.controller.phase is :staged)
  rig.run(10)
  expect rig.positions() == [1, 2, 3]
}

test "the number of a command that no joint heard isn't used again" {
  var rig = Rig.ready(2)
  expect rig.driver.move_to([1, 2]) == 1
  rig.driver.hold()
  rig.run()
  rig.driver.resume()
  expect rig.driver.move_to([3, 4]) == 2
}

// Returns how many movements were started.
fn run_with_faults(seed: Int, cycles: Size) -> Int {
  var rig = Rig.ready(joints, seed), rng = random.new(seed), witness = Witness {}
  for cycle in 0..cycles {
    rig.disturb(edit rng)
    rig.driver.resume() catch _ {}
    if rig.driver.state() is :ready and rng.below(2) == 0 {
      targets = List.filled_by(joints, index => i32(cycle * 10 + index))
      witness.targets[rig.driver.move_to(targets)] = targets
    }

    rig.ring.wait_for_tick(rig.period)
    witness.look_at(rig)
    was_holding = rig.driver.state() is :holding(_)
    rig.cycle()
    witness.look_at(rig)

    if rig.driver.wiring is :severed(_, _) { expect rig.driver.state() is :holding(_) }
    for index, node in rig.ring.nodes {
      if was_holding and rig.driver.position(index) is not none {
        expect node.controller.goal is none
      }
    }
  }

  // Whatever happened, the arm works again once the cables are sound.
  rig.mend_all()
  rig.run(25)
  rig.driver.resume()
  _ = rig.driver.move_to([1, 2, 3, 4])
  rig.run(10 + cycles / 100 + 1)  // A motor turns 1,000 counts in a cycle.
  expect rig.positions() == [1, 2, 3, 4]
  witness.instants.size
}

test "joints move together, once, and only as confirmed, whatever fails" (seed: Int) {
  _ = run_with_faults(seed, 300)
}

test "a long run with faults keeps the rules, and still gets work done" {
  expect run_with_faults(1, 10_000) > 200
}

test "a plain move is ready once it has started, and has arrived once every joint is there" {
  var rig = Rig.ready(3)
  _ = rig.driver.move_to([50_000, 5000, 500])
  rig.run_through(-1)
  expect rig.driver.state() is :released(_, _) and not rig.driver.has_arrived()
  rig.run_through(0)
  expect rig.driver.state() is :ready
  rig.run_through(49)
  expect not rig.driver.has_arrived()
  rig.run_through(50)
  expect rig.driver.has_arrived()
}

test "a joint has arrived up to the allowance from its target, and no further" {
  (settings, allowance) = each((Settings {}, 100), (Settings { allowance: 0 }, 0))
  beyond = each(0, 1)
  var rig = Rig.ready(3, settings: settings)
  rig.ring.jam_motor(2)
  _ = rig.driver.move_to([5, 5, i32(each(-1, 1) * (allowance + beyond))])
  rig.run(12)
  expect rig.driver.state() is :ready and rig.driver.has_arrived() == (beyond == 0)
}

test "after a hold any answer counts as arrival, but a missed cycle doesn't" {
  var rig = Rig.ready(3)
  _ = rig.driver.move_to([50_000, 5000, 500])
  rig.run(12)
  rig.driver.hold()
  rig.run()
  expect not rig.driver.has_arrived()
  rig.driver.resume()
  expect rig.driver.has_arrived()

  for toward in End.all { rig.ring.garble(1, toward) }
  rig.run()
  expect rig.driver.state() is :ready and not rig.driver.has_arrived()
}
