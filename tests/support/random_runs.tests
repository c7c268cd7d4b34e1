// What the runs under random faults have in common.

import random
import ../../jointring { Limits, Waypoint }
import ./rig { Rig }

pub const joints = 4

pub fn random_path(origin: [i32], edit rng: random.Rng) -> List<Waypoint> {
  var waypoints = List<Waypoint>(), targets = copy origin
  for _ in 0..rng.between(1, 5) {
    periods = rng.between(20, 30)
    for edit target in targets { target += i32(rng.between(-1000 * periods, 1000 * periods)) }
    waypoints.push(Waypoint { targets, periods })
  }

  waypoints
}

// Judges a run by what the simulated joints really did. They start a command together, once and
// with their own targets, and only if all of them had confirmed it. A pair is a joint and a command
// number.
pub data Witness {
  targets: Map<u64, List<i32>> = Map(),
  accepted: Set<(Int, u64)> = Set(),
  released: Set<(Int, u64)> = Set(),
  applied: Set<(Int, u64)> = Set(),
  instants: Map<u64, Int> = Map(),
  starts: [Int; joints] = [0; joints],
}

pub fn Witness.look_at(edit self, rig: Rig) {
  for index, node in rig.ring.nodes {
    number = node.controller.accepted.number
    @accepted.add((index, number))
    if node.controller.phase is :released { @released.add((index, number)) }
  }

  for index, node in rig.ring.nodes {
    number = node.controller.accepted.number
    if node.controller.phase is :released {
      for other in 0..joints { expect @accepted.has((other, number)) }
    }

    if node.controller.goal is some(goal) { expect goal == @targets[node.started_command][index] }

    if node.starts > @starts[index] {
      @starts[index] += 1
      expect node.starts == @starts[index]
      @note_start(index, node.started_command, node.started_at else panic("it has started"))
    }
  }
}

fn Witness.note_start(edit self, index: Int, number: u64, at: Int) {
  expect not @applied.has((index, number))
  @applied.add((index, number))
  expect (at - @instants.get_or_insert(number, at)).abs() <= 100
  for other in 0..joints { expect @released.has((other, number)) }
}
