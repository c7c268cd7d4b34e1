// Times the driver's own share of a cycle, on the usual ring and on the largest, whole and broken.

import ../jointring { Bus, Driver, End, Limits, Waypoint }
import ../simulation { Ring }

// Passes frames on to the simulation, and adds up the time that it takes.
type Stopwatch { simulated: Duration = 0s }

Stopwatch is Bus {
  forward now

  fn exchange(edit self, end: End, edit bytes: [u8]) -> Bus.exchange {
    start = Clock.monotonic()
    outcome = Bus.exchange(end, edit bytes)
    @simulated += Clock.monotonic() - start
    outcome
  }
}

fn measure(joints: Size, is_broken: Bool, cycles: Size) {
  var ring = Ring.typical(joints), stopwatch = Stopwatch {}, total = 0s, moves = 0
  var driver = with Bus = edit ring { Driver.start() }
  targets = List.filled(joints, i32(100))
  if is_broken { ring.break_link(joints / 2) }

  for cycle in 0..cycles {
    if cycle == 20 { driver.resume() }
    if driver.state() is :ready { moves = Int(driver.move_to(targets)) }
    ring.wait_for_tick(1_000_000)
    start = Clock.monotonic()
    with Bus = edit ring, Bus = edit stopwatch { driver.cycle() }
    total += Clock.monotonic() - start
  }

  each_ns = (total - stopwatch.simulated).micros() * 1000 / cycles
  Console.print(
    "{joints} joints, {driver.wiring}: {each_ns} ns a cycle, {moves} commands in {cycles} cycles"
  )
}

// Follows the longest path of the shortest legs to its end, with every joint's limits narrowed.
fn measure_path(joints: Size) {
  var ring = Ring.typical(joints), stopwatch = Stopwatch {}, total = 0s, cycles = 0
  var driver = with Bus = edit ring { Driver.start() }
  path = List.filled_by(1000, leg => Waypoint {
    targets: List.filled(joints, i32(if leg % 2 == 0 { 18_000 } else { 0 })),
    periods: 20,
  })

  for _ in 0..20 {
    ring.wait_for_tick(1_000_000)
    with Bus = edit ring { driver.cycle() }
  }

  driver.resume()
  asked = Clock.monotonic()
  _ = driver.follow(path)
  accepting = Clock.monotonic() - asked

  began = Clock.monotonic()
  for joint in 0..joints { driver.set_limits(joint, Limits { low: 0, high: 18_000 }) }
  changing_ns = (Clock.monotonic() - began).micros() * 1000 / joints

  while driver.state() is :following {
    ring.wait_for_tick(1_000_000)
    start = Clock.monotonic()
    with Bus = edit ring, Bus = edit stopwatch { driver.cycle() }
    total += Clock.monotonic() - start
    cycles += 1
  }

  each_ns = (total - stopwatch.simulated).micros() * 1000 / max(cycles, 1)
  Console.print(
    "{joints} joints, on a path: accepted in {accepting.micros()} µs, {each_ns} ns a cycle, "
      + "{changing_ns} ns to change a joint's limits, {driver.state()} after {cycles} cycles"
  )
}

fn main() {
  for is_broken in [false, true] {
    measure(7, is_broken, 1_000_000)
    measure(254, is_broken, 10_000)
  }

  measure_path(7)
  measure_path(254)
}
