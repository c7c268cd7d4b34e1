// Times the driver's own share of a cycle, on the usual ring and on the largest, whole and broken.

import ../jointring { Bus, Driver, End }
import ../simulation { Ring }

// Passes frames on to the simulation, and adds up the time that it takes.
type Stopwatch { simulated: Duration = 0s }

Stopwatch is Bus {
  forward now

  fn exchange(edit self, end: End, edit bytes: [u8]) -> Bus.exchange {
    start = Clock.monotonic()
    outcome = Bus.exchange(end, edit bytes)
    @simulated += Clock.monotonic() - start
    outcome
  }
}

fn measure(joints: Size, is_broken: Bool, cycles: Size) {
  var ring = Ring.typical(joints), stopwatch = Stopwatch {}, total = 0s, moves = 0
  var driver = with Bus = edit ring { Driver.start() }
  targets = List.filled(joints, i32(100))
  if is_broken { ring.break_link(joints / 2) }

  for cycle in 0..cycles {
    if cycle == 20 { driver.resume() }
    if driver.state() is :ready { moves = Int(driver.move_to(targets)) }
    ring.wait_for_tick(1_000_000)
    start = Clock.monotonic()
    with Bus = edit ring, Bus = edit stopwatch { driver.cycle() }
    total += Clock.monotonic() - start
  }

  each_ns = (total - stopwatch.simulated).micros() * 1000 / cycles
  Console.print(
    "{joints} joints, {driver.wiring}: {each_ns} ns a cycle, {moves} commands in {cycles} cycles"
  )
}

fn main() {
  for is_broken in [false, true] {
    measure(7, is_broken, 1_000_000)
    measure(254, is_broken, 10_000)
  }
}
