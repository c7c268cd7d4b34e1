// Drives a simulated arm of seven joints through one broken cable, a second one, and a repair.

import ../jointring { Bus, Driver }
import ../simulation { Ring }

const period_ns = 1_000_000

fn run(edit driver: Driver, edit ring: Ring, cycles: Size) {
  for _ in 0..cycles {
    ring.wait_for_tick(period_ns)
    with Bus = edit ring { driver.cycle() }
  }
}

fn row<T: Shown>(values: [T?]) -> Text {
  values.map(value => (if value is some(known) { "{known}" } else { "-" }).pad_start(7)).join("")
}

fn show(title: Str, driver: Driver) {
  joints = driver.joint_count
  state = if driver.state() is :holding(reason) {
    "holding, as {reason}"
  } else {
    "{driver.state()}"
  }

  Console.print("{title}\n  wiring: {driver.wiring}. Arm: {state}.")
  Console.print(
    "  link delay, ns {row(List.filled_by(joints + 1, link => driver.link_delay_ns(link)))}"
  )
  Console.print(
    "  clock error, ns{row(List.filled_by(joints, joint => driver.clock_error_ns(joint)))}"
  )
  Console.print("  position       {row(List.filled_by(joints, joint => driver.position(joint)))}")
}

// Only the simulation knows when each joint really started.
fn show_spread(ring: Ring) {
  instants = ring.nodes.filter_map(node => node.started_at)
  if instants.min() is some(first) and instants.max() is some(last) {
    Console.print("  {instants.size} joints started within {last - first} ns of each other.")
  }
}

fn main() {
  var ring = Ring.typical(joints: 7)
  var driver = with Bus = edit ring { Driver.start() }
  run(edit driver, edit ring, 20)
  show("Counted {driver.joint_count} joints, and aligned their clocks.", driver)

  driver.resume()
  _ = driver.move_to([100, 200, 300, 400, 500, 600, 700])
  run(edit driver, edit ring, 12)
  show("Moved the arm.", driver)
  show_spread(ring)

  ring.break_link(3)
  _ = driver.move_to([50_000; 7])
  run(edit driver, edit ring, 12)
  show("Broke link 3, and began a long movement.", driver)
  show_spread(ring)

  ring.break_link(5)
  run(edit driver, edit ring, 12)
  show("Broke link 5 as well.", driver)

  ring.mend_link(5)
  run(edit driver, edit ring, 12)
  driver.resume()
  _ = driver.move_to([0; 7])
  run(edit driver, edit ring, 20)
  show("Mended link 5, resumed, and sent the arm home.", driver)
  show_spread(ring)
}
