import ./frame { Header, Order, Setpoint, Steering }
import ./tests/support/frames { sealed_frame }

fn small_ring() -> Ring {
  Ring.new([Crystal { start: 5000 }, Crystal { drift_ppb: 100_000_000 }], [100, 200, 400])
}

// Sends both joints the same order, and returns how the trip ended and the frame.
fn Ring.send(edit self, origin: End, order: Order = :hold) -> (Bus.exchange, List<u8>) {
  setpoint = Setpoint { target: 30, steering: Steering {} }
  var bytes =
    sealed_frame(Header { order, origin, time: @time, watchdog: 100_000 }, [setpoint, setpoint])
  outcome = with Bus = edit self { Bus.exchange(origin, edit bytes) }
  (outcome, bytes)
}

fn stamps(bytes: [u8]) -> List<Time?> {
  [frame.read_report(bytes, 0)?.stamp, frame.read_report(bytes, 1)?.stamp]
}

test "a frame passes through every joint, from either end" {
  var ring = small_ring()
  (from_a, first) = ring.send(:a)
  expect from_a == :back(Trip { sent: 0, received: 700 }) and stamps(first) == [5100, 330]
  (from_b, second) = ring.send(:b)
  expect from_b == :back(Trip { sent: 700, received: 1400 }) and stamps(second) == [6300, 1210]
}

test "a break turns a frame back" {
  var ring = small_ring()
  ring.break_link(2)
  (outcome, bytes) = ring.send(:a)
  expect outcome == :back(Trip { sent: 0, received: 600 })
  expect frame.hops(bytes) == 2 and frame.returns(bytes) == 2
  expect frame.time_beyond(bytes, 0) == 400 and frame.time_beyond(bytes, 1) == 0
  expect ring.send(:b).0 is :no_link
  ring.mend_link(2, 50)
  expect ring.send(:b).0 == :back(Trip { sent: 600, received: 950 })
}

test "a frame is lost if it's garbled, or a cable breaks under it or behind it" {
  var ring = small_ring()
  match each(0..3) {
    0 => ring.garble(1, :b)
    1 => ring.break_link(1, after: 150)
    else => {
      ring.break_link(2)
      ring.break_link(0, after: 150)
    }
  }

  expect ring.send(:a).0 is :lost
}

test "each joint starts by its own counter, and its motor turns to the target" {
  var ring = small_ring()
  for order in [Order.hold, :stage(1), :release(1, 11_000)] { _ = ring.send(:a, order) }
  ring.wait_for_tick(20_000)
  expect ring.nodes.map(node => node.started_at) == [6000, 10_000]
  expect ring.nodes.map(node => node.position) == [14, 10]
  ring.restart_joint(0)
  ring.wait(50_000)
  expect ring.nodes.map(node => node.position) == [14, 30]
}

test "a motor keeps to a leg between frames" {
  var ring = Ring.new([Crystal {}, Crystal {}], [100, 200, 400])
  for order in [Order.hold, :stage_leg(1, 60_000), :release(1, 10_000)] { _ = ring.send(:a, order) }
  for position in [0, 5, 10, 15, 20, 25, 30, 30] {
    ring.wait_for_tick(10_000)
    expect ring.nodes.all(node => node.position == position)
  }
}

test "a jammed motor stands still, and makes up no time when it's freed" {
  var ring = small_ring()
  for order in [Order.hold, :stage(1), :release(1, 11_000)] { _ = ring.send(:a, order) }
  ring.wait_for_tick(10_000)
  ring.jam_motor(0)
  ring.wait(10_000)
  expect ring.nodes.map(node => node.position) == [4, 10]
  ring.free_motor(0)
  ring.wait(10_000)
  expect ring.nodes.map(node => node.position) == [14, 20]
}

test "a cable that's broken isn't mended by a second break" {
  var ring = small_ring()
  ring.break_link(0)
  ring.break_link(0, after: 5000)
  expect ring.send(:a).0 is :no_link
}

test "a frame meets every fault that was asked for, in whatever order" (
  breaks: List<u16>,
  garbles: List<u8>,
) {
  var broken = small_ring(), noisy = small_ring()
  for after in breaks { broken.break_link(0, after) }
  for frames in garbles { noisy.garble(1, :b, frames) }
  for sent in 0..100 {
    is_broken = breaks.any(after => after <= broken.time)
    expect (broken.send(:a).0 is :no_link) == is_broken
    expect (noisy.send(:a).0 is :lost) == garbles.any(frames => frames > sent)
  }
}
