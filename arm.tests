fn new_arm(joints: Size) -> Arm {
  Arm.new(List.filled(joints, Limits {}), allowance: 100, period: 10)
}

fn answer(phase: Phase, command: u64) -> News {
  News {
    answer: :reported(Report { phase, command, position: 0, stamp: 0 }, frame.Steering {}),
    is_aligned: true,
  }
}

test "a joint that confirms another number holds the arm" {
  var arm = new_arm(2)
  arm.update([answer(:holding, 4), answer(:holding, 0)])
  arm.resume()
  expect arm.move_to([1, 2]) == 5
  arm.update([answer(:staged, 5), answer(:staged, each(u64(4), 6))])
  expect arm.state() == :holding(:out_of_step(1)) and arm.next_order(0) is :hold
}

// Command 1 has been released to two joints.
fn released_arm() -> Arm {
  var arm = new_arm(2)
  arm.update([answer(:holding, 0), answer(:holding, 0)])
  arm.resume()
  _ = arm.move_to([1, 2])
  arm.update([answer(:staged, 1), answer(:staged, 1)])
  expect arm.next_order(900) == :release(1, 900)
  arm
}

test "the arm isn't ready until the last joint has said that it started" {
  var arm = released_arm()
  arm.update([answer(:started, 1), each(answer(:released, 1), News { is_aligned: true })])
  expect arm.state() == :released(1, 900)
  arm.update([answer(:started, 1), answer(:started, 1)])
  expect arm.state() is :ready
}

test "a joint that doesn't follow a release holds the arm" {
  var arm = released_arm()
  wrong = each(answer(:staged, 1), answer(:holding, 1), answer(:released, 0), answer(:started, 2))
  arm.update([answer(:released, 1), wrong])
  expect arm.state() == :holding(:out_of_step(1))
}

test "command numbers never start over" {
  var arm = new_arm(1)
  arm.update([answer(:holding, u64.max_value())])
  arm.resume()
  expect arm.move_to([1]) fails :out_of_numbers
}

test "a path needs a command number for each leg" {
  var arm = new_arm(1)
  arm.update([answer(:holding, u64.max_value() - 2)])
  arm.resume()
  still = Waypoint { targets: [0], periods: 20 }
  expect arm.follow([still, still, still]) fails :out_of_numbers
  expect arm.follow([still, still]) == u64.max_value() - 1
}

test "a path runs late if a joint never says that it started the leg before" {
  var arm = new_arm(2)
  arm.update([answer(:holding, 0), answer(:holding, 0)])
  arm.resume()
  _ = arm.follow(List.filled(2, Waypoint { targets: [0, 0], periods: 20 }))
  expect arm.next_order(0) == :stage_leg(1, 200)
  arm.update([answer(:staged, 1), answer(:staged, 1)])
  expect arm.next_order(900) == :release(1, 900)
  arm.update([answer(:started, 1), answer(:released, 1)])
  expect arm.next_order(1100) == :release(1, 900)
  expect arm.next_order(1101) is :hold and arm.state() == :holding(:late)
}
