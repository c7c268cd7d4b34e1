# jointring
A driver for a robot arm whose joint controllers are cabled in a ring. It counts the joints, measures each cable's delay and steers the joints' clocks, so that they all start a movement at the same instant, and keep in step along a timed path. If a cable breaks, it says which, and goes on commanding every joint from the two ends.

    end a --link 0-- joint 0 --link 1-- joint 1 ... joint n-1 --link n-- end b

The bus is invented, so the package also has the joint's side of it, and a simulated ring.

## Using it
Add the package with `stet add PATH/TO/THIS/FOLDER station/jointring`.

```stet
import station/jointring { Bus, Driver }
import station/jointring/simulation { Ring }

fn main() {
  var ring = Ring.typical(joints: 3)
  var driver = with Bus = edit ring { Driver.start() }

  for cycle in 0..40 {
    ring.wait_for_tick(1_000_000)
    with Bus = edit ring { driver.cycle() }

    if cycle == 10 { driver.resume() }  // The arm begins by holding, while its clocks settle.
    if cycle == 15 { ring.break_link(1) }
    if cycle == 20 { _ = driver.move_to([100, -200, 300]) }
  }

  // This prints "broken(1), ready, joint 2 is at 300".
  position = driver.position(2) else panic("joint 2 didn't answer")
  Console.print("{driver.wiring}, {driver.state()}, joint 2 is at {position}")
}
```

To keep the joints in step all the way, give the driver a path, and go on calling `cycle`:

```stet
import station/jointring { Bus, Driver, Limits, Settings, Waypoint }
import station/jointring/simulation { Ring }

fn main() {
  var ring = Ring.typical(joints: 2)
  settings = Settings { limits: [Limits { low: -5000, high: 5000 }, Limits { top_speed: 100_000 }] }
  var driver = with Bus = edit ring { Driver.start(settings) }
  path = [Waypoint { targets: [4000, 500], periods: 20 }, Waypoint { targets: [0, 900], periods: 40 }]

  for cycle in 0..100 {
    ring.wait_for_tick(1_000_000)
    with Bus = edit ring { driver.cycle() }

    if cycle == 10 {
      driver.resume()
      _ = driver.follow(path)
    }
  }

  // This prints "ready, arrived: true".
  Console.print("{driver.state()}, arrived: {driver.has_arrived()}")
}
```

| Call | What it does |
|-|-|
| `Driver.start(settings)` | Counts and stops the joints. `Settings` has the period (1 ms), the clock tolerance (500 ns), the allowance (100 counts), each joint's first `Limits` and, to start on a broken ring, the number of joints. `Limits` has a range, ends included (any position), and a top speed for paths (1,000,000 counts a second). It fails if there aren't limits for each joint, or a range is empty. |
| `cycle()` | Sends one frame from each end. Call it once in every period. |
| `resume()` | Ends a hold, if every joint has confirmed the hold and has its clock aligned. It's refused as `ring_changed` once the wiring has read `wrong_count`. |
| `move_to(targets)` | Stages a plain move, in which each joint goes as fast as it can, and returns its command number. It's refused out of range, during a path, and until the last move has started. |
| `follow(waypoints)` | Takes a path of 1 to 1,000 waypoints, each with a target for every joint and a leg of 20 to 1,000,000 periods, and returns the first leg's command number. It's refused unless the arm has arrived. A waypoint that's malformed, out of range or too fast gets the whole path refused, as in `bad_waypoint(1, too_fast(2))` for waypoint 1 and joint 2. |
| `set_limits(joint, limits)` | Gives one joint a new range and top speed, at once and in any state, whether or not it can be reached. Any move or path goes on. It's refused as `no_such_joint` or `empty_range`, or as `conflicts_with_command` if a move or a leg that's still to be sent, or has started and isn't over, would break the new limits. A plain move is judged by its target, and a leg by its target and speed. A holding arm has neither, so to have the new limits at once, call `hold` first. |
| `limits(joint)` | That joint's present limits. |
| `has_arrived()` | Whether the arm is `ready`, and in the last cycle every joint answered from within the allowance of its last target. A hold leaves no target. |
| `last_leg_started()` | The last leg that every joint reported starting, counting from 0, until the next move or path is accepted. |
| `hold()` | Stops every joint in the next cycle, and drops the rest of any path. |
| `state()` | `holding(reason)`, `ready`, `staging(number)`, `released(number, start)` or, for the whole of a path, `following` |
| `wiring` | `whole`, `broken(link)`, `severed(first, last)`, `wrong_count` or `unknown` |
| `position(joint)`, `link_delay_ns(link)`, `clock_error_ns(joint)`, `is_aligned(joint)` | What was last measured |

A move or a leg is *over* once every joint has reported starting the next, or the arm holds. A path's last leg is over when the arm is `ready`. A plain move that has started is also over for a joint whose last report is within the allowance of its target, so a joint that has arrived may be given a range that excludes it.

**Start a new driver after you add, remove or reorder joints.** Joints are known only by their place in the ring. Once the wiring has read `wrong_count`, it stays so for that driver, whatever the cables do: the arm holds, no joint has a position, and a resume is refused. But the count can't show joints that change places, or a gain that a cut hides at once. The driver doesn't notice those, and joints would get each other's targets and limits.

Two cables that change between one cycle's two frames may also read as `wrong_count`, and then take a new driver. If one is mended and another that's nearer end a breaks, the frames meet too many joints, just as in a broken ring that has gained one.

For hardware, provide the `Bus` port yourself: a clock, and a call that sends a frame and polls for its return, with a timestamp for each. joint.stet is what a joint's firmware runs, and frame.stet has the format. The firmware has to drive its motor to `goal_at(now)`, between frames too, since `goal` is only where a leg ends. At a broken cable it hands the frame to `pass` again, and drops it if that returns false, as it does at the frame's second break.

`stet run demo/main.stet` takes seven joints through a break, a second break and a repair.

## How it works
- **Frames.** A frame is 36 bytes, and 25 more for each of up to 254 joints. Each joint takes its target and clock setting from its slot, and leaves its position, its command number and a timestamp. A joint next to a broken cable turns the frame back, so the two hop counts locate the break.
- **Clocks.** Each joint sees a frame go out and a frame come back in every cycle, which gives both its distance and its clock's offset. That assumes that a link is as fast in both directions. Clocks are aligned after eight cycles.
- **Movements.** A command is staged, confirmed by every joint, and then released for an instant seven periods ahead. That leaves time to cancel it everywhere if one joint misses the release. So a new command can be given every nine or ten cycles.
- **Paths.** Each leg is a command, staged with its time. The first starts as a plain move would. Once every joint has started a leg, the next is staged, and released for the instant that this one ends. Each joint works out its place on the leg from its steered clock, and the driver checks each report against the path at that report's timestamp. The arm is `ready` once every joint has reported from after the end.
- **Holds.** The arm holds if the count of joints is wrong, or a joint is unreachable, has stopped by itself, answers wrongly or loses its clock. On a path it also holds if a joint is more than the allowance off it (`strayed(joint)`), or a leg can't be released seven periods ahead (`late`). A joint that hears nothing for three periods stops by itself.
- **Limits.** A fault or a hold in the last five periods before the instant can leave some joints starting without the others, until the hold or their watchdogs stop them. A sudden change in a crystal's drift, or a delay that can't be measured, can put a start outside the tolerance. Rule 4 in NOTES.md has the exact limits, which apply to each leg of a path too.

The driver's share of a cycle was measured at about 0.8 µs for 7 joints and 17 µs for 254, and about a quarter more on a path. `follow` checks and copies the whole path at once, which for 1,000 waypoints took about 30 µs with 7 joints and 1 to 2 ms with 254, so allow for that between two cycles. `set_limits` checks the rest of a path for one joint, which took up to 5 µs. To measure it, build bench/main.stet with `stet build` and run it.

## What's proved
The driver and the joint are each proved alone, for any bytes and any times. What happens between them, on the cables, is only tested, and that includes the joints starting together. The proofs say what a frame may carry. That an accepted move or path goes out at all is only tested.

A frame is *sound* if it's well formed and its checksum is right.

**The driver**
- A cycle sends a release only if every joint's latest report confirms that command number. A new command's number is higher than any that this driver has used or that the joints last reported.
- Once the frames come back with a joint left between them, or a joint has missed two cycles in a row, the frames from both ends say "hold" in each later cycle, until a resume.
- `hold` always starts a hold. Only `resume` ends one, and it does so just when every joint confirmed the hold in the last cycle and counts as aligned.
- Once the wiring has read `wrong_count`, it stays so, the arm holds, no joint has a position, and `resume` is refused as `ring_changed`. Frames that met the right number of joints, or were turned back at one and the same link, never make it read so. That a gain or a loss makes it read so is only tested.
- The arm also holds if a joint says that it has stopped by itself, doesn't follow its order or isn't aligned. Apart from a path that's late or strayed from, no cycle starts a hold for any other cause. Which joint and fault a hold names is only tested.
- After a plain move's release, the arm is `ready` again just when every joint has said that it started, unless it holds.
- A joint counts as aligned only if its clock, as last measured, was within the tolerance in the settings. That the measurement is right, and that a good clock comes to count as aligned, are only tested.
- Each frame that a cycle sends is sound, and has each joint's own target and clock setting in that joint's slot. It sets each joint's watchdog, which stops the joint after three periods of silence.
- The instant of a plain move or a first leg is seven periods after the cycle that first releases it, and no instant ever changes.
- A frame that comes back counts only if its checksum is right and its header is the one that was sent. It counts as turned back by a break only if it passed as many joints coming back as going out. When both frames are turned back, the break that's reported matches how far they got.
- A cycle sends exactly one frame from each end, of a fixed size. `cycle`, `resume`, `move_to`, `follow`, `hold`, `set_limits`, `limits`, `state`, `has_arrived` and `last_leg_started` never allocate, unless your adapter does.

**Paths and limits**
- No frame stages or releases a target outside its joint's range, or a leg that needs more than a top speed, by the limits at that time. The leg that's running keeps to them too. A plain move has no top speed, and a joint that's outside its range may be on its way in.
- A first leg's speed is judged from the joint's last target, or after a hold from its last report. That the leg really begins there is only tested.
- Each joint begins with the settings' limits, and only `set_limits` changes them. It's refused just for the causes in the table above, and names the first that applies. A refused change alters nothing, and one that's accepted alters nothing in the driver but that joint's limits.
- `has_arrived` is true just when the arm is `ready`, and in the last cycle every joint answered from within the allowance of its target, if it has one. That a finished path leaves its last waypoint as the target is neither proved nor tested.
- A path is accepted only if the arm has arrived and every waypoint is well formed, in range and slow enough. Its targets and times are kept as given.
- The only other refusal of a path is `out_of_numbers`. That this means the command numbers have run out is only tested.
- A refused move or path changes nothing. Which fault the refusal names is only tested.
- The legs go out in order, each with its own number, targets and time. Each later leg is released at least seven periods ahead, for the instant that the one before ends. Once that's impossible, the arm holds as `late`.
- On a path, the arm holds if a joint's report is more than the allowance from the path. Working out when the report was made, and where the path had the joint then, is only tested.
- While the arm holds, it has no path and no target.

**A joint**
- It never applies a command number twice, whatever bytes reach it from either side, for as long as it stays switched on. It applies a command only after a release of that number.
- It drops a frame that has been turned back and is heading out again. So whatever joints a frame meets, and from whichever sides, it's turned once at most. The rules below are for all other frames.
- It takes every sound frame that has a target for it, and stops if the frame says "hold". It reads its target and clock setting from the slot for its place in the ring, and leaves a true report there. If that isn't the slot it had before, it stops until it's told to hold.
- The frame goes on sound, with this joint counted once, and with the other joints' targets, clock settings and reports as they were.
- It also passes on a sound frame that's on its way back. The timestamp that it adds then is only tested.
- A sound frame that has no slot for it stops it, and is passed on.
- `poll` applies a released command just when its instant has come on the steered clock, unless the watchdog has run out, which stops the joint. It has nothing to do before `wake_time`. Calling it on time is the firmware's job.
- A leg runs from the joint's last target, or with none, from where it stood when the leg was staged. It's timed from its released instant, and staging or releasing the next one in time doesn't disturb it. `goal_at` has gone the same fraction of the way as of the time, to within half a count.
- The two rules above rest on converting between the joint's counter and the driver's time, which is only tested.
- A frame with a bad checksum leaves it as it was.

No frame or timestamp can make the driver or a joint panic. Asking about a joint or a link that doesn't exist is checked at run time, and panics. `set_limits` refuses such a joint instead.

## What's only tested
These run on the simulated ring, with drift, jitter, garbled frames, snapping cables, restarts, stalls and jammed motors. Nothing has run on hardware.
- Counting the joints, and that a real break gives the hop counts that locate it.
- The frame's exact layout, and that a flipped bit spoils its checksum.
- The delays, to 8 ns, and the clocks, to 25 ns, on seven joints with 4 ns of jitter on each link.
- That joints whose drift is steady start within 100 ns of each other, and that none starts if one never heard the release.
- Each limit of starting together, from both sides, at the default settings. instant.tests has what happens at each, except for a link that's faster one way, which the simulation doesn't have.
- That after restarts, swapped cables or a lost direction, the next movement starts everywhere on time, or nowhere.
- That until it's stopped, every motor on a path is within 1.6 counts of where the true time puts it, and starts each leg within 100 ns. A late fault does to a leg what it does to a plain move.
- That a path runs to its end through any one break, when the arm is then `ready`, what `last_leg_started` says, and that resuming moves nothing.
- That unless the arm holds, no motor gets further from its range, or is led above its top speed, by more than the allowance.
- That a change of limits, accepted or refused, leaves the motors doing just what they would have done without it.
- That the driver doesn't start with limits that don't fit, or an empty range.
- That the arm goes on through any one break, and works again after a repair.
- That it also goes on, with its joints starting together, while one loose cable breaks and comes back with the same delay, in one direction or both. One that comes back one way with another delay may hold the arm, but shifts no start.
- That a joint that has restarted doesn't repeat a command, and that no movement is released until its clock is aligned again.
- That no joint starts at the wrong time, or with another's target, when the ring gains a joint and the count shows it. The simulation can't close up a ring that has lost one.
