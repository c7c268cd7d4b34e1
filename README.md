# jointring
This package drives a robot arm whose joint controllers are cabled in a ring. It counts the joints, measures each cable's delay and steers the joints' clocks, so that they all start a movement at the same instant and keep in step along a timed path. If a cable breaks, it says which one, and goes on commanding every joint from the two ends.

    end a --link 0-- joint 0 --link 1-- joint 1 ... joint n-1 --link n-- end b

The bus is invented, so the package also has the joint's side of it, and a simulated ring to try it on. Nothing has run on hardware.

> **Start a new driver after you add, remove or reorder joints.** Joints are known only by their place in the ring. A driver that sees the wrong number of them holds the arm for good. But the count can't show joints that change places, or an added joint that a cut hides at once. The driver doesn't notice those, and joints would get each other's targets and limits.

## Move a simulated arm
You need the `stet` command and a copy of this folder. In an empty folder, make a program and add the package to it:

```sh
stet new myarm tool empty
cd myarm
stet add PATH/TO/THIS/FOLDER station/jointring
```

Replace what's in src/main.stet with this:

```stet
import station/jointring { Bus, Driver }
import station/jointring/simulation { Ring }

fn main() {
  var ring = Ring.typical(joints: 3)
  var driver = with Bus = edit ring { Driver.start() }

  for cycle in 0..40 {
    ring.wait_for_tick(1_000_000)
    with Bus = edit ring { driver.cycle() }

    if cycle == 10 { driver.resume() }  // The arm begins by holding, while its clocks settle.
    if cycle == 15 { ring.break_link(1) }
    if cycle == 20 { _ = driver.move_to([100, -200, 300]) }
  }

  position = driver.position(2) else panic("joint 2 didn't answer")
  Console.print("{driver.wiring}, {driver.state()}, joint 2 is at {position}")
}
```

Then `stet run` shows that the arm made its move over the broken cable:

    broken(1), ready, joint 2 is at 300

That was a *plain move*, in which the joints start together and each goes as fast as it can. To keep them in step all the way, give the driver a *path*. Each of its waypoints has a target for every joint, and the time for the *leg* that leads there. This program also gives each joint its *limits*, which are its range and its top speed:

```stet
import station/jointring { Bus, Driver, Limits, Settings, Waypoint }
import station/jointring/simulation { Ring }

fn main() {
  var ring = Ring.typical(joints: 2)
  settings = Settings { limits: [Limits { low: -5000, high: 5000 }, Limits { top_speed: 100_000 }] }
  var driver = with Bus = edit ring { Driver.start(settings) }
  path = [
    Waypoint { targets: [4000, 500], periods: 20 },
    Waypoint { targets: [0, 900], periods: 40 },
  ]

  for cycle in 0..100 {
    ring.wait_for_tick(1_000_000)
    with Bus = edit ring { driver.cycle() }

    if cycle == 10 {
      driver.resume()
      _ = driver.follow(path)
    }
  }

  Console.print("{driver.state()}, arrived: {driver.has_arrived()}")
}
```

It prints this:

    ready, arrived: true

For a longer story, run `stet run demo/main.stet` in this package's own folder. It takes seven joints through a break, a second break and a repair.

## What you can rely on, in short
**It's proved** that, whatever bytes and timestamps arrive:
- The driver releases a movement only after every joint has confirmed the same command number.
- No joint applies a command twice while it stays switched on, whichever way the frames come.
- Once a joint is unreachable, the frames from both ends say "hold", until you resume.
- No frame gives a joint a command whose target is outside its range, or a leg that is above its top speed.
- A cycle sends one frame from each end. It never panics or allocates, unless your adapter does.

**It's only tested**, on the simulated ring, that:
- The delays and the clocks are measured rightly.
- The joints start together, and keep in step along a path.
- The arm goes on through any one broken cable.

The last two sections of this page give each kind in full.

## Where it falls short
- **Starting together has three exceptions.** A fault or a hold in the last five periods before the instant can leave some joints starting without the others, until the hold or their watchdogs stop them. A sudden change in a crystal's drift can put a start outside the tolerance, and so can a delay that can't be measured. Rule 4 in NOTES.md gives the exact figures, which apply to each leg of a path too.
- **Each link has to be as fast in both directions.** Otherwise the clocks are set wrongly, and a break may hold the arm as `misaligned`.
- **A wrong count is for good.** Once the wiring has read `wrong_count`, it stays so for that driver, whatever the cables do. The arm holds, no joint has a position, and a resume is refused.
- **Two cables that change between one cycle's frames may read as `wrong_count`,** and then take a new driver. If one is mended and another that's nearer end a breaks, the frames meet too many joints, just as in a broken ring that has gained one.

## The calls
Positions are in the counts of a joint's encoder. `Settings` has these fields:

| Field | What it sets | Default |
|-|-|-|
| `period_ns` | How often you'll call `cycle`. | 1 ms |
| `tolerance_ns` | How far a joint's clock may be from the driver's. | 500 ns |
| `allowance` | How far a joint may be from where it should be. | 100 counts |
| `limits` | Each joint's first range, with both ends included, and its top speed on a path. | Any position, and 1,000,000 counts a second |
| `joints` | How many joints there should be. A broken ring can't be started without it. | However many are found |

| Call | What it does |
|-|-|
| `Driver.start(settings)` | It counts the joints and stops them. It fails if they can't be counted, or if the settings have limits but not for each joint, or have an empty range. |
| `cycle()` | It sends one frame from each end. Call it once in every period. |
| `resume()` | It ends a hold, if every joint has confirmed the hold and has its clock aligned. It's refused as `ring_changed` once the wiring has read `wrong_count`. |
| `move_to(targets)` | It stages a plain move, and returns its command number. It's refused out of range, during a hold or a path, and until the last move has started. The arm is `ready` again once the move has started, whether or not it has arrived. Top speeds and straying don't apply to it. |
| `follow(waypoints)` | It takes a path of 1 to 1,000 waypoints, with legs of 20 to 1,000,000 periods, and returns the first leg's command number. It's refused unless the arm has arrived. A waypoint that's malformed, out of range or too fast gets the whole path refused, as in `bad_waypoint(1, too_fast(2))` for waypoint 1 and joint 2. |
| `hold()` | It stops every joint in the next cycle, and drops the rest of any path. |
| `set_limits(joint, limits)` | It gives one joint a new range and top speed, at once and in any state, whether or not the joint can be reached. Any move or path goes on. The refusals are given below. |
| `limits(joint)` | It gives that joint's present limits. |
| `state()` | It gives `holding(reason)`, `ready`, `staging(number)`, `released(number, start)` or, for the whole of a path, `following`. |
| `has_arrived()` | It says whether the arm is `ready`, and in the last cycle every joint answered from within the allowance of its last target. A hold leaves no target. |
| `last_leg_started()` | It gives the last leg that every joint reported starting, counting from 0, until the next move or path is accepted. |
| `wiring` | It reads `whole`, `broken(link)`, `severed(first, last)`, `wrong_count` or `unknown`. |
| `position(joint)`, `link_delay_ns(link)`, `clock_error_ns(joint)`, `is_aligned(joint)` | They give what was last measured. |

Asking about a joint or a link that doesn't exist panics, except that `set_limits` refuses it.

`set_limits` is refused as `no_such_joint`, as `empty_range` or as `conflicts_with_command`, whichever applies first. The last means that a move or a leg that's still to be sent, or has started and isn't over, would break the new limits. A plain move is judged by its target, and a leg by its target and speed. A holding arm has neither, so to have the new limits at once, call `hold` first.

A move or a leg is *over* once every joint has reported starting the next, or the arm holds. A path's last leg is over when the arm is `ready`. A plain move that has started is also over for a joint whose last report is within the allowance of its target, so a joint that has arrived may be given a range that excludes it.

## On hardware
Provide the `Bus` port yourself. It needs a clock, and a call that sends a frame and polls for its return, with a timestamp for each.

joint.stet is what a joint's firmware runs, and frame.stet has the format. The firmware has to call `poll` at `wake_time`, and to drive its motor to `goal_at(now)`, between frames too, since `goal` is only where a leg ends. At a broken cable it hands the frame to `pass` again, and drops it if that returns false, as it does at the frame's second break.

Depending on the machine, the driver's share of a cycle has taken 0.4 to 0.8 µs for 7 joints and 8 to 17 µs for 254, and about a quarter more on a path. `follow` checks and copies the whole path at once, so allow for that between two cycles. For 1,000 waypoints it took up to 30 µs with 7 joints, and up to 2 ms with 254. `set_limits` checks the rest of a path for one joint, which took up to 5 µs. To measure your own machine, build bench/main.stet with `stet build` and run it.

## How it works
- **Frames.** A frame is 36 bytes, and 25 more for each of up to 254 joints. Each joint takes its target and clock setting from its slot, and leaves its position, its command number and a timestamp. A joint next to a broken cable turns the frame back, so the two hop counts locate the break.
- **Clocks.** Each joint sees a frame go out and a frame come back in every cycle, which gives both its distance and its clock's offset. Clocks are aligned after eight cycles.
- **Movements.** A command is staged, confirmed by every joint, and then released for an instant seven periods ahead. That leaves time to cancel it everywhere if one joint misses the release. So a new command can be given every nine or ten cycles.
- **Paths.** Each leg is a command, staged with its time. The first starts as a plain move would. Once every joint has started a leg, the next is staged, and released for the instant that this one ends. Each joint works out its place on the leg from its steered clock, and the driver checks each report against the path at that report's timestamp. The arm is `ready` once every joint has reported from after the end.
- **Holds.** The arm holds if the count of joints is wrong, or a joint is unreachable, has stopped by itself, answers wrongly or loses its clock. On a path it also holds if a joint is more than the allowance off it (`strayed(joint)`), or a leg can't be released seven periods ahead (`late`). A joint that hears nothing for three periods stops by itself.

NOTES.md has the rules in full, and AGENTS.md says where things are in the code.

## What's proved
The driver and the joint are each proved alone, for any bytes and any times. The proofs say what a frame may carry, and what each side does with one. They say nothing of what happens on the cables. `stet prove` checks them. A frame is *sound* if it's well formed and its checksum is right.

**Frames**
- A cycle sends exactly one frame from each end, of a fixed size. Each is sound, has each joint's own target and clock setting in that joint's slot, and sets the watchdogs to three periods.
- A frame that comes back counts only if it's sound and has the header that was sent. It counts as turned back only if it passed as many joints coming back as going out. When both frames are turned back, the break that's reported matches how far they got.
- No frame or timestamp can make the driver or a joint panic. `cycle`, `resume`, `move_to`, `follow`, `hold`, `set_limits`, `limits`, `state`, `has_arrived` and `last_leg_started` never allocate, unless your adapter does.

**Commands**
- A release goes out only if every joint's latest report confirms that command number. A new command's number is higher than any that this driver has used or that the joints last reported.
- A plain move or a first leg is released for seven periods after the cycle that first releases it, and no instant ever changes.
- After a plain move's release, the arm is `ready` again just when every joint has said that it started, unless it holds.
- `has_arrived` is true just when the arm is `ready`, and in the last cycle every joint answered from within the allowance of its target, if it has one.
- A refused move or path changes nothing.

**Holds**
- Once the frames come back with a joint left between them, or a joint has missed two cycles in a row, the frames from both ends say "hold" in each later cycle, until a resume.
- The arm also holds if a joint says that it has stopped by itself, doesn't follow its order or isn't aligned. A joint counts as aligned only if its clock, as last measured, was within the tolerance. Apart from a path that's late or strayed from, no cycle starts a hold for any other cause.
- `hold` always starts a hold, and a holding arm has no path and no target. Only `resume` ends a hold, and it does so just when every joint confirmed the hold in the last cycle and counts as aligned.
- Once the wiring has read `wrong_count`, it stays so, the arm holds, no joint has a position, and `resume` is refused as `ring_changed`. Frames that met the right number of joints, or were turned back at one and the same link, never make it read so.

**Paths**
- A path is accepted only if the arm has arrived and every waypoint is well formed, in range and slow enough. The only other refusal is `out_of_numbers`. A first leg's speed is judged from the joint's last target, or after a hold from its last report.
- A path's targets and times are kept as given, and its legs go out in order, each with its own number. Each later leg is released at least seven periods ahead, for the instant that the one before ends. Once that's impossible, the arm holds as `late`.
- The arm holds if a joint reports from further than the allowance off the place that the driver works out for it.

**A joint's limits**
- No frame stages or releases a target outside its joint's range, or a leg above its top speed, by the limits at that time. The leg that's running keeps to them too. A plain move has no top speed, and a joint that's outside its range may be on its way in.
- Each joint begins with the settings' limits, and only `set_limits` changes them. It's refused just for the three causes above, and names the first that applies. A refused change alters nothing, and one that's accepted alters nothing in the driver but that joint's limits.

**A joint's controller**
- It applies a command only after a release of that number. It never applies a number twice, whatever bytes reach it from either side, for as long as it stays switched on.
- It drops a frame that isn't sound, and stays as it was. It also drops a frame that has been turned back and is heading out again, so no joints can turn a frame twice.
- It takes every other outgoing frame that has a target for it, and stops if the frame says "hold". It reads the slot for its place in the ring, and leaves a true report there. If that isn't the slot it had before, or the frame has no slot for it, it stops until it's told to hold.
- It passes on such a frame, and any sound one that's on its way back. The frame goes on sound, with this joint counted once, and with the other joints' reports as they were. On the way out, their targets and clock settings are as they were too.
- `poll` applies a released command just when its instant has come on the steered clock, unless the watchdog has run out, which stops the joint. It has nothing to do before `wake_time`.
- A leg runs from the joint's last target, or with none, from where it stood when the leg was staged. It's timed from its released instant, and staging or releasing the next one in time doesn't disturb it. By the steered clock, `goal_at` has gone the same fraction of the way as of the time, to within half a count.

## What's only tested
`stet test` runs these, most of them on the simulated ring, with drift, jitter, garbled frames, snapping cables, restarts, stalls and jammed motors. The simulation has no link that's faster one way, and can't close up a ring that has lost a joint.

**The ring**
- The joints are counted rightly, and a real break gives the hop counts that locate it. The driver doesn't start with limits that don't fit, or with an empty range.
- The arm goes on through any one break, and works again after a repair.
- It also goes on, with its joints starting together, while one loose cable breaks and comes back with the same delay, in one direction or both. One that comes back one way with another delay may hold the arm, but shifts no start.
- A ring that has gained or lost a joint reads as `wrong_count`. When a gain shows in the count, no joint starts at the wrong time, or with another's target.
- The frame has the layout that frame.stet gives, a flipped bit spoils its checksum, and a joint stamps it rightly on its way back.

**Clocks, and starting together**
- On seven joints with 4 ns of jitter on each link, the delays are right to 8 ns and the clocks to 25 ns. A good clock comes to count as aligned.
- A joint's counter and the driver's time are converted rightly. The proofs about `poll`, `goal_at` and straying all rest on that.
- Joints whose drift is steady start within 100 ns of each other, and none starts if one never heard the release.
- Each exception to starting together is tried from both sides, at the default settings.
- After restarts, swapped cables or a lost direction, the next movement starts everywhere on time, or nowhere. A joint that has restarted doesn't repeat a command, and no movement is released until its clock is aligned again.

**Moves, paths and limits**
- An accepted move or path does go out, and a path runs to its end through any one break.
- Until it's stopped, every motor on a path is within 1.6 counts of where the true time puts it, and starts each leg within 100 ns. A late fault does to a leg what it does to a plain move.
- A first leg really begins where its speed was judged from, and a finished path leaves its last waypoint as the target.
- The driver works out rightly where a path has a joint, when the arm is `ready` after a path, and what `last_leg_started` gives.
- A hold names the right joint and fault, and resuming moves nothing. A refused move or path names the right cause, and `out_of_numbers` means that the command numbers have run out.
- Unless the arm holds, no motor gets further from its range, or is led above its top speed, by more than the allowance.
- A change of limits, accepted or refused, leaves the motors doing just what they would have done without it.
