# Notes

## Rules that must always hold
1. The arm is never told to move until every joint has confirmed the same command number.
2. No joint applies a command twice, whichever directions its frames come from.
3. If any joint is unreachable, every joint that can be reached is told to hold, until the operator resumes. A joint is unreachable at once if the frames from both ends came back without it, and otherwise when it has missed two cycles in a row.
4. All joints start a movement, or a leg of a path, at the same instant, each to within the clock tolerance, or none does. That takes cycles that are on time, which the driver doesn't check, and it has three exceptions:
   - **A late fault.** A joint that misses the first two cycles of the release, or that restarts or is cut off five periods or more before the instant, cancels the movement everywhere, whatever frames are lost. So does a hold that's asked for three periods or more before it. After that, some joints may start without the others. If no frame is lost, that takes a restart in the last two periods, a cut in the last three, or a hold whose frames are under way at the instant. The arm then holds, and every joint has stopped within five periods of the instant. A driver whose last cycle is three periods before the instant can split the joints too, as their watchdogs run out on either side of it.
   - **A jump in a crystal's drift.** It shifts that joint's start by up to four times what it adds in a period, and the arm may hold too late to cancel that, or not at all. So the default settings allow a jump of 120 parts per million, while the clock is measured in every cycle. If it goes unmeasured for nine periods, it's twelve times, and 40 parts per million.
   - **A delay that can't be measured.** A link has to be as fast in both directions, and "A lost direction" below says how far an unseen change of delay shifts a start.
5. One broken cable is located, and doesn't stop the arm. Nor does its coming back in only one direction, with the delay that was last measured for it. This takes links that are as fast in both directions: with link 1 slower one way by 2 µs, breaking it holds the arm as `misaligned`.
6. A cycle sends one frame in each direction, and nothing allocates once the driver has started.
7. A damaged frame never moves a joint, and never crashes a joint or the driver.
8. Until it's stopped, every joint on a path is driven to the same fraction of the same leg at the same instant, to within the clock tolerance and one count, with rule 4's exceptions.
9. The arm keeps to each joint's limits. No frame stages or releases a target outside a joint's range, or a leg above its top speed, by the limits at that time. Unless the arm is holding, new limits are accepted only if the rest of that joint's work keeps to them, to within the allowance, judging a plain move by its target and a leg by its target and speed. A change alters only that joint's limits, so it never sets a joint moving, and one that's refused alters nothing.
10. Each leg is a command of its own. It's released at least seven periods ahead, for the instant that the leg before it ends, or the arm holds. It never starts late.
11. A joint that reports from further than the allowance off its path holds the arm. Any hold drops the rest of the path.
12. A driver that has seen the wrong number of joints never releases another movement, or gives another position. Breaking and mending one cable never brings that about.
13. A frame is turned back once at most, and is dropped at a second break.

## Other rules

### Holds and commands
- A hold goes out in the cycle after the one that found the fault, since a cycle has only one frame for each direction. A path that's late is found before the frames leave, so that hold goes out at once.
- A hold keeps its first reason. It drops any command that hasn't started, and that number isn't used again.
- The first cycle that reads `wrong_count` makes every joint unreachable, so an arm that was running holds as `unreachable(0)`. A joint whose slot has moved stops by itself, and for rule 4 the change counts as a restart.
- A joint that's switched on, or has stopped by itself, takes no command until it has been told to hold.
- A new driver goes on from the highest command number that the joints remember. A path takes a number for each of its legs when it's accepted, whether or not they all run.
- A new plain move replaces the target of a joint that's still moving.

### Refusals
- A plain move with the wrong number of targets is refused for that. Otherwise an arm that's holding or busy says so before it looks at a move's range or at a path, and so does one that hasn't arrived, for a path.
- A waypoint with the wrong number of targets, or else a bad time, is refused for that, and names no joint. Of two joints at fault in one waypoint, the lower is named, and for one joint, range comes before speed.

### Paths
- A first leg runs from the last target, even if the joint is still closing in on it. After a hold it runs from where the joint is when it's staged, and its speed is judged from the last report.
- Straying is judged from a path's acceptance until the arm is `ready`, by each joint's newest report in a cycle. Before the first leg, the path has the joint where that leg begins. Any other fault in the same cycle is named first, and then the lowest joint that strayed.
- The joints needn't report a leg's start, or the path's end, in the same cycle. A leg that a hold stops before every joint has reported it doesn't count as started, even if they have all moved along it.

### A joint's limits
- A joint that stands outside its range stays there, and may be moved or led back into it.
- A change of limits outlasts holds, resumes and a restart of the joint, but a new driver goes by its own settings.
- A joint's arrival goes by its last report alone. So a plain move counts against new limits again for a joint that has left its target, until every joint has reported starting the next command.

### Clocks and delays
- A clock that hasn't been measured for nine periods isn't aligned, and nor is one whose timestamp is further than the tolerance outside its frame's trip.
- The delays on each side of a joint can be wrong for a cycle or two after it restarts.
- Times are nanoseconds below 2^60, which is 36 years, so an adapter should count from its own start and not from 1970.

### A lost direction
A running arm goes on over a cable that works in only one direction, but `Driver.start` fails on one. A cable that only loses frames isn't located, and if it loses them both ways, the arm holds.

While one direction is lost, the clocks are measured by the last known delays, if those add up to the other frame's trip to within the tolerance. The clocks go unmeasured, and so the arm holds, if they don't, if a link was never measured, or if two links haven't been measured since they were broken or cut off. The known delays only keep a clock aligned: one that isn't stays that way until the bad cable is mended or unplugged.

A broken link that has come back one way is given whatever the trip differs by, so a change in that link shifts no start. `link_delay_ns` gives none for it until it's measured both ways. A change within the tolerance in any other link passes for a change in the clocks, and shifts starts by up to a quarter more than its size. Such changes can add up to any amount, if those in other links cancel them.
