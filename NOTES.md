# Notes

## Open questions
- **Is a joint unreachable as soon as one frame is lost?** A cable that snaps under a frame loses that frame, and the spec wants commands to go on after a break. So a joint counts as unreachable at once if the frames from both ends came back without it, and otherwise when it has missed two cycles in a row.
- **What if something fails just before the instant of a released movement?** The spec wants all joints to act at once, but news of a fault takes time, and no protocol can make both sides of a cut agree. So some joints may start without the others, and are then stopped. Rule 4 says when.
- **How fast can a crystal's drift change?** The spec doesn't say. The clocks are filtered to average out jitter, so a sudden change can put a start outside the tolerance, as rule 4 says. If the real crystals can do that, the period has to be shorter.
- **Should the arm go on when a cable works in only one direction?** The spec only has breaks. Here a running arm goes on with the delays that it knew, which rule 4's last limit pays for, but `Driver.start` fails and a clock that jumps isn't aligned again. Holding instead would remove that part of the limit. A cable that only loses frames isn't located, and if it loses them both ways, the arm holds.
- **Is each link as fast in both directions?** Timestamps can't show that it isn't. A link that's 2,000 ns slower one way puts the joints beyond it 1,000 ns out, and they count as aligned. If real links can differ so, they need calibrating.
- **Should a whole ring be driven from one end only?** Here both ends send in every cycle, so that a break costs no time and every cycle measures the delays anew.

## Rules that must always hold
1. The arm is never told to move until every joint has confirmed the same command number.
2. No joint applies a command twice, whichever directions its frames come from.
3. If any joint is unreachable, every joint that can be reached is told to hold, until the operator resumes.
4. All joints start a movement at the same instant, each to within the clock tolerance, or none does. That takes cycles that are on time, which the driver doesn't check, and it stops at these limits:
   - **A late fault.** A joint that misses the first two cycles of the release, or that restarts or is cut off five periods or more before the instant, cancels the movement everywhere, whatever frames are lost. So does a hold that's asked for three periods or more before it. After that, some joints may start without the others. If no frame is lost, that takes a restart in the last two periods, a cut in the last three, or a hold whose frames are under way at the instant. The arm then holds, and every joint has stopped within five periods of the instant. A driver whose last cycle is three periods before the instant can split the joints too, as their watchdogs run out on either side of it.
   - **A jump in a crystal's drift.** It shifts that joint's start by up to four times what it adds in a period, and the arm may hold too late to cancel that, or not at all. So the default settings allow a jump of 120 parts per million, while the clock is measured in every cycle. If it goes unmeasured for nine periods, it's twelve times, and 40 parts per million.
   - **A delay that can't be measured.** A link has to be as fast in both directions. And while one direction is lost, a change in a link's delay that's within the tolerance passes for a change in the clocks, and shifts starts by up to a quarter more than its size. Such changes can add up without limit, if those in other links cancel them.
5. One broken cable is located, and doesn't stop the arm.
6. A cycle sends one frame in each direction, and allocates nothing.
7. A damaged frame never moves a joint, and never crashes a joint or the driver.

## Other rules
- A hold goes out in the cycle after the one that found the fault, since a cycle has only one frame for each direction.
- A hold keeps its first reason. It drops any command that hasn't started, and that number isn't used again.
- `ready` means that every joint has started the last command, and not that it has arrived. A new command replaces the target of a joint that's still moving.
- A new driver goes on from the highest command number that the joints remember.
- A joint that's switched on, or has stopped by itself, takes no command until it has been told to hold.
- A clock that hasn't been measured for nine periods isn't aligned, and nor is one whose timestamp is further than the tolerance outside its frame's trip. While one direction is lost, the known delays are used, as long as they add up to the other frame's trip. They only keep a clock aligned: one that isn't stays that way until the bad cable is mended or unplugged.
- The delays on each side of a joint can be wrong for a cycle or two after it restarts.
- If the ring gains or loses a joint, its frames count as lost, and it takes a new `Driver.start` to use it. A joint whose slot has moved stops by itself, and for rule 4 the change counts as a restart.
- Times are nanoseconds below 2^60, which is 36 years, so an adapter should count from its own start and not from 1970.
