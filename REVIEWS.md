# Reviews

## 2027-01-07, a second review, at 1cc19c6
**Two bugs,** both where the ring gains or loses a joint and also has a broken cable. The first moves the wrong joint. The review below this one still stands, and its gaps aren't repeated here.

### Bugs
1. **After the ring gains a joint, cutting one off lets the arm resume, and joints get each other's targets.** Here "node" is the simulation's number for a joint, and each step is followed by 20 cycles.
   - **Input.**
     1. Take `Ring.typical(joints: 4)` with links 0 and 1 broken, so node 0 is dead. Start the driver with `joints: 3`, and the range -1,000 to 1,000 for joint 0. Joints 0, 1 and 2 are nodes 1, 2 and 3.
     2. Resume, and mend both links. The wiring reads `wrong_count`, and the arm holds, as it should.
     3. Break links 2 and 3, which cuts off node 2, the driver's joint 1.
     4. Call `resume()` and `move_to([500, 50_000, 700])`, and run 100 cycles.
   - **Right answer.** The resume is refused, and nothing moves. NOTES.md says that a ring that has gained a joint takes a new `Driver.start`, and SPEC.md has the arm hold while any joint is unreachable. README.md says that no joint starts with another's target when the ring gains a joint.
   - **What it did.** The wiring read `broken(2)`, and both calls succeeded. The nodes ended at 500, 50,000, 0 and 700. So the joint whose range is -1,000 to 1,000 went to 50,000, the joint that should have gone there never moved, and the newcomer was moved. The arm was `ready` and had arrived, and `position(1)` read 50,000. That happened with all of 100 seeds. It also happens if the driver starts on a whole ring of three, and the fourth joint is cabled in later.
2. **A ring that has lost a joint, and has a broken cable, gives one joint's position as another's.** This is much the lesser, since the arm holds and can't be resumed.
   - **Input.** Four joints stand at 100, 200, 300 and 400. Take joint 1 out and close up the ring, and after 20 cycles break link 0. That needs a `Bus` of your own, as the simulation can't close up a ring.
   - **Right answer.** No joint has a position, as was so before the break. NOTES.md says that the frames of a ring that has lost a joint count as lost.
   - **What it did.** `position(1)` read 100, which is where joint 0 is, and `position(0)` read none. The wiring went from `wrong_count` to `severed(0, 1)`, though only one cable is broken.

### What was tried
The last review kept to the package's simulation, and its random runs to 20 joints. This one wrote a separate ring round the package's joint controller, to try what that simulation can't do.
- 8,637 random runs of 500 cycles, with moves and paths on 1 to 254 joints that begin away from 0. They had links of up to 90 µs, joints that take up to 2 µs to pass a frame on, timestamps in steps of 8 ns, an adapter that pauses between frames and waits for lost ones, and periods from five trips round the ring upward. In 8.5 million starts, no joint repeated a command or took another's target, and none was more than 141 ns from the first to start. No sound link was named as broken.
  - In a third, one cable at a time snapped or worked only one way, and the arm never held.
  - In a third, one cable came and went from cycle to cycle. The arm held only as `unreachable`. In these two thirds, every delay was right to 18 ns.
  - The rest had several breaks, lost frames and restarts.
- Taking each of four joints out of the ring in each cycle of a move, with any one link broken or none. The arm always held, and no joint took another's target.
- Swapping the driver's two ends, and plugging in any of one to four joints backwards. The arm held, and nothing moved.
- The cases in the list below.

### For the owner to decide
Each has three joints and the default settings, unless it says otherwise.

1. **Joints that are cabled back in another order take each other's targets and limits.** Give joint 1 the range -1,000 to 1,000, unplug joints 1 and 2, and plug them back in each other's places. The wiring reads `whole`, a resume succeeds, and a move to (0, 0, 50,000) takes the joint with that range to 50,000. Joints are numbered by their place, so this may be wanted. But nothing tells the operator that the order changed. Should a resume be refused until there's a new driver?
2. **A link that's slower one way starts joints apart, and then one break stops the arm.** With link 1 slower toward end b by 2 µs, joints 1 and 2 start 1,001 ns after joint 0, and the arm never holds. The tolerance is 500. Rule 4 in NOTES.md allows that. But breaking link 0, 1 or 2 then holds the arm as `misaligned`, and rule 5 says with no exception that one break doesn't stop it. A difference of 1.2 µs was enough for both, and 0.6 µs for neither.
3. **Late cycles go unnoticed, and let an earlier fault split the joints.** Cycles that come 2.9 periods apart never hold the arm. Cutting off joint 1 four periods before a move then turns the other two 1,700 counts without it. With cycles on time, no joint would start. Rule 4 says that the driver doesn't check this. It also accepts a period that's too short for the ring: with 100 joints and 100 µs, a cycle takes 124 µs and so misses every other tick, with no warning. Should it refuse such a period, or hold when cycles are late?
4. **Firmware that follows the comment on `Joint.pass` can keep a frame going round between two breaks.** The comment says to turn a frame back at any broken cable. The simulation turns it only once, but firmware isn't told to. With four joints, link 3 broken, and link 1 snapping behind a frame, that frame was still being turned after 1,000 times. The two joints between the breaks stopped, as they should.

## 2027-01-07, at 6ad9049
**No bug found.** The list at the end has gaps that the owner should decide on.

### What was tried
All of it ran on the simulated ring, from a separate package that imports this one.
- The README's two examples, and the demo.
- 12,000 random runs of up to 1,500 cycles, with 1 to 20 joints, periods of 100 µs to 1 s, and cycles up to a third of a period late. They mixed moves, paths and changes of limits. Each move, path and change was accepted or refused as a separate model said, no command was applied twice, joints started within 218 ns of each other, and motors kept within 1.5 counts of their paths.
  - In half, one cable at a time snapped under a frame or worked only one way, and was then mended. The arm never held.
  - The other half had several breaks, lost frames, restarts, stalls, new drivers, and a hold and a resume with no cycle between.
- The largest inputs: 254 joints through 1,000 waypoints on a broken ring, with a change of limits in every cycle; a leg of 1,000,000 periods; a leg across the whole range of positions; the start of the longest possible path; and a clock half a second short of its end.
- Top speeds of 0, of the largest number, and of just enough and one too little for the rest of a path.

### For the owner to decide
Unless an item says otherwise, it has three joints at 0 on a typical ring, with the default settings, after a resume. "Tight limits" are the range -1,000 to 1,000 and a top speed of 1,000.

1. **A change of limits is accepted, with no warning, while the joint is on its way out of them.** Follow (600,000, 0, 0) in 60,000 periods. Ten periods into the leg, with joint 0 at 100, give it tight limits. The call succeeds, and for the next minute the joint goes on to 600,000, at ten times its top speed. The ticket does ask for work to go on. But the same change is refused if a leg that's still to be sent breaks it, so an operator may take success to mean that the arm will keep clear. Should this be refused too, or hold the arm? It's the second open question in NOTES.md.
2. **A refused change leaves the arm running into the room that it has lost.** Follow (3,000, 0, 0) and (6,000, 0, 0), in 300 periods each, and ask for tight limits at the same point. That's refused as `conflicts_with_command`, a cause that the ticket doesn't have, and the joint goes on to 6,000. It's the first open question in NOTES.md.
3. **A plain move has no top speed, and nothing notices that it's stuck.** With a top speed of 0, joint 0 is moved 50,000 counts in 50 ms. So a limit that's lowered for a heavy load doesn't slow a plain move. And with joint 0 jammed, a move to (50,000, 50,000, 0) leaves the arm `ready`, though not arrived, five seconds later. Joint 0 is then given tight limits, and stands inside them. Once it's freed, it runs to 50,000 at full speed. Should a plain move keep to the top speed, and should one that's stuck hold the arm?
4. **One loose cable can stop the arm until someone unplugs it.** On a path, break link 1 for one cycle, mend it, and from then on garble every frame that crosses it toward end a. In the tenth cycle after that, the arm holds as `misaligned(0)`, and the wiring reads `unknown`. A resume is still refused 1,000 cycles later, and works once the link is broken outright. This follows from the rule on clocks in NOTES.md, and the hold is safe. But NOTES.md also says, with no exception, that a running arm goes on over a cable that works in only one direction. Which is wanted?
5. **A cable that garbles frames both ways stops the arm, and the wrong place is named.** With link 2 doing so, the arm holds as `unreachable(0)`, and the wiring reads `unknown`. Joint 0 isn't next to that cable. NOTES.md says that such a cable isn't located.
6. **Joints can still start apart, as rule 4 in NOTES.md says.** The ticket on paths let these limits stand, so this only records what they come to.
   - Joint 1 is cut off just after the last cycle before a move. It turns 2,005 counts, and the others about 1,000.
   - A hold is asked for at that same point, and joint 0 is given tight limits, but hears no more frames. It starts, and reaches 2,005.
   - With two joints, a jump of 200 parts per million in one crystal, five periods ahead, starts that joint 725 ns early. The tolerance is 500.
   - With two joints and one direction lost, 5 µs of delay moves slowly from one link to the next. The joints start 5,193 ns apart, and the arm never holds.
