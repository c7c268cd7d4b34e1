# Reviews

## 2027-01-07, at 6ad9049
**No bug found.** The list at the end has gaps that the owner should decide on.

### What was tried
All of it ran on the simulated ring, from a separate package that imports this one.
- The README's two examples, and the demo.
- 12,000 random runs of up to 1,500 cycles, with 1 to 20 joints, periods of 100 µs to 1 s, and cycles up to a third of a period late. They mixed moves, paths and changes of limits. Each move, path and change was accepted or refused as a separate model said, no command was applied twice, joints started within 218 ns of each other, and motors kept within 1.5 counts of their paths.
  - In half, one cable at a time snapped under a frame or worked only one way, and was then mended. The arm never held.
  - The other half had several breaks, lost frames, restarts, stalls, new drivers, and a hold and a resume with no cycle between.
- The largest inputs: 254 joints through 1,000 waypoints on a broken ring, with a change of limits in every cycle; a leg of 1,000,000 periods; a leg across the whole range of positions; the start of the longest possible path; and a clock half a second short of its end.
- Top speeds of 0, of the largest number, and of just enough and one too little for the rest of a path.

### For the owner to decide
Unless an item says otherwise, it has three joints at 0 on a typical ring, with the default settings, after a resume. "Tight limits" are the range -1,000 to 1,000 and a top speed of 1,000.

1. **A change of limits is accepted, with no warning, while the joint is on its way out of them.** Follow (600,000, 0, 0) in 60,000 periods. Ten periods into the leg, with joint 0 at 100, give it tight limits. The call succeeds, and for the next minute the joint goes on to 600,000, at ten times its top speed. The ticket does ask for work to go on. But the same change is refused if a leg that's still to be sent breaks it, so an operator may take success to mean that the arm will keep clear. Should this be refused too, or hold the arm? It's the second open question in NOTES.md.
2. **A refused change leaves the arm running into the room that it has lost.** Follow (3,000, 0, 0) and (6,000, 0, 0), in 300 periods each, and ask for tight limits at the same point. That's refused as `conflicts_with_command`, a cause that the ticket doesn't have, and the joint goes on to 6,000. It's the first open question in NOTES.md.
3. **A plain move has no top speed, and nothing notices that it's stuck.** With a top speed of 0, joint 0 is moved 50,000 counts in 50 ms. So a limit that's lowered for a heavy load doesn't slow a plain move. And with joint 0 jammed, a move to (50,000, 50,000, 0) leaves the arm `ready`, though not arrived, five seconds later. Joint 0 is then given tight limits, and stands inside them. Once it's freed, it runs to 50,000 at full speed. Should a plain move keep to the top speed, and should one that's stuck hold the arm?
4. **One loose cable can stop the arm until someone unplugs it.** On a path, break link 1 for one cycle, mend it, and from then on garble every frame that crosses it toward end a. In the tenth cycle after that, the arm holds as `misaligned(0)`, and the wiring reads `unknown`. A resume is still refused 1,000 cycles later, and works once the link is broken outright. This follows from the rule on clocks in NOTES.md, and the hold is safe. But NOTES.md also says, with no exception, that a running arm goes on over a cable that works in only one direction. Which is wanted?
5. **A cable that garbles frames both ways stops the arm, and the wrong place is named.** With link 2 doing so, the arm holds as `unreachable(0)`, and the wiring reads `unknown`. Joint 0 isn't next to that cable. NOTES.md says that such a cable isn't located.
6. **Joints can still start apart, as rule 4 in NOTES.md says.** The ticket on paths let these limits stand, so this only records what they come to.
   - Joint 1 is cut off just after the last cycle before a move. It turns 2,005 counts, and the others about 1,000.
   - A hold is asked for at that same point, and joint 0 is given tight limits, but hears no more frames. It starts, and reaches 2,005.
   - With two joints, a jump of 200 parts per million in one crystal, five periods ahead, starts that joint 725 ns early. The tolerance is 500.
   - With two joints and one direction lost, 5 µs of delay moves slowly from one link to the next. The joints start 5,193 ns apart, and the arm never holds.
