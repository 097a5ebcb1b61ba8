# Reviews

## 2027-01-08, at 9cb1e2e
**No bug found.** I added the package to a program of my own, and tried:
- 6,000 radars and views against plain geometry, with 1 to 1,024 bearings, radii up to 2^30, and antennas far off the picture or on its diagonals. There was no hole, lost echo, unmarked missing spoke or misplaced ring.
- 1,500 feeds with extreme settings, clock jumps and new views. A frame with rings that was redrawn only in the returned areas always matched a full redraw.
- A jammed antenna whose angle jitters, a restart from the last turn number, the simulator with the largest floats, and README's examples (the first only compiled).
- Times with one setting changed at a time, up to 65,536 bearings, 65,536 bins or a picture 16,384 wide. None was out of proportion.

### Gaps for the owner to decide
Each follows a ticket or NOTES.md, but could hurt a user. The worst is first. Unless given, the settings are those of README's first example, without trails.
1. **A pause of over half a turn wipes out boats, and one zoom can cause it.** With 8192 × 4096 readings in a picture of 2048, `set_view` took 1.5 s. README's loop then stamps the waiting spokes with the time now, so they count as the next turn's. A boat seen 1.5 s before, in a turn of 2.5 s, vanished, and 41% of the sea went stale. At the usual size, a pause of 1,300 ms does the same, and one of 1,200 ms does no harm. README's limit mentions the stale bearings, but not the lost echoes or that a zoom is enough. Should it tell callers to stamp spokes as they arrive?
2. **A lost spoke leaves no stale mark if another shares its bearing.** With 1,400 steps over 1,024 bearings and a width of 1, 53 of 100 single lost spokes left no stale pixel. With 8,192 steps over 2,048 bearings, losing three spokes in every four left the whole sea clear. SPEC.md wants missing spokes marked. Should README ask for at least as many bearings as spokes?
3. **A crawling antenna leaves old water clear.** At one step a second, with ticks, 68% of the sea was still clear after ten minutes, and a boat last seen ten minutes before was still a fresh echo.
4. **A ring hides a trail.** A one-reading boat in bin 200 left a trail that a spacing of 202 covered completely. So such a boat that fades for one turn on a ring leaves no sign. A spacing of 2 hides every trail.
5. **One wild turn number erases every echo and trail.** A spoke of turn 4,000,000 after turn 1 was accepted, and a new trail of 10 turns was gone. The picture is rightly stale, but README's recovery can't bring the trails back.

The owner has already settled three more, which behave as NOTES.md says. An echo due north stayed for two turns, a spoke that was nearly a turn late showed its echo for four spokes, and a clear pixel beside a missing sector was about half unseen.
