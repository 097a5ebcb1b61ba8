# Reviews

## 2027-01-08, at 9cb1e2e
**No bug found.** I added the package to a program of my own, and tried:
- 6,000 radars and views against plain geometry, with 1 to 1,024 bearings, radii up to 2^30, and antennas far off the picture or on its diagonals. There was no hole, lost echo, unmarked missing spoke or misplaced ring.
- 1,500 feeds with extreme settings, clock jumps and new views. A frame with rings that was redrawn only in the returned areas always matched a full redraw.
- A jammed antenna whose angle jitters, a restart from the last turn number, the simulator with the largest floats, and README's examples (the first only compiled).
- Times with one setting changed at a time, up to 65,536 bearings, 65,536 bins or a picture 16,384 wide. None was out of proportion.

### Gaps for the owner to decide
Each follows a ticket or NOTES.md, but could hurt a user. The worst is first. Unless given, the settings are those of README's first example, without trails.
1. **A pause of over half a turn wipes out boats, and one zoom can cause it.** With 8192 × 4096 readings in a picture of 2048, `set_view` took 1.5 s. README's loop then stamps the waiting spokes with the time now, so they count as the next turn's. A boat seen 1.5 s before, in a turn of 2.5 s, vanished, and 41% of the sea went stale. At the usual size, a pause of 1,300 ms does the same, and one of 1,200 ms does no harm. README's limit mentions the stale bearings, but not the lost echoes or that a zoom is enough. Should it tell callers to stamp spokes as they arrive?
2. **A lost spoke leaves no stale mark if another shares its bearing.** With 1,400 steps over 1,024 bearings and a width of 1, 53 of 100 single lost spokes left no stale pixel. With 8,192 steps over 2,048 bearings, losing three spokes in every four left the whole sea clear. SPEC.md wants missing spokes marked. Should README ask for at least as many bearings as spokes?
3. **A crawling antenna leaves old water clear.** At one step a second, with ticks, 68% of the sea was still clear after ten minutes, and a boat last seen ten minutes before was still a fresh echo.
4. **A ring hides a trail.** A one-reading boat in bin 200 left a trail that a spacing of 202 covered completely. So such a boat that fades for one turn on a ring leaves no sign. A spacing of 2 hides every trail.
5. **One wild turn number erases every echo and trail.** A spoke of turn 4,000,000 after turn 1 was accepted, and a new trail of 10 turns was gone. The picture is rightly stale, but README's recovery can't bring the trails back.

The owner has already settled three more, which behave as NOTES.md says. An echo due north stayed for two turns, a spoke that was nearly a turn late showed its echo for four spokes, and a clear pixel beside a missing sector was about half unseen.

## 2027-01-08, at 22bfd14
**No bug found.** I looked where the review above didn't, from a program of my own, and tried:
- 600 healthy radars through feeds, with README's width and grace, drifting angles, batches, any north and a turn time that's up to 10% off, checked on every frame against boats at known places. Nothing went stale, no echo was misplaced, and no boat was lost, apart from the blink in gap 9.
- 2,000 draws of a radar, a view and a moving target for the simulator, with 1,025 to 65,536 bearings. Each target within range showed at its true place and size.
- A radar that blanks a sector, turns at a quarter to twice its stated speed, turns backward, or sends a wrong angle.
- 3,000 areas that were made by hand or kept from a larger view, some empty, inside out or off the picture, drawn with rings.
- The project's tests as Wasm and as JavaScript, where all 107 pass, the demo's picture, and the benchmark, whose times are near README's.
- Time and memory with several settings large at once, and through 100 changes of view. Nothing leaked, and only the drawing in gap 10 was out of proportion.

### More gaps for the owner to decide
Each follows a ticket or NOTES.md. The worst is first, and the settings are as above unless given.

6. **One wrong angle wipes out up to half the boats.** With 35 boats spread round the antenna, I added one spoke that was 690 steps ahead of the true ones. 17 boats vanished and 49% of the sea went stale, and it took 2.3 s to recover, though no true spoke was lost. A spoke of angle 0 that came once a turn, at angle 800, kept some boats off the screen for about 2 s of each turn. README's limits don't mention it. Should a feed wait for a second spoke before it believes a jump?
7. **Gap 2 also happens with fewer spokes than bearings,** so asking for as many bearings wouldn't close it. With 2,000 even spokes over 8,192 steps, README's advice gives a width of 5. On 2,048 bearings, 25 of 100 single lost spokes left no stale pixel, and a boat that only that spoke saw became clear water for a turn. With 1,400 spokes over 2,048 steps and a width of 2, it was 7 of 100. The first radar had none on 4,096 bearings, and nor did README's own two on 2,048. README gives only too great a width and too few bearings as causes.
8. **A painter's timer that's ahead by less than a turn hides boats for good, with no refusal.** With `advance` kept 1,843 of 2,048 bearings ahead of the spokes for ten turns, a boat showed 10% of the time, and 90% of the sea was stale. README's recovery from a timer that ran ahead starts from `too_late`, which never came.
9. **A moored boat can blink to clear water when spokes share a bearing.** With 8,192 steps, batches every 60 ms and a boat in bin 800 of angle 2101 alone, its pixel read `clear` for three or four frames in two turns of five. That's when a batch ends partway through the spokes of the boat's bearing. A boat blinked on 57 of the 600 radars, never for much longer than a batch.
10. **Drawing after each spoke, as README's second example does, is slow on a large radar.** With 8192 × 4096 in a picture of 2048, a turn's areas add up to 42 pictures, and took about 0.6 s to draw. README's 30 ms is for drawing once a frame, which its table doesn't say.

Gap 1 is easier to reach outside native code. In development builds, the tables for README's first example took 2.9 s to build as JavaScript, which is over a turn, and 0.8 s as Wasm.
