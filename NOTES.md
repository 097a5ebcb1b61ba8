# Notes

## Rules that must always hold
1. **No holes.** A complete turn refreshes every pixel within range, each has the reading that covers its center, and an unbroken ring of echoes is drawn unbroken.
2. **No boat is lost.** Where readings share a pixel, the strongest from that turn wins, and no trail, stale mark or range ring hides it. An echo stays on the screen until at least a whole turn after its spoke was due, which is when the antenna passes its bearing again. Starting the count over passes every bearing.
3. **Water that the radar didn't see is never shown as clear.** That goes for a sector with a missing spoke, the bearing nearest to a feed's unseen step, and all water from before the count started over. Two turn times and the grace after a feed's last spoke, a tick leaves no water showing as clear.
4. **Each echo and each range ring is drawn where it is,** however the view is panned or zoomed.
5. **Redrawing the returned area is enough.** No pixel outside it has changed, and for a spoke on one bearing it's small. Reading or drawing an area visits each of its pixels in the picture once, and no other.
6. **A trail fades with each turn and then goes.**
7. **A turn runs from bearing 0 to the last bearing.** Bearings alone can't tell a late spoke from a lost turn, so a painter's spoke carries its turn's number, and a feed's carries its time.
8. **The radar is never shut out.** After any `advance` that succeeds, the next spoke by that count is accepted. A feed accepts every well-formed spoke and shows its echoes at once, whatever came before, and never runs out of turns.
9. **A range ring covers only clear water.**
10. **A lone jump that lands behind the lead removes no echo and makes nothing stale.**

## Other rules
### The picture
- A pixel gets every bin of every spoke whose center line crosses it or runs along its edge. If its center is within range, it also gets the nearest spoke's bins within half a pixel of its distance. So a reading on the edge between two pixels shows in both.
- A pixel is within range if its center is, or if a spoke reaches into it.
- `set_view` keeps only the latest spoke on each bearing, so an old echo that was waiting for its pixel's last bearing goes at once.
- A late spoke's trail is timed from when it was due, as its echo is. So a late spoke's echo may show only briefly. A repeated spoke can only raise readings.
- A missing spoke marks the pixels that its line touches or whose center is in its sector. So a clear pixel on the sector's border can be nearly half unseen.
- An echo of any strength leaves the same trail.
- Turn numbers may start anywhere, and don't wrap around. The count can start over from any of them, the largest included, and any number of times.
- The returned area may include pixels that didn't change. After a gap it covers the missing sector too. A feed's has the bearings that it painted or skipped, and any other whose stale mark came or went.
- A range ring at n bins has a radius of n × the view's radius ÷ the bins, without rounding.

### A feed
- A spoke covers each bearing whose center line is within half the width of its angle, and each step that's within that. Both include the clockwise edge and not the other. For bearings, a width of less than one bearing counts as one. They're painted clockwise, so a spoke across north lies in two turns.
- The *lead* is the spoke whose angle has got furthest round, counting turns, or the first of equals. The antenna is reckoned to have gone on from its angle and time at one turn per turn time, without rounding.
- The first spoke may be anywhere, and never jumps. A later one belongs to the turn that puts it nearest to the reckoned place, or the later turn on a tie, and whether it jumps is judged in that turn, without rounding. If any of its bearings would be too late in its turn, it belongs to the first later turn in which none is.
- A jump is believed only if the last accepted spoke jumped too, whether or not that one was believed. Ticks and refused spokes between them don't matter.
- When a spoke takes over as the lead, each step between the old lead and it, counting turns, that neither covers becomes unseen. So the old lead's own steps do if the antenna has passed them again. A spoke of any turn makes its steps seen. None is unseen in a new feed, and a tick makes none.
- An unseen step that's halfway between two bearings marks the clockwise one. A bearing is also missing from when a spoke skips it or a tick passes it, until a spoke covers it.
- A tick marks missing spokes up to and including the last bearing that was reckoned to be reached one grace ago. It never starts the count over, and does nothing before the first spoke.
