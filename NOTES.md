# Notes

## Open questions
1. **Should a jump that isn't believed end a stale mark?** The ticket has a step stay unseen until *any* spoke covers it, and has such a jump painted like a late spoke. So it does: if its angle was wrong and falls in a stale sector, the bearings that it covers show its readings as fresh until the antenna gets there. Any spoke with a wrong angle has that effect, since a feed can't tell that it's wrong.

## Rules that must always hold
1. **No holes.** A complete turn refreshes every pixel within range, each has the reading that covers its center, and an unbroken ring of echoes is drawn unbroken.
2. **No boat is lost.** Where readings share a pixel, the strongest from that turn wins, and an echo stays on the screen until at least a whole turn after its spoke was due, which is when the antenna passes its bearing again. So a late spoke's echo may show only briefly. Starting the count over passes every bearing.
3. **Water that the radar didn't see is never shown as clear.** A sector with a missing spoke is marked stale, and a feed never shows the bearing nearest to an unseen step as clear water.
4. **An echo is drawn where it is,** wherever the view puts the antenna.
5. **Redrawing the returned area is enough.** No pixel outside it has changed, and for a spoke on one bearing it's small. A feed returns what painting the same bearings would, and the area of any other bearing whose stale mark came or went.
6. **A trail fades with each turn and then goes,** and never hides an echo.
7. **A turn runs from bearing 0 to the last bearing.** Bearings alone can't tell a late spoke from a lost turn, so a painter's spoke carries its turn's number, and a feed's carries its time.
8. **A stale mark never hides an echo.** If one of a pixel's spokes is missing and another saw a boat, it shows both.
9. **The radar is never shut out.** After any `advance` that succeeds, the next spoke by that count is accepted.
10. **Starting the count over never leaves water from before it showing as clear.**
11. **No pixel is drawn twice.** Reading or drawing an area visits each of its pixels in the picture once, and no other.
12. **A feed accepts every well-formed spoke,** and its echoes show at once, whatever came before. It never runs out of turns.
13. **A silent radar's picture goes stale.** Two turn times and the grace after a feed's last spoke, a tick leaves no water showing as clear.
14. **Each range ring is at its true distance from the antenna,** however the view is panned or zoomed.
15. **Rings are only a matter of drawing.** They cover only clear water, and change no pixel's reading and no returned area. Drawing without a spacing gives just the pixels' own colors, and spends no time on rings.
16. **A lone jump that lands behind the lead removes no echo and makes nothing stale.**

## Other rules
- A pixel gets every bin of every spoke whose center line crosses it or runs along its edge. If its center is within range, it also gets the nearest spoke's bins within half a pixel of its distance. So a reading on the edge between two pixels shows in both.
- A pixel is within range if its center is, or if a spoke reaches into it.
- A new echo shows at once. An old one goes when the next turn's last spoke through its pixel is painted or missed, so one in a pixel that straddles bearing 0 can stay for nearly two turns. `set_view` keeps only the latest spoke on each bearing.
- A late spoke's trail is timed from when it was due, as its echo is. A repeated spoke can only raise readings.
- A pixel is stale while any of its bearings is missing. That hides its trail, which goes on fading.
- A missing spoke marks the pixels that its line touches or whose center is in its sector. So a clear pixel on the sector's border can be nearly half unseen.
- A trail starts at full brightness whatever the echo's strength, and lasts `trail_turns` turns. The default is no trails.
- A reading at or below `noise_floor` is clear water. The default is 0, which hides nothing.
- Turn numbers may start anywhere, and don't wrap around. The count can start over from any of them, the largest included, and any number of times.
- The returned area may include pixels that didn't change. After a gap it covers the missing sector too.
- A feed's spoke covers each bearing whose center line is within half the width of its angle, with the clockwise edge and without the other. A width of less than one bearing counts as one. The bearings are painted clockwise, so a spoke across north lies in two turns.
- A feed's *lead* is the spoke whose angle has got furthest round, counting turns, or the first of equals. The antenna is reckoned to have gone on from its angle and time at one turn per turn time, without rounding.
- A feed's first spoke may be anywhere. A later one belongs to the turn that puts it nearest to the reckoned place, or the later turn on a tie. If it's a jump that isn't believed, it belongs to the turn before that. If any of its bearings would then be too late, it belongs to the first later turn in which none is.
- A spoke *jumps* if, in its nearest turn, it's ahead of the reckoned place by more than the width plus what the antenna turns in one grace, without rounding. A feed's first spoke never jumps. A jump is believed only if the last accepted spoke jumped too, whether or not that one was believed. Ticks and refused spokes between them don't matter.
- A feed's spoke covers the *steps* within half its width of its angle, with the clockwise edge and without the other. When it takes over as the lead, each step between the old lead and it, counting turns, that neither covers becomes *unseen*. So the old lead's own steps do if the antenna has passed them again. A step stays unseen until any spoke covers it, in whatever turn. None is unseen in a new feed, and a tick makes none.
- A feed's bearing is missing while it's the nearest to an unseen step (the clockwise one on a tie), even if other spokes cover it, and its echoes then show as stale echoes. It's also missing from when a spoke skips it or a tick passes it, until a spoke covers it.
- A tick marks missing spokes up to and including the last bearing that was reckoned to be reached one grace ago. It never starts the count over, and does nothing before the first spoke.
- If a call's time is earlier than the last call's, no time passed between them, and the feed's clock runs on from there. A refused spoke's time doesn't count.
- A long silence takes a feed no longer to handle than a few turns.
- There's a ring at each multiple of the spacing, up to and including the number of bins. One at n bins has a radius of n × the view's radius ÷ the bins, without rounding. A pixel is on it if its center is at most that far from the antenna, and more than that less one pixel.
