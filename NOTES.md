# Notes

## Open questions
- **Where does a turn begin?** The spec doesn't say. Here it runs from bearing 0 to the last bearing, and each spoke carries its turn's number, since bearings alone can't tell a late spoke from a lost turn.
- **What does a pixel show when one of its spokes is missing and another saw a boat?** Both: it's stale, and it keeps the echo.

## Rules that must always hold
1. **No holes.** A complete turn refreshes every pixel within range.
2. **No boat is lost.** Where readings share a pixel, the strongest from that turn wins, and an echo stays on the screen for at least a whole turn.
3. **Water that the radar didn't see is never shown as clear.** A sector with a missing spoke is marked stale.
4. **An echo is drawn where it is,** wherever the view puts the antenna.
5. **Redrawing the returned area is enough.** No pixel outside it has changed, and for one spoke it's small.
6. **A trail fades with each turn and then goes,** and never hides an echo.
