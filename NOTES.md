# Notes

## Open questions about the spec
None.

## Rules that must always hold
1. The dye that my cloth gains in a dip is exactly the dye that the vat loses.
2. A square that I pasted, or that stayed above the surface, gains no dye.
3. A layer is permanent only once it has hung for its whole airing time, and after that nothing takes it off.
4. The notebook never proposes a plan that needs a blue square to become lighter. Following a plan gives exactly my target, also if I `queue` in place of a `dip` and its `hang`.
5. The vat is fed or rested only when more dyers vote for it than against, and each has one vote. A vote that names a chore never counts for the other one, and a refused vote leaves the count as it was. No vote to feed opens within 10 seconds after one was carried.
6. Others may bring my turn on, but can't otherwise touch my banners or take my place, by a command or by coming and going.
7. Nobody can learn my key from the server or its files.
8. Work that the server has confirmed survives a crash.
9. Turns are taken in the order booked, once each, and nobody dips ahead of a dyer who's waiting. A turn gives my banner exactly the layer that I booked, from the vat's dye, with its whole airing time.
10. `undo` takes back only my own work, on the banner that's on my bench. A slip followed at once by `undo` leaves that banner exactly as it was before the slip.
11. The gallery never shows a banner ahead of, or in place of, one that was finished later.

## Other rules

### The vat
- The vat holds 600 dye, and a layer on one square takes 1. A dip that needs more than is left, or that would dye nothing, is refused. Dye that's rinsed off, or discarded with a banner, doesn't go back.
- A dip adds 3 air plus its depth, and feeding adds 20. Air stops at 100, and only a rest lowers it.
- A layer needs 15 s on the line, and a rest takes 10 s. Each takes a second more for every 2 air that the vat had.

### Votes and time
- There's one vote at a time, and none during a rest, on feeding a full vat or on resting a clear one. Whoever asks votes yes, and dipping goes on meanwhile.
- A vote ends at its close, or as soon as the dyers at work who haven't voted couldn't change it. A rest runs from that moment, and so do the two waits of 10 seconds. The wait for a bare answer applies even if the next vote is on the same chore. The wait after a feeding is the last reason to refuse `feed`, after a vote to rest, the lid and a full vat.
- A dyer is at work for 3 minutes after joining, speaking or changing something, or until `quit`. `who` names the 1,000 who acted last, and counts the rest.
- Airing, votes, rests and the waits after a vote all go on while the server is down. Only turns wait for it to start, and their layers air from then.

### Banners and the notebook
- The notebook counts a green or booked layer as if it had set. If that would be too dark, it gives no plan, and says to rinse, even while the layer is on the line, or to leave the queue. Blue that's already too dark comes before either.
- `plan` and `next` refuse an all-white target on a banner with no dye and no place in the queue.
- `undo` is refused first for an empty bench, then for having nothing to take back, and then for a green or waiting banner. For a green one it says to rinse, and never to wait.
- A first `target` or `sketch` can be undone even if it's all white, since the banner had no target before.
- A finished banner can be looked at or discarded, but not worked on. The gallery shows the latest six, newest first. Those that an earlier build saved with only a time keep the order that it gave them.

### The queue
- `queue DEPTH` is refused first for a dyer who has a place, even with an empty bench. Then come an empty bench, a green banner, a dip that would dye nothing, and a full queue.
- While anyone waits, a dip of another dry banner is refused for the queue, whatever else is wrong with it or with the vat. That refusal, and a dip's for a resting, spoiled or low vat, says how to queue, even to a dyer who has a place.
- Everyone hears that the queue needs dye or a rest when that's newly so, after any turns. It isn't said again after a restart, or for a new first banner with the same need.

### Names and connections
- A name or a title is 1 to 16 letters, digits or hyphens, and case is ignored.
- The yard takes 100,000 dyers, with 40 banners each, finished or not.
- A dyer may make 100 changes in a burst, and then 2 a second. An address may take 250 new names, and then one a minute. A try that the yard refuses counts too, and looking isn't limited.
- Before `join`, a wrong key or a line that isn't a command closes the connection. A line over 1,024 bytes always does, and so does silence for 5 minutes, or for 2 hours after joining.
- A dyer hears news only while connected, and is told if they fall over 1,000 items behind. The latest 1,000 are saved, including what's said.
- If the server can't tell whether a new name was saved, it says so, and shows the key anyway.
- `quit` always says goodbye and closes the connection. If leaving couldn't be saved, or may not have been, the goodbye says that it may not have been noted.
- A server that's stopping says just `! The yard is closing. Come back later.`, since it can't always know that work is saved.
