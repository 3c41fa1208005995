# Reviews

## 2027-01-07, at 60e43c6
No bug found.

### What I tried
- Twelve random games of four dyers on the built server, against a separate model: about 23,000 accepted commands, 4,300 of them `undo`, with 250 turns and 39 kills. The banners that were drawn, the turns and the vat all matched.
- `undo` twice, after `next`, a dip, a turn, a rinse and a set layer, and from two connections under one name. A `rinse` just after the layer's time was up.
- Every byte in eight places in a command, odd Unicode, huge numbers, a longest line with CR LF, a line split around news or cut off by a hang-up, and 3,000 commands sent at once.
- 100,000 names, and a vote among 5,000 connected dyers, which was decided rightly in 12 s. The most banners that I tried was about 63,000.
- Full memory and a restart, a second server on the same data, and data reached through a link. A journal that's cut short opens with the work before the cut and logs that, and an emptied one is refused.
- In simulation: a full disk, a clock that's moved, and two hours of silence while news arrives.

### For the owner to decide
None of these breaks a stated rule, but each could hurt a player. I left out the limits that the owner has already settled.

1. **Should `undo` warn that the slip has been dipped?** After `paste a1-c2`, `scrape all` and `queue 2` at a ready vat, `undo` gets `! Its last layer is still green. Hang it and wait, or rinse it off.` Only `rinse` and then `undo` saves the work. Waiting turns the six squares blue for good, and a later `undo` just puts the paste back on top. This belongs with the open question in NOTES.md.
2. **Should airing and rests follow the machine's clock when it's reset?** Set back an hour during a 14 s rest, it shut the vat for that hour: a minute later, `vat` said `It opens in 3554s`. No command takes the lid off. Set forward, it turned a layer blue within seconds of hanging.
3. **Should each connection have its own bench?** They share one. Ann types `use x` and `paste m9` in one window, then `use y` and `paste m9` in another. `undo` in the first window takes back the paste on y.
4. **Does a vote have to work with all 100,000 dyers at work?** With that many at work and a vote open, each change took 5 ms or more. When 3,000 of them answered at once, 1,072 were counted before the close, and the rest got `! There's nothing to vote on.` The machine had some other load, and those clients were behind on the news.
