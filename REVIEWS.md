# Reviews

## 2027-01-07, at 60e43c6
No bug found.

### What I tried
- Twelve random games of four dyers on the built server, against a separate model: about 23,000 accepted commands, 4,300 of them `undo`, with 250 turns and 39 kills. The banners that were drawn, the turns and the vat all matched.
- `undo` twice, after `next`, a dip, a turn, a rinse and a set layer, and from two connections under one name. A `rinse` just after the layer's time was up.
- Every byte in eight places in a command, odd Unicode, huge numbers, a longest line with CR LF, a line split around news or cut off by a hang-up, and 3,000 commands sent at once.
- 100,000 names, and a vote among 5,000 connected dyers, which was decided rightly in 12 s. The most banners that I tried was about 63,000.
- Full memory and a restart, a second server on the same data, and data reached through a link. A journal that's cut short opens with the work before the cut and logs that, and an emptied one is refused.
- In simulation: a full disk, a clock that's moved, and two hours of silence while news arrives.

### For the owner to decide
None of these breaks a stated rule, but each could hurt a player. I left out the limits that the owner has already settled.

1. **Should `undo` warn that the slip has been dipped?** After `paste a1-c2`, `scrape all` and `queue 2` at a ready vat, `undo` gets `! Its last layer is still green. Hang it and wait, or rinse it off.` Only `rinse` and then `undo` saves the work. Waiting turns the six squares blue for good, and a later `undo` just puts the paste back on top. This belongs with the open question in NOTES.md.
2. **Should airing and rests follow the machine's clock when it's reset?** Set back an hour during a 14 s rest, it shut the vat for that hour: a minute later, `vat` said `It opens in 3554s`. No command takes the lid off. Set forward, it turned a layer blue within seconds of hanging.
3. **Should each connection have its own bench?** They share one. Ann types `use x` and `paste m9` in one window, then `use y` and `paste m9` in another. `undo` in the first window takes back the paste on y.
4. **Does a vote have to work with all 100,000 dyers at work?** With that many at work and a vote open, each change took 5 ms or more. When 3,000 of them answered at once, 1,072 were counted before the close, and the rest got `! There's nothing to vote on.` The machine had some other load, and those clients were behind on the news.

## 2027-01-07, at 33fc588
One small bug, which loses no work.

### Bug: the gallery can miss one of the latest six
- **Input:** Seven dyers each do `new x`, `dip 1` and `hang`, and wait for the blue. A script sends `finish` for bob and then for ann, without waiting for bob's reply. The news has bob's first, and then ann's. Cat, dan, eve, fay and gus then `finish`, a second apart. Anyone types `gallery`.
- **Right answer:** gus, fay, eve, dan, cat and **ann**. NOTES.md says "The gallery shows the latest six."
- **What it did:** It showed gus, fay, eve, dan, cat and **bob**, in 6 runs of 10. A restart didn't change that.
- **With one dyer:** Ann has seven dry, dyed banners, and pastes `use g`, `finish`, `use f`, `finish` and so on down to `a` in one go. The right answer is a, b, c, d, e, f. In 4 runs of 10 it showed g in place of f, as in b, a, d, c, e, g, and in all 10 the order was wrong. With 5 ms between banners, all 10 runs were right, so typing by hand is unlikely to show it.

### What I tried
All of it was on the built server, in real time.
- Yards saved by four earlier builds, both killed and stopped, with green and finished banners, an open vote, and a queue where the build had one. All came through, with nothing to `undo`. So did two yards that filled memory. The old builds refuse the new data and leave it whole.
- 100,000 dyers with nearly 4 million banners. That took 2.9 GB, and 16 s to start after a kill. No banner was lost, and a dyer's commands took under 10 ms.
- 90 random targets on pasted or part-dyed cloth, reached by typing the plan, by `queue` or by `next`, and read back in both inks. All were exact, in the fewest dips.
- 25 shutdowns among 40 busy dyers. Just the confirmed work was saved. 200 clients that closed their sending side got every reply.
- 150 flipped bits in the journal, each refused at the start. The data folder removed, moved, replaced and overwritten while in use. Four rounds of filling memory, changing targets and killing the server.
- Floods of blank lines and of looking, 3,000 strangers at a server with 204 places, both limits on pace, names such as `all` and `-`, and the server's replies sent back as commands.

### For the owner to decide
1. **Should a late `feed` open a second vote?** The vat has 15 dye and no air, and ann and bob `queue 9`. Everyone hears `The queue needs dye. Try: feed`, so ann, bob and cat each type `feed`, 2 s apart. Bob's carries it, and the two turns leave 366 dye and 44 air. Cat's gets the same reply as theirs, but opens a new vote. Nobody answers, so it's carried 1 to 0, and the second feeding spoils the vat with 64 air. A late `yes feed` would have been refused.
2. **Should a rest that's carried while the server is down start at the vote's close?** I killed it with 60 air and a vote to rest at 1 to 0, and started it 90 s later. The 20 s vote and the 40 s rest could both have been over, but `vat` said `It opens in 40s`. NOTES.md says that rests and votes carry on while it's down, and says only of turns that they wait for the start.
3. **Should half a line cut a dyer's two hours to five minutes?** A dyer who had joined sent `say hel` with no line ending, and after 300 s was dropped with `! You have been silent for too long.` This affects only a client that sends each key as it's typed.
4. **Should the goodbye promise that work is saved when the server knows that its files are gone?** After I removed the data folder, it rightly confirmed no more changes, and logged why. But on SIGTERM it still told ann `Your work is saved.`
