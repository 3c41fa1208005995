# The Common Woad Vat

This is a game about a communal dye yard, which you play over TCP with any line-by-line client. You paint paste on a banner, dip it in the one vat that everybody shares, and hang it up until the green layer turns blue. Each dip takes dye and stirs in air, so the yard has to vote on when to feed the vat and when to rest it.

## Starting the yard
Build the server and start it. It saves the yard in the folder that `--data` names.

    stet build
    tmp/main --listen 127.0.0.1:7000 --data data

Then connect from another UTF-8 terminal, as with `nc 127.0.0.1 7000`. Nothing is encrypted, including your key.

## Your first banner
Type these lines. `join` gives you a key, which you need to come back under the same name.

    join ann
    new sail
    target boat
    plan
    next
    next
    next

`plan` asks the dyer's notebook for the steps that lead to the target, and `next` takes the first step that's left. These three paste the banner, dip it and hang it on the line. After 15 seconds you're told that it has turned blue, and `look` then shows:

    ann's sail                          target
    9 ░░░░░░░░░░░░░░░░░░░░░░░░░░        9 ░░░░░░░░░░░░██░░░░░░░░░░░░
    8 ░░░░░░░░░░ x░░ x░░░░ x x░░        8 ░░░░░░░░░░ .██ .░░░░ . .░░
    7 ░░░░░░░░ x x░░ x x░░░░░░░░        7 ░░░░░░░░ . .██ . .░░░░░░░░
    6 ░░░░░░ x x x░░ x x x░░░░░░        6 ░░░░░░ . . .██ . . .░░░░░░
    5 ░░░░ x x x x░░ x x x x░░░░        5 ░░░░ . . . .██ . . . .░░░░
    4 ░░░░░░░░░░░░░░░░░░░░░░░░░░        4 ░░░░░░░░░░░░██░░░░░░░░░░░░
    3 ░░░░░░░░░░░░░░░░░░░░░░░░░░        3 ▒▒▒▒██████████████████▒▒▒▒
    2 ░░░░░░░░░░░░░░░░░░░░░░░░░░        2 ▓▓▒▒▒▒██████████████▒▒▒▒▓▓
    1 ░░░░░░░░░░░░░░░░░░░░░░░░░░        1 ▓▓▓▓▓▓▓▓▒▒▒▒▓▓▓▓▓▓▒▒▒▒▓▓▓▓
       a b c d e f g h i j k l m           a b c d e f g h i j k l m
    It's dry.
    Shades:  . 0  ░░ 1  ▒▒ 2  ▓▓ 3  ██ 4    x paste    ~ green layer

Carry on with `next`, and wait for the blue each time that it hangs the banner. When it says that the banner matches its target, type `finish` to hang it in the `gallery`.

## Playing
`help` lists every command, and `color on` shows real blues. An empty line ends each reply. A refusal begins with `! `, and a dip's may have a second line. News begins with `* `, and comes between replies.

- **By hand:** `paste c4 a1-d3` blocks squares, and `scrape all` frees them. `dip 3` gives one layer to the bare squares in the bottom three rows, up to four layers each. Then `hang` it, or `rinse` the layer off while it's still green.
- **Targets:** `patterns` shows six, and `sketch 2 a1-m3` draws your own.
- **Slips:** `undo` takes back the last slip on the banner on your bench. A slip is any `paste`, `scrape`, `target` or `sketch` that changed something, including a pasting or scraping by `next`. Each banner remembers its own, with no time limit, even after `use`, `quit` or a crash.
- **The vat:** `vat` shows its dye and air. The more air it has, the longer a layer takes to set, and at 60 it won't dye at all. `feed` fills it but stirs in more air. `rest` clears the air but shuts everyone out for a while.
- **Queueing:** `queue 3` books a `dip 3` and its `hang` for the banner on your bench, whatever state the vat is in. The yard does both in your turn, even if you've left, and meanwhile you can work on your other banners. `queue` alone shows who is waiting and what for, and `unqueue` gives up your place. While anyone waits, nobody can dip by hand.
- **Agreeing:** `feed` and `rest` open a vote, and the others have 20 seconds to answer, as in `yes feed` or `no rest`. A bare `yes` or `no` goes to the open vote. It takes more yeses than noes. Use `say` to make your case.

## Limits
- A layer that hasn't aired for long enough stays green, and can be rinsed off. Until it has set or been rinsed, the banner can't be pasted or dipped.
- `undo` goes back one slip, and can't itself be undone. It changes only paste or a target, so a dip, rinse or booking that came after the slip stands. Taking back a `paste` or `scrape` is refused while the banner is green or waiting. The slip is remembered, so `rinse` or `unqueue`, and then `undo`.
- Connections under one name share a bench, so a `use` in one window changes what the others work on.
- The queue has 100 places, and a name may hold one. A waiting banner can be given another target, but can't be worked on or discarded.
- Nobody is passed over, even for a smaller dip that would fit. If the first in the queue needs dye or a rest, everyone waits until the yard votes for it or that dyer gives up the place.
- The yard agrees only with more yeses than noes. A tie does nothing, so in a yard of two either can block the other.
- A vote closes on time. In a yard with tens of thousands at work, some answers may be reached too late.
- For 10 seconds after a vote ends, a bare `yes` or `no` to the next is refused, even across a restart. After that it counts for the open vote, whichever you meant, so name the chore to be sure.
- For 10 seconds after a vote to feed is carried, a `feed` that would open another is refused, even across a restart. After that it's taken as meant, and can pass 1 to 0 and stir in more air, so look at the `vat` first.
- A new name votes at once, so one person with several names has several votes, and can hold several places.
- Names are never freed, and keys can't be recovered. A name stays taken even if a crash or a dropped connection loses its welcome, and the yard's 100,000 can run out.
- Times follow the machine's clock, so setting it lengthens or shortens an airing, a rest, a vote or the 10 seconds after one.
- A line that's begun has to be ended within 5 minutes, even after joining, or the connection is closed.

## What's proved
`stet prove` shows that these hold for every input. An *action* is any command that can change the yard, apart from `join` and `quit`.

**Dye and airing**
- In a dip, your banner gains exactly the dye that the vat loses. Each bare square under the surface gains one layer if it has room, and no other square gains any.
- Only `dip`, `next` and a booked turn add dye to a banner. No command makes or loses dye, apart from what's fed, rinsed or thrown away.
- A new layer needs at least the time on the line that the vat's air calls for, and nothing shortens that. A banner's blue changes only as a layer that has had its whole time sets.
- Once a layer's time is up, the next accepted action sets it, if that action isn't on the same banner.

**The notebook**
- It gives no plan if a blue square would have to become lighter. It gives one whenever the target has some blue and no square has too much dye, counting a booked layer, and no plan could have fewer dips.
- If you take a plan's steps in order, and change nothing else, you get exactly the target, whatever other dyers do. You may `queue` in place of a `dip` and its `hang`. Only a layer on the line, the queue, or a vat that's resting, spoiled or low can hold up a step.
- `next` takes the first step of a fresh plan, and never makes a square too dark or tells you to wait for a layer that would. It says to `finish` only if the banner matches its target and can be finished. It refuses a waiting banner, and gives the notebook's reason for any other that has no plan.

**The queue**
- A booking is for the depth that you gave, and for a dry banner that would take dye. It goes behind all the others, and you can't have two.
- While you wait, no banner gains dye unless it was booked before yours.
- A turn ends the first banner's booking, gives it exactly the layer that was booked, from the vat's dye, and hangs it for as long as after any dip. It changes nobody's bench, and puts nobody at work.
- After an accepted action, or the end of a rest or a vote, nobody is left first in the queue whose dip the vat could take.

**Undo**
- An `undo` straight after a slip is accepted, and leaves the banner exactly as it was, with nothing more to undo. A layer or a turn that's due still goes ahead.
- However much later it comes, `undo` puts back the paste and the target from before the slip, and changes no dye or booking. It refuses to take a slip back only if that's a `paste` or `scrape` and the banner is green or waiting.
- It works only on the banner on your bench. What a banner remembers changes only with your own slip, `undo` or `finish`.

**Votes**
- The vat is fed or rested only after a vote with more yeses than noes, and once for each vote. What's carried is done.
- You cast only your own vote, and one that's accepted is counted. A second replaces your first, and asking again doesn't restart the vote.
- A vote that names a chore never counts for the other one, and a refused vote leaves the count as it was.
- A vote ends early only if the dyers at work who haven't voted couldn't change it, and its end is never later than its close.
- A rest is timed from that end, and is set for 10 s and a second more for every 2 air.
- The yard notes each end, and refuses a bare `yes` or `no` for 10 seconds from then. If the vote fed the vat, it opens no other vote to feed in that time. A lost vote doesn't hold back `feed`, and `rest` has no such wait.

**The gallery**
- `finish` puts a banner ahead of all that were finished before it, whatever the clock says. No other command hangs a banner there or changes the order, and nor does time.
- The banners to show are picked in that order, and one is left out only for want of room.

**Names and keys**
- A new name's key is 16 random bytes, and is never replaced or removed. A connection acts only under a name that it has just been given, or whose key it has shown.
- A command changes at most one banner, which is your own, and leaves other dyers' benches and settings alone. Joining and leaving change none. All else that happens to a banner is that its layer sets or its turn comes, so nobody can take your place.
- What's saved of a key makes no difference to `look`, `banners`, `plan`, `queue`, `vat`, `patterns` or `gallery`.

The proofs take the store's library, the clock and the system's random bytes on trust. They don't rule out a command that's refused for sending too fast, that can't be saved, or that panics. The rules about a name's key, the total of dye, blue and airing time are also checked on every change, and nothing is saved if one is broken.

## What's only tested
`stet test --scripts` tries these on examples, random games and simulated failures.

- **Crashes:** Confirmed work survives a crash or a power failure.
- **Time:** Layers set, votes close, rests end and turns come on time when nobody is typing, or as the server starts. An action on a banner whose layer is due sets it first, so it's too late to `rinse`.
- **Text:** Commands are read rightly, and a plan's steps read back as they were written. Replies, drawings and the news say what they should.
- **Crowds:** Dyers can act at once, and the limits hold, including the queue's 100 places.
- **The notebook:** Repeating `next` reaches the target.
- **The queue:** A fair booking is accepted, and the list and the numbers of places are right. Your own commands, apart from `unqueue`, leave your place alone.
- **Undo:** A refusal's advice saves the banner, others hear nothing, and a new banner has nothing to undo.
- **Votes:** A dyer counts as at work for 3 minutes. Nothing but a vote changes the noted times from which the two waits run.
- **The gallery:** It has room for six, and draws them in the order picked.
- **Keys:** You're shown the right key, and it isn't on disk. The other replies and the news don't depend on it.

Nothing checks whether the time that a reply takes depends on a key.
