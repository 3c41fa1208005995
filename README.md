# The Common Woad Vat

A communal dye yard, played over TCP with any line-by-line client. You paint paste on a banner, dip it in the one vat that everybody shares, and hang it up until the green layer turns blue. Each dip takes dye and stirs in air, so the yard has to vote on when to feed the vat and when to rest it.

    stet build
    tmp/main --listen 127.0.0.1:7000 --data data

Connect from a UTF-8 terminal, as with `nc 127.0.0.1 7000`. Nothing is encrypted, including your key.

## Playing
Type these lines. `join` gives you a key to come back with.

    join ann
    new sail
    target boat
    plan
    next
    next
    next

`plan` lists the pastings and dips that lead to the target, and `next` does the first of them, if you'd rather not type it. After those three, the banner is on the line. You're told when it turns blue, and `look` then shows:

    ann's sail                          target
    9 ░░░░░░░░░░░░░░░░░░░░░░░░░░        9 ░░░░░░░░░░░░██░░░░░░░░░░░░
    8 ░░░░░░░░░░ x░░ x░░░░ x x░░        8 ░░░░░░░░░░ .██ .░░░░ . .░░
    7 ░░░░░░░░ x x░░ x x░░░░░░░░        7 ░░░░░░░░ . .██ . .░░░░░░░░
    6 ░░░░░░ x x x░░ x x x░░░░░░        6 ░░░░░░ . . .██ . . .░░░░░░
    5 ░░░░ x x x x░░ x x x x░░░░        5 ░░░░ . . . .██ . . . .░░░░
    4 ░░░░░░░░░░░░░░░░░░░░░░░░░░        4 ░░░░░░░░░░░░██░░░░░░░░░░░░
    3 ░░░░░░░░░░░░░░░░░░░░░░░░░░        3 ▒▒▒▒██████████████████▒▒▒▒
    2 ░░░░░░░░░░░░░░░░░░░░░░░░░░        2 ▓▓▒▒▒▒██████████████▒▒▒▒▓▓
    1 ░░░░░░░░░░░░░░░░░░░░░░░░░░        1 ▓▓▓▓▓▓▓▓▒▒▒▒▓▓▓▓▓▓▒▒▒▒▓▓▓▓
       a b c d e f g h i j k l m           a b c d e f g h i j k l m

Carry on with `next`, and then `finish` to hang it in the `gallery`. `help` lists every command, and `color on` shows real blues.

- **By hand:** `paste c4 a1-d3` blocks squares, and `scrape all` frees them. `dip 3` gives one layer to the bare squares in the bottom three rows, up to four layers each. Then `hang` it, or `rinse` the layer off while it's still green.
- **Targets:** `patterns` shows six, and `sketch 2 a1-m3` draws your own.
- **Slips:** `undo` takes back your last `paste`, `scrape`, `target` or `sketch` on the banner on your bench, including a pasting or scraping by `next`. A command that was refused or changed nothing doesn't count. Each banner remembers its own last slip, with no time limit, even after `use`, `quit` or a crash.
- **The vat:** `vat` shows its dye and air. The more air it has, the longer a layer takes to set, and at 60 it won't dye at all. `feed` fills it but stirs in more air. `rest` clears the air but shuts everyone out for a while.
- **Queueing:** `queue 3` books a `dip 3` and its `hang` for the banner on your bench, whatever state the vat is in. The yard does both in your turn, even if you've left, and meanwhile you can work on your other banners. `queue` alone shows who is waiting and what for, and `unqueue` gives up your place. While anyone waits, nobody can dip by hand.
- **Agreeing:** `feed` and `rest` open a vote, and the others have 20 seconds to answer, as in `yes feed` or `no rest`. A bare `yes` or `no` goes to the open vote. It takes more yeses than noes. Use `say` to make your case.

An empty line ends each reply. A refusal begins with `! `, and a dip's may have a second line. News begins with `* `, and comes between replies.

## Limits
- A layer that hasn't aired for long enough stays green, and can be rinsed off. Until it has set or been rinsed, the banner can't be pasted or dipped.
- `undo` goes back one slip, and can't itself be undone. It changes only paste or a target, so a dip, rinse or booking that came after the slip stands. Taking back a `paste` or `scrape` is refused while the banner is green or waiting. The slip is remembered, so `rinse` or `unqueue`, and then `undo`.
- Connections under one name share a bench, so a `use` in one window changes what the others work on.
- The queue has 100 places, and a name may hold one. A waiting banner can be given another target, but can't be worked on or discarded.
- Nobody is passed over, even for a smaller dip that would fit. If the first in the queue needs dye or a rest, everyone waits until the yard votes for it or that dyer gives up the place.
- The yard agrees only with more yeses than noes. A tie does nothing, so in a yard of two either can block the other.
- A vote closes on time. In a yard with tens of thousands at work, some answers may be reached too late.
- For 10 seconds after a vote ends, a bare `yes` or `no` to the next is refused, even across a restart. After that it counts for the open vote, whichever you meant, so name the chore to be sure.
- For 10 seconds after a vote to feed is carried, a `feed` that would open another is refused, even across a restart. After that it's taken as meant, and can pass 1 to 0 and stir in more air, so look at the `vat` first.
- A new name votes at once, so one person with several names has several votes, and can hold several places.
- Names are never freed, and keys can't be recovered. A name stays taken even if a crash or a dropped connection loses its welcome, and the yard's 100,000 can run out.
- Times follow the machine's clock, so setting it lengthens or shortens an airing, a rest, a vote or the 10 seconds after one.
- A line that's begun has to be ended within 5 minutes, even after joining, or the connection is closed.

## What's proved
An *action* here is any command that can change the yard, apart from `join` and `quit`.

**Dye**
- In a dip, your saved banner gains exactly the dye that the vat loses. Pasted squares, and those above the surface, gain none, and every other square gains one layer if it has room. Only `dip`, `next` and a booked turn add dye to a banner.
- No command makes or loses dye, apart from what's counted as fed, rinsed or thrown away.

**Airing**
- A new layer needs at least the time that the vat's air calls for. That time starts no sooner than it's hung, and nothing shortens it.
- For as long as you keep a banner, its blue changes only as a layer that has had its whole time sets.
- Once a layer's time is up, the next accepted action sets it. That's only tested if the action is on that same banner, and so is that it's then too late to `rinse`.

**The notebook**
- It gives no plan if a blue square would have to become lighter. It gives one whenever the target has some blue and no square has too much dye, counting a booked layer, and no plan could have fewer dips.
- If you type a plan's steps in order, and change nothing else, your saved banner's blue is exactly the target once it's dry, whatever other dyers do meanwhile. That holds too if you `queue` in place of a `dip` and its `hang`. Only a layer on the line, the queue, or a vat that's resting, spoiled or low, can hold up a step. Writing the steps as text and reading them back is only tested.
- `next` takes the first step of a fresh plan, and never makes a square darker than the target. It tells you to `finish` only if the banner matches its target and can be finished. That repeating `next` gets you there is only tested.
- `next` refuses a waiting banner. For any other that has no plan, it gives the notebook's reason. It never tells you to wait for a layer that's too dark.

**The queue**
- A booking is for the depth that you gave, and for a dry banner that would take dye. It goes behind all the others, and you can't have two. That a fair booking is accepted, and the limit of 100, are only tested.
- While you wait, no banner gains dye unless it was booked before yours. That's proved of every change that's saved.
- A turn goes to the first banner and ends its booking. It gives exactly the layer that was booked, which is what the vat loses, and hangs it for as long as after any dip. It changes no dyer's bench, and puts nobody at work.
- After an accepted action, or the end of a rest or a vote, nobody is left first in the queue whose dip the vat could take.
- The list, the numbers of places and the queue's news are only tested, and so is that your own commands, apart from `unqueue`, leave your place alone.

**Undo**
- If a command changes your banner's paste or target, an `undo` that follows at once is accepted, and leaves the banner exactly as it was, with nothing more to undo. A layer that's due still sets, and a turn that's due is still taken.
- However much later it comes, `undo` puts back the paste and the target from just before the last slip, and adds or removes no dye or booking. It's accepted whenever there's a slip, unless that's a `paste` or `scrape` and the banner is green or waiting.
- It works only on the banner on your bench. What a banner remembers changes only when you change its paste or target, `undo`, or `finish` it, so nobody else can put a slip there or take one away.
- The reply's words, that a refusal's advice saves the banner, that others hear nothing, and that a new banner has nothing to undo are only tested.

**Votes**
- The vat is fed or rested only after a vote with more yeses than noes, and once for each vote. What's carried is done.
- A rest is timed from the end of its vote, which is no later than the close, however late the yard gets to it. It's set for 10 s, and a second more for every 2 air.
- The yard notes when a carried vote to feed ends, and opens no other for 10 seconds from then. A lost vote starts no wait, and `rest` has none. That nothing but a vote changes the noted time is only tested, and so are the refusal's words.
- You cast only your own vote, and a `yes` or `no` that's accepted is counted. A second one replaces your first, and asking again doesn't restart the vote.
- A vote that names a chore never counts for the other one, and a refused vote leaves the count as it was.
- The yard notes when each vote ends, and refuses a bare `yes` or `no` for 10 seconds from then. That nothing else changes the noted time is only tested.
- A vote ends early only if the dyers at work who haven't voted couldn't change it. How long a dyer counts as at work is only tested.

**The gallery**
- `finish` puts a banner ahead of all that were finished before it, whatever the clock says. No other command hangs a banner there or changes the order, and nor does the passing of time.
- The banners to show are picked in that order, and one is left out only for want of room. That there's room for six, and that they're drawn in the order picked, are only tested.

**Names and keys**
- A new name's key is 16 bytes drawn at random for it, and is never replaced or removed. That you're shown the right key is only tested.
- A connection acts only under a name that it has just been given, or whose key it has shown.
- A command changes at most one banner, which is your own. All that happens to the others is that aired layers set and turns are taken, so nobody else can end or change your booking in any other way. It leaves other dyers' benches and settings alone too.
- Joining, leaving and the passing of time change no banner, except that aired layers set and turns are taken. That's proved of every change that's saved apart from a command, including any that's added later.
- What's saved of a key makes no difference to `look`, `banners`, `plan`, `queue`, `vat`, `patterns` or `gallery`. For other replies and the news, and that the key itself isn't on disk, it's only tested. Nothing checks how long a reply takes.

The proofs take the store's library, the clock and the system's random bytes on trust. They don't rule out a command that's refused for sending too fast, that can't be saved, or that panics. The rules about a name's key, the total of dye, blue and airing time are also checked on every change, and nothing is saved if one is broken.

The rest is only tested. That includes reading commands, drawing, the news, the limits, dyers who act at once, and that confirmed work survives a crash or a power failure. It also includes that layers set, votes close, rests end and turns come on time when nobody is typing, or as the server starts.
