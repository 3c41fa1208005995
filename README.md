# The Common Woad Vat

A communal dye yard, played over TCP with any line-by-line client. You paint paste on a banner, dip it in the one vat that everybody shares, and hang it up until the green layer turns blue. Each dip takes dye and stirs in air, so the yard has to vote on when to feed the vat and when to rest it.

    stet build
    tmp/main --listen 127.0.0.1:7000 --data data

Connect from a UTF-8 terminal, as with `nc 127.0.0.1 7000`. Nothing is encrypted, including your key.

## Playing
Type these lines. `join` gives you a key to come back with.

    join ann
    new sail
    target boat
    plan
    next
    next
    next

`plan` lists the pastings and dips that lead to the target, and `next` does the first of them, if you'd rather not type it. After those three, the banner is on the line. You're told when it turns blue, and `look` then shows:

    ann's sail                          target
    9 ░░░░░░░░░░░░░░░░░░░░░░░░░░        9 ░░░░░░░░░░░░██░░░░░░░░░░░░
    8 ░░░░░░░░░░ x░░ x░░░░ x x░░        8 ░░░░░░░░░░ .██ .░░░░ . .░░
    7 ░░░░░░░░ x x░░ x x░░░░░░░░        7 ░░░░░░░░ . .██ . .░░░░░░░░
    6 ░░░░░░ x x x░░ x x x░░░░░░        6 ░░░░░░ . . .██ . . .░░░░░░
    5 ░░░░ x x x x░░ x x x x░░░░        5 ░░░░ . . . .██ . . . .░░░░
    4 ░░░░░░░░░░░░░░░░░░░░░░░░░░        4 ░░░░░░░░░░░░██░░░░░░░░░░░░
    3 ░░░░░░░░░░░░░░░░░░░░░░░░░░        3 ▒▒▒▒██████████████████▒▒▒▒
    2 ░░░░░░░░░░░░░░░░░░░░░░░░░░        2 ▓▓▒▒▒▒██████████████▒▒▒▒▓▓
    1 ░░░░░░░░░░░░░░░░░░░░░░░░░░        1 ▓▓▓▓▓▓▓▓▒▒▒▒▓▓▓▓▓▓▒▒▒▒▓▓▓▓
       a b c d e f g h i j k l m           a b c d e f g h i j k l m

Carry on with `next`, and then `finish` to hang it in the `gallery`. `help` lists every command, and `color on` shows real blues.

- **By hand:** `paste c4 a1-d3` blocks squares, and `scrape all` frees them. `dip 3` gives one layer to the bare squares in the bottom three rows, up to four layers each. Then `hang` it, or `rinse` the layer off while it's still green.
- **Targets:** `patterns` shows six, and `sketch 2 a1-m3` draws your own.
- **The vat:** `vat` shows its dye and air. The more air it has, the longer a layer takes to set, and at 60 it won't dye at all. `feed` fills it but stirs in more air. `rest` clears the air but shuts everyone out for a while.
- **Agreeing:** `feed` and `rest` open a vote, and the others have 20 seconds for `yes` or `no`. It takes more yeses than noes. Use `say` to make your case.

An empty line ends each reply. A refusal begins with `! `. News begins with `* `, and comes between replies.

## What's proved
- In a dip, the cloth gains exactly the dye that the vat loses. Pasted squares, and those above the surface, gain none, and every other square gains one layer if it has room. No command makes or loses dye, apart from what's counted as fed, rinsed or thrown away.
- A cloth's green layer sets only once it has hung for its whole airing time. Pasting, dipping and rinsing never change its blue.
- The notebook gives no plan if a blue square would have to become lighter. It gives one whenever no square has too much dye, and that plan reaches the target exactly, in the fewest dips. That proof uses the notebook's own account of what a round does to a square. That the printed commands do the same to a real banner is only tested.
- The vat is fed or rested only after a vote with more yeses than noes, and a dyer's second vote replaces their first. Working out who is at work, and so whom a vote waits for, is only tested.
- A name's key is never replaced or removed.

The proofs take the store's library on trust. One more rule is checked on every change, and nothing is saved if it's broken: a saved banner's blue only changes as an aired layer sets.

The rest is only tested. That includes checking keys, keeping dyers off each other's banners, reading commands, drawing, the news, dyers who act at once, and that confirmed work survives a crash or a power failure.
