# Reviews

## 2027-01-08, at 7639401: no bug found

### What I tried
- 800,000 keys, ticks and resizes through the view, in 40 generated sittings. The player scraped the rims, missed, twisted, snipped, hurried, held breaths, paused and pressed R at random. Each frame's clock, count, score, best, spool, tip, card and offer of R agreed with a Python model that I wrote after reading the code, and so did the fibers' ends on each run up. That took in 75 won weeks and 81 retries from Tuesday to Friday, after both kinds of loss, some with bent fibers carried over.
- The built program, by hand: five snips and a refused sixth, a lost Monday, R at 79 by 24, and R twice at 80 by 24. slow/perfect_game.py passes too.
- Terminals from 1 by 1 to 1000 by 1000, and with 16 colors or none. The game keeps its pace at 500 by 150, and under a flood of keys.
- A paste, function keys, broken UTF-8, a frozen terminal, a closed one, none at all, Ctrl-Z, SIGSTOP and four signals that end it.

### For the owner to decide
NOTES.md gives each of these as a rule, so none is a bug, but each can cost a player something.

1. **R undoes a snip's fresh tip, but keeps its cost.** Begin Tuesday with 7 fibers and 75 cm, as in the ticket's case 4. Snip, lose and press R: the tip has 7 fibers again, with 60 cm. After five snips on a lost Monday, R starts with 15 cm, where Enter gives the same morning with 90. This follows SPEC.md and README.md warns of it, but the card doesn't. Should it?
2. **A connection that holds frames doesn't hold the game.** I took the output for ten seconds without showing it, as a stalled ssh might, and the thread missed twice unseen. The game does wait when the output isn't taken. Is that enough?
3. **After Ctrl-Z, `fg` resumes play at once.** No time is lost while it's suspended, but the player gets no moment to find the keys. Should it come back paused, as it does after the terminal was too small?
4. **Twists pile up a wait that nothing shows.** On Monday, miss six times at aim 68, and press T 30 times. Fifteen count, so the thread stands for almost five seconds while the clock runs, and the last message is gone after two. Should the screen show the wait?
