# Reviews

## 2027-01-08, at 7639401: no bug found

### What I tried
- 800,000 keys, ticks and resizes through the view, in 40 generated sittings. The player scraped the rims, missed, twisted, snipped, hurried, held breaths, paused and pressed R at random. Each frame's clock, count, score, best, spool, tip, card and offer of R agreed with a Python model that I wrote after reading the code, and so did the fibers' ends on each run up. That took in 75 won weeks and 81 retries from Tuesday to Friday, after both kinds of loss, some with bent fibers carried over.
- The built program, by hand: five snips and a refused sixth, a lost Monday, R at 79 by 24, and R twice at 80 by 24. slow/perfect_game.py passes too.
- Terminals from 1 by 1 to 1000 by 1000, and with 16 colors or none. The game keeps its pace at 500 by 150, and under a flood of keys.
- A paste, function keys, broken UTF-8, a frozen terminal, a closed one, none at all, Ctrl-Z, SIGSTOP and four signals that end it.

### For the owner to decide
NOTES.md gives each of these as a rule, so none is a bug, but each can cost a player something.

1. **R undoes a snip's fresh tip, but keeps its cost.** Begin Tuesday with 7 fibers and 75 cm, as in the ticket's case 4. Snip, lose and press R: the tip has 7 fibers again, with 60 cm. After five snips on a lost Monday, R starts with 15 cm, where Enter gives the same morning with 90. This follows SPEC.md and README.md warns of it, but the card doesn't. Should it?
2. **A connection that holds frames doesn't hold the game.** I took the output for ten seconds without showing it, as a stalled ssh might, and the thread missed twice unseen. The game does wait when the output isn't taken. Is that enough?
3. **After Ctrl-Z, `fg` resumes play at once.** No time is lost while it's suspended, but the player gets no moment to find the keys. Should it come back paused, as it does after the terminal was too small?
4. **Twists pile up a wait that nothing shows.** On Monday, miss six times at aim 68, and press T 30 times. Fifteen count, so the thread stands for almost five seconds while the clock runs, and the last message is gone after two. Should the screen show the wait?

## 2027-01-08, at ac5a05c: one small bug

### The bug
**A terminal that's behind can be made too small, and keys still work in it.**
- Input: run the built program on an 80 by 24 pseudo-terminal. Press Enter and 16 Js, and wait for the miss. Stop reading the output. After three seconds, resize to 79 by 24. A second later press S, and a second after that go back to 80 by 24 and read again.
- Right answer: the game is paused, with 90 cm and 7 fibers. NOTES.md says that making the terminal too small pauses, and "Until it's enlarged, no key of the game's works but Q."
- What it did, three times out of three: it snipped, which left 75 cm, and played on with no pause. With the output read at 1 or 4 KB a second, it paused but still snipped. At 10 KB a second or more, it was right.

### What I tried
- A whole week of the built program, by a player that reads only the screen, takes 0.3 s to react and steers at ten keys a second. It won, with 18 seconds left on Friday.
- In tmux, under a shell: starting with `&`, `bg`, resizing while suspended, pipes, redirections and `timeout`. The terminal's modes always came back.
- A freeze of 150 seconds, and resizes, Ctrl-L, SIGSTOP and keys during shorter ones. The clock always waited.
- Alt and control keys, held keys, split arrows and a terminal's own replies.
- The 24 ticks after an eye, most of which the screen's proofs leave out. In 3,256 passes of a splayed tip through a morning's first eye, no thread was drawn in the metal above or below it. The dotted line was right at every aim, all the way to Monday's second needle.
- Two tries of 32 hurried misses each. A tip 784 wide still fits the gauge, and memory stayed at 3.4 MB.

### For the owner to decide
5. **One stray Enter throws away the chance to try again.** Lose Tuesday and press Enter, which goes on from every other card. Monday starts at once, and R can't bring Tuesday back. Q doesn't ask either, and nothing is saved. Should they ask first?
6. **"Through!" hides the warning that the tip won't fit.** On Monday, miss twice at aim 68, thread the first eye with the tip 27 wide, and hurry. The next eye is 24, but "Twist it!" only comes 23 ticks before it, which is under a second. Until then, only the tip's gauge shows it. Should the warning come first?
7. **Tapping P quickly stops the clock.** With P pressed 30 times a second for ten seconds, half of which was play, the clock stayed at 2:00. Does it matter that play this brief is free?
8. **"Outer fibers bend more than inner ones" isn't always true of their ends.** On Monday, miss at aim 18, and the lower fibers reach 3, 5 and 3 dots. Miss at 68, and they reach 5, 8 and 7, so the outermost end bent by 3 and an inner one by 4. The rule holds for their order when straight. Should NOTES.md say so?
