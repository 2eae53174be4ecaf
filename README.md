# Through the Needle's Eye

A terminal game. Guide a trembling thread through a dozen needles before the shop opens, on each morning from Monday to Friday. The eyes get smaller, and every miss splays the tip into more fibers that all have to fit.

    stet build
    tmp/main

It needs a terminal of at least 80 by 24, with a font that has braille characters.

| Key | What it does |
|-|-|
| ↑ ↓, or K J | Steers by two dots. The dotted line shows your aim, and the tremor swings the tip around it. |
| I M | Nudges your aim up or down by one dot, for a tight fit. |
| →, or L | Hurries the thread at three times its pace, as far as the chalk line. One press is enough, and it can come while the thread backs off. |
| Space | Holds your breath, which calms the tremor for a second. It takes eight more to recover. |
| T | Twists bent fibers back in, while the thread stands still. The extra fibers stay. |
| S | Snips off 15 of your 90 cm, for a fresh tip. |
| R | At the results of a lost week, starts the morning that you lost over. |
| Enter, P, Q | Begins the week or the next morning, pauses and quits. |

Monday gives you 2:00, Tuesday 1:30, Wednesday 1:15, Thursday 1:05 and Friday 0:55, which is only enough if you hurry. Each morning has its own eyes, and the tremor changes overnight. One spool has to last the week, and the tip carries over too. The week ends early if the shop opens before all twelve are threaded, or the tip is too frayed to go on.

You can try a lost morning again as often as you lose it. It starts with its full clock and the tip that it first began with, and only the needles of earlier mornings still count. Thread that you snipped in the lost try doesn't come back.

You score 100 for each of the week's 60 needles, and 1 for each centimeter left. The tremor repeats about every two seconds, and the chalk line is one repeat before the needle: unless you twist or your breath changes, the tip will be as far off your aim at the eye as it was there.

## What's proved
All of this holds on every morning, and on every try at it.

- When the tip reaches a needle, it's threaded if every fiber is inside the eye, and not otherwise. No key threads one.
- Each fiber that hits the rim moves outward, and the others stay as they were. The fiber that a miss adds is on the side of the outermost one that hit, and is bent out past where that one was. So a side that hit nothing doesn't change.
- A miss leaves the tip wider, with one more fiber. A twist brings every bent fiber inward, and never widens the tip or removes a fiber.
- A week starts with 90 cm. Every snip takes exactly 15 and gives a fresh tip. It's refused only if the tip is already fresh or it would leave no thread, and then it changes nothing. Nothing else changes the length, not even a night or another try, and a new week only starts from the results.
- A later morning is only reached by threading all twelve of the one before, and none is skipped. It starts with the same tip, its own full clock, the aim at 36, the breath ready, the tremor at its start and the usual run up. Until you begin it, neither time nor a move changes anything.
- Trying again works just at the results of a week with fewer than 60 needles, and anywhere else it changes nothing. It starts the same morning, with the same eyes, tremor and time, the tip that it first began with, the aim at 36, the breath ready, the tremor at its start and the usual run up. No hurry, twist's wait or announcement is left over.
- The lost try's needles then no longer count, and those of earlier mornings still do. Trying again never adds to the score or changes the best, and the tip that it gives you is no wider than any of that morning's eyes.
- The tremor moves one step around a fixed pattern at each tick of the morning's clock. A held breath cuts it to a third or less, always runs down, and can't be stretched by pressing again.
- The thread advances one dot at each of those ticks, or three in a hurry, unless a twist or a miss holds it up, and neither holds it for good. Within a try only steering moves your aim, and nothing moves during a pause or as it ends. The game never hurries, twists or holds a breath for you.
- No step forward jumps over the chalk line, and from there to the needle the thread never advances more than one dot a tick. A hurry ends at that line and nowhere else. A press starts one just when steering works and the tip is short of the line or backing off, and any other changes nothing.
- A week ends for three reasons and no other: Friday's twelve are threaded, a morning's time is up, or the tip has more fibers than the next eye is wide and there's no snip left. Such a tip would miss at every height, however it's twisted. The results only come after one of the three, and are given the right one.
- A tip can fit an eye at some height exactly when it's no wider than the eye.
- A tip that's no wider than the next eye has an aim that takes it through, wherever the tremor is, and it needs no breath. Steering can reach every aim from any other. Nothing is claimed about how long the presses take.
- Steering works throughout a morning that isn't paused, whether it's a nudge or not, and changes nothing but the aim. A press that would take the aim past 4 or 68 stops there.
- More needles in the week always score higher, and with as many needles, more thread does. The best score never falls, and only changes to the score of a week that has ended.

Three things are proved of the screen, and each proof stops at the numbers that the drawing code is given:
- For the last 100 dots before a needle, the height worked out for each fiber's end is the one that the rules would judge, tremor included. As the tip goes through an eye, it's the one that they did judge.
- The opening worked out for a needle's three middle columns is exactly its eye.
- A higher tip never gets a lower level on the tremor gauge, and one that's three dots higher always gets a higher level.

## What's only tested
- Turning those numbers into characters. The tests read the picture back at each tick of every morning, with and without hurrying, in generated games and at every aim, and compare the fibers' ends with the rules. They also check each eye's opening, and that the thread lies inside the last eye that it went through.
- That a tip which swings out of view stays off the lines around it.
- The dotted line, at each of the 65 aims, and the chalk line. A test player who goes only by the picture threads all twelve on each morning.
- The top line and the gauges, including the tremor gauge's bars and its mark, the advice and the cards, and which of them offer R. In generated games, what the screen says about the keys is compared with what they'd do.
- That the game waits for a slow or frozen terminal, and that keys leave it alone in one that's too small.
- Which key does what, how far each one steers, and the pace of 25 ticks a second.
- Each morning's eyes, time and tremor.
- The exact waits, bends and points, what a fresh tip is, and that the week can be won.

Overflow and indexes that the compiler can't show to be safe are checked at run time. Nothing is proved about panics.

test/run.stet misses, snips, nudges and threads a needle in the built program. `PROGRAM=tmp/main slow/perfect_game.py` plays a whole week of it. It loses Friday, tries again and hurries through.
