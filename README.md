# Through the Needle's Eye

A terminal game. Guide a trembling thread through a dozen needles before the shop opens, on each morning from Monday to Friday. The eyes get smaller, and every miss splays the tip into more fibers that all have to fit.

    stet build
    tmp/main

It needs a terminal of at least 80 by 24, with a font that has braille characters. Making it smaller pauses the game, and then no key of the game's works but Q, even if the terminal is slow or frozen. If it's too small for less than a twentieth of a second, that may go unnoticed.

| Key | What it does |
|-|-|
| ↑ ↓, or K J | Steers by two dots. The dotted line shows your aim, and the tremor swings the tip around it. |
| I M | Nudges your aim up or down by one dot, for a tight fit. |
| →, or L | Hurries the thread at three times its pace, as far as the chalk line. One press is enough, and it can come while the thread backs off. |
| Space | Holds your breath, which calms the tremor for a second. It takes eight more to recover. |
| T | Twists bent fibers back in, while the thread stands still. The extra fibers stay. |
| S | Snips off 15 of your 90 cm, for a fresh tip. |
| R | At the results of a lost week, starts the morning that you lost over. |
| Y | Gives up a week that you lost on Tuesday or later, and begins a new one. Press Enter first, which only asks. |
| Enter, P, Q | Begins the week or the next morning, pauses and quits. |
| Ctrl-Z | Suspends the program. A game that was in play comes back paused. |

Monday gives you 2:00, Tuesday 1:30, Wednesday 1:15, Thursday 1:05 and Friday 0:55, which is only enough if you hurry. Each morning has its own eyes, and the tremor changes overnight. One spool has to last the week, and the tip carries over too. The week ends early if the shop opens before all twelve are threaded, or the tip is too frayed to go on.

You can try a lost morning again as often as you lose it. It starts with its full clock and the tip that it first began with, and only the needles of earlier mornings still count. Thread that you snipped in the lost try doesn't come back, and the results say how much you'd start with.

You score 100 for each of the week's 60 needles, and 1 for each centimeter left. The tremor repeats about every two seconds, and the chalk line is one repeat before the needle: unless you twist or your breath changes, the tip will be as far off your aim at the eye as it was there.

## What's proved
All of this holds on every morning, and on every try at it. A *tick* is one step of the clock, and a *dot* is one braille dot of the picture. Your aim is counted in dots from the top.

**Needles and the tip**
- When the tip reaches a needle, it's threaded if every fiber is inside the eye, and not otherwise. No key threads one.
- At a miss, each fiber that hit the rim bends outward, and the others stay as they were.
- A miss leaves the tip wider, with one more fiber. That splits from the outermost one that hit, and reaches past where that one was. So a side that hit nothing doesn't change.
- A twist brings every bent fiber inward, and never widens the tip or removes a fiber.
- A tip that's wider than the next eye can't go through. Any other has an aim that takes it through, wherever the tremor is, without a held breath. Steering can reach every aim, but it isn't proved that you'll have the time.
- The message is never "Through!" while the tip is wider than the morning's next eye. Threading a needle ends any older message, and brings "Through!" in every other case where play goes on.

**The spool**
- A week starts with 90 cm, and every snip takes exactly 15 and gives a fresh tip. Nothing else changes the length, not even a night or another try.
- In play, a snip is refused only if the tip is already fresh or it would leave no thread. Then it costs nothing.

**Steering, breath and pace**
- Steering and nudging work until the morning is won or lost, except in a pause. They change only your aim, which stops at 4 and 68, and nothing else moves it during a try.
- The tremor moves one step around a fixed pattern at each tick. A held breath cuts it to a third or less, always runs out, and can't be stretched by pressing again.
- The thread advances one dot a tick, or three in a hurry. Only a twist or a miss holds it up, and never for good.
- You can hurry just when you can steer and the tip is short of the chalk line or backing off. Any other press to hurry changes nothing.
- A hurry ends exactly on the chalk line. From there to the needle, the thread never advances more than one dot a tick.
- Nothing moves during a pause, or as it ends. The game never hurries, twists or holds a breath for you.

**The week**
- A later morning is only reached by threading all twelve of the one before. It waits until you begin it.
- It starts with the tip that you finished with, and all else but the spool is reset: its own full clock, the aim at 36, the breath ready, the tremor at its start and the usual distance to the first needle.
- The results come for only three reasons, and are given the right one: Friday's twelve are threaded, a morning's time is up, or the tip is too frayed. A new week only starts from the results.
- Too frayed means that there's no snip left, and the tip has more fibers than the next eye is wide. It would miss at every height, however it's twisted.

**Trying again, and the score**
- You can try again at the results of a week with fewer than 60 needles. Anywhere else, asking changes nothing.
- The same morning starts over, reset as above, with the same eyes, tremor and time. No hurry, twist's wait or message is left from the lost try.
- You get the tip that the morning first began with, which is no wider than any of its eyes.
- The lost try's needles no longer count, and those of earlier mornings still do. Trying again never adds to the score or changes the best.
- The finished mornings of a week that isn't won are only thrown away by answering the question at its results, and it takes a different action to raise that. The question stays until you answer or try again, and without it, an answer does nothing. After a lost Monday or a won week, a new one begins at once.
- More needles in the week always score higher, and with as many needles, more thread does.
- The best score never falls, and only changes to the score of a week that has ended.

**The screen.** These proofs stop at the numbers that the drawing code is given.
- For the last 100 dots before a needle, each fiber's end is at the height that the rules would judge, tremor included. At the moment it goes through an eye, it's at the height that they did judge.
- The opening in a needle's three middle columns is exactly its eye.
- On the tremor gauge, a higher swing never gets a lower bar, and one that's three dots higher always gets a higher bar. The gauge shows the full tremor and not the tip's height, so steering and a held breath don't change it.

## What's only tested
- That you get a twist, a breath or a pause when you ask for one, and that your breath comes back. The proofs say what each does once you have it.
- That the thread is pulled clear of a morning's twelfth needle, which brings up the next card or the results.
- Turning the screen's numbers into characters. The tests read the picture back at each tick of every morning, with and without hurrying, in generated games and at every aim, and compare the fibers' ends with the rules. They also check each eye's opening, and that the thread lies inside the last eye that it went through.
- That a tip which swings out of view stays off the lines around it.
- The dotted line, at each of the 65 aims, and the chalk line. A test player who goes only by the picture threads all twelve on each morning.
- The top line and the gauges, including the tremor gauge's bars and its mark, the advice and the cards, and which of them offer R. In generated games, what the screen says about the keys is compared with what they'd do.
- That the warning to twist or snip is what shows in place of "Through!".
- That the game waits for a slow or frozen terminal, and that keys leave it alone in one that's too small. Generated keys, sizes and lags are run through the real event loop, and just the keys that were pressed at a large enough size have to work.
- That Ctrl-Z suspends the program, and play comes back paused.
- Which key does what, how far each one steers, and the pace of 25 ticks a second.
- Each morning's eyes, time and tremor.
- The exact waits, bends and points, what a fresh tip is, and that the week can be won.

Overflow and indexes that the compiler can't show to be safe are checked at run time. Nothing is proved about panics.

test/run.stet misses, snips, nudges and threads a needle in the built program. It also shrinks a frozen terminal, and suspends the game under a shell. `PROGRAM=tmp/main slow/perfect_game.py` plays a whole week. It loses Friday, tries again and hurries through.
