# Through the Needle's Eye

This is a terminal game about keeping a steady hand. You guide a trembling thread through a dozen needles before the tailor's shop opens, on each morning from Monday to Friday. The eyes get smaller, and every miss splays the thread's tip into more fibers that all have to fit. The tremor repeats, so you win by learning it.

## Building and starting it
You need Stet, and a terminal of at least 80 by 24 whose font has braille characters.

    stet build
    tmp/main

## Playing
The picture is drawn in braille, and distances are counted in its *dots*. The thread moves toward the next needle by itself, and you steer it up and down. Two lines help you:

- The *dotted line* runs ahead of the tip and shows your *aim*, which is the height that the tremor swings the tip around. On every try at a morning, the aim starts 36 dots from the top, and stops at 4 and 68.
- The upright *chalk line* stands before the needle by one repeat of the tremor, which is about two seconds. Unless you twist or your breath changes, the tip will be as far off your aim at the eye as it was at the chalk line.

| Key | What it does |
|-|-|
| Enter | Begins the week or the next morning. |
| ↑ ↓, or K J | Steers by two dots. |
| I M | Nudges your aim up or down by one dot, for a tight fit. |
| →, or L | Hurries the thread at three times its pace, as far as the chalk line. One press is enough, and it can come while the thread backs off from a miss. |
| Space | Holds your breath. One press calms the tremor for a second, and it takes eight more to recover. |
| T | Twists bent fibers back in, while the thread stands still. The extra fibers stay. |
| S | Snips off 15 of your 90 cm, for a fresh tip. The last 15 can't be snipped. |
| P, or Esc | Pauses, or goes on. Enter goes on too. |
| R | At the results of a lost week, starts the morning that you lost over. |
| Y | Gives up a week that you lost on Tuesday or later, and begins a new one. Press Enter first, which only asks. |
| Q | Quits. |
| Ctrl-Z | Suspends the program. If you were playing, it comes back paused. |

### Your first two needles
1. Press Enter, and then K once. Four seconds after Enter, the screen says "Through!", and the top line has "1/12", "Shop opens in 1:56" and a score of 190.
2. Within the next four seconds, press J seven times and M once. At the second needle the screen says "Through!" again, with "2/12", "Shop opens in 1:52" and a score of 290.

### The week
Monday gives you 2:00, Tuesday 1:30, Wednesday 1:15, Thursday 1:05 and Friday 0:55, which is only enough if you hurry. Each morning has its own eyes, and the tremor changes overnight. One spool has to last the week, and the tip carries over too. You score 100 for each of the week's 60 needles, and 1 for each centimeter left.

The week is lost if the shop opens before all twelve are threaded, or if the tip is *too frayed*: it has more fibers than the next eye is wide, and there's no snip left. You can try a lost morning again as often as you lose it. It starts with its full clock and the tip that it first began with, and only the needles of earlier mornings still count. Thread that you snipped in the lost try doesn't come back, and the results say how much you'd start with.

### A small or slow terminal
The game waits for a terminal that's slow or frozen. Making it smaller than 80 by 24 pauses the game, and until it's enlarged no key of the game's works but Q, however far behind it is. If it's too small for less than a twentieth of a second, that may go unnoticed.

## What's proved, and what's only tested
`stet prove --thorough` checks the proofs, which hold on every morning and every try at it. `stet prove --list-claims` prints them in full. They're about the moves that keys ask for, and about *ticks*, the steps of the clock. Nothing is proved about panics: overflow and indexes that the compiler can't show to be safe are checked at run time.

**Needles.** It's proved that a needle is threaded just when the tip reaches it with every fiber inside the eye. A miss bends only the fibers that hit, splits the outermost of them, and widens the tip. A twist brings every bent fiber inward, and removes none. A tip that's wider than the eye can't go through, and any other has an aim that takes it through, wherever the tremor is. Steering can reach that aim, but it isn't proved that you'll have the time. The exact bends, and what a fresh tip is, are only tested.

**The spool.** It's proved that a week starts with 90 cm, that a snip takes exactly 15 and gives a fresh tip, and that nothing else changes the length. In play, a snip is only refused if the tip is fresh or no thread would be left.

**Moves and time.** It's proved that nothing moves in a pause, and that the game never makes a move for you. Outside a pause, steering works until the morning is won or lost, and changes only your aim. The tremor follows a fixed pattern, and a held breath cuts it to a third or less, runs out and can't be stretched. The thread advances one dot a tick, or three in a hurry, which ends exactly on the chalk line. Only a twist or a miss holds it up, and never for good. It's only tested that you get a twist, a breath or a pause when you ask, that your breath comes back, and how long each wait is.

**The week.** It's proved that a later morning is only reached by threading all twelve of the one before, and that only the tip and the spool carry over. The week only ends when it's won or lost as above, and the results are given the right reason. Another try starts as above, with a tip that fits all of its eyes, and never adds to the score. It takes two different actions to throw away the finished mornings of a week that isn't won. More needles always score higher, and thread settles a tie. The best score never falls, and is that of a week that has ended. The exact points and each morning's eyes, time and tremor are only tested. So is that the week can be won, and that the thread is pulled clear of a twelfth needle, which brings up the next card.

**The screen.** These proofs stop at the values that the drawing code is given. For the last 100 dots before a needle, and at the moment of going through, each fiber's end is at the height that the rules judge. The opening in a needle's three middle columns is exactly its eye. The tremor gauge never gives a higher swing a lower bar. The message is never "Through!" while the tip is wider than the morning's next eye. All that's drawn is only tested: the picture and its two lines, the top line, the gauges, the messages and the cards. The tests read the picture back at each tick of every morning and in generated play, and compare it with the rules.

**Keys and the terminal.** None of this is proved. Tests cover which key does what, how far each steers, the pace of 25 ticks a second, Ctrl-Z and the command line. They also run generated keys, sizes and lags through the real event loop.

`stet test --thorough --scripts` runs the tests, including test/run.stet, which plays the built program on a real terminal. `PROGRAM=tmp/main slow/perfect_game.py` plays a whole week of it, which takes six minutes.
