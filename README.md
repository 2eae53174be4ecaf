# Through the Needle's Eye

A terminal game. Guide a trembling thread through a dozen needles in the two minutes before the shop opens. The eyes get smaller, and every miss splays the tip into more fibers that all have to fit.

    stet build
    tmp/main

It needs a terminal of at least 80 by 24, with a font that has braille characters.

| Key | What it does |
|-|-|
| ↑ ↓, or K J | Steers. The dotted line shows your aim, and the tremor swings the tip around it. |
| Space | Holds your breath, which calms the tremor for a second. It takes eight more to recover. |
| T | Twists bent fibers back in, while the thread stands still. The extra fibers stay. |
| S | Snips off 15 of your 90 cm, for a fresh tip. |
| Enter, P, Q | Begins, pauses and quits. |

You score 100 for each needle, and 1 for each centimeter left. The tremor repeats about every two seconds, and the chalk line is one repeat before the needle: unless you twist or your breath changes, the tip will be as far off your aim at the eye as it was there.

## What's proved
- When the tip reaches a needle, it's threaded if every fiber is inside the eye, and not otherwise. No key threads one.
- Each fiber that hits the rim moves outward, and the others stay as they were.
- A miss leaves the tip wider, with one more fiber. A twist brings every bent fiber inward, and never widens the tip or removes a fiber.
- A snip takes exactly 15 cm and gives a fresh tip. It's refused only if the tip is already fresh or it's the last 15 cm, and then it changes nothing. Nothing else in a game changes the length.
- The tremor moves one step around a fixed pattern at each tick of the game's clock. A held breath cuts it to a third or less, always runs down, and can't be stretched by pressing again.
- More needles always score higher, and with as many needles, more thread does.

## What's only tested
Working out a fiber's height from its bend, which the proofs share with the code. The exact times and bends, how a game ends, and that it can be won. The keys and all of the screen, including that each eye, and each fiber's end at a miss, is drawn where the rules have it.

test/run.stet misses, snips and threads a needle in the built program. `PROGRAM=tmp/main slow/perfect_game.py` plays a whole game of it.
