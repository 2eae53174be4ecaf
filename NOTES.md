# Notes

## Open questions about the spec
None.

## Rules that must always hold
1. A needle is threaded when every fiber passes inside its eye, and never otherwise.
2. Only the fibers that hit the rim get bent, and they bend outward. A side of the tip that hit nothing stays as it was.
3. Every miss leaves the tip wider, with more fibers. Twisting never widens it.
4. A snip gives a fresh tip and takes exactly its length. Nothing else takes thread, and none ever comes back.
5. The tremor repeats exactly, and holding my breath calms it, but only briefly.
6. Threading one more needle always scores better than saving thread.
7. What I see is what counts: at every aim, odd or even, the eye and the fibers that are in view are drawn where the rules have them.
8. The guides don't lie: the dotted line is at my aim, odd or even, the chalk line is one repeat of the tremor before the needle, and the tremor gauge rises when the tip does.
9. A game ends only when all twelve are threaded, the shop opens, or the tip can never go through the next eye.
10. The game doesn't run on while the terminal is too small to show it, or has stopped taking its frames.
11. What a message says is true for as long as it's shown.
12. If the tip is no wider than the next eye, then at every moment of the tremor there's an aim that takes it through without a breath, and the keys can reach that aim from any other.

## Other rules
- Every game has the same needles and the same tremor. Nothing is saved, so the best score lasts until the program quits.
- The aim goes from 4 to 68, in dots from the top of the view, and starts at 36. A press that would go past an end stops at that end.
- A nudge is steering like any other. It costs nothing, and works just when the arrows do, which includes a twist's wait and backing off.
- The dotted line moves with every nudge, and is in view at both ends of the aim. It only runs from the tip to the needle, and not over metal, so there may be none of it while the tip is within 12 dots of the needle, or as the view begins to pan to the next.
- Near the ends of the aim, the tremor can swing the tip out of view. What's outside isn't drawn, and never spills onto the lines above or below. It's judged as usual.
- The thread can't go over a needle's head. Any fiber outside the eye hits metal.
- The tip glides back to the hand after an eye. That takes about a second, in which nothing is judged.
- The score is 100 for a needle and 1 for a centimeter.
- A fresh tip has six fibers. At a miss, outer fibers bend more than inner ones, and the outermost of those that hit splits in two. If several reach as far, the oldest splits.
- After a miss, the thread backs off and tries the same needle again. That costs about five seconds, and no thread.
- A twist gathers each bent fiber by two dots, and holds the thread for about a third of a second. The clock and the tremor go on. The waits of several twists add up, and a snip ends them.
- A twist with nothing bent, or a snip of a fresh tip, is refused and costs nothing. The last 15 cm can't be snipped.
- A game ends early if the tip has more fibers than the next eye can hold and there's no snip left.
- Bent fibers are yellow. A character has only one color, so a straight fiber that shares one with them looks yellow too.
- The tremor gauge shows the full tremor, even while a breath is held.
- A needle that's threaded on the clock's last tick counts.
- A terminal doesn't report a key's release, so one press of Space holds a whole breath.
- Esc pauses too, and so does making the terminal smaller than 80 by 24. Until it's enlarged, no key of the game's works but Q. In a larger one, the game is centered.
- The clock counts ticks, 25 a second, so a terminal that can't keep up slows the whole game and doesn't skip any of it. Full speed takes about 110 KB a second. A frame counts as shown once it's been taken, so the game can't tell if something on the way, such as ssh, is still holding it.
- The clock stops while the program is suspended, and goes on as soon as it's resumed.
