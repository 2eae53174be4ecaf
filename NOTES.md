# Notes

## Rules that must always hold
These hold on every morning of the week, and on every try at it.

**Needles and the tip**

1. A needle is threaded when every fiber passes inside its eye, and never otherwise.
2. Only the fibers that hit the rim get bent, and they bend outward. A side of the tip that hit nothing stays as it was.
3. Every miss leaves the tip wider, with more fibers. Twisting never widens it.
4. If the tip is no wider than the next eye, then at every moment of the tremor there's an aim that takes it through without a breath, and the keys can reach that aim from any other.
5. A morning's tremor repeats exactly, and holding my breath calms it, but only briefly.

**The week**

6. The week has one spool. A snip gives a fresh tip, and the length is always 90 cm, less 15 for each snip since the week began, in lost tries too.
7. A morning is reached only by threading every needle of the one before, and no needle counts twice: the week's count is always 12 for each earlier morning, and those threaded in the present try.
8. Every try at a morning has the same eyes, tremor and time as the first.
9. A week ends only when Friday's twelve are threaded, the shop opens on any morning, or the tip can never go through the next eye.
10. Short of quitting, it takes two different keys to throw away the finished mornings of a week that I can still win.
11. Threading one more needle in the week always scores better than saving thread.
12. The best score never falls.

**The screen**

13. What I see is what counts: at every aim, odd or even, the eye and the fibers that are in view are drawn where the rules have them.
14. The guides don't lie. The dotted line is at my aim, odd or even, and the tremor gauge rises when the tip does. The chalk line is one repeat of the tremor before the needle, and from there the thread never advances more than one dot a tick, even after a hurry.
15. What a message says is true for as long as it's shown, and "Through!" never shows while the tip is wider than the morning's next eye.
16. The game doesn't run on while the terminal is too small to show it, or has stopped taking its frames. While it's too small, no key moves, snips or begins anything, however far behind it is.

## Other rules
These are the ones that neither SPEC.md nor README.md gives.

**Needles and the tip**
- Every week has the same needles and tremors. No eye is larger than the one before it that morning.
- Tuesday's tremor is Monday's upside down, Wednesday's is Monday's run backward, Thursday's is Wednesday's upside down, and Friday's is Monday's again.
- Any fiber outside the eye hits metal, even over the needle's head or out of view.
- A fresh tip has six fibers. At a miss, outer fibers bend more than inner ones, going by their order when straight. The one that splits is the one whose end reaches farthest, of those that hit, or the oldest if several reach as far.
- After a miss, the thread backs off and tries the same needle again. That costs about five seconds without a hurry.

**Moves**
- Steering and nudging cost nothing, and also work during a twist's wait and while the thread backs off.
- A twist gathers each bent fiber by two dots, and holds the thread for about a third of a second. The clock and the tremor go on. The waits of several twists add up, and a snip ends them.
- A twist with nothing bent is refused. A refused twist or snip costs nothing.
- A press to hurry counts when steering would, if the tip is short of the chalk line or backing off. Any other isn't kept, and pressing again adds no speed.
- A hurry doesn't speed up backing off, the clock, the tremor or the breath. A twist's wait or a pause holds a hurried thread too, and neither they nor a snip end the hurry.

**The week**
- Every try begins with the breath ready, the tremor at its start and the usual run up, and with no hurry, twist's wait or message left over. Fibers that were bent stay bent overnight.
- A needle that's threaded on the clock's last tick counts.
- After a morning's twelfth needle, the thread is pulled through for a second, with the clock and the moves off. Then come Friday's results, or else the card for the next morning, where nothing moves and only Enter and Q work.
- The question about giving up stays until Y, R or Q, and later results come without it. R and Y do nothing where they aren't offered. After a lost Monday or a won week, Enter begins a new week at once. Q never asks.
- A lost try's results count toward the sitting's best score, even if R follows. Nothing is saved, so the best lasts until the program quits.

**The screen**
- Threading a needle ends any older message. If the tip is wider than the morning's next eye, the warning to twist or snip comes on that tick, and otherwise "Through!" does, after the twelfth too.
- The dotted line is in view at both ends of the aim. It only runs from the tip to the needle, and not over metal, so there may be none of it while the tip is within 12 dots of the needle, or as the view begins to pan to the next.
- Near the ends of the aim, the tremor can swing the tip out of view. What's outside isn't drawn, and never spills onto the lines above or below.
- The tip glides back to the hand after an eye. That takes about a second, or a third of that in a hurry, and nothing is judged meanwhile.
- Bent fibers are yellow. A character has only one color, so a straight fiber that shares one with them looks yellow too.
- The tremor gauge shows the morning's full tremor, whatever the aim, and even while a breath is held.

**The terminal**
- In a terminal that's larger than 80 by 24, the game is centered.
- In a slow or frozen one, keys take effect in order as it catches up, Q included. Each is judged by the size that the terminal had when it was pressed, so one from before it was too small still counts.
- One that can't keep up slows the whole game, and skips none of it. Full speed takes about 110 KB a second. A frame counts as shown once it's been taken, so the game can't tell if something on the way, such as ssh, is still holding it.
- The clock stops while the program is suspended. After Ctrl-Z, a pause or any other card comes back as it was. If the program is stopped in any other way, it goes on as soon as it's resumed.
