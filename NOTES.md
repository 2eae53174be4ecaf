# Notes

## Open questions about the spec
None.

## Rules that must always hold
These hold on every morning of the week, and on every try at it.

1. A needle is threaded when every fiber passes inside its eye, and never otherwise.
2. Only the fibers that hit the rim get bent, and they bend outward. A side of the tip that hit nothing stays as it was.
3. Every miss leaves the tip wider, with more fibers. Twisting never widens it.
4. A snip gives a fresh tip and takes exactly its length. Nothing else takes thread, and none comes back until a new week.
5. A morning's tremor repeats exactly, and holding my breath calms it, but only briefly.
6. Threading one more needle in the week always scores better than saving thread.
7. What I see is what counts: at every aim, odd or even, the eye and the fibers that are in view are drawn where the rules have them.
8. The guides don't lie: the dotted line is at my aim, odd or even, the chalk line is one repeat of the tremor before the needle, and the tremor gauge rises when the tip does.
9. A week ends only when Friday's twelve are threaded, the shop opens on any morning, or the tip can never go through the next eye.
10. The game doesn't run on while the terminal is too small to show it, or has stopped taking its frames.
11. What a message says is true for as long as it's shown.
12. If the tip is no wider than the next eye, then at every moment of the tremor there's an aim that takes it through without a breath, and the keys can reach that aim from any other.
13. A morning is reached only by threading every needle of the one before.
14. The week has one spool: its length is always 90 cm, less 15 for each snip since the week began, in lost tries too.
15. Hurrying never makes the chalk line lie: from there to the needle, the thread never advances more than one dot a tick.
16. No needle counts twice: the week's count is always 12 for each earlier morning, and those threaded in the present try.
17. Every try at a morning has the same eyes, tremor and time as the first.
18. The best score never falls.
19. Short of quitting, it takes two different keys to throw away the finished mornings of a week that I can still win.
20. "Through!" never shows while the tip is wider than the morning's next eye.
21. While the terminal is too small, no key moves, snips or begins anything, however far behind that terminal is.

## Other rules
- Every week has the same needles and the same tremors. Each morning has its own twelve eyes, and none is larger than the one before it that morning.
- Tuesday's tremor is Monday's upside down, Wednesday's is Monday's run backward, Thursday's is Wednesday's upside down, and Friday's is Monday's again.
- After a morning's twelfth needle, the thread is pulled through for a second, with the clock and the moves off. Then comes the card for the next morning, or Friday's results. On that card nothing moves, and only Enter and Q work.
- A morning begins with its own full clock, the aim at 36, the breath ready, the tremor at its start and the usual run up. The thread's length and the tip carry over exactly, bent fibers included. Time doesn't.
- R starts a lost morning over, as often as it's lost, and only from the results, which then offer it. The try begins as the morning first did, with the tip that it had then, and with no hurry, twist's wait or message left over.
- R gives no thread back, because of rules 4 and 14. A snip in a lost try stays spent, though its fresh tip is gone, and that goes for Monday too. Only a new week has a full spool, so the offer of R always gives the length that's left.
- At the results of a week lost on Tuesday or later, Enter only asks, and Y then begins the new week. The question stays until Y, R or Q, and later results come without it. Y does nothing anywhere else. After a lost Monday or a won week, Enter begins at once. Q never asks.
- The sitting's best is the score of a week that has ended, and not one from partway through. A lost try's results count, even if R follows. Nothing is saved, so it lasts until the program quits.
- A hurried thread advances three dots a tick. Its last step is shortened to land on the chalk line, and the hurry ends there. The clock, the tremor and the breath keep their pace.
- A press to hurry counts while the tip is short of the chalk line or the thread backs off, and only when the arrows steer. Any other does nothing, and isn't kept. Pressing again adds no speed.
- Backing off isn't faster for a hurry, which follows it. A twist's wait or a pause holds a hurried thread too, and neither they nor a snip end the hurry.
- The aim goes from 4 to 68, in dots from the top of the view, and starts at 36. A press that would go past an end stops at that end.
- A nudge is steering like any other. It costs nothing, and works just when the arrows do, which includes a twist's wait and backing off.
- The dotted line moves with every nudge, and is in view at both ends of the aim. It only runs from the tip to the needle, and not over metal, so there may be none of it while the tip is within 12 dots of the needle, or as the view begins to pan to the next.
- Near the ends of the aim, the tremor can swing the tip out of view. What's outside isn't drawn, and never spills onto the lines above or below. It's judged as usual.
- The thread can't go over a needle's head. Any fiber outside the eye hits metal.
- The tip glides back to the hand after an eye. That takes about a second, or a third of that in a hurry, and nothing is judged meanwhile.
- The score is 100 for each needle of the week and 1 for each centimeter left.
- A fresh tip has six fibers. At a miss, outer fibers bend more than inner ones, going by their order when straight. Of those that hit, the one whose end reaches farthest splits in two. If several reach as far, the oldest splits.
- After a miss, the thread backs off and tries the same needle again. That costs about five seconds without a hurry, and no thread.
- A twist gathers each bent fiber by two dots, and holds the thread for about a third of a second. The clock and the tremor go on. The waits of several twists add up, and a snip ends them.
- A twist with nothing bent, or a snip of a fresh tip, is refused and costs nothing. The last 15 cm can't be snipped.
- A week ends early if the tip has more fibers than the next eye can hold and there's no snip left.
- Bent fibers are yellow. A character has only one color, so a straight fiber that shares one with them looks yellow too.
- The tremor gauge shows the morning's full tremor, even while a breath is held.
- Threading a needle ends any older message. If the tip is wider than the morning's next eye, the warning to twist or snip comes on that tick, and otherwise "Through!" does, after the twelfth too.
- A needle that's threaded on the clock's last tick counts.
- A terminal doesn't report a key's release, so one press of Space holds a whole breath.
- Esc pauses too, and so does making the terminal smaller than 80 by 24. Until it's enlarged, no key of the game's works but Q. In a larger one, the game is centered.
- In a slow or frozen terminal, keys take effect in order as it catches up, Q included. Each is judged by the size that the terminal had when it was pressed, so one from before it was too small still counts.
- The clock counts ticks, 25 a second, so a terminal that can't keep up slows the whole game and doesn't skip any of it. Full speed takes about 110 KB a second. A frame counts as shown once it's been taken, so the game can't tell if something on the way, such as ssh, is still holding it.
- The clock stops while the program is suspended. After Ctrl-Z, a game that was in play comes back paused, and a pause or any other card comes back as it was. If it's stopped in any other way, it goes on as soon as it's resumed.
