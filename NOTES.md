# Notes

## Open questions about the spec
- It says that *every* miss splays the tip, and that *only* fibers that hit the rim get bent. A thread that sailed over the needle's head would break one or the other. So the head is taken to reach beyond the magnified view, and any fiber that isn't inside the eye hits metal.
- It doesn't say how needles and thread combine in the score. They're added, and one needle is worth more than a whole thread.

## Rules that must always hold
1. A needle is threaded when every fiber passes inside its eye, and never otherwise.
2. Only the fibers that hit the rim get bent, and they bend outward.
3. Every miss leaves the tip wider, with more fibers. Twisting never widens it.
4. A snip gives a fresh tip and takes exactly its length. Nothing else takes thread, and none ever comes back.
5. The tremor repeats exactly, and holding my breath calms it, but only briefly.
6. Threading one more needle always scores better than saving thread.
7. What I see is what counts: the fibers and the eye are drawn where the rules have them.
