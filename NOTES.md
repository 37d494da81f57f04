# Notes

## Open questions
- **Does `hold` fill the start of a long gap?** The spec says that a gap beyond the allowed length
  stays unknown. For `linear 10m` that's the whole of any gap over 10 minutes. For `hold 10m` we
  take it to be the part that's over 10 minutes after the last reading, so that the newest vent
  setting counts before the next one is logged. The stricter reading would make `hold` wait for the
  next reading, as `linear` does.
- **What's the label of an average?** We give it the weakest label in its window: measured only if
  every point was measured, and unknown if any point is unknown.

## Rules that must always hold
1. Asking for a shorter period gives exactly the same values and labels as cutting them from a
   longer one.
2. A gap beyond the allowed length stays unknown, and no average papers over it.
3. A filter on values is never moved ahead of the filling or averaging that it would alter.
4. Nothing is called measured unless it was, and a filled value never lies outside the readings that
   it came from.
5. A query reaches outside its period only as far as its operators need.
6. Readings that were acknowledged survive a crash or a power cut. A file of readings is added whole
   or not at all, and nobody sees half of one.
7. A damaged store is reported, and is never passed off as readings or as a gap.
