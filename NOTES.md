# Notes

## Open questions
- **Does `hold` fill the start of a long gap?** The spec says that a gap beyond the allowed length
  stays unknown. For `linear 10m` that's the whole of any gap over 10 minutes. For `hold 10m` we
  take it to be the part that's over 10 minutes after the last reading, so that the newest vent
  setting counts before the next one is logged. The stricter reading would make `hold` wait for the
  next reading, as `linear` does.
- **What's the label of an average?** We give it the weakest label in its window: measured only if
  every point was measured, and unknown if any point is unknown.

## Rules that must always hold
1. Asking for a shorter period gives exactly the same values and labels as cutting them from a
   longer one.
2. A gap beyond the allowed length stays unknown, and no average papers over it.
3. A filter on values is never moved ahead of the filling or averaging that it would alter.
4. Nothing is called measured unless it was, and a filled value never lies outside the readings that
   it came from.
5. A query reaches outside its period only as far as its operators need.
6. Readings that were acknowledged survive a crash or a power cut. A file of readings is added whole
   or not at all, and nobody sees half of one.
7. A damaged store is reported, and is never passed off as readings or as a gap.

## Other rules
- The grid's points are the multiples of its step since the start of 1970 in UTC, whatever `--from`
  and `--zone` say. A day is 24 hours, so `--every 1d` falls at 01:00 or 02:00 in Poland.
- Times are kept to the microsecond, in the years 0 to 9999. A column's averages can't cover more
  than those 10,000 years. A query is refused if a column needs more than 2^56 points, which is
  about 2,280 years at a step of a microsecond.
- Values run from -1e12 to 1e12, with six decimal places. Extra places in the input are rounded, with
  a tie going away from zero. In interpolation and averages, a tie goes up.
- A name is a letter, in any alphabet, and then letters, digits, `_`, `.` or `-`. Case matters.
- A row with a blank value is skipped, which leaves a gap, and other columns are ignored. Any other
  row that can't be read, such as one with NaN, refuses the whole file.
- If one file has the same series and time twice, the later row wins. Both count in "added".
- A local time that comes twice or never, as the clocks change, is refused unless it has an offset.
- A query for a series that the store doesn't have is an error.
- `keep` after `hold`, `linear` or `avg` is refused, and so is filling after `avg`.
- Only `init` makes a store, and running it again changes nothing.
- A query sees the store as it was when it began. If it meets a damaged table, it stops with exit
  code 3, and the rows that it has already printed are right but incomplete.
- A catalog that can't be right, such as one whose tables overlap, is damage even if its checksum is
  good. Every command then exits with 3.
- `add` refuses a file whose readings would go into a damaged table.
