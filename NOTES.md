# Notes

## Open questions
- **Does `hold` fill the start of a long gap?** The spec says that a gap beyond the allowed length
  stays unknown. For `linear 10m` that's the whole of any gap over 10 minutes. For `hold 10m` we
  take it to be the part that's over 10 minutes after the last reading, so that the newest vent
  setting counts before the next one is logged. The stricter reading would make `hold` wait for the
  next reading, as `linear` does. In examples/morning.csv, humidity has no reading between 06:10 and
  06:40, and `hold 10m` fills 06:15 and 06:20.
- **What's the label of an average?** We give it the weakest label in its window: measured only if
  every point was measured, and unknown if any point is unknown. So the mean of a measured 80 and a
  measured 90 is a measured 85, which no sensor read. The alternative is to call it filled.
- **Should an average's window have a limit?** The spec gives none, so we set none. One that doesn't
  fit in memory, such as `avg 2000y` at `--every 1s`, ends the query with exit code 102, or the
  system kills it. The alternatives are to refuse a window over some size, or to read each of its
  ends separately, which needs no memory but is a new design.
- **Should a file have to end with a line break?** We accept one that doesn't, as CSV allows. So if
  a logger is cut off in the middle of `88`, an 8 is stored as measured until that row is added
  again. Refusing such files would catch this, but would turn away some good ones.

## Rules that must always hold
1. Asking for a shorter period gives exactly the same values and labels as cutting them from a
   longer one.
2. A gap beyond the allowed length stays unknown, and no average papers over it. For `hold`, that's
   the part of the gap that's beyond the limit.
3. A filter on values is never moved ahead of the filling or averaging that it would alter.
4. Nothing is called measured unless it was, and a filled value never lies outside the readings that
   it came from.
5. A query reaches outside its period only as far as its operators need.
6. Readings that were acknowledged survive a crash or a power cut. A file of readings is added whole
   or not at all, and nobody sees half of one.
7. A damaged store is reported, and is never passed off as readings or as a gap.

## Other rules
- The grid's points are the multiples of its step since the start of 1970 in UTC, whatever `--from`
  and `--zone` say. A day is 24 hours, so `--every 1d` falls at 01:00 or 02:00 in Poland.
- Times are kept to the microsecond, in the years 0 to 9999. Finer digits are dropped, from readings
  and from `--from` and `--to` alike, so two readings in one microsecond have the same time.
- A length is read to the nanosecond, and is refused unless that's a whole number of microseconds.
  A year is 365 days.
- A column's averages can't cover more than 10,000 years. A query is refused if a column needs more
  than 2^56 points, which is about 2,280 years at a step of a microsecond.
- Values run from -1e12 to 1e12, with six decimal places. Extra places in the input are rounded, with
  a tie going away from zero, and so are those in `keep` and `--where`. In interpolation and
  averages, a tie goes up.
- A name is a letter, in any alphabet, and then letters, digits, `_`, `.` or `-`. Case matters. A
  combining mark, such as an accent that's stored apart from its letter, is refused.
- A file has commas or semicolons, whichever makes its header name the three columns. With
  semicolons, a point is a decimal mark too, so `1.200` is 1.2.
- A row with a blank value is skipped, which leaves a gap, and other columns are ignored. Any other
  row that can't be read, such as one with NaN, refuses the whole file.
- If one file has the same series and time twice, the later row wins. Both count in "added".
- A local time that comes twice or never, as the clocks change, is refused unless it has an offset.
- A query for a series that the store doesn't have is an error.
- `keep` after `hold`, `linear` or `avg` is refused, and so is filling after `avg`.
- Only `init` makes a store, and running it again changes nothing.
- A query sees the store as it was when it began. If it meets a damaged table, it stops with exit
  code 3, and the rows that it has already printed are right but incomplete.
- A catalog is damaged, even if its checksum is good, if a series has no tables, if they overlap or
  are out of order, or if one has an id that wasn't given out. Every command then exits with 3.
- An `add` that finds the disk full fails, and removes the tables that aren't in use, unless another
  command is reading the store. So the next one may fit.
- An `add` that exits with 2 may still have added its whole file, as when it can't print its count.
- `add` refuses a file whose readings would go into a damaged table.
