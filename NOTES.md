# Notes

## Rules that must always hold
1. Asking for a shorter period gives exactly the same values and labels as cutting them from a
   longer one. A span's row, too, is the same whatever period it was asked for in.
2. A gap beyond the allowed length stays unknown, and no average papers over it. For `hold`, that's
   the part of the gap that's beyond the limit, so it does fill the start of a longer gap.
3. A filter on values is never moved ahead of the filling or averaging that it would alter.
4. Nothing is called measured unless it was, and a filled value never lies outside the readings that
   it came from. An average has its weakest point's label.
5. A query reaches outside its period only as far as its operators and its spans need.
6. Readings that were acknowledged survive a crash or a power cut. A file of readings is added whole
   or not at all, and nobody sees half of one. A refused file changes nothing.
7. A damaged store is reported, and is never passed off as readings or as a gap, whatever is added
   later. A span that couldn't be finished has no row.
8. A span's row says just what its points say, and each point is in exactly one span.
   - A point is left out just if a known value fails a `--while`, and then adds nothing to any figure
     or count. So a `--while` that every point passes changes nothing, and nor does their order.
   - At any other point, if a column that a `--while` tests is unknown, every column is.
   - Each unknown point that remains is counted as unknown, never as a value. A summary with such a
     gap is never called measured, and is blank unless `--need` allows that much gap.
9. A summary's memory doesn't grow with its spans' length. It takes no longer than printing the same
   points, except that it may be slower with up to three points in a span.

## Other rules
- The grid's points are the multiples of its step since the start of 1970 in UTC, whatever `--from`
  and `--zone` say. A day is 24 hours, so `--every 1d` falls at 01:00 or 02:00 in Poland.
- A change that only renames a zone's time doesn't start an hour. A date that the clocks skip has no
  row. If they go back over midnight, the repeated time belongs to the day that had already begun,
  and the same goes for weeks and months.
- An offset is printed in whole minutes. Where an old one had seconds too, a span's start is the
  right moment but isn't printed as a round time.
- A span that starts in the year 9999 is covered whole, even if it ends after that year.
- A reading that `keep` drops isn't a known value, so it can't fail a `--while`.
- `--while` names a column, and can't name a `--count`.
- If no span starts in the period, `explain` says only that, and shows no `--while` or `--count`.
- `--need` is digits and then `%`, so `90`, `90.0%` and `+90%` are refused.
- Times are kept to the microsecond, in the years 0 to 9999. Finer digits are dropped, from readings
  and from `--from` and `--to` alike, so two readings in one microsecond have the same time.
- A length is read to the nanosecond, and is refused unless that's a whole number of microseconds.
  A year is 365 days.
- A column's averages can't cover more than 10,000 years. A query is refused if a column needs more
  than 2^56 points, which is about 2,280 years at a step of a microsecond. A window has no
  other limit, even if it won't fit in memory.
- Values run from -1e12 to 1e12, with six decimal places. Extra places in the input are rounded, with
  a tie going away from zero, and so are those in `keep`, `--where`, `--while` and `--count`.
  In interpolation, averages and a span's mean, a tie goes up.
- A name is a letter, in any alphabet, and then letters, digits, `_`, `.` or `-`. Case matters. A
  combining mark, such as an accent that's stored apart from its letter, is refused.
- A file has commas or semicolons, whichever makes its header name the three columns.
- A row with a blank value is skipped, which leaves a gap, and other columns are ignored. Any other
  row that can't be read, such as one with NaN, refuses the whole file.
- A line break is LF or CR LF. A last row that needs one is refused for that, whatever else is wrong
  with it, and even if its value is blank.
- If one file has the same series and time twice, both rows count in "added".
- A query for a series that the store doesn't have is an error.
- Only `init` makes a store, and running it again changes nothing.
- A query sees the store as it was when it began.
- An `add` that finds the disk full fails, and removes the tables that aren't in use, unless another
  command is reading the store. So the next one may fit.
- An `add` that exits with 2 may still have added its whole file, as when it can't print its count.
- `add` gives no warning when it stores readings beside a damaged table.
- A table that the system won't read, as for lack of permission, doesn't count as damaged. An `add`
  that would have rewritten it exits with 2.
