# Reviews

## 2027-01-07, after `--while`
**No bug found.** Some gaps that README.md or NOTES.md name could hurt a user, and are listed below.

### What was tried
- 17,000 random queries agreed with a model that was written afresh in Python. They mixed `keep`,
  fills, stacked averages, `--where`, `--by`, `--while`, `--need` and `--count`, on series of several
  tables with replaced readings, around the clock changes of eight zones and in UTC.
- Odd times, numbers, lengths, names, filters and CSV, and queries at the ends of the calendar.
- 200 `add`s with a kill at a random moment, and four writers with three readers. Each file was
  stored whole or not at all. Power cuts and a full disk weren't tried.
- Each file of a store cut short, emptied, lengthened, changed and removed, under a `--while`. It
  always exited with 3, and printed no wrong row.
- A store that's moved or replaced during a query, one reached through links, one inside another,
  the same file twice, a query piped into `add`, and 25 million readings with 64 file descriptors.

### For the owner to decide
1. **A row that's cut short can replace a different reading.** README.md describes a cut value, which
   is mended by adding the row again. But the last column may be the time. With `--zone
   Europe/Warsaw` and the header `series,value,time`, add `rh,88,2027-01-07T06:00`, then the cut
   row `rh,95,2027-01-07T06`, and then all of that row, `rh,95,2027-01-07T06:45`. A query now shows
   95 as measured at 06:00, and the 88 is gone. With the series last, `humidity` cut to `hum` makes
   a series that can't be removed. Should a last row with no line break be accepted in those cases?
2. **`--while` hides the time for which its own column is unknown.** On examples/morning.csv, take
   the hour from 06:00 with `--every 1m --by hour --while 'vent >= 50'`. With `vent | hold 10m` it
   gives 11 points and `vent_unknown` 0, and meets `--need 100%`, though the vent is unknown for 49
   minutes. With plain `vent` it gives 1 point, labeled `measured`. So a dead vent logger looks like
   a shut vent. Should a row show how many points were left out for being unknown?
3. **A thousands mark is read as a decimal mark.** In a file with semicolons, a CO2 reading of
   `1.200` is stored as 1.2 with no warning. Should a point be refused in such a file?
4. **A `keep` that drops years of readings can take minutes.** Take four years of a vent that's
   logged every 10 seconds, and is 20 or 60 in alternate hours. With `--every 1s --by month`,
   `vent | keep = 50 | hold 4y` took 113 s, and 2 s without the `keep`. README.md names this case,
   but gives only the 6 s that it takes by the minute. Is that acceptable?
5. **A stalled query keeps every replaced table on the disk,** as when it's left open in a pager.
   360 `add`s of one reading each grew a store from 1 MB to 27 MB. For a logger at 10 seconds, that
   would be about 600 MB a day for each series. The first `add` after the query ended freed it all.
   Should README.md warn of it?
6. **Two figures are a little hopeful.** Should the words change, or the program?
   - README.md says that `avg 1y` at `--every 1s` takes 1.4 GB. It took 1.3 GB for a period of a
     minute, but 2.9 GB for a period of a year.
   - Rule 11 of NOTES.md lets a summary be slower than printing only with two points a span or fewer.
     It's slower with three as well. Fifty years at `--every 20m --by hour`, with three columns,
     took 0.27 s against 0.25 s. With four points it's faster.

## 2027-01-08, a second look at the same code
**No bug found.** This review went where the last one didn't. It found five more things for the
owner to decide, which are numbered after the six above.

### What was tried
- 2,786 runs of the built `init`, `add`, `query`, `check` and `list`, with a fault injected at each
  file operation in turn: a full disk, once and for good, an I/O error, an interrupted call, Ctrl-C,
  SIGTERM and a kill. Each file was stored whole or not at all, no failed sync in `add` was
  acknowledged, a retry always worked, and no output was wrong, or short with exit code 0.
- A trace of `add` shows that it syncs its table, tables/, the catalog and the folder, in that order,
  before it removes anything or prints its count. A real power cut wasn't tried.
- 70,000 series in one file, and 64 loggers that made 1,920 `add`s at once. Nothing was lost.
- `--by day` in 598 zones against Python, for 1880 to 2044 and some far years. 539 agreed on every
  day, including Warsaw. The rest differ before 1993 or from late 2026 on. That looks like a
  difference in the zone data (2026f here, 2025b there), but it wasn't confirmed.
- Files with a byte-order mark, CR alone, UTF-16, Windows-1250, NULs at the end, stray quotes or a
  50 MB cell. Named pipes, closed standard streams, and empty, repeated and non-UTF-8 arguments.

### For the owner to decide
Each input starts from a store with examples/morning.csv, and uses `--zone Europe/Warsaw`.

7. **Damage to a series' newest table stops its logging for good.** NOTES.md says that `add` refuses
   readings that would go into a damaged table, and every future reading would. Remove the table
   that has `vent`. Adding a vent reading for February, or for 2030, then exits with 3, and the
   humidity in the same file is refused with it. So is morning.csv, which has all that was lost.
   Without a copy of the store, the series can't be used again. Should later readings start a new
   table, or should there be a way to give up a damaged one?
8. **An average that's no longer than the step does nothing, with no warning.** Add a humidity of 70
   at 07:00, and ask for `humidity | hold 1h | avg 1h` at 07:00. With `--every 1m` it's 81.133333,
   `filled`. With `--every 1h` it's 70, `measured`, since the window has one point. That follows
   README.md, but it's a natural way to ask for hourly averages. Should it be refused, with a
   pointer to `--by hour`?
9. **A mistaken `add` can't be undone.** Add morning.csv with `--zone UTC` as well. Its readings now
   also stand an hour late, such as 92 `measured` at 07:10, and nothing removes them. A row with a
   blank value leaves the stored reading there. And though README.md says that it's safe to add a
   file twice, that undoes any correction made in between: set the humidity at 06:06 to 90, add
   morning.csv again, and it's back to 0. Should there be a way to remove readings, and should `add`
   say how many values it changed?
10. **A logger that writes local times has its file refused each autumn.** One row at
    `2026-10-25 02:00` refuses the whole file, as NOTES.md says. The message is clear, but an
    unattended logger loses all of that file until someone edits in the offsets. README.md's own
    examples use local times, and it doesn't mention this. Should it?
11. **One long average makes every other column take more memory.** For 30 days at `--every 1s`,
    twelve columns of `vent | hold 1y` took 13 MB, and one with `avg 30d` took 242 MB. Together they
    took 691 MB, where README.md's 45 bytes a point suggests about 130 MB. This adds to item 6.
