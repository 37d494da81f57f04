# Reviews

## 2027-01-07, after `--while`
**No bug found.** Some gaps that README.md or NOTES.md name could hurt a user, and are listed below.

### What was tried
- 17,000 random queries agreed with a model that was written afresh in Python. They mixed `keep`,
  fills, stacked averages, `--where`, `--by`, `--while`, `--need` and `--count`, on series of several
  tables with replaced readings, around the clock changes of eight zones and in UTC.
- Odd times, numbers, lengths, names, filters and CSV, and queries at the ends of the calendar.
- 200 `add`s with a kill at a random moment, and four writers with three readers. Each file was
  stored whole or not at all. Power cuts and a full disk weren't tried.
- Each file of a store cut short, emptied, lengthened, changed and removed, under a `--while`. It
  always exited with 3, and printed no wrong row.
- A store that's moved or replaced during a query, one reached through links, one inside another,
  the same file twice, a query piped into `add`, and 25 million readings with 64 file descriptors.

### For the owner to decide
1. **A row that's cut short can replace a different reading.** README.md describes a cut value, which
   is mended by adding the row again. But the last column may be the time. With `--zone
   Europe/Warsaw` and the header `series,value,time`, add `rh,88,2027-01-07T06:00`, then the cut
   row `rh,95,2027-01-07T06`, and then all of that row, `rh,95,2027-01-07T06:45`. A query now shows
   95 as measured at 06:00, and the 88 is gone. With the series last, `humidity` cut to `hum` makes
   a series that can't be removed. Should a last row with no line break be accepted in those cases?
2. **`--while` hides the time for which its own column is unknown.** On examples/morning.csv, take
   the hour from 06:00 with `--every 1m --by hour --while 'vent >= 50'`. With `vent | hold 10m` it
   gives 11 points and `vent_unknown` 0, and meets `--need 100%`, though the vent is unknown for 49
   minutes. With plain `vent` it gives 1 point, labeled `measured`. So a dead vent logger looks like
   a shut vent. Should a row show how many points were left out for being unknown?
3. **A thousands mark is read as a decimal mark.** In a file with semicolons, a CO2 reading of
   `1.200` is stored as 1.2 with no warning. Should a point be refused in such a file?
4. **A `keep` that drops years of readings can take minutes.** Take four years of a vent that's
   logged every 10 seconds, and is 20 or 60 in alternate hours. With `--every 1s --by month`,
   `vent | keep = 50 | hold 4y` took 113 s, and 2 s without the `keep`. README.md names this case,
   but gives only the 6 s that it takes by the minute. Is that acceptable?
5. **A stalled query keeps every replaced table on the disk,** as when it's left open in a pager.
   360 `add`s of one reading each grew a store from 1 MB to 27 MB. For a logger at 10 seconds, that
   would be about 600 MB a day for each series. The first `add` after the query ended freed it all.
   Should README.md warn of it?
6. **Two figures are a little hopeful.** Should the words change, or the program?
   - README.md says that `avg 1y` at `--every 1s` takes 1.4 GB. It took 1.3 GB for a period of a
     minute, but 2.9 GB for a period of a year.
   - Rule 11 of NOTES.md lets a summary be slower than printing only with two points a span or fewer.
     It's slower with three as well. Fifty years at `--every 20m --by hour`, with three columns,
     took 0.27 s against 0.25 s. With four points it's faster.
