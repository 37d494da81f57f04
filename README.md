# gapfill

gapfill is a command for comparing sensors that log at different moments, such as the humidity,
temperature and vent setting in a mushroom farm. It keeps their readings in a folder, called a
store, and prints them side by side at regular times, which are the points of a grid. You say how
long a gap it may fill, and it labels every value `measured`, `filled` or `unknown`. A query reads
just far enough outside its period to get the edges right, so a short period always agrees with a
long one.

## Getting started
In this folder, build the command and put it on your PATH:

    $ stet build -o gapfill
    $ export PATH="$PWD:$PATH"

Then make a store named farm, add a file of readings to it, and ask for a row every five minutes:

    $ gapfill init farm
    $ gapfill add farm examples/morning.csv --zone Europe/Warsaw
    added 11 readings
    $ gapfill query farm --zone Europe/Warsaw \
        --from 2027-01-07T06:00 --to 2027-01-07T06:25 --every 5m \
        'rh = humidity | keep > 0 | linear 10m' \
        'temp = temperature | linear 15m | avg 10m' \
        'vent | hold 6h'
    time,rh,rh_label,temp,temp_label,vent,vent_label
    2027-01-07T06:00:00+01:00,87,filled,17.441667,filled,20,filled
    2027-01-07T06:05:00+01:00,89.5,filled,17.675,filled,20,filled
    2027-01-07T06:10:00+01:00,92,measured,17.875,filled,20,filled
    2027-01-07T06:15:00+01:00,,unknown,17.825,filled,60,filled
    2027-01-07T06:20:00+01:00,,unknown,17.575,filled,60,filled

Each quoted argument is a column. The first drops humidity readings of 0 or less, which are
glitches, and draws a line across gaps of up to 10 minutes. The next humidity reading after 06:10 is
half an hour later, so the last two rows say that it's unknown. The second column also takes a
moving average, and the third repeats the vent's last setting for up to 6 hours.

`explain` takes the same arguments as `query`, and shows its plan, from the output back to the files
of readings, which are called tables:

    $ gapfill explain farm --zone Europe/Warsaw \
        --from 2027-01-07T06:00 --to 2027-01-07T06:25 --every 5m \
        'temp = temperature | linear 15m | avg 10m' --where 'temp > 17.5'
    every 5m0s: 5 points from 2027-01-07T06:00:00+01:00 to 2027-01-07T06:20:00+01:00
    temp
      where > 17.5: stays after the filling and averaging
      avg of 1 before and 0 after: needs 6 points from 2027-01-07T05:55:00+01:00 to 2027-01-07T06:20:00+01:00
      linear 15m0s: needs readings from 2027-01-07T05:40:00.000001+01:00 to 2027-01-07T06:34:59.999999+01:00
      scan temperature: at most 1 of 1 table

`gapfill list farm` shows what each series covers, and `gapfill check farm` looks for damage.

## Adding readings
`add` reads a UTF-8 CSV file, or standard input, with the columns `time`, `series` and `value`. A
series is one sensor's readings. The rows can be in any order, and the file may use semicolons and
decimal commas. Loggers can add while others add or query.

**A mistaken `add` can't be undone.** No command removes a reading, and a reading replaces any
earlier one of the same series and time. So adding a file again isn't always safe, since it undoes
any correction that was made to its readings in between.

**Loggers should write each time with an offset,** such as `Z` or `+01:00`. A time without one is
read as a local time if you give `--zone`, and is refused if you don't. But a local time in the
autumn's repeated hour refuses its whole file, and so does one in the hour that the spring skips.

**If the last column is `time` or `series`, the last row needs a line break after it,** or the whole
file is refused. That row may have been cut short, and could then replace another reading. With any
other last column, or a header alone, a file needn't end with a line break. So if a logger is cut
off in the middle of a last value of `88`, an 8 is stored as measured, until that row is added
again.

**With semicolons, a value such as `1.200` or `17.125` refuses the whole file,** since its point
could be a thousands mark. That's an optional sign, one to three digits that don't start with 0, a
point and exactly three digits. Write `1,200` or `1200`, whichever you mean. Any other point, as in
`17.5`, `0.125` or `1200.125`, is a decimal mark.

## Queries
The period includes `--from` and not `--to`. A column is `[NAME =] SERIES`, and then any of these,
in this order, each after a `|`:

| Operator | What it does |
|-|-|
| `keep > 0` | Drops the readings that fail the test, such as a sensor's glitches, before any filling. Also `<`, `<=`, `=`, `!=` and `>=` |
| `hold 6h` | Repeats the last reading until it's more than 6 hours old |
| `linear 15m` | Joins two readings by a line if they're at most 15 minutes apart. All of a longer gap is unknown |
| `avg 30m` | Averages each point with those less than 30 minutes before it |
| `avg 30m centered` | Averages the points up to 15 minutes on each side |

Any other order is refused. A column has one `hold` or `linear` at most. With neither, only a
reading that's exactly on a point counts. An average is unknown if any of its points is, and
measured only if they all are.

**An `avg` needs more than one point,** so it's refused unless it's longer than `--every`, or at
least twice as long if it's centered. For each hour's average, use `--every 1m --by hour`.

`--where 'rh > 90'` prints only the rows whose finished value passes, which an unknown one never
does. If it's repeated, a row has to pass them all.

The exit code is 1 for a mistake in a file or a query, 2 for a wrong option or a file that can't be
read or written, 3 for a damaged store, and 102 if memory runs out.

## Summaries
`--by hour`, `day`, `week` or `month` prints a row for each such span. This gives each day's lowest,
mean and highest humidity, and the minutes for which it was over 90:

    $ gapfill add farm examples/autumn.csv --zone Europe/Warsaw
    added 9 readings
    $ gapfill query farm --zone Europe/Warsaw --from 2026-10-24 --to 2026-10-27 --every 1m \
        --by day --need 90% --count 'wet = rh > 90' 'rh = humidity | linear 8h'
    time,points,rh_min,rh_mean,rh_max,rh_label,rh_unknown,wet,wet_label
    2026-10-24T00:00:00+02:00,1440,86,89.665972,94,filled,0,559,filled
    2026-10-25T00:00:00+02:00,1500,84,90.101667,96,filled,0,839,filled
    2026-10-26T00:00:00+01:00,1440,,,,unknown,1019,,unknown

Spans follow the clock of `--zone`, or UTC without it. An hour starts whenever the clock shows a
whole hour or is changed, a day at the first moment of its date, and a week on Monday. Each span
that starts in the period has a row, which covers all of it, even past `--to`. Its points are those
of the `--every` grid, with the values and labels that they have without `--by`.

The three figures come from the known points. `--need 90%` says what share of a span's points has to
be known, for each column, and is 100% if it's not given. With less, or with no points, the figures
are blank and the label is `unknown`. Otherwise it's `measured` if every point is, and else
`filled`. `--need` doesn't loosen `avg`.

`--count 'wet = rh > 90'` counts the known points that pass, with the comparisons of `--where`, and
can be repeated. It has its column's label, and is blank when that's `unknown`.

`--while 'vent >= 50'` leaves out the points whose finished value fails, with the comparisons of
`--where`. If it's repeated, failing one is enough. This gives the minutes for which the vent was
open in each hour, and the humidity during them:

    $ gapfill query farm --zone Europe/Warsaw \
        --from 2027-01-07T05:00 --to 2027-01-07T07:00 --every 1m --by hour \
        --while 'vent >= 50' 'rh = humidity | hold 30m' 'vent | hold 6h'
    time,points,rh_min,rh_mean,rh_max,rh_label,rh_unknown,vent_min,vent_mean,vent_max,vent_label,vent_unknown
    2027-01-07T05:00:00+01:00,0,,,,unknown,0,,,,unknown,0
    2027-01-07T06:00:00+01:00,48,80,87,92,filled,0,60,60,60,filled,0

Filling and averaging come first. A point that fails is then left out for every column, so `points`,
the figures, the labels, the `_unknown` fields, `--count` and `--need` all go by those that remain.
**Only a known value can fail.** If none does, but a column that a `--while` tests is unknown, the
point stays in `points` and is unknown in every column. So a dead vent logger shows as a gap.

`--need`, `--count` and `--while` only go with `--by`, and `--where` doesn't. No two fields can have
the same name. `explain` shows the spans, from the start of the first to the end of the last, each
`--while`, and what's read to cover the spans.

## Storage and speed
A store has checksummed tables of up to 16,384 readings, which are never changed, and a catalog
that's replaced in one step. src/store.stet describes how. There's no repair, so keep a copy of the
folder, made while nothing is being added.

**Restore a catalog only with its whole folder.** If just an old catalog is put back, the next `add`
removes or overwrites the newer tables.

If a table is damaged or missing, `check` names it with its series and its first and last times.
`add` refuses a file with a reading of that series from the one time to the other, inclusive, and
stores earlier and later readings as usual. `check`, and any query that needs the table, exit with 3
until you put back a good copy of that one file. That mends the store, and keeps the new readings.

A query that has stalled, as when it's left open in a pager, keeps every table that's replaced in
the meantime on the disk. They're removed by the first `add` after it ends.

Ten years of three sensors at 10 seconds is 95 million readings and 720 MB. On that store, adding a
reading took 8 ms, a day's query 3 ms, and all ten years by the minute 4 s in under 20 MB. Adding
it all as one file took 14 s and 1.5 GB, since `add` holds its file in memory.

An average's memory grows with the points in its window, so `avg 1y` at `--every 1s` takes 2.9 GB
over a period of a year. A long average also makes the other columns cost more. Over 30 days at that
step, `avg 30d` took 242 MB alone, and 689 MB beside twelve plain columns.

If `keep` drops every reading for years, and the fill's limit is years too, the time grows with the
square of the period. Four such years take 6 s at `--every 1m`, and about two minutes at
`--every 1s`.

A summary's memory doesn't depend on its spans: a month of 535 million points took 11 s in under
20 MB. A year at 10 seconds took 0.4 s to print and 0.2 s to summarize. But with up to three points
in a span, a summary may be slower than printing those points.

## What's proved
`stet prove` proves these rules for every input. Apart from the one about an average of one point,
they start after a query or a file has been parsed, and stop before the results are written as CSV.
Those about queries and summaries suppose that the store's files hold the series' readings, and that
the catalog describes them correctly. No proof says that a command succeeds, or rules out a panic.

**Queries**

A cell is one column's value and label at one point. src/meaning.stet defines it from the readings.
- A cell is the same as if its whole series had been read, whatever the period. So a shorter period
  is exactly a cut of a longer one.
- Without `--by`, a query that succeeds works out every point of its period once, in order, and
  whether its finished cells pass every `--where`.
- If a query fails, the rows before that are still right. A table that can't be read never turns
  into a gap.
- `linear` fills a point if its whole gap is within the limit, and never otherwise. `hold` fills it
  just if the last reading is no older than the limit, so it does fill the start of a longer gap. A
  point is measured only if there's a reading at that time. A filled value is the held one, or is on
  the line between its two readings to the nearest millionth.
- No query is accepted that has an average of just one point.
- An average is its window's mean to the nearest millionth. However many averages a column has, a
  cell has the weakest label of the points that they cover.
- A `--where` is never moved ahead of filling or averaging. Applying it early, in a column that has
  neither, changes no row. A `--while` is never moved at all.
- A query opens no table that's wholly outside the times which its columns need. Those times are no
  wider than they have to be, since a reading at either end could change the result. That last part
  leaves out the ends of the calendar, and a `keep` that no value can pass.

**Summaries**
- Spans start where the rules above say, going by the offsets in the zone's data, and nowhere else.
  Those that are chosen for a period are just the ones that start in it.
- A summary that succeeds has a row for each of its spans, once and in order.
- A row covers one whole span, so it's the same in any period. It has each of the span's points
  once, except where a known value fails a `--while`. That holds even if the summary fails later on.
- The values and gaps at the points that are left out make no difference to a row. Nor does a
  `--while` that all of the span's points pass, or the order of several.
- A row's point is counted as unknown in a column just if that column, or one that a `--while`
  tests, is unknown there. The lowest, the highest and the mean, to the nearest millionth, are those
  of its known points, and a count is the number of them that pass.
- A column has figures just if the row has points and the needed share of them is known. They're
  measured just if every point is.
- A summary opens no table that's wholly outside the times which its spans' points need.

**The store**

These rules are about the steps that one command takes.
- `add` puts each reading that it's given into a table that the new catalog lists, with the later
  row winning, and keeps each stored reading that isn't replaced. A table's bytes decode to the
  readings that they were made from.
- A table that `add` couldn't read stays in the catalog, unchanged.
- In every catalog that's saved, a series' tables are in time order and never overlap, and each
  table's id is one that has been given out.
- `add` syncs every table that it has made before it replaces the catalog.
- `add` removes no table that the catalog lists, even when it's clearing up after a failure.
- Only `init` and `add` change files, and `init` saves a catalog only if it has just found none.
- `check` passes a store only if it has read every table.

## What's checked at run time
- The catalog and each table have a checksum, which is checked on every read. A table also has to
  be in order, and to match what the catalog says of it.
- Every command that reads the catalog, including `check`, reports it as damaged if its tables are
  out of order or overlap, if a series has none, or if an id hasn't been given out yet.

## What's only tested
`stet test --scripts` runs the tests. Nothing in this list is proved.

**Reading and writing text**
- Tests cover reading a query and its options, what each comparison means, and that an average of
  more than one point is accepted.
- They cover time zones and CSV input, including files that are cut short and points that could be
  thousands marks.
- They cover writing the CSV, and printing just the rows that pass `--where`. Whole queries, from
  their text to their CSV, are compared with a plain model on generated data.
- They check that a summary's printed row uses the share from `--need`, shows its figures and
  labels, and gives each count its column's label, with a blank if that's `unknown`. Summaries are
  compared with a model that works from the rows printed without `--by`.
- Examples check what `explain` and `list` print.

**The files on the disk**
- A comparison with a plain map checks that what's added is what's read later, with nothing made up.
  That includes a table's bytes reaching the disk, in a file that no other table uses. The catalog's
  format has tests of its own.
- A file is added whole or not at all, and stays once it's acknowledged. That's tried with a
  simulated kill, power cut and failing disk at each file operation. The locking is tried with
  several commands at once.
- Tests check that a full disk is cleared of unused tables.
- They check that a changed, emptied or missing file is noticed, and that a query isn't disturbed by
  damage beyond its reach.
- Generated histories check which files a damaged table keeps out, that those change nothing, and
  that a good copy mends the store. Adding beside such a table is also tried with crashes.
- Examples check that a query skips the tables within its reach that it can do without.

The figures for time and memory were measured by hand.

## Finding your way in the code
src/main.stet is the command. A query goes through parsing.stet, and is run by execution.stet, or by
summarizing.stet if it has `--by`. Both get their cells from batches.stet, which asks planner.stet
what to read and scan.stet to find it. A file of readings goes through importing.stet to store.stet,
where `commit` has the order of steps that makes a change safe.

Each claim stands beside the code that it's about, and the files that hold only proofs are in
src/proofs/. A module's tests are beside it, and the tests of whole commands are in src/commands/.
