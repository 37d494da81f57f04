#!/bin/sh
# A year of readings every 10 seconds, which makes many tables and many batches.
set -eu

# Each day, the value counts the seconds since midnight. The logger is off from 12:00 to 12:10.
year() {
  awk -v series="$1" 'BEGIN {
    print "time,series,value"
    split("31 28 31 30 31 30 31 31 30 31 30 31", days)
    for (month = 1; month <= 12; month++) for (day = 1; day <= days[month]; day++)
      for (s = 3; s < 86400; s += 10) if (s < 43200 || s > 43800)
        printf "2026-%02d-%02dT%02d:%02d:%02dZ,%s,%d\n", month, day, s / 3600, s / 60 % 60, s % 60, series, s
  }'
}

query() {
  "$PROGRAM" query farm --from "$1" --to "$2" --every 1m \
    'line = clock | linear 1m' 'mean = clock | hold 1m | avg 1h centered'
}

"$PROGRAM" init farm
year clock | "$PROGRAM" add farm > out
echo 'added 3,131,700 readings' | diff - out
"$PROGRAM" check farm > /dev/null

query 2026-01-01T00:00Z 2027-01-01T00:00Z > long
test "$(wc -l < long)" -eq 525601
grep -qx '2026-07-14T06:00:00Z,21600,filled,21593,filled' long

# The line is unknown from 12:00 to 12:10 each day, and before the year's first reading.
test "$(grep -c 'Z,,unknown' long)" -eq $((365 * 11 + 1))

query 2026-06-01T00:00Z 2026-08-01T00:00Z | tail -n +2 > short
grep '^2026-0[67]' long | cmp - short

summarize() {
  "$PROGRAM" query farm --zone Europe/Warsaw --from "$1" --to "$2" --every "$3" --by "$4" \
    --need 99% --count 'late = line >= 82800' 'line = clock | linear 1m'
}

# Each day's points are those of the long query, which was made without --by.
summarize 2026-01-01 2027-01-01 1m day > days
test "$(wc -l < days)" -eq 366
test "$(awk -F, 'NR > 1 { sum += $2 } END { print sum }' days)" -eq 525600
expected=$(awk -F, '$1 >= "2026-10-24T22" && $1 < "2026-10-25T23" {
    points++
    if ($3 == "unknown") unknown++; else { sum += $2; late += $2 >= 82800 }
  } END { printf "%d,%.6f,%d,%d", points, sum / (points - unknown), unknown, late }' long)
test "$(grep '^2026-10-25T00:00:00+02:00' days | cut -d, -f2,4,7,8)" = "$expected"

# A month by the second is a span of many batches.
summarize 2026-01-01 2027-01-01 1s month > months
test "$(wc -l < months)" -eq 13
summarize 2026-09-02 2026-10-02 1s month | tail -n +2 > short
grep '^2026-10-01T00:00:00+02:00,2682000,3,' months | cmp - short

# With --while, a month has the long query's points that aren't known to fail, across many batches.
"$PROGRAM" query farm --from 2026-01-01T00:00Z --to 2027-01-01T00:00Z --every 1m --by month \
  --while 'mean >= 40000' --while 'line < 80000' --need 80% --count 'late = line >= 72000' \
  'line = clock | linear 1m' 'mean = clock | hold 1m | avg 1h centered' > months
awk -F, 'NR > 1 && ($5 == "unknown" || $4 >= 40000) && ($3 == "unknown" || $2 < 80000) {
    month = substr($1, 1, 7)
    points[month]++
    if ($3 == "unknown" || $5 == "unknown") unknown[month]++; else late[month] += $2 >= 72000
  } END {
    for (month in points)
      printf "%s-01T00:00:00Z,%d,%d,%d\n", month, points[month], unknown[month], late[month]
  }' long | sort > expected
tail -n +2 months | cut -d, -f1,2,7,13 | cmp - expected
