#!/bin/sh
# Runs the built program, $PROGRAM, on a real disk.
set -eu

"$PROGRAM" init farm

# Twenty loggers write to one series at once, while the store is being read.
pids=
for minute in $(seq 10 29); do
  printf 'time,series,value\n2027-01-07T06:%s:00Z,air,%s\n' "$minute" "$minute" |
    "$PROGRAM" add farm > /dev/null &
  pids="$pids $!"
  "$PROGRAM" check farm > /dev/null &
  pids="$pids $!"
done
for pid in $pids; do wait "$pid"; done

"$PROGRAM" list farm > out
diff - out <<'END'
series,readings,first,last,lowest,highest
air,20,2027-01-07T06:10:00Z,2027-01-07T06:29:00Z,10,29
END

# Output that can't be written gives exit code 2, and says why.
on_full_disk() {
  code=0
  "$PROGRAM" "$@" > /dev/full 2> err || code=$?
  echo 'gapfill: standard output: the disk is full' | diff - err
  test "$code" -eq 2
}

period='--from 2027-01-07T06:00Z --to 2027-01-07T07:00Z --every 5m'
on_full_disk query farm $period air
on_full_disk explain farm $period air
on_full_disk list farm
on_full_disk check farm
echo time,series,value | on_full_disk add farm
