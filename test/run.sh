#!/bin/sh
# Runs the built program, $PROGRAM, on a real disk.
set -eu

"$PROGRAM" init farm

# Twenty loggers write to one series at once, while the store is being read.
pids=
for minute in $(seq 10 29); do
  printf 'time,series,value\n2027-01-07T06:%s:00Z,air,%s\n' "$minute" "$minute" |
    "$PROGRAM" add farm > /dev/null &
  pids="$pids $!"
  "$PROGRAM" check farm > /dev/null &
  pids="$pids $!"
done
for pid in $pids; do wait "$pid"; done

"$PROGRAM" list farm > out
diff - out <<'END'
series,readings,first,last,lowest,highest
air,20,2027-01-07T06:10:00Z,2027-01-07T06:29:00Z,10,29
END
