#!/bin/sh
# Starts $PROGRAM on a folder of old readings, and then drops more at once than Linux will queue
# events for. Either way it has to find the newest. FILES=525600 is a year of one a minute.
set -eu

# drop COUNT SECONDS_AGO RATE: writes readings a microsecond apart. Only the last calls for RATE.
drop() {
  python3 - "$@" <<'END'
import datetime, sys, zlib
count, age, rate = map(int, sys.argv[1:])
first = datetime.datetime.now(datetime.timezone.utc) - datetime.timedelta(seconds=age)
for i in range(count):
    taken = (first + datetime.timedelta(microseconds=i)).isoformat()
    oxygen = rate if i == count - 1 else 30
    body = f"time={taken}\noxygen_ppb={oxygen}\nresidual_ppm=30\nflow_m3h=60\n"
    with open(f"drop/{rate}-{i}", "w") as file:
        file.write(f"{body}crc32={zlib.crc32(body.encode()):08x}\n")
END
}

# wait_for TEXT FILE
wait_for() {
  for _ in $(seq 600); do
    if grep -qsF "$1" "$2"; then return; fi
    sleep 0.1
  done
  echo "$2 never had $1"
  tail log
  exit 1
}

wait_for_rate() { wait_for "\"strokes_per_minute\":$1" pump/command.json; }

files=${FILES:-20000}
mkdir drop pump
drop "$files" 86400 100
drop 1 1 33

"$PROGRAM" --readings drop --pump pump --setpoint 30 --ratio 10 --stroke-mg 10 \
  --min-rate 5 --max-rate 120 --safe-rate 30 --max-step 10 --step-every 50ms 2> log &
follower=$!
trap 'kill -KILL $follower' EXIT
wait_for_rate 33.0
wait_for "\"count\":\"$files\"" log

kill -STOP $follower
drop 20000 0 36
kill -CONT $follower
wait_for_rate 36.0
