#!/bin/sh
# Runs the built program, $PROGRAM, with real files and signals. It starts in an empty folder.
set -eu

wait_for() {
  for _ in $(seq 200); do
    if "$@"; then return; fi
    sleep 0.05
  done
  echo "still not true: $*"
  cat log
  exit 1
}

rate_is() { grep -qsF "\"strokes_per_minute\":$1" pump/command.json; }

start() {
  "$PROGRAM" --readings drop --pump pump --setpoint 30 --ratio 10 --stroke-mg 10 \
    --min-rate 5 --max-rate 120 --safe-rate 30 --max-step 10 --step-every 50ms "$@" 2> log &
  follower=$!
  wait_for grep -q watching log
}

trap 'kill $follower 2> /dev/null || true' EXIT
mkdir drop pump

start
wait_for rate_is 30.0
kill -TERM $follower
wait $follower
