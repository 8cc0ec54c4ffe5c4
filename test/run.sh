#!/bin/sh
# Runs the built program, $PROGRAM, with real files and signals. It starts in an empty folder.
set -eu

wait_for() {
  for _ in $(seq 200); do
    if "$@"; then return; fi
    sleep 0.05
  done
  echo "still not true: $*"
  cat log
  exit 1
}

rate_is() { grep -qsF "\"strokes_per_minute\":$1" pump/command.json; }

logged() { grep -qF -- "$1" log; }

# Prints a reading that's dated now, and calls for the given rate. zlib is the reference for its CRC.
reading() {
  python3 - "$1" <<'END'
import datetime, sys, zlib
now = datetime.datetime.now(datetime.timezone.utc).isoformat()
body = f"time={now}\noxygen_ppb={sys.argv[1]}\nresidual_ppm=30\nflow_m3h=60\n"
print(f"{body}crc32={zlib.crc32(body.encode()):08x}")
END
}

start() {
  : > log
  "$PROGRAM" --readings drop --pump pump --setpoint "${setpoint-30}" --ratio 10 --stroke-mg 10 \
    --min-rate 5 --max-rate 120 --safe-rate 30 --max-step 10 --step-every 50ms "$@" 2> log &
  follower=$!
  wait_for logged watching
}

trap 'kill $follower ${writer-} 2> /dev/null || true' EXIT
mkdir drop pump

start
wait_for rate_is 30.0

echo "A file may be written in place, renamed in or linked in."
reading 31 > drop/plain
wait_for rate_is 31.0
reading 32 > drop/.new; mv drop/.new drop/renamed
wait_for rate_is 32.0
reading 33 > drop/.new; ln drop/.new drop/linked; rm drop/.new
wait_for rate_is 33.0

echo "A slow writer's file is used once it's whole, even while it's still open."
reading 34 > whole
exec 3> drop/slow
head -c 70 whole >&3
sleep 0.3
rate_is 33.0
tail -c +71 whole >&3
wait_for rate_is 34.0
exec 3>&-
sleep 0.2
if logged '"slow","reason"'; then cat log; exit 1; fi

echo "Files that aren't readings are skipped."
reading 100 > whole
head -c 70 whole > drop/abandoned
ln -s ../whole drop/symlink
mkfifo drop/pipe
truncate -s 10G drop/huge
echo junk > "drop/$(printf 'odd\n\377')"
for name in abandoned symlink pipe huge odd; do wait_for logged "\"file\":\"$name"; done
sleep 0.2
rate_is 34.0

echo "The folder may be removed, or moved aside."
rm -r drop; mkdir drop
reading 35 > drop/after-removal
wait_for rate_is 35.0
mv drop archive; mkdir drop
reading 36 > drop/after-move
wait_for rate_is 36.0

echo "The pump's folder may be replaced, even by one that has the old lock file."
mv pump old-pump; mkdir pump; mv old-pump/.lock old-pump/command.json pump
reading 37 > drop/after-replacement
wait_for rate_is 37.0
if flock -n pump true; then echo "the new folder isn't locked"; exit 1; fi

echo "After a kill, it carries on from the same rate, and goes safe without readings."
kill -KILL $follower
wait $follower || test $? = 137
start --stale-after 1s
logged '"msg":"started","rate":"37.0"'
wait_for rate_is 30.0
if logged "rate computed"; then cat log; exit 1; fi

echo "A file that its writer has leased, as Samba does, holds up neither readings nor steps."
reading 37 > drop/before-lease
wait_for rate_is 37.0
python3 - <<'END' &
import fcntl, os, signal, time
signal.signal(signal.SIGIO, signal.SIG_IGN)
file = os.open("leased", os.O_WRONLY | os.O_CREAT)
fcntl.fcntl(file, fcntl.F_SETLEASE, fcntl.F_WRLCK)
os.rename("leased", "drop/leased")
time.sleep(60)
END
writer=$!
wait_for logged '"file":"leased"'
wait_for rate_is 30.0
reading 38 > drop/after-lease
wait_for rate_is 38.0

kill -TERM $follower
wait $follower

echo "A trim is learned, kept through a kill, and dosed."
setpoint=1000000  # With such a gap, a millisecond is enough to reach the limit.
start --gain 0 --trim-gain 10 --trim-limit 0.01
reading 36 > drop/far-below-setpoint
wait_for logged '"msg":"trim is at its limit","trim":"0.010000000"'
wait_for grep -qF '"trim_mg_l":0.010000000' pump/command.json
kill -KILL $follower
wait $follower || test $? = 137
start --gain 0 --trim-limit 0.01
reading 34 > drop/trimmed
wait_for rate_is 35.0

kill -TERM $follower
wait $follower

echo "The largest oxygen is cut to the ceiling on the dose."
start --gain 0 --max-dose 0.4
reading 1000000 > drop/air-leak
wait_for logged '"level":"warn","msg":"dose is limited","dose":"10000.000000000"'
logged '"wanted":"40.0"'
wait_for rate_is 40.0

kill -TERM $follower
wait $follower

echo "Runs that are each shorter than a step still reach the safe rate."
printf '{"strokes_per_minute":50}' > pump/command.json
mkdir empty
short_run() {
  timeout -s KILL 0.3 "$PROGRAM" --readings empty --pump pump --setpoint 30 --stroke-mg 10 \
    --min-rate 5 --max-rate 120 --safe-rate 30 --max-step 10 --step-every 1s 2> log || true
  rate_is 30.0
}
wait_for short_run
