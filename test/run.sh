#!/bin/sh
set -e
# Runs the built program at full size, and with output that can't be written.

# Runs the program, saves what it prints in the files out and err, and checks its exit code.
exits() {
  wanted=$1
  shift
  code=0
  "$PROGRAM" "$@" > out 2> err || code=$?
  [ "$code" = "$wanted" ] || { echo "$*: exited with $code, not $wanted: $(cat err)"; exit 1; }
}

printed() {
  grep -qxF -- "$1" out || { echo "no line '$1' in: $(cat out)"; exit 1; }
}

exits 0 run dns --quiet --routers 1000000 --retries 100
printed "dns: finished on 1,000,000 routers"
printed "routers 1 to 1000000 run dns"

exits 0 sweep dns vlan gateway ntp firewall shutdown --runs 10000 --retries 2 \
  --loss 30 --repeat 40 --straggle 30 --crash 50
printed "No rule was broken in 10,000 runs."

# The longest timers, with every fault that still lets messages through.
exits 1 run shutdown --quiet --limit 1h --delay 1h --repeat 100 --straggle 100 --crash 100 \
  --retries 1000
printed "routers 1 to 4 run factory"

# Separate runs with one seed agree to the byte.
exits 1 run dns vlan --messages --crash 50 --seed 7
mv out first
exits 1 run dns vlan --messages --crash 50 --seed 7
cmp first out

# Lost output mustn't look like a finished rollout, or a held one.
if [ -w /dev/full ]; then
  code=0
  "$PROGRAM" run dns > /dev/full 2> err || code=$?
  [ "$code" = 3 ] || { echo "exited with $code on a full disk: $(cat err)"; exit 1; }

  code=0
  "$PROGRAM" --help > /dev/full 2> err || code=$?
  [ "$code" = 3 ] || { echo "--help exited with $code on a full disk: $(cat err)"; exit 1; }
fi
