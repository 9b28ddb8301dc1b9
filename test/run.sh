#!/bin/sh
set -e
# Runs the built program at full size, and with output that can't be written.

# Runs the program, saves what it prints in the files out and err, and checks its exit code.
exits() {
  wanted=$1
  shift
  code=0
  "$PROGRAM" "$@" > out 2> err || code=$?
  [ "$code" = "$wanted" ] || { echo "$*: exited with $code, not $wanted: $(cat err)"; exit 1; }
}

printed() {
  grep -qxF -- "$1" out || { echo "no line '$1' in: $(cat out)"; exit 1; }
}

exits 0 run dns --quiet --routers 1000000 --retries 100
printed "dns: finished on 1,000,000 routers"
printed "routers 1 to 1000000 run dns"

exits 1 run dns --quiet --routers 1000000 --retries 4 --rollback --seed 6
printed "dns: rolled back to factory, because router 574455 reverted"
printed "routers 1 to 1000000 run factory"

exits 1 run dns --quiet --routers 1000000 --retries 100 --window 1000h --rollback
printed "dns: rolled back to factory, because its window closed at router 764380"
printed "routers 1 to 1000000 run factory"

exits 0 sweep dns vlan gateway ntp firewall shutdown --runs 10000 --retries 2 \
  --loss 30 --repeat 40 --straggle 30 --crash 50
printed "No rule was broken in 10,000 runs."

exits 0 sweep dns vlan gateway ntp firewall shutdown --runs 10000 --retries 2 --rollback \
  --loss 30 --repeat 40 --straggle 30 --crash 50
printed "No rule was broken in 10,000 runs."

exits 0 sweep dns vlan gateway ntp firewall shutdown --runs 10000 --retries 2 --rollback \
  --window 45s --loss 30 --repeat 40 --straggle 30 --crash 50
printed "No rule was broken in 10,000 runs."

# The longest timers, with every fault that still lets messages through.
exits 1 run shutdown --quiet --limit 1h --delay 1h --repeat 100 --straggle 100 --crash 100 \
  --retries 1000
printed "routers 1 to 4 run factory"

# Separate runs with one seed agree to the byte.
exits 1 run dns vlan --messages --crash 50 --seed 7
mv out first
exits 1 run dns vlan --messages --crash 50 --seed 7
cmp first out

# Lost output mustn't look like a finished rollout, a held one or a crash. Whatever a command line
# prints, it exits with 3 if that can't be written.
reports_lost_output() {
  "$PROGRAM" "$@" > out 2> err || true
  [ -s out ] || return 0

  code=0
  "$PROGRAM" "$@" >&- 2> err || code=$?
  [ "$code" = 3 ] || { echo "$*: exited with $code with no output open: $(cat err)"; exit 1; }

  [ -w /dev/full ] || return 0
  code=0
  "$PROGRAM" "$@" > /dev/full 2> err || code=$?
  [ "$code" = 3 ] || { echo "$*: exited with $code on a full disk: $(cat err)"; exit 1; }
}

# The commands come from the help, so that a new one is tried too.
exits 0 --help
commands=$(sed -n 's/^  \([a-z][a-z]*\) .*/\1/p' out)
[ -n "$commands" ] || { echo "no commands in: $(cat out)"; exit 1; }
for command in $commands help ""; do
  for arguments in "" dns shutdown "dns --quiet" "dns --messages" run --help -h; do
    reports_lost_output $command $arguments
  done
done
