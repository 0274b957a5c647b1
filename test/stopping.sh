#!/bin/sh
# Stops searches while the explorer itself is busy, and not the commands.
set -eu
. "$(dirname "$0")/common.sh"

mkdir start scratch
export TMPDIR=scratch

# One large write, which tears into two changes for each sector.
write_log() {
  printf 'create f\nwrite f 0 "x" * %s\nfsync f\nfsync .\ncommit a\n' "$1" > large.log
}

now() { date +%s; }

has_scratch() { [ -n "$(ls -A scratch)" ]; }
has_run() { [ -e runs ] && [ "$(wc -l < runs)" -ge 4 ]; }

# Sends the program a signal, some seconds after a condition holds, and checks how it ends.
interrupt() {
  signal=$1 condition=$2 delay=$3 expected=$4
  shift 4
  env --default-signal "$PROGRAM" "$@" > out 2> err &
  program=$!
  until $condition; do
    kill -0 "$program" || die "it ended early: $(cat out err)"
    sleep 0.01
  done

  sleep "$delay"
  kill -"$signal" "$program"
  sent=$(now) code=0
  wait "$program" || code=$?
  [ $(($(now) - sent)) -le 15 ] || die "it took $(($(now) - sent)) s to stop"
  expect_same "$code" "$expected"
  expect_same "$(ls -A scratch)" ""
}

interrupt_search() {
  interrupt "$1" "$2" "$3" "$4" explore start large.log --jobs 2 --recover true --check "$5"
  expect_same "$(cat err)" ""
  expect_text out "INCOMPLETE: the search was interrupted"
}

write_log 100000000
interrupt_search TERM has_scratch 3 143 'echo has a'

began=$(now)
expect_exit 3 explore start large.log --max-time 5s --recover true --check 'echo has a'
[ $(($(now) - began)) -le 25 ] || die "--max-time 5s took $(($(now) - began)) s"
expect_text out "INCOMPLETE: the search reached --max-time"
if grep -q "Tested 0 " out; then die "no state was tested in 5 s"; fi

# The failures so far are reported too.
interrupt_search TERM has_run 0 143 'echo >> "$ORIGIN/runs"; false'
expect_text out "Failure 1: the check exited with 1"

write_log 400000000
interrupt_search INT has_scratch 0 130 'echo has a'
interrupt_search HUP has_scratch 2 129 'echo has a'

ulimit -c 0
interrupt_search QUIT has_scratch 0 131 'echo has a'

# Half a rebuilt state would look like one that a cut had left. So many files take a while to make.
awk 'BEGIN { for (i = 0; i < 200000; i++) print "create f" i }' > many.log
interrupt TERM has_scratch 0 143 rebuild start many.log 200000 scratch/state
