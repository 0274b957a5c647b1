#!/bin/sh
# Stops searches while the explorer itself is busy, and not the commands.
set -eu
. "$(dirname "$0")/common.sh"

mkdir start scratch
export TMPDIR=scratch

# One large write, which tears into two changes for each sector.
write_log() {
  printf 'create f\nwrite f 0 "x" * %s\nfsync f\nfsync .\ncommit a\n' "$1" > large.log
}

now() { date +%s; }

# Sends the explorer a signal, some seconds after it has made its scratch folder.
interrupt() {
  signal=$1 delay=$2 expected=$3
  shift 3
  env --default-signal "$PROGRAM" explore "$@" > out 2> err &
  explorer=$!
  until [ -n "$(ls -A scratch)" ]; do
    kill -0 "$explorer" || die "the explorer ended early: $(cat out err)"
    sleep 0.05
  done

  sleep "$delay"
  kill -"$signal" "$explorer"
  sent=$(now) code=0
  wait "$explorer" || code=$?
  [ $(($(now) - sent)) -le 15 ] || die "it took $(($(now) - sent)) s to stop"
  expect_same "$code $(cat err)" "$expected "
  expect_text out "INCOMPLETE: the search was interrupted"
  expect_same "$(ls -A scratch)" ""
}

write_log 100000000
interrupt TERM 3 143 start large.log --recover true --check 'echo has a'

began=$(now)
expect_exit 3 explore start large.log --max-time 5s --recover true --check 'echo has a'
[ $(($(now) - began)) -le 25 ] || die "--max-time 5s took $(($(now) - began)) s"
expect_text out "INCOMPLETE: the search reached --max-time"
if grep -q "Tested 0 " out; then die "no state was tested in 5 s"; fi

write_log 400000000
interrupt INT 0 130 start large.log --jobs 2 --recover true --check 'echo has a'
interrupt HUP 2 129 start large.log --jobs 2 --recover true --check 'echo has a'
