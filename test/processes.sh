#!/bin/sh
# Runs real commands that hang, fork, flood and overrun their limits, and looks for what's left.
set -eu
. "$(dirname "$0")/common.sh"

mkdir start scratch
export TMPDIR=scratch
printf old > start/f
: > one.log
printf 'create a\ncreate b\n' > four.log

# Each process that a test starts adds its id to the file pids.
expect_nothing_left() {
  for pid in $(cat pids); do
    if kill -0 "$pid" 2> /dev/null; then die "process $pid is still running"; fi
  done
  expect_same "$(ls -A scratch)" ""
  expect_same "$(ls -A start) $(cat start/f)" "f old"
}

hang='setsid sh -c "echo \$\$ >> \"\$ORIGIN/pids\"; exec sleep 100" &
  trap "" TERM; echo $$ >> "$ORIGIN/pids"; exec sleep 100'

# A hang is killed, along with a child that has left its session.
expect_exit 1 explore start four.log --timeout 2s --recover "$hang" --check true
expect_text out "the recovery hung, and was killed (4 states like this)"
expect_same "$(wc -l < pids)" 8
expect_nothing_left

expect_exit 1 explore start one.log --recover 'sleep 100 & echo $! >> "$ORIGIN/pids"' --check true
expect_text out "the recovery left processes running"
expect_nothing_left

# A command that kills the process that watches it leaves nothing either. The commands beside it
# aren't harmed, and run on until its child is gone.
expect_exit 1 explore start four.log --jobs 4 --timeout 30s --check true --recover '
  if [ -e a ] && [ -e b ]; then
    setsid sh -c "sleep 100 & echo \$! \$\$ > \"\$ORIGIN/orphans\"; wait" &
    until [ -s "$ORIGIN/orphans" ]; do sleep 0.05; done
    kill -9 $PPID
    sleep 100
  fi
  until [ -s "$ORIGIN/orphans" ]; do sleep 0.05; done
  for pid in $(cat "$ORIGIN/orphans"); do while kill -0 $pid; do sleep 0.05; done; done'
cat orphans >> pids
expect_text out "the recovery was killed by SIGKILL (1 state like this)"
expect_text out "Tested 4 distinct states from 4 cuts: 1 failed."
expect_nothing_left

expect_exit 1 explore start one.log --timeout 1s --recover true --check yes
expect_text out "the check hung"

expect_exit 1 explore start one.log --recover 'rm -r "$STATE"' --check true
expect_text out "the recovery removed its folder"

# Each of these recoveries waits for the other three, so they only pass if they run at once.
mkdir meeting
expect_exit 0 explore start four.log --jobs 4 --timeout 30s --check 'test "$(cat f)" = "old$STATE"' \
  --recover 'printf %s "$PWD" >> f; mkdir -p "$TMPDIR/a/b"; chmod 0 "$TMPDIR/a"
    touch "$ORIGIN/meeting/$$"
    until [ "$(ls "$ORIGIN/meeting" | wc -l)" = 4 ]; do sleep 0.05; done'
expect_nothing_left

expect_exit 1 explore start one.log --cpu 1 --timeout 60s --recover 'while :; do :; done' --check true
expect_text out "the recovery was killed by SIGXCPU"

expect_exit 1 explore start one.log --file-size 1M --recover 'exec cat /dev/zero > big' --check true
expect_text out "the recovery was killed by SIGXFSZ"

allocate='dd if=/dev/zero of=/dev/null bs=100M count=1'
expect_exit 0 explore start one.log --recover "$allocate" --check true
expect_exit 1 explore start one.log --memory 50M --recover "$allocate" --check true

expect_exit 0 explore start one.log --open-files 40 --processes 5000 --recover true \
  --check 'grep -q "open files  *40 " /proc/self/limits && grep -q "processes  *5000 " /proc/self/limits'

# The scratch folder is never made in the starting one, even by way of a link.
ln -s start alias
for inside in start alias; do
  (TMPDIR=$inside && expect_exit 2 explore start one.log --recover true --check true)
  expect_text err "is in the starting folder, which mustn't change"
  expect_nothing_left
done

# A signal stops the commands, and still gets a report.
: > pids
"$PROGRAM" explore start four.log --jobs 2 --timeout 60s --recover "$hang" --check true > out &
explorer=$!
tries=0
until [ "$(wc -l < pids)" = 4 ]; do
  [ $((tries += 1)) -le 600 ] || die "the recoveries didn't start"
  sleep 0.05
done
kill -TERM "$explorer"
code=0
wait "$explorer" || code=$?
expect_same "$code" 143
expect_text out "Tested 0 distinct states"
expect_text out "INCOMPLETE: the search was interrupted"
expect_nothing_left
