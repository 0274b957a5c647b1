#!/bin/sh
# Holds the explorer up while a command is running, as Ctrl-Z does, or work on a large state.
set -eu
. "$(dirname "$0")/common.sh"

mkdir start
seq 20000 | sed 's/^/commit c/' > log

# The check prints more than a pipe holds, so it can't end until the explorer goes on.
"$PROGRAM" explore start log --timeout 5s --recover true --check '
  touch "$ORIGIN/began"; until [ -e "$ORIGIN/paused" ]; do sleep 0.05; done
  seq 20000 | sed "s/^/has c/"' > out &
explorer=$!
until [ -e began ]; do
  kill -0 "$explorer" || die "it ended early: $(cat out)"
  sleep 0.01
done

kill -STOP "$explorer"
touch paused
sleep 6
kill -CONT "$explorer"
wait "$explorer" || die "a healthy check failed: $(head -n 1 out)"
