#!/bin/sh
# Finds the demonstration store's three bugs, rebuilds them, and passes the mended store.
set -eu
. "$(dirname "$0")/common.sh"

cp -R "$(dirname "$0")/../demo" demo
store=$PWD/demo/store

explore() {
  expected_code=$1
  shift
  expect_exit "$expected_code" explore demo/start "$@" --timeout 5s \
    --recover '"$ORIGIN/demo/store" recover' --check '"$ORIGIN/demo/store" check'
}

# The logs in demo/ are what the store really does.
cp -R demo/start faulty
cp -R demo/start careful
(cd faulty && "$store" work) | diff - demo/faulty.log
(cd careful && CAREFUL=1 "$store" work) | diff - demo/careful.log

# A cut at the end that loses nothing leaves what the real kernel did.
expect_exit 0 rebuild demo/start demo/faulty.log "$(wc -l < demo/faulty.log)" replayed
diff -r faulty replayed

explore 1 demo/faulty.log
expect_same "$(grep -c ^Failure out)" 3
expect_text out "Failure 1: the recovery hung"
expect_text out "Failure 2: commit order-2 is lost"
expect_text out "    line 1: create journal"
expect_text out "Failure 3: the recovery exited with 1"
expect_text out "Complete: every possible state was tested."

# The report's own commands rebuild states that fail in the same ways.
sed -n 's/^  Rebuild: //p' out | sh -e
(cd failure-1 && timeout 1 "$store" recover || echo "exit $?") > rerun
(cd failure-2 && "$store" recover && "$store" check) >> rerun
(cd failure-3 && "$store" recover || echo "exit $?") >> rerun 2>&1
expect_same "$(cat rerun)" "exit 124
has order-1
the snapshot is damaged
exit 1"

# A disk that promises more hides all three.
explore 0 demo/faulty.log --rules journaled

export CAREFUL=1
for rules in weakest posix journaled sequential; do
  explore 0 demo/careful.log --rules "$rules" --sector 8
done
