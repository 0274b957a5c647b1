#!/bin/sh
# Holds the explorer up while a command is running, as Ctrl-Z does, or work on a large state. The
# report has to be the one that it would have been anyway.
set -eu
. "$(dirname "$0")/common.sh"

mkdir start
seq 20000 | sed 's/^/commit c/' > log

# This is more than a pipe holds, so it can't be printed until the explorer goes on.
commits='seq 20000 | sed "s/^/has c/"'
meet='touch "$ORIGIN/began"; until [ -e "$ORIGIN/go" ]; do sleep 0.05; done'

# Explores in a new folder. Once a command has begun, it pauses for longer than the timeout.
explore() {
  mkdir "$1" && cd "$1"
  "$PROGRAM" explore ../start ../log --timeout 5s --recover "$2" --check "$3" > out &
  explorer=$!
  until [ -e began ]; do
    kill -0 "$explorer" || die "it ended early: $(cat out)"
    sleep 0.01
  done

  kill -STOP "$explorer"
  touch go
  sleep 6
  kill -CONT "$explorer"
  code=0
  wait "$explorer" || code=$?
  echo "exit $code: $(head -n 1 out)" > verdict
}

# Each line is a verdict, and then what a command does to earn it.
cat > cases <<END
exit 0|true
exit 0|$commits
exit 0|$commits >&2
exit 0|head -c 20M /dev/zero; echo
exit 1: Failure 1: the STAGE exited with 3|$commits; exit 3
exit 1: Failure 1: the STAGE hung|$commits; sleep 100
END

number=0
while IFS='|' read -r verdict work; do
  number=$((number + 1))
  echo "$verdict" | sed s/STAGE/recovery/ > "recovery-$number.expected"
  echo "$verdict" | sed s/STAGE/check/ > "check-$number.expected"
  explore "recovery-$number" "$meet; $work" "$commits" &
  explore "check-$number" true "$meet; $work; $commits" &
done < cases
wait

for expected in *.expected; do
  expect_text "${expected%.expected}/verdict" "$(cat "$expected")"
done
