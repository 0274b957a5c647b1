#!/bin/sh
# Runs commands that lock their folders, with only an ordinary user's rights over files.
set -eu
. "$(dirname "$0")/common.sh"

mkdir -p locked
chmod 0 locked

# Root ignores modes by its capabilities, and without them is held to an owner's rights.
if ls locked 2> /dev/null; then
  [ "${1:-}" != again ] || die "modes are still ignored without capabilities"
  exec setpriv --bounding-set=-all --inh-caps=-all "$0" again
fi

rmdir locked
mkdir start start/sub scratch
export TMPDIR=scratch
printf old > start/sub/f
chmod 555 start/sub
trap 'chmod 755 start/sub' EXIT
printf 'create a\ncreate b\n' > four.log

expect_nothing_left() {
  # The runtime notes the first removal that's denied, though the explorer then unlocks the folder.
  expect_same "$(sed '/^Fs.remove failed: denied/d' err)" ""
  expect_same "$(ls -A scratch)" ""
  expect_same "$(cat start/sub/f) $(stat -c %a start/sub)" "old 555"
}

for command in 'chmod 0 sub' 'chmod 0 .' 'chmod 0 ..' 'chmod 0 ../..' 'chmod 555 ../..' \
  'mkdir -p a1/b/c; touch a1/b/c/f; chmod 0 a1/b/c a1/b a1 "$TMPDIR" ../.. .. . 2> /dev/null; true' \
  'ln -s "$ORIGIN/start/sub" link; chmod 555 .' \
  'place=${STATE%/*}; chmod 755 sub; rm -r "$place"; ln -s "$ORIGIN/start" "$place"; chmod 555 "${place%/*}"'
do
  expect_exit 0 explore start four.log --jobs 1 --recover true --check "$command"
  expect_nothing_left
done

# A recovery that leaves the check no way in has failed, and the search goes on to the other states.
for command in 'chmod 0 .' 'chmod 600 .' 'chmod 0 ..' 'chmod 0 ../..'; do
  expect_exit 1 explore start four.log --jobs 1 --recover "test ! -e a || $command" --check true
  expect_text out "the recovery locked its folder, so the check couldn't start (2 states like this)"
  expect_text out "Tested 4 distinct states from 4 cuts: 2 failed."
  expect_nothing_left
done

expect_exit 0 explore start four.log --recover 'chmod 100 .' --check 'test "$(cat sub/f)" = old'
expect_nothing_left
