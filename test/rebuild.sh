#!/bin/sh
# Rebuilds states on a real disk, with holes, hard links, modes and odd names.
set -eu
. "$(dirname "$0")/common.sh"

mkdir start start/sub
truncate -s 1T start/sparse
printf end >> start/sparse
head -c 65536 /dev/zero > start/zeros
printf old > start/a
ln start/a start/sub/b
ln -s ../a start/sub/pointer
chmod 750 start/a
printf odd > "start/$(printf 'n\377 e')"

cat > log <<'END'
write a 0 "new"
link a c
create far
write far 1073741824 "x"
rename "n\xff e" plain
END

expect_exit 0 rebuild start log 5:5 state
expect_same "$(cat state/sub/b state/sub/pointer "state/$(printf 'n\377 e')")" newnewodd
expect_same "$(stat -c '%h %a' state/c)" "3 750"
[ state/a -ef state/sub/b ] && [ state/a -ef state/c ] || die "a hard link became a copy"
expect_same "$(cat start/a) $(stat -c %h start/a)" "old 2"

expect_same "$(stat -c %s state/sparse) $(tail -c 3 state/sparse)" "1099511627779 end"
expect_same "$(stat -c %s state/far) $(tail -c 1 state/far)" "1073741825 x"
[ "$(stat -c %b state/sparse)" -le 64 ] || die "a hole in the starting folder was filled"
[ "$(stat -c %b state/far)" -le 64 ] || die "a hole that the log made was filled"
expect_same "$(stat -c %b state/zeros)" "$(stat -c %b start/zeros)"

ln -s /etc start/outside
expect_exit 2 rebuild start log 0 refused
expect_text err "can't copy outside"
[ ! -e refused ] || die "half a state was left behind"

# The report's command rebuilds just what the check saw, wherever the inputs are. Each check fails
# in its own words, so that every state gets a group.
mv start "./-a start"
rm "./-a start/outside"
mv log ./-log
cat > describe <<'END'
find . -printf '%p %y %m %n %l\n' -type f -printf '%p %s %b\n' | sort
cat a sub/b
END

mkdir seen
expect_exit 1 explore --rules weakest --sector 2 --recover true --check '
  sh "$ORIGIN/describe" > "$TMPDIR/d"
  name=$(cksum < "$TMPDIR/d" | tr "0-9 " a-k)
  cp "$TMPDIR/d" "$ORIGIN/seen/$name"; echo "$name"; exit 1' -- "-a start" -log
sed -n 's/^  Rebuild: //p' out | sh -e
number=0
for name in $(sed -n 's/^  | //p' out); do
  number=$((number + 1))
  (cd "failure-$number" && sh ../describe) > rebuilt
  cmp rebuilt "seen/$name"
done
[ "$number" -gt 100 ] || die "only $number states were compared"
expect_same "$number" "$(ls seen | wc -l)"
