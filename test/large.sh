#!/bin/sh
# Explores logs that have far too many states to try.
set -eu
. "$(dirname "$0")/common.sh"

mkdir start
truncate -s 10M start/table

# Ten thousand commits, each of them properly flushed.
awk 'BEGIN {
  print "create wal"; print "fsync ."
  for (i = 1; i <= 10000; i++) { print "append wal \"c" i "\\n\""; print "fsync wal"; print "commit c" i }
}' > wal.log
newest='test ! -e wal || echo through "$(tail -n 1 wal)"'
expect_exit 3 explore start wal.log --rules posix,atomic-write --max-cuts 300 --recover true --check "$newest"
expect_text out "none failed"
expect_text out "INCOMPLETE: the search reached --max-cuts"

expect_exit 3 explore start wal.log --rules posix,atomic-write --max-time 1s --recover true --check "$newest"
expect_text out "INCOMPLETE: the search reached --max-time"

# Twenty thousand writes that are never flushed. The check only minds if the table's second half has
# data while the 778th write is missing. So thousands of losses have to shrink to that one.
awk 'BEGIN { for (i = 0; i < 20000; i++) print "write table " i * 512 " \"x\" * 512" }' > loose.log
expect_exit 1 explore start loose.log --max-cuts 200 --recover true --check '
  test "$(tail -c +5000000 table | tr -d "\0" | head -c 1)" != x ||
    test "$(tail -c +397825 table | head -c 1)" = x'
expect_same "$(grep -c ^Failure out)" 1
expect_text out "1 lost operation, shrunk until none can be put back"
expect_text out "    line 778: write table"

# A failure that loses every other part of a large write has a case that's too long for an argument.
mkdir empty
printf 'create f\nfsync .\nwrite f 0 "x" * 100000\n' > torn.log
expect_exit 1 explore empty torn.log --sector 1 --max-cuts 20 --recover true \
  --check 'test ! -e f || test "$(tr -d x < f | wc -c)" -lt 60000'
expect_text out "Rebuild: echo 3:3."
sed -n 's/^  Rebuild: //p' out | sh -e
[ "$(tr -d x < failure-1/f | wc -c)" -ge 60000 ] || die "the rebuilt state doesn't fail"
