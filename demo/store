#!/bin/sh
# A made-up store of orders, with three bugs that only a power cut shows. CAREFUL=1 mends them.
# It keeps its data in the working folder: recent orders in `journal`, and the rest in `snapshot`.
#
#   store work      takes a few orders, and prints the log of what it did
#   store recover   folds the journal into the snapshot
#   store check     prints the orders that the snapshot has
set -eu

is_careful() { [ "${CAREFUL:-}" = 1 ]; }

# Each of these does one thing to the folder, and logs it.
create() { : > "$1"; echo "create $1"; }
append() { printf %b "$2" >> "$1"; printf 'append %s "%s"\n' "$1" "$2"; }
flush() { sync "$1"; echo "fsync $1"; }
rename() { mv "$1" "$2"; echo "rename $1 $2"; }
remove() { rm "$1"; echo "unlink $1"; }

# Prints the orders in these files, without repeats.
orders() { cat "$@" | grep -ax '[0-9][0-9]* [a-z]*' | sort -nu; }

take_order() {
  if [ ! -e journal ]; then
    create journal
    # Bug 1: the journal's name isn't flushed, so it can vanish with acknowledged orders in it.
    if is_careful; then flush .; fi
  fi

  append journal "$1 $2\\n"
  flush journal
  echo "commit order-$1"
}

checkpoint() {
  create snapshot.new
  append snapshot.new "$(orders snapshot journal | sed 's/$/\\n/' | tr -d '\n')end\\n"
  # Bug 2: the new snapshot replaces the old one before its data is flushed.
  if is_careful; then flush snapshot.new; fi
  rename snapshot.new snapshot
  flush .
  remove journal
}

recover() {
  [ "$(tail -n 1 snapshot)" = end ] || { echo "the snapshot is damaged" >&2; exit 1; }
  [ -e journal ] || : > journal
  rm -f snapshot.new  # After half a rename, it's another name for the snapshot.

  # Bug 3: it takes a torn order for one that's still being written, and waits for the rest.
  while [ "$(tail -c 1 journal | tr -d '\n' | wc -c)" != 0 ] && ! is_careful; do sleep 1; done

  head -n "$(wc -l < journal)" journal > whole-orders
  { orders snapshot whole-orders; echo end; } > snapshot.new
  mv snapshot.new snapshot
  rm journal whole-orders
}

case ${1:-} in
  work)
    take_order 2 nuts
    take_order 3 washers
    checkpoint
    take_order 4 rivets
    ;;
  recover) recover ;;
  check) orders snapshot | sed 's/ .*//; s/^/has order-/' ;;
  *) echo "usage: store work | recover | check" >&2; exit 2 ;;
esac
