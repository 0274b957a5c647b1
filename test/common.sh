# Helpers for the scripts in this folder, which run the built $PROGRAM in an empty folder.

die() {
  echo "FAILED: $*"
  exit 1
}

# Runs the program, saves what it prints in the files out and err, and checks its exit code.
expect_exit() {
  expected=$1
  shift
  code=0
  "$PROGRAM" "$@" > out 2> err || code=$?
  [ "$code" = "$expected" ] || die "$*: exit code $code, and not $expected: $(cat out err)"
}

expect_text() {
  grep -qF -- "$2" "$1" || die "expected '$2' in $1, but got: $(cat "$1")"
}

expect_same() {
  [ "$1" = "$2" ] || die "expected '$2', but got '$1'"
}
