# What the scripts in this folder share. Each reads it in, and it isn't run by itself.

# A check's own streams are often redirected, so a failure is reported on a copy of standard error.
exec 3>&2

fail() { echo "$1" >&3; exit 1; }

# Takes an exit code, and then the program's arguments.
expect_exit() {
  expected_code=$1
  shift
  code=0
  "$PROGRAM" "$@" || code=$?
  [ "$code" = "$expected_code" ] || fail "$*: expected exit code $expected_code, but got $code"
}

# Takes a number of cores, and then the arguments for expect_exit.
on_cores() (
  export STET_CORES="$1"
  shift
  expect_exit "$@"
)

# Takes a file, and some text that has to be in it.
expect_text() {
  grep -qF -- "$2" "$1" || fail "expected '$2' in $1, but got: $(cat "$1")"
}

# Takes the program's arguments, and stops reading its output after one line. The shell ignores a
# failure early in a pipeline, so `rm` checks that there wasn't one.
expect_closed_pipe() {
  { expect_exit 141 "$@"; : > ended; } | head -n 1 > /dev/null
  rm ended
}

# Writes the file large, a session of about 100 MB, which is far larger than any buffer.
generate_large() { expect_exit 0 generate --frames 55000 --out large; }

# Writes the file cut, a session of 500 frames and about 250,000 samples, which takes 28 batches.
# It has lost 100 bytes at each of the offsets, which are in rising order.
generate_cut() {
  expect_exit 0 generate --frames 500 --out whole
  kept_from=0
  for offset in "$@"; do
    head -c "$offset" whole | tail -c +$((kept_from + 1))
    kept_from=$((offset + 100))
  done > cut
  tail -c +$((kept_from + 1)) whole >> cut
}
