#!/bin/sh
# Tests the output and exit codes of the built program, $PROGRAM. It runs in an empty folder.
set -eu

# Runs a command, saves what it prints in the files out and err, and checks its exit code.
expect_exit() {
  expected_code=$1
  shift
  code=0
  "$@" > out 2> err || code=$?
  if [ "$code" != "$expected_code" ]; then
    echo "$*: expected exit code $expected_code, but got $code: $(cat err)"
    exit 1
  fi
}

expect_text() {
  grep -qF -- "$2" "$1" || { echo "expected '$2' in $1, but got: $(cat "$1")"; exit 1; }
}

printf 'a\nb\na\n' > in
printf 'a\nb\n' > expected
expect_exit 0 "$PROGRAM" in
diff expected out

mkdir temp
expect_exit 0 "$PROGRAM" in --out saved --temp-dir temp
diff expected saved
rmdir temp  # This fails if anything was left behind.

expect_exit 1 "$PROGRAM" missing
expect_text err 'no such file or folder'

mkfifo pipe
expect_exit 1 "$PROGRAM" pipe
expect_text err "it's a pipe"

# A link is followed even if it leads out of every temporary folder.
ln -s /etc data
"$PROGRAM" /etc/passwd > users
expect_exit 0 "$PROGRAM" data/passwd -T .
diff users out

# Tries to write into the input, which is `own`, by each of its names. The arguments are what comes
# before that name, and part of the message.
expect_input_kept() {
  for source in in long; do
    cat "$source" > own
    for name in own hard soft; do
      expect_exit 1 sh -c "\"\$PROGRAM\" $1 $name"
      expect_text err "$2"
      cmp "$source" own
    done
  done
}

: > own
ln own hard
ln -s own soft
seq 500000 > long

# No stream can change the input, even if the temporary folder is the one that /dev/stdout is in.
for way in '>>' '1<>' '-T /dev >>'; do
  expect_input_kept "own $way" 'standard output is the input'
done

for way in '-o /dev/stdout >>' '-o /dev/fd/1 1<>' '-o /dev/fd/3 3>>'; do
  expect_input_kept "own $way" "it's a pipe or a device"
done

# Nor can the list go there, even by --out.
for way in '-o' '>>' '1<>' '-o /dev/stdout >>' '-o /dev/fd/3 3>>'; do
  expect_input_kept "--dropped own $way" 'it has to be another file'
done

# Such a file says that it's empty, and mustn't be taken at its word.
if [ -e /proc/version ]; then expect_exit 1 "$PROGRAM" /proc/version; fi

expect_exit 0 "$PROGRAM" --help
expect_text out usage
