#!/bin/sh
# Tests the output and exit codes of the built program, $PROGRAM. It runs in an empty folder.
set -eu

# Runs a command, saves what it prints in the files out and err, and checks its exit code.
expect_exit() {
  expected_code=$1
  shift
  code=0
  "$@" > out 2> err || code=$?
  if [ "$code" != "$expected_code" ]; then
    echo "$*: expected exit code $expected_code, but got $code: $(cat err)"
    exit 1
  fi
}

expect_text() {
  grep -qF -- "$2" "$1" || { echo "expected '$2' in $1, but got: $(cat "$1")"; exit 1; }
}

printf 'a\nb\na\n' > in
printf 'a\nb\n' > expected
expect_exit 0 "$PROGRAM" in
diff expected out

mkdir temp
expect_exit 0 "$PROGRAM" in --out saved --temp-dir temp
diff expected saved
rmdir temp  # This fails if anything was left behind.

expect_exit 1 "$PROGRAM" missing
expect_text err 'no such file or folder'

mkfifo pipe
expect_exit 1 "$PROGRAM" pipe
expect_text err "it's a pipe"

# A link is followed even if it leads out of every temporary folder.
ln -s /etc data
"$PROGRAM" /etc/passwd > users
expect_exit 0 "$PROGRAM" data/passwd -T .
diff users out

# A stream that leads to the input leaves it as it was, whatever its name and size.
: > own
ln own hard
ln -s own soft
seq 500000 > long
for source in in long; do
  cat "$source" > own
  for name in own hard soft; do
    for redirection in '>>' '1<>' '-o /dev/stdout >>' '-o /dev/fd/1 1<>' '-o /dev/fd/3 3>>'; do
      expect_exit 1 sh -c "\"\$PROGRAM\" own $redirection $name"
      cmp "$source" own
    done
  done
done

# That holds even if the temporary folder is the one that /dev/stdout is in.
cat in > own
expect_exit 1 sh -c '"$PROGRAM" own -T /dev >> own'
expect_text err 'standard output is the input'
cmp in own

# Nor can the list go there, even by --out.
cat in > own
for name in own hard soft; do
  for redirection in '-o' '>>' '1<>' '-o /dev/stdout >>' '-o /dev/fd/3 3>>'; do
    expect_exit 1 sh -c "\"\$PROGRAM\" --dropped own $redirection $name"
    expect_text err 'it has to be another file'
    cmp in own
  done
done

# Such a file says that it's empty, and mustn't be taken at its word.
if [ -e /proc/version ]; then expect_exit 1 "$PROGRAM" /proc/version; fi

expect_exit 0 "$PROGRAM" --help
expect_text out usage
