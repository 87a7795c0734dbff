#!/bin/sh
# Stops the built program partway, and checks that it leaves nothing behind.
set -eu

# One record of a terabyte, which takes no disk space but far too long to read.
dd if=/dev/null of=in bs=1048576 seek=1048576 2> /dev/null
mkdir results
echo old > results/out

"$PROGRAM" in --out results/out 2> err &
pid=$!

# Wait for the unfinished output to appear beside the old one.
tries=0
while [ "$(ls -A results)" = out ] && [ "$tries" -lt 200 ]; do
  tries=$((tries + 1))
  sleep 0.1
done

kill -TERM "$pid"
code=0
wait "$pid" || code=$?
rm in
[ "$code" = 143 ] || { echo "expected it to end by SIGTERM, but got $code: $(cat err)"; exit 1; }
[ "$(ls -A results)" = out ] || { echo "left behind: $(ls -A results)"; exit 1; }
[ "$(cat results/out)" = old ]
