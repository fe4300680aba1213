#!/bin/sh
# Interrupts a split that has written so many files that removing them takes a while, and then lets
# one finish. It needs a few minutes and 6 GB of disk. Run it as
# `PROGRAM=/path/to/willitfit slow/large_split.sh`.
set -eu

work=$(mktemp -d)
trap 'rm -rf "$work"' EXIT
cd "$work"
mkdir texts kept
for part in $(seq 700); do
  mkdir "texts/$part"
  seq 1000 1999 | split --lines=1 --suffix-length=3 - "texts/$part/"
done

set -- --split kept/parts --smallest 1000 --largest 1000 texts true {sample}
"$PROGRAM" "$@" &
tool=$!
until [ -n "$(find kept -maxdepth 3 -name part-500)" ]; do
  kill -0 "$tool"
  sleep 0.2
done

kill -TERM "$tool"
code=0
wait "$tool" || code=$?
[ "$code" = 143 ]
[ -z "$(ls -A kept)" ] || { echo "an unfinished folder was left behind"; exit 1; }

"$PROGRAM" "$@" | grep -x 'Wrote 700 parts to kept/parts.'
[ "$(find kept/parts -type f | wc -l)" = 700000 ]
echo passed
