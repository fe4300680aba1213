#!/bin/sh
# Interrupts a run whose sample has so many files that removing it takes a while. It needs a few
# minutes and 6 GB of disk. Run it as `PROGRAM=/path/to/willitfit slow/large_folder.sh`.
set -eu

work=$(mktemp -d)
trap 'rm -rf "$work"' EXIT
cd "$work"
mkdir texts scratch
for part in $(seq 700); do
  mkdir "texts/$part"
  seq 1000 | split --lines=1 --suffix-length=3 - "texts/$part/"
done

TMPDIR=$work/scratch "$PROGRAM" --smallest 700000 texts sh -c 'touch started; sleep 50' {sample} &
tool=$!
while [ ! -e started ]; do
  kill -0 "$tool"
  sleep 1
done

kill -TERM "$tool"
code=0
wait "$tool" || code=$?
[ "$code" = 143 ]
[ -z "$(ls -A scratch)" ] || { echo "a sample was left behind"; exit 1; }
echo passed
