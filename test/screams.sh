#!/bin/sh
# Runs the built program, $PROGRAM, on speeches whose balloon is decided by their shape. Such a
# balloon has room to spare, so there are a great many ways to break the lines.
set -eu
. "$(dirname "$0")/words.sh"

printf 'space 2.6\nI 2.2\nA 5.6\nW 7.6\n' > widths

# Fits 160 words, with a scream of 80 letters as word number $1. The other arguments are options.
fit() {
  words 160 | awk -v scream="$1" '{
    while (NR == scream && length($0) < 80) $0 = $0 "A"
    print
  }' > speech
  echo "scream at word $*"
  shift

  # The limit is in seconds of processor time, so a busy machine doesn't fail it.
  (ulimit -t 10 && "$PROGRAM" speech -w widths -p 4 "$@" > out)
  sed '/^$/,$d' out | tr -s ' ' '\n' | sed '/^$/d' | diff speech -
  tail -n 1 out | grep -q '^balloon: [0-9.]* wide, [0-9.]* high$'
}

# Word 0 is no scream at all. A line height of 0.1 is what a mix-up of units gives.
for at in 0 1 2 80 159 160; do
  for ratio in 3:1 3:2 1:3 1:20; do
    fit "$at" -l 9 -r "$ratio"
  done

  fit "$at" -l 0.1
done
