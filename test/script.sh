#!/bin/sh
# Runs the built program, $PROGRAM, on long scripts.
set -eu
. "$(dirname "$0")/words.sh"

printf 'space 2.6\nI 2.2\nA 5.6\nW 7.6\n' > widths

# Letters standard input. The limit is in seconds of processor time, so a busy machine doesn't fail it.
letter() {
  (ulimit -t 30 && "$PROGRAM" --script -w widths -l 9 -p 4 "$@" > out 2> err)
}

refuse() {
  code=0
  letter || code=$?
  [ "$code" = 1 ]
  [ ! -s out ]
}

# 2,000 speeches of up to 30 words, and every 500th of 500 words, at three ratios each.
words 40000 > supply
awk 'BEGIN {
  for (speech = 1; speech <= 2000; speech++) {
    print speech " [1:1, 3:2, 3:1, max 900x900]:"
    for (count = speech % 500 ? speech % 30 + 1 : 500; count > 0; count--) {
      if ((getline word < "supply") != 1) exit 1
      print " " word
    }
  }
}' > script
letter < script
sed 's/ \[.*\]//; s/^ //' script > expected
grep -v '^balloon: ' out | tr -s ' ' '\n' | sed '/^$/d' | diff expected -
[ "$(grep -c '^balloon: ' out)" = 2000 ]

# With a step, every one of those sizes is on the grid.
letter --step 0.5 < script
grep -v '^balloon: ' out | tr -s ' ' '\n' | sed '/^$/d' | diff expected -
[ "$(grep -cE '^balloon: [0-9]+(\.5)? wide, [0-9]+(\.5)? high' out)" = 2000 ]

# However many mistakes there are, each has its line.
seq 100000 > expected
sed 's/$/: *A/' expected | refuse
cut -d ' ' -f 3 err | diff expected -
sed 's/$/ [max 1x1]: A/' expected | refuse
cut -d ' ' -f 3 err | diff expected -

# One speech may go on for any number of lines.
{ echo 'A:'; sed 's/.*/ A/' expected; } | refuse
grep -qF 'line 1 of the script: the speech has 100000 words, and the limit is 500' err

# Lines that end in a carriage return alone are counted too, and each doubtful one is reported.
awk 'BEGIN { for (count = 0; count < 25000; count++) printf "#1 A: A\r //\rAT 1:00\r\t//\r" }' | refuse
cut -d ' ' -f 3 err | diff expected -

# So is the rest of every speech that's cut.
awk '{ printf "A: A\r// W: I\r A\r" }' expected | refuse
seq 3 3 300000 > expected
cut -d ' ' -f 3 err | diff expected -
