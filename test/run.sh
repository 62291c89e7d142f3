#!/bin/sh
# Runs the built program, $PROGRAM, on a pipe, on the longest speech and on overlong ones.
set -eu
. "$(dirname "$0")/words.sh"

printf 'space 2.6 2.9\nI 2.2 2.8\nA 5.6 6.7\nW 7.6 9\n' > widths

# At 2:1, a line of 9 by 6 touches an oval of 15 by 7.5.
printf '*W*\n\nballoon: 15 wide, 7.5 high (too brief to taper)\n' > expected
echo '*W*' | "$PROGRAM" -w widths -l 6 -p 0 -r 2:1 > out
diff expected out

code=0
echo 'AB' | "$PROGRAM" -w widths -l 6 -p 0 > out 2> err || code=$?
[ "$code" = 1 ]
[ ! -s out ]
grep -qF 'no width was given for B (regular)' err

if [ -w /dev/full ]; then
  code=0
  echo 'A' | "$PROGRAM" -w widths -l 6 -p 0 > /dev/full 2> err || code=$?
  [ "$code" = 3 ]
  grep -qF 'the output is incomplete' err
fi

# A pipe that nobody reads ends it quietly.
mkfifo pipe
code=0
(exec 3<> pipe 4> pipe 3<&-; echo 'A' | "$PROGRAM" -w widths -l 6 -p 0 >&4 2> err) || code=$?
[ "$code" = 141 ]
[ ! -s err ]

# One word of 73 million letters, each as wide as can be, is refused like any other that's too large.
echo 'A 1000000' > widest
code=0
head -c 73000000 /dev/zero | tr '\0' A | "$PROGRAM" -w widest -l 6 -p 0 > out 2> err || code=$?
[ "$code" = 1 ]
[ ! -s out ]
grep -qF 'the balloon would be more than 1000000 units' err

# A speech that's far too long is refused with its count, and its first 500 words are lettered.
words 200000 > overlong
code=0
"$PROGRAM" overlong -w widths -l 9 -p 4 > out 2> err || code=$?
[ "$code" = 1 ]
[ ! -s out ]
grep -qF 'the speech has 200000 words, and the limit is 500' err

head -n 500 overlong > longest
"$PROGRAM" longest -w widths -l 9 -p 4 > out
sed '/^$/,$d' out | tr -s ' ' '\n' | sed '/^$/d' | diff longest -
tail -n 1 out | grep -q '^balloon: [0-9.]* wide, [0-9.]* high$'
