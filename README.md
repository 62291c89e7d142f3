# Balloon Text Fitter

Breaks one speech of comic dialogue into centered lines for the smallest oval balloon. By your own
character widths, the lines are short at the top, widest in the middle and short at the bottom.

Build it with `stet release -o out/balloon`. Then:

    $ echo 'I TOLD YOU *NEVER* TO OPEN THAT DOOR, AND NOW WE ARE ALL IN TROUBLE!' |
        out/balloon --widths examples/widths.txt --line-height 9 --padding 4 --ratio 3:2
        I TOLD YOU
     *NEVER* TO OPEN
    THAT DOOR, AND NOW
      WE ARE ALL IN
         TROUBLE!

    balloon: 98.708 wide, 65.805 high

The speech comes from standard input, or from a file that you name. `--ratio` is the balloon's width
to its height, as in `3:2` (the default) or `1.5`. `--padding` is taken off each side of the balloon,
which leaves the padded oval that holds the lines. A terminal can't show your widths, so
`--show-widths` prints each line's beside it.

Use any one unit for all lengths, with up to three decimal places. The balloon's height is the least
that works, to a thousandth, and its width is rounded up to a thousandth. Neither can be over 1,000,000.

## The speech

- Put `*asterisks*` around emphasis, which may be part of a word or several words. Write `\*` for an
  asterisk and `\\` for a backslash. Each printed line has its own marks.
- Words end at spaces, tabs and line breaks, and get one space between them. That space is emphasized
  if the characters on both sides are. A no-break space keeps two words together.

## The widths

Each line has a character, its regular width and its emphasized width, as in
[examples/widths.txt](examples/widths.txt). You can leave out an emphasized width that you don't have.

    // A comment
    A       5.6  6.7
    space   2.6  2.9
    U+00A0  2.6

If the speech needs widths that you didn't give, it lists them all and prints no balloon.

## Brief speeches and ties

- A speech is **too brief to taper** if it has fewer than three words, or its first or last word is at
  least as wide as all the words between them. It gets the smallest balloon whose lines never narrow and
  then widen again, and the last line of the output says so.
- If several layouts fit the smallest balloon, the one with the fewest lines wins. Next comes the one
  that follows the oval most closely (the least sum of squares of each line's unused room), and then
  the one with the earliest breaks.

The exit code is 1 for a mistake in the speech or the widths or a balloon that's too large, 2 for a bad
option or an unreadable file, and 3 if the output couldn't be written.

## What's proved, and what's tested

Proved, for any words and widths once they've been read (src/fitting.stet and src/measuring.stet):

- The breaks put every word on exactly one line, in order.
- The lines never narrow and then widen again. Some line is wider than both the top and the bottom
  line, unless no breaks could do that.
- Every corner of every line is in or on the padded oval, and the balloon has your proportions.
- No breaks that meet those rules fit a lower balloon of those proportions. A speech is refused as too
  large only if no balloon up to the limit holds it.
- A word's width is the sum of its characters' widths, and measuring fails exactly when one is missing.

Only tested: reading the options, the widths and the emphasis marks, which spaces are emphasized, the
list of missing widths, printing the lines and the size, and settling ties. The tests compare whole
layouts with a fitter that tries every possible set of breaks. That the program always finishes without
a panic isn't proved either.

At 3:2, an ordinary speech of 200 words takes a few milliseconds, 2,000 words a third of a second and
5,000 about 15 s. Hundreds of words in a very tall balloon, or with one enormous word, can take from
seconds to minutes.
