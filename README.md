# Balloon Text Fitter

Breaks one speech of comic dialogue into centered lines for the smallest oval balloon. By your own
character widths, the lines are short at the top, widest in the middle and short at the bottom,
unless one or two lines do as well.

Build it with `stet release -o out/balloon`. Then:

    $ echo 'I TOLD YOU *NEVER* TO OPEN THAT DOOR, AND NOW WE ARE ALL IN TROUBLE!' |
        out/balloon --widths examples/widths.txt --line-height 9 --padding 4 --ratio 3:2
        I TOLD YOU
     *NEVER* TO OPEN
    THAT DOOR, AND NOW
      WE ARE ALL IN
         TROUBLE!

    balloon: 98.708 wide, 65.805 high

The speech comes from standard input, or from a file that you name. `--ratio` is the balloon's width
to its height, as in `3:2` (the default) or `1.5`. A terminal can't show your widths, so
`--show-widths` prints each line's beside it.

`--padding` is taken off the balloon's top, bottom, left and right, which leaves the padded oval that
holds the lines. Unless the balloon is a circle, the gap between the two is less than the padding on the
diagonals: by about 2% at 3:2, and by about 25 to 30% at 5:1. So with a padding of 4, a corner can come
within 3.9 of the outline at 3:2, and about 2.9 at 5:1 (2.8 around a single line that's 9 high). The more
of the balloon that's padding, the more is lost, up to 11% at 3:2 and 43% at 5:1.

Use any one unit for all lengths. Every number, the ratio's too, can have up to three decimal places and
be up to 1,000,000. The balloon's height is the least that works, to a thousandth, and its width is
rounded up to a thousandth. Neither can be over 1,000,000.

## The speech

- Put `*asterisks*` around emphasis, which may be part of a word or several words. Write `\*` for an
  asterisk and `\\` for a backslash. Each printed line has its own marks.
- Words end at spaces, tabs and line breaks, and get one space between them. That space is emphasized
  if the characters on both sides are. A no-break space keeps two words together.
- A speech can have up to 500 words, and two that a no-break space joins count as one. A longer one is
  refused with its count. A mistake in the marks is reported ahead of that, and missing widths after it.

## The widths

Each line has a character, its regular width and its emphasized width, as in
[examples/widths.txt](examples/widths.txt). You can leave out an emphasized width that you don't have.

    // A comment
    A       5.6  6.7
    space   2.6  2.9
    U+00A0  2.6

If the speech needs widths that you didn't give, it lists them all and prints no balloon.

## Brief speeches and ties

The smallest balloon among all the allowed layouts wins.

- **One line or two** are always allowed, whichever is wider. With the options above, `I LOVE YOU.`
  comes out as `I LOVE / YOU.`.
- **Three lines or more** never narrow and then widen again. They also have to taper, which means that
  some line is wider than both the top and the bottom line, unless no breaks of the speech could do
  that. None can if its first or last word is at least as wide as all the words between them.
- The size ends with ` (too brief to taper)` exactly when the printed lines don't taper. That includes
  every result of one or two lines.
- If several layouts fit the smallest balloon, the one with the fewest lines wins. Next comes the one
  that follows the oval most closely (the least sum of squares of each line's unused room), and then
  the one with the earliest breaks.

The exit code is 1 for a mistake in the speech or the widths or a balloon that's too large, 2 for a bad
option or an unreadable file, and 3 if the lines couldn't be written. If they go to a pipe that has been
closed, it ends quietly with 141, as other commands do.

## What's proved, and what's tested

Proved, for any speech, widths and options, from the speech's text to standard output (start at
src/lettering.stet):

- **Words.** The speech is read by the rules above for marks, escapes and gaps, which src/markup.stet
  spells out. Read by the same rules, the printed lines give every word once, whole, in order and with
  its emphasis. The output is those lines, their widths if you ask, and the size, with nothing else.
- **Widths.** The program has every width that a row of your file gives, in that character and face,
  and no other. A line's width is the sum of its characters' and spaces' widths, and a space is
  emphasized exactly when the characters on both sides are.
- **Missing widths.** A speech that needs a width you didn't give gets no balloon. The list has just
  the missing characters, each in the face that's missing, once and in the order that they appear.
- **Shape.** The lines never narrow and then widen again. On three lines or more, some line is wider than
  both the top and the bottom line, unless no breaks could do that.
- **The remark** about tapering is printed exactly when no printed line is wider than both of those.
- **Fit.** Every corner of every line is in or on the padded oval, and the balloon has your proportions.
- **Size.** No breaks that meet those rules fit a lower balloon of those proportions. So the balloon is
  never larger than if every speech that can taper had to.
- **Ties** are settled in the order above, for a speech of any length.
- **Refusals.** Once both files are read, a speech is refused only if it breaks a rule for marks, has no
  words or over 500, lacks a width or fits no balloon up to the limit. No part of a balloon is printed
  before that.
- **The word limit.** A speech of over 500 words is refused for that, with no search, unless its marks have
  a mistake. The refusal has the speech's count of words.
- Reading the marks and searching for the balloon never panic. Those steps, measuring and writing the
  report always come to an end, though there's no limit on how long that takes.

The proofs stop at these jobs, which are only tested:

- Reading the options and the two files, including the check for UTF-8 and the byte-order mark.
- Splitting the widths file into rows and columns, reading a character's name, and which files are refused.
- Reading a number, and writing a length's digits. It's proved which lengths are printed.
- How many spaces center each line in the terminal.
- The exit codes and the messages: their wording, their line numbers, which mistake they name, and how
  the count of words, its limit and the list of missing widths are written out.

The tests compare whole layouts with a fitter that tries every set of breaks on up to 12 words, and with
one that ranks every layout that fits on 25 to 40. They also compare all that the command prints with a
model's output, on drawn speeches, widths files and options.

That the other steps never panic isn't proved. Sums of widths are checked for overflow as the program
runs, which would stop it at a speech of over nine billion characters. The word limit doesn't rule that
out, since a word can be of any length.

Time grows much faster than the speech does. At 3:2, an ordinary speech of 500 words takes under a tenth of
a second, and one that ends in a scream of 80 letters a fifth. At 1:3 they take up to 4 s, and at 1:20
about 15 s. An enormous word is slower still: 500 words that end in one of 2,000 letters take two and a
half minutes at 3:2.
