# Balloon Text Fitter

This command is for comic letterers. You give it some dialogue and the widths of your own characters. It breaks the
dialogue into centered lines, and tells you the size of the smallest oval balloon that holds them. The lines are
short at the top, widest in the middle and short at the bottom, unless one or two lines do as well. It can letter
one speech or a whole script.

Build it with `stet release -o out/balloon`. The examples below run as shown from this folder.

## Letter a speech

Put `*asterisks*` around whatever is emphasized, and pass the speech on standard input or in a file that you name:

    $ echo 'I TOLD YOU *NEVER* TO OPEN THAT DOOR, AND NOW WE ARE ALL IN TROUBLE!' |
        out/balloon --widths examples/widths.txt --line-height 9 --padding 4 --ratio 3:2
        I TOLD YOU
     *NEVER* TO OPEN
    THAT DOOR, AND NOW
      WE ARE ALL IN
         TROUBLE!

    balloon: 98.708 wide, 65.805 high

Emphasis may cover part of a word or several words. Write `\*` for a real asterisk, and `\\` for a backslash. A
speech can have up to 500 words.

You have to give the first three of these options. Use any one unit, such as points, for all lengths.

- `--widths FILE` names the file of [your character widths](#write-your-widths).
- `--line-height LENGTH` is the height of each line.
- `--padding LENGTH` is the margin that's kept clear at the balloon's top, bottom, left and right.
- `--ratio W:H` is the balloon's width to its height, as in `3:2` (the default) or `1.5`.
- `--step LENGTH` rounds the balloon's width and height up to [whole steps](#sizes-in-whole-steps), such as half points.
- `--show-widths` prints each line's width beside it, since a terminal can't show your lettering.

If the printed lines aren't short, long and then short again, the size says so. That isn't a mistake, and one or two
lines always get the remark:

    $ echo 'I LOVE YOU.' | out/balloon --widths examples/widths.txt --line-height 9 --padding 4 --show-widths
    I LOVE   25.1
     YOU.    18.4

    balloon: 47.171 wide, 31.447 high (too brief to taper)

## Write your widths

Each line of the widths file has a character, its regular width and its emphasized width, with spaces or tabs between
them. [examples/widths.txt](examples/widths.txt) is a made-up hand of capitals that you can copy and change.

    // A comment, which may be indented
    A       5.6  6.7
    space   2.6  2.9
    U+00A0  2.6

List the space as `space`. Any character may be listed by its Unicode code, as the no-break space is here. You can
leave out an emphasized width that you don't have.

A width is never guessed. If the dialogue needs some that you didn't give, the command lists them all and prints no
balloon:

    $ echo 'Hi *there*' | out/balloon --widths examples/widths.txt --line-height 9 --padding 4
    balloon: no width was given for i (regular), t (emphasized), h (emphasized), e (emphasized), r (emphasized)

## Letter a script

With `--script`, the input is a script, and each of its speeches gets a balloon:

    $ cat examples/page.txt
    # PAGE 1
    // She's at the door.
    1. MARA: I TOLD YOU *NEVER*
      TO OPEN THAT!
    2. Joe (off) [3:2, 3:1, max 80x40]: UNBELIEVABLE!
    $ out/balloon --script examples/page.txt --widths examples/widths.txt --line-height 9 --padding 4
    # PAGE 1

    1. MARA:
      I TOLD
    YOU *NEVER*
      TO OPEN
       THAT!

    balloon: 71.009 wide, 47.339 high

    2. Joe (off):
    UNBELIEVABLE!

    balloon: 77.583 wide, 25.861 high (too brief to taper)

A speech begins with a label and a colon, and may go on over indented lines. A line that begins with `#` is a heading,
which is printed as it's written. One that begins with `//` is a comment, which isn't printed.

Brackets after a label list the ratios to try for that speech. They may also give its *room*, which is the most
width and height that its balloon may have, as in `max 80x40`. Of the balloons that fit the room, the one with the least
area wins.

If the script has mistakes, the command reports them with their line numbers, and prints no balloons.
[Scripts in detail](#scripts-in-detail) has the exact rules.

## Watch out for these

Each of these can give you a balloon that you didn't mean, with no warning.

- **Censored words are read as emphasis.** `SH*T! F*CK!` is read as `SHT! FCK!` with `T! F` emphasized, so its
  asterisks aren't measured. Escape them, as in `SH\*T! F\*CK!`.
- **A comma in brackets separates two ratios.** `[1,5]` tries 1:1 and 5:1, and doesn't mean 1.5. Write `[1.5]` or
  `[3:2]`.
- **A blank cell in the widths shifts the columns.** If a spreadsheet leaves a regular width blank, the emphasized
  width is taken for it. If the character's cell is blank or holds a real space, a row such as `  3 4` gives the
  digit 3 a width. Fill in every cell but the last, and list the space as `space`.
- **Joining scripts can hide a heading or a comment.** Some editors begin a file with an invisible byte-order mark,
  which is ignored only at the very start of the input. After `cat page1 page2`, a heading or a comment that follows
  the second file's mark is taken for a speech. It's lettered if it has a colon, as `# PAGE 2: ROOF` does, and is
  refused if it has none. Save your scripts as UTF-8 without a byte-order mark, or letter each file by itself.

## What's proved, and what's tested

Something that's proved holds for every input, since the compiler has checked it. Something that's only tested has
been tried on many inputs.

The proofs take your options, your widths and a script's ratios and rooms as the program has read them. That it
reads them correctly is [only tested](#only-tested), and so are its error messages.

### Proved for any speech

The claims start at src/lettering.stet.

- **Words.** The speech is read by [the rules](#speeches-in-detail) for asterisks, backslashes and where words
  end. Read by the same rules, the printed lines give every word once, whole, in order and with its emphasis. The
  output is those lines, their widths if you ask, and the size, with nothing else.
- **Widths.** A line's width is the sum of your widths for its characters and spaces, each regular or emphasized.
  A space is emphasized exactly when the characters on both sides are.
- **Missing widths.** A speech that needs a width you didn't give gets no balloon. The list has just the regular
  and emphasized widths that it lacks, once each and in the order that they appear.
- **Shape.** The lines never narrow and then widen again. On three lines or more, some line is wider than
  both the top and the bottom line, unless no breaks could do that.
- **The remark** about tapering is printed exactly when no line is wider than both the top and the bottom line.
- **Fit.** Every corner of every line is in or on the padded oval, at the size that's printed.
- **Size.** Before it's rounded to a step, the balloon has your proportions, to a thousandth. No smaller balloon
  of those proportions holds the speech in an allowed shape.
- **Ties** in that smallest balloon are settled in [the order below](#shape-and-ties).
- **Steps.** The printed width and height are the smallest balloon's, each rounded up to a whole number of steps,
  which adds less than one step. At any one ratio, a step moves no break. A step of 0.001 changes nothing.
- **Refusals.** Once the options and the files are accepted, a speech is refused only if it has a mistake in its
  marks, has no words or over 500, lacks a width, or needs a balloon whose rounded size is over the limit.
  No part of a refused speech's balloon is printed.
- **The word limit.** A speech of over 500 words is refused with its count, before any search. Only a mistake
  in its marks comes ahead of that.
- **No crash or endless search.** Reading the marks and searching for the balloon never crash. Lettering a speech
  always comes to an end, though there's no limit on how long that takes.

### Proved for any script

The claims start at src/comic.stet.

- **Reading.** No line is lost. Apart from blank lines and comments, each belongs to exactly one heading or speech,
  in order, or else the script is refused. A speech has its own label and brackets, and its dialogue is all that
  follows the colon and all its indented lines.
- **Labels.** A speech has its whole label, up to the first `[` or the first colon that isn't between two digits.
- **Headings and comments.** No speech goes on past a heading or a comment that has a colon. No line that begins
  with `//`, indented or not, is part of a speech.
- **Every speech, or nothing.** The output is each heading and each speech once and in order, with a blank
  line between each two, and nothing else. Under its label, a speech is lettered at its winning ratio, by all the
  rules above. No part of a refused script is printed.
- **Room.** No balloon exceeds its room. Of all the allowed layouts that fit the room at any of the speech's
  ratios, the printed one has the least area, and a tie goes to the ratio that's listed first. All of that goes
  by the rounded sizes.
- **Refusals.** Once the options and the files are accepted, a script is refused only if it has no speech, a line
  that's taken as malformed, a speech that would be refused alone for its marks, words or widths, or a speech that
  no ratio fits. Only the last of those comes after a search. That a well-formed line is never taken as malformed
  is only tested.

### Proved for any input

The claims are in src/endings.stet and src/inputs.stet.

- **Line endings.** Turning a file's line endings into LF gives the same text whether they're all LF, all CRLF
  or all CR, and no CR is left in a speech, a script or the widths once it's read. That the command's answers and
  messages are then the same, even if a file mixes its endings, is only tested.

### Only tested

The tests check that:

- The options and the two files are read correctly, including the options' defaults, the check for UTF-8 and the
  byte-order mark.
- The widths file is split into the right rows and columns, each character's name is understood, and the right files
  are refused. Given the rows, it's proved that each of their widths is kept and that none is made up.
- The ratios and the room in a speech's brackets are read correctly.
- A script's messages cover all its mistakes, in order, and list the right widths and sizes.
- Numbers are read correctly, and a length is written with the right digits. It's proved which lengths are printed.
- The right number of spaces centers each line in the terminal.
- The exit codes and the messages are right. That covers their wording, their line numbers, which mistake they
  name, and how the count of words, its limit and the list of missing widths are written out.

The tests compare whole layouts with a fitter that tries every set of breaks on up to 12 words, and with
one that ranks every layout that fits on 25 to 40. They also compare all that the command prints with a
model's output, on drawn speeches, widths files and options. What a drawn script prints is compared, byte for
byte, with what its speeches print alone.

Apart from reading the marks and the search, it isn't proved that the program never crashes. Sums of widths
are checked for overflow as it runs, which would stop it at a speech of over nine billion characters. The word
limit doesn't rule that out, since a word can be of any length.

## The fine print

### Speeches in detail

- Each printed line opens and closes its own emphasis. `**`, an emphasis that's never closed and a backslash before
  anything but `*` or `\` are refused.
- Words end at spaces, tabs and line breaks, and get one space between them. That space is emphasized
  if the characters on both sides are. A no-break space keeps two words together.
- A speech needs at least one word. One of over 500 is refused with its count, where two words that a no-break space
  joins count as one. A mistake in the marks is reported ahead of that, and missing widths after it.

### Shape and ties

The smallest balloon among all the allowed layouts wins.

- **One line or two** are always allowed, whichever is wider.
- **Three lines or more** never narrow and then widen again. They also have to taper, which means that
  some line is wider than both the top and the bottom line, unless no breaks of the speech could do
  that. None can if its first or last word is at least as wide as all the words between them.
- The size ends with ` (too brief to taper)` exactly when the printed lines don't taper. That includes
  every result of one or two lines.
- If several layouts fit the smallest balloon, the one with the fewest lines wins. Next comes the one
  that follows the oval most closely (the least sum of squares of the width that each line leaves unused),
  and then the one with the earliest breaks.

### Scripts in detail

Each line is the first of these that it matches:

- A line that has only spaces and tabs is skipped.
- One that begins with `//` is a comment, and isn't printed. If it has a colon anywhere, it ends the speech above,
  since it may be a speech that you cut. One with no colon may stand inside a speech.
- One that begins with `#` and then directly a digit (0 to 9) is malformed. Write a heading as `# 1`, or a label
  as `FAN #1`.
- Any other that begins with `#` is a heading. It ends the speech above, and is printed as written. So an
  unindented `#BLESSED` is a heading, even if you meant it as dialogue.
- One that has `//` straight after an indent of spaces or tabs is malformed, since it could be a comment or
  dialogue. Remove the indent, or join it to the line above. Elsewhere in dialogue, `//` is lettered.
- Any other that begins with a space or a tab goes on with the speech above. It's a mistake if there's none
  since the start, the last heading or the last comment with a colon. An indented `#1` is dialogue, and so is
  an indented `JOE: NO!`, even if you meant it as a speech.
- Any other has to start a speech: a label, optional brackets, a colon and dialogue. The label is all
  before the first `[` or `:`, without trailing spaces and tabs. It can't be empty, and may repeat. A colon
  with a digit directly on both sides doesn't end it, so `CAPTION (10:30 PM): LATER` letters `LATER`,
  and `GUARD 2:10 MINUTES!` needs a space after its colon.

Labels and headings have no marks and need no widths. Each speech's dialogue is read by itself, by the
rules above. A script may have any number of speeches, but needs one. A malformed line ends the speech
above, and the dialogue that's indented below it isn't read.

**Brackets** hold items in any order, with commas between: ratios as `--ratio` takes them, and at most one
`max WxH`, the room, with two lengths above 0. Spaces may surround an item and follow the brackets. With no
ratio listed, `--ratio` applies. Each ratio gives its smallest balloon, which fits if it's within the size
limit and is no wider or higher than the room. Of those that fit, the least width times height wins, and
then the first listed. Under its label, a speech prints just what it would alone at that ratio.

With `--step`, all of that goes by the rounded sizes, and so does the message below. So a step can change which
ratio wins, and with it the lines, or leave none that fits: a width of 77.583 fits a room that's 77.9 wide, but
not once it's rounded to 78.

**Mistakes** are all reported at once, in order and with `line N of the script`, and nothing is printed.
First come the malformed lines, and the speeches with a mistake in their marks, no words or too many, with
one message each. N is where the speech starts, or for marks, where the mistake is. A last message lists
the widths that the other speeches lack. Only if there's none of those, each speech that no ratio fits is
reported, as Joe's would be with `max 70x40`:

    balloon: line 5 of the script: no ratio fits in 70x40: 3:2 needs 69.81 wide, 46.54 high; 3:1 needs 77.583 wide, 25.861 high

### Numbers and padding

Every number, the ratio's too, can have up to three decimal places and be up to 1,000,000. The balloon's height is the
least that works, to a thousandth, and its width is rounded up to a thousandth. Neither can be over 1,000,000.

`--padding` is taken off the balloon's top, bottom, left and right, which leaves the padded oval that
holds the lines. Unless the balloon is a circle, the gap between the two is less than the padding on the
diagonals: by about 2% at 3:2, and by about 25 to 30% at 5:1. So with a padding of 4, a corner can come
within 3.9 of the outline at 3:2, and about 2.9 at 5:1 (2.8 around a single line that's 9 high). The more
of the balloon that's padding, the more is lost, up to 11% at 3:2 and 43% at 5:1.

### Sizes in whole steps

`--step LENGTH` rounds the width and the height up to a whole number of steps, each by itself, which may
shift the proportions. With `--step 0.5`, the first example's balloon is `99 wide, 66 high`, and with `--step 5`
it's `100 wide, 70 high`. A size that's already in whole steps stays as it is. The step has to be above 0, and the
default of 0.001 rounds nothing.

At any one ratio, the lines, their widths and the remark about tapering are the same with any step. The limit
of 1,000,000 applies to the rounded size.

### Line endings

In a speech, a script and the widths alike, a line ends at LF, CRLF or a CR alone, and messages count lines
that way.

### Exit codes

The exit code is 1 for a mistake in the speech, the script or the widths or a balloon that's too large, 2
for a bad option or an unreadable file, and 3 if the lines couldn't be written. If they go to a pipe that
has been closed, it ends quietly with 141, as other commands do.

### Speed

Time grows much faster than the speech does. At 3:2, an ordinary speech of 500 words takes under a tenth of
a second, and one that ends in a scream of 80 letters a fifth. At 1:3 they take up to 4 s, and at 1:20
about 15 s. An enormous word is slower still: 500 words that end in one of 2,000 letters take two and a
half minutes at 3:2.

A script takes as long as its speeches would alone at each of their ratios. With up to 30 words and three
ratios each, 500 speeches take under a tenth of a second, and 50,000 take 6 s and about 100 MB.
