# Notes

## Rules that must always hold

1. Every word comes out once, whole, in order and with its emphasis.
2. By measured width, the lines never narrow and then widen again. Three lines or more also taper, which
   means that some line is wider than both the top and the bottom line, unless no breaks of that speech
   could do that. One line or two are always allowed, whichever is wider. The size ends with
   ` (too brief to taper)` exactly when the printed lines don't taper.
3. Every corner of every line is inside the padded oval, at the size that's printed. The padded oval is
   the balloon with the padding taken off its top, bottom, left and right.
4. No layout that rule 2 allows fits a smaller balloon of the letterer's proportions, before any rounding
   to a step. A step makes the width and the height whole numbers of steps, each less than one step above
   what the lines need. At any one ratio, it changes only the size.
5. A character that has no width is reported, and never guessed at. The report names just the missing
   characters, each in the face that's missing.
6. A speech of more than 500 words is refused before any search, with its count and the limit. A mistake
   in the marks is reported ahead of that, and that ahead of the missing widths of rule 5.
7. Every speech of a script comes out once, in order, under its own whole label, exactly as it would
   alone at its winning ratio, or else nothing is printed. No speech goes on past a heading or a comment
   that has a colon, and no line that begins with `//`, indented or not, is ever lettered.
8. No balloon of a script exceeds its room, and none of its ratios that fits has less area. Both go by
   the size that's printed, which is the rounded one if there's a step.
9. One run reports all of a script's malformed lines, refused speeches and missing widths, before any
   search. Only if there are none does it report the speeches that no ratio fits, and then all of them.
10. Whether lines end in LF, CRLF or CR changes no answer and no message.

## Other rules that a user would notice

- Without `--script`, a blank line doesn't start another balloon.
- Neighboring lines of a taper may be equally wide.
- Each line is a box of its measured width and the full line height, and the stack is centered in the
  oval both ways. There's no kerning, and a hyphen isn't a place to break.
- A character is one Unicode code point. Capitals and small letters are separate, and a combining
  accent needs a width of its own, which may be 0.
- A speech of several words needs a width for each of its spaces, even one that ends up at a break.
- A character that's listed twice in the widths is refused, and so is a number that needs a fourth
  decimal place, which is never rounded.
- In a speech, a form feed ends a word too, but doesn't count toward the line number in a message. Other
  spaces and breaks, such as U+000B, U+2028 and U+3000, don't end a word, and need a width.
- An asterisk is a mark even with spaces on both sides, so `2 * 3 * 4` emphasizes the 3.
- Both inputs have to be UTF-8. Anywhere but at the start, U+FEFF is a character like any other.
- Brackets end at the first `]`. A tab in or after them is a mistake, and so is any spelling of the room
  but `max`, one space and `WxH`, such as `max 80 x 40` or `MAX 80X40`. A ratio may be listed twice.
- Several indented lines in a row with no speech above them get one message, at the first. It mentions
  the comment if one with a colon cut them off. But an indented `//` always gets its own message, even
  among them or below a malformed line.
- A script with no speech is refused with no line number, and only if it has no malformed line, which
  may have been meant as one.
- A mistake in the widths file, or a script that isn't UTF-8, is reported alone.
