# Notes

## Open questions about the spec

- **Must the top and bottom lines be strictly shorter than the widest?** We take "short at the top,
  widest in the middle and short again at the bottom" to mean yes. So a speech that can taper always
  does, on three lines or more, even where two lines or a wedge would fit a smaller balloon. The
  widest line may be any inner line, and neighbors may be equally wide. The alternative is to forbid
  only dips. With the sample widths at 3:2, that would shrink about 1 in 14 speeches of three to eight
  words: "I LOVE YOU" would be 31.4 high and not 36.8.
- **What is "the padded oval"?** We take it to be the balloon with the padding taken off its top,
  bottom, left and right. The preferred proportions apply to the balloon itself. On the diagonals of
  a stretched oval, the gap between the two is less than the padding. With a padding of 4, a corner
  can come within 3.9 of the outline at 3:2, 3.4 at 3:1 and 2.9 at 5:1. The alternative is to keep the
  full padding all the way around, which makes stretched balloons larger.
- **Is there a longest speech?** We set no limit, so a whole script that's given by mistake can run for
  many minutes (README.md has times). The alternative is to refuse one of over, say, 1,000 words. That
  would also rule out the overflow at nine billion characters.

## Rules that must always hold

1. Every word comes out once, whole, in order and with its emphasis.
2. By measured width, the lines never narrow and then widen again.
3. The top and bottom lines are shorter than the widest, unless no breaks can make them so.
4. Every corner of every line is inside the padded oval, at the size that's printed.
5. No other breaks that keep this silhouette fit a smaller balloon of my proportions.
6. A character that I gave no width for is reported, and never guessed at. The report names just the
   missing characters, each in the face that's missing.

## Other rules that a user would notice

- One run fits one speech. A blank line doesn't start another balloon, and an empty speech is refused.
- Each line is a box of its measured width and the full line height, and the stack is centered in the
  oval both ways. There's no kerning, and a hyphen isn't a place to break.
- A character is one Unicode code point. Capitals and small letters are separate, and a combining
  accent needs a width of its own, which may be 0.
- A speech of several words needs a width for each of its spaces, even one that ends up at a break.
- `**`, an emphasis that's never closed and a backslash before anything but `*` or `\` are refused.
- A character that's listed twice in the widths is refused, and so is a number that needs a fourth
  decimal place, which is never rounded.
- A row of the widths may be indented, so a space has to be listed as `space` or `U+0020`. A row that
  begins with a real space, as in `  3 4`, gives the digit 3 a width.
- In a speech, a carriage return or a form feed ends a word too, but only a line feed counts toward the
  line number in a message. Other spaces and breaks, such as U+000B, U+2028 and U+3000, don't end a
  word, and need a width.
- An asterisk is a mark even with spaces on both sides, so `2 * 3 * 4` emphasizes the 3.
- Both inputs have to be UTF-8. A byte-order mark at the start is ignored. Anywhere else, U+FEFF is
  a character like any other.
