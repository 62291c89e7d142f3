# Reviews

The owner has since decided all twelve cases below. The bare CR in 1 is mended, and so are 5, 8, 9 (where a digit
follows the `#`) and 10. The others stay as they are.

## 2027-01-06, at 75f6909

**No bug found.**

### What I tried

All of this ran on the built program.

- The 24 given cases pass.
- 4,000 random speeches and scripts agree with a separate fitter that tries every set of breaks on up to 9
  words. I compared the lines, their widths, the sizes, the remark and the messages for what doesn't fit. They
  had ties, widths of 0, emphasis inside words, escapes, CRLF, comments inside a speech, steps, several ratios,
  rooms that fit exactly or miss by 0.001, and balloons over the size limit.
- Steps, ratios and widths at and past their limits, and odd spellings of them.
- Dialogue that looks like a label, a heading or brackets, control characters, a script cut short at each byte,
  two scripts joined, and a script's output given back as input.
- 50,000 mistakes in one script, and 3,000 missing widths. No message is dropped or cut.
- A link, pipes, a folder, a missing file, a full disk, and a reader or a writer that stalls for 35 s.
- Speeches of 500 words at 1:20 to 20:1, with very long words at the start, in the middle and at the end.

### For the owner to decide

README.md or NOTES.md allows each of these, so none is counted as a bug, but each could hurt. The runs use
`-w examples/widths.txt -l 9 -p 4`. The first five exit with 0 and give no warning.

1. **One speech can end up in another's balloon.** With `--script`, `MARA: HI\rJOE: NO!\r` (lines that end in a
   bare CR) gives one balloon, Mara's, with `HI JOE: / NO!`. So does `MARA: HI\n JOE: NO!\n`, with one stray
   space. The space can't be told from a real indent. Should a bare CR be refused?
2. **Joining files that have byte-order marks can add a balloon.** Take `cat page1 page2`, where page2 begins
   with a mark and then `# PAGE 2: ROOF`. That heading becomes a speech, with a balloon for `ROOF`. A comment
   there, `// NOTE: CUT THIS`, is lettered too. A plain `# PAGE 2` is refused for lacking a colon, though it looks
   right in an editor. Should a mark at the start of any line be ignored, or named as the mistake?
3. **Two censored words lose their asterisks.** `SH*T! F*CK!` is read as `SHT! FCK!`, with `T! F` emphasized. It
   prints `SH*T!* / *F*CK!` at 43.989 wide, where the words as meant need 45.015. Writing `\*` avoids it. Should
   an emphasis that opens inside one word and closes inside another get a warning?
4. **A decimal comma in brackets lists two ratios.** `A [1,5]: HI THERE YOU` tries 1:1 and 5:1, and gives a circle
   of 39.591, where `[1.5]` gives 54.197 by 36.131. `--ratio 1,5` is refused. Should this be?
5. **An indented comment is lettered.** `MARA: HI\n  // CUT THIS\n` gives `HI // CUT` and `THIS`, if the widths
   list `/`. Should it be skipped or refused?
6. **A long speech that ends in a very long word is slow.** 499 ordinary words and then 300 `A`s take 19 s at 3:2
   and 77 s at 1:3, where 500 ordinary words take 0.03 s and 0.8 s. No real balloon is likely to hold that.
7. **A step can put a balloon over the size limit,** which is the open question in NOTES.md. A word that's 699,999
   wide is refused as too large with `--step 600000`, and the message doesn't mention the step.

## 2027-01-06, at d283543

**No bug found.** This review looked where the one above didn't.

### What I tried

All of this ran on the built program.

- 10,000 random scripts, nearly all with mistakes, agree with a separate reader on each message's kind, line
  number and order, and on the list of missing widths.
- 5,000 random widths files, with codes, non-ASCII characters, repeats, tabs, CRLF and odd numbers. A separate
  reader differed on 28, each with a line of just U+00A0, U+200B or U+3000. The program skips that as blank,
  which does no harm.
- Odd file names, repeated options, widths from a pipe, closed input and output, a terminal, input that comes a
  byte at a time, a script replaced during a run, and an interrupt while it reads or searches.
- Speeches of 60 to 500 words that are all alike, alternate, shrink or have two screams, and extreme line heights
  and paddings. The slowest took 8 s, for 500 words at a line height of 0.01.
- 2 million words, a word of 20 million letters, 500,000 headings or indented lines, 20,000 ratios for one speech,
  and 50,000 speeches that don't fit. Each took under 2 s.
- The real distance from the corners to the outline, in 20 balloons. None is less than README.md says.

### For the owner to decide

README.md or NOTES.md allows each of these too. Each exits with 0 and gives no warning. The options are as above,
and 8 to 10 use `--script`.

8. **Commenting out a speech's first line gives the rest to the speaker above.**
   `MARA: HI\n// JOE: I WILL\n  KILL YOU!\n` gives Mara the balloon `HI KILL / YOU!`. Should an indented line
   get a warning if it follows a comment that looks like a speech?
9. **Dialogue or a label that begins with `#` gets no balloon.** `MARA: WE ARE\n#1!\n#1 FAN: YES!\n` gives one
   balloon, for `WE ARE`, and prints the other two lines as headings. Should a heading need a space after its `#`?
10. **A time of day ends a label.** `CAPTION (10:30 PM): LATER` letters `30 PM): / LATER` under `CAPTION (10:`.
    It also hides a forgotten indent: `MARA: MEET ME\nAT 10:30 SHARP!\n` gives a second balloon, `30 / SHARP!`,
    under `AT 10:`. Should a label's colon be refused if it's between two digits?
11. **A blank cell in a widths file with tabs shifts the columns,** and a spreadsheet could write one. `A\t\t6.7`
    makes 6.7 the regular width. A row for a real space, ` \t3\t4`, gives the digit 3 a width, so `33` measures 8
    where it would have been reported as missing. Should such rows be refused?
12. **A widths file that's cut inside its last number is accepted.** With `-l 900 -p 400` and
    `M 710 840\nO 590 7`, where the 7 was 700, `*MOO*` gets a balloon that's 2709.389 wide, and needs 3541.526.
    The only sign is the missing line feed at the end. Should that get a warning?
