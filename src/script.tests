import ./oval { Ratio }

fn plain(label: Str, dialogue: Str, line_numbers: LineNumbers) -> Entry {
  :speech(Speech { label, brackets: Brackets {}, dialogue, line_numbers })
}

fn malformed(line_number: Int, mistake: Mistake) -> Entry {
  :malformed(BadLine { line_number, mistake })
}

test "a speech goes on over indented lines, past the lines that are skipped" {
  lines = ["# PAGE 1 ", "MARA: ONE", "// a note", " \t", "\tTWO", "", "  THREE", "MARA:FOUR"]
  text = lines.join(each("\n", "\r\n")) + each("", "\n", "\r\n")
  expect parse(endings.to_line_feeds(text)) == [
    :heading("# PAGE 1 "),
    plain("MARA", " ONE\n\tTWO\n  THREE", [2, 5, 7]),
    plain("MARA", "FOUR", [8]),
  ]
}

test "after an indent, what looks like a heading or a label is dialogue, and so is a later //" {
  said = "//\n / / B //\n # C\n #1\n D: E"
  expect parse("A:{said}") == [plain("A", said, [1, 2, 3, 4, 5])]
}

test "each indented comment gets its own message, whatever is above it" {
  above = each("", "A:X", "#", "//", "//:", " X", "OH", "#1")
  expect parse("{above}\n //\n Y\n\t// Z\n //")
    == parse(above) + [2, 4, 5].map(line_number => malformed(line_number, :indented_comment))
}

test "a label has no marks, and a later colon or bracket is part of the dialogue" {
  expect parse("1. *Zoë] (off) \t: AT 3:00 [SIC]")
    == [plain("1. *Zoë] (off)", " AT 3:00 [SIC]", [1])]
  expect parse("/\u{a0}:") == [plain("/\u{a0}", "", [1])]
}

test "a colon stays in a label if it has one of 0 to 9 directly on both sides" {
  label = "{each(0..10)}:{each(0..10)}"
  expect parse("{label}:X") == [plain(label, "X", [1])]
  expect parse(label) == [malformed(1, :no_colon)]
}

test "any other colon ends the label" {
  (label, said) = each(("1", ""), ("1", " 2"), ("1", ":2"), ("/", "2"), ("1", "٢"), ("１", "2"))
  expect parse("{label}:{said}") == [plain(label, said, [1])]
  expect parse("1 :2") == [plain("1", "2", [1])]
  expect parse(":2") == [malformed(1, :no_label)]
}

test "brackets apply to their own speech alone" {
  listed = Brackets { ratios: [Ratio { across: 3000, down: 1000 }] }
  expect parse(each("A[3:1]:[X]:", "A \t[ 3:1 ]  :[X]:") + "\nA:Y") == [
    :speech(Speech { label: "A", brackets: listed, dialogue: "[X]:", line_numbers: [1] }),
    plain("A", "Y", [2]),
  ]
}

test "a line of any other form is a mistake, and takes its indented lines with it" {
  (line, mistake) = each(
    ("AND STAY DOWN!", Mistake.no_colon),
    ("A [3:2]", Mistake.no_colon),
    ("A [3:2] B: C", Mistake.no_colon),
    ("A [3:2] [2]: C", Mistake.no_colon),
    ("A [3:2]\t: C", Mistake.no_colon),
    ("\u{a0}", Mistake.no_colon),
    ("\u{c}", Mistake.no_colon),
    (" // B", Mistake.indented_comment),
    ("\t //B: C", Mistake.indented_comment),
    ("#1 FAN: YES!", Mistake.hash_digit),
    ("#0", Mistake.hash_digit),
    (": B", Mistake.no_label),
    ("[3:2]: B", Mistake.no_label),
    ("A [3:2: B", Mistake.unclosed),
    ("A []: B", Mistake.in_brackets(:empty_item)),
  )
  expect parse("A:X\n{line}\n  MORE]:\nB:Y")
    == [plain("A", "X", [1]), malformed(2, mistake), plain("B", "Y", [4])]
}

test "an indented line is a mistake at the start or after a heading" {
  expect parse("// a note\n A: X\n Y\nB:Z\n#\n\n\tW") == [
    malformed(2, :stray_indent),
    plain("B", "Z", [4]),
    :heading("#"),
    malformed(7, :stray_indent),
  ]
}

test "a comment with a colon anywhere in it ends the speech above" {
  comment = each("// B: Y", "//:", "// at 10:30", "// [3:2]")
  expect parse("A:X\n{comment}\nC:Z\n{comment}") == [plain("A", "X", [1]), plain("C", "Z", [3])]
  expect parse("A:X\n{comment}\n// a note\n\n Y\n\tY\nC:Z")
    == [plain("A", "X", [1]), malformed(5, :after_comment), plain("C", "Z", [7])]
}

test "indented lines get a message for each heading or comment that cuts them off" {
  expect parse(" X\n//:\n X\n//:\n#\n X\n#\n//:\n X\nOH\n//:\n X") == [
    malformed(1, :stray_indent),
    malformed(3, :after_comment),
    :heading("#"),
    malformed(6, :stray_indent),
    :heading("#"),
    malformed(9, :after_comment),
    malformed(10, :no_colon),
    malformed(12, :after_comment),
  ]
}

test "however a label begins, it gets its speech or a message, unless README.md says otherwise" {
  chars = List
      .filled_by(128, code => "{Char(u8(code))}")
      .filter(char => not "\r\n[:".contains(char))
    + ["é", "²", "٢", "１", "＃", "\u{a0}"]
  for first in chars.filter(char => char != " " and char != "\t") {
    for second in chars {
      label = "{first}{second} FAN"
      entries = parse("A:X\n{label}:Y")
      if first == "#" and "0123456789".contains(second) {
        expect entries[1..] is [:malformed(BadLine { line_number: 2, .. })]
      } else if first == "#" {
        expect entries[1..] == [:heading("{label}:Y")]
      } else if first == "/" and second == "/" {
        expect entries[1..].is_empty()
      } else {
        expect entries[1..] == [plain(label, "Y", [2])]
      }
    }
  }
}

test "a U+FEFF stays in its line" {
  expect parse("\u{feff}A:X") == [plain("\u{feff}A", "X", [1])]
}
