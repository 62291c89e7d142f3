// Why one pass over the lines is enough: after each line, the entries so far are those of the
// passages so far.
part of script

spec fn is_kind(kind: Kind, line: [u8]) -> Bool {
  (kind is :skipped) == is_skipped(line) and match kind {
    :skipped => true
    :comment_with_colon => line.starts_with("//")
    :heading => is_heading(line)
    :indented => may_go_on(line)
    :opening => not (is_heading(line) or is_indented(line) or looks_like_comment(line))
    :malformed(_) => not (is_heading(line) or may_go_on(line) or line.starts_with("//"))
  }
}

spec fn may_go_on(line: [u8]) -> Bool { is_indented(line) and not looks_like_comment(line) }

spec fn ends_in_comment(passages: [Passage]) -> Bool {
  passages.last() is some(last) and is_just_comment(last)
}

spec fn with_line(passages: [Passage], line: Line) -> [Passage] {
  if may_go_on(line.text) and passages.last() is some(above) and not is_heading(above.first.text) {
    passages[..passages.size - 1] + [Passage { first: above.first, rest: above.rest + [line] }]
  } else {
    passages + [Passage { first: line, rest: [] }]
  }
}

// There's one more entry at the end.
spec fn has_one_more(before: [Entry], after: [Entry]) -> Bool {
  after.size == before.size + 1 and after[..before.size] == before
}

spec fn has_one_more_mistake(before: [Entry], after: [Entry]) -> Bool {
  has_one_more(before, after) and after[before.size] is :malformed(_)
}

spec fn is_longer(longer: Speech, speech: Speech, line: Line) -> Bool {
  longer.label == speech.label
    and longer.brackets == speech.brackets
    and longer.dialogue.bytes == speech.dialogue.bytes + "\n" + line.text.bytes
}

spec fn has_gone_on(before: [Entry], after: [Entry], line: Line) -> Bool {
  match before.last() {
    none | some(:heading(_)) => has_one_more_mistake(before, after)
    some(:malformed(_)) => after == before
    some(:speech(speech)) => has_one_more(before[..before.size - 1], after)
      and after[before.size - 1] is :speech(longer)
      and is_longer(longer, speech, line)
  }
}

proof fn passages_grow(passages: [Passage], lines: [Line], line: Line) {
  require are_passages(passages, lines)
  claim are_passages(with_line(passages, line), lines + [line])
}

proof fn speech_grows(speech: Speech, longer: Speech, passage: Passage, line: Line) {
  require is_entry(:speech(speech), passage), is_longer(longer, speech, line)
  claim is_entry(:speech(longer), Passage { first: passage.first, rest: passage.rest + [line] })
}

proof fn entries_grow(
  before: [Entry],
  after: [Entry],
  passages: [Passage],
  line: Line,
  kind: Kind,
) {
  require are_entries(before, passages), is_kind(kind, line.text)
  require match kind {
    :skipped => false
    :comment_with_colon => after == before
    :indented if ends_in_comment(passages) => has_one_more_mistake(before, after)
    :indented => has_gone_on(before, after, line)
    else => has_one_more(before, after)
      and is_entry(after[before.size], Passage { first: line, rest: [] })
  }

  claim are_entries(after, with_line(passages, line))
  claim ends_in_comment(with_line(passages, line)) == (kind is :comment_with_colon)

  if kind is :indented
      and not ends_in_comment(passages)
      and passages.last() is some(above)
      and before.last() is some(:speech(speech))
      and after.last() is some(:speech(longer)) {
    speech_grows(speech, longer, above, line)
  }
}
