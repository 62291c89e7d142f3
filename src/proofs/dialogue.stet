part of dialogue

// A line so far, which has these glyphs and is ready for another. It has been left in this face.
spec fn is_written(chars: [Char], face: Face, glyphs: [Glyph]) -> Bool {
  not (has_slip(chars) or ends_in_escape(chars) or ends_in_mark(chars))
    and ends_in_emphasis(chars) == (face == :emphasized)
    and glyphs_in(chars) == glyphs
}

proof fn one_more_word(glyphs: [Glyph], gap: Glyph, word: [Glyph]) {
  require is_gap(gap), every glyph in word { not is_gap(glyph) }
  claim (glyphs + [gap] + word).split_where(glyph => is_gap(glyph))
    == glyphs.split_where(glyph => is_gap(glyph)) + [word]
}

proof fn spaces_part_words(words: [Word]) {
  require words.size > 0, are_unbroken(words)
  claim spaced(words).split_where(glyph => is_gap(glyph)) == words
  decreases words.size

  if words.size > 1 {
    (earlier, last) = (words[..words.size - 1], words[words.size - 1])
    spaces_part_words(earlier)
    one_more_word(spaced(earlier), proper_space(words[words.size - 2], last), last)
  }
}
