part of measuring

// The glyphs of the first words, each with the space after it.
spec fn glyphs_before(words: [dialogue.Word], at: Int) -> [Glyph] {
  if not (0 < at <= words.size) { return [] }
  spaced(words[..at]) + proper_space_after(words, at - 1)
}

// What's lacking once these glyphs have been read too.
spec fn also_lacking(known: [Glyph], glyphs: [Glyph], font: Font) -> [Glyph] {
  last = glyphs.last() else return known
  earlier = also_lacking(known, glyphs[..glyphs.size - 1], font)
  if font.width(last) is none and not earlier.has(last) { earlier + [last] } else { earlier }
}

proof fn lacking_grows(glyphs: [Glyph], more: [Glyph], font: Font) {
  claim lacking(glyphs + more, font) == also_lacking(lacking(glyphs, font), more, font)
}
