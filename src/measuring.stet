// Measures a speech's words in the letterer's font.
import ./dialogue { proper_space, spaced }
import ./font { Font, Glyph }
import ./ruler { line_width }

part proofs/measuring

// Every glyph of the speech that has no width, once each and in the order that they appear.
pub data MissingWidths { glyphs: List<Glyph> }

pub spec fn total_width(glyphs: [Glyph], font: Font) -> Int {
  glyphs.sum(glyph => font.width(glyph) else 0)
}

pub spec fn has_all(glyphs: [Glyph], font: Font) -> Bool {
  every glyph in glyphs { font.width(glyph) is not none }
}

// The glyphs that have no width, once each and in the order that they first appear.
pub spec fn lacking(glyphs: [Glyph], font: Font) -> [Glyph] {
  claim every glyph: Glyph {
    result.has(glyph) == (glyphs.has(glyph) and font.width(glyph) is none)
  }

  claim result.all_distinct(glyph => glyph)

  last = glyphs.last() else return []
  earlier = lacking(glyphs[..glyphs.size - 1], font)
  if font.width(last) is none and not earlier.has(last) { earlier + [last] } else { earlier }
}

// The space after a word, which the last word doesn't have.
pub spec fn proper_space_after(words: [dialogue.Word], at: Int) -> [Glyph] {
  if 0 <= at < words.size - 1 { [proper_space(words[at], words[at + 1])] } else { [] }
}

// Each word and each space has the sum of its glyphs' widths.
pub spec fn are_measures(word_widths: [ruler.Word], words: [dialogue.Word], font: Font) -> Bool {
  word_widths.size == words.size and every at in 0..words.size {
    word_widths[at].width == total_width(words[at], font)
      and word_widths[at].space_after == total_width(proper_space_after(words, at), font)
  }
}

// The width that the fitter takes a line to have is that of the glyphs that are lettered on it.
pub proof fn lines_are_as_lettered(
  word_widths: [ruler.Word],
  words: [dialogue.Word],
  font: Font,
  start: Int,
  end: Int,
) {
  require are_measures(word_widths, words, font), 0 <= start < end <= words.size
  claim line_width(word_widths, start, end) == total_width(spaced(words[start..end]), font)
  decreases end - start

  if start < end - 1 {
    lines_are_as_lettered(word_widths, words, font, start, end - 1)
  }
}

pub fn measure(words: [dialogue.Word], font: Font) -> List<ruler.Word> {
  claim succeeds == has_all(spaced(words), font)
  claim if fails MissingWidths(missing) { missing.glyphs == lacking(spaced(words), font) }
  claim if succeeds { are_measures(result, words, font) }

  var word_widths = List<ruler.Word>(), missing = Set<Glyph>()
  for at, word in words {
    invariant missing.keys() == lacking(glyphs_before(words, at), font)
    invariant word_widths.size == at and every done in 0..at {
      word_widths[done].width == total_width(words[done], font)
        and word_widths[done].space_after == total_width(proper_space_after(words, done), font)
    }

    word_widths.push(ruler.Word {
      width: width_of(word, font, edit missing),
      space_after: width_of(space_after(words, at), font, edit missing),
    })

    proof lacking_grows(glyphs_before(words, at), word, font)
    proof lacking_grows(glyphs_before(words, at) + word, proper_space_after(words, at), font)
  }

  if not missing.is_empty() { fail MissingWidths { glyphs: missing.keys() } }

  word_widths
}

fn space_after(words: [dialogue.Word], at: Int) -> List<Glyph> {
  require 0 <= at < words.size
  claim result == proper_space_after(words, at)

  if at + 1 < words.size { [dialogue.space_between(words[at], words[at + 1])] } else { [] }
}

// Adds up the widths that the font has, and notes the rest, so that one run can report them all.
fn width_of(glyphs: [Glyph], font: Font, edit missing: Set<Glyph>) -> ruler.Width {
  claim result == total_width(glyphs, font)
  claim missing.keys() == also_lacking((old missing).keys(), glyphs, font)

  var total = 0
  for at, glyph in glyphs {
    invariant missing.keys() == also_lacking((old missing).keys(), glyphs[..at], font)

    if font.width(glyph) is some(width) { total += width } else { missing.add(glyph) }
  }

  total
}
