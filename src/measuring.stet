// Measures a speech's words in the letterer's font.
import ./dialogue
import ./font { Font, Glyph }
import ./ruler

// Every glyph of the speech that has no width, once each and in the order that they appear.
pub data MissingWidths { glyphs: List<Glyph> }

pub fn measure(words: [dialogue.Word], font: Font) -> List<ruler.Word> {
  var measured = List<ruler.Word>(), missing = Set<Glyph>()
  for at, word in words {
    width = width_of(word, font, edit missing)
    is_last = at + 1 == words.size
    space_after = if is_last {
      0
    } else {
      width_of([dialogue.space_between(word, words[at + 1])], font, edit missing)
    }

    measured.push(ruler.Word { width, space_after })
  }

  if not missing.is_empty() { fail MissingWidths { glyphs: missing.keys() } }

  measured
}

// Adds up the widths that the font has, and notes the rest, so that one run can report them all.
fn width_of(glyphs: [Glyph], font: Font, edit missing: Set<Glyph>) -> Size {
  var total = 0
  for glyph in glyphs {
    if font.width(glyph) is some(width) { total += width } else { missing.add(glyph) }
  }

  total
}
