// Letters one speech, from its text to the text of its report. Its claims join up those of each
// stage.
import ./dialogue { BadMarkup, spaced }
import ./fitting { Layout }
import ./font { Font }
import ./lengths { max_units }
import ./markup { chars_of, is_well_marked, words_in }
import ./measuring { MissingWidths, are_measures, has_all, lacking }
import ./oval { Style }
import ./report
import ./rounding { is_over_limit, is_rounded_best }
import ./ruler { Ruler }

pub const max_words = 500

pub data TooManyWords { count: Int }

pub table Refusal | message: Str {
  no_words        | "the speech has no words"
  too_large       | "the balloon would be more than {max_units} units wide or high"
}

// A speech that's ready to be fitted.
pub data Measured { words: List<dialogue.Word>, ruler: Ruler } where words.size == ruler.words.size

// The speech has these words, and the font gives every one of them these measures.
pub spec fn is_measured(
  speech: Str,
  font: Font,
  words: [dialogue.Word],
  word_widths: [ruler.Word],
) -> Bool {
  is_well_marked(chars_of(speech))
    and words == words_in(chars_of(speech))
    and has_all(spaced(words), font)
    and are_measures(word_widths, words, font)
}

// The speech has no mistake in its marks, has 1 to 500 words, and lacks no width.
pub spec fn is_sound(speech: Str, font: Font) -> Bool {
  is_well_marked(chars_of(speech)) and any words: List<dialogue.Word> {
    words == words_in(chars_of(speech)) and 1 <= words.size <= 500 and has_all(spaced(words), font)
  }
}

// The output shows the speech's own words in their best layout, with its size in whole steps.
pub spec fn is_lettering(
  output: [u8],
  speech: Str,
  font: Font,
  style: Style,
  show_widths: Bool,
) -> Bool {
  any words: List<dialogue.Word> {
    any word_widths: List<ruler.Word> {
      any layout: Layout {
        is_measured(speech, font, words, word_widths)
          and is_rounded_best(word_widths, style, layout)
          and report.shows(output, words, word_widths, layout, show_widths)
      }
    }
  }
}

pub fn letter(speech: Str, font: Font, style: Style, show_widths: Bool) -> Text
    fails BadMarkup | TooManyWords | MissingWidths | Refusal {
  claim terminates
  claim if succeeds { is_lettering(result, speech, font, style, show_widths) }

  // Each refusal has its cause, so a speech that has none of them is lettered.
  claim (fails BadMarkup(_)) == not is_well_marked(chars_of(speech))
  claim (fails TooManyWords(_))
    == (is_well_marked(chars_of(speech)) and words_in(chars_of(speech)).size > 500)
  claim if fails TooManyWords(excess) { excess.count == words_in(chars_of(speech)).size }
  claim if fails Refusal.no_words { words_in(chars_of(speech)).is_empty() }
  claim if fails MissingWidths(missing) {
    any words: List<dialogue.Word> {
      words == words_in(chars_of(speech))
        and missing.glyphs == lacking(spaced(words), font)
        and missing.glyphs.size > 0
    }
  }

  claim if fails Refusal.too_large {
    any words: List<dialogue.Word> {
      any word_widths: List<ruler.Word> {
        is_measured(speech, font, words, word_widths) and is_over_limit(word_widths, style)
      }
    }
  }

  // A whole script that's given by mistake is never searched.
  claim if fails TooManyWords(_) { fitting.fit never called }

  Measured { words, ruler } = measure(speech, font)
  layout = rounding.fit(ruler, style) else fail Refusal.too_large
  report.text(words, ruler, layout, show_widths)
}

// All that comes before the search, and is the same at any ratio.
pub fn measure(speech: Str, font: Font) -> Measured {
  words = dialogue.parse(speech)
  if words.is_empty() { fail Refusal.no_words }
  if words.size > max_words { fail TooManyWords { count: words.size } }

  ruler = Ruler(measuring.measure(words, font))
  Measured { words, ruler }
}
