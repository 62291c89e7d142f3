// Measures every speech of a script, or else finds all the mistakes that need no search.
import ./dialogue
import ./font { Font, Glyph }
import ./lettering { Measured, is_measured, is_sound }
import ./measuring
import ./script { Entry, Speech }

// An entry that has no mistake.
pub type Piece = heading(Text) | speech(Speech, Measured)

// What's wrong at one line.
pub type Mistake =
  | malformed(script.Mistake)
  | bad_markup(dialogue.Mistake)
  | too_many_words(Int)
  | refused(lettering.Refusal)

pub data BadLine { line_number: Int, mistake: Mistake }

// All that's wrong with a script. The bad lines are in its order. The missing widths are those of
// the other speeches, once each and in the order that they appear.
pub data BadScript { bad_lines: List<BadLine>, missing: List<Glyph> }

// Why one entry makes no piece.
type BadEntry = bad_line(BadLine) | missing_widths(List<Glyph>)

pub spec fn is_clean(entry: Entry, font: Font) -> Bool {
  match entry {
    :heading(_) => true
    :speech(speech) => is_sound(speech.dialogue, font)
    :malformed(_) => false
  }
}

pub spec fn is_piece(piece: Piece, entry: Entry, font: Font) -> Bool {
  match piece {
    :heading(text) => entry == :heading(text)
    :speech(speech, measured) => entry == :speech(speech)
      and is_measured(speech.dialogue, font, measured.words, measured.ruler.words)
  }
}

pub spec fn are_pieces(pieces: [Piece], entries: [Entry], font: Font) -> Bool {
  pieces.size == entries.size and every at, piece in pieces { is_piece(piece, entries[at], font) }
}

pub fn proofread(entries: [Entry], font: Font) -> List<Piece> {
  claim succeeds == every entry in entries { is_clean(entry, font) }
  claim if succeeds { are_pieces(result, entries, font) }

  var pieces = List<Piece>(), bad_lines = List<BadLine>(), missing = Set<Glyph>()
  for at, entry in entries {
    invariant (pieces.size == at) == every done in entries[..at] { is_clean(done, font) }
    invariant if pieces.size == at { are_pieces(pieces, entries[..at], font) }

    piece = piece_of(entry, font) catch bad_entry {
      match bad_entry {
        :bad_line(bad_line) => bad_lines.push(bad_line)
        :missing_widths(glyphs) => missing.extend(glyphs)
      }

      continue
    }

    pieces.push(piece)
  }

  if pieces.size < entries.size { fail BadScript { bad_lines, missing: missing.keys() } }

  pieces
}

fn piece_of(entry: Entry, font: Font) -> Piece fails BadEntry {
  claim succeeds == is_clean(entry, font)
  claim if succeeds { is_piece(result, entry, font) }

  match entry {
    :heading(text) => :heading(text)
    :speech(speech) => :speech(speech, measure(speech, font))
    :malformed(bad) => fail at_line(bad.line_number, :malformed(bad.mistake))
  }
}

fn measure(speech: Speech, font: Font) -> Measured fails BadEntry {
  lines = speech.line_numbers
  lettering.measure(speech.dialogue, font) catch e {
    fail match e {
      dialogue.BadMarkup(bad) => at_line(lines[bad.line_number - 1], :bad_markup(bad.mistake))
      lettering.TooManyWords(excess) => at_line(lines[0], :too_many_words(excess.count))
      lettering.Refusal(refusal) => at_line(lines[0], :refused(refusal))
      measuring.MissingWidths(missing) => BadEntry.missing_widths(missing.glyphs)
    }
  }
}

fn at_line(line_number: Int, mistake: Mistake) -> BadEntry {
  :bad_line(BadLine { line_number, mistake })
}
