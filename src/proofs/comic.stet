part of comic

// `is_block`, once the speech has been measured.
spec fn shows_piece(block: [u8], piece: Piece, style: Style, show_widths: Bool) -> Bool {
  match piece {
    :heading(heading) => block == heading.bytes + "\n"
    :speech(speech, measured) => any output: Text {
      any layout: Layout {
        any at: Int {
          block == speech.label.bytes + ":\n" + output.bytes
            and is_winner(
              measured.ruler.words,
              style,
              proper_ratios(speech, style),
              speech.brackets.room,
              at,
              layout,
            )
            and report.shows(output, measured.words, measured.ruler.words, layout, show_widths)
        }
      }
    }
  }
}

// `is_misfit`, once the speech has been measured.
spec fn has_no_room(piece: Piece, style: Style) -> Bool {
  piece is :speech(speech, measured)
    and has_no_option(
      measured.ruler.words,
      style,
      proper_ratios(speech, style),
      speech.brackets.room,
    )
}

proof fn piece_is_entry(
  block: [u8],
  piece: Piece,
  entry: Entry,
  font: Font,
  style: Style,
  show_widths: Bool,
) {
  require shows_piece(block, piece, style, show_widths), proofreading.is_piece(piece, entry, font)
  claim is_block(block, entry, font, style, show_widths)
}
