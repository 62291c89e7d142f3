// The whole job for a script, from its text to the text that's printed.
import ./brackets { Room }
import ./choosing { Attempt }
import ./font { Font }
import ./lettering { Measured }
import ./oval { Ratio, Style }
import ./proofreading { Mistakes, Piece }
import ./report
import ./script { Speech }

pub data NoSpeeches {}

// A speech that no ratio fits.
pub data Misfit { line_number: Int, room: Room?, attempts: List<Attempt> }

pub data Misfits { speeches: List<Misfit> }

// The style's ratio is for the speeches that list none.
pub fn letter(text: Str, font: Font, style: Style, show_widths: Bool) -> Text
    fails Mistakes | NoSpeeches | Misfits {
  pieces = proofreading.proofread(script.parse(text), font)
  if pieces.all(piece => piece is :heading(_)) { fail NoSpeeches {} }

  blocks_of(pieces, style, show_widths).join("\n")
}

// What's printed for each piece, with a line break at its end.
fn blocks_of(pieces: [Piece], style: Style, show_widths: Bool) -> List<Text> {
  var blocks = List<Text>(), misfits = List<Misfit>()
  for piece in pieces {
    block = match piece {
      :heading(heading) => "{heading}\n"
      :speech(speech, measured) => speech_block(speech, measured, style, show_widths) catch misfit {
        misfits.push(misfit)
        continue
      }
    }

    blocks.push(block)
  }

  if not misfits.is_empty() { fail Misfits { speeches: misfits } }

  blocks
}

fn speech_block(speech: Speech, measured: Measured, style: Style, show_widths: Bool) -> Text {
  room = speech.brackets.room
  layout = choosing.choose(measured.ruler, style, ratios_of(speech, style), room) catch no_fit {
    fail Misfit { line_number: speech.line_numbers[0], room, attempts: no_fit.attempts }
  }

  "{speech.label}:\n" + report.text(measured.words, measured.ruler, layout, show_widths)
}

fn ratios_of(speech: Speech, style: Style) -> List<Ratio> {
  if speech.brackets.ratios.is_empty() { [style.ratio] } else { speech.brackets.ratios }
}
