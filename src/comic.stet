// Letters a script, from its text to the text that's printed.
import ./brackets { Room }
import ./choosing { Attempt, has_no_option, is_winner }
import ./dialogue
import ./fitting { Layout }
import ./font { Font }
import ./lettering { Measured, is_lettering, is_measured }
import ./oval { Ratio, Style }
import ./proofreading { BadScript, Piece, is_clean }
import ./report
import ./ruler
import ./script { Entry, Speech }

part proofs/comic

pub data NoSpeeches {}

// A speech that no ratio fits.
pub data Misfit { line_number: Int, room: Room?, attempts: List<Attempt> }

pub data Misfits { speeches: List<Misfit> }

// The style's ratio is for the speeches that list none.
pub spec fn proper_ratios(speech: Speech, style: Style) -> [Ratio] {
  if speech.brackets.ratios.size > 0 { speech.brackets.ratios } else { [style.ratio] }
}

// The output shows the speech's own words in the layout that wins its room.
pub spec fn shows_winner(
  output: [u8],
  speech: Speech,
  font: Font,
  style: Style,
  show_widths: Bool,
) -> Bool {
  any words: List<dialogue.Word> {
    any word_widths: List<ruler.Word> {
      any layout: Layout {
        any at: Int {
          is_measured(speech.dialogue, font, words, word_widths)
            and is_winner(
              word_widths,
              style,
              proper_ratios(speech, style),
              speech.brackets.room,
              at,
              layout,
            )
            and report.shows(output, words, word_widths, layout, show_widths)
            and is_lettering(
              output,
              speech.dialogue,
              font,
              Style { ..style, ratio: proper_ratios(speech, style)[at] },
              show_widths,
            )
        }
      }
    }
  }
}

pub spec fn is_block(
  block: [u8],
  entry: Entry,
  font: Font,
  style: Style,
  show_widths: Bool,
) -> Bool {
  match entry {
    :heading(heading) => block == heading.bytes + "\n"
    :speech(speech) => any output: Text {
      block == speech.label.bytes + ":\n" + output.bytes
        and shows_winner(output, speech, font, style, show_widths)
    }
    :malformed(_) => false
  }
}

// The output has a block for each entry, in order, with a blank line between each two.
pub spec fn is_comic(
  output: [u8],
  entries: [Entry],
  font: Font,
  style: Style,
  show_widths: Bool,
) -> Bool {
  any blocks: List<Text> {
    blocks.size == entries.size
      and (every at, block in blocks { is_block(block, entries[at], font, style, show_widths) })
      and output == blocks.map(block => block.bytes).join("\n")
  }
}

// The entry is a speech that can't be lettered in its room at any of its ratios.
pub spec fn is_misfit(entry: Entry, font: Font, style: Style) -> Bool {
  entry is :speech(speech) and any words: List<dialogue.Word> {
    any word_widths: List<ruler.Word> {
      is_measured(speech.dialogue, font, words, word_widths)
        and has_no_option(word_widths, style, proper_ratios(speech, style), speech.brackets.room)
    }
  }
}

pub fn letter(text: Str, font: Font, style: Style, show_widths: Bool) -> Text
    fails BadScript | NoSpeeches | Misfits {
  claim terminates
  claim if succeeds {
    is_comic(result, script.parse(text), font, style, show_widths)
  }

  // Each refusal has its cause, so a script that has none of them is lettered.
  claim (fails BadScript(_)) == any entry in script.parse(text) { not is_clean(entry, font) }
  claim (fails NoSpeeches(_)) == every entry in script.parse(text) { entry is :heading(_) }
  claim if fails Misfits(_) {
    any entry in script.parse(text) { is_misfit(entry, font, style) }
  }

  // What can be found without a search doesn't wait for one.
  claim if fails BadScript(_) { fitting.fit never called }
  claim if fails NoSpeeches(_) { fitting.fit never called }

  entries = script.parse(text)
  pieces = proofreading.proofread(entries, font)
  if pieces.all(piece => piece is :heading(_)) { fail NoSpeeches {} }

  blocks = blocks_of(pieces, style, show_widths)
  prove every at, block in blocks { is_block(block, entries[at], font, style, show_widths) } by {
    piece_is_entry(block, pieces[at], entries[at], font, style, show_widths)
  }

  blocks.join("\n")
}

// What's printed for each piece, with a line break at its end.
fn blocks_of(pieces: [Piece], style: Style, show_widths: Bool) -> List<Text> {
  claim if succeeds {
    result.size == pieces.size
      and every at, block in result { shows_piece(block, pieces[at], style, show_widths) }
  }

  claim if fails {
    any piece in pieces { has_no_room(piece, style) }
  }

  var blocks = List<Text>(), misfits = List<Misfit>()
  for at, piece in pieces {
    invariant if misfits.is_empty() {
      blocks.size == at
        and every done, block in blocks { shows_piece(block, pieces[done], style, show_widths) }
    } else {
      any done in pieces[..at] { has_no_room(done, style) }
    }

    block = match piece {
      :heading(heading) => "{heading}\n"
      :speech(speech, measured) => speech_block(speech, measured, style, show_widths) catch misfit {
        misfits.push(misfit)
        continue
      }
    }

    blocks.push(block)
  }

  if not misfits.is_empty() { fail Misfits { speeches: misfits } }

  blocks
}

fn speech_block(speech: Speech, measured: Measured, style: Style, show_widths: Bool) -> Text {
  claim if succeeds {
    shows_piece(result, :speech(speech, measured), style, show_widths)
  }

  claim if fails { has_no_room(:speech(speech, measured), style) }

  room = speech.brackets.room
  layout = choosing.choose(measured.ruler, style, ratios_of(speech, style), room) catch no_fit {
    fail Misfit { line_number: speech.line_numbers[0], room, attempts: no_fit.attempts }
  }

  "{speech.label}:\n" + report.text(measured.words, measured.ruler, layout, show_widths)
}

fn ratios_of(speech: Speech, style: Style) -> List<Ratio> {
  if speech.brackets.ratios.is_empty() { [style.ratio] } else { speech.brackets.ratios }
}
