// The command: letters a speech or a script as the options say, and prints it or else why not.
import cli
import io
import ./comic { is_comic }
import ./dialogue
import ./failure { Failure }
import ./font { Font }
import ./inputs { read_dialogue, read_font }
import ./lettering { is_lettering }
import ./measuring
import ./messages
import ./options { Options, is_style_of }
import ./oval { Style }
import ./proofreading
import ./script

fn main() -> u8 {
  // Apart from --help, all that's printed comes from one call of `run`.
  claim never uses Stdout except [run, cli.read, cli.report]
  claim run.calls.size <= 1
  claim if result == 0 { run returned _ or cli.read failed _ }

  options = cli.read<Options>("balloon") catch e { return cli.report(e) }
  run(options) catch e { return e.report() }

  0
}

fn run(options: Options) {
  // All that's printed is the lettering of the speech or the script that was read, in the font that
  // was read and the style that the options give.
  claim if succeeds {
    any read_font returned hand {
      any read_dialogue returned text {
        any style: Style {
          is_style_of(style, options)
            and io.printed() is some(output)
            and if options.script {
              is_comic(output, script.parse(text), hand, style, options.show_widths)
            } else {
              is_lettering(output, text, hand, style, options.show_widths)
            }
        }
      }
    }
  }

  claim if fails :bad_input(_) | :unreadable(_) { io.printed() == "" }

  // A speech or a script that was read and lettered is printed, unless that itself fails.
  claim if fails :bad_input(_) | :unreadable(_) {
    read_font failed _
      or read_dialogue failed _
      or if options.script { comic.letter failed _ } else { lettering.letter failed _ }
  }

  hand = read_font(options.widths.path())
  text = read_dialogue(options.speech?.path(), options.script)
  report = if options.script {
    letter_script(text, hand, options.style(), options.show_widths)
  } else {
    letter_speech(text, hand, options.style(), options.show_widths)
  }

  io.with_stdout(add => add(report)) catch e {
    fail Failure.output_lost("the output is incomplete: {e}")
  }
}

fn letter_speech(speech: Str, hand: Font, style: Style, show_widths: Bool) -> Text {
  lettering.letter(speech, hand, style, show_widths) catch e {
    fail Failure.bad_input(match e {
      dialogue.BadMarkup(bad) => [messages.bad_markup(bad)]
      lettering.TooManyWords(excess) => [messages.too_many_words(excess.count)]
      measuring.MissingWidths(missing) => [messages.no_widths(missing.glyphs)]
      lettering.Refusal(refusal) => [refusal.message]
    })
  }
}

fn letter_script(text: Str, hand: Font, style: Style, show_widths: Bool) -> Text {
  comic.letter(text, hand, style, show_widths) catch e {
    fail Failure.bad_input(match e {
      proofreading.BadScript(bad) => messages.bad_script(bad)
      comic.NoSpeeches(_) => [messages.no_speeches]
      comic.Misfits(misfits) => misfits.speeches.map(misfit => messages.no_fit(misfit))
    })
  }
}
