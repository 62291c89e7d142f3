// The command: reads the options, the widths and a speech or a script, and prints the fitted lines.
import cli
import io
import ./comic { is_comic }
import ./dialogue
import ./endings
import ./failure { Failure }
import ./font { Font }
import ./lengths { Units }
import ./lettering { is_lettering }
import ./measuring
import ./messages
import ./oval { Ratio, Style }
import ./proofreading
import ./script

// Breaks one speech into centered lines for the smallest oval balloon. Mark emphasis with
// *asterisks*. All lengths are in the same unit as the character widths.
data Options {
  speech: cli.FileOrDash?,  // the dialogue, or standard input if there's none
  widths: cli.File,  // regular and emphasized widths, in lines such as "A 6.2 6.9"
  line_height: PositiveUnits,  // the height of each line
  padding: Padding,  // the margin between the text's oval and the balloon's outline
  ratio: Ratio = Ratio { across: 3000, down: 2000 },  // the balloon's width to its height
  step: PositiveUnits = 0.001,  // round each balloon's width and height up to whole steps
  show_widths: Bool,  // print each line's measured width beside it
  script: Bool,  // read a whole script, with lines such as "JOE [3:2, 3:1, max 80x40]: NO!"
}

Options is cli.Cli {
  speech as "SPEECH",
  widths as "-w --widths FILE",
  line_height as "-l --line-height LENGTH",
  padding as "-p --padding LENGTH",
  ratio as "-r --ratio W:H",
  step as "--step LENGTH"
}

type PositiveUnits = Units where 0 < it <= 1_000_000, "must be above 0 and at most 1000000"
type Padding = Units where 0 <= it <= 1_000_000, "must be from 0 to 1000000"

fn main() -> u8 {
  // Apart from --help, all that's printed comes from one call of `run`.
  claim never uses Stdout except [run, cli.read, cli.report]
  claim run.calls.size <= 1
  claim if result == 0 { run returned _ or cli.read failed _ }

  options = cli.read<Options>("balloon") catch e { return cli.report(e) }
  run(options) catch e { return e.report() }

  0
}

fn run(options: Options) {
  // All that's printed is the lettering of the speech that was read, in the font that was read and
  // the style that the options give.
  claim if succeeds and not options.script {
    any read_font returned hand {
      any read_speech returned speech {
        any style: Style {
          style.line_height == options.line_height.units
            and style.padding == options.padding.units
            and style.ratio == options.ratio
            and style.step == options.step.units
            and io.printed() is some(output)
            and is_lettering(output, speech, hand, style, options.show_widths)
        }
      }
    }
  }

  // Likewise for a script.
  claim if succeeds and options.script {
    any read_font returned hand {
      any read_script returned text {
        any style: Style {
          style.line_height == options.line_height.units
            and style.padding == options.padding.units
            and style.ratio == options.ratio
            and style.step == options.step.units
            and io.printed() is some(output)
            and is_comic(output, script.parse(text), hand, style, options.show_widths)
        }
      }
    }
  }

  claim if fails :bad_input(_) | :unreadable(_) { io.printed() == "" }

  // A speech or a script that was read and lettered is printed, unless that itself fails.
  claim if fails :bad_input(_) | :unreadable(_) {
    read_font failed _
      or if options.script {
        read_script failed _ or comic.letter failed _
      } else {
        read_speech failed _ or lettering.letter failed _
      }
  }

  style = Style {
    line_height: options.line_height.units,
    padding: options.padding.units,
    ratio: options.ratio,
    step: options.step.units,
  }

  hand = read_font(options.widths.path())
  report = if options.script {
    letter_script(read_script(options.speech?.path()), hand, style, options.show_widths)
  } else {
    letter_speech(read_speech(options.speech?.path()), hand, style, options.show_widths)
  }

  io.with_stdout(add => add(report)) catch e {
    fail Failure.output_lost("the output is incomplete: {e}")
  }
}

fn letter_speech(speech: Str, hand: Font, style: Style, show_widths: Bool) -> Text {
  lettering.letter(speech, hand, style, show_widths) catch e {
    fail Failure.bad_input(match e {
      dialogue.BadMarkup(bad) => [messages.bad_markup(bad)]
      lettering.TooManyWords(excess) => [messages.too_many_words(excess.count)]
      measuring.MissingWidths(missing) => [messages.no_widths(missing.glyphs)]
      lettering.Refusal(refusal) => [refusal.message]
    })
  }
}

fn letter_script(text: Str, hand: Font, style: Style, show_widths: Bool) -> Text {
  comic.letter(text, hand, style, show_widths) catch e {
    fail Failure.bad_input(match e {
      proofreading.Mistakes(mistakes) => messages.bad_script(mistakes)
      comic.NoSpeeches(_) => [messages.no_speeches]
      comic.Misfits(misfits) => misfits.speeches.map(misfit => messages.no_fit(misfit))
    })
  }
}

fn read_font(path: Path) -> Font {
  font.parse(read_text(path, "the widths")) catch font.BadLine(bad) {
    fail Failure.bad_input([messages.bad_widths(bad)])
  }
}

fn read_speech(path: Path?) -> Text { read_text(path, "the speech") }

fn read_script(path: Path?) -> Text { read_text(path, "the script") }

// Reads a file, or standard input if there's none, without the byte-order mark that some editors
// add, and with a line feed for each line ending.
fn read_text(path: Path?, what: Str) -> Text {
  // So whatever reads the text has only line feeds to split at and to count.
  claim if succeeds { not result.has('\r') }

  bytes = io.reader_or_stdin(path).read_all() catch e {
    fail Failure.unreadable("can't read {what}: {e}")
  }

  text = bytes.utf8() else fail Failure.bad_input(["{what} must be UTF-8 text"])
  endings.to_line_feeds(text.trim_prefix("\u{feff}"))
}
