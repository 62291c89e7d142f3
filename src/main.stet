// The command: reads the options, the widths and a speech or a script, and prints the fitted lines.
import cli
import io
import system
import ./choosing { Attempt }
import ./comic { is_comic }
import ./dialogue
import ./endings
import ./font { Font }
import ./lengths { Units }
import ./lettering { is_lettering }
import ./measuring
import ./oval { Ratio, Style }
import ./proofreading
import ./script

// Breaks one speech into centered lines for the smallest oval balloon. Mark emphasis with
// *asterisks*. All lengths are in the same unit as the character widths.
data Options {
  speech: cli.FileOrDash?,  // the dialogue, or standard input if there's none
  widths: cli.File,  // regular and emphasized widths, in lines such as "A 6.2 6.9"
  line_height: PositiveUnits,  // the height of each line
  padding: Padding,  // the margin between the text's oval and the balloon's outline
  ratio: Ratio = Ratio { across: 3000, down: 2000 },  // the balloon's width to its height
  step: PositiveUnits = 0.001,  // round each balloon's width and height up to whole steps
  show_widths: Bool,  // print each line's measured width beside it
  script: Bool,  // read a whole script, with lines such as "JOE [3:2, 3:1, max 80x40]: NO!"
}

Options is cli.Cli {
  speech as "SPEECH",
  widths as "-w --widths FILE",
  line_height as "-l --line-height LENGTH",
  padding as "-p --padding LENGTH",
  ratio as "-r --ratio W:H",
  step as "--step LENGTH"
}

type PositiveUnits = Units where 0 < it <= 1_000_000, "must be above 0 and at most 1000000"
type Padding = Units where 0 <= it <= 1_000_000, "must be from 0 to 1000000"

// Why a run printed no balloon.
type Failure = bad_input(Text) | bad_script(List<Text>) | unreadable(Text) | output_lost(Text)

fn main() -> u8 {
  // Apart from --help, all that's printed comes from one call of `run`.
  claim never uses Stdout except [run, cli.read, cli.report]
  claim run.calls.size <= 1
  claim if result == 0 { run returned _ or cli.read failed _ }

  options = cli.read<Options>("balloon") catch e { return cli.report(e) }
  run(options) catch failure {
    return match failure {
      :bad_input(message) => complain(1, message)
      :bad_script(messages) => {
        for message in messages { _ = complain(1, message) }
        1
      }
      :unreadable(message) => complain(2, message)
      :output_lost(message) => complain(3, message)
    }
  }

  0
}

fn complain(exit_code: u8, message: Str) -> u8 {
  io.report(exit_code, "balloon: {system.unquoted_line(message)}")
}

fn run(options: Options) {
  // All that's printed is the lettering of the speech that was read, in the font that was read and
  // the style that the options give.
  claim if succeeds and not options.script {
    any read_font returned hand {
      any read_speech returned speech {
        any style: Style {
          style.line_height == options.line_height.units
            and style.padding == options.padding.units
            and style.ratio == options.ratio
            and style.step == options.step.units
            and io.printed() is some(output)
            and is_lettering(output, speech, hand, style, options.show_widths)
        }
      }
    }
  }

  // Likewise for a script.
  claim if succeeds and options.script {
    any read_font returned hand {
      any read_script returned text {
        any style: Style {
          style.line_height == options.line_height.units
            and style.padding == options.padding.units
            and style.ratio == options.ratio
            and style.step == options.step.units
            and io.printed() is some(output)
            and is_comic(output, script.parse(text), hand, style, options.show_widths)
        }
      }
    }
  }

  claim if fails :bad_input(_) | :bad_script(_) | :unreadable(_) { io.printed() == "" }

  // A speech or a script that was read and lettered is printed, unless that itself fails.
  claim if fails :bad_input(_) | :bad_script(_) | :unreadable(_) {
    read_font failed _
      or if options.script {
        read_script failed _ or comic.letter failed _
      } else {
        read_speech failed _ or lettering.letter failed _
      }
  }

  style = Style {
    line_height: options.line_height.units,
    padding: options.padding.units,
    ratio: options.ratio,
    step: options.step.units,
  }

  hand = read_font(options.widths.path())
  report = if options.script {
    letter_script(read_script(options.speech?.path()), hand, style, options.show_widths)
  } else {
    letter_speech(read_speech(options.speech?.path()), hand, style, options.show_widths)
  }

  io.with_stdout(add => add(report)) catch e {
    fail Failure.output_lost("the output is incomplete: {e}")
  }
}

fn letter_speech(speech: Str, hand: Font, style: Style, show_widths: Bool) -> Text {
  lettering.letter(speech, hand, style, show_widths) catch e {
    fail Failure.bad_input(match e {
      dialogue.BadMarkup(bad) => "line {bad.line_number} of the speech: {bad.mistake.message}"
      lettering.TooManyWords(excess) => too_many_words(excess.count)
      measuring.MissingWidths(missing) => no_widths(missing.glyphs)
      lettering.Refusal(refusal) => refusal.message
    })
  }
}

fn letter_script(text: Str, hand: Font, style: Style, show_widths: Bool) -> Text {
  comic.letter(text, hand, style, show_widths) catch e {
    fail Failure.bad_script(match e {
      proofreading.Mistakes(mistakes) => messages_for(mistakes)
      comic.NoSpeeches(_) => ["the script has no speeches"]
      comic.Misfits(misfits) => misfits.speeches.map(misfit => no_fit(misfit))
    })
  }
}

fn read_font(path: Path) -> Font {
  font.parse(read_text(path, "the widths")) catch font.BadLine(bad) {
    fail Failure.bad_input("line {bad.line_number} of the widths: {bad.mistake.message}")
  }
}

fn read_speech(path: Path?) -> Text { read_text(path, "the speech") }

fn read_script(path: Path?) -> Text { read_text(path, "the script") }

// Reads a file, or standard input if there's none, without the byte-order mark that some editors
// add, and with a line feed for each line ending.
fn read_text(path: Path?, what: Str) -> Text {
  // So whatever reads the text has only line feeds to split at and to count.
  claim if succeeds { not result.has('\r') }

  bytes = io.reader_or_stdin(path).read_all() catch e {
    fail Failure.unreadable("can't read {what}: {e}")
  }

  text = bytes.utf8() else fail Failure.bad_input("{what} must be UTF-8 text")
  endings.to_line_feeds(text.trim_prefix("\u{feff}"))
}

fn too_many_words(count: Int) -> Text {
  "the speech has {count} words, and the limit is {lettering.max_words}"
}

fn no_widths(glyphs: [font.Glyph]) -> Text {
  names = glyphs.map(glyph => "{font.name_of(glyph.char)} ({glyph.face.name})")
  "no width was given for {names.join(", ")}"
}

fn messages_for(mistakes: proofreading.Mistakes) -> List<Text> {
  var messages = mistakes.findings.map(finding => {
    in_script(finding.line_number, match finding.flaw {
      :malformed(mistake) => mistake.message()
      :bad_markup(mistake) => mistake.message
      :too_many_words(count) => too_many_words(count)
      :refused(refusal) => refusal.message
    })
  })

  if not mistakes.missing.is_empty() { messages.push(no_widths(mistakes.missing)) }

  messages
}

fn no_fit(misfit: comic.Misfit) -> Text {
  within = if misfit.room is some(room) {
    " in {lengths.show(room.width)}x{lengths.show(room.height)}"
  } else {
    ""
  }

  needs = misfit.attempts.map(attempt => need_of(attempt))
  in_script(misfit.line_number, "no ratio fits{within}: {needs.join("; ")}")
}

fn need_of(attempt: Attempt) -> Text {
  balloon = attempt.layout?.balloon
    else return "{attempt.ratio} is over the limit of 1000000 units wide or high"
  "{attempt.ratio} needs {lengths.show(balloon.width)} wide, {lengths.show(balloon.height)} high"
}

fn in_script(line_number: Int, message: Str) -> Text {
  "line {line_number} of the script: {message}"
}
