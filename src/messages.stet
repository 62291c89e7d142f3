// The messages for what's wrong with a speech, a script or the widths. A mistake that needs no
// details has its words in the module that finds it, and only gets its line number here.
import ./choosing { Attempt }
import ./comic
import ./dialogue
import ./font
import ./lengths { max_units }
import ./lettering
import ./proofreading

pub const no_speeches = "the script has no speeches"

pub fn bad_widths(bad: font.BadLine) -> Text {
  "line {bad.line_number} of the widths: {bad.mistake.message}"
}

pub fn bad_markup(bad: dialogue.BadMarkup) -> Text {
  "line {bad.line_number} of the speech: {bad.mistake.message}"
}

pub fn too_many_words(count: Int) -> Text {
  "the speech has {count} words, and the limit is {lettering.max_words}"
}

pub fn no_widths(glyphs: [font.Glyph]) -> Text {
  names = glyphs.map(glyph => "{font.name_of(glyph.char)} ({glyph.face.name})")
  "no width was given for {names.join(", ")}"
}

pub fn bad_script(bad: proofreading.BadScript) -> List<Text> {
  var messages = bad.bad_lines.map(bad_line => {
    in_script(bad_line.line_number, match bad_line.mistake {
      :malformed(mistake) => mistake.message()
      :bad_markup(mistake) => mistake.message
      :too_many_words(count) => too_many_words(count)
      :refused(refusal) => refusal.message
    })
  })

  if not bad.missing.is_empty() { messages.push(no_widths(bad.missing)) }

  messages
}

pub fn no_fit(misfit: comic.Misfit) -> Text {
  within = if misfit.room is some(room) {
    " in {lengths.show(room.width)}x{lengths.show(room.height)}"
  } else {
    ""
  }

  needs = misfit.attempts.map(attempt => need_of(attempt))
  in_script(misfit.line_number, "no ratio fits{within}: {needs.join("; ")}")
}

fn need_of(attempt: Attempt) -> Text {
  balloon = attempt.layout?.balloon
    else return "{attempt.ratio} is over the limit of {max_units} units wide or high"
  "{attempt.ratio} needs {lengths.show(balloon.width)} wide, {lengths.show(balloon.height)} high"
}

fn in_script(line_number: Int, message: Str) -> Text {
  "line {line_number} of the script: {message}"
}
