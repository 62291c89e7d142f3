// The command line. The comments on Options are printed by --help.
import cli
import ./lengths { NonNegativeUnits, PositiveUnits }
import ./oval { Ratio, Style }

// Breaks one speech into centered lines for the smallest oval balloon. Mark emphasis with
// *asterisks*. All lengths are in the same unit as the character widths.
pub data Options {
  speech: cli.FileOrDash?,  // the dialogue, or standard input if there's none
  widths: cli.File,  // regular and emphasized widths, in lines such as "A 6.2 6.9"
  line_height: PositiveUnits,  // the height of each line
  padding: NonNegativeUnits,  // the margin between the text's oval and the balloon's outline
  ratio: Ratio = Ratio { across: 3000, down: 2000 },  // the balloon's width to its height
  step: PositiveUnits = 0.001,  // round each balloon's width and height up to whole steps
  show_widths: Bool,  // print each line's measured width beside it
  script: Bool,  // read a whole script, with lines such as "JOE [3:2, 3:1, max 80x40]: NO!"
}

pub Options is cli.Cli {
  speech as "SPEECH",
  widths as "-w --widths FILE",
  line_height as "-l --line-height LENGTH",
  padding as "-p --padding LENGTH",
  ratio as "-r --ratio W:H",
  step as "--step LENGTH"
}

pub spec fn is_style_of(style: Style, options: Options) -> Bool {
  style.line_height == options.line_height.units
    and style.padding == options.padding.units
    and style.ratio == options.ratio
    and style.step == options.step.units
}

pub fn Options.style(self) -> Style {
  claim is_style_of(result, self)

  Style {
    line_height: @line_height.units,
    padding: @padding.units,
    ratio: @ratio,
    step: @step.units,
  }
}
