// What the letterer sees: the lines, centered, and then the balloon's size.
import unicode
import ./dialogue
import ./fitting { Layout }
import ./lengths
import ./ruler { Ruler }

pub fn text(words: [dialogue.Word], ruler: Ruler, layout: Layout, show_widths: Bool) -> Text {
  breaks = layout.breaks
  lines = List.filled_by(breaks.size - 1, row => {
    dialogue.write_line(words[breaks[row]..breaks[row + 1]])
  })

  columns = lines.map(line => unicode.display_width(line)).max() else panic("a layout has a line")

  var report = ""
  for row, line in lines {
    centered = " ".repeat((columns - unicode.display_width(line)) / 2) + line
    if show_widths {
      measured = lengths.show(ruler.width(breaks[row], breaks[row + 1]))
      report.add("{unicode.pad_end(centered, columns)}   {measured}\n")
    } else {
      report.add("{centered}\n")
    }
  }

  width = lengths.show(layout.balloon.width)
  height = lengths.show(layout.balloon.height)
  remark = if ruler.can_taper() { "" } else { " (too brief to taper)" }
  report + "\nballoon: {width} wide, {height} high{remark}\n"
}
