// What the letterer sees: the lines, centered, and then the balloon's size.
import unicode
import ./dialogue
import ./fitting { Layout }
import ./lengths

pub fn text(words: [dialogue.Word], layout: Layout) -> Text {
  lines = List.filled_by(layout.breaks.size - 1, row => {
    dialogue.write_line(words[layout.breaks[row]..layout.breaks[row + 1]])
  })

  columns = lines.map(line => unicode.display_width(line)).max() else panic("a layout has a line")

  var report = ""
  for line in lines {
    indent = (columns - unicode.display_width(line)) / 2
    report.add("{" ".repeat(indent)}{line}\n")
  }

  width = lengths.show(layout.balloon.width)
  height = lengths.show(layout.balloon.height)
  report + "\nballoon: {width} wide, {height} high\n"
}
