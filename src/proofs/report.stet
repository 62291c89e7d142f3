part of report

proof fn top_rows_read_back(
  rows: [Row],
  words: [dialogue.Word],
  word_widths: [ruler.Word],
  breaks: [Int],
  show_widths: Bool,
  count: Int,
) {
  require are_rows(rows, words, word_widths, breaks, show_widths), are_breaks(word_widths, breaks)
  require words.size == word_widths.size, dialogue.are_unbroken(words), 0 <= count <= rows.size
  claim rows[..count].flat_map(row => words_in(chars_of(row.line))) == words[..breaks[count]]
  decreases count

  if count > 0 {
    top_rows_read_back(rows, words, word_widths, breaks, show_widths, count - 1)
    dialogue.line_reads_back(rows[count - 1].line, words[breaks[count - 1]..breaks[count]])
  }
}
