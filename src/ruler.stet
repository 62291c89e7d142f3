// Measures any run of a speech's words as one line.

part proofs/ruler

// Any sum of characters' widths. It may be far too wide for a balloon, and even for a Size.
pub type Width = Int where it >= 0

// A word's own width, and that of the space after it. A space at the end of a line isn't counted.
pub data Word { width: Width, space_after: Width }

// The width of the line that has the words from `start` up to but not including `end`.
pub spec fn line_width(words: [Word], start: Int, end: Int) -> Int {
  claim result >= 0

  if not (0 <= start < end <= words.size) { return 0 }
  words[start..end].sum(word => word.width + word.space_after) - words[end - 1].space_after
}

// Breaks are positions among the words: 0, and then the end of each line. So [0, 1, 4, 5] puts five
// words on three lines. These are the breaks of some top lines, none of which is empty.
pub spec fn are_top_breaks(words: [Word], breaks: [Int]) -> Bool {
  breaks.size >= 1
    and breaks[0] == 0
    and every row in 0..breaks.size - 1 { 0 <= breaks[row] < breaks[row + 1] <= words.size }
}

// Every word is on exactly one line, in order.
pub spec fn are_breaks(words: [Word], breaks: [Int]) -> Bool {
  are_top_breaks(words, breaks) and breaks.size >= 2 and breaks[breaks.size - 1] == words.size
}

pub spec fn line_widths(words: [Word], breaks: [Int]) -> [Int] {
  claim result.size == max(breaks.size - 1, 0)
  claim every row in 0..result.size {
    result[row] == line_width(words, breaks[row], breaks[row + 1])
  }

  range_list(0, breaks.size - 1).map(row => line_width(words, breaks[row], breaks[row + 1]))
}

// The first or the last word is at least as wide as all the words between them, so no breaks would
// taper. The remark "(too brief to taper)" goes by the printed lines instead, through shape.bulges.
pub spec fn cannot_taper(words: [Word]) -> Bool {
  words.size < 3
    or line_width(words, 1, words.size - 1) <= max(words[0].width, words[words.size - 1].width)
}

pub type Ruler {
  pub readonly words: List<Word>,
  offsets: List<Int>,  // Where each word would begin, if the whole speech were on one line.
}
  claim @offsets.size == @words.size
  claim every at in 0..@words.size { @offsets[at] == offset_of(@words, at) }
  claim every at in 0..@words.size { 0 <= @offsets[at] <= Int.max_value() - @words[at].width }

spec fn offset_of(words: [Word], at: Int) -> Int {
  words.first_items(max(at, 0)).sum(word => word.width + word.space_after)
}

pub fn Ruler.new(take words: List<Word>) -> Ruler {
  claim result.words == old words

  var offsets = List<Int>(), offset = 0
  for word in words {
    offsets.push(offset)
    offset += word.width + word.space_after
  }

  Ruler { words, offsets }
}

pub fn Ruler.width(self, start: Int, end: Int) -> Int {
  require 0 <= start < end <= @words.size
  claim result == line_width(@words, start, end)
  claim never panics

  @offsets[end - 1] - @offsets[start] + @words[end - 1].width
}

pub fn Ruler.widths(self, breaks: [Int]) -> List<Int> {
  proved require are_breaks(@words, breaks)
  claim result == line_widths(@words, breaks)

  List.filled_by(breaks.size - 1, row => @width(breaks[row], breaks[row + 1]))
}

pub fn Ruler.can_taper(self) -> Bool {
  claim result == not cannot_taper(@words)

  count = @words.size
  count >= 3 and @width(1, count - 1) > max(@words[0].width, @words[count - 1].width)
}
