// Measures any run of a speech's words as one line.

// A word's own width, and that of the space after it. A space at the end of a line isn't counted.
pub data Word { width: Size, space_after: Size }

// The width of the line that has the words from `start` up to but not including `end`.
pub spec fn line_width(words: [Word], start: Int, end: Int) -> Int {
  if not (0 <= start < end <= words.size) { return 0 }
  words[start..end].sum(word => word.width + word.space_after) - words[end - 1].space_after
}

pub type Ruler {
  pub readonly words: List<Word>,
  offsets: List<Int>,  // Where each word would begin, if the whole speech were on one line.
}

pub fn Ruler.new(take words: List<Word>) -> Ruler {
  var offsets = List<Int>(), offset = 0
  for word in words {
    offsets.push(offset)
    offset += word.width + word.space_after
  }

  Ruler { words, offsets }
}

pub fn Ruler.width(self, start: Int, end: Int) -> Int {
  require 0 <= start < end <= @words.size

  @offsets[end - 1] - @offsets[start] + @words[end - 1].width
}

// A speech can taper unless it's so brief that its first or last word is at least as wide as all
// the words between them.
pub fn Ruler.can_taper(self) -> Bool {
  count = @words.size
  count >= 3 and @width(1, count - 1) > max(@words[0].width, @words[count - 1].width)
}
