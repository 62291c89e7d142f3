import ./ruler { Ruler, Word }

// A ruler for words of these widths, with the same space between each two.
pub fn ruler_of(widths: [Size], space: Size) -> Ruler {
  Ruler(widths.map(width => Word { width, space_after: space }))
}
