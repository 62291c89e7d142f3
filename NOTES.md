# Notes

## Open questions about the spec

- **Must the top and bottom lines be strictly shorter than the widest?** We take "short at the top,
  widest in the middle and short again at the bottom" to mean yes. So a speech that can taper always
  does, on three lines or more, even where two lines or a wedge would fit a smaller balloon. The
  widest line may be any inner line, and neighbors may be equally wide.
- **What is "the padded oval"?** We take it to be the balloon with the padding taken off its top,
  bottom, left and right. The preferred proportions apply to the balloon itself. On the diagonals of
  a stretched oval, the gap between the two is slightly less than the padding.

## Rules that must always hold

1. Every word comes out once, whole, in order and with its emphasis.
2. By measured width, the lines never narrow and then widen again.
3. The top and bottom lines are shorter than the widest, unless no breaks can make them so.
4. Every corner of every line is inside the padded oval, at the size that's printed.
5. No other breaks that keep this silhouette fit a smaller balloon of my proportions.
6. A character that I gave no width for is reported, and never guessed at.
