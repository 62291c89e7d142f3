import ./helpers { ruler_of }

test "a line counts the spaces between its words, and none at its ends" {
  ruler = Ruler([
    Word { width: 100, space_after: 1 },
    Word { width: 200, space_after: 2 },
    Word { width: 400, space_after: 4 },
  ])
  expect ruler.width(0, 1) == 100 and ruler.width(1, 3) == 602 and ruler.width(0, 3) == 703
  expect ruler.widths([0, 1, 3]) == [100, 602]
}

test "a speech can't taper unless its inner words outweigh each outer one" {
  expect not ruler_of([5], 1).can_taper() and not ruler_of([1, 5], 1).can_taper()
  expect ruler_of([4, 5, 4], 1).can_taper() and ruler_of([4, 2, 2, 4], 1).can_taper()
  expect not ruler_of([5, 2, 2, 1], 1).can_taper() and not ruler_of([1, 2, 2, 5], 1).can_taper()
}
