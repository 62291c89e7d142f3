test "ratios keep their order, and the room may come anywhere among them" {
  text = each("3:2,1.5,max 80x40.25", " max 80x40.25 , 3:2,  1.5 ", "3:2, max 80x40.25, 1.5")
  expect parse(text) == Brackets {
    ratios: [Ratio { across: 3000, down: 2000 }, Ratio { across: 1500, down: 1000 }],
    room: Room { width: 80_000, height: 40_250 },
  }
}

test "either the ratios or the room may be left out" {
  square = Ratio { across: 1000, down: 1000 }
  expect parse("1, 1:1") == Brackets { ratios: [square, square] }
  expect parse("max 0.001x1000000") == Brackets { room: Room { width: 1, height: 1_000_000_000 } }
}

test "an empty item is a mistake" {
  expect parse(each("", "  ", "3:2,", ",3:2", "3:2, ,2")) fails :empty_item
}

test "a ratio is refused as --ratio refuses it" {
  item = each("3:0", "0", "-1", "3:", "3 : 2", "3:2 2:1", "1.3333", "1000000.001", "wide", "\t3:2")
  expect parse("2:1, {item}") fails :bad_ratio
}

test "a room has two lengths above 0, and one spelling" {
  lengths = each("0x40", "80x0", "-80x40", "80x40.0001", "1000000.001x40", "80", "80x", "x40")
  expect parse("max {lengths}") fails :bad_room
  expect parse(each("max", "max80x40", "max  80x40", "max 80 x 40", "max 8x4x2")) fails :bad_room
  expect parse(each("MAX 80x40", "80x40")) fails :bad_ratio
}

test "a second room is a mistake, even if it's the same" {
  expect parse("max 80x40, 3:2, max 80x40") fails :second_room
}
