// What a script's brackets say about one speech: the ratios to try, and the room that it has.
import ./lengths { max_units }
import ./oval { Positive, Ratio }

// The most that a balloon's width and height may be.
pub data Room { width: Positive, height: Positive }

pub data Brackets { ratios: List<Ratio> = [], room: Room? = none }

pub table Mistake | message: Str {
  empty_item      | "the brackets have an empty item"
  bad_ratio       | "expected a ratio such as 3:2 or 1.5, or a room such as max 80x40, with numbers from 0.001 to {max_units} and at most 3 decimal places"
  bad_room        | "a room is written as in max 80x40, with numbers from 0.001 to {max_units} and at most 3 decimal places"
  second_room     | "a speech can have only one max"
}

// Reads the text between the brackets, such as "3:2, 3:1, max 80x40".
pub fn parse(text: Str) -> Brackets {
  var brackets = Brackets {}
  for item in items_in(text) {
    if item.is_empty() { fail Mistake.empty_item }

    if item.starts_with("max") {
      room = room_in(item) else fail Mistake.bad_room
      if brackets.room is not none { fail Mistake.second_room }
      brackets.room = room
    } else {
      brackets.ratios.push(Ratio.read(item) else fail Mistake.bad_ratio)
    }
  }

  brackets
}

fn items_in(text: Str) -> List<Str> { text.split(',').map(item => item.trim_chars(" ")) }

fn room_in(item: Str) -> Room? {
  (width, height) = (try item.strip_prefix("max ")).cut('x')
  Room {
    width: try Positive.of(try lengths.parse(width)),
    height: try Positive.of(try lengths.parse(try height)),
  }
}
