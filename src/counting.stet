// Reads the counts that a compositor types for a case, such as "a-z 20 e 45 fi 6".
import unicode
import ./pieces

pub data BadEntry { message: Text }

// A later count for a sort takes the place of an earlier one.
pub fn parse(entry: Str) -> Map<Char, Size> {
  var counts = Map<Char, Size>()
  for pair in unicode.words(entry).map(word => Text(word)).chunks(2) {
    sorts = sorts_named(pair[0]) else fail BadEntry { message: "no one piece prints '{pair[0]}'" }
    number = pair.get(1)?.parse_digits(10) else -1
    count = Size.of(number) else fail BadEntry { message: "'{pair[0]}' needs a count after it" }
    for sort in sorts { counts[sort] = count }
  }

  counts
}

fn sorts_named(name: Str) -> List<Char>? {
  match name {
    "a-z" => "abcdefghijklmnopqrstuvwxyz".char_list()
    "A-Z" => "ABCDEFGHIJKLMNOPQRSTUVWXYZ".char_list()
    "0-9" => "0123456789".char_list()
    else => [try pieces.sort_spelled(name)]
  }
}

test "counts are read in pairs, and a later one wins" {
  counts = parse(" 0-9 2  7 30 fi 6 - 0 e\u{301} 1")
  expect counts.size == 13 and counts['0'] == 2 and counts['7'] == 30
  expect counts[pieces.fi] == 6 and counts['-'] == 0 and counts['é'] == 1
}

test "an entry with a mistake is refused" {
  expect parse("a 1 st 2") fails BadEntry { message: "no one piece prints 'st'" }
  expect parse(each("a", "a b", "a -1", "a 1.5", "a 99999999999999999999")) fails BadEntry {
    message: "'a' needs a count after it",
  }
}
