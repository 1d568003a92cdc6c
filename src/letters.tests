fn sorts(line: [Letter]) -> Text {
  groups(line).map(group => pieces.spelling(group.piece.sort)).join("|")
}

test "the longest group is taken each time" {
  expect sorts(from_text("office waffle", 0)) == "o|ffi|c|e|w|a|ffl|e"
  expect sorts(from_text("fish fly off", 0)) == "fi|s|h|fl|y|o|ff"
  expect sorts(from_text("fff fffi ffffl fffffl", 0)) == "ff|f|fffi|ff|ffl|ff|fffl"
}

test "the characters that stand for fffi and fffl can't be typed or counted" {
  sort = each(fffi, fffl)
  expect from_text("{sort}", 0) == []
  expect pieces.sort_spelled("{sort}") is none
    and pieces.sort_spelled(pieces.spelling(sort)) is none
}

test "letters don't join across a space, a capital or a change of typeface" {
  expect sorts(from_text("of it Fi fI", 0)) == "o|f|i|t|F|i|f|I"
  expect sorts(from_text("ff", 0) + from_text("i", 1)) == "ff|i"
  expect sorts(from_text("f", 0) + from_text("fi", 1)) == "f|fi"
}

test "a group knows where its letters are" {
  expect groups(from_text("a ffix", 0)).map(group => (group.start, group.size))
    == [(0, 1), (2, 3), (5, 1)]
}

test "a last line counts whether or not it has a line end" {
  expect lines(from_text(each("ab\n\nc", "ab\n\nc\n"), 0)) == [(0, 2), (3, 3), (4, 5)]
  expect lines([]) == []
}

test "pasted text is tidied" {
  expect to_text(from_text("a\r\nb\rc\td\x1b\u{ad}\u{200b}\u{202e}{ffi}é", 0)) == "a\nb\nc dffié"
}

test "tidying twice changes nothing" (text: Text) {
  once = from_text(text, 0)
  expect from_text(to_text(once), 0) == once
}

test "composing leaves each letter in its own typeface" {
  mixed = from_text("e", 1) + from_text("\u{301}q", 2) + from_text("\u{301}a", 3)
  expect composed(mixed) == from_text("\u{e9}", 1) + from_text("q", 2) + from_text("\u{301}a", 3)
}
