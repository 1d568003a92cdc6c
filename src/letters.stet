// The letters of the copy as they were typed, and the groups in which they're set.
import ./pieces { Face, Piece, ff, fffi, fffl, ffi, ffl, fi, fl }

// A character of the copy, which may be a space or a line break.
pub data Letter { char: Char, face: Face }

// Reads typed or pasted text. Tabs become spaces, joined letters are taken apart, and whatever
// wouldn't show on the screen is dropped.
pub fn from_text(text: Str, face: Face) -> List<Letter> {
  var letters = List<Letter>()
  for char in text.replace("\r\n", "\n").chars {
    if char is '\n' | '\r' | '\u{b}' | '\u{c}' | '\u{85}' | '\u{2028}' | '\u{2029}' {
      letters.push(Letter { char: '\n', face })
    } else if char == '\t' {
      letters.push(Letter { char: ' ', face })
    } else if pieces.is_joined(char) {
      for part in pieces.spelling(char).chars { letters.push(Letter { char: part, face }) }
    } else if not pieces.is_invisible(char) {
      letters.push(Letter { char, face })
    }
  }

  letters
}

pub fn to_text(letters: [Letter]) -> Text {
  var text = ""
  for letter in letters { text.push_char(letter.char) }
  text
}

// The start and end of each line that has a line break, without that break.
pub fn lines(letters: [Letter]) -> List<(Size, Size)> {
  var found = List<(Size, Size)>(), start: Size = 0
  for at, letter in letters {
    if letter.char == '\n' {
      found.push((start, at))
      start = at + 1
    }
  }

  found
}

// `size` letters from `start` on, which `piece` would set whole.
pub data Group { piece: Piece, start: Size, size: Size }

// The letters that a piece prints.
pub spec fn letters_of(piece: Piece) -> [Letter] {
  f = Letter { char: 'f', face: piece.face }
  (i, l) = (Letter { char: 'i', face: piece.face }, Letter { char: 'l', face: piece.face })
  match piece.sort {
    '\u{fb00}' => [f, f]
    '\u{fb01}' => [f, i]
    '\u{fb02}' => [f, l]
    '\u{fb03}' => [f, f, i]
    '\u{fb04}' => [f, f, l]
    '\u{fff0}' => [f, f, f, i]
    '\u{fff1}' => [f, f, f, l]
    else => [Letter { char: piece.sort, face: piece.face }]
  }
}

// What a letter asks of the cases.
spec fn ink_of(letter: Letter) -> [Letter] {
  if letter.char.is_space() {
    []
  } else {
    letters_of(Piece { face: letter.face, sort: letter.char })
  }
}

// Reads a line from the left, taking the longest group each time. Letters join only within one
// typeface, and spaces are in no group.
pub fn groups(line: [Letter]) -> List<Group> {
  // The groups spell the line, each letter in its own typeface.
  claim result.flat_map(group => letters_of(group.piece)) == line.flat_map(ink_of)

  var found = List<Group>(), at = 0
  while at < line.size {
    group = group_at(line, at)
    if not line[at].char.is_space() { found.push(group) }
    at += group.size
  }

  found
}

fn group_at(line: [Letter], start: Size) -> Group {
  require start < line.size

  claim 0 < result.size <= line.size - start
  claim line[start..start + result.size].flat_map(ink_of)
    == if line[start].char.is_space() { [] } else { letters_of(result.piece) }

  face = line[start].face
  (sort, size) = longest_join(
    line[start].char,
    char_in(line, start + 1, face),
    char_in(line, start + 2, face),
    char_in(line, start + 3, face),
  )

  Group { piece: Piece { face, sort }, start, size }
}

fn char_in(line: [Letter], at: Int, face: Face) -> Char? {
  letter = try line.get(at)
  if letter.face == face { letter.char } else { none }
}

table longest_join(first: Char, second: Char?, third: Char?, fourth: Char?) -> (Char, Size) {
  'f' | some('f') | some('f') | some('i') => (fffi, 4)
  'f' | some('f') | some('f') | some('l') => (fffl, 4)
  'f' | some('f') | some('i') | _         => (ffi, 3)
  'f' | some('f') | some('l') | _         => (ffl, 3)
  'f' | some('f') | _         | _         => (ff, 2)
  'f' | some('i') | _         | _         => (fi, 2)
  'f' | some('l') | _         | _         => (fl, 2)
  _   | _         | _         | _         => (first, 1)
}
