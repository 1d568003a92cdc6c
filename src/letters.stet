// The letters of the copy as they were typed, and the groups in which they're set.
import unicode
import ./pieces { Face, Piece, ff, fffi, fffl, ffi, ffl, fi, fl }

// A character of the copy, which may be a space or a line end. It's never a joined one.
pub data Letter { char: Char, face: Face } where not pieces.can_join(char)

// Reads typed or pasted text. Tabs become spaces, joined letters are taken apart, and whatever
// wouldn't show on the screen is dropped.
pub fn from_text(text: Str, face: Face) -> List<Letter> {
  var letters = List<Letter>()
  for char in text.replace("\r\n", "\n").chars {
    if char is '\n' | '\r' | '\u{b}' | '\u{c}' | '\u{85}' | '\u{2028}' | '\u{2029}' {
      letters.push(Letter { char: '\n', face })
    } else if char == '\t' {
      letters.push(Letter { char: ' ', face })
    } else if pieces.is_joined(char) {
      for part in pieces.spelling(char).chars { letters.push(Letter { char: part, face }) }
    } else if not pieces.is_invisible(char) {
      letters.push(Letter { char, face })
    }
  }

  letters
}

pub fn to_text(letters: [Letter]) -> Text {
  var text = ""
  for letter in letters { text.push_char(letter.char) }
  text
}

// Spells the letters in NFC, as the shop's pieces are. An accent takes its letter's typeface if the
// two are respelled.
pub fn composed(letters: [Letter]) -> List<Letter> {
  text = to_text(letters)
  if unicode.nfc(text) == text { return letters }

  var respelled = List<Letter>(), rest = letters
  for grapheme in unicode.graphemes(text) {
    (parts, whole) = (rest[..grapheme.char_count()], unicode.nfc(grapheme))
    respelled += if whole == grapheme { parts } else { from_text(whole, parts[0].face) }
    rest = rest[parts.size..]
  }

  respelled
}

// The lines of the copy, without their line ends. The last of those doesn't begin another line.
pub spec fn lines_of(letters: [Letter]) -> [List<Letter>] {
  claim result.flat_map(line => line) == letters.filter(letter => letter.char != '\n')

  if letters.size == 0 { return [] }
  end = letters.find_where(letter => letter.char == '\n') else return [letters]
  [letters[..end]] + lines_of(letters[end + 1..])
}

pub fn count_line_ends(letters: [Letter]) -> Size { letters.count(letter => letter.char == '\n') }

// Where each line starts and ends, leaving out its line end.
pub fn lines(letters: [Letter]) -> List<(Size, Size)> {
  claim result.size == lines_of(letters).size
  claim every at, (start, end) in result {
    start <= end <= letters.size and letters[start..end] == lines_of(letters)[at]
  }

  var found = List<(Size, Size)>(), start: Size = 0
  while start < letters.size {
    invariant lines_of(letters)[found.size..] == lines_of(letters[start..])

    rest = letters[start..]
    end = start + (rest.find_where(letter => letter.char == '\n') else rest.size)
    found.push((start, end))
    start = min(end + 1, letters.size)
  }

  found
}

// `size` letters from `start` on, which `piece` would set whole.
pub data Group { piece: Piece, start: Size, size: Size }

// The letters that a piece prints.
pub spec fn letters_of(piece: Piece) -> [Letter] {
  f = Letter { char: 'f', face: piece.face }
  (i, l) = (Letter { char: 'i', face: piece.face }, Letter { char: 'l', face: piece.face })
  match piece.sort {
    '\u{fb00}' => [f, f]
    '\u{fb01}' => [f, i]
    '\u{fb02}' => [f, l]
    '\u{fb03}' => [f, f, i]
    '\u{fb04}' => [f, f, l]
    '\u{fff0}' => [f, f, f, i]
    '\u{fff1}' => [f, f, f, l]
    else => [Letter { char: piece.sort, face: piece.face }]
  }
}

// What a letter asks of the cases.
spec fn ink_of(letter: Letter) -> [Letter] {
  if letter.char.is_space() {
    []
  } else {
    letters_of(Piece { face: letter.face, sort: letter.char })
  }
}

spec fn has_at(text: [Letter], at: Int, char: Char) -> Bool {
  0 <= at < text.size and text[at].char == char and text[at].face == text[0].face
}

// The longest group that the text begins with, or else its first letter or space.
pub spec fn first_group(text: [Letter]) -> Piece {
  require text.size > 0

  claim 0 < letters_of(result).size <= text.size
  claim text[..letters_of(result).size] == letters_of(result)

  sort = if not has_at(text, 0, 'f') {
    text[0].char
  } else if not has_at(text, 1, 'f') {
    if has_at(text, 1, 'i') { fi } else if has_at(text, 1, 'l') { fl } else { 'f' }
  } else if not has_at(text, 2, 'f') {
    if has_at(text, 2, 'i') { ffi } else if has_at(text, 2, 'l') { ffl } else { ff }
  } else {
    if has_at(text, 3, 'i') { fffi } else if has_at(text, 3, 'l') { fffl } else { ff }
  }

  Piece { face: text[0].face, sort }
}

pub spec fn groups_of(text: [Letter]) -> [Piece] {
  if text.size == 0 { return [] }
  group = first_group(text)
  rest = groups_of(text[letters_of(group).size..])
  if group.sort.is_space() { rest } else { [group] + rest }
}

// Reads a line from the left, taking the longest group each time. Letters join only within one
// typeface, and spaces are in no group.
pub fn groups(line: [Letter]) -> List<Group> {
  claim result.map(group => group.piece) == groups_of(line)

  // The groups spell the line, each letter in its own typeface.
  claim result.flat_map(group => letters_of(group.piece)) == line.flat_map(ink_of)

  var found = List<Group>(), at = 0
  while at < line.size {
    invariant 0 <= at <= line.size
    invariant found.map(group => group.piece) + groups_of(line[at..]) == groups_of(line)

    group = group_at(line, at)
    if not line[at].char.is_space() { found.push(group) }
    at += group.size
  }

  found
}

fn group_at(line: [Letter], start: Size) -> Group {
  require start < line.size

  claim 0 < result.size <= line.size - start
  claim result.piece == first_group(line[start..]) and result.size == letters_of(result.piece).size
  claim line[start..start + result.size].flat_map(ink_of)
    == if line[start].char.is_space() { [] } else { letters_of(result.piece) }

  (first, face) = (line[start].char, line[start].face)
  if first != 'f' {
    return Group { piece: Piece { face, sort: first }, start, size: 1 }
  }

  (sort, size) = longest_join(
    char_in(line, start + 1, face),
    char_in(line, start + 2, face),
    char_in(line, start + 3, face),
  )

  Group { piece: Piece { face, sort }, start, size }
}

fn char_in(line: [Letter], at: Int, face: Face) -> Char? {
  letter = try line.get(at)
  if letter.face == face { letter.char } else { none }
}

// The group that begins with an f, by the letters after it.
table longest_join(second: Char?, third: Char?, fourth: Char?) -> (Char, Size) {
  some('f') | some('f') | some('i') => (fffi, 4)
  some('f') | some('f') | some('l') => (fffl, 4)
  some('f') | some('i') | _         => (ffi, 3)
  some('f') | some('l') | _         => (ffl, 3)
  some('f') | _         | _         => (ff, 2)
  some('i') | _         | _         => (fi, 2)
  some('l') | _         | _         => (fl, 2)
  _         | _         | _         => ('f', 1)
}
