// Short ways for tests to write copy and cases.
import ./pieces { Face, Piece, Tally }

// A piece for each character. A joined one is written as in "{fi}".
pub fn groups_of(text: Str, face: Face = 0) -> List<Piece> {
  text.char_list().map(sort => Piece { face, sort })
}

pub fn case_of(text: Str, face: Face = 0) -> Tally {
  var tally = Tally.new()
  for piece in groups_of(text, face) { tally.set(piece, tally.get(piece) + 1) }
  tally
}

pub fn lines_of(text: Str) -> List<List<Piece>> { text.split('/').map(line => groups_of(line)) }
