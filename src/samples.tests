// Short ways for tests to write copy and cases.
import ./letters
import ./manuscript { Manuscript }
import ./pieces { Face, Piece, Tally }
import ./shop { Shop }

// A piece for each character. A joined one is written as in "{fi}".
pub fn groups_of(text: Str, face: Face = 1) -> List<Piece> {
  text.char_list().map(sort => Piece { face, sort })
}

pub fn case_of(text: Str, face: Face = 1) -> Tally {
  var tally = Tally.new()
  for piece in groups_of(text, face) { tally.add_one(piece) }
  tally
}

pub fn lines_of(text: Str) -> List<List<Piece>> { text.split('/').map(line => groups_of(line)) }

// A shop with a typeface for each name, whose case has a piece for each character of the text.
pub fn shop_of(cases: [(Str, Str)]) -> Shop {
  var made = Shop.new()
  for (name, text) in cases {
    face = made.add_face(name)
    for piece, count in case_of(text, face).counts { made.set_owned(piece, count) }
  }

  made
}

pub fn four_a_shop() -> Shop { shop_of([("Caslon", "aaaa")]) }

pub fn manuscript_of(text: Str) -> Manuscript { Manuscript { letters: letters.from_text(text, 1) } }

// The copy, with a / between its lines, and a ^ before each that has a break.
pub fn marked_copy(manuscript: Manuscript) -> Text {
  var lines = letters.to_text(manuscript.letters).lines().map(line => Text(line))
  for line in manuscript.paging.breaks { lines[line].insert(0, "^") }
  lines.join("/")
}
