// The type that the shop owns, and what its jobs have tied up.
import unicode
import ./pieces { Face, Piece, Tally }

// A printing whose type is out of the cases. Its ordinal is the 2 in "printing 2", and counts
// from 1.
pub data Standing { job: Text, ordinal: Size, pieces: Tally }

pub type Shop {
  pub readonly faces: Map<Face, Text> = Map(),
  pub readonly owned: Tally = Tally.new(),
  pub readonly standing: List<Standing> = [],
}
  // No piece is tied up twice.
  claim every piece: Piece { tied_up(@standing, piece) <= @owned.get(piece) }

pub Shop is Equal

pub spec fn tied_up(standing: [Standing], piece: Piece) -> Int {
  standing.sum(each => each.pieces.get(piece))
}

pub spec fn other_than(standing: [Standing], job: Str) -> [Standing] {
  standing.filter(each => each.job != job)
}

// The shop would have less of this piece than its jobs have tied up.
pub data Overdrawn { piece: Piece }

pub data BadName { name: Text }

pub data NoNumberLeft {}

// The number of the first typeface that's added, in which a new shop's first job starts.
pub const first_face: Face = 1

pub fn Shop.new() -> Shop { Shop {} }

// A job may have been typed in a typeface that has since been taken out of the shop's file.
pub fn Shop.face_name(self, face: Face) -> Text { @faces.get(face) else "unnamed typeface {face}" }

pub fn Shop.piece_name(self, piece: Piece) -> Text {
  "'{pieces.label(piece.sort)}' in {@face_name(piece.face)}"
}

pub fn Shop.add_face(edit self, name: Str) -> Face {
  next = if @faces.keys().max() is some(last) { last + 1 } else { first_face }
  face = Size.of(next) else fail NoNumberLeft {}
  @name_face(face, name)
  face
}

// Fails if the name is blank, or another typeface has it.
pub fn Shop.name_face(edit self, face: Face, name: Str) {
  trimmed = unicode.trim(name)
  key = unicode.name_key(trimmed)
  is_taken = @faces.any((other, taken) => other != face and unicode.name_key(taken) == key)
  if key.is_empty() or is_taken or trimmed.char_list().any(char => pieces.is_invisible(char)) {
    fail BadName { name: trimmed }
  }

  @faces[face] = trimmed
}

// Standing type is still owned, so the count can't go below it.
pub fn Shop.set_owned(edit self, piece: Piece, count: Size) {
  claim succeeds == (count >= tied_up(@standing, piece))
  claim if succeeds { @owned.get(piece) == count }
  claim every other: Piece {
    other == piece or @owned.get(other) == (old @owned).get(other)
  }

  if count < @standing.sum(each => each.pieces.get(piece)) { fail Overdrawn { piece } }
  @owned.set(piece, count)
}

pub fn Shop.standing_of(self, job: Str) -> Standing? {
  @standing.first_where(each => each.job == job)
}

// What the job can draw on. Its own standing type is included, since its next printing reuses that.
pub fn Shop.free_for(self, job: Str) -> Tally {
  claim every piece: Piece {
    result.get(piece) == @owned.get(piece) - tied_up(other_than(@standing, job), piece)
  }

  var free = copy @owned
  for printing in @standing {
    if printing.job != job { free.subtract(printing.pieces) }
  }

  free
}

// Ties up a printing's type, in place of whatever its job had standing.
pub fn Shop.tie_up(edit self, printing: Standing) {
  spec others = other_than(old @standing, printing.job)
  claim succeeds == every piece: Piece {
    printing.pieces.get(piece) + tied_up(others, piece) <= @owned.get(piece)
  }

  claim if succeeds { @standing == others + [printing] } else { identical(self, old self) }

  free = @free_for(printing.job)
  if printing.pieces.first_beyond(free) is some(piece) { fail Overdrawn { piece } }
  @standing = @standing.filter(each => each.job != printing.job) + [printing]
}

// Puts a job's standing type back in the cases.
pub fn Shop.release(edit self, job: Str) {
  claim @standing == other_than(old @standing, job)

  @standing.retain(each => each.job != job)
}
