// Pieces of metal type, and counts of them.
import unicode

// A typeface in one size, by the number that the shop gave it.
pub type Face = Size

// `sort` is the printer's word for which character a piece is. A joined piece goes by the one
// Unicode character that stands for it.
pub data Piece { face: Face, sort: Char }

pub const ff: Char = '\u{fb00}'
pub const fi: Char = '\u{fb01}'
pub const fl: Char = '\u{fb02}'
pub const ffi: Char = '\u{fb03}'
pub const ffl: Char = '\u{fb04}'

pub fn is_joined(sort: Char) -> Bool { ff <= sort <= ffl }

// Three f's before an i or an l are one group, since either ff + fi or f + ffi may set them. No
// piece sets such a group whole, so each goes by a character that can't be typed or counted.
pub const fffi: Char = '\u{fff0}'
pub const fffl: Char = '\u{fff1}'

// Whether a group of this sort has several letters.
pub fn can_join(sort: Char) -> Bool { is_joined(sort) or sort == fffi or sort == fffl }

// How many there are of each piece.
pub type Tally { pub readonly counts: Map<Piece, Size> = Map() }
  claim every _, count in @counts { count > 0 }

pub Tally is Equal

pub fn Tally.new() -> Tally { Tally {} }

pub fn Tally.get(self, piece: Piece) -> Size { @counts.get(piece) else 0 }

pub fn Tally.set(edit self, piece: Piece, count: Size) {
  claim @get(piece) == count
  claim every other: Piece { other == piece or @get(other) == (old self).get(other) }

  if count == 0 { _ = @counts.swap_remove(piece) } else { @counts[piece] = count }
}

pub fn Tally.add_one(edit self, piece: Piece) { @set(piece, @get(piece) + 1) }

// There must be enough of each piece.
pub fn Tally.subtract(edit self, taken: Tally) {
  claim every piece: Piece { @get(piece) == (old self).get(piece) - taken.get(piece) }

  for piece, count in taken.counts {
    invariant every each: Piece {
      @get(each) == (old self).get(each) - if _rest.has(each) { 0 } else { taken.get(each) }
    }

    @set(piece, @get(piece) - count)
  }
}

// Returns a piece of which there are more here than in `limit`.
pub fn Tally.first_beyond(self, limit: Tally) -> Piece? {
  claim (result is none) == every piece: Piece { @get(piece) <= limit.get(piece) }
  claim if result is some(piece) { @get(piece) > limit.get(piece) }

  for piece, count in @counts {
    if count > limit.get(piece) { return piece }
  }

  none
}

// The letters that a piece prints.
pub fn spelling(sort: Char) -> Text {
  match sort {
    _ if sort == ff => "ff"
    _ if sort == fi => "fi"
    _ if sort == fl => "fl"
    _ if sort == ffi => "ffi"
    _ if sort == ffl => "ffl"
    _ if sort == fffi => "fffi"
    _ if sort == fffl => "fffl"
    else => "{sort}"
  }
}

// The spelling, fit to show. An accent that's a piece of its own is given something to sit on.
pub fn label(sort: Char) -> Text {
  if unicode.char_width(sort) == 0 { "◌{sort}" } else { spelling(sort) }
}

// The sort that prints these letters, if one piece can.
pub fn sort_spelled(text: Str) -> Char? {
  if [ff, fi, fl, ffi, ffl].first_where(sort => spelling(sort) == text) is some(sort) {
    return sort
  }

  [char] = unicode.nfc(text).char_list() else return none
  if char.is_space() or is_invisible(char) { none } else { char }
}

pub fn is_invisible(char: Char) -> Bool {
  char.is_unsafe_to_print() or unicode.is_default_ignorable(char)
}

// Sorts are listed as small letters, joined letters, capitals, figures and then the rest.
pub fn listing_key(sort: Char) -> (Int, Int) {
  kind = match sort {
    _ if is_joined(sort) => 1
    _ if unicode.is_lower(sort) => 0
    _ if unicode.is_upper(sort) => 2
    _ if sort.is_digit() => 3
    else => 4
  }

  (kind, Int(sort))
}

// The sorts of one typeface that there are any of, with their counts.
pub fn Tally.in_face(self, face: Face) -> List<(Char, Size)> {
  found = @counts.filter_map((piece, count) => if piece.face == face {
    (piece.sort, count)
  } else {
    none
  })

  found.sorted_by(((sort, _)) => listing_key(sort))
}

// The typefaces that there are any pieces of, in order.
pub fn Tally.faces(self) -> List<Face> {
  Set.of(@counts.map((piece, _) => piece.face)).keys().sorted()
}

pub fn Tally.total(self) -> Int { @counts.values().sum() }
