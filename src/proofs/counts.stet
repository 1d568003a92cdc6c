// When some pieces match some groups, by their counts alone.
part of rows

// Some way sets the wanted groups with just these pieces. Unlike a way, this is easy to add up.
spec fn makes(picked: Counts, wanted: Counts) -> Bool {
  (long_i, long_l) = (wanted.ffi + wanted.fffi, wanted.ffl + wanted.fffl)

  // An fi or an fl that has to go in a group of three leaves no room there for an ff.
  crowded =
    max(picked.fi - wanted.fi - wanted.fffi, 0) + max(picked.fl - wanted.fl - wanted.fffl, 0)

  is_within(picked, picked)
    and is_within(wanted, wanted)
    and (picked.fffi == 0 and picked.fffl == 0)
    and letters_in(picked) == letters_in(wanted)
    and (picked.ffi <= long_i and picked.ffi + picked.fi <= long_i + wanted.fi)
    and (picked.ffl <= long_l and picked.ffl + picked.fl <= long_l + wanted.fl)
    and picked.ff + picked.ffi + picked.ffl + crowded <= wanted.ff + long_i + long_l
}

spec data LetterCounts { f: Int, i: Int, l: Int }

spec fn letters_in(counts: Counts) -> LetterCounts {
  LetterCounts {
    f: counts.f
      + counts.fi
      + counts.fl
      + 2 * (counts.ff + counts.ffi + counts.ffl)
      + 3 * (counts.fffi + counts.fffl),
    i: counts.i + counts.fi + counts.ffi + counts.fffi,
    l: counts.l + counts.fl + counts.ffl + counts.fffl,
  }
}

proof fn what_makes_has_a_way(picked: Counts, wanted: Counts, stock: joins.Family) {
  require makes(picked, wanted), is_within(picked, stock.counts())

  claim has_a_way(wanted, stock.counts())

  (whole_ffi, whole_ffl) = (min(picked.ffi, wanted.ffi), min(picked.ffl, wanted.ffl))
  f_fi = max(picked.fi - wanted.fi - wanted.fffi, 0)
  f_fl = max(picked.fl - wanted.fl - wanted.fffl, 0)
  ff_i = min(picked.ff, wanted.ffi - whole_ffi - f_fi)
  ff_l = min(picked.ff - ff_i, wanted.ffl - whole_ffl - f_fl)
  way = Way {
    ff: picked.ff - ff_i - ff_l,
    fi: picked.fi - f_fi,
    fl: picked.fl - f_fl,
    ffi: whole_ffi,
    ffl: whole_ffl,
    ffi_as_ff_i: ff_i,
    ffi_as_f_fi: f_fi,
    ffl_as_ff_l: ff_l,
    ffl_as_f_fl: f_fl,
    fffi_as_f_ffi: picked.ffi - whole_ffi,
    fffl_as_f_ffl: picked.ffl - whole_ffl,
  }

  prove joins.works(way, wanted, stock.counts())
}

spec fn count_in(text: [Letter], face: Face, char: Char) -> Int {
  text.count(letter => letter.face == face and letter.char == char)
}

// A row's letters can be counted from its pieces.
proof fn letters_printed(row: [Piece], piece: Piece) {
  spec (text, face) = (printed(row), piece.face)
  claim is_in_family(piece.sort) or count_in(text, face, piece.sort) == row.count_of(piece)
  claim letters_in(family_in(row, face)) == LetterCounts {
    f: count_in(text, face, 'f'),
    i: count_in(text, face, 'i'),
    l: count_in(text, face, 'l'),
  }

  if row.size > 0 {
    letters_printed(row[1..], piece)
    prove printed(row) == letters_of(row[0]) + printed(row[1..])
  }
}

// The row has just the pieces that some way sets the groups with.
spec fn matches(row: [Piece], groups: [Piece], piece: Piece) -> Bool {
  makes(family_in(row, piece.face), family_in(groups, piece.face))
    and (is_in_family(piece.sort)
      or piece.sort.is_space()
      or row.count_of(piece) == groups.count_of(piece))
}

proof fn matches_one_group(row: [Piece], group: Piece, piece: Piece) {
  require is_real(row), printed(row) == letters_of(group)

  claim matches(row, if group.sort.is_space() { [] } else { [group] }, piece)

  letters_printed(row, piece)
  letters_printed([group], piece)
}

proof fn matches_add_up(
  row: [Piece],
  groups: [Piece],
  more: [Piece],
  more_groups: [Piece],
  piece: Piece,
) {
  require matches(row, groups, piece), matches(more, more_groups, piece)

  claim matches(row + more, groups + more_groups, piece)
}
