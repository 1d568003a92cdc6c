// Groups that can be set can be laid in a row, one at a time.
part of rows

spec fn less(all: Counts, gone: Counts) -> Counts {
  Counts {
    f: all.f - gone.f,
    i: all.i - gone.i,
    l: all.l - gone.l,
    ff: all.ff - gone.ff,
    fi: all.fi - gone.fi,
    fl: all.fl - gone.fl,
    ffi: all.ffi - gone.ffi,
    ffl: all.ffl - gone.ffl,
    fffi: all.fffi - gone.fffi,
    fffl: all.fffl - gone.fffl,
  }
}

spec fn can_make(wanted: Counts, stock: Counts) -> Bool {
  any picked: Counts { makes(picked, wanted) and is_within(picked, stock) }
}

// Once the row is laid, what's left of this piece and its family is enough for the groups.
spec fn leaves_enough(row: [Piece], groups: [Piece], stock: Tally, piece: Piece) -> Bool {
  left = less(family(stock, piece.face).counts(), family_in(row, piece.face))
  can_make(family_in(groups, piece.face), left)
    and (is_in_family(piece.sort)
      or piece.sort.is_space()
      or row.count_of(piece) + groups.count_of(piece) <= stock.get(piece))
}

// These pieces print the group, and leave the rest of those picked to set the other groups.
spec fn is_next(laid: [Piece], group: Piece, picked: Counts, wanted: Counts) -> Bool {
  printed(laid) == letters_of(group)
    and is_real(laid)
    and makes(
      less(picked, family_in(laid, group.face)),
      less(wanted, family_in([group], group.face)),
    )
}

spec fn next_pieces(group: Piece, picked: Counts, wanted: Counts) -> [Piece] {
  require makes(picked, wanted), is_within(family_in([group], group.face), wanted)

  claim is_next(result, group, picked, wanted)

  face = group.face
  (f, pair) = (Piece { face, sort: 'f' }, Piece { face, sort: ff })
  two_fs = if picked.ff > 0 { [pair] } else { [f, f] }
  if group.sort == ff { return two_fs }
  if not pieces.can_join(group.sort) { return [group] }

  ends_in_i = group.sort == fi or group.sort == ffi or group.sort == fffi
  (last, short, long) = if ends_in_i { ('i', fi, ffi) } else { ('l', fl, ffl) }
  (shorts, longs) = if ends_in_i { (picked.fi, picked.ffi) } else { (picked.fl, picked.ffl) }
  (spare_shorts, spare_longs) = if ends_in_i {
    (shorts - wanted.fi - wanted.fffi, longs - wanted.ffi)
  } else {
    (shorts - wanted.fl - wanted.fffl, longs - wanted.ffl)
  }

  ending = if shorts > 0 { [Piece { face, sort: short }] } else { [f, Piece { face, sort: last }] }
  if group.sort == short { return ending }
  if group.sort != long {
    return if spare_longs > 0 { [f, Piece { face, sort: long }] } else { two_fs + ending }
  }

  if longs > 0 { return [group] }
  if spare_shorts > 0 { [f] + ending } else { two_fs + [Piece { face, sort: last }] }
}

proof fn next_leaves_enough(
  row: [Piece],
  laid: [Piece],
  text: [Letter],
  picked: Counts,
  stock: Tally,
  piece: Piece,
) {
  require text.size > 0, leaves_enough(row, groups_of(text), stock, piece)

  spec group = first_group(text)

  require is_next(laid, group, picked, family_in(groups_of(text), group.face))
  require is_within(picked, less(family(stock, group.face).counts(), family_in(row, group.face)))

  spec rest = groups_of(text[letters_of(group).size..])
  claim leaves_enough(row + laid, rest, stock, piece)

  matches_one_group(laid, group, piece)
  (all, face) = (family(stock, piece.face).counts(), piece.face)
  if face == group.face {
    prove family_in(rest, face) == less(family_in(groups_of(text), face), family_in([group], face))
    prove is_within(less(picked, family_in(laid, face)), less(all, family_in(row + laid, face)))
  } else {
    prove family_in(rest, face) == family_in(groups_of(text), face)
    prove family_in(row + laid, face) == family_in(row, face)
  }
}

proof fn can_finish(row: [Piece], text: [Letter], stock: Tally) {
  require is_real(row), every piece: Piece { leaves_enough(row, groups_of(text), stock, piece) }
  decreases text.size

  claim can_lay(printed(row) + text, stock)

  if text.size > 0 {
    group = first_group(text)
    (rest, wanted) = (text[letters_of(group).size..], family_in(groups_of(text), group.face))
    left = less(family(stock, group.face).counts(), family_in(row, group.face))
    prove leaves_enough(row, groups_of(text), stock, group)
    prove every picked: Counts {
      if makes(picked, wanted) and is_within(picked, left) { can_lay(printed(row) + text, stock) }
    } by {
      laid = next_pieces(group, picked, wanted)
      prove every piece: Piece { leaves_enough(row + laid, groups_of(rest), stock, piece) } by {
        next_leaves_enough(row, laid, text, picked, stock, piece)
      }

      can_finish(row + laid, rest, stock)
      prove printed(row + laid) + rest == printed(row) + text
    }
  }
}
