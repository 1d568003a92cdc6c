// Proves that counting groups gives the same answers as laying real pieces side by side.
//
// Nothing here runs. `can_lay` knows nothing of groups or of ways to split them, so the rules that
// are claimed by it would catch a way that those had missed.
import ./division { groups_in, start_of }
import ./joins { Counts, Way, has_a_way, is_within }
import ./letters { Letter, first_group, groups_of, letters_of }
import ./pieces { Face, Piece, Tally, ff, fffi, fffl, ffi, ffl, fi, fl }
import ./plan { settable }
import ./setting { can_set, family, family_in, is_in_family }

// Pieces in the order that they're laid, with the spaces among them.
pub spec data Row { pieces: List<Piece> }

pub spec fn printed(row: [Piece]) -> [Letter] { row.flat_map(piece => letters_of(piece)) }

spec fn is_real(row: [Piece]) -> Bool {
  every piece in row { piece.sort != fffi and piece.sort != fffl }
}

// The row prints just this text, and takes no more of any piece than the stock has.
pub spec fn lays(row: [Piece], text: [Letter], stock: Tally) -> Bool {
  printed(row) == text and is_real(row) and every piece: Piece {
    piece.sort.is_space() or row.count_of(piece) <= stock.get(piece)
  }
}

pub spec fn can_lay(text: [Letter], stock: Tally) -> Bool {
  any row: Row { lays(row.pieces, text, stock) }
}

// Some row prints the text with these pieces, and leaves none of them over.
pub spec fn uses_up(text: [Letter], picked: Tally) -> Bool {
  any row: Row {
    lays(row.pieces, text, picked) and every piece: Piece {
      picked.get(piece) == if piece.sort.is_space() { 0 } else { row.pieces.count_of(piece) }
    }
  }
}

const space = Letter { char: ' ', face: 0 }

// The lines as one text, with a space after each so that no letters join across them.
pub spec fn together(lines: [List<Letter>]) -> [Letter] { lines.flat_map(line => line + [space]) }

// The lines with nothing in those that can't be laid.
pub spec fn printable(lines: [List<Letter>], stock: Tally) -> [List<Letter>] {
  lines.map(line => if can_lay(line, stock) { line } else { [] })
}

// Printings that end here take every line in order, and each can be laid.
pub spec fn can_divide_at(ends: [Size], lines: [List<Letter>], stock: Tally) -> Bool {
  ends.size > 0 and ends[ends.size - 1] == lines.size and every printing, end in ends {
    start_of(ends, printing) <= end <= lines.size
      and can_lay(together(lines[start_of(ends, printing)..end]), stock)
  }
}

pub spec fn grouped(lines: [List<Letter>]) -> [List<Piece>] { lines.map(line => groups_of(line)) }

// Some way sets the wanted groups with just these pieces. Unlike a way, this is easy to add up.
spec fn makes(picked: Counts, wanted: Counts) -> Bool {
  (long_i, long_l) = (wanted.ffi + wanted.fffi, wanted.ffl + wanted.fffl)

  // An fi or an fl that has to go in a group of three leaves no room there for an ff.
  crowded =
    max(picked.fi - wanted.fi - wanted.fffi, 0) + max(picked.fl - wanted.fl - wanted.fffl, 0)

  is_within(picked, picked)
    and is_within(wanted, wanted)
    and (picked.fffi == 0 and picked.fffl == 0)
    and letters_in(picked) == letters_in(wanted)
    and (picked.ffi <= long_i and picked.ffi + picked.fi <= long_i + wanted.fi)
    and (picked.ffl <= long_l and picked.ffl + picked.fl <= long_l + wanted.fl)
    and picked.ff + picked.ffi + picked.ffl + crowded <= wanted.ff + long_i + long_l
}

spec data LetterCounts { f: Int, i: Int, l: Int }

spec fn letters_in(counts: Counts) -> LetterCounts {
  LetterCounts {
    f: counts.f
      + counts.fi
      + counts.fl
      + 2 * (counts.ff + counts.ffi + counts.ffl)
      + 3 * (counts.fffi + counts.fffl),
    i: counts.i + counts.fi + counts.ffi + counts.fffi,
    l: counts.l + counts.fl + counts.ffl + counts.fffl,
  }
}

proof fn a_way_makes(way: Way, wanted: Counts) {
  require joins.suits(way, wanted), is_within(wanted, wanted)

  claim makes(joins.used(way, wanted), wanted)
}

proof fn what_makes_has_a_way(picked: Counts, wanted: Counts, stock: joins.Family) {
  require makes(picked, wanted), is_within(picked, stock.counts())

  claim has_a_way(wanted, stock.counts())

  (whole_ffi, whole_ffl) = (min(picked.ffi, wanted.ffi), min(picked.ffl, wanted.ffl))
  f_fi = max(picked.fi - wanted.fi - wanted.fffi, 0)
  f_fl = max(picked.fl - wanted.fl - wanted.fffl, 0)
  ff_i = min(picked.ff, wanted.ffi - whole_ffi - f_fi)
  ff_l = min(picked.ff - ff_i, wanted.ffl - whole_ffl - f_fl)
  way = Way {
    ff: picked.ff - ff_i - ff_l,
    fi: picked.fi - f_fi,
    fl: picked.fl - f_fl,
    ffi: whole_ffi,
    ffl: whole_ffl,
    ffi_as_ff_i: ff_i,
    ffi_as_f_fi: f_fi,
    ffl_as_ff_l: ff_l,
    ffl_as_f_fl: f_fl,
    fffi_as_f_ffi: picked.ffi - whole_ffi,
    fffl_as_f_ffl: picked.ffl - whole_ffl,
  }

  prove joins.works(way, wanted, stock.counts())
}

spec fn count_in(text: [Letter], face: Face, char: Char) -> Int {
  text.count(letter => letter.face == face and letter.char == char)
}

// A row's letters can be counted from its pieces.
proof fn letters_printed(row: [Piece], piece: Piece) {
  spec (text, face) = (printed(row), piece.face)
  claim is_in_family(piece.sort) or count_in(text, face, piece.sort) == row.count_of(piece)
  claim letters_in(family_in(row, face)) == LetterCounts {
    f: count_in(text, face, 'f'),
    i: count_in(text, face, 'i'),
    l: count_in(text, face, 'l'),
  }

  if row.size > 0 {
    letters_printed(row[1..], piece)
    prove printed(row) == letters_of(row[0]) + printed(row[1..])
  }
}

// The row has just the pieces that some way sets the groups with.
spec fn matches(row: [Piece], groups: [Piece], piece: Piece) -> Bool {
  makes(family_in(row, piece.face), family_in(groups, piece.face))
    and (is_in_family(piece.sort)
      or piece.sort.is_space()
      or row.count_of(piece) == groups.count_of(piece))
}

proof fn matches_one_group(row: [Piece], group: Piece, piece: Piece) {
  require is_real(row), printed(row) == letters_of(group)

  claim matches(row, if group.sort.is_space() { [] } else { [group] }, piece)

  letters_printed(row, piece)
  letters_printed([group], piece)
}

proof fn matches_add_up(
  row: [Piece],
  groups: [Piece],
  more: [Piece],
  more_groups: [Piece],
  piece: Piece,
) {
  require matches(row, groups, piece), matches(more, more_groups, piece)

  claim matches(row + more, groups + more_groups, piece)
}

// One piece could print the letter here along with the one before it.
spec fn is_joinable(text: [Letter], at: Int) -> Bool {
  0 < at < text.size
    and text[at - 1].char == 'f'
    and text[at].char is 'f' | 'i' | 'l'
    and text[at - 1].face == text[at].face
}

// How many of the row's pieces it takes to print this many letters.
spec fn pieces_for(row: [Piece], size: Int) -> Int {
  claim 0 <= result <= row.size

  if size <= 0 or row.size == 0 {
    0
  } else {
    1 + pieces_for(row[1..], size - letters_of(row[0]).size)
  }
}

proof fn parts_where_nothing_joins(row: [Piece], size: Int) {
  require 0 <= size <= printed(row).size, not is_joinable(printed(row), size)

  claim printed(row[..pieces_for(row, size)]).size == size

  if size > 0 {
    prove printed(row) == letters_of(row[0]) + printed(row[1..])
    prove size >= letters_of(row[0]).size
    parts_where_nothing_joins(row[1..], size - letters_of(row[0]).size)
  }
}

spec fn starts_f_ff(row: [Piece]) -> Bool {
  row.size >= 2 and row[0].sort == 'f' and row[1] == Piece { face: row[0].face, sort: ff }
}

// No piece lies across the end of the first group, except the ff of f + ff.
proof fn parts_after_first_group(row: [Piece]) {
  require printed(row).size > 0, is_real(row), not starts_f_ff(row)

  spec size = letters_of(first_group(printed(row))).size
  claim printed(row[..pieces_for(row, size)]).size == size

  if is_joinable(printed(row), size) {
    prove first_group(printed(row)).sort == ff and size == 2
    prove printed(row) == letters_of(row[0]) + printed(row[1..])
    if row[0].sort != ff {
      prove row[0].sort == 'f'
      prove printed(row[1..]) == letters_of(row[1]) + printed(row[2..])
      prove row[1].sort == 'f'
      prove pieces_for(row, size) == 2
    }
  } else {
    parts_where_nothing_joins(row, size)
  }
}

proof fn every_row_matches(row: [Piece], piece: Piece) {
  require is_real(row)
  decreases (row.size, if starts_f_ff(row) { 1 } else { 0 })

  claim matches(row, groups_of(printed(row)), piece)

  if starts_f_ff(row) {
    // The same two pieces print the same letters the other way round.
    swapped = [row[1], row[0]] + row[2..]
    prove row == [row[0], row[1]] + row[2..]
    prove printed(swapped) == printed(row)
    prove family_in(swapped, piece.face) == family_in(row, piece.face)
    every_row_matches(swapped, piece)
  } else if row.size > 0 {
    prove printed(row) == letters_of(row[0]) + printed(row[1..])
    group = first_group(printed(row))
    cut = pieces_for(row, letters_of(group).size)
    parts_after_first_group(row)
    prove row == row[..cut] + row[cut..]
    prove printed(row) == printed(row[..cut]) + printed(row[cut..])
    matches_one_group(row[..cut], group, piece)
    every_row_matches(row[cut..], piece)
    first = if group.sort.is_space() { [] } else { [group] }
    prove groups_of(printed(row)) == first + groups_of(printed(row[cut..]))
    matches_add_up(row[..cut], first, row[cut..], groups_of(printed(row[cut..])), piece)
  }
}

proof fn what_is_laid_can_be_set(text: [Letter], stock: Tally) {
  claim if can_lay(text, stock) { can_set(groups_of(text), stock) }

  prove every row: Row {
    if lays(row.pieces, text, stock) { can_set(groups_of(text), stock) }
  } by {
    a_row_sets_the_groups(row.pieces, text, stock)
  }
}

proof fn a_row_sets_the_groups(row: [Piece], text: [Letter], stock: Tally) {
  require lays(row, text, stock)

  claim can_set(groups_of(text), stock)

  prove every piece: Piece { setting.has_enough(groups_of(text), stock, piece) } by {
    every_row_matches(row, piece)
    no_space_is_a_group(text, piece)
    what_makes_has_a_way(
      family_in(row, piece.face),
      family_in(groups_of(text), piece.face),
      family(stock, piece.face),
    )
  }
}

proof fn no_space_is_a_group(text: [Letter], piece: Piece) {
  claim if piece.sort.is_space() { groups_of(text).count_of(piece) == 0 }
}

spec fn less(all: Counts, gone: Counts) -> Counts {
  Counts {
    f: all.f - gone.f,
    i: all.i - gone.i,
    l: all.l - gone.l,
    ff: all.ff - gone.ff,
    fi: all.fi - gone.fi,
    fl: all.fl - gone.fl,
    ffi: all.ffi - gone.ffi,
    ffl: all.ffl - gone.ffl,
    fffi: all.fffi - gone.fffi,
    fffl: all.fffl - gone.fffl,
  }
}

spec fn can_make(wanted: Counts, stock: Counts) -> Bool {
  any picked: Counts { makes(picked, wanted) and is_within(picked, stock) }
}

// Once the row is laid, what's left of this piece and its family is enough for the groups.
spec fn leaves_enough(row: [Piece], groups: [Piece], stock: Tally, piece: Piece) -> Bool {
  left = less(family(stock, piece.face).counts(), family_in(row, piece.face))
  can_make(family_in(groups, piece.face), left)
    and (is_in_family(piece.sort)
      or piece.sort.is_space()
      or row.count_of(piece) + groups.count_of(piece) <= stock.get(piece))
}

// These pieces print the group, and leave the rest of those picked to set the other groups.
spec fn is_next(laid: [Piece], group: Piece, picked: Counts, wanted: Counts) -> Bool {
  printed(laid) == letters_of(group)
    and is_real(laid)
    and makes(
      less(picked, family_in(laid, group.face)),
      less(wanted, family_in([group], group.face)),
    )
}

spec fn next_pieces(group: Piece, picked: Counts, wanted: Counts) -> [Piece] {
  require makes(picked, wanted), is_within(family_in([group], group.face), wanted)

  claim is_next(result, group, picked, wanted)

  face = group.face
  (f, pair) = (Piece { face, sort: 'f' }, Piece { face, sort: ff })
  two_fs = if picked.ff > 0 { [pair] } else { [f, f] }
  if group.sort == ff { return two_fs }
  if not pieces.can_join(group.sort) { return [group] }

  ends_in_i = group.sort == fi or group.sort == ffi or group.sort == fffi
  (last, short, long) = if ends_in_i { ('i', fi, ffi) } else { ('l', fl, ffl) }
  (shorts, longs) = if ends_in_i { (picked.fi, picked.ffi) } else { (picked.fl, picked.ffl) }
  (spare_shorts, spare_longs) = if ends_in_i {
    (shorts - wanted.fi - wanted.fffi, longs - wanted.ffi)
  } else {
    (shorts - wanted.fl - wanted.fffl, longs - wanted.ffl)
  }

  ending = if shorts > 0 { [Piece { face, sort: short }] } else { [f, Piece { face, sort: last }] }
  if group.sort == short { return ending }
  if group.sort != long {
    return if spare_longs > 0 { [f, Piece { face, sort: long }] } else { two_fs + ending }
  }

  if longs > 0 { return [group] }
  if spare_shorts > 0 { [f] + ending } else { two_fs + [Piece { face, sort: last }] }
}

proof fn next_leaves_enough(
  row: [Piece],
  laid: [Piece],
  text: [Letter],
  picked: Counts,
  stock: Tally,
  piece: Piece,
) {
  require text.size > 0, leaves_enough(row, groups_of(text), stock, piece)

  spec group = first_group(text)

  require is_next(laid, group, picked, family_in(groups_of(text), group.face))
  require is_within(picked, less(family(stock, group.face).counts(), family_in(row, group.face)))

  spec rest = groups_of(text[letters_of(group).size..])
  claim leaves_enough(row + laid, rest, stock, piece)

  matches_one_group(laid, group, piece)
  (all, face) = (family(stock, piece.face).counts(), piece.face)
  if face == group.face {
    prove family_in(rest, face) == less(family_in(groups_of(text), face), family_in([group], face))
    prove is_within(less(picked, family_in(laid, face)), less(all, family_in(row + laid, face)))
  } else {
    prove family_in(rest, face) == family_in(groups_of(text), face)
    prove family_in(row + laid, face) == family_in(row, face)
  }
}

proof fn can_finish(row: [Piece], text: [Letter], stock: Tally) {
  require is_real(row), every piece: Piece { leaves_enough(row, groups_of(text), stock, piece) }
  decreases text.size

  claim can_lay(printed(row) + text, stock)

  if text.size == 0 {
    prove every piece: Piece {
      piece.sort.is_space() or row.count_of(piece) <= stock.get(piece)
    } by {
      prove leaves_enough(row, [], stock, piece)
    }

    prove lays(Row { pieces: row }.pieces, printed(row) + text, stock)
  } else {
    group = first_group(text)
    (rest, wanted) = (text[letters_of(group).size..], family_in(groups_of(text), group.face))
    left = less(family(stock, group.face).counts(), family_in(row, group.face))
    prove leaves_enough(row, groups_of(text), stock, group)
    prove every picked: Counts {
      if makes(picked, wanted) and is_within(picked, left) { can_lay(printed(row) + text, stock) }
    } by {
      laid = next_pieces(group, picked, wanted)
      prove every piece: Piece { leaves_enough(row + laid, groups_of(rest), stock, piece) } by {
        next_leaves_enough(row, laid, text, picked, stock, piece)
      }

      can_finish(row + laid, rest, stock)
      prove printed(row + laid) + rest == printed(row) + text
    }
  }
}

pub proof fn laying_is_setting(text: [Letter], stock: Tally) {
  claim can_lay(text, stock) == can_set(groups_of(text), stock)

  what_is_laid_can_be_set(text, stock)
  if can_set(groups_of(text), stock) {
    prove every piece: Piece { leaves_enough([], groups_of(text), stock, piece) } by {
      (wanted, all) = (family_in(groups_of(text), piece.face), family(stock, piece.face).counts())
      prove setting.has_enough(groups_of(text), stock, Piece { face: piece.face, sort: 'f' })
      prove every way: Way {
        if joins.works(way, wanted, all) { can_make(wanted, all) }
      } by {
        a_way_makes(way, wanted)
      }

      prove less(all, family_in([], piece.face)) == all
    }

    can_finish([], text, stock)
  }
}

proof fn a_space_parts_groups(front: [Letter], back: [Letter]) {
  decreases front.size

  claim groups_of(front + [space] + back) == groups_of(front) + groups_of(back)

  text = front + [space] + back
  if front.size > 0 {
    size = letters_of(first_group(front)).size
    prove first_group(text) == first_group(front)
    prove text[size..] == front[size..] + [space] + back
    a_space_parts_groups(front[size..], back)
  } else {
    prove text[1..] == back
  }
}

pub proof fn lines_keep_their_groups(lines: [List<Letter>]) {
  claim groups_of(together(lines)) == groups_in(grouped(lines))

  if lines.size > 0 {
    prove together(lines) == lines[0] + [space] + together(lines[1..])
    a_space_parts_groups(lines[0], together(lines[1..]))
    lines_keep_their_groups(lines[1..])
    prove grouped(lines) == [groups_of(lines[0])] + grouped(lines[1..])
  }
}

proof fn printable_is_settable(lines: [List<Letter>], start: Int, end: Int, stock: Tally) {
  require 0 <= start <= end <= lines.size

  claim groups_of(together(printable(lines, stock)[start..end]))
    == groups_in(settable(grouped(lines), stock)[start..end])

  prove every line in lines { can_lay(line, stock) == can_set(groups_of(line), stock) } by {
    laying_is_setting(line, stock)
  }

  prove grouped(printable(lines, stock)[start..end]) == settable(grouped(lines), stock)[start..end]

  lines_keep_their_groups(printable(lines, stock)[start..end])
}

pub proof fn a_laid_division_is_one(ends: [Size], lines: [List<Letter>], stock: Tally) {
  require can_divide_at(ends, printable(lines, stock), stock)

  claim division.is_division(ends, settable(grouped(lines), stock), stock)

  prove every printing, end in ends {
    division.fits(settable(grouped(lines), stock), start_of(ends, printing), end, stock)
  } by {
    printable_is_settable(lines, start_of(ends, printing), end, stock)
    laying_is_setting(together(printable(lines, stock)[start_of(ends, printing)..end]), stock)
  }
}

proof fn what_is_picked_is_used_up(text: [Letter], picked: Tally, free: Tally) {
  require setting.is_picked_for(picked, groups_of(text), free)

  claim uses_up(text, picked)

  groups = groups_of(text)
  prove every face: Face {
    makes(family(picked, face).counts(), family_in(groups, face))
  } by {
    wanted = family_in(groups, face)
    prove every way: Way {
      if joins.suits(way, wanted) { makes(joins.used(way, wanted), wanted) }
    } by {
      a_way_makes(way, wanted)
    }
  }

  prove every piece: Piece { setting.has_enough(groups, picked, piece) } by {
    all = family(picked, piece.face)
    what_makes_has_a_way(all.counts(), family_in(groups, piece.face), all)
  }

  laying_is_setting(text, picked)

  // The row has as many letters as were picked, so it can't have left a piece over.
  prove every row: Row {
    if lays(row.pieces, text, picked) { uses_up(text, picked) }
  } by {
    prove every piece: Piece {
      picked.get(piece) == if piece.sort.is_space() { 0 } else { row.pieces.count_of(piece) }
    } by {
      every_row_matches(row.pieces, piece)
      no_space_is_a_group(text, piece)
      prove is_within(family_in(row.pieces, piece.face), family(picked, piece.face).counts())
      prove family_in(row.pieces, piece.face) == family(picked, piece.face).counts()
    }
  }
}

pub proof fn a_sound_printing_is_used_up(
  printing: plan.Printing,
  lines: [List<Letter>],
  free: Tally,
) {
  require plan.is_sound(printing, settable(grouped(lines), free), free)

  spec text = together(printable(lines, free)[printing.start..printing.end])
  claim uses_up(text, printing.picked)

  printable_is_settable(lines, printing.start, printing.end, free)
  what_is_picked_is_used_up(text, printing.picked, free)
}
