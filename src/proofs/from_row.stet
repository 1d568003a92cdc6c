// Any row that prints a text sets its groups in some way, since it can be cut between them.
part of rows

// One piece could print the letter here along with the one before it.
spec fn is_joinable(text: [Letter], at: Int) -> Bool {
  0 < at < text.size
    and text[at - 1].char == 'f'
    and text[at].char is 'f' | 'i' | 'l'
    and text[at - 1].face == text[at].face
}

// How many of the row's pieces it takes to print this many letters.
spec fn pieces_for(row: [Piece], size: Int) -> Int {
  claim 0 <= result <= row.size

  if size <= 0 or row.size == 0 {
    0
  } else {
    1 + pieces_for(row[1..], size - letters_of(row[0]).size)
  }
}

proof fn parts_where_nothing_joins(row: [Piece], size: Int) {
  require 0 <= size <= printed(row).size, not is_joinable(printed(row), size)

  claim printed(row[..pieces_for(row, size)]).size == size

  if size > 0 {
    prove printed(row) == letters_of(row[0]) + printed(row[1..])
    prove size >= letters_of(row[0]).size
    parts_where_nothing_joins(row[1..], size - letters_of(row[0]).size)
  }
}

spec fn starts_f_ff(row: [Piece]) -> Bool {
  row.size >= 2 and row[0].sort == 'f' and row[1] == Piece { face: row[0].face, sort: ff }
}

// No piece lies across the end of the first group, except the ff of f + ff.
proof fn parts_after_first_group(row: [Piece]) {
  require printed(row).size > 0, is_real(row), not starts_f_ff(row)

  spec size = letters_of(first_group(printed(row))).size
  claim printed(row[..pieces_for(row, size)]).size == size

  if is_joinable(printed(row), size) {
    prove first_group(printed(row)).sort == ff and size == 2
    prove printed(row) == letters_of(row[0]) + printed(row[1..])
    if row[0].sort != ff {
      prove row[0].sort == 'f'
      prove printed(row[1..]) == letters_of(row[1]) + printed(row[2..])
      prove row[1].sort == 'f'
      prove pieces_for(row, size) == 2
    }
  } else {
    parts_where_nothing_joins(row, size)
  }
}

proof fn every_row_matches(row: [Piece], piece: Piece) {
  require is_real(row)
  decreases (row.size, if starts_f_ff(row) { 1 } else { 0 })

  claim matches(row, groups_of(printed(row)), piece)

  if starts_f_ff(row) {
    // The same two pieces print the same letters the other way round.
    swapped = [row[1], row[0]] + row[2..]
    prove row == [row[0], row[1]] + row[2..]
    prove printed(swapped) == printed(row)
    prove family_in(swapped, piece.face) == family_in(row, piece.face)
    every_row_matches(swapped, piece)
  } else if row.size > 0 {
    prove printed(row) == letters_of(row[0]) + printed(row[1..])
    group = first_group(printed(row))
    cut = pieces_for(row, letters_of(group).size)
    parts_after_first_group(row)
    prove row == row[..cut] + row[cut..]
    prove printed(row) == printed(row[..cut]) + printed(row[cut..])
    matches_one_group(row[..cut], group, piece)
    every_row_matches(row[cut..], piece)
    first = if group.sort.is_space() { [] } else { [group] }
    prove groups_of(printed(row)) == first + groups_of(printed(row[cut..]))
    matches_add_up(row[..cut], first, row[cut..], groups_of(printed(row[cut..])), piece)
  }
}

proof fn what_is_laid_can_be_set(text: [Letter], stock: Tally) {
  claim if can_lay(text, stock) { can_set(groups_of(text), stock) }

  prove every row: Row {
    if lays(row.pieces, text, stock) { can_set(groups_of(text), stock) }
  } by {
    a_row_sets_the_groups(row.pieces, text, stock)
  }
}

proof fn a_row_sets_the_groups(row: [Piece], text: [Letter], stock: Tally) {
  require lays(row, text, stock)

  claim can_set(groups_of(text), stock)

  prove every piece: Piece { setting.has_enough(groups_of(text), stock, piece) } by {
    every_row_matches(row, piece)
    no_space_is_a_group(text, piece)
    what_makes_has_a_way(
      family_in(row, piece.face),
      family_in(groups_of(text), piece.face),
      family(stock, piece.face),
    )
  }
}

proof fn no_space_is_a_group(text: [Letter], piece: Piece) {
  claim if piece.sort.is_space() { groups_of(text).count_of(piece) == 0 }
}
