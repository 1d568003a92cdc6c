// Proves that counting groups gives the same answers as laying real pieces side by side.
//
// Nothing here runs. `can_lay` knows nothing of groups or of ways to split them, so the rules that
// are claimed by it would catch a way that those had missed.
part proofs/counts, proofs/from_row, proofs/to_row

import ./division { groups_in, start_of }
import ./joins { Counts, Way, has_a_way, is_within }
import ./letters { Letter, first_group, groups_of, letters_of }
import ./numbering { Number, figures_in, set_for }
import ./pieces { Face, Piece, Tally, ff, fffi, fffl, ffi, ffl, fi, fl }
import ./plan { settable }
import ./setting { can_set, family, family_in, is_in_family }

// Pieces in the order that they're laid, with the spaces among them.
pub spec data Row { pieces: List<Piece> }

pub spec fn printed(row: [Piece]) -> [Letter] { row.flat_map(piece => letters_of(piece)) }

spec fn is_real(row: [Piece]) -> Bool {
  every piece in row { piece.sort != fffi and piece.sort != fffl }
}

// The row prints just this text, and takes no more of any piece than the stock has.
pub spec fn lays(row: [Piece], text: [Letter], stock: Tally) -> Bool {
  printed(row) == text and is_real(row) and every piece: Piece {
    piece.sort.is_space() or row.count_of(piece) <= stock.get(piece)
  }
}

pub spec fn can_lay(text: [Letter], stock: Tally) -> Bool {
  any row: Row { lays(row.pieces, text, stock) }
}

// Some row prints the text with these pieces, and leaves none of them over.
pub spec fn uses_up(text: [Letter], picked: Tally) -> Bool {
  any row: Row {
    lays(row.pieces, text, picked) and every piece: Piece {
      picked.get(piece) == if piece.sort.is_space() { 0 } else { row.pieces.count_of(piece) }
    }
  }
}

const space = Letter { char: ' ', face: 0 }

// The lines as one text, with a space after each so that no letters join across them.
pub spec fn together(lines: [List<Letter>]) -> [Letter] { lines.flat_map(line => line + [space]) }

// The lines with nothing in those that can't be laid.
pub spec fn printable(lines: [List<Letter>], stock: Tally) -> [List<Letter>] {
  lines.map(line => if can_lay(line, stock) { line } else { [] })
}

// The line, and then the figures that are under it.
pub spec fn with_figures(line: [Letter], figures: [Piece]) -> [Letter] {
  line + [space] + printed(figures)
}

// The lines, each with the number that's set under it.
pub spec fn numbered(lines: [List<Letter>], numbers: [Number?]) -> [List<Letter>] {
  require numbers.size == lines.size

  range_list(0, lines.size).map(at => with_figures(lines[at], set_for(numbers[at])))
}

// The same, with the numbers that are left out too.
pub spec fn fully_numbered(lines: [List<Letter>], numbers: [Number?]) -> [List<Letter>] {
  require numbers.size == lines.size

  range_list(0, lines.size).map(at => with_figures(lines[at], figures_in(numbers[at])))
}

// Printings that end here take every line in order, and each can be laid.
pub spec fn can_divide_at(ends: [Size], lines: [List<Letter>], stock: Tally) -> Bool {
  ends.size > 0 and ends[ends.size - 1] == lines.size and every printing, end in ends {
    start_of(ends, printing) <= end <= lines.size
      and can_lay(together(lines[start_of(ends, printing)..end]), stock)
  }
}

pub spec fn grouped(lines: [List<Letter>]) -> [List<Piece>] { lines.map(line => groups_of(line)) }

pub proof fn laying_is_setting(text: [Letter], stock: Tally) {
  claim can_lay(text, stock) == can_set(groups_of(text), stock)

  what_is_laid_can_be_set(text, stock)
  if can_set(groups_of(text), stock) {
    prove every piece: Piece { leaves_enough([], groups_of(text), stock, piece) } by {
      (wanted, all) = (family_in(groups_of(text), piece.face), family(stock, piece.face).counts())
      prove every way: Way {
        if joins.works(way, wanted, all) { can_make(wanted, all) }
      }
    }

    can_finish([], text, stock)
  }
}

proof fn a_space_parts_groups(front: [Letter], back: [Letter]) {
  decreases front.size

  claim groups_of(front + [space] + back) == groups_of(front) + groups_of(back)

  text = front + [space] + back
  if front.size > 0 {
    size = letters_of(first_group(front)).size
    prove first_group(text) == first_group(front)
    a_space_parts_groups(front[size..], back)
  }
}

pub proof fn lines_keep_their_groups(lines: [List<Letter>]) {
  claim groups_of(together(lines)) == groups_in(grouped(lines))

  if lines.size > 0 {
    a_space_parts_groups(lines[0], together(lines[1..]))
    lines_keep_their_groups(lines[1..])
  }
}

proof fn figures_never_join(figures: [Piece]) {
  require every piece in figures { '0' <= piece.sort <= '9' }

  claim groups_of(printed(figures)) == figures

  if figures.size > 0 {
    prove printed(figures) == letters_of(figures[0]) + printed(figures[1..])
    figures_never_join(figures[1..])
  }
}

pub proof fn a_number_adds_its_figures(line: [Letter], number: Number?) {
  claim groups_of(with_figures(line, figures_in(number))) == groups_of(line) + figures_in(number)
  claim groups_of(with_figures(line, set_for(number))) == groups_of(line) + set_for(number)

  figures_never_join(figures_in(number))
  a_space_parts_groups(line, printed(figures_in(number)))
  a_space_parts_groups(line, [])
}

pub proof fn numbers_add_their_figures(lines: [List<Letter>], numbers: [Number?]) {
  require numbers.size == lines.size

  claim grouped(numbered(lines, numbers)) == numbering.numbered(grouped(lines), numbers)
  claim grouped(fully_numbered(lines, numbers)) == numbering.fully_numbered(grouped(lines), numbers)

  prove every at, line in lines {
    groups_of(numbered(lines, numbers)[at]) == groups_of(line) + set_for(numbers[at])
      and groups_of(fully_numbered(lines, numbers)[at]) == groups_of(line) + figures_in(numbers[at])
  } by {
    a_number_adds_its_figures(line, numbers[at])
  }
}

pub proof fn printable_is_settable(lines: [List<Letter>], numbers: [Number?], stock: Tally) {
  require numbers.size == lines.size

  claim grouped(printable(lines, stock)) == settable(grouped(lines), stock)
  claim grouped(numbered(printable(lines, stock), numbers))
    == numbering.numbered(settable(grouped(lines), stock), numbers)

  prove every line in lines { can_lay(line, stock) == can_set(groups_of(line), stock) } by {
    laying_is_setting(line, stock)
  }

  prove grouped(printable(lines, stock)) == settable(grouped(lines), stock)

  numbers_add_their_figures(printable(lines, stock), numbers)
}

pub proof fn laying_lines_is_fitting(lines: [List<Letter>], start: Int, end: Int, stock: Tally) {
  require 0 <= start <= end <= lines.size

  claim can_lay(together(lines[start..end]), stock)
    == division.fits(grouped(lines), start, end, stock)

  lines_keep_their_groups(lines[start..end])
  laying_is_setting(together(lines[start..end]), stock)
}

pub proof fn a_laid_division_is_one(ends: [Size], lines: [List<Letter>], stock: Tally) {
  require can_divide_at(ends, lines, stock)

  claim division.is_division(ends, grouped(lines), stock)

  prove every printing, end in ends {
    division.fits(grouped(lines), start_of(ends, printing), end, stock)
  } by {
    laying_lines_is_fitting(lines, start_of(ends, printing), end, stock)
  }
}

proof fn what_is_picked_is_used_up(text: [Letter], picked: Tally, free: Tally) {
  require setting.is_picked_for(picked, groups_of(text), free)

  claim uses_up(text, picked)

  groups = groups_of(text)
  prove every face: Face {
    makes(family(picked, face).counts(), family_in(groups, face))
  }

  laying_is_setting(text, picked)

  // The row has as many letters as were picked, so it can't have left a piece over.
  prove every row: Row {
    if lays(row.pieces, text, picked) { uses_up(text, picked) }
  } by {
    prove every piece: Piece {
      picked.get(piece) == if piece.sort.is_space() { 0 } else { row.pieces.count_of(piece) }
    } by {
      every_row_matches(row.pieces, piece)
      no_space_is_a_group(text, piece)
      prove is_within(family_in(row.pieces, piece.face), family(picked, piece.face).counts())
      prove family_in(row.pieces, piece.face) == family(picked, piece.face).counts()
    }
  }
}

pub proof fn a_sound_printing_is_used_up(
  printing: plan.Printing,
  lines: [List<Letter>],
  free: Tally,
) {
  require plan.is_sound(printing, grouped(lines), free)

  spec text = together(lines[printing.start..printing.end])
  claim uses_up(text, printing.picked)

  lines_keep_their_groups(lines[printing.start..printing.end])
  what_is_picked_is_used_up(text, printing.picked, free)
}
