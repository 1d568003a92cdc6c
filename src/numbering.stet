// The numbers at the feet of pages, and the figures that set them.
//
// A number goes wherever its page's last line goes, so it's counted as more groups of that line.
import ./division { Line }
import ./paging { Page }
import ./pieces { Face, Piece, Tally }
import ./setting { can_set }

// A number is left out if it can't be set along with the line above it.
pub data Number { page: Size, face: Face, is_left_out: Bool }

const digits = ['0', '1', '2', '3', '4', '5', '6', '7', '8', '9']

// The number in decimal, with no leading zeros.
pub spec fn figures_of(page: Size, face: Face) -> [Piece] {
  claim every piece in result { '0' <= piece.sort <= '9' }

  last = [Piece { face, sort: Char(u8(48 + page % 10)) }]
  if page < 10 { last } else { figures_of(page / 10, face) + last }
}

pub spec fn figures_in(number: Number?) -> [Piece] {
  if number is some(own) { figures_of(own.page, own.face) } else { [] }
}

// The figures that a printing sets for this number.
pub spec fn set_for(number: Number?) -> [Piece] {
  if number?.is_left_out == false { figures_in(number) } else { [] }
}

// The lines, each with the figures that are set under it.
pub spec fn numbered(lines: [Line], numbers: [Number?]) -> [Line] {
  require numbers.size == lines.size

  range_list(0, lines.size).map(at => lines[at] + set_for(numbers[at]))
}

// The same, with the figures of the numbers that are left out too.
pub spec fn fully_numbered(lines: [Line], numbers: [Number?]) -> [Line] {
  require numbers.size == lines.size

  range_list(0, lines.size).map(at => lines[at] + figures_in(numbers[at]))
}

// While the numbers are on, each page's is under its last line. There are no others.
pub spec fn are_numbers_of(numbers: [Number?], pages: [Page], face: Face?) -> Bool {
  every at, number in numbers {
    (number is not none) == (face is not none and at < pages.size and pages[at].end == at + 1)
      and if number is some(own) { own.page == pages[at].number and own.face == face } else { true }
  }
}

// A number is left out exactly when it can't be set along with its line.
pub spec fn leaves_out_what_it_must(numbers: [Number?], lines: [Line], free: Tally) -> Bool {
  numbers.size == lines.size and every at, number in numbers {
    if number is some(own) {
      own.is_left_out == not can_set(lines[at] + figures_in(number), free)
    }
  }
}

fn figures(page: Size, face: Face) -> List<Piece> {
  claim result == figures_of(page, face)

  var found: List<Piece> = [Piece { face, sort: digits[page % 10] }], rest = page / 10
  while rest > 0 {
    invariant figures_of(page, face)
      == if rest > 0 { figures_of(rest, face) + found } else { found }

    found.insert(0, Piece { face, sort: digits[rest % 10] })
    rest /= 10
  }

  found
}

pub fn Number.figures(self) -> List<Piece> { figures(@page, @face) }

// Adds each page's figures to its last line, if the two can be set together. Returns the number
// under each line. `face` is none if the numbers are off.
pub fn add_to(edit lines: [Line], pages: [Page], face: Face?, free: Tally) -> List<Number?> {
  claim are_numbers_of(result, pages, face) and leaves_out_what_it_must(result, old lines, free)
  claim lines == numbered(old lines, result)

  var numbers = List<Number?>()
  for at in 0..lines.size {
    invariant numbers.size == at and lines.size == (old lines).size
    invariant every each, line in lines {
      line == (old lines)[each] + if each < at { set_for(numbers[each]) } else { [] }
    }

    number = number_under(lines[at], at, pages, face, free)
    if number is some(own) and not own.is_left_out { lines[at] += own.figures() }
    numbers.push(number)
  }

  numbers
}

fn number_under(line: [Piece], at: Size, pages: [Page], chosen: Face?, free: Tally) -> Number? {
  (face, page) = (try chosen, try pages.get(at))
  if page.end != at + 1 { return none }
  is_left_out = setting.first_short_group(line + figures(page.number, face), free) is not none
  Number { page: page.number, face, is_left_out }
}

// The lines with the figures of all their numbers, even those that are left out.
pub fn with_all(lines: [Line], numbers: [Number?]) -> List<Line> {
  proved require numbers.size == lines.size

  claim result == fully_numbered(lines, numbers)

  List.filled_by(lines.size, at => lines[at] + (numbers[at]?.figures() else []))
}
