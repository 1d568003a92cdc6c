// The numbers at the feet of pages, and the figures that set them.
//
// A number goes wherever its page's last line goes, so it's counted as more groups of that line.
import ./division { Line }
import ./paging { Page }
import ./pieces { Face, Piece, Tally }
import ./setting { can_set }

// A number is left out if it can't be set along with the line above it.
pub data Number { page: Size, face: Face, is_left_out: Bool }

const digits = ['0', '1', '2', '3', '4', '5', '6', '7', '8', '9']

pub fn figures(page: Size, face: Face) -> List<Piece> {
  var found: List<Piece> = [Piece { face, sort: digits[page % 10] }], rest = page / 10
  while rest > 0 {
    found.insert(0, Piece { face, sort: digits[rest % 10] })
    rest /= 10
  }

  found
}

pub fn Number.figures(self) -> List<Piece> { figures(@page, @face) }

// Adds each page's figures to its last line, if the two can be set together. Returns the number
// under each line. `face` is none if the numbers are off.
pub fn add_to(edit lines: [Line], pages: [Page], face: Face?, free: Tally) -> List<Number?> {
  var numbers = List<Number?>()
  for at in 0..lines.size {
    number = number_under(lines[at], at, pages, face, free)
    if number is some(own) and not own.is_left_out { lines[at] += own.figures() }
    numbers.push(number)
  }

  numbers
}

fn number_under(line: [Piece], at: Size, pages: [Page], chosen: Face?, free: Tally) -> Number? {
  (face, page) = (try chosen, try pages.get(at))
  if page.end != at + 1 { return none }
  is_left_out = setting.first_shortage(line + figures(page.number, face), free) is not none
  Number { page: page.number, face, is_left_out }
}

// The lines with the figures of all their numbers, even those that are left out.
pub fn with_all(lines: [Line], numbers: [Number?]) -> List<Line> {
  List.filled_by(lines.size, at => lines[at] + (numbers[at]?.figures() else []))
}
