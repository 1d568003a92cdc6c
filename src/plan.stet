// All that follows from a job's copy, its paging, its kept printings and the free type: the flagged
// lines, the first shortage, the pages and their numbers, and the printings with their pieces.
import ./division { Line, groups_in }
import ./keeping { KeptId }
import ./numbering { Number }
import ./paging { Page, Paging, is_by_line, later_pages_have_higher_numbers }
import ./pieces { Piece, Tally }
import ./setting { Forme, can_set }

// A group of the copy. Both indexes count from 0. After a line's own groups come the figures of the
// page number under it.
pub data Place { line: Size, group: Size }

// The lines from `start` up to `end`, less any that are flagged, and the numbers under them.
pub data Printing { start: Size, end: Size, forme: Forme, picked: Tally }

pub type Plan {
  pub readonly lines: List<Line>,
  pub readonly free: Tally,
  pub readonly keepers: List<KeptId?>,
  // For each line that can't be set even alone, the group at which it runs short.
  pub readonly flags: List<Size?>,
  // Where the type runs out if the job isn't divided.
  pub readonly first_shortage: Place?,
  // The page of each line. It's empty if the job has no pages.
  pub readonly pages: List<Page>,
  // For each line, the page number that's under it.
  pub readonly numbers: List<Number?>,
  pub readonly printings: List<Printing>,
}

// The lines as they'll be printed, with nothing in those that can't be set.
pub spec fn settable(lines: [Line], free: Tally) -> [Line] {
  lines.map(line => if can_set(line, free) { line } else { [] })
}

// The copy before the place can be set, but not with the group that's there.
pub spec fn runs_short_at(lines: [Line], place: Place, free: Tally) -> Bool {
  place.line < lines.size
    and place.group < lines[place.line].size
    and can_set(groups_in(lines[..place.line]) + lines[place.line][..place.group], free)
    and not can_set(groups_in(lines[..place.line]) + lines[place.line][..place.group + 1], free)
}

// The printing has what it takes to set its lines, and no more of any piece than is free.
pub spec fn is_sound(printing: Printing, lines: [Line], free: Tally) -> Bool {
  printing.start <= printing.end <= lines.size
    and printing.forme.groups == groups_in(lines[printing.start..printing.end])
    and setting.is_picked_for(printing.picked, printing.forme.groups, free)
    and every piece: Piece { printing.picked.get(piece) <= free.get(piece) }
}

// The lines are on the pages that the depth and the breaks give, if there are any.
pub spec fn is_paged(pages: [Page], lines: Int, paging: Paging) -> Bool {
  pages.size == (if paging.depth is none and paging.breaks.size == 0 { 0 } else { lines })
    and is_by_line(pages)
    and every page in pages { paging.spans(page.start, page.end, lines) }
}

// Only the depth and the breaks decide which page a line is on.
pub proof fn numbers_move_no_line(on: [Page], off: [Page], lines: Int, paging: Paging, line: Int) {
  require is_paged(on, lines, paging), is_paged(off, lines, Paging { ..paging, number_face: none })
  require 0 <= line < on.size
  decreases line

  claim on.size == off.size and off[line] == Page { ..on[line], is_overfull: off[line].is_overfull }

  if line > 0 { numbers_move_no_line(on, off, lines, paging, line - 1) }
}

// Each step builds on those before it: the flags, the pages and their numbers, and the printings.
// The claims come in that order, and end with the first shortage.
pub fn Plan.new(
  lines: [Line],
  free: Tally,
  keepers: [KeptId?] = [],
  paging: Paging = Paging {},
) -> Plan {
  claim result.lines == lines and identical(result.free, free) and result.keepers == keepers

  // A line is flagged exactly when it can't be set alone, at the group where it runs short.
  claim result.flags.size == lines.size
  claim every at, line in lines { (result.flags[at] is none) == can_set(line, free) }
  claim every at, line in lines {
    if result.flags[at] is some(group) {
      group < line.size and can_set(line[..group], free) and not can_set(line[..group + 1], free)
    }
  }

  // The pages are those of the depth and the breaks, and each has its number while those are on.
  claim is_paged(result.pages, lines.size, paging)
  claim numbering.are_numbers_of(result.numbers, result.pages, paging.number_face)
  claim numbering.leaves_out_what_it_must(result.numbers, settable(lines, free), free)

  // No page's number is under two lines, so no two printings set it.
  claim every line, number in result.numbers {
    every later in line + 1..result.numbers.size {
      number is none or number?.page != result.numbers[later]?.page
    }
  } by {
    if number is not none { later_pages_have_higher_numbers(result.pages, line, later) }
  }

  // All that the job asks for, and what its printings set. With no numbers, that's just its lines.
  spec wanted = numbering.fully_numbered(lines, result.numbers)
  spec printed = numbering.numbered(settable(lines, free), result.numbers)
  claim if paging.number_face is none or result.pages.size == 0 {
    wanted == lines and printed == settable(lines, free)
  }

  // A page is overfull exactly when what's printed on it can't be set at once.
  claim every page in result.pages {
    page.is_overfull == not division.fits(printed, page.start, page.end, free)
  }

  // The printings follow one another from the first line to the last.
  claim result.printings.size > 0 and result.printings[0].start == 0
  claim result.printings[result.printings.size - 1].end == lines.size
  claim every at in 1..result.printings.size {
    result.printings[at].start == result.printings[at - 1].end
  }

  // Each has the pieces for its lines, and no more of any than is free.
  claim every printing in result.printings { is_sound(printing, printed, free) }
  claim every printing in result.printings { identical(printing.picked, printing.forme.pick(free)) }

  // Each follows the rules for kept printings and for pages, and takes as many lines as it can.
  claim every printing in result.printings {
    division.is_allowed(keepers, result.pages, printing.start, printing.end)
  }

  claim every printing in result.printings[..result.printings.size - 1] {
    division.is_full(printed, printing.start, printing.end, free, keepers, result.pages)
  }

  // No division that follows those rules has fewer printings.
  claim every other: List<Size> {
    if division.is_division(other, printed, free)
        and division.respects(other, keepers, result.pages) {
      result.printings.size <= other.size
    }
  }

  // No page goes through the press twice if it can be set whole, unless a kept printing parts it.
  claim every printing in result.printings {
    every page in result.pages {
      if page.start < printing.end < page.end
          and keepers.get(printing.end) == keepers.get(printing.end - 1) {
        not division.fits(printed, page.start, page.end, free)
      }
    }
  }

  // Whatever the pages, a kept printing that fits isn't divided.
  claim every printing in result.printings {
    division.divides_none_that_fits(printed, printing.end, free, keepers)
  } by {
    division.a_full_printing_takes_what_is_kept(
      printed, printing.start, printing.end, free, keepers, result.pages,
    )
  }

  // The first shortage is where the type runs out for all that the job asks for, if it does.
  claim (result.first_shortage is none) == can_set(groups_in(wanted), free)
  claim if result.first_shortage is some(place) { runs_short_at(wanted, place, free) }

  proof setting.nothing_can_be_set(free)
  flags = lines.map(line => setting.first_short_group(line, free))
  var to_set = without_flagged(lines, flags)
  prove to_set == settable(lines, free)

  unmarked = pages_of(lines.size, paging)
  numbers = numbering.add_to(edit to_set, unmarked, paging.number_face, free)
  pages = mark_overfull(unmarked, to_set, free)

  ends = division.divide(to_set, free, keepers, pages)
  printings = printings_of(to_set, ends, free)

  first_shortage = first_short_place_with(lines, numbers, free)
  Plan { lines, free, keepers, flags, first_shortage, pages, numbers, printings }
}

// The lines, with nothing in those that are flagged.
fn without_flagged(lines: [Line], flags: [Size?]) -> List<Line> {
  List.filled_by(lines.size, at => if flags[at] is none { copy lines[at] } else { Line() })
}

// None of these is marked as overfull yet, since that depends on its number.
fn pages_of(lines: Size, paging: Paging) -> List<Page> {
  claim is_paged(result, lines, paging)

  if not paging.has_pages() { return [] }
  var pages = List<Page>()
  while pages.size < lines {
    (start, end) = (pages.size, paging.page_end(pages.size, lines))
    number = (pages.last()?.number else 0) + 1
    pages.grow_to(end, Page { number, start, end, is_overfull: false })
  }

  pages
}

fn mark_overfull(pages: [Page], lines: [Line], free: Tally) -> List<Page> {
  proved require is_by_line(pages)

  claim result.size == pages.size and is_by_line(result)
  claim every at, page in result { page == Page { ..pages[at], is_overfull: page.is_overfull } }
  claim every page in result {
    page.is_overfull == not division.fits(lines, page.start, page.end, free)
  }

  var marked = List<Page>()
  while marked.size < pages.size {
    page = pages[marked.size]
    is_overfull = first_short_place(lines[page.start..page.end], free) is not none
    marked.grow_to(page.end, Page { ..page, is_overfull })
  }

  marked
}

fn printings_of(lines: [Line], ends: [Size], free: Tally) -> List<Printing> {
  proved require division.is_division(ends, lines, free)

  var printings = List<Printing>()
  for at, end in ends {
    invariant printings.size == at

    printings.push(printing_of(lines, if at == 0 { 0 } else { ends[at - 1] }, end, free))
  }

  printings
}

fn printing_of(lines: [Line], start: Size, end: Size, free: Tally) -> Printing {
  proved require division.fits(lines, start, end, free)

  claim result.start == start and result.end == end and is_sound(result, lines, free)
  claim identical(result.picked, result.forme.pick(free))

  forme = Forme.of(lines[start..end].flat_map(line => line))
  Printing { start, end, picked: forme.pick(free), forme }
}

// Where the type first runs out for the lines and all of their numbers, even those that are left
// out.
fn first_short_place_with(lines: [Line], numbers: [Number?], free: Tally) -> Place? {
  proved require numbers.size == lines.size

  spec wanted = numbering.fully_numbered(lines, numbers)
  claim (result is none) == can_set(groups_in(wanted), free)
  claim if result is some(place) { runs_short_at(wanted, place, free) }

  // Adding no numbers would give the same answer, but would copy every line at every key.
  if numbers.all(number => number is none) { return first_short_place(lines, free) }
  first_short_place(numbering.with_all(lines, numbers), free)
}

fn first_short_place(lines: [Line], free: Tally) -> Place? {
  claim (result is none) == can_set(groups_in(lines), free)
  claim if result is some(place) { runs_short_at(lines, place, free) }

  proof setting.nothing_can_be_set(free)
  var forme = Forme.new()
  for at, line in lines {
    invariant forme.groups == groups_in(lines[..at]) and can_set(forme.groups, free)

    if forme.add_until_short(line, free) is some(group) {
      proof division.joined(lines, 0, at + 1, lines.size)
      prove if can_set(groups_in(lines), free) { can_set(groups_in(lines[..at + 1]), free) } by {
        setting.parts_can_be_set(groups_in(lines[..at + 1]), groups_in(lines[at + 1..]), free)
      }

      return Place { line: at, group }
    }
  }

  none
}

// The index of the printing that has this line.
pub fn Plan.printing_at(self, line: Size) -> Size {
  require line < @lines.size

  @printings.partition_point(printing => printing.end <= line)
}

pub fn Plan.first_shortage_in(self, line: Size) -> Size? {
  place = try @first_shortage
  if place.line == line and @number_at(place) is none { place.group } else { none }
}

// Whether the first shortage is in the number under this line.
pub fn Plan.is_first_shortage_under(self, line: Size) -> Bool {
  @first_shortage is some(place) and place.line == line and @number_at(place) is not none
}

pub fn Plan.number_at(self, place: Place) -> Number? {
  if place.group < @lines[place.line].size { none } else { @numbers[place.line] }
}

// The piece that runs out at the first shortage. In a group such as ffi, that's one of its letters.
pub fn Plan.lack_at(self, place: Place) -> Piece {
  if @number_at(place) is some(number) {
    return number.figures()[place.group - @lines[place.line].size]
  }

  group = @lines[place.line][place.group]
  if not pieces.can_join(group.sort) { return group }

  so_far = @lines[..place.line].flat_map(line => line) + @lines[place.line][..=place.group]
  Forme.of(so_far).pick(@free).first_beyond(@free) else panic("the type runs out at this place")
}

// The pieces that it would take to set this line by itself.
pub fn Plan.pick_alone(self, line: Size) -> Tally {
  require line < @lines.size

  claim setting.is_picked_for(result, @lines[line], @free)

  Forme.of(@lines[line]).pick(@free)
}

// The pieces that it would take to set the number under this line, and the line unless it's
// flagged.
pub fn Plan.pick_with_number(self, line: Size, number: Number) -> Tally {
  above: Line = if @flags[line] is none { @lines[line] } else { [] }
  Forme.of(above + number.figures()).pick(@free)
}

// The kept printing that the printing at this index is, or is a part of.
pub fn Plan.keeper_of(self, printing: Size) -> KeptId? {
  try @keepers.get(@printings[printing].start)
}

// A piece that would run out if the printing before this one went on to the next place where it
// could end.
pub fn Plan.cause_of(self, printing: Size) -> Piece {
  require 0 < printing < @printings.size, not division.is_edge(@keepers, @printings[printing].start)
  require division.overfull_beside(@keepers, @pages, @printings[printing].start) is none

  start = @printings[printing].start
  var end = start + 1
  while not division.can_divide_above(@keepers, @pages, end) { end += 1 }
  @lack_with(@printings[printing - 1].forme, start, end)
    else panic("a printing ends only when it's full")
}

// A piece that runs out on this overfull page.
pub fn Plan.lack_on(self, page: Page) -> Piece {
  @lack_with(Forme.new(), page.start, page.end) else panic("the page is overfull")
}

// A piece that runs out if the unflagged lines from `start` up to `end` are added to the forme,
// with the numbers that aren't left out.
fn Plan.lack_with(self, take forme: Forme, start: Size, end: Size) -> Piece? {
  for line in start..end {
    if @numbers[line] is some(number) and not number.is_left_out {
      for figure in number.figures() { forme.add(figure) }
    }

    if @flags[line] is not none { continue }
    for group in @lines[line] { forme.add(group) }
  }

  forme.pick(@free).first_beyond(@free)
}

pub fn Plan.page_starting_at(self, line: Size) -> Page? {
  page = try @pages.get(line)
  if page.start == line { page } else { none }
}

pub fn Plan.count_overfull(self) -> Size {
  @pages.chunks_by(page => page.number).filter(lines => lines[0].is_overfull).size
}

// The joined groups that come before this line in its printing.
pub fn Plan.joins_before(self, line: Size) -> Tally {
  var groups = Tally.new()
  for earlier in @printings[@printing_at(line)].start..line {
    if @flags[earlier] is not none { continue }
    for group in @lines[earlier] {
      if pieces.can_join(group.sort) { groups.add_one(group) }
    }
  }

  groups
}

pub fn Plan.flagged_lines(self) -> List<Size> {
  var flagged = List<Size>()
  for line, flag in @flags {
    if flag is not none { flagged.push(line) }
  }

  flagged
}
