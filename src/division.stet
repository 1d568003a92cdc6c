// Divides a job's lines into as few printings as possible.
//
// A division is the list of where its printings end, each as the number of lines up to there.
import ./keeping { KeptId }
import ./paging { Page }
import ./pieces { Piece, Tally }
import ./setting { Forme, can_set }

// A line of copy, as its groups.
pub type Line = List<Piece>

pub spec fn groups_in(lines: [Line]) -> [Piece] { lines.flat_map(line => line) }

pub spec fn start_of(ends: [Size], printing: Int) -> Int {
  if 0 < printing <= ends.size { ends[printing - 1] } else { 0 }
}

// The lines in this range can all stand in type at once.
pub spec fn fits(lines: [Line], start: Int, end: Int, free: Tally) -> Bool {
  0 <= start <= end <= lines.size and can_set(groups_in(lines[start..end]), free)
}

// The printings take every line in order, and each can be set.
pub spec fn is_division(ends: [Size], lines: [Line], free: Tally) -> Bool {
  ends.size > 0
    and ends[ends.size - 1] == lines.size
    and every printing, end in ends { fits(lines, start_of(ends, printing), end, free) }
}

// The lines in this range are all in the same kept printing, or all in none.
pub spec fn is_unmixed(keepers: [KeptId?], start: Int, end: Int) -> Bool {
  every line in start..end { keepers.get(line) == keepers.get(start) }
}

// A division above this line is at a kept printing's edge, or inside no page but an overfull one.
pub spec fn may_fall_at(keepers: [KeptId?], pages: [Page], line: Int) -> Bool {
  keepers.get(line) != keepers.get(line - 1)
    or every page in pages { page.is_overfull or not (page.start < line < page.end) }
}

// These lines are all in one kept printing. Or else none is kept, and they're all on one page if
// any is on an overfull one.
pub spec fn may_share(keepers: [KeptId?], pages: [Page], start: Int, end: Int) -> Bool {
  is_unmixed(keepers, start, end)
    and (keepers.get(start) is some(some(_)) or every line, page in pages {
      if start <= line < end and page.is_overfull { page.start <= start and end <= page.end }
    })
}

// Given enough type, the lines in this range could be a printing.
pub spec fn is_allowed(keepers: [KeptId?], pages: [Page], start: Int, end: Int) -> Bool {
  may_share(keepers, pages, start, end) and may_fall_at(keepers, pages, end)
}

// Every printing follows the rules for kept printings and for pages.
pub spec fn respects(ends: [Size], keepers: [KeptId?], pages: [Page]) -> Bool {
  every printing, end in ends { is_allowed(keepers, pages, start_of(ends, printing), end) }
}

// One kept printing has these lines, and neither the line above them nor the one below.
spec fn is_kept_printing(keepers: [KeptId?], start: Int, end: Int) -> Bool {
  keepers.get(start) is some(some(_))
    and is_unmixed(keepers, start, end)
    and keepers.get(start - 1) != keepers.get(start)
    and keepers.get(end) != keepers.get(start)
}

// A division above this line is inside no kept printing that can be set whole.
pub spec fn divides_none_that_fits(
  lines: [Line],
  line: Int,
  free: Tally,
  keepers: [KeptId?],
) -> Bool {
  every start in 0..line {
    every end in line + 1..=lines.size {
      not (is_kept_printing(keepers, start, end) and fits(lines, start, end, free))
    }
  }
}

// No printing that starts here, follows the rules and can be set goes on past this end.
pub spec fn is_full(
  lines: [Line],
  start: Int,
  end: Int,
  free: Tally,
  keepers: [KeptId?],
  pages: [Page],
) -> Bool {
  start < end < lines.size and every further in end + 1..=lines.size {
    not (is_allowed(keepers, pages, start, further) and fits(lines, start, further, free))
  }
}

// Each line has its page, unless there are none, and those that aren't overfull can be set.
pub spec fn are_pages_of(pages: [Page], lines: [Line], free: Tally) -> Bool {
  (pages.size == 0 or pages.size == lines.size)
    and paging.is_by_line(pages)
    and every page in pages { page.is_overfull or fits(lines, page.start, page.end, free) }
}

// Whether a kept printing starts or ends between this line and the one above.
pub fn is_edge(keepers: [KeptId?], line: Size) -> Bool {
  line > 0 and keepers.get(line) != keepers.get(line - 1)
}

// An overfull page that starts or ends between this line and the one above, unless the line is
// kept.
pub fn overfull_beside(keepers: [KeptId?], pages: [Page], line: Size) -> Page? {
  page = try pages.get(line)
  if line == 0 or page.start != line or keepers.get(line) is some(some(_)) { return none }
  if page.is_overfull { page } else if pages[line - 1].is_overfull { pages[line - 1] } else { none }
}

pub fn can_divide_above(keepers: [KeptId?], pages: [Page], line: Size) -> Bool {
  page = pages.get(line) else return true
  page.start == line or page.is_overfull or is_edge(keepers, line)
}

fn must_divide_above(keepers: [KeptId?], pages: [Page], line: Size) -> Bool {
  is_edge(keepers, line) or overfull_beside(keepers, pages, line) is not none
}

// Fills each printing as far as it will go, and then goes back to the last place where it may end.
// That's the best that can be done, because fewer lines are never harder to set. `pages` has the
// page of each line, if there are any.
pub fn divide(
  lines: [Line],
  free: Tally,
  keepers: [KeptId?] = [],
  pages: [Page] = [],
) -> List<Size> {
  proved require every line in lines { can_set(line, free) }
  proved require are_pages_of(pages, lines, free)

  claim is_division(result, lines, free) and respects(result, keepers, pages)
  claim every printing in 0..result.size - 1 {
    is_full(lines, start_of(result, printing), result[printing], free, keepers, pages)
  }

  claim every other: List<Size> {
    if is_division(other, lines, free) and respects(other, keepers, pages) {
      result.size <= other.size
    }
  }

  proof setting.nothing_can_be_set(free)
  var ends = List<Size>(), forme = Forme.new(), last_chance: Size = 0
  for at, line in lines {
    invariant forme.groups == groups_in(lines[start_of(ends, ends.size)..at])
    invariant can_set(forme.groups, free)
    invariant start_of(ends, ends.size) <= last_chance and last_chance < max(at, 1)

    // The printing so far could end at `last_chance`, and nowhere later.
    invariant is_last_chance(keepers, pages, last_chance, at)

    // Nothing in it has called for a division.
    invariant may_share(keepers, pages, start_of(ends, ends.size), at)
    invariant respects(ends, keepers, pages)
    invariant every printing, end in ends {
      fits(lines, start_of(ends, printing), end, free)
        and is_full(lines, start_of(ends, printing), end, free, keepers, pages)
    }

    spec start = start_of(ends, ends.size)
    proof joined(lines, start, at, at + 1)
    proof what_the_next_line_allows(keepers, pages, start, at)
    if can_divide_above(keepers, pages, at) { last_chance = at }
    proof the_rest_fits(lines, last_chance, at, free, keepers, pages)
    if must_divide_above(keepers, pages, at) or forme.add_until_short(line, free) is not none {
      proof going_back_is_full(lines, start, last_chance, at, free, keepers, pages)
      ends.push(last_chance)
      forme = Forme.of(lines[last_chance..at + 1].flat_map(each => each))
    }
  }

  ends.push(lines.size)

  // A division with fewer printings would have to get further than one of these full ones does.
  prove every other: List<Size> {
    if is_division(other, lines, free) and respects(other, keepers, pages) {
      ends.size <= other.size
    }
  } by {
    if is_division(other, lines, free)
        and respects(other, keepers, pages)
        and other.size < ends.size {
      stays_ahead(ends, other, other.size - 1, lines, free, keepers, pages)
    }
  }

  ends
}

// A division may fall above this line, and above none of those after it, up to `end`.
spec fn is_last_chance(keepers: [KeptId?], pages: [Page], line: Int, end: Int) -> Bool {
  may_fall_at(keepers, pages, line)
    and every later in line + 1..end { not may_fall_at(keepers, pages, later) }
}

// Looking at one line and the one above it is enough to follow the rules.
proof fn what_the_next_line_allows(keepers: [KeptId?], pages: [Page], start: Int, at: Size) {
  require paging.is_by_line(pages), pages.size == 0 or at < pages.size
  require 0 <= start < max(at, 1), may_share(keepers, pages, start, at)

  claim can_divide_above(keepers, pages, at) == may_fall_at(keepers, pages, at)
  claim must_divide_above(keepers, pages, at) == not may_share(keepers, pages, start, at + 1)
  claim if must_divide_above(keepers, pages, at) { can_divide_above(keepers, pages, at) }
}

// What comes after the last chance to divide is one line, or is all on a page that can be set.
proof fn the_rest_fits(
  lines: [Line],
  chance: Int,
  at: Int,
  free: Tally,
  keepers: [KeptId?],
  pages: [Page],
) {
  require 0 <= chance <= at < lines.size, can_set(lines[at], free)
  require are_pages_of(pages, lines, free), is_last_chance(keepers, pages, chance, at + 1)

  claim fits(lines, chance, at + 1, free)

  if chance < at {
    prove not may_fall_at(keepers, pages, at)
    page = pages[at]
    prove may_fall_at(keepers, pages, page.start)
    fewer_lines_fit(lines, page.start, chance, at + 1, page.end, free)
  }
}

// A printing that can't take the line at `at` is full once it has gone back to its last chance.
proof fn going_back_is_full(
  lines: [Line],
  start: Int,
  chance: Int,
  at: Int,
  free: Tally,
  keepers: [KeptId?],
  pages: [Page],
) {
  require 0 <= start < chance <= at < lines.size, paging.is_by_line(pages)
  require fits(lines, start, at, free), may_share(keepers, pages, start, at)
  require is_last_chance(keepers, pages, chance, at + 1)
  require chance == at or may_share(keepers, pages, start, at + 1)
  require not (may_share(keepers, pages, start, at + 1) and fits(lines, start, at + 1, free))

  claim fits(lines, start, chance, free) and is_allowed(keepers, pages, start, chance)
  claim is_full(lines, start, chance, free, keepers, pages)
  claim may_share(keepers, pages, chance, at + 1)

  fewer_lines_fit(lines, start, start, chance, at, free)
  prove every further in at + 1..=lines.size {
    if fits(lines, start, further, free) { fits(lines, start, at + 1, free) }
  } by {
    if fits(lines, start, further, free) {
      fewer_lines_fit(lines, start, start, at + 1, further, free)
    }
  }
}

pub proof fn a_full_printing_takes_what_is_kept(
  lines: [Line],
  start: Int,
  end: Int,
  free: Tally,
  keepers: [KeptId?],
  pages: [Page],
) {
  require 0 <= start, is_unmixed(keepers, start, end)
  require end == lines.size or is_full(lines, start, end, free, keepers, pages)

  claim divides_none_that_fits(lines, end, free, keepers)

  prove every from in 0..end {
    every to in end + 1..=lines.size {
      not (is_kept_printing(keepers, from, to) and fits(lines, from, to, free))
    }
  } by {
    if is_kept_printing(keepers, from, to) and fits(lines, from, to, free) {
      fewer_lines_fit(lines, from, start, to, to, free)
    }
  }
}

pub proof fn joined(lines: [Line], start: Int, middle: Int, end: Int) {
  require 0 <= start <= middle <= end <= lines.size

  claim groups_in(lines[start..end])
    == groups_in(lines[start..middle]) + groups_in(lines[middle..end])
}

proof fn fewer_lines_fit(lines: [Line], start: Int, from: Int, to: Int, end: Int, free: Tally) {
  require start <= from <= to <= end, fits(lines, start, end, free)

  claim fits(lines, from, to, free)

  setting.parts_can_be_set(groups_in(lines[start..from]), groups_in(lines[from..end]), free)
  setting.parts_can_be_set(groups_in(lines[from..to]), groups_in(lines[to..end]), free)
}

// No other division gets further than full printings do, in the same number of them.
proof fn stays_ahead(
  ends: [Size],
  other: [Size],
  printing: Int,
  lines: [Line],
  free: Tally,
  keepers: [KeptId?],
  pages: [Page],
) {
  require is_division(other, lines, free), 0 <= printing < other.size, printing < ends.size
  require respects(other, keepers, pages)
  require every each in 0..=printing {
    is_full(lines, start_of(ends, each), ends[each], free, keepers, pages)
  }

  claim other[printing] <= ends[printing]

  if printing > 0 {
    stays_ahead(ends, other, printing - 1, lines, free, keepers, pages)
  }

  if other[printing] > ends[printing] {
    (start, from) = (start_of(other, printing), start_of(ends, printing))
    fewer_lines_fit(lines, start, from, other[printing], other[printing], free)
  }
}
