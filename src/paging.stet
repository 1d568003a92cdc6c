// How a job's lines fall into pages, by its depth and its breaks.
import ./pieces { Face }

// The lines to a page.
pub type Depth = Int where 1 <= it <= 999

// `breaks` has the lines that have one, in order. They count from 0. `number_face` is the typeface
// of the page numbers, or none if they're off. It's remembered while the job has no pages.
pub data Paging { depth: Depth? = none, breaks: List<Size> = [], number_face: Face? = none }

// The lines from `start` up to `end`. Pages are numbered from 1. A page is overfull if the free
// type can't set its unflagged lines at once, along with its number unless that's left out.
pub data Page { number: Size, start: Size, end: Size, is_overfull: Bool }

// A line's page, and its place on that page. Both count from 1.
pub data Position { page: Size, place: Size }

pub fn Page.position_of(self, line: Size) -> Position {
  Position { page: @number, place: line - @start + 1 }
}

pub fn Paging.has_pages(self) -> Bool { @depth is not none or not @breaks.is_empty() }

pub fn Paging.toggle_break(edit self, line: Size) {
  at = @breaks.partition_point(each => each < line)
  if @breaks.get(at) == line { _ = @breaks.remove(at) } else { @breaks.insert(at, line) }
}

// The paging once `added` lines are put in place of those from `start` up to `end`, in a job that
// had this many. The first one's break stays where it is, and the others pass to the line below. No
// edit removes the last line without putting one in its place.
pub fn Paging.after_edit(self, start: Size, end: Size, added: Size, lines: Size) -> Paging {
  var breaks = List<Size>()
  for line in @breaks {
    if line <= start and line < end {
      breaks.push(line)
    } else if end < lines {
      breaks.push(max(line, end) - end + start + added)
    }
  }

  breaks.dedup()
  Paging { ..self, breaks }
}

// A page that starts here goes on to the next break, its depth or the job's end, and no further.
pub spec fn Paging.spans(self, start: Int, end: Int, lines: Int) -> Bool {
  start < end <= lines
    and (every line in @breaks { line <= start or line >= end })
    and (if @depth is some(depth) { end - start <= depth } else { true })
    and (end == lines
      or (any line in @breaks { line == end })
      or (@depth is some(depth) and end - start == depth))
}

// Where the page that starts here ends, in a job of this many lines.
pub fn Paging.page_end(self, start: Size, lines: Size) -> Size {
  require start < lines

  claim @spans(start, result, lines)

  var end = start + 1
  while end < lines and @depth != end - start and not @breaks.has(end) { end += 1 }
  end
}

// Each line has the page that it's on, and the pages are numbered in order.
pub spec fn is_by_line(pages: [Page]) -> Bool {
  every line, page in pages {
    page.start <= line < page.end <= pages.size
      and (every other in page.start..page.end { pages[other] == page })
      and page.number == if page.start == 0 { 1 } else { pages[page.start - 1].number + 1 }
  }
}

pub proof fn later_pages_have_higher_numbers(pages: [Page], line: Int, later: Int) {
  require is_by_line(pages), 0 <= line < pages.size, pages[line].end <= later < pages.size
  decreases later

  claim pages[line].number < pages[later].number

  above = pages[later].start - 1
  if above >= pages[line].end { later_pages_have_higher_numbers(pages, line, above) }
}
