// A job's content, as it's edited, planned and saved.
import ./keeping { Keeping }
import ./letters { Letter }
import ./paging { Paging }
import ./pieces { Face }

// Kept printings and breaks go by line, so they're edited and saved along with the letters.
pub data Manuscript {
  letters: List<Letter> = [],
  keeping: Keeping = Keeping.new(),
  paging: Paging = Paging {},
}

// Readies what was read from a file for the methods below, which rely on this. The letters are
// composed, every line has a line end, so that even an empty one has a typeface, and `keeping` has
// every line. `face` is for a job that has no letters yet.
pub fn Manuscript.opened(self, face: Face) -> Manuscript {
  var ready = Manuscript { ..self, letters: letters.composed(@letters) }
  if ready.letters.last()?.char != '\n' {
    ready.letters.push(Letter { char: '\n', face: ready.letters.last()?.face else face })
  }

  ready.keeping.grow_to(letters.count_line_ends(ready.letters))
  ready
}

// The line that has the letter at this index, from 0.
pub fn Manuscript.line_at(self, at: Size) -> Size { letters.count_line_ends(@letters[..at]) }

pub fn Manuscript.line_start(self, at: Size) -> Size {
  end = @letters[..at].find_last_where(letter => letter.char == '\n') else return 0
  end + 1
}

pub fn Manuscript.line_end(self, at: Size) -> Size {
  rest =
    @letters[at..].find_where(letter => letter.char == '\n') else panic("every line has an end")
  at + rest
}

// The start of the line that's this many above the one at `at`, or else of the first.
pub fn Manuscript.line_above(self, at: Size, lines: Size) -> Size {
  var start = @line_start(at)
  for _ in 0..lines {
    if start == 0 { break }
    start = @line_start(start - 1)
  }

  start
}

// The start of the line that's this many below the one at `at`, or else of the last.
pub fn Manuscript.line_below(self, at: Size, lines: Size) -> Size {
  var start = @line_start(at)
  for _ in 0..lines {
    next = @line_end(start) + 1
    if next == @letters.size { break }
    start = next
  }

  start
}

// The lines around `at`, as far as a blank one on each side. A blank line is its own passage.
pub fn Manuscript.passage(self, at: Size) -> (Size, Size) {
  var start = @line_start(at), end = @line_end(at) + 1
  if @is_blank_line(start) { return (start, end) }
  while start > 0 and not @is_blank_line(start - 1) { start = @line_start(start - 1) }
  while end < @letters.size and not @is_blank_line(end) { end = @line_end(end) + 1 }
  (start, end)
}

fn Manuscript.is_blank_line(self, at: Size) -> Bool {
  @letters[@line_start(at)..@line_end(at)].all(letter => letter.char.is_space())
}
