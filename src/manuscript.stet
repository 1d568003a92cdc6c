// A job's content, as it's planned and saved, and the changes that edit it.
import ./keeping { Keeping, LineChange }
import ./letters { Letter }
import ./paging { Paging }
import ./pieces { Face }

// Kept printings and breaks go by line, so they're edited and saved along with the letters.
pub data Manuscript {
  letters: List<Letter> = [],
  keeping: Keeping = Keeping.new(),
  paging: Paging = Paging {},
}

// Readies what was read from a file for the methods below, which rely on this. The letters are
// composed, every line has a line end, so that even an empty one has a typeface, and `keeping` has
// every line. `face` is for a job that has no letters yet.
pub fn Manuscript.opened(self, face: Face) -> Manuscript {
  var ready = Manuscript { ..self, letters: letters.composed(@letters) }
  if ready.letters.last()?.char != '\n' {
    ready.letters.push(Letter { char: '\n', face: ready.letters.last()?.face else face })
  }

  ready.keeping.grow_to(letters.count_line_ends(ready.letters))
  ready
}

// The line that has the letter at this index, from 0.
pub fn Manuscript.line_at(self, at: Size) -> Size { letters.count_line_ends(@letters[..at]) }

pub fn Manuscript.is_line_start(self, at: Size) -> Bool { at == 0 or @is_line_end(at - 1) }

fn Manuscript.is_line_end(self, at: Size) -> Bool { @letters[at].char == '\n' }

pub fn Manuscript.line_start(self, at: Size) -> Size {
  end = @letters[..at].find_last_where(letter => letter.char == '\n') else return 0
  end + 1
}

pub fn Manuscript.line_end(self, at: Size) -> Size {
  rest =
    @letters[at..].find_where(letter => letter.char == '\n') else panic("every line has an end")
  at + rest
}

// The start of the line that's this many above the one at `at`, or else of the first.
pub fn Manuscript.line_above(self, at: Size, lines: Size) -> Size {
  var start = @line_start(at)
  for _ in 0..lines {
    if start == 0 { break }
    start = @line_start(start - 1)
  }

  start
}

// The start of the line that's this many below the one at `at`, or else of the last.
pub fn Manuscript.line_below(self, at: Size, lines: Size) -> Size {
  var start = @line_start(at)
  for _ in 0..lines {
    next = @line_end(start) + 1
    if next == @letters.size { break }
    start = next
  }

  start
}

// The lines around `at`, as far as a blank one on each side. A blank line is its own passage.
pub fn Manuscript.passage(self, at: Size) -> (Size, Size) {
  var start = @line_start(at), end = @line_end(at) + 1
  if @is_blank_line(start) { return (start, end) }
  while start > 0 and not @is_blank_line(start - 1) { start = @line_start(start - 1) }
  while end < @letters.size and not @is_blank_line(end) { end = @line_end(end) + 1 }
  (start, end)
}

fn Manuscript.is_blank_line(self, at: Size) -> Bool {
  @letters[@line_start(at)..@line_end(at)].all(letter => letter.char.is_space())
}

// Puts `letters` in place of those from `start` up to `end`, and then the cursor at `cursor`.
// `lines` is what that does to the kept printings, and `paging` is the job's afterwards.
pub data Change {
  start: Size = 0,
  end: Size = 0,
  letters: List<Letter> = [],
  cursor: Size,
  lines: LineChange = LineChange {},
  paging: Paging,
}

pub fn Change.only_adds_a_letter(self) -> Bool { @start == @end and @letters.size == 1 }

// The change for one key. That always works within its line, so Enter splits one even at its start.
pub fn Manuscript.keystroke(self, at: Size, letter: Letter) -> Change {
  @change_for(at, at, [letter], @within_lines(at, at, [letter]))
}

// The change for any other edit, which puts `typed` in place of the letters from `start` up to
// `end`.
pub fn Manuscript.replacement(self, start: Size, end: Size, typed: [Letter]) -> Change {
  lines = if @leaves_line_below(start, end, typed) {
    @whole_lines(start, end, typed)
  } else {
    @within_lines(start, end, typed)
  }

  @change_for(start, end, typed, lines)
}

// Whether the line at `end` is below the edit, and so keeps its break and its kept printing.
fn Manuscript.leaves_line_below(self, start: Size, end: Size, typed: [Letter]) -> Bool {
  // A paste at the start of a line goes above it. An empty line is filled instead.
  if start == end { return @is_line_start(end) and not @is_line_end(end) }

  // What's left of the first line mustn't run on into the one below.
  @is_line_start(end) and (@is_line_start(start) or typed.last()?.char == '\n')
}

// Lines come and go above the one at `end`. That includes an empty line that's joined to it.
fn Manuscript.whole_lines(self, start: Size, end: Size, typed: [Letter]) -> LineChange {
  (first, last) = @lines_at(start, end)
  @keeping.replacement(first, last, letters.count_line_ends(typed))
}

// The lines from the one at `start` to the one at `end` are joined, and split where `typed` says.
fn Manuscript.within_lines(self, start: Size, end: Size, typed: [Letter]) -> LineChange {
  (first, last) = @lines_at(start, end)
  LineChange {
    ..@keeping.replacement(first, last + 1, letters.count_line_ends(typed) + 1),
    leaves_head: not @is_line_start(start),
    leaves_tail: not @is_line_end(end),
  }
}

fn Manuscript.lines_at(self, start: Size, end: Size) -> (Size, Size) {
  first = @line_at(start)
  (first, first + letters.count_line_ends(@letters[start..end]))
}

// If this brings a letter and its accent together, the change takes in the rest of their line.
fn Manuscript.change_for(
  self,
  start: Size,
  end: Size,
  typed: [Letter],
  take lines: LineChange,
) -> Change {
  paging = @paging.after_edit(lines.start, lines.end, lines.keepers.size, @keeping.keepers.size)
  (first, last) = (@line_start(start), @line_end(end))
  front = @letters[first..start] + typed
  spliced = front + @letters[end..last]
  whole = letters.composed(spliced)
  if whole == spliced {
    return Change { start, end, letters: typed, cursor: start + typed.size, lines, paging }
  }

  cursor = first + min(letters.composed(front).size, whole.size)
  Change { start: first, end: last, letters: whole, cursor, lines, paging }
}

// A change may alter nothing, as when a passage is given the typeface that it has.
pub fn Manuscript.is_altered_by(self, change: Change) -> Bool {
  @letters[change.start..change.end] != change.letters
    or @keeping.keepers[change.lines.start..change.lines.end] != change.lines.keepers
    or @paging != change.paging
}

// The change that will undo this one once it's applied, and leave the cursor here.
pub fn Manuscript.inverse_of(self, change: Change, cursor: Size) -> Change {
  Change {
    start: change.start,
    end: change.start + change.letters.size,
    letters: @letters[change.start..change.end],
    cursor,
    lines: @keeping.inverse_of(change.lines),
    paging: @paging,
  }
}

pub fn Manuscript.apply(edit self, change: Change) {
  rest = @letters.split_off(change.end)
  @letters.truncate(change.start)
  @letters.extend(change.letters)
  @letters.append(rest)
  @keeping.apply(change.lines)
  @paging = change.paging
}
