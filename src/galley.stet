// Draws the copy, marked with its typefaces, joined letters, shortages, pages, numbers and
// divisions.
import unicode
import extra/tui { Frame, Style }
import ./division
import ./job { Job }
import ./letters { Letter }
import ./manners { Manner }
import ./numbering { Number }
import ./paging { Page }
import ./picking
import ./pieces { Tally }
import ./plan { Plan }
import ./styles

// Room for a line's mark and number.
const gutter = 8

// The first line and column of the copy that are on the screen.
pub data Scroll { line: Size = 0, column: Size = 0 }

// Moves as little as it takes to show the cursor on a screen of this size.
pub fn Scroll.showing_cursor(self, current: Job, columns: Size, rows: Size) -> Scroll {
  cursor_line = current.cursor_line()
  var line = min(max(@line, cursor_line - rows + 1), cursor_line)
  while line < cursor_line and rows_for(current.plan.value, line, cursor_line) > rows { line += 1 }

  // The last column is for the sign that a line goes on.
  (cursor, room) = (cursor_column(current), columns - gutter - 1)
  column = if cursor < room { 0 } else { min(max(@column, cursor - room + 1), cursor) }
  Scroll { line, column }
}

fn rows_for(made: Plan, first: Size, last: Size) -> Int {
  divisions = made.printing_at(last) - made.printing_at(first)
  last
    - first
    + 1
    + divisions
    + page_tops(made, first, last)
    + made.numbers[first..=last].count(number => number is not none)
    + if has_division_above(made, first) { 1 } else { 0 }
}

// How many pages start on these lines.
fn page_tops(made: Plan, first: Size, last: Size) -> Int {
  top = made.pages.get(first) else return 0
  made.pages[last].number - top.number + if top.start == first { 1 } else { 0 }
}

fn has_division_above(made: Plan, line: Size) -> Bool {
  line > 0 and made.printings[made.printing_at(line)].start == line
}

fn width(letter: Letter) -> Int { max(unicode.char_width(letter.char), 1) }

fn cursor_column(current: Job) -> Size {
  text = current.editor
  text.manuscript.letters[text.manuscript.line_start(text.cursor)..text.cursor].sum(width)
}

pub fn draw(edit frame: Frame, current: Job, scroll: Scroll) {
  (made, cursor_line) = (current.plan.value, current.cursor_line())
  lines = letters.lines(current.editor.manuscript.letters)
  var row = 0, joins = made.joins_before(scroll.line)
  for line in scroll.line..lines.size {
    if row >= frame.rows { break }
    if has_division_above(made, line) {
      draw_division(edit frame, row, current, made.printing_at(line))
      (row, joins) = (row + 1, Tally.new())
    }

    if made.page_starting_at(line) is some(page) {
      draw_page_top(edit frame, row, current, page)
      row += 1
    }

    (start, end) = lines[line]
    marks = styles_of(current, line, start, end, edit joins)
    draw_letters(edit frame, row, current.editor.manuscript.letters[start..=end], marks, scroll)
    draw_gutter(edit frame, row, made, line)
    if line == cursor_line {
      frame.cursor = (gutter + cursor_column(current) - scroll.column, row)
    }

    row += 1
    if made.numbers[line] is some(number) {
      draw_number(edit frame, row, current, line, number)
      row += 1
    }
  }
}

fn draw_division(edit frame: Frame, row: Int, current: Job, printing: Size) {
  frame.put(0, row, "╌".repeat(frame.columns), styles.muted)
  frame.put(gutter - 1, row, " Printing {printing + 1} ", styles.strong)
  frame.append("starts here, {reason_for(current, printing)} ", styles.muted)
}

// Why the printing above doesn't take this one's first line.
fn reason_for(current: Job, printing: Size) -> Text {
  made = current.plan.value
  (above, own) = (made.keeper_of(printing - 1), made.keeper_of(printing))
  if above != own {
    return if own is none { "because printing {printing} is kept" } else { "because it's kept" }
  }

  line = made.printings[printing].start
  if division.overfull_beside(made.keepers, made.pages, line) is some(page) {
    return "because page {page.number} is overfull"
  }

  place = made.pages.get(line).map(page => " on page {page.number}") else ""
  "for want of {current.shop.piece_name(made.cause_of(printing))}{place}"
}

fn draw_page_top(edit frame: Frame, row: Int, current: Job, page: Page) {
  frame.put(0, row, "─".repeat(frame.columns), styles.muted)
  frame.put(gutter - 1, row, " Page {page.number} ", styles.strong)
  if current.editor.manuscript.paging.breaks.has(page.start) {
    frame.append("(break) ", styles.strong)
  }

  if page.is_overfull {
    piece = current.shop.piece_name(current.plan.lack_on(page))
    frame.append("is overfull, for want of {piece} ", styles.warning)
  }
}

fn draw_number(edit frame: Frame, row: Int, current: Job, line: Size, number: Number) {
  (made, shop) = (current.plan.value, current.shop.value)
  var style = Style { ..styles.of_face(number.face), dim: true }
  if made.is_first_shortage_under(line) { style = styles.warning }
  frame.put(gutter, row, "-- {picking.number_text(number, shop)} --", style)
  if number.is_left_out {
    lack = picking.lack_text(made.pick_with_number(line, number), made.free, shop)
    frame.append(" {lack}", styles.alarm)
    frame.put(0, row, "✗", styles.alarm)
  } else if made.is_first_shortage_under(line) {
    frame.put(0, row, "▶", styles.warning)
  }
}

fn draw_gutter(edit frame: Frame, row: Int, made: Plan, line: Size) {
  frame.put(0, row, "{line + 1}  ".pad_start(gutter), styles.muted)
  if made.flags[line] is not none {
    frame.put(0, row, "✗", styles.alarm)
  } else if made.first_shortage_in(line) is not none {
    frame.put(0, row, "▶", styles.warning)
  }
}

// Returns a style for each letter of the line, and for its line end. `joins` counts the joined
// groups so far in the printing, since the first ones get the joined pieces.
fn styles_of(current: Job, line: Size, start: Size, end: Size, edit joins: Tally) -> List<Style> {
  (made, typed) = (current.plan.value, current.editor.manuscript.letters[start..=end])
  is_flagged = made.flags[line] is not none
  var marks = typed.map(letter => Style { ..styles.of_face(letter.face), dim: is_flagged })
  for at, group in letters.groups(typed) {
    var mark = marks[group.start]
    if made.first_shortage_in(line) == at { mark = Style { ..styles.warning, reverse: true } }
    if made.flags[line] == at { mark = Style { ..styles.alarm, reverse: true } }
    for edit each in marks[group.start..group.start + group.size] { each = mark }

    if pieces.can_join(group.piece.sort) and not is_flagged {
      forme = made.printings[made.printing_at(line)].forme
      manner = manners.of_group(forme, made.free, group.piece, earlier: joins.get(group.piece))
      underline_joins(edit marks[group.start..], manner)
      joins.add_one(group.piece)
    }
  }

  if current.editor.selection() is some((from, to)) {
    for at in max(from, start)..min(to, end + 1) { marks[at - start].reverse = true }
  }

  marks
}

fn underline_joins(edit marks: [Style], manner: Manner) {
  var start = 0
  for sort in manner.sorts {
    end = start + pieces.spelling(sort).size
    for edit mark in marks[start..end] { mark.underline = pieces.is_joined(sort) }
    start = end
  }
}

fn draw_letters(edit frame: Frame, row: Int, typed: [Letter], marks: [Style], scroll: Scroll) {
  var column = gutter - scroll.column
  for at, letter in typed {
    if column + width(letter) > frame.columns and letter.char != '\n' {
      return frame.put(frame.columns - 1, row, "›", styles.muted)
    }

    shown = if letter.char.is_space() { " " } else { pieces.label(letter.char) }
    if column >= gutter { frame.put(column, row, shown, marks[at]) }
    column += width(letter)
  }
}
