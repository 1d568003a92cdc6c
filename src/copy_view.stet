// The screen on which the copy is typed.
import unicode
import extra/term_ui as ui
import extra/tui { Event, Frame, Style }
import ./app { App }
import ./editor { Editor, Motion }
import ./letters
import ./styles

// Room for a line's number.
const gutter = 7

pub fn show(edit state: App) {
  ui.with_size((columns, rows) => {
    lines = letters.lines(state.job.editor.letters)
    follow_cursor(edit state, lines, columns - gutter, rows)
    ui.canvas((edit frame) => draw(edit frame, state, lines))
    ui.on_event(event => handle(edit state, event, page: max(rows - 1, 1)))
  })

  if ui.is_pressed(:char('z'), mods: :ctrl, help: "undo") { state.job.change(text => text.undo()) }
}

fn handle(edit state: App, event: Event, page: Size) -> Bool {
  match event {
    :paste(pasted) => state.job.change(text => text.insert(pasted))
    :key(:char(char), :plain) => state.job.change(text => text.insert("{char}"))
    :key(:enter, _) => state.job.change(text => text.insert("\n"))
    :key(:backspace, _) | :key(:char('h'), :ctrl) => state.job.change(text => text.erase_back())
    :key(:delete, _) => state.job.change(text => text.erase_forward())
    :key(:char('x'), :ctrl) => state.job.change(text => text.cut())
    :key(:char('v'), :ctrl) => state.job.change(text => text.paste())
    :key(:char('y'), :ctrl) => state.job.change(text => text.redo())
    :key(:char('a'), :ctrl) => state.job.change(text => select_all(edit text))
    :key(key, mods) => {
      motion = motion_for(key, mods, page) else return false
      state.job.change(text => text.move(motion, selects: mods.has_shift))
    }
    else => return false
  }

  true
}

fn motion_for(key: tui.Key, mods: tui.Mods, page: Size) -> Motion? {
  match key {
    :left => :left
    :right => :right
    :up => :up(1)
    :down => :down(1)
    :page_up => :up(page)
    :page_down => :down(page)
    :home => if mods.has_ctrl { :to(0) } else { :line_start }
    :end => if mods.has_ctrl { :to(Size.largest()) } else { :line_end }
    else => none
  }
}

fn select_all(edit text: Editor) {
  text.move(:to(0))
  text.move(:to(text.letters.size), selects: true)
}

// An accent that stands alone is a piece of its own, so it's given something to sit on.
fn glyph(char: Char) -> Text {
  if unicode.char_width(char) == 0 { "◌{char}" } else { "{char}" }
}

fn cursor_column(text: Editor, line_start: Size) -> Size {
  text.letters[line_start..text.cursor].sum(letter => max(unicode.char_width(letter.char), 1))
}

// Scrolls as little as it takes to show the cursor.
fn follow_cursor(edit state: App, lines: [(Size, Size)], columns: Int, rows: Size) {
  line = state.job.cursor_line()
  state.top_line = min(max(state.top_line, line - rows + 1), line)

  column = cursor_column(state.job.editor, lines[line].0)
  left = if column < columns { 0 } else { state.left_column }
  state.left_column = min(max(left, column - columns + 1), column)
}

fn draw(edit frame: Frame, state: App, lines: [(Size, Size)]) {
  cursor_line = state.job.cursor_line()
  var row = 0
  for line in state.top_line..lines.size {
    if row >= frame.rows { break }
    draw_line(edit frame, row, state, lines[line])
    frame.put(0, row, "{line + 1}  ".pad_start(gutter), styles.muted)
    if line == cursor_line {
      column = cursor_column(state.job.editor, lines[line].0)
      frame.cursor = (gutter + column - state.left_column, row)
    }

    row += 1
  }
}

fn draw_line(edit frame: Frame, row: Int, state: App, line: (Size, Size)) {
  (start, end) = line
  text = state.job.editor
  (selection_start, selection_end) = text.selection() else (0, 0)
  var column = gutter - state.left_column
  for at in start..end {
    if column >= frame.columns { return frame.put(frame.columns - 1, row, "›", styles.muted) }
    char = text.letters[at].char
    style = Style { reverse: selection_start <= at < selection_end }
    if column >= gutter { frame.put(column, row, glyph(char), style) }
    column += max(unicode.char_width(char), 1)
  }

  if selection_start <= end < selection_end { frame.put(column, row, " ", Style { reverse: true }) }
}
