// Shows how many of each piece are left in a case, as the copy is typed.
import extra/term_ui as ui
import extra/tui { Frame, Style }
import ./job { Job }
import ./letters
import ./pieces { Face, Piece, Tally }
import ./styles

// `left` is negative for a piece that a flagged line lacks.
data Cell { sort: Char, free: Size, left: Int }

const gap = 2

// The case of the typeface at the cursor, less the cursor's printing, or its line if that's
// flagged.
pub fn show(current: Job, columns: Size, max_rows: Size) {
  (made, line, face) = (current.plan.value, current.cursor_line(), current.editor.face())
  printing = made.printing_at(line)
  (picked, after) = if made.flags[line] is none {
    (copy made.printings[printing].picked, "printing {printing + 1}")
  } else {
    (made.pick_alone(line), "line {line + 1} alone")
  }

  cells = cells_of(current, face, picked)
  cell_width = (cells.map(cell => width_of(cell)).max() else 0) + gap
  across = max((columns - 4 + gap) / cell_width, 1)
  rows = min(cells.size.ceil_div(across), max_rows)
  shown = scarcest(cells, rows * across)
  hidden = if shown.size < cells.size { " ({cells.size - shown.size} more not shown)" } else { "" }

  title = "{current.shop.face_name(face)}: left after {after}{hidden}"
  ui.panel(title, padding: (1, 0), border_style: styles.of_face(face), () => {
    if current.shop.owned.in_face(face).is_empty() {
      return ui.label("This case is empty. Press Tab twice to count its type.", style: styles.muted)
    }

    latest = piece_before_cursor(current)
    ui.canvas(
      height: :fixed(rows),
      (edit frame) => for at, cell in shown {
        style = Style { ..style_of(cell), reverse: latest == Piece { face, sort: cell.sort } }
        draw_cell(edit frame, at % across * cell_width, at / across, cell, cell_width - gap, style)
      },
    )
  })
}

// A cell for each sort that the shop owns or the copy wants.
fn cells_of(current: Job, face: Face, picked: Tally) -> List<Cell> {
  var sorts = Set<Char>()
  for (sort, _) in current.shop.owned.in_face(face) + picked.in_face(face) { sorts.add(sort) }
  sorts.keys().sorted_by(pieces.listing_key).map(sort => {
    free = current.plan.free.get(Piece { face, sort })
    Cell { sort, free, left: free - picked.get(Piece { face, sort }) }
  })
}

// If there isn't room for all, those that are in use and nearest to running out are kept.
fn scarcest(cells: [Cell], room: Size) -> List<Cell> {
  urgent = cells.sorted_by(cell => (cell.left == cell.free, cell.left))
  urgent.first_items(room).sorted_by(cell => pieces.listing_key(cell.sort))
}

// It goes by the full count too, so that the cells stay put as the stock falls.
fn width_of(cell: Cell) -> Size {
  tui.display_width(pieces.label(cell.sort)) + 1 + max("{cell.free}".size, "{cell.left}".size)
}

fn style_of(cell: Cell) -> Style {
  match cell.left {
    _ if cell.left <= 0 => styles.alarm
    _ if cell.left == cell.free => styles.muted
    _ if cell.left <= cell.free / 4 => styles.warning
    else => styles.plain
  }
}

fn draw_cell(edit frame: Frame, column: Int, row: Int, cell: Cell, width: Int, style: Style) {
  label = pieces.label(cell.sort)
  frame.put(column, row, label, Style { ..style, bold: true, dim: false })
  frame.append("{cell.left}".pad_start(width - tui.display_width(label)), style)
}

fn piece_before_cursor(current: Job) -> Piece? {
  text = current.editor
  before = text.manuscript.letters[text.manuscript.line_start(text.cursor)..text.cursor]
  group = try letters.groups(before).last()
  if group.start + group.size == before.size { group.piece } else { none }
}
