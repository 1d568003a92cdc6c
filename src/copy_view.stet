// The screen on which the copy is typed.
import extra/term_ui as ui
import extra/tui { Event }
import ./app { App }
import ./stock_view
import ./editor { Editor, Motion }
import ./galley
import ./job { Job }
import ./letters
import ./picking
import ./styles

// On a narrower screen, the help for the keys about pages would crowd out the copy.
const columns_for_all_help = 40

pub fn show(edit state: App) {
  var is_wide = true
  ui.with_size((columns, rows) => {
    is_wide = columns >= columns_for_all_help
    copy_area(edit state)

    // With its border, the case takes no more than half of the rows.
    stock_view.show(state.job, columns, max_rows: max(rows / 2 - 2, 1))
  })

  status(state.job)
  if ui.is_pressed(:char('t'), mods: :ctrl, help: "typeface") {
    state.face_choice = state.job.shop.faces.keys().find(state.job.editor.face()) else 0
  }

  if state.face_choice is some(row) { face_dialog(edit state, row) }
  if ui.is_pressed(:char('n'), mods: :ctrl, help: "shortage") { go_to_shortage(edit state) }
  if ui.is_pressed(:char('z'), mods: :ctrl, help: "undo") { state.job.change(text => text.undo()) }

  (depth_help, break_help, numbers_help) = if is_wide {
    ("depth", "break", "numbers")
  } else {
    ("", "", "")
  }

  if ui.is_pressed(:char('d'), mods: :ctrl, help: depth_help) { state.depth_entry = "" }
  if state.depth_entry is not none { depth_dialog(edit state) }
  if ui.is_pressed(:char('l'), mods: :ctrl, help: break_help) {
    state.job.change(text => text.toggle_break())
  }

  if ui.is_pressed(:char('f'), mods: :ctrl, help: numbers_help) { state.toggle_numbers() }
}

fn copy_area(edit state: App) {
  ui.with_size((columns, rows) => {
    state.scroll = state.scroll.showing_cursor(state.job, columns, rows)
    ui.canvas((edit frame) => galley.draw(edit frame, state.job, state.scroll))
    ui.on_event(event => handle(edit state, event, screenful: max(rows - 1, 1)))
  })
}

fn handle(edit state: App, event: Event, screenful: Size) -> Bool {
  match event {
    :paste(pasted) => state.job.change(text => text.insert(pasted))
    :key(:char(char), :plain) => state.job.change(text => text.insert("{char}"))
    :key(:enter, _) => state.job.change(text => text.insert("\n"))
    :key(:backspace, _) | :key(:char('h'), :ctrl) => state.job.change(text => text.erase_back())
    :key(:delete, _) => state.job.change(text => text.erase_forward())
    :key(:char('x'), :ctrl) => state.job.change(text => text.cut())
    :key(:char('v'), :ctrl) => state.job.change(text => text.paste())
    :key(:char('y'), :ctrl) => state.job.change(text => text.redo())
    :key(:char('a'), :ctrl) => state.job.change(text => select_all(edit text))
    :key(key, mods) => {
      motion = motion_for(key, mods, screenful) else return false
      state.job.change(text => text.move(motion, selects: mods.has_shift))
    }
    else => return false
  }

  true
}

fn motion_for(key: tui.Key, mods: tui.Mods, screenful: Size) -> Motion? {
  match key {
    :left => :left
    :right => :right
    :up => :up(1)
    :down => :down(1)
    :page_up => :up(screenful)
    :page_down => :down(screenful)
    :home => if mods.has_ctrl { :to(0) } else { :line_start }
    :end => if mods.has_ctrl { :to(Size.largest()) } else { :line_end }
    else => none
  }
}

fn select_all(edit text: Editor) {
  text.move(:to(0))
  text.move(:to(text.manuscript.letters.size), selects: true)
}

fn face_dialog(edit state: App, row: Size) {
  faces = state.job.shop.faces.entry_list()
  target = if state.job.editor.selection() is none { "this passage" } else { "the selection" }
  ui.dialog("typeface", "Typeface for {target}", width: :fixed(60), gap: 1, () => {
    if faces.is_empty() { ui.label("The shop has no typefaces yet.") }
    chosen = ui.list("faces", faces.size, row, height: :at_most(10), at => {
      ui.label(faces[at].value, style: styles.of_face(faces[at].key))
    })

    state.face_choice = chosen
    if faces.get(chosen) is some(face) {
      if ui.is_pressed(:enter, help: "assign") {
        state.job.change(text => text.assign(face.key))
        state.face_choice = none
      }

      if ui.is_pressed(:char('n'), help: "only for what I type next") {
        state.job.change(text => text.type_in(face.key))
        state.face_choice = none
      }
    }

    if ui.is_pressed(:escape, help: "cancel") { state.face_choice = none }
    ui.key_help()
  })
}

fn depth_dialog(edit state: App) {
  now = state.job.editor.manuscript.paging.depth.map(depth => "{depth}") else "none"
  ui.dialog("depth", "Depth: the lines to a page (now {now})", gap: 1, () => {
    edit entry = state.depth_entry else return
    hint = "1 to 999, or nothing for none"
    if ui.text_input("depth", edit entry, placeholder: hint) { state.enter_depth() }
    if ui.is_pressed(:escape, help: "cancel") { state.depth_entry = none }
    ui.key_help()
  })
}

// Goes to the next place where the type runs out, or round to the first.
fn go_to_shortage(edit state: App) {
  (typed, made) = (state.job.editor.manuscript.letters, state.job.plan.value)
  lines = letters.lines(typed)
  var offsets = List<Size>()
  for line, (start, end) in lines {
    for group in [made.first_shortage_in(line), made.flags[line]] {
      if group is some(at) {
        offsets.push(start + letters.groups(typed[start..end])[at].start)
      }
    }

    // The cursor can't go into a number, so it stops just before.
    is_left_out = made.numbers[line] is some(number) and number.is_left_out
    if is_left_out or made.is_first_shortage_under(line) { offsets.push(end) }
  }

  cursor = state.job.editor.cursor
  next = offsets.first_where(offset => offset > cursor) else offsets.first() else return
  state.job.change(text => text.move(:to(next)))
}

// Says what's wrong with the cursor's line if it's flagged, and otherwise how the job stands.
fn status(current: Job) {
  (made, line) = (current.plan.value, current.cursor_line())
  if made.flags[line] is not none {
    lack = picking.lack_text(made.pick_alone(line), made.free, current.shop.value)
    ui.label(" Line {line + 1} can't be set even alone: {lack}.", style: styles.alarm)
  } else if made.first_shortage is some(place) {
    piece = current.shop.piece_name(made.lack_at(place))
    spot = made.number_at(place).map(number => "in number {number.page}, under") else "on"
    ui.label(" First shortage: {piece}, {spot} line {place.line + 1}.", style: styles.warning)
  } else {
    ui.label(" Enough letters in the case.", style: styles.good)
  }
}
