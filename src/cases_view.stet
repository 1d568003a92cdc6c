// The screen on which the shop's typefaces are listed, and their pieces counted.
import extra/term_ui as ui
import ./app { App, Naming }
import ./picking
import ./pieces { Face, Piece, Tally }
import ./scroller
import ./shop { Shop }
import ./styles

pub fn show(edit state: App) {
  current = state.job.shop
  faces = current.faces.keys()
  ui.row(height: :fill, () => {
    ui.panel("Typefaces", width: :fixed(26), () => {
      state.face_row = ui.list("faces", faces.size, state.face_row, takes_focus: false, at => {
        ui.label(" {current.face_name(faces[at])}", style: styles.of_face(faces[at]))
      })
    })

    ui.panel("Pieces (PgUp, PgDn)", width: :fill, padding: (1, 0), () => {
      if faces.get(state.face_row) is some(face) {
        scroller.show("case {face}", columns => case_rows(current.value, face, columns))
      } else {
        ui.text("The shop has no type yet. Press Ctrl-N to add a typeface.")
      }
    })
  })

  if ui.is_pressed(:char('n'), mods: :ctrl, help: "new typeface") { state.naming = Naming {} }
  if faces.get(state.face_row) is some(face) {
    count_input(edit state, face)
    if ui.is_pressed(:char('r'), mods: :ctrl, help: "rename") {
      state.naming = Naming { face, name: current.face_name(face) }
    }
  }

  if state.naming is not none { name_dialog(edit state) }
}

fn case_rows(current: Shop, face: Face, columns: Int) -> List<Text> {
  var tied = Tally.new()
  for standing in current.standing {
    for piece, count in standing.pieces.counts { tied.set(piece, tied.get(piece) + count) }
  }

  var rows: List<Text> = ["{current.face_name(face)}: all that the shop owns"]
  rows += picking.count_rows(current.owned, face, columns)
  if tied.faces().has(face) {
    rows += ["", "Of those, tied up"] + picking.count_rows(tied, face, columns)
  }

  rows
}

fn count_input(edit state: App, face: Face) {
  ui.row(gap: 1, padding: (1, 0), () => {
    ui.label("Set counts:", style: styles.strong)
    hint = "such as  a-z 20 A-Z 6 0-9 4 e 45 fi 6 & 2"
    if ui.text_input("counts", edit state.count_entry, placeholder: hint) {
      state.enter_counts(face)
    }
  })
}

fn name_dialog(edit state: App) {
  ui.dialog("name", "The typeface's name and size", gap: 1, () => {
    edit naming = state.naming else return
    if ui.text_input("name", edit naming.name, placeholder: "Caslon 12 pt") { state.enter_name() }
    if ui.is_pressed(:escape, help: "cancel") { state.naming = none }
    ui.key_help()
  })
}
