// The screen that lists the type that each job has tied up.
import extra/term_ui as ui
import ./app { App }
import ./job { Job }
import ./picking
import ./scroller
import ./shop { Shop, Standing }

pub fn show(edit state: App) {
  current = state.job.shop
  ui.row(height: :fill, () => {
    ui.panel("Standing jobs", width: :fixed(26), () => {
      state.standing_row = ui.list("standing", current.standing.size, state.standing_row, at => {
        ui.label(" {current.standing[at].job}")
      })
    })

    ui.panel("Type tied up (PgUp, PgDn)", width: :fill, padding: (1, 0), () => {
      if current.standing.get(state.standing_row) is some(standing) {
        details(standing, ordinal_shown(standing, state.job), current.value)
      } else {
        ui.text("All of the type is in the cases. To tie some up, press t on the Printings screen.")
      }
    })
  })

  if current.standing.get(state.standing_row) is some(standing)
      and ui.is_pressed(:char('r'), help: "return its type to the cases") {
    state.releasing = standing
  }

  if copy state.releasing is some(standing) { release_dialog(edit state, standing) }
}

// The shop knows only the ordinal that a printing had. The open job knows its own present one.
fn ordinal_shown(standing: Standing, current: Job) -> Size {
  if standing.job == current.name and current.own_standing() is some(own) { return own.ordinal() }
  standing.ordinal
}

fn details(standing: Standing, ordinal: Size, current: Shop) {
  scroller.show("pieces {standing.job}", columns => {
    var rows: List<Text> = ["{standing.job}, printing {ordinal}"]
    for face in standing.pieces.faces() {
      rows += ["", current.face_name(face)] + picking.count_rows(standing.pieces, face, columns)
    }

    rows
  })
}

// Type that's returned by mistake could be promised to another job, so this asks first.
fn release_dialog(edit state: App, standing: Standing) {
  ui.dialog("release", "Return the type", gap: 1, () => {
    ui.text("Is the type of {standing.job} back in the cases?")
    if ui.is_pressed(:char('y'), help: "yes") {
      state.release(standing)
      state.releasing = none
    }

    if ui.is_pressed(:char('n'), help: "no") or ui.is_pressed(:escape) { state.releasing = none }
    ui.key_help()
  })
}
