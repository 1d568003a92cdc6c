// The screen that lists the printings, beside the picking list of the one that's selected.
import extra/term_ui as ui
import ./app { App }
import ./job { Job, Mark }
import ./letters
import ./pager
import ./picking
import ./styles

pub fn show(edit state: App) {
  marks = state.job.marks()
  ui.row(height: :fill, () => {
    ui.panel("Printings", width: :fixed(26), () => {
      printings = state.job.plan.printings
      state.printing_row = ui.list("printings", printings.size, state.printing_row, at => {
        sign = if is_standing(state.job, at) { "■" } else { " " }
        ui.row(() => {
          ui.label("{sign} {at + 1}. {picking.range_text(printings[at])}", width: :fill)
          if marks[at] is some(mark) { ui.label(mark.sign) }
        })
      })

      if marks.any(mark => mark is not none) {
        ui.label(Mark.all.map(mark => "{mark.sign} {mark.name}").join("  "), style: styles.muted)
      }
    })

    ui.panel(
      "Picking list (PgUp, PgDn)",
      width: :fill,
      padding: (1, 0),
      () => sheet(state, marks[state.printing_row]),
    )
  })

  if state.job.standing() is some(own) {
    if is_standing(state.job, own.printing - 1) {
      ui.label(" ■ Printing {own.printing} is standing.")
    } else {
      ui.label(
        " Printing {own.printing} is standing, but the plan has changed since it was picked.",
        style: styles.warning,
      )
    }
  }

  if ui.is_pressed(:char('t'), help: "tie up this printing's type") {
    state.tie_up(state.printing_row)
  }
}

fn is_standing(current: Job, printing: Int) -> Bool {
  own = current.standing() else return false
  own.printing == printing + 1 and current.plan.printings.get(printing)?.picked == own.pieces
}

fn sheet(state: App, mark: Mark?) {
  pager.show("sheet {state.printing_row}", columns => {
    picking.sheet(
      state.job,
      letters.lines(state.job.editor.letters),
      state.printing_row,
      mark,
      columns,
    )
  })
}
