// The screen that lists the printings, beside the picking list of the one that's selected.
import extra/term_ui as ui
import ./app { App }
import ./letters
import ./picking
import ./styles

pub fn show(edit state: App) {
  ui.row(height: :fill, () => {
    ui.panel("Printings", width: :fixed(24), () => {
      printings = state.job.plan.printings
      state.printing_row = ui.list("printings", printings.size, state.printing_row, at => {
        ui.label("{at + 1}. {picking.range_text(printings[at])}")
      })
    })

    ui.panel("Picking list (PgUp, PgDn)", width: :fill, padding: (1, 0), () => sheet(state))
  })
}

fn sheet(state: App) {
  ui.with_size((columns, height) => {
    lines = letters.lines(state.job.editor.letters)

    // The last column is for the scrollbar.
    rows = picking.sheet(state.job, lines, state.printing_row, columns - 1)
    name = "sheet {state.printing_row}"
    ui.scroll_list(name, rows.size, takes_focus: false, at => {
      ui.text(rows[at], style: if at == 0 { styles.strong } else { styles.plain })
    })

    // The list of printings has the focus, and would take these.
    ui.intercept_keys(event => {
      match event {
        :key(:page_up, _) => ui.scroll_by(name, 1 - height)
        :key(:page_down, _) => ui.scroll_by(name, height - 1)
        else => return false
      }

      true
    })
  })
}
