// The screen that lists the printings, beside the picking list of the one that's selected.
import extra/term_ui as ui
import ./app { App }
import ./job { Job, Mark }
import ./letters
import ./scroller
import ./picking
import ./styles

pub fn show(edit state: App) {
  (marks, standing) = (state.job.marks(), state.job.standing_as_picked())
  ui.row(height: :fill, () => {
    ui.panel("Printings", width: :fixed(26), () => {
      printings = state.job.plan.printings
      state.printing_row = ui.list("printings", printings.size, state.printing_row, at => {
        sign = if standing == at { "■" } else { " " }
        ui.row(() => {
          ui.label("{sign} {at + 1}. {picking.line_range_text(printings[at])}", width: :fill)
          if marks[at] is some(mark) { ui.label(mark.sign) }
        })

        if picking.page_range_text(state.job.plan.value, printings[at]) is some(text) {
          ui.label("{" ".repeat("{at + 1}".size)}    {text}")
        }
      })

      if marks.any(mark => mark is not none) {
        ui.label(Mark.all.map(mark => "{mark.sign} {mark.name}").join("  "), style: styles.muted)
      }
    })

    ui.panel(
      "Picking list (PgUp, PgDn)",
      width: :fill,
      padding: (1, 0),
      () => picking_list(state, marks[state.printing_row], standing),
    )
  })

  standing_status(state.job)
  if ui.is_pressed(:char('t'), help: "tie up this printing's type") {
    state.tie_up(state.printing_row)
  }

  if ui.is_pressed(:char('u'), help: "let it go") { state.let_go(state.printing_row) }
}

fn standing_status(current: Job) {
  ordinal = current.ordinal_of(current.standing() else return)
  if current.standing_as_picked() is some(at) {
    hint = if current.plan.keeper_of(at) is none { " Press t to keep its lines." } else { "" }
    ui.label(" ■ Printing {ordinal} is standing.{hint}")
  } else {
    ui.label(
      " Printing {ordinal} is standing, but the plan has changed since it was picked.",
      style: styles.warning,
    )
  }
}

fn picking_list(state: App, mark: Mark?, standing: Size?) {
  scroller.show("list {state.printing_row}", columns => {
    picking.list_rows(
      state.job,
      letters.lines(state.job.editor.manuscript.letters),
      state.printing_row,
      mark,
      standing,
      columns,
    )
  })
}
