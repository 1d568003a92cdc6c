// The screen that lists the printings, beside the picking list of the one that's selected.
import extra/term_ui as ui
import ./app { App }
import ./job { Mark, OwnStanding }
import ./picking { Lists }
import ./plan { Plan }
import ./scroller
import ./styles

pub fn show(edit state: App) {
  lists = Lists.new(state.job)
  ui.row(height: :fill, () => {
    ui.panel("Printings", width: :fixed(26), () => {
      printings = state.job.plan.printings
      state.printing_row = ui.list("printings", printings.size, state.printing_row, at => {
        sign = if lists.standing == OwnStanding.as_picked(at) { "■" } else { " " }
        ui.row(() => {
          ui.label("{sign} {at + 1}. {picking.line_range_text(printings[at])}", width: :fill)
          if lists.marks[at] is some(mark) { ui.label(mark.sign) }
        })

        if picking.page_range_text(state.job.plan.value, printings[at]) is some(text) {
          ui.label("{" ".repeat("{at + 1}".size)}    {text}")
        }
      })

      if lists.marks.any(mark => mark is not none) {
        ui.label(Mark.all.map(mark => "{mark.sign} {mark.name}").join("  "), style: styles.muted)
      }
    })

    ui.panel("Picking list (PgUp, PgDn)", width: :fill, padding: (1, 0), () => {
      scroller.show("list {state.printing_row}", columns => lists.rows(state.printing_row, columns))
    })
  })

  if lists.standing is some(own) { standing_status(own, state.job.plan.value) }
  if ui.is_pressed(:char('t'), help: "tie up this printing's type") {
    state.tie_up(state.printing_row)
  }

  if ui.is_pressed(:char('u'), help: "let it go") { state.let_go(state.printing_row) }
}

fn standing_status(own: OwnStanding, made: Plan) {
  match own {
    :as_picked(at) => {
      hint = if made.keeper_of(at) is none { " Press t to keep its lines." } else { "" }
      ui.label(" ■ Printing {own.ordinal()} is standing.{hint}")
    }
    :changed(_) | :untraced(_) => ui.label(
      " Printing {own.ordinal()} is standing, but the plan has changed since it was picked.",
      style: styles.warning,
    )
  }
}
