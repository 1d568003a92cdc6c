// What's on every screen: the title, the help, and the timer that saves.
import extra/term_ui as ui
import ./app { App }
import ./copy_view
import ./plan { Plan }
import ./styles

const save_interval = 500ms

pub fn show(edit state: App) {
  ui.row(gap: 2, () => {
    ui.label(" {state.job.name}", style: styles.strong, width: :fill)
    summary(state.job.plan.value)
  })

  copy_view.show(edit state)
  if state.save_problem is some(problem) { ui.label(" Not saved: {problem}", style: styles.alarm) }
  if ui.is_pressed(:char('q'), mods: :ctrl, help: "quit") { ui.quit() }
  ui.key_help()

  if ui.every("save", save_interval) { state.save() }
}

fn summary(made: Plan) {
  flagged = made.flagged_lines().size
  if flagged > 0 { ui.label("{flagged} flagged", style: styles.alarm) }
  ui.label("{made.printings.size.with_noun("printing", "printings")} ", style: styles.strong)
}
