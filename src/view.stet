// What's on every screen: the title, the help, and the timer that saves.
import extra/term_ui as ui
import ./app { App }
import ./copy_view
import ./styles

const save_interval = 500ms

pub fn show(edit state: App) {
  ui.label(" {state.job.name}", style: styles.strong)
  copy_view.show(edit state)
  if state.save_problem is some(problem) { ui.label(" Not saved: {problem}", style: styles.alarm) }
  if ui.is_pressed(:char('q'), mods: :ctrl, help: "quit") { ui.quit() }
  ui.key_help()

  if ui.every("save", save_interval) { state.save() }
}
