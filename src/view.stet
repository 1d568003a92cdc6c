// What's on every screen: the tabs, the notices, the help, and the timers that save and read.
import extra/term_ui as ui
import ./app { App, Screen }
import ./cases_view
import ./copy_view
import ./plan { Plan }
import ./printings_view
import ./standing_view
import ./styles

const save_interval = 500ms
const refresh_interval = 1s

pub fn show(edit state: App) {
  ui.intercept_keys(event => {
    // Timers wait behind the keys that have arrived, which in a long job can take many seconds.
    if Clock.monotonic() - state.last_save_check > save_interval { autosave(edit state) }

    // A notice stays until the next key.
    state.notice = none
    if state.has_dialog() { return false }
    :key(:tab, mods) = event else return false
    state.turn_screen(if mods.has_shift { -1 } else { 1 })
    true
  })

  header(state)
  ui.column(height: :fill, () => match state.screen {
    :typing => copy_view.show(edit state)
    :printings => printings_view.show(edit state)
    :cases => cases_view.show(edit state)
    :standing => standing_view.show(edit state)
  })

  match state.notice {
    some(:done(message)) => ui.text(" {message}", style: styles.good)
    some(:refused(message)) => ui.text(" Not done: {message}", style: styles.alarm)
    some(:in_doubt(message)) => ui.text(" May not be saved: {message}", style: styles.alarm)
    none => {}
  }

  if state.save_problem is some(problem) { ui.label(" Not saved: {problem}", style: styles.alarm) }
  if state.shop_problem is some(problem) {
    ui.text(" The counts may be old: {problem}", style: styles.alarm)
  }

  if state.screen is not :typing and ui.is_pressed(:escape) { state.screen = :typing }
  if ui.is_pressed(:char('p'), mods: :ctrl, help: "print") { state.print_picking_lists() }
  if ui.is_pressed(:char('q'), mods: :ctrl, help: "quit") { ui.quit() }
  ui.row(padding: (1, 0), () => ui.key_help())

  if ui.every("save", save_interval) { autosave(edit state) }
  if ui.every("refresh", refresh_interval) { state.refresh_shop() }
}

// After a signal, the program may be ended before it gets through its keys to the last save. So
// this one goes ahead even then.
fn autosave(edit state: App) {
  as_cleanup(() => state.save())
  state.last_save_check = Clock.monotonic()
}

fn header(state: App) {
  // The count of overfull pages needs the room.
  gap = if state.job.plan.count_overfull() > 0 { 1 } else { 2 }
  ui.row(gap: gap, padding: (1, 0), () => {
    ui.row(() => {
      ui.label("Tab: ", style: styles.muted)
      for screen in Screen.all {
        ui.label(
          " {screen.title} ",
          style: if screen == state.screen { styles.tab } else { styles.plain },
        )
      }
    })

    ui.label(state.job.name, style: styles.strong, width: :fill)
    summary(state.job.plan.value)
  })
}

fn summary(made: Plan) {
  flagged = made.flagged_lines().size
  if flagged > 0 { ui.label("{flagged} flagged", style: styles.alarm) }
  overfull = made.count_overfull()
  if overfull > 0 { ui.label("{overfull} overfull", style: styles.warning) }
  ui.label(made.printings.size.with_noun("printing", "printings"), style: styles.strong)
}
