// letters SHOP JOB [--print]
//
// Edits a job's copy, and counts it against the shop's metal type.
import cli
import io
import screen_io { ScreenIo }
import system
import terminal
import unicode
import extra/term_ui as ui
import ./app { App }
import ./folder { Folder, Problem }
import ./job { Job }
import ./letters
import ./picking
import ./pieces
import ./view

// Edits the copy of JOB, and counts it against the metal type of the shop in the folder SHOP. Each
// is made if it's new.
data Options {
  shop: cli.File,
  job: JobName,
  print: Bool,  // print the job's picking lists in place of editing it
}

Options is cli.Cli { shop as "SHOP", job as "JOB" }

type JobName = Text where is_job_name(it), "must be a plain name, such as poster"

// The name is also that of the job's folder.
fn is_job_name(name: Str) -> Bool {
  not name.is_empty()
    and name == unicode.trim(name)
    and not name.starts_with(".")
    and name.char_list().all(char => char != '/' and not pieces.is_invisible(char))
}

// Nothing changes the shop out of turn, or writes a file in some other way.
claim never uses files except [
  files.read,
  Folder.change_shop,
  Folder.lock_job,
  Folder.save_copy,
  Folder.save_picking_lists,
]

// No copy is saved until its job has been locked, and its file read or found missing.
claim before Folder.save_copy(_, _, _) {
  Folder.lock_job returned _ and Folder.read_copy returned _
}

// How long the program has to finish after a signal such as SIGTERM.
const time_to_stop = 5s

fn edit_job(shop: Folder, job: Str) -> u8 {
  // However the screen ends, the copy is then saved or printed.
  claim after terminal.full_screen(_, _) returned _ { save_or_print called }
  claim after terminal.full_screen(_, _) failed _ { save_or_print called }

  _lock = shop.lock_job(job)
  var state = App.open(shop, job)

  // With Alt keys, an Esc would be lost in any key that arrived along with it.
  options = ui.Options { uses_mouse: false, uses_alt: false }
  shown = terminal.full_screen(time_to_stop, screen => with ScreenIo = screen.io() {
    ui.run(edit state, options, (edit draft, edit provider) => with ui.View = edit provider {
      view.show(edit draft)
    })
  }) catch e {
    save_or_print(edit state)
    fail Problem { message: "can't use the terminal: {e}" }
  }

  // If a signal stopped the program, it exits by that signal once main has returned.
  (ending, received) = shown
  if received is some(signal) { Signals.exit_with_signal(signal) }

  save_or_print(edit state)
  match ending {
    :quit => 0
    :interrupted => 130  // as a shell reports Ctrl-C
  }
}

fn save_or_print(edit state: App) {
  claim App.save called
  claim if succeeds { state.save_problem is none } else { Console.print called }

  state.save()
  problem = state.save_problem else return
  Console.print(letters.to_text(state.job.editor.manuscript.letters))
  fail Problem { message: "{problem}, so it's printed above" }
}

fn print_job(shop: Folder, job: Str) -> u8 {
  saved = shop.read_copy(job) else fail Problem { message: "the shop has no job called {job}" }
  opened = Job.new(job, saved, shop.read_shop())
  io.write_stdout(picking.lists_text(opened)) catch e {
    fail Problem { message: "the picking lists were lost: {e}" }
  }

  flagged = opened.plan.flagged_lines().size
  numbers = opened.plan.numbers.count(each => each is some(number) and number.is_left_out)
  var left_out = List<Text>()
  if flagged > 0 { left_out.push(flagged.with_noun("line", "lines")) }
  if numbers > 0 {
    left_out.push(numbers.with_noun("page number", "page numbers"))
  }

  if left_out.is_empty() { return 0 }
  report(3, "left out {left_out.join(" and ")} that can't be set")
}

fn report(code: u8, message: Str) -> u8 {
  io.report(code, "letters: {system.unquoted_line(message)}")
}

fn main() -> u8 {
  options = cli.read<Options>("letters") catch e { return cli.report(e) }
  shop = Folder { path: options.shop.path() }
  (if options.print {
    print_job(shop, options.job)
  } else {
    edit_job(shop, options.job)
  }) catch problem {
    report(1, problem.message)
  }
}
