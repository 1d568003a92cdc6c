// The state of the interface, and the actions that reach the shop's files.
import ./folder { Folder }
import ./galley { Scroll }
import ./job { Job }
import ./letters { Letter }
import ./picking

pub table Screen | title: Str {
  typing         | "Copy"
  printings      | "Printings"
}

// How the last action went.
pub type Notice = done(Text) | refused(Text)

pub data App {
  folder: Folder,
  job: Job,
  // The copy that the job's file holds.
  saved: Frozen<List<Letter>>,
  // Why the last save failed, if it did.
  save_problem: Text? = none,
  notice: Notice? = none,
  screen: Screen = :typing,
  scroll: Scroll = Scroll {},
  // The row that's selected in the list of typefaces, while that's open.
  face_choice: Size? = none,
  printing_row: Size = 0,
}

pub fn App.open(from: Folder, name: Str) -> App {
  opened = Job.new(name, from.read_copy(name) else [], from.read_shop())
  App { folder: from, saved: Frozen.of(opened.editor.letters), job: opened }
}

// Saves the copy if it has changed. Typing goes on after a failure, so call this again.
pub fn App.save(edit self) {
  @save_problem = none
  if @job.editor.letters == @saved.value { return }
  @folder.save_copy(@job.name, @job.editor.letters) catch e {
    @save_problem = e.message
    return
  }

  @saved = Frozen.of(@job.editor.letters)
}

// Goes forward or back through the screens.
pub fn App.turn_screen(edit self, steps: Int) {
  if @screen is :typing { @printing_row = @job.plan.printing_at(@job.cursor_line()) }
  @screen = Screen.all[(Int(@screen) + steps).floor_mod(Screen.all.size)]
}

pub fn App.print_picking_lists(edit self) {
  file = @folder.save_picking_lists(@job.name, picking.pages(@job)) catch e {
    @notice = :refused(e.message)
    return
  }

  lists = @job.plan.printings.size.with_noun("picking list", "picking lists")
  @notice = :done("Printed {lists} to {file}")
}
