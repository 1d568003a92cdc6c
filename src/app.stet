// The state of the interface, and the actions that reach the shop's files.
import ./folder { Folder }
import ./galley { Scroll }
import ./job { Job }
import ./letters { Letter }

pub data App {
  folder: Folder,
  job: Job,
  // The copy that the job's file holds.
  saved: Frozen<List<Letter>>,
  // Why the last save failed, if it did.
  save_problem: Text? = none,
  scroll: Scroll = Scroll {},
  // The row that's selected in the list of typefaces, while that's open.
  face_choice: Size? = none,
}

pub fn App.open(from: Folder, name: Str) -> App {
  opened = Job.new(name, from.read_copy(name) else [], from.read_shop())
  App { folder: from, saved: Frozen.of(opened.editor.letters), job: opened }
}

// Saves the copy if it has changed. Typing goes on after a failure, so call this again.
pub fn App.save(edit self) {
  @save_problem = none
  if @job.editor.letters == @saved.value { return }
  @folder.save_copy(@job.name, @job.editor.letters) catch e {
    @save_problem = e.message
    return
  }

  @saved = Frozen.of(@job.editor.letters)
}
