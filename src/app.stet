// The state of the interface, and the actions that reach the shop's files.
import ./counting
import ./folder { Doubt, Folder, Problem }
import ./galley { Scroll }
import ./job { Job, Snapshot }
import ./letters
import ./manuscript { Manuscript }
import ./paging { Depth }
import ./picking
import ./pieces { Face, Piece }
import ./shop { BadName, NoNumberLeft, Shop, Standing }

pub table Screen | title: Str {
  typing         | "Copy"
  printings      | "Printings"
  cases          | "Cases"
  standing       | "Standing"
}

// How the last action went.
pub type Notice = done(Text) | refused(Text) | in_doubt(Text)

// A name that's being typed for a typeface, or for a new one if `face` is none.
pub data Naming { face: Face? = none, name: Text = "" }

pub data App {
  folder: Folder,
  job: Job,
  // The copy that the job's file holds, unless the last save failed.
  saved: Frozen<Manuscript>,
  // Why the last save failed, if it did.
  save_problem: Text? = none,
  last_save_check: MonotonicTime,
  // Why the shop's file couldn't be read the last time, if it couldn't.
  shop_problem: Text? = none,
  notice: Notice? = none,
  screen: Screen = :typing,
  scroll: Scroll = Scroll {},
  // The row that's selected in the list of typefaces, while that's open.
  face_choice: Size? = none,
  // What has been typed for the job's depth, while that's being asked for.
  depth_entry: Text? = none,
  printing_row: Size = 0,
  face_row: Size = 0,
  count_entry: Text = "",
  naming: Naming? = none,
  standing_row: Size = 0,
  // The standing type that the compositor is being asked about putting back.
  releasing: Standing? = none,
}

pub fn App.open(from: Folder, name: Str) -> App {
  claim if succeeds {
    any Folder.read_shop(_, _) returned found { result.job.shop.value == found }
  }

  claim if succeeds {
    any Folder.read_copy(_, _) returned found {
      (held, shown) = (found else Manuscript {}, result.job.editor.manuscript)
      letters.composed(held.letters).is_prefix_of(shown.letters)
        and held.keeping.keepers.is_prefix_of(shown.keeping.keepers)
        and held.paging == shown.paging
    }
  }

  opened = Job.new(name, from.read_copy(name) else Manuscript {}, from.read_shop())
  saved = Frozen.of(opened.editor.manuscript)
  App { folder: from, job: opened, saved, last_save_check: Clock.monotonic() }
}

// Saves the copy if it has changed. Typing goes on after a failure, so call this again.
pub fn App.save(edit self) {
  // The copy counts as saved only if it was just written, or was the last to be tried and written.
  spec typed = (old @job).editor.manuscript
  claim identical(@job, old @job)
  claim if @save_problem is none {
    @saved.value == typed
      and (((old @save_problem) is none and (old @saved).value == typed)
        or any Folder.save_copy(_, name, written) returned _ {
          name == @job.name and written == typed
        })
  }

  claim if (old @save_problem) is not none or (old @saved).value != typed {
    Folder.save_copy called
  }

  // A save that failed may still have replaced the file.
  if @save_problem is none and @job.editor.manuscript == @saved.value { return }
  @write_copy()
}

fn App.write_copy(edit self) {
  typed = @job.editor.manuscript
  @save_problem = none
  @folder.save_copy(@job.name, typed) catch e {
    @save_problem = e.message
    return
  }

  @saved = Frozen.of(typed)
}

pub fn App.has_dialog(self) -> Bool {
  @face_choice is not none
    or @depth_entry is not none
    or @naming is not none
    or @releasing is not none
}

// Goes forward or back through the screens.
pub fn App.turn_screen(edit self, steps: Int) {
  if @screen is :typing { @printing_row = @job.plan.printing_at(@job.cursor_line()) }
  @screen = Screen.all[(Int(@screen) + steps).floor_mod(Screen.all.size)]
}

// An empty entry clears the depth. A refused one stays, to be corrected.
pub fn App.enter_depth(edit self) {
  entry = copy @depth_entry else return
  depth = depth_in(entry)
  if depth is none and not entry.is_blank() {
    @notice = :refused("the depth is a number from 1 to 999, or nothing")
    return
  }

  @job.change(text => text.set_depth(depth))
  @depth_entry = none
}

fn depth_in(entry: Str) -> Depth? { Depth.of(try entry.trim().parse_digits(10)) }

pub fn App.toggle_numbers(edit self) {
  if not @job.editor.manuscript.paging.has_pages() {
    @notice = :refused("the job has no pages to number, so give it a depth or a break first")
    return
  }

  @job.change(text => text.toggle_numbers())

  // The foot of a page may be far off the screen.
  now = @job.editor.manuscript.paging.number_face.map(face => "on, in {@job.shop.face_name(face)}")
    else "off"
  @notice = :done("The page numbers are {now}.")
}

fn App.is_shop_new(self) -> Bool { @job.shop.faces.is_empty() }

// Takes in what other editors have done to the shop.
pub fn App.refresh_shop(edit self) {
  claim Folder.read_shop called
  claim identical(@job.editor, (old @job).editor)
  claim if @shop_problem is none {
    any Folder.read_shop(_, _) returned found { @job.shop.value == found }
  }

  @shop_problem = none
  current = @folder.read_shop(@is_shop_new()) catch e {
    @shop_problem = e.message
    return
  }

  if current != @job.shop.value { @job.set_shop(current) }
}

// How a change to the shop went. One that's in doubt may be in the shop's file or not.
type Outcome = saved | refused | in_doubt

// Leaves a notice for the screen too, which says `done` if the change is saved.
fn App.change_shop(edit self, done: Str, change: readonly fn(edit Shop) fails Problem) -> Outcome {
  claim if result is :saved or @notice is some(:done(_)) { Folder.change_shop returned _ }

  var outcome = Outcome.saved
  @notice = :done(done)
  @folder.change_shop(@is_shop_new(), change) catch e {
    match e {
      Problem(problem) => (outcome, @notice) = (:refused, :refused(problem.message))
      Doubt(doubt) => (outcome, @notice) = (:in_doubt, :in_doubt(doubt.message))
    }
  }

  @refresh_shop()
  outcome
}

pub fn App.enter_name(edit self) {
  naming = copy @naming else return
  outcome = @change_shop("The typeface is saved.", (edit current) => {
    {
      if naming.face is some(face) {
        current.name_face(face, naming.name)
      } else {
        _ = current.add_face(naming.name)
      }
    } catch e {
      match e {
        BadName(_) => fail Problem { message: "each typeface needs a name of its own" }
        NoNumberLeft(_) => fail Problem { message: "shop.json has used the last number" }
      }
    }
  })

  if outcome is not :saved { return }
  if naming.face is none { @face_row = max(@job.shop.faces.size - 1, 0) }
  @naming = none
}

// Sets all of the counts that were typed, or none of them. A refused entry stays, to be corrected.
pub fn App.enter_counts(edit self, face: Face) {
  counts = counting.parse(@count_entry) catch e {
    @notice = :refused(e.message)
    return
  }

  if counts.is_empty() { return }
  outcome = @change_shop("{counts.size.with_noun("count", "counts")} saved.", (edit current) => {
    if not current.faces.has(face) { fail Problem { message: "that typeface is gone" } }
    for sort, count in counts {
      current.set_owned(Piece { face, sort }, count) catch e {
        fail Problem { message: "more {current.piece_name(e.piece)} than that is standing" }
      }
    }
  })

  if outcome is :saved { @count_entry.clear() }
}

// Another job may have taken some of the type since the plan was made, and then this is refused.
pub fn App.tie_up(edit self, printing: Size) {
  require printing < @job.plan.printings.size

  claim if @notice is some(:refused(_)) {
    identical(@job.editor, (old @job).editor) and Folder.save_copy never called
  }

  // It's done only once the shop is changed, and the job is saved with the lines that were shown
  // kept.
  spec shown = (old @job).plan.printings[printing]
  claim if @notice is some(:done(_)) {
    Folder.change_shop returned _
      and any Folder.save_copy(_, name, written) returned _ {
        name == @job.name and written == @job.editor.manuscript
      }
  }

  claim if @notice is some(:done(_)) {
    @job.editor.manuscript.keeping.has_all(shown.start, shown.end)
  }

  if @job.plan.printings[printing].picked.total() == 0 {
    @notice = :refused("this printing has no type to tie up")
    return
  }

  // Changing the shop reads it again, which may divide the job in another way than was shown.
  snapshot = @job.snapshot_of(printing)
  outcome = @tie_up_type(snapshot.standing)
  if @may_be_standing(snapshot.standing, outcome) { @keep_lines(snapshot, outcome) }
}

fn App.tie_up_type(edit self, standing: Standing) -> Outcome {
  replaced = @job.own_standing().map(own => ", in place of printing {own.ordinal()}") else ""
  @change_shop("Tied up the type of printing {standing.ordinal}{replaced}.", (edit current) => {
    current.tie_up(standing) catch e {
      fail Problem { message: "there's no longer enough {current.piece_name(e.piece)}" }
    }
  })
}

// A tie-up that's in doubt counts as made, unless the shop has since been seen not to have it.
fn App.may_be_standing(self, standing: Standing, outcome: Outcome) -> Bool {
  match outcome {
    :saved => true
    :refused => false
    :in_doubt => @shop_problem is not none or @job.shop.standing.has(standing)
  }
}

fn App.keep_lines(edit self, snapshot: Snapshot, outcome: Outcome) {
  @job.keep(snapshot)

  // Even a file that already has this is written again, since it may never have been synced.
  @write_copy()
  if outcome is :saved and @save_problem is not none {
    @notice = :in_doubt("the type is standing, but the job may forget that its lines are kept")
  }
}

// Lets go the kept printing that this one is, or is a part of.
pub fn App.let_go(edit self, printing: Size) {
  id = @job.plan.keeper_of(printing) else {
    @notice = :refused("this printing isn't kept")
    return
  }

  if @job.own_standing() is some(:as_picked(at) | :changed(at)) and @job.plan.keeper_of(at) == id {
    @notice = :refused("its type is standing, so return that first")
    return
  }

  line = @job.plan.printings[printing].start
  @job.change(text => text.let_go(id))
  @printing_row = @job.plan.printing_at(line)
  @save()
  @notice = if @save_problem is none {
    :done("Let it go. Its lines are divided afresh.")
  } else {
    :in_doubt("the job may forget that it was let go")
  }
}

// Puts back just what the compositor was shown, in case that job has moved on to another printing.
pub fn App.release(edit self, shown: Standing) {
  _ = @change_shop("The type of {shown.job} is back in the cases.", (edit current) => {
    if not current.standing.has(shown) {
      fail Problem { message: "what {shown.job} has standing has just changed" }
    }

    current.release(shown.job)
  })
}

// The shop is read again first, so that the lists never go by old counts.
pub fn App.print_picking_lists(edit self) {
  claim before Folder.save_picking_lists(_, _, _) { Folder.read_shop returned _ }

  @refresh_shop()
  if @shop_problem is not none {
    @notice = :refused("nothing is printed until the shop can be read")
    return
  }

  file = @folder.save_picking_lists(@job.name, picking.lists_text(@job)) catch e {
    @notice = :refused(e.message)
    return
  }

  lists = @job.plan.printings.size.with_noun("picking list", "picking lists")
  @notice = :done("Printed {lists} to {file}")
}
