// The manuscript that's being typed, with its cursor, selection and undo history.
part proofs/putting_back

import ./keeping { KeptId, TieUp, TiedLine }
import ./letters { Letter }
import ./manuscript { Change, Manuscript }
import ./paging { Depth, Paging }
import ./pieces { Face }

pub type Motion = left | right | up(Size) | down(Size) | line_start | line_end | to(Size)

// Where a cut left the cursor, and the change that gives back the job as it was before. That's none
// if the cut took nothing.
data Cut { cursor: Size, putting_back: Frozen<Change>? }

pub type Editor {
  pub readonly manuscript: Manuscript,
  pub readonly cursor: Size = 0,
  // The other end of the selection.
  anchor: Size? = none,
  // The typeface to type in until the cursor is moved.
  pen: Face? = none,
  // The column to return to after going up or down through a short line.
  goal_column: Size? = none,
  // Whether the last thing done was to type a letter, which the next may follow in one undo step.
  is_in_word: Bool = false,
  clipboard: List<Letter> = [],
  // The cut that filled the clipboard, until the job changes or a printing is tied up or let go.
  fresh_cut: Cut? = none,
  undo_steps: List<Frozen<Change>> = [],
  redo_steps: List<Frozen<Change>> = [],
}

// `face` is for a job that has no letters yet.
pub fn Editor.new(saved: Manuscript, face: Face) -> Editor {
  Editor { manuscript: saved.opened(face) }
}

pub fn Editor.selection(self) -> (Size, Size)? {
  anchor = try @anchor
  if anchor == @cursor { none } else { (min(anchor, @cursor), max(anchor, @cursor)) }
}

// The typeface of the next letter that's typed.
pub fn Editor.face(self) -> Face {
  if @pen is some(face) { return face }
  if @selection() is some((start, _)) { return @manuscript.letters[start].face }
  @manuscript.letters[if @manuscript.is_line_start(@cursor) { @cursor } else { @cursor - 1 }].face
}

pub fn Editor.move(edit self, motion: Motion, selects: Bool = false) {
  column = @goal_column else (@cursor - @manuscript.line_start(@cursor))
  last = @manuscript.letters.size - 1
  @anchor = if selects { @anchor else @cursor } else { none }
  @cursor = match motion {
    :left => max(@cursor - 1, 0)
    :right => min(@cursor + 1, last)
    :up(rows) => @in_column(@manuscript.line_above(@cursor, rows), column)
    :down(rows) => @in_column(@manuscript.line_below(@cursor, rows), column)
    :line_start => @manuscript.line_start(@cursor)
    :line_end => @manuscript.line_end(@cursor)
    :to(at) => min(at, last)
  }

  @goal_column = if motion is :up(_) | :down(_) { column } else { none }
  (@pen, @is_in_word) = (none, false)
}

fn Editor.in_column(self, start: Size, column: Size) -> Size {
  min(start + column, @manuscript.line_end(start))
}

// Types or pastes this text, in place of the selection if there is one.
pub fn Editor.insert(edit self, text: Str) {
  face = @face()
  typed = letters.from_text(text, face)
  if typed.is_empty() { return }
  (start, end) = @selection() else (@cursor, @cursor)
  change = if start == end and typed.size == 1 {
    @manuscript.keystroke(start, typed[0])
  } else {
    @manuscript.replacement(start, end, typed)
  }

  // A word and the space after it are undone together.
  if @is_in_word and change.only_adds_a_letter() { @add_to_word(change) } else { @record(change) }
  @pen = face
  @is_in_word = typed.size == 1 and not typed[0].char.is_space()
}

// The last undo step takes back the word so far, and is widened to take this letter too.
fn Editor.add_to_word(edit self, change: Change) {
  @undo_steps[@undo_steps.size - 1].edit_value(step => {
    step.end += change.letters.size
    step.lines.end += letters.count_line_ends(change.letters)
  })

  @apply(change)
}

pub fn Editor.erase_back(edit self) {
  (start, end) = @selection() else (max(@cursor - 1, 0), @cursor)
  @erase(start, end)
}

pub fn Editor.erase_forward(edit self) {
  (start, end) = @selection() else (@cursor, min(@cursor + 1, @manuscript.letters.size - 1))
  @erase(start, end)
}

// What's typed next takes the typeface of what was erased. A line end's can't be seen, so erasing
// one keeps the pen, unless there's a letter to follow.
fn Editor.erase(edit self, start: Size, end: Size) {
  if start == end { return }
  (erased, pen) = (@manuscript.letters[start], @pen)
  @record(@manuscript.replacement(start, end, []))
  if erased.char != '\n' {
    @pen = erased.face
  } else if @manuscript.is_line_start(start) {
    @pen = pen
  }
}

// Cuts the selection, or else the cursor's line.
pub fn Editor.cut(edit self) {
  (start, end) =
    @selection() else (@manuscript.line_start(@cursor), @manuscript.line_end(@cursor) + 1)
  @clipboard = copy @manuscript.letters[start..end]

  // The job's last line end always stays, so an empty last line has nothing to cut.
  last = @manuscript.letters.size - 1
  if start == last {
    @fresh_cut = Cut { cursor: @cursor, putting_back: none }
    return
  }

  // The cursor comes back after what was cut, or before the last line, where a copy would go.
  change = @manuscript.replacement(start, min(end, last), [])
  putting_back = @manuscript.inverse_of(change, cursor: if end <= last { end } else { start })
  @record(change)
  @fresh_cut = Cut { cursor: @cursor, putting_back: Frozen.of(putting_back) }
}

// Pastes what was cut, in the typefaces that it had. If it's put straight back, its breaks and its
// kept printings come back too.
pub fn Editor.paste(edit self) {
  if @fresh_cut.take() is some(cut) and cut.cursor == @cursor and @selection() is none {
    if cut.putting_back is some(change) { @record(change.value) }
    return
  }

  if @clipboard.is_empty() { return }
  (start, end) = @selection() else (@cursor, @cursor)
  @record(@manuscript.replacement(start, end, @clipboard))
}

// Assigns a typeface to the selection, or else to the cursor's passage.
pub fn Editor.assign(edit self, face: Face) {
  var (start, end) = @selection() else @manuscript.passage(@cursor)

  // The last line end can't be selected, so it goes with its line.
  if end == @manuscript.letters.size - 1 and start <= @manuscript.line_start(end) { end += 1 }
  assigned = @manuscript.letters[start..end].map(letter => Letter { ..letter, face })
  @record(Change { start, end, letters: assigned, cursor: @cursor, paging: @manuscript.paging })
}

// Chooses the typeface for what's typed next, and leaves the copy as it is.
pub fn Editor.type_in(edit self, face: Face) { @pen = face }

pub fn Editor.set_depth(edit self, depth: Depth?) {
  claim @manuscript == Manuscript { ..old @manuscript, paging: @manuscript.paging }

  if depth != @manuscript.paging.depth { @set_paging(Paging { ..@manuscript.paging, depth }) }
}

// Puts a break on the cursor's line, or takes it off.
pub fn Editor.toggle_break(edit self) {
  claim @manuscript == Manuscript { ..old @manuscript, paging: @manuscript.paging }

  var paging = copy @manuscript.paging
  paging.toggle_break(@manuscript.line_at(@cursor))
  @set_paging(paging)
}

// Turns the page numbers off, or on in the typeface that would be typed in.
pub fn Editor.toggle_numbers(edit self) {
  claim @manuscript == Manuscript { ..old @manuscript, paging: @manuscript.paging }
  claim @manuscript.paging
    == Paging { ..(old @manuscript).paging, number_face: @manuscript.paging.number_face }

  number_face: Face? = if @manuscript.paging.number_face is none { @face() } else { none }
  @set_paging(Paging { ..@manuscript.paging, number_face })
}

// No letter changes, so the selection and the pen stay.
fn Editor.set_paging(edit self, paging: Paging) {
  (anchor, pen) = (@anchor, @pen)
  @record(Change { cursor: @cursor, paging })
  (@anchor, @pen) = (anchor, pen)
}

// A tie-up is never undone, so it's written into each step that can be undone or redone.
pub fn Editor.keep(edit self, ordinal: Size, start: Size, end: Size, now: [TiedLine]) {
  tied = @manuscript.keeping.keep(ordinal, start, end, now)
  @fresh_cut = none
  write_into(edit @undo_steps, tied, is_undo: true)
  write_into(edit @redo_steps, tied, is_undo: false)
}

fn write_into(edit steps: [Frozen<Change>], tied: TieUp, is_undo: Bool) {
  var carried = tied
  for at in reverse 0..steps.size {
    steps[at].edit_value(step => carried.carry_through(edit step.lines, is_undo))
  }
}

// No undo or redo brings back a printing that's let go.
pub fn Editor.let_go(edit self, id: KeptId) {
  @manuscript.keeping.let_go(id)
  @fresh_cut = none
  take_out_of(edit @undo_steps, id)
  take_out_of(edit @redo_steps, id)
}

fn take_out_of(edit steps: [Frozen<Change>], id: KeptId) {
  for edit each in steps {
    each.edit_value(step => keeping.let_go_in(edit step.lines.keepers, id))
  }
}

pub fn Editor.undo(edit self) {
  step = @undo_steps.pop() else return
  @redo_steps.push(@step_back_from(step.value))
  @apply(step.value)
}

pub fn Editor.redo(edit self) {
  step = @redo_steps.pop() else return
  @undo_steps.push(@step_back_from(step.value))
  @apply(step.value)
}

// Makes a change as a new step to undo.
fn Editor.record(edit self, change: Change) {
  @undo_steps.push(@step_back_from(change))
  @redo_steps.clear()
  @apply(change)
}

// The step that will bring back the job and the cursor as they are now.
fn Editor.step_back_from(self, change: Change) -> Frozen<Change> {
  Frozen.of(@manuscript.inverse_of(change, @cursor))
}

fn Editor.apply(edit self, change: Change) {
  if @manuscript.is_altered_by(change) { @fresh_cut = none }
  @manuscript.apply(change)
  (@cursor, @anchor, @pen, @goal_column, @is_in_word) = (change.cursor, none, none, none, false)
}
