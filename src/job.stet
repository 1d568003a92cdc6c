// A job that's open: its manuscript, the shop that it draws on, and the plan that follows from the
// two.
import ./division
import ./editor { Editor }
import ./keeping { TiedLine }
import ./letters { lines_of }
import ./manuscript { Manuscript }
import ./numbering
import ./pieces { Piece }
import ./plan { Plan }
import ./rows { can_lay, together }
import ./shop { Shop, Standing }

pub type Job {
  pub readonly name: Text,
  pub readonly editor: Editor,
  pub readonly shop: Frozen<Shop>,
  pub readonly plan: Frozen<Plan>,
}
  // The plan is never out of date.
  claim identical(@plan.value, plan_for(@editor.manuscript, @shop.value, @name))

fn plan_for(manuscript: Manuscript, current: Shop, name: Str) -> Plan {
  spec typed = lines_of(manuscript.letters)

  // The plan has every line that was typed, with every letter of it.
  claim result.lines == rows.grouped(typed)

  // A line is flagged exactly when no row of the free pieces prints it.
  claim every at, line in typed { (result.flags[at] is none) == can_lay(line, result.free) } by {
    rows.laying_is_setting(line, result.free)
  }

  // While the numbers are on, each page has its own under its last line. It's left out exactly when
  // no such row prints it along with that line, or by itself if the line is flagged.
  spec unflagged = rows.printable(typed, result.free)
  claim result.numbers.size == typed.size
  claim numbering.are_numbers_of(result.numbers, result.pages, manuscript.paging.number_face)
  claim every at, number in result.numbers {
    text = rows.with_figures(unflagged[at], numbering.figures_in(number))
    number is none or number?.is_left_out == not can_lay(text, result.free)
  } by {
    rows.printable_is_settable(typed, result.numbers, result.free)
    rows.a_number_adds_its_figures(unflagged[at], number)

    // So the two can be laid exactly when their groups can be set.
    rows.laying_is_setting(
      rows.with_figures(unflagged[at], numbering.figures_in(number)),
      result.free,
    )
  }

  // A shortage is marked exactly when no such row prints all of the lines and numbers.
  spec wanted = rows.fully_numbered(typed, result.numbers)
  claim (result.first_shortage is none) == can_lay(together(wanted), result.free) by {
    rows.numbers_add_their_figures(typed, result.numbers)
    rows.lines_keep_their_groups(wanted)

    // So the lines can be laid together exactly when their groups can be set.
    rows.laying_is_setting(together(wanted), result.free)
  }

  // A printing's pieces can be laid to print its unflagged lines, and the numbers under its lines
  // that aren't left out, with none left over.
  spec to_set = rows.numbered(unflagged, result.numbers)
  claim every printing in result.printings {
    printing.start <= printing.end <= to_set.size
      and rows.uses_up(together(to_set[printing.start..printing.end]), printing.picked)
  } by {
    rows.printable_is_settable(typed, result.numbers, result.free)
    rows.a_sound_printing_is_used_up(printing, to_set, result.free)
  }

  // The pages are those of the depth and the breaks, and one is overfull exactly when no row of the
  // free pieces prints its unflagged lines, with its number unless that's left out.
  claim plan.is_paged(result.pages, typed.size, manuscript.paging)
  claim every page in result.pages {
    page.is_overfull == not can_lay(together(to_set[page.start..page.end]), result.free)
  } by {
    rows.printable_is_settable(typed, result.numbers, result.free)
    rows.laying_lines_is_fitting(to_set, page.start, page.end, result.free)
  }

  // Whatever type the shop has, and whatever the pages, a kept printing shares its lines with no
  // other. No page is divided but as the rules allow.
  spec keepers = manuscript.keeping.keepers
  claim result.keepers == keepers
  claim every printing in result.printings {
    division.is_allowed(keepers, result.pages, printing.start, printing.end)
  }

  // However the pieces are laid, no division that follows those rules has fewer.
  claim every ends: List<Size> {
    if rows.can_divide_at(ends, to_set, result.free)
        and division.respects(ends, keepers, result.pages) {
      result.printings.size <= ends.size
    }
  } by {
    rows.printable_is_settable(typed, result.numbers, result.free)
    rows.a_laid_division_is_one(ends, to_set, result.free)
  }

  // No printing sends the compositor for a piece that the shop lacks, or that another job is using.
  claim every printing in result.printings {
    every piece: Piece {
      printing.picked.get(piece) + shop.tied_up(shop.other_than(current.standing, name), piece)
        <= current.owned.get(piece)
    }
  }

  // Nor is any type held back, which would flag a line or divide the job for nothing.
  claim every piece: Piece {
    result.free.get(piece)
      == current.owned.get(piece) - shop.tied_up(shop.other_than(current.standing, name), piece)
  }

  lines = letters.lines(manuscript.letters).map(((start, end)) => {
    letters.groups(manuscript.letters[start..end]).map(group => group.piece)
  })

  Plan.new(lines, current.free_for(name), manuscript.keeping.keepers, manuscript.paging)
}

pub fn Job.new(name: Str, saved: Manuscript, current: Shop) -> Job {
  claim result.name == name and identical(result.shop.value, current)

  // Opening adds at most a line end, and lines that aren't kept.
  spec opened = result.editor.manuscript
  claim letters.composed(saved.letters).is_prefix_of(opened.letters)
  claim opened.letters.size <= letters.composed(saved.letters).size + 1
  claim saved.keeping.keepers.is_prefix_of(opened.keeping.keepers) and opened.paging == saved.paging

  editor = Editor.new(saved, current.faces.keys().first() else shop.first_face)
  made = plan_for(editor.manuscript, current, name)
  Job { name, editor, shop: Frozen.of(current), plan: Frozen.of(made) }
}

pub fn Job.change(edit self, action: fn(edit Editor)) {
  var changed = copy @editor
  action(edit changed)
  if changed.manuscript != @editor.manuscript {
    @plan = Frozen.of(plan_for(changed.manuscript, @shop.value, @name))
  }

  @editor = changed
}

pub fn Job.set_shop(edit self, current: Shop) {
  claim identical(@shop.value, current) and identical(@editor, old @editor)

  @plan = Frozen.of(plan_for(@editor.manuscript, current, @name))
  @shop = Frozen.of(current)
}

// A printing as it was shown for tying up, whatever the plan has become since. It has the lines
// from `start` up to `end`, and `lines` has all of the job's.
pub data Snapshot { standing: Standing, start: Size, end: Size, lines: List<TiedLine> }

pub fn Job.snapshot_of(self, at: Size) -> Snapshot {
  printing = @plan.printings[at]
  standing = Standing { job: @name, ordinal: at + 1, pieces: printing.picked }
  Snapshot { standing, start: printing.start, end: printing.end, lines: @lines_now() }
}

// The copy mustn't have been edited since the snapshot.
pub fn Job.keep(edit self, shown: Snapshot) {
  @change(text => text.keep(shown.standing.ordinal, shown.start, shown.end, shown.lines))
}

fn Job.lines_now(self) -> List<TiedLine> {
  var now = List<TiedLine>()
  for line, (start, end) in letters.lines(@editor.manuscript.letters) {
    now.push(TiedLine {
      letters: @editor.manuscript.letters[start..end],
      is_left_out: @plan.flags[line] is not none,
      position: @plan.pages.get(line).map(page => page.position_of(line)),
      number: @plan.numbers[line],
    })
  }

  now
}

// How a kept printing is marked, in the list of printings and on its picking list.
pub table Mark | sign: Str | row: Str {
  kept         | "●"       | "Tied up already."
  changed      | "≠"       | "Tied up already, but changed since."
}

// The mark of each printing, or none if it isn't kept. A part has the mark of the whole.
pub fn Job.marks(self) -> List<Mark?> {
  if @plan.keepers.all(keeper => keeper is none) { return List.filled(@plan.printings.size, none) }
  changed = @editor.manuscript.keeping.changed(@lines_now())
  List.filled_by(@plan.printings.size, printing => {
    @plan.keeper_of(printing).map(id => if changed.has(id) { Mark.changed } else { Mark.kept })
  })
}

// What has become of the printing whose type this job has standing.
pub type OwnStanding =
  // The printing at this index has all of its lines, and calls for just what's standing. It has ■.
  | as_picked(at: Size)
  // Its lines begin in the printing at this index, which has other pieces now, or is only a part.
  | changed(at: Size)
  // No printing is known to have its lines. It was tied up with this ordinal.
  | untraced(ordinal: Size)

// The ordinal that it has now, or else the one that it had.
pub fn OwnStanding.ordinal(self) -> Size {
  match self {
    :as_picked(at) | :changed(at) => at + 1
    :untraced(ordinal) => ordinal
  }
}

// Returns none if this job has no type standing.
pub fn Job.own_standing(self) -> OwnStanding? {
  standing = try @shop.standing_of(@name)
  at = @trace_lines(standing) else return :untraced(standing.ordinal)
  is_as_picked = @plan.printings[at].picked == standing.pieces and not @is_part_of_kept(at)
  if is_as_picked { :as_picked(at) } else { :changed(at) }
}

// The index of the first printing that has the standing lines. If the job has no record of that
// tie-up, as in one from before printings were kept, this goes by its ordinal and its pieces.
fn Job.trace_lines(self, standing: Standing) -> Size? {
  keeping = @editor.manuscript.keeping
  if keeping.latest is some(latest) and latest.ordinal == standing.ordinal {
    (start, _) = try keeping.lines_of(try latest.id)
    return @plan.printing_at(start)
  }

  at = standing.ordinal - 1
  if @plan.printings.get(at)?.picked == standing.pieces { at } else { none }
}

// Whether the printing at this index has only some of a kept printing's lines.
fn Job.is_part_of_kept(self, at: Size) -> Bool {
  id = @plan.keeper_of(at) else return false
  @editor.manuscript.keeping.lines_of(id) != (@plan.printings[at].start, @plan.printings[at].end)
}

// The cursor's line, from 0.
pub fn Job.cursor_line(self) -> Size { @editor.manuscript.line_at(@editor.cursor) }
