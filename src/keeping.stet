// Which lines of a job are in kept printings, and what those were when they were tied up. It knows
// nothing of the shop's type.
import ./letters { Letter }
import ./numbering { Number }
import ./paging { Position }

// Tells one kept printing from another. Unlike a printing's ordinal, it never changes.
pub type KeptId = Size

// A line as a picking list has it, with the page number under it. It has no position in a job with
// no pages.
pub data TiedLine {
  letters: List<Letter>,
  is_left_out: Bool,
  position: Position? = none,
  number: Number? = none,
}

// The job's last tie-up: the ordinal by which the shop knows it, and the kept printing that it
// made. That's none if it was gone when the job was last closed.
pub data Latest { ordinal: Size, id: KeptId? }

pub type Keeping {
  // For each line, the kept printing that has it. The lines of each are together, unless an undo
  // has put some back on the far side of another printing.
  pub readonly keepers: List<KeptId?> = [],
  // For each id, its lines as they were last tied up. A kept printing that's gone leaves its record
  // here, since an undo may bring it back.
  pub readonly records: List<Frozen<List<TiedLine>>> = [],
  pub latest: Latest? = none,
}

pub Keeping is Equal

// Puts lines that have these keepers in place of those from `start` up to `end`.
pub data LineChange {
  start: Size = 0,
  end: Size = 0,
  keepers: List<KeptId?> = [],
  // Whether the new lines begin with letters of the first old one, and end with those of the last.
  leaves_head: Bool = false,
  leaves_tail: Bool = false,
}

pub fn Keeping.new() -> Keeping { Keeping {} }

// Adds lines that aren't kept, until there are this many.
pub fn Keeping.grow_to(edit self, lines: Size) { @keepers.grow_to(lines, none) }

// Adds a kept printing that was saved, below all the lines so far.
pub fn Keeping.restore(edit self, start: Size, end: Size, record: [TiedLine]) {
  require @keepers.size <= start < end

  @grow_to(start)
  @keepers.grow_to(end, @add_record(record))
}

// The lines from `start` up to `end`, which one kept printing has.
pub data Stretch { id: KeptId, start: Size, end: Size }

pub fn Keeping.stretches(self) -> List<Stretch> {
  var found = List<Stretch>(), start = 0
  for run in @keepers.chunks_by(keeper => keeper) {
    if run[0] is some(id) { found.push(Stretch { id, start, end: start + run.size }) }
    start += run.size
  }

  found
}

// Lines go where the first that they replace was. If they replace none, they're kept only if they
// come between two lines of one kept printing.
pub fn Keeping.replacement(self, start: Size, end: Size, lines: Size) -> LineChange {
  is_within = start < end or (start > 0 and @keepers[start - 1] == @keepers[start])
  keeper: KeptId? = if is_within { @keepers[start] } else { none }
  LineChange { start, end, keepers: List.filled(lines, keeper) }
}

// The change that will undo this one once it's applied.
pub fn Keeping.inverse_of(self, change: LineChange) -> LineChange {
  keepers = copy @keepers[change.start..change.end]
  LineChange { ..change, end: change.start + change.keepers.size, keepers }
}

pub fn Keeping.apply(edit self, change: LineChange) {
  @keepers = @keepers[..change.start] + change.keepers + @keepers[change.end..]
}

// Where this kept printing starts and ends, or none if it has no lines left.
pub fn Keeping.lines_of(self, id: KeptId) -> (Size, Size)? {
  start = try @keepers.find_where(keeper => keeper == id)
  (start, 1 + try @keepers.find_last_where(keeper => keeper == id))
}

// One kept printing has all of these lines.
pub spec fn Keeping.has_all(self, start: Int, end: Int) -> Bool {
  end <= @keepers.size and every line, keeper in @keepers {
    if start <= line < end { keeper is not none and some(keeper) == @keepers.get(start) }
  }
}

// Keeps the lines from `start` up to `end`, as the printing with this ordinal. `now` has all of the
// job's lines.
pub fn Keeping.keep(edit self, ordinal: Size, start: Size, end: Size, now: [TiedLine]) -> TieUp {
  require start < end <= @keepers.size

  claim @has_all(start, end)

  whole = @keepers[start]
  var tied = TieUp { start, end, id: whole else @add_record([]), whole, back: whole }
  if whole is some(id) and @lines_of(id) is some((first, last)) and (first, last) != (start, end) {
    (front, back) = shares(@records[id].value, now[first..end], now[start..last])
    @records[id] = Frozen.of(front)
    tied.id = @add_record([])
    tied.back = @add_record(back)
  }

  @records[tied.id] = Frozen.of(copy now[start..end])
  tied.give_keepers(edit @keepers, first_line: 0)
  @latest = Latest { ordinal, id: tied.id }
  tied
}

pub fn Keeping.let_go(edit self, id: KeptId) { let_go_in(edit @keepers, id) }

pub fn let_go_in(edit keepers: [KeptId?], id: KeptId) {
  for edit keeper in keepers {
    if keeper == id { keeper = none }
  }
}

fn Keeping.add_record(edit self, take record: List<TiedLine>) -> KeptId {
  @records.push(Frozen.of(record))
  @records.size - 1
}

// Shares a record between the front and the back of a kept printing, so that both keep its mark.
// If the lines outside one of them have changed, it gets an empty record, which no lines can match.
fn shares(
  record: [TiedLine],
  above_back: [TiedLine],
  below_front: [TiedLine],
) -> (List<TiedLine>, List<TiedLine>) {
  var front = List<TiedLine>(), back = List<TiedLine>()
  if is_unchanged(record.last_items(below_front.size), below_front) {
    front = record[..record.size - below_front.size]
  }

  if is_unchanged(record.first_items(above_back.size), above_back) {
    back = record[above_back.size..]
  }

  (front, back)
}

fn is_unchanged(record: [TiedLine], now: [TiedLine]) -> Bool {
  record.size == now.size and every at, then in record {
    then.letters == now[at].letters
      and then.position == now[at].position
      and (now[at].is_left_out or not then.is_left_out)
      and is_number_unchanged(then.number, now[at].number)
  }
}

// As with a line, it's a change if one that was left out can now be set, but not the other way.
fn is_number_unchanged(recorded: Number?, current: Number?) -> Bool {
  (some(then), some(now)) = (recorded, current) else return recorded == current
  then.face == now.face and (now.is_left_out or not then.is_left_out)
}

// The kept printings that have changed since they were last tied up.
pub fn Keeping.changed(self, now: [TiedLine]) -> Set<KeptId> {
  differing = @stretches()
    .filter(each => not is_unchanged(@records[each.id].value, now[each.start..each.end]))
  Set.of(differing.map(each => each.id))
}

// What a tie-up does: the lines from `start` up to `end` go to `id`. If they were a part of the
// kept printing `whole`, that keeps the lines in front of them, and those behind them go to `back`.
pub type TieUp { start: Size, end: Size, id: KeptId, whole: KeptId?, back: KeptId? }

fn TieUp.give_keepers(self, edit keepers: [KeptId?], first_line: Size) {
  for at in 0..keepers.size {
    if @start <= first_line + at < @end {
      keepers[at] = @id
    } else if first_line + at >= @end and keepers[at] == @whole {
      keepers[at] = @back
    }
  }
}

// Makes this tie-up hold after an undo or a redo too, and moves it to where its lines will then be.
// A split that's undone stays tied up if either half was, though a join goes by its upper line.
pub fn TieUp.carry_through(edit self, edit change: LineChange, is_undo: Bool) {
  (has_first, has_last) = (@start <= change.start < @end, @start < change.end <= @end)
  is_tied = if change.start == change.end {
    has_first and has_last
  } else if is_undo and change.leaves_tail {
    has_last or (has_first and change.leaves_head)
  } else {
    has_first
  }

  shift = change.start + change.keepers.size - change.end
  (@start, @end) = if is_tied {
    (min(@start, change.start), max(@end, change.end) + shift)
  } else if @start < change.start {
    (@start, min(@end, change.start))
  } else {
    (max(@start, change.end) + shift, max(@end, change.end) + shift)
  }

  @give_keepers(edit change.keepers, first_line: change.start)
}
