// Which lines of a job are in kept printings, and what those were when they were tied up. It knows
// nothing of the shop's type.
import ./letters { Letter }

// Tells one kept printing from another. Unlike a printing's number, it never changes.
pub type KeptId = Size

// A line as a picking list has it.
pub data TiedLine { letters: List<Letter>, is_left_out: Bool }

pub type Keeping {
  // For each line, the kept printing that has it. The lines of each are all together.
  pub readonly keepers: List<KeptId?> = [],
  // For each id, its lines as they were last tied up. A kept printing that's gone leaves its record
  // here, since an undo may bring it back.
  pub readonly records: List<Frozen<List<TiedLine>>> = [],
}

// Puts lines that have these keepers in place of those from `start` up to `end`.
pub data LineChange { start: Size = 0, end: Size = 0, keepers: List<KeptId?> = [] }

pub fn Keeping.new(lines: Size) -> Keeping { Keeping { keepers: List.filled(lines, none) } }

// Lines go where the first that they replace was. If they replace none, they're kept only if they
// come between two lines of one kept printing.
pub fn Keeping.replacement(self, start: Size, end: Size, lines: Size) -> LineChange {
  is_within = start < end or (start > 0 and @keepers[start - 1] == @keepers[start])
  keeper: KeptId? = if is_within { @keepers[start] } else { none }
  LineChange { start, end, keepers: List.filled(lines, keeper) }
}

// Returns the change that undoes this one.
pub fn Keeping.apply(edit self, change: LineChange) -> LineChange {
  replaced = copy @keepers[change.start..change.end]
  @keepers = @keepers[..change.start] + change.keepers + @keepers[change.end..]
  LineChange { ..change, end: change.start + change.keepers.size, keepers: replaced }
}

// The lines of this kept printing, or none if it has none left.
pub fn Keeping.lines_of(self, id: KeptId) -> (Size, Size)? {
  start = try @keepers.find_where(keeper => keeper == id)
  (start, 1 + try @keepers.find_last_where(keeper => keeper == id))
}

// Keeps the printing that has the lines from `start` up to `end`. `now` has all of the job's lines.
pub fn Keeping.keep(edit self, start: Size, end: Size, now: [TiedLine]) {
  record = Frozen.of(copy now[start..end])
  whole = @keepers[start] else return @add(start, end, record)
  (first, last) = @lines_of(whole) else panic("it has the line at start")
  if (first, last) == (start, end) {
    @records[whole] = record
    return
  }

  // This is a part. The rest of the whole is left in front of it and behind it.
  (front, back) = shares(@records[whole].value, now[first..end], now[start..last])
  @records[whole] = Frozen.of(front)
  @add(start, end, record)
  @add(end, last, Frozen.of(back))
}

fn Keeping.add(edit self, start: Size, end: Size, record: Frozen<List<TiedLine>>) {
  for edit keeper in @keepers[start..end] { keeper = @records.size }
  @records.push(record)
}

// Shares a record between the front and the back of a kept printing, so that both keep its mark.
// If the lines outside one of them have changed, it gets an empty record, which no lines can match.
fn shares(
  record: [TiedLine],
  above_back: [TiedLine],
  below_front: [TiedLine],
) -> (List<TiedLine>, List<TiedLine>) {
  var front = List<TiedLine>(), back = List<TiedLine>()
  if is_unchanged(record.last_items(below_front.size), below_front) {
    front = record[..record.size - below_front.size]
  }

  if is_unchanged(record.first_items(above_back.size), above_back) {
    back = record[above_back.size..]
  }

  (front, back)
}

fn is_unchanged(record: [TiedLine], now: [TiedLine]) -> Bool {
  record.size == now.size and every at, then in record {
    then.letters == now[at].letters and (now[at].is_left_out or not then.is_left_out)
  }
}

// The kept printings that have changed since they were last tied up.
pub fn Keeping.changed(self, now: [TiedLine]) -> Set<KeptId> {
  var found = Set<KeptId>(), start = 0
  for run in @keepers.chunks_by(keeper => keeper) {
    if run[0] is some(id) and not is_unchanged(@records[id].value, now[start..start + run.size]) {
      found.add(id)
    }

    start += run.size
  }

  found
}
