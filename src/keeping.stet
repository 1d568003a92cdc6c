// Which lines of a job are in kept printings. It knows nothing of the shop's type.

// Tells one kept printing from another. Unlike a printing's number, it never changes.
pub type KeptId = Size

pub type Keeping {
  // For each line, the kept printing that has it. The lines of each are all together.
  pub readonly keepers: List<KeptId?> = [],
  next_id: KeptId = 0,
}

// Puts lines that have these keepers in place of those from `start` up to `end`.
pub data LineChange { start: Size = 0, end: Size = 0, keepers: List<KeptId?> = [] }

pub fn Keeping.new(lines: Size) -> Keeping { Keeping { keepers: List.filled(lines, none) } }

// Lines go where the first that they replace was. If they replace none, they're kept only if they
// come between two lines of one kept printing.
pub fn Keeping.replacement(self, start: Size, end: Size, lines: Size) -> LineChange {
  is_within = start < end or (start > 0 and @keepers[start - 1] == @keepers[start])
  keeper: KeptId? = if is_within { @keepers[start] } else { none }
  LineChange { start, end, keepers: List.filled(lines, keeper) }
}

// Returns the change that undoes this one.
pub fn Keeping.apply(edit self, change: LineChange) -> LineChange {
  replaced = copy @keepers[change.start..change.end]
  @keepers = @keepers[..change.start] + change.keepers + @keepers[change.end..]
  LineChange { ..change, end: change.start + change.keepers.size, keepers: replaced }
}

// Makes a kept printing of the lines from `start` up to `end`.
pub fn Keeping.keep(edit self, start: Size, end: Size) {
  for edit keeper in @keepers[start..end] { keeper = @next_id }
  @next_id += 1
}
