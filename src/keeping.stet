// Which lines of a job are in kept printings. It knows nothing of the shop's type.

// Tells one kept printing from another. Unlike a printing's number, it never changes.
pub type KeptId = Size

pub type Keeping {
  // For each line, the kept printing that has it. The lines of each are all together.
  pub readonly keepers: List<KeptId?> = [],
  next_id: KeptId = 0,
}

pub fn Keeping.new() -> Keeping { Keeping {} }

// Makes a kept printing of the lines from `start` up to `end`.
pub fn Keeping.keep(edit self, start: Size, end: Size) {
  @keepers.grow_to(end, none)
  for edit keeper in @keepers[start..end] { keeper = @next_id }
  @next_id += 1
}
