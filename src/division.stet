// Divides a job's lines into as few printings as possible.
//
// A division is the list of where its printings end, each as the number of lines up to there.
import ./keeping { KeptId }
import ./pieces { Piece, Tally }
import ./setting { Forme, can_set }

// A line of copy, as its groups.
pub type Line = List<Piece>

pub spec fn groups_in(lines: [Line]) -> [Piece] { lines.flat_map(line => line) }

pub spec fn start_of(ends: [Size], printing: Int) -> Int {
  if 0 < printing <= ends.size { ends[printing - 1] } else { 0 }
}

// The lines in this range can all stand in type at once.
pub spec fn fits(lines: [Line], start: Int, end: Int, free: Tally) -> Bool {
  0 <= start <= end <= lines.size and can_set(groups_in(lines[start..end]), free)
}

// The printings take every line in order, and each can be set.
pub spec fn is_division(ends: [Size], lines: [Line], free: Tally) -> Bool {
  ends.size > 0
    and ends[ends.size - 1] == lines.size
    and every printing, end in ends { fits(lines, start_of(ends, printing), end, free) }
}

// The lines in this range are all in the same kept printing, or all in none.
pub spec fn is_unmixed(keepers: [KeptId?], start: Int, end: Int) -> Bool {
  every line in start..end { keepers.get(line) == keepers.get(start) }
}

// No printing has both lines of a kept printing and others.
pub spec fn respects(ends: [Size], keepers: [KeptId?]) -> Bool {
  every printing, end in ends { is_unmixed(keepers, start_of(ends, printing), end) }
}

// Whether a kept printing starts or ends between this line and the one above.
pub fn is_edge(keepers: [KeptId?], line: Size) -> Bool {
  line > 0 and keepers.get(line) != keepers.get(line - 1)
}

// Fills each printing as far as it will go. That's the best that can be done, because fewer lines
// are never harder to set.
pub fn divide(lines: [Line], free: Tally, keepers: [KeptId?] = []) -> List<Size> {
  proved require every line in lines { can_set(line, free) }

  claim is_division(result, lines, free) and respects(result, keepers)
  claim every printing in 0..result.size - 1 { is_full(result, printing, lines, free, keepers) }
  claim every other: List<Size> {
    if is_division(other, lines, free) and respects(other, keepers) { result.size <= other.size }
  }

  proof setting.nothing_can_be_set(free)
  var ends = List<Size>(), forme = Forme.new()
  for at, line in lines {
    invariant forme.groups == groups_in(lines[start_of(ends, ends.size)..at])
    invariant can_set(forme.groups, free)
    invariant at == 0 or start_of(ends, ends.size) < at
    invariant respects(ends, keepers) and is_unmixed(keepers, start_of(ends, ends.size), at)
    invariant every printing, end in ends {
      fits(lines, start_of(ends, printing), end, free)
        and is_full(ends, printing, lines, free, keepers)
    }

    spec start = start_of(ends, ends.size)
    proof joined(lines, start, at, at + 1)
    if is_edge(keepers, at) or forme.add_until_short(line, free) is not none {
      ends.push(at)
      forme = Forme.of(line)
    }
  }

  ends.push(lines.size)

  // A division with fewer printings would have to get further than one of these full ones does.
  prove every printing in 0..ends.size - 1 { is_full(ends, printing, lines, free, keepers) }
  prove every other: List<Size> {
    if is_division(other, lines, free) and respects(other, keepers) { ends.size <= other.size }
  } by {
    if is_division(other, lines, free) and respects(other, keepers) and other.size < ends.size {
      stays_ahead(ends, other, other.size - 1, lines, free, keepers)
    }
  }

  ends
}

// The printing can't take the line after it.
pub spec fn is_full(
  ends: [Size],
  printing: Int,
  lines: [Line],
  free: Tally,
  keepers: [KeptId?],
) -> Bool {
  0 <= printing < ends.size
    and start_of(ends, printing) < ends[printing] < lines.size
    and (is_edge(keepers, ends[printing])
      or not fits(lines, start_of(ends, printing), ends[printing] + 1, free))
}

pub proof fn joined(lines: [Line], start: Int, middle: Int, end: Int) {
  require 0 <= start <= middle <= end <= lines.size

  claim groups_in(lines[start..end])
    == groups_in(lines[start..middle]) + groups_in(lines[middle..end])
}

proof fn fewer_lines_fit(lines: [Line], start: Int, from: Int, to: Int, end: Int, free: Tally) {
  require start <= from <= to <= end, fits(lines, start, end, free)

  claim fits(lines, from, to, free)

  setting.parts_can_be_set(groups_in(lines[start..from]), groups_in(lines[from..end]), free)
  setting.parts_can_be_set(groups_in(lines[from..to]), groups_in(lines[to..end]), free)
}

// No other division gets further than full printings do, in the same number of them.
proof fn stays_ahead(
  ends: [Size],
  other: [Size],
  printing: Int,
  lines: [Line],
  free: Tally,
  keepers: [KeptId?],
) {
  require is_division(other, lines, free), 0 <= printing < other.size, printing < ends.size
  require respects(other, keepers)
  require every each in 0..=printing { is_full(ends, each, lines, free, keepers) }

  claim other[printing] <= ends[printing]

  if printing > 0 { stays_ahead(ends, other, printing - 1, lines, free, keepers) }
  if other[printing] > ends[printing] {
    (start, from) = (start_of(other, printing), start_of(ends, printing))
    fewer_lines_fit(lines, start, from, ends[printing] + 1, other[printing], free)
  }
}
