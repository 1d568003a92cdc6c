// Plays a compositor who has only a picking list of a drawn job, and does just what it says.
import ./drawn { face_names }
import ./pieces { Face, Piece, Tally }

// The pieces on the list, those that were laid in each line, and what each line that's left
// out is short of. Lines count from 0.
pub data Work {
  listed: Tally,
  lines: Map<Int, List<Piece>> = Map(),
  lacks: Map<Int, Tally> = Map(),
}

// For a typeface and a group's letters, the pieces of each such group that's still to come.
type Orders = Map<(Face, Text), List<List<Text>>>

const longest_first: List<Text> = ["fffi", "fffl", "ffi", "ffl", "ff", "fi", "fl"]

pub fn follow(list: Str) -> Work {
  var work = Work { listed: Tally.new() }, orders: Orders = Map(), face: Face = 0
  paragraphs = list.split_text("\n\n").list()
  for paragraph in paragraphs[1..paragraphs.size - 1] {
    rows = paragraph.lines()
    if rows[0].strip_prefix("LEFT OUT: line ") is some(rest) {
      work.lacks[number_in(rest.cut(' ').0) - 1] = read_lack(rows[1])
      continue
    }

    for row in rows[1..] {
      if row.strip_prefix("  Set '") is some(order) {
        read_order(order, face_named(rows[0]), edit orders)
      } else {
        read_counts(row, face_named(rows[0]), edit work.listed)
      }
    }
  }

  for row in paragraphs[paragraphs.size - 1].lines() {
    if row.starts_with("[") {
      face = face_named(row[1..row.size - 1])
    } else {
      work.lines[number_in(row[..5]) - 1] = set_line(row[5..], edit face, edit orders)
    }
  }

  expect orders.all((_, left) => left.is_empty())
  work
}

fn read_counts(row: Str, face: Face, edit listed: Tally) {
  for cell in row.split('|') {
    [name, count] = cell.words().list() else panic("a cell is a sort and a count")
    listed.set(piece_named(name, face), number_in(count))
  }
}

// Reads a row such as "It's short of 2 'f', 1 'o' in Caslon; 1 'i' in Gill."
fn read_lack(row: Str) -> Tally {
  var lack = Tally.new()
  for part in row.trim_prefix("  It's short of ").trim_suffix(".").split_text("; ") {
    (counts, some(face)) = part.cut_text(" in ") else panic("no typeface in {part}")
    for cell in counts.split(',') {
      [count, name] = cell.words().list() else panic("a lack is a count and a sort")
      lack.set(piece_named(name[1..name.size - 1], face_named(face)), number_in(count))
    }
  }

  lack
}

// Reads the rest of a row such as "Set 'ffi': 1 joined, then 2 as ff + i."
fn read_order(order: Str, face: Face, edit orders: Orders) {
  (group, some(parts)) = order.trim_suffix(".").cut_text("': ") else panic("no group in {order}")
  for part in parts.split_text(", then ") {
    (count, some(manner)) = part.cut(' ') else panic("no count in {part}")
    names: List<Text> = match manner {
      "joined" => [group]
      "in single letters" => group.char_list().map(char => "{char}")
      else => manner.trim_prefix("as ").split_text(" + ").map(name => Text(name))
    }

    orders.get_or_insert((face, Text(group)), []).grow_by(number_in(count), names)
  }
}

// A group for which the list has no order is set in one piece.
fn set_line(text: Str, edit face: Face, edit orders: Orders) -> List<Piece> {
  var laid = List<Piece>(), rest = text.trim_start()
  if rest == "(left out)" { return [] }
  while not rest.is_empty() {
    if rest.starts_with("[") {
      (name, some(after)) = rest[1..].cut(']') else panic("no end to the name in {rest}")
      (face, rest) = (face_named(name), after)
    }

    group = Text(longest_first.first_where(each => rest.starts_with(each)) else rest[..1])
    names: List<Text> = if edit orders.get((face, group)) is some(left) {
      left.remove(0)
    } else {
      [group]
    }

    laid += names.map(name => piece_named(name, face))
    rest = rest[group.size..].trim_start()
  }

  laid
}

fn face_named(name: Str) -> Face {
  1 + (face_names.find_where(each => each == name) else panic("no typeface is called {name}"))
}

fn piece_named(name: Str, face: Face) -> Piece {
  Piece { face, sort: pieces.sort_spelled(name) else panic("no piece prints {name}") }
}

fn number_in(text: Str) -> Int { text.trim().to_int() else panic("{text} isn't a number") }
