// Puts a plan into words, as a picking list for each printing.
import unicode
import ./job { Job, Mark, OwnStanding }
import ./letters { Letter }
import ./manners { Manner }
import ./numbering { Number }
import ./pieces { Face, Piece, Tally }
import ./plan { Plan, Printing }
import ./shop { Shop }

const paper_columns = 72

// A job's picking lists. This holds what's worked out once for them all.
pub type Lists {
  job: read Job,
  // Where each line of the copy starts and ends.
  lines: List<(Size, Size)>,
  pub readonly marks: List<Mark?>,
  pub readonly standing: OwnStanding?,
}

pub fn Lists.new(job: Job) -> Lists {
  lines = letters.lines(job.editor.manuscript.letters)
  Lists { job, lines, marks: job.marks(), standing: job.own_standing() }
}

// Every picking list of the job, with a form feed between each and the next.
pub fn lists_text(current: Job) -> Text {
  lists = Lists.new(current)
  List
    .filled_by(current.plan.printings.size, at => lists.rows(at, paper_columns).join("\n") + "\n")
    .join("\x0c")
}

// The rows of the list for the printing at this index.
pub fn Lists.rows(self, at: Size, columns: Int) -> List<Text> {
  (made, shop) = (@job.plan.value, @job.shop.value)
  printing = made.printings[at]
  var rows: List<Text> = [
    "{@job.name}: picking list for printing {at + 1} of {made.printings.size}",
  ]

  if page_range_text(made, printing) is some(text) { rows += [text] + part_rows(made, printing) }
  rows.push("{line_range_text(printing)}, {printing.picked.total().with_noun("piece", "pieces")}")
  if @marks[at] is some(mark) { rows.push(mark.row) }
  rows += put_back_rows(at + 1, @standing)
  for face in printing.picked.faces() {
    rows += ["", shop.face_name(face)]
    rows += count_rows(printing.picked, face, columns) + join_rows(printing, made.free, face)
  }

  for line in printing.start..printing.end { rows += left_out_rows(made, line, shop) }

  rows + [""] + copy_rows(@job, @lines, printing)
}

// Says which type may be out of the cases when the printing with this ordinal is picked: that of
// the printing before it, and whatever the job has standing.
fn put_back_rows(ordinal: Size, standing: OwnStanding?) -> List<Text> {
  var rows = List<Text>(), others = List<Size>()
  if ordinal > 1 { others.push(ordinal - 1) }
  if standing is some(own) {
    match own {
      :as_picked(_) if own.ordinal() == ordinal => return []
      :as_picked(_) => others.push_unique(own.ordinal())
      :changed(_) | :untraced(_) => rows.push("This job has type standing. Put it back first.")
    }
  }

  match others.sorted() {
    [only] => rows.push("First put back the type of printing {only}.")
    [first, second] => rows.push("First put back the type of printings {first} and {second}.")
    else => {}
  }

  rows
}

fn left_out_rows(made: Plan, line: Size, current: Shop) -> List<Text> {
  var rows = List<Text>()
  if made.flags[line] is not none {
    rows += ["", "LEFT OUT: line {line + 1} can't be set even alone."]
    rows.push("  It's {lack_text(made.pick_alone(line), made.free, current)}.")
  }

  if made.numbers[line] is some(number) and number.is_left_out {
    rows += ["", "LEFT OUT: number {number.page} can't be set under line {line + 1}."]
    rows.push("  It's {lack_text(made.pick_with_number(line, number), made.free, current)}.")
  }

  rows
}

pub fn line_range_text(printing: Printing) -> Text {
  if printing.end == printing.start + 1 { return "Line {printing.end}" }
  "Lines {printing.start + 1} to {printing.end}"
}

// The pages that a printing has lines of, or none if the job has no pages.
pub fn page_range_text(made: Plan, printing: Printing) -> Text? {
  (first, last) = (try made.pages.get(printing.start), made.pages[printing.end - 1])
  if first == last { "Page {first.number}" } else { "Pages {first.number} to {last.number}" }
}

fn part_rows(made: Plan, printing: Printing) -> List<Text> {
  var own = copy made.pages[printing.start..printing.end]
  own.dedup()
  own
    .filter(page => page.start < printing.start or page.end > printing.end)
    .map(page => "Only part of page {page.number}.")
}

// One typeface's counts, in columns.
pub fn count_rows(tally: Tally, face: Face, columns: Int) -> List<Text> {
  counts = tally.in_face(face)
  digits = counts.map(((_, count)) => "{count}".size).max() else 0
  cells = counts.map(((sort, count)) => {
    "{unicode.pad_end(pieces.label(sort), 3)} {"{count}".pad_start(digits)}"
  })

  cells.chunks(max((columns + 1) / (digits + 7), 1)).map(row => "  " + row.join(" | "))
}

// Says how to set the groups for which there aren't enough joined pieces.
fn join_rows(printing: Printing, free: Tally, face: Face) -> List<Text> {
  (way, wanted) = (printing.forme.way(free, face), printing.forme.family(face))
  var rows = List<Text>()
  for kind in Manner.all.chunks_by(manner => manner.group) {
    used = kind.filter(manner => manner.count(way, wanted) > 0)
    if used.all(manner => manner.sorts.size == 1) { continue }
    parts = used.map(manner => "{manner.count(way, wanted)} {manner_text(manner)}")
    rows.push("  Set '{pieces.label(kind[0].group)}': {parts.join(", then ")}.")
  }

  rows
}

fn manner_text(manner: Manner) -> Text {
  if manner.sorts.size == 1 { return "joined" }
  if not manner.sorts.any(pieces.is_joined) { return "in single letters" }
  "as {manner.sorts.map(pieces.spelling).join(" + ")}"
}

// The printing's lines, with a typeface's name in brackets wherever it takes over.
fn copy_rows(current: Job, lines: [(Size, Size)], printing: Printing) -> List<Text> {
  var rows = List<Text>(), face: Face? = none
  for line in printing.start..printing.end {
    if current.plan.page_starting_at(line) is some(page) { rows.push("-- page {page.number} --") }
    (start, end) = lines[line]
    text = if current.plan.flags[line] is none {
      marked_up(
        current.editor.manuscript.letters[start..end],
        edit face,
        current.shop.value,
        edit rows,
      )
    } else {
      "(left out)"
    }

    rows.push("{"{line + 1}".pad_start(5)}  {text}".trim_end())
    if current.plan.numbers[line] is some(number) {
      rows.push("-- {number_text(number, current.shop.value)} --")
    }
  }

  rows
}

pub fn number_text(number: Number, current: Shop) -> Text {
  if number.is_left_out { return "number {number.page} (left out)" }
  "number {number.page} in {current.face_name(number.face)}"
}

// A typeface that begins the line is named in a row above it.
fn marked_up(line: [Letter], edit face: Face?, current: Shop, edit rows: List<Text>) -> Text {
  var text = ""
  for letter in line {
    if face != letter.face and not letter.char.is_space() {
      name = "[{current.face_name(letter.face)}]"
      if text.is_blank() { rows.push(name) } else { text.add(name) }
      face = letter.face
    }

    text.push_char(letter.char)
  }

  text
}

// Says which of the wanted pieces aren't free, as in "short of 2 'e', 1 '&' in Caslon".
pub fn lack_text(wanted: Tally, free: Tally, current: Shop) -> Text {
  var parts = List<Text>()
  for face in wanted.faces() {
    lacking = wanted.in_face(face).filter_map(((sort, count)) => {
      lack = count - free.get(Piece { face, sort })
      if lack > 0 { "{lack} '{pieces.label(sort)}'" } else { none }
    })

    if not lacking.is_empty() {
      parts.push("{lacking.join(", ")} in {current.face_name(face)}")
    }
  }

  "short of {parts.join("; ")}"
}
