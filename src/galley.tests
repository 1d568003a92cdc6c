import ./compositor
import ./drawn { DrawnJob }
import ./manuscript { Manuscript }
import ./picking
import ./pieces { Piece }

// Each row's sign and number, and then its letters, with the underlined ones in capitals.
fn rows_from(current: Job, line: Size) -> List<Text> {
  var frame = Frame.new((60, 30)), rows = List<Text>()
  draw(edit frame, current, Scroll { line })
  for runs in frame.runs() {
    row = runs.map(run => if run.style.underline { run.text.upper_ascii() } else { run.text })
    rows.push(row.join("").cut(',').0.replace(" ", "").replace("╌", ""))
  }

  rows.filter(row => not row.is_empty())
}

fn with_joins_in_capitals(laid: [Piece]) -> Text {
  names = laid.map(piece => pieces.spelling(piece.sort))
  names.map(name => if name.size > 1 { name.upper_ascii() } else { name }).join("")
}

test "wherever it's scrolled to, the copy is marked as the picking lists set it" (seed: Int) {
  sample = DrawnJob.new(seed)
  current = sample.job
  var expected = List<(Int, Text)>()
  for at, list in picking.lists_text(current).split('\x0c').list() {
    work = compositor.follow(list)
    if at > 0 {
      expected.push((work.lines.keys()[0], "Printing{at + 1}startshere"))
    }

    for line, laid in work.lines {
      if work.lacks.has(line) {
        expected.push((line, "✗{line + 1}{letters.to_text(sample.lines[line]).replace(" ", "")}"))
      } else {
        sign = if current.plan.first_shortage?.line == line { "▶" } else { "" }
        expected.push((line, "{sign}{line + 1}{with_joins_in_capitals(laid)}"))
      }
    }
  }

  for top in 0..current.plan.lines.size {
    below = expected.filter(((line, _)) => line >= top)
    expect rows_from(current, top) == below.map(((_, row)) => row)
  }
}

// Whether the unflagged lines in this range call for more of the piece that the row names than is
// free.
fn is_wanting(sample: DrawnJob, row: Str, start: Size, end: Size) -> Bool {
  var together = List<Letter>()
  for line in start..end {
    if sample.job.plan.flags[line] is not none { continue }
    together += sample.lines[line] + letters.from_text(" ", 1)
  }

  current = sample.job.shop.value
  Job.new("card", Manuscript { letters: together }, current).plan
    .pick_alone(0).counts
    .any((piece, count) => {
      count > sample.free.get(piece) and row.contains("for want of {current.piece_name(piece)} ")
    })
}

test "wherever it's scrolled to, the rows about pages and divisions are true" (seed: Int) {
  var sample = DrawnJob.new(seed)
  sample.job.change(text => text.set_depth(paging.Depth(2 + seed.floor_mod(3))))
  made = sample.job.plan.value
  for top in 0..made.lines.size {
    var frame = Frame.new((90, 40)), line = top
    draw(edit frame, sample.job, Scroll { line: top })
    rows = frame.text().lines().filter(row => not row.is_blank())
    expect rows.size == rows_for(made, top, made.lines.size - 1)
    for row in rows {
      page = made.pages[line]
      if row.starts_with("─") {
        expect row.contains(" Page {page.number} ") and page.start == line
        expect is_wanting(sample, row, page.start, page.end) == page.is_overfull
      } else if row.contains("because page") {
        expect made.pages[line - 1..=line].any(each => {
          each.is_overfull and row.contains("page {each.number} is overfull")
        })
      } else if row.starts_with("╌") {
        start = made.printings[made.printing_at(line - 1)].start
        expect is_wanting(sample, row, start, if page.is_overfull { line + 1 } else { page.end })
      } else {
        line += 1
      }
    }
  }
}

test "a line is shown whole, or else ends in a sign that it goes on" (choices: List<u8>) {
  labels = choices.first_items(8).map(at => ["a", "語", "◌\u{301}"][at % 3]).join("")
  typed = letters.from_text("{labels.replace("◌", "")}\n", 1)
  for room in 1..=17 {
    var frame = Frame.new((gutter + room, 1))
    draw_letters(edit frame, 0, typed, typed.map(_ => styles.plain), Scroll {})
    if tui.display_width(labels) <= room {
      expect frame.text().trim() == labels
    } else {
      expect frame.text().trim().ends_with("›")
    }
  }
}
