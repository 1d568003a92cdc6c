// Page numbers, from the keys that are pressed to the picking lists and the screens.
import random
import system { FakeDisk }
import ./bench { Bench }
import ./job { Mark }
import ./keyboard {
  ask_depth, choose_face, down, line_end, next_shortage, redo, terminal_paste, toggle_numbers, undo,
}
import ./picking
import ./samples { case_of, shop_of }
import ./shop { Shop }

with Fs, Disk, FileInfo, FileControl = FakeDisk.new()

// Each typeface has four a's and nine of every figure.
fn shop_with_figures() -> Shop {
  case = "aaaa{"0123456789".repeat(9)}"
  shop_of([("Roman", case), ("Italic", case)])
}

fn numbered(text: Str, depth: Int) -> Bench {
  var bench = Bench.typed(text, shop_with_figures(), depth)
  bench.press(toggle_numbers)
  bench
}

// Each picking list's copy, with a / between its rows.
fn Bench.copies(self) -> List<Text> {
  picking.lists_text(@state.job).split('\x0c').map(list => {
    rows = list.split_text("\n\n").last() else panic("a list ends with its copy")
    rows.lines().map(row => row.trim()).join("/")
  })
}

test "Ctrl-F turns the numbers on and off, and that's saved, undone and redone" {
  var bench = Bench.typed("a/a/a/a/a/a/a", shop_with_figures(), depth: 3)
  before = picking.lists_text(bench.state.job)
  expect bench.shows("ctrl+f numbers")
  for (on, off) in [(toggle_numbers, undo), (redo, toggle_numbers)] {
    bench.press(on)
    bench.wait(1s)
    expect bench.lists()
      == ["Page 1 / Lines 1 to 3, 4 pieces", "Pages 2 to 3 / Lines 4 to 7, 6 pieces"]
    expect Bench.open("poster").lists() == bench.lists()
    bench.press(off)
    expect bench.lists()
      == ["Page 1 / Lines 1 to 3, 3 pieces", "Pages 2 to 3 / Lines 4 to 7, 4 pieces"]
    expect picking.lists_text(bench.state.job) == before
  }
}

test "a number of two figures takes both from the case" {
  bench = numbered("a{"/".repeat(11)}", 1)
  expect bench.lists() == ["Pages 1 to 12 / Lines 1 to 12, 16 pieces"]
  expect bench.state.job.plan.printings[0].picked == case_of("a111112234567890")
  expect bench.shows("a 3  0 8  1 4  2 7  3 8")
}

test "the numbers take the typeface that was chosen for what's typed next, and leave it chosen" {
  var bench = Bench.typed("a", shop_with_figures(), depth: 1)
  bench.press("{choose_face}{down}n{toggle_numbers}")
  expect bench.shows("The page numbers are on, in Italic.") and bench.state.job.editor.face() == 2
  bench.press_on_line(1, toggle_numbers)
  expect bench.shows("The page numbers are off.")
  bench.press(toggle_numbers)
  expect bench.state.job.editor.manuscript.paging.number_face == 1
  bench.press("{undo}{undo}")
  expect bench.state.job.editor.manuscript.paging.number_face == 2
}

test "with no pages there are no numbers and Ctrl-F is refused, but they come back" {
  var bench = numbered("a/a/a/a/a/a/a", 3)
  bench.press("{ask_depth}\r{toggle_numbers}")
  expect bench.shows("Not done: the job has no pages")
  expect bench.lists() == ["Lines 1 to 4, 4 pieces", "Lines 5 to 7, 3 pieces"]
  bench.press("{ask_depth}4\r")
  expect bench.lists() == ["Page 1 / Lines 1 to 4, 5 pieces", "Page 2 / Lines 5 to 7, 4 pieces"]
  expect bench.copies()[0].ends_with("4  a/-- number 1 in Roman --")
  expect bench.copies()[1].ends_with("7  a/-- number 2 in Roman --")
}

test "on a picking list, a number follows its page's last line" {
  expect numbered("a/a/a/a/a/a/a", 3).copies() == [
    "-- page 1 --/[Roman]/1  a/2  a/3  a/-- number 1 in Roman --",
    "-- page 2 --/[Roman]/4  a/5  a/6  a/-- number 2 in Roman --"
      + "/-- page 3 --/7  a/-- number 3 in Roman --",
  ]
}

test "of the printings of an overfull page, only the last sets its number" {
  bench = numbered("a///aa/aa/a/a", 3)
  expect bench.lists() == [
    "Page 1 / Lines 1 to 3, 2 pieces",
    "Page 2 / Only part of page 2. / Lines 4 to 5, 4 pieces",
    "Page 2 / Only part of page 2. / Line 6, 2 pieces",
    "Page 3 / Line 7, 2 pieces",
  ]
  expect bench.copies() == [
    "-- page 1 --/[Roman]/1  a/2/3/-- number 1 in Roman --",
    "-- page 2 --/[Roman]/4  aa/5  aa",
    "[Roman]/6  a/-- number 2 in Roman --",
    "-- page 3 --/[Roman]/7  a/-- number 3 in Roman --",
  ]
}

test "the numbers are all in the typeface at the cursor, whatever their pages are in" {
  var bench = Bench.typed("a1//a", shop_with_figures(), depth: 2)
  bench.press_on_line(2, "{choose_face}{down}na")
  bench.press_on_line(2, "{line_end}{toggle_numbers}")
  expect picking.lists_text(bench.state.job) == """
    poster: picking list for printing 1 of 1
    Pages 1 to 2
    Lines 1 to 3, 6 pieces

    Roman
      a   2 | 1   1

    Italic
      a   1 | 1   1 | 2   1

    -- page 1 --
    [Roman]
        1  a1
    [Italic]
        2  a
    -- number 1 in Italic --
    -- page 2 --
    [Roman]
        3  a
    -- number 2 in Italic --

    """
}

test "a number is set even if the line above it is left out" {
  bench = numbered("aa/b/aa/a", 2)
  expect bench.lists() == ["Page 1 / Lines 1 to 2, 3 pieces", "Page 2 / Lines 3 to 4, 4 pieces"]
  expect bench.copies()[0].ends_with("2  (left out)/-- number 1 in Roman --")
}

test "a picking list says what a number that's left out is short of" {
  (text, count, list) = each(
    ("a", "1 0", "Line 1, 1 piece"),
    ("b", "1 0", "Line 1, 0 pieces"),
    ("11", "1 2", "Line 1, 2 pieces"),
  )

  var bench = numbered(text, 1)
  bench.count(count)
  expect bench.lists() == ["Page 1 / {list}"]
    and bench.copies()[0].ends_with("/-- number 1 (left out) --")
  expect picking.lists_text(bench.state.job)
    .contains("LEFT OUT: number 1 can't be set under line 1.\n  It's short of 1 '1' in Roman.\n")
}

// The Copy screen's rows of copy, without those about pages and divisions.
fn Bench.galley(self) -> List<Text> {
  rows = @frame.text().cut_text("╭").0.lines()[1..].map(row => Text(row.trim_end()))
  rows.filter(row => not (row.is_empty() or row.starts_with("─") or row.starts_with("╌")))
}

test "the Copy screen shows a number under its line, where the cursor passes over it" {
  var bench = numbered("a//", 2)
  bench.press_on_line(2, "{down}aa")
  expect bench.galley() == [
    "     1  a",
    "     2",
    "        -- number 1 in Roman --",
    "     3  aa",
    "        -- number 2 in Roman --",
  ]

  bench.count("2 0")
  bench.turn_to("Copy")
  expect bench.galley()[4] == "✗       -- number 2 (left out) -- short of 1 '2' in Roman"
}

test "the numbers don't push the cursor off the screen, and the one under it is in view" {
  var bench = numbered("", each(1, 2, 7))
  for line in 1..30 {
    bench.press("aa")
    rows = bench.galley()
    expect rows[rows.size - 2].ends_with(" {line}  aa") and rows[rows.size - 1].contains("number")
    bench.press("\r")
  }
}

test "the first shortage counts the numbers above it" {
  var bench = Bench.typed("a/111111111", shop_with_figures(), depth: 1)
  expect bench.shows("Enough letters")
  bench.press(toggle_numbers)
  expect bench.shows("First shortage: '1' in Roman, on line 2.") and bench.shows("2 printings")
}

test "the first shortage may be in a number, and Ctrl-N goes there and to one that's left out" {
  var bench = numbered("2/a/a/a", 1)
  bench.count("2 1 4 0")
  bench.press_on_line(1, "")
  expect bench.shows("First shortage: '2' in Roman, in number 2, under line 2.")
  expect bench.shows("Printing 2 starts here, for want of '2' in Roman on page 2")
  expect bench.galley()[2..4] == ["     2  a", "▶       -- number 2 in Roman --"]
  for expected in [3, 7, 3] {
    bench.press(next_shortage)
    expect bench.state.job.editor.cursor == expected
  }
}

// What a compositor sets for this row of a picking list's copy.
fn set_for(row: Str) -> Str {
  match row.words().list() {
    ["--", "number", figures, "in", "Roman", "--"] => figures
    [_, text] => text
    else => ""
  }
}

test "the lists have just the pieces for their rows, and each number once, unless it can't be set" (
  seed: Int,
) {
  var rng = random.new(seed)
  case = "a0123456789".char_list().map(sort => "{sort}".repeat(rng.below(4))).join("")
  texts = List.filled_by(1 + rng.below(12), _ => ["", "a", "1", "a1", "12", "2a2"][rng.below(6)])
  (depth, free) = (1 + rng.below(3), case_of(case))
  var bench = Bench.new(shop_of([("Roman", case)]), (80, 60))
  bench.press("{terminal_paste(texts.join("\r"))}{ask_depth}{depth}\r{toggle_numbers}")

  copies = bench.copies()
  for at, printing in bench.state.job.plan.printings {
    expect printing.picked == case_of(copies[at].split('/').map(set_for).join(""))
    expect printing.picked.first_beyond(free) is none
  }

  var undivided = ""
  for at, text in texts {
    undivided.add(text)
    if (at + 1) % depth != 0 and at + 1 != texts.size { continue }
    page = at / depth + 1
    undivided.add("{page}")
    above = if case_of(text).first_beyond(free) is none { text } else { "" }
    is_set = case_of("{above}{page}").first_beyond(free) is none
    for shown in [copies.join("/"), bench.frame.text()] {
      expect shown.count("-- number {page} ") == 1
      expect shown.contains("-- number {page} in Roman --") == is_set
    }
  }

  for end in 0..=undivided.size {
    piece = case_of(undivided[..end]).first_beyond(free) else continue
    made = bench.state.job.plan.value
    expect made.first_shortage.map(place => made.lack_at(place)) == piece

    // The cursor is on the last line, which has a message of its own if it's flagged.
    expect bench.shows(
      if case_of(texts[texts.size - 1]).first_beyond(free) is none {
        "First shortage: '{piece.sort}' in Roman"
      } else {
        "Line {texts.size} can't be set even alone"
      }
    )

    return
  }

  expect bench.shows("Enough letters") and copies.size == 1
}

// The marks of the kept printings, which are the same when the job is opened again.
fn Bench.marks(edit self) -> List<Mark> {
  @wait(1s)
  expect Bench.open("poster").state.job.marks() == @state.job.marks()
  @state.job.marks().filter_map(mark => mark)
}

test "a kept printing has changed while it has a number that wasn't tied up" {
  var bench = Bench.typed("a/a/a/a/a/a/a", shop_with_figures(), depth: 3)
  bench.press_on_printing(1, "t")
  for mark in [Mark.changed, Mark.kept, Mark.changed] {
    bench.press_on_line(1, "{toggle_numbers}\t")
    expect bench.shows(mark.row) and bench.marks() == [mark]
    expect bench.state.job.shop.standing_of("poster")?.pieces == case_of("aaa")
  }

  bench.press_on_printing(1, "t")
  expect bench.shows("Tied up already.") and bench.marks() == [Mark.kept]
  expect bench.state.job.shop.standing_of("poster")?.pieces == case_of("aaa1")
}

test "a kept printing has changed if it has lost a number, or has one in another typeface" {
  (keys, mark) = each(
    (toggle_numbers.repeat(1), Mark.changed),
    (toggle_numbers.repeat(2), Mark.kept),
    ("{toggle_numbers}{choose_face}{down}n{toggle_numbers}", Mark.changed),
  )

  var bench = numbered("a/a/a/a/a/a/a", 3)
  bench.press_on_printing(1, "t")
  bench.press_on_line(1, keys)
  expect bench.marks() == [mark]
}

test "a kept printing with no number changes only when it comes to have its page's last line" {
  var bench = Bench.typed("aaaa/a", shop_with_figures(), depth: 3)
  bench.press_on_printing(1, "t")
  bench.press_on_line(1, toggle_numbers)
  expect bench.marks() == [Mark.kept]
  bench.press("{ask_depth}1\r")
  expect bench.marks() == [Mark.changed]
}

test "a number that can no longer be set is no change, but one that now can be is" {
  var bench = numbered("a", 1)
  bench.press_on_printing(1, "t")
  bench.return_type("poster")
  bench.count("1 0")
  expect bench.marks() == [Mark.kept]
  bench.press_on_printing(1, "t")
  bench.count("1 1")
  expect bench.marks() == [Mark.changed]
}

test "a kept printing that doesn't fit with its numbers is divided within its own lines" {
  var bench = Bench.typed("aaaa/111111111/a", shop_with_figures(), depth: 1)
  bench.press_on_printing(1, "t")
  bench.press_on_line(1, toggle_numbers)
  expect bench.lists() == [
    "Page 1 / Line 1, 5 pieces / Tied up already, but changed since.",
    "Page 2 / Line 2, 10 pieces / Tied up already, but changed since.",
    "Page 3 / Line 3, 2 pieces",
  ]
  expect bench.marks() == [Mark.changed, Mark.changed]
}
