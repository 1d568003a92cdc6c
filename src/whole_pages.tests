// Pages, from the keys that are pressed to the picking lists and the screens.
import random
import system { FakeDisk }
import ./bench { Bench }
import ./keyboard { ask_depth, backspace, cut, escape, redo, toggle_break, undo }
import ./samples { shop_of }
import ./job { Mark }
import ./paging
import ./picking

with Fs, Disk, FileInfo, FileControl = FakeDisk.new()

fn Bench.set_depth(edit self, entry: Str) { @press_on_line(1, "{ask_depth}{entry}\r") }

// The rows that the Copy screen has between lines, each with the number of the line below it.
fn Bench.rules(edit self) -> List<Text> {
  @press_on_line(1, "")
  var found = List<Text>(), line = 1
  for row in @frame.text().lines()[1..] {
    if row.starts_with("╭") { break }
    if row.starts_with("─") or row.starts_with("╌") {
      found.push("{line}: {row.replace("─", "").replace("╌", "").trim()}")
    } else {
      line += 1
    }
  }

  found
}

fn Bench.warns_of_standing_type(self) -> Bool {
  picking.lists_text(@state.job).contains("This job has type standing.")
}

test "each printing has whole pages, and says which" {
  var bench = Bench.typed("a/a/a/a/a/a/a", depth: 3)
  expect bench.lists()
    == ["Page 1 / Lines 1 to 3, 3 pieces", "Pages 2 to 3 / Lines 4 to 7, 4 pieces"]
  expect picking.lists_text(bench.state.job).cut('\x0c').1 == """
    poster: picking list for printing 2 of 2
    Pages 2 to 3
    Lines 4 to 7, 4 pieces
    First put back the type of printing 1.

    Caslon
      a   4

    -- page 2 --
    [Caslon]
        4  a
        5  a
        6  a
    -- page 3 --
        7  a

    """

  bench.turn_to("Printings")
  expect bench.frame.text().lines()[2..6].map(row => row[3..].cut_text("│").0.trim())
    == ["1. Lines 1 to 3", "Page 1", "2. Lines 4 to 7", "Pages 2 to 3"]

  bench.press_on_line(2, toggle_break)
  expect bench.lists()
    == ["Pages 1 to 2 / Lines 1 to 4, 4 pieces", "Page 3 / Lines 5 to 7, 3 pieces"]
  bench.press(undo)
  bench.set_depth("")
  expect bench.lists() == ["Lines 1 to 4, 4 pieces", "Lines 5 to 7, 3 pieces"]
    and not bench.shows("Page")
  expect not picking.lists_text(bench.state.job).contains("page")
}

test "an overfull page has printings of its own, and each says that it's only a part" {
  var bench = Bench.typed("a///aa/aa/a/a", depth: 3)
  part = "Page 2 / Only part of page 2."
  var expected: List<Text> = [
    "Page 1 / Lines 1 to 3, 1 piece",
    "{part} / Lines 4 to 5, 4 pieces",
    "{part} / Line 6, 1 piece",
    "Page 3 / Line 7, 1 piece",
  ]
  expect bench.lists() == expected
  if each(true, false) {
    bench.press_on_printing(2, "t")
    expected[1].add(" / Tied up already.")
  } else {
    bench.count("a 6")
    expected = ["Pages 1 to 2 / Lines 1 to 6, 6 pieces", "Page 3 / Line 7, 1 piece"]
  }

  expect bench.lists() == expected and not bench.warns_of_standing_type()
}

test "a flagged line counts towards the depth, and leaves its page whole" {
  bench = Bench.typed("aa/b/aa/a", depth: 2)
  expect bench.lists() == ["Page 1 / Lines 1 to 2, 2 pieces", "Page 2 / Lines 3 to 4, 3 pieces"]
  expect not bench.shows("overfull")
    and picking.lists_text(bench.state.job).contains("LEFT OUT: line 2")
}

test "a kept printing that no longer fits is divided between its pages" {
  var bench = Bench.typed("a/a/a/a/a/a", depth: 2)
  bench.press_on_printing(1, "t")
  bench.return_type("poster")
  bench.count("a 3")
  expect bench.lists() == [
    "Page 1 / Lines 1 to 2, 2 pieces / Tied up already.",
    "Page 2 / Lines 3 to 4, 2 pieces / Tied up already.",
    "Page 3 / Lines 5 to 6, 2 pieces",
  ]

  expect not bench.warns_of_standing_type()
}

test "a break starts a page, and can be undone, redone and taken off" {
  var bench = Bench.typed("a/a/a/a/a/a/a", depth: 3)
  before = bench.rules()
  expect before == [
    "1: Page 1",
    "4: Printing 2 starts here, for want of 'a' in Caslon on page 2",
    "4: Page 2",
    "7: Page 3",
  ]

  expect bench.shows("First shortage: 'a' in Caslon, on line 5.")
  expect bench.shows("ctrl+d depth") and bench.shows("ctrl+l break")
  for (on, off) in [(toggle_break, undo), (redo, toggle_break)] {
    bench.press_on_line(2, on)
    expect bench.rules() == [
      "1: Page 1",
      "2: Page 2 (break)",
      "5: Printing 2 starts here, for want of 'a' in Caslon on page 3",
      "5: Page 3",
    ]

    bench.press_on_line(2, off)
    expect bench.rules() == before
  }
}

test "a depth that isn't from 1 to 999 is refused" {
  var bench = Bench.typed("a", depth: 3)
  bench.set_depth(each("0", "1000", "x", "-1", "+2", "1.5", "1 2", "99999999999999999999"))
  expect bench.shows("Not done: the depth is a number from 1 to 999") and bench.shows("(now 3)")
  bench.press("\t{toggle_break}{escape}")
  expect bench.state.job.editor.manuscript.paging == paging.Paging { depth: 3 }
    and bench.shows("1  a")
  expect not bench.shows("(now 3)")
}

test "the depth is saved, and an empty entry clears it" {
  var bench = Bench.typed("a", depth: 3)
  (entry, depth) = each(("1", 1), (" 999 ", 999), ("", 0))
  bench.set_depth(entry)
  bench.wait(1s)
  expect Bench.open("poster").state.job.editor.manuscript.paging.depth == paging.Depth.of(depth)
  bench.press(undo)
  expect bench.state.job.editor.manuscript.paging.depth == 3
}

test "an overfull page is marked and counted, and is the reason for the divisions around it" {
  var bench = Bench.typed("a///aa/aa/a/a", depth: 3)
  expect bench.rules() == [
    "1: Page 1",
    "4: Printing 2 starts here, because page 2 is overfull",
    "4: Page 2 is overfull, for want of 'a' in Caslon",
    "6: Printing 3 starts here, for want of 'a' in Caslon on page 2",
    "7: Printing 4 starts here, because page 2 is overfull",
    "7: Page 3",
  ]

  expect bench.frame.text().lines()[0].ends_with("1 overfull 4 printings")
  bench.count("a 6")
  expect bench.rules().size == 4 and not bench.shows("overfull")
}

test "the piece that's blamed for a page is one that runs out, and not a flagged line's" {
  var bench = Bench.typed("b/z/a/z/a/bb/z/aa/a", shop_of([("Caslon", "aabb")]), depth: 3)
  expect bench.shows("Printing 2 starts here, for want of 'b' in Caslon on page 2")
  expect bench.shows("Page 3 is overfull, for want of 'a' in Caslon")
  expect bench.shows("3 flagged 1 overfull 4 printings")
}

test "a break follows its line as it's split, joined and cut" {
  var bench = Bench.typed("a/a/a/a/a")
  bench.press_on_line(3, toggle_break)
  before = bench.rules()
  expect before[1].starts_with("3: Printing 2") and before[2] == "3: Page 2 (break)"
  bench.press_on_line(3, "\r")
  expect bench.rules() == before and bench.shows("6  a") and not bench.shows("3  a")
  bench.press_on_line(4, backspace)
  expect bench.rules() == before and bench.shows("3  a") and not bench.shows("6  a")
  bench.press_on_line(3, cut)
  expect bench.rules() == ["1: Page 1", "3: Page 2 (break)"]
  expect bench.lists() == ["Pages 1 to 2 / Lines 1 to 4, 4 pieces"]
}

test "the tops of pages don't push the cursor off the screen" {
  var bench = Bench.typed("", depth: each(1, 2, 7))
  for line in 1..40 {
    bench.press("aa")
    expect bench.shows("{line}  aa")
    bench.press("\r")
  }
}

test "a kept printing has changed while a line above has moved its lines on their pages" {
  var bench = Bench.typed("a/a/a/a/a/a/a", depth: 3)
  bench.press_on_printing(2, "t")
  bench.press_on_line(1, "a\r")
  expect bench.lists() == [
    "Pages 1 to 2 / Only part of page 2. / Lines 1 to 4, 4 pieces",
    "Pages 2 to 3 / Only part of page 2. / Lines 5 to 8, 4 pieces / Tied up already, but changed since.",
  ]

  expect bench.rules().has("5: Printing 2 starts here, because it's kept")
  expect not bench.warns_of_standing_type()
  bench.press_on_line(1, cut)
  bench.wait(1s)
  for seen in [bench, Bench.open("poster")] {
    expect not seen.warns_of_standing_type()
    expect seen.lists() == [
      "Page 1 / Lines 1 to 3, 3 pieces",
      "Pages 2 to 3 / Lines 4 to 7, 4 pieces / Tied up already.",
    ]
  }
}

test "a change of paging marks a kept printing only if one of its own lines is placed otherwise" {
  // Lines 3 and 4 are kept, and are page 2 if there are pages.
  (depth, line, keys, mark) = each(
    ("2", 1, "{ask_depth}\r", Mark.changed),
    ("", 1, "{ask_depth}999\r", Mark.changed),
    ("", 5, toggle_break, Mark.changed),
    ("2", 2, toggle_break, Mark.changed),
    ("2", 4, toggle_break, Mark.changed),
    ("2", 1, "\r\r", Mark.changed),
    ("2", 3, toggle_break, Mark.kept),
    ("2", 6, toggle_break, Mark.kept),
    ("", 1, "\r", Mark.kept),
  )

  var bench = Bench.typed("aa/aa/aa/aa/aa/aa")
  bench.set_depth(depth)
  bench.press_on_printing(2, "t")
  bench.press_on_line(line, keys)
  expect bench.state.job.marks().filter_map(each => each) == [mark]
  bench.press_on_printing(1 + (bench.state.job.marks().find(mark) else panic("it's kept")), "t")
  expect bench.state.job.marks().filter_map(each => each) == [Mark.kept]
}

test "no depth or break moves a line into or out of a kept printing, or divides one that fits" (
  seed: Int,
) {
  var rng = random.new(seed)
  texts = List.filled_by(9, _ => "a".repeat(rng.below(4)))
  var bench = Bench.typed(texts.join("/"))
  bench.set_depth(["", "2", "3"][rng.below(3)])
  at = rng.below(bench.state.job.plan.printings.size)
  tied = copy bench.state.job.plan.printings[at]
  if tied.picked.total() == 0 { return }
  bench.press_on_printing(at + 1, "t")
  for _ in 0..6 {
    keys = [toggle_break, "{ask_depth}{1 + rng.below(5)}\r", "{ask_depth}\r", "{undo}{redo}"]
    bench.press_on_line(1 + rng.below(9), keys[rng.below(keys.size)])
    kept = bench.lists().filter(list => list.contains("Tied up"))
    expect kept.size == 1 and kept[0].contains("{picking.line_range_text(tied)}, ")
  }
}
