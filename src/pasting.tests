// Cutting and pasting, from the keys that are pressed to the picking lists and the screens.
import system { FakeDisk }
import ./bench { Bench }
import ./keyboard {
  ask_depth, choose_face, cut, down, line_end, paste, redo, select_all, shift_down, shift_end,
  shift_up, terminal_paste, toggle_break, toggle_numbers, undo, up,
}
import ./samples { marked_copy, shop_of }
import ./shop { Shop }

with Fs, Disk, FileInfo, FileControl = FakeDisk.new()

// It has four a's, nine b's and nine of every figure.
fn stocked_shop() -> Shop { shop_of([("Caslon", "aaaa{"b0123456789".repeat(9)}")]) }

test "any line, or the whole job, is put back with its break and its kept printing" {
  var bench = Bench.typed("aa/aa/aa{toggle_break}/aa", stocked_shop())
  bench.press_on_printing(1, "t")
  for (line, selecting) in [(1, ""), (2, ""), (3, ""), (4, ""), (1, select_all)] {
    bench.press_on_line(line, "{selecting}{cut}{paste}\t")
    bench.wait(1s)
    var reopened = Bench.open("poster")
    reopened.turn_to("Printings")
    for seen in [bench, reopened] {
      expect marked_copy(seen.state.job.editor.manuscript) == "aa/aa/^aa/aa"
        and seen.shows("■ 1. Lines 1 to 2")
      expect seen.lists()
        == ["Page 1 / Lines 1 to 2, 4 pieces / Tied up already.", "Page 2 / Lines 3 to 4, 4 pieces"]
    }
  }
}

test "a kept printing is put back whole, and both steps are undone and redone" {
  var bench = Bench.typed("aa/aa/ab/abb/abbb", stocked_shop())
  bench.press_on_printing(2, "t")
  bench.press_on_line(3, "{shift_down}{shift_down}{shift_end}")
  for (first, second) in [(cut, paste), (undo, undo), (redo, redo)] {
    bench.press(first)
    expect marked_copy(bench.state.job.editor.manuscript) == "aa/aa/"
    bench.press(second)
    expect bench.lists() == ["Lines 1 to 2, 4 pieces", "Lines 3 to 5, 9 pieces / Tied up already."]
  }
}

test "putting the last line back adds no page, and another Ctrl-V adds a copy of it" {
  var bench = Bench.typed("a/a/a/a/a/a{ask_depth}3/{toggle_numbers}", stocked_shop())
  bench.press_on_printing(2, "t")
  bench.press_on_line(6, "{each("", line_end)}{cut}{paste}")
  expect marked_copy(bench.state.job.editor.manuscript) == "a/a/a/a/a/a"
    and bench.state.job.plan.pages.last()?.number == 2
  expect bench.lists()
    == ["Page 1 / Lines 1 to 3, 4 pieces", "Page 2 / Lines 4 to 6, 4 pieces / Tied up already."]
  bench.press(paste)
  expect marked_copy(bench.state.job.editor.manuscript) == "a/a/a/a/a/a/a"
}

// The job was "^b/aa/aa/aa", and its last line is kept, though no longer standing.
fn first_line_cut() -> Bench {
  var bench = Bench.typed("b{toggle_break}/aa/aa/aa", stocked_shop())
  bench.press_on_printing(2, "t")
  bench.return_type("poster")
  bench.press_on_line(1, cut)
  bench
}

test "a cut is still put straight back after what leaves the job as it is" {
  var bench = first_line_cut()
  match each("move", "save", "count", "refusal", "same typeface") {
    "move" => bench.press("{down}{up}")
    "save" => bench.wait(2s)
    "count" => bench.count("b 1")
    "refusal" => bench.press_on_printing(1, "u")
    else => bench.press("{choose_face}\r")
  }

  bench.press_on_line(1, paste)
  expect marked_copy(bench.state.job.editor.manuscript) == "^b/aa/aa/aa"
}

test "after a change, a tie-up or letting go, Ctrl-V is a plain paste and takes none of that back" {
  var bench = first_line_cut()
  match each("edit", "tie up", "let go") {
    "edit" => bench.press(each("{ask_depth}9\r", "b{undo}", "{undo}{redo}"))
    "tie up" => bench.press_on_printing(1, "t")
    else => bench.press_on_printing(2, "u")
  }

  before = copy bench.state.job.editor.manuscript
  bench.press_on_line(1, paste)
  expect marked_copy(bench.state.job.editor.manuscript) == "b/^aa/aa/aa"
    and bench.state.job.editor.manuscript.paging.depth == before.paging.depth
  expect bench.state.job.plan.keepers[1..] == before.keeping.keepers
}

test "Ctrl-V replaces a selection, even one that ends where the cut left the cursor" {
  var bench = first_line_cut()
  bench.press("{down}{shift_up}{paste}")
  expect marked_copy(bench.state.job.editor.manuscript) == "^b/aa/aa"
}

test "an empty last line is put back as it was, and another Ctrl-V adds a copy of it" {
  var bench = Bench.typed("a/{cut}{paste}", stocked_shop())
  expect marked_copy(bench.state.job.editor.manuscript) == "a/"
  bench.press(paste)
  expect marked_copy(bench.state.job.editor.manuscript) == "a//"
}

test "a break stays on the first of the lines that are pasted on its empty line" {
  (pasted, last_line) = each(("b/bb/bbb", 5), ("b/bb/bbb/", 6))
  bench = Bench.typed("a/a/{toggle_break}{terminal_paste(pasted)}", stocked_shop())
  page = bench.state.job.plan.pages[2]
  expect marked_copy(bench.state.job.editor.manuscript) == "a/a/^{pasted}"
  expect (page.number, page.start + 1, page.end) == (2, 3, last_line)
}

test "lines that are pasted on a kept printing's empty first line are all in it" {
  var bench = Bench.typed("/aa/aa/ab", stocked_shop())
  bench.press_on_printing(1, "t")
  bench.press_on_line(4, cut)
  bench.press_on_line(1, paste)
  expect marked_copy(bench.state.job.editor.manuscript) == "ab//aa/aa/"
    and bench.state.job.editor.manuscript.keeping.lines_of(0) == (0, 4)
}
