// Kept printings, from the keys that are pressed to the picking lists and the screens.
import random
import system { FakeDisk }
import ./bench { Bench }
import ./folder { Folder }
import ./keyboard { backspace, choose_face, cut, delete, down, line_end, redo, undo }
import ./picking
import ./samples { case_of, four_a_shop, shop_of }
import ./shop { Shop, Standing }

with Fs, Disk, FileInfo, FileControl = FakeDisk.new()

// The shop owns four a's, and the job "card" has two of them standing.
fn shared_shop() -> Shop {
  var current = four_a_shop()
  current.tie_up(Standing { job: "card", ordinal: 1, pieces: case_of("aa") })
  current
}

// Just this printing has the sign for standing, and will when the job is opened again.
fn Bench.expect_standing(edit self, ordinal: Int) {
  @wait(1s)
  var reopened = Bench.open("poster")
  @turn_to("Printings")
  reopened.turn_to("Printings")
  for text in [@frame.text(), reopened.frame.text()] {
    expect text.contains("■ {ordinal}. ") and text.contains("■ Printing {ordinal} is standing.")
    expect text.count("■") == 2
  }
}

test "no line is missed when another job's type is returned after a tie-up" {
  var bench = Bench.typed("aa/aa/aa", shared_shop())
  bench.press_on_printing(1, "t")
  bench.return_type("card")
  expect bench.lists() == ["Line 1, 2 pieces / Tied up already.", "Lines 2 to 3, 4 pieces"]
  bench.expect_standing(1)
}

test "the copy says which divisions are there because of a kept printing" {
  var bench = Bench.typed("aa/aa/aa/aa/aa", shared_shop())
  bench.press_on_printing(2, "t")
  bench.return_type("card")
  bench.turn_to("Copy")
  expect bench.shows("Printing 2 starts here, because it's kept")
  expect bench.shows("Printing 3 starts here, because printing 2 is kept")
  expect bench.shows("Printing 4 starts here, for want of 'a'")
}

// Whether the list of printings has a row with this text and this sign.
fn Bench.has_sign(self, text: Str, sign: Str) -> Bool {
  @frame.text().lines().any(row => row.contains(text) and row.contains("{sign} ││"))
}

test "a kept printing is marked as changed for as long as its text differs" {
  var bench = Bench.typed("aa/aa/aa", shared_shop())
  bench.press_on_printing(1, "t")
  for job in ["card", "poster"] { bench.return_type(job) }
  bench.press_on_line(1, "{line_end}a\t")
  expect bench.lists()
      == ["Line 1, 3 pieces / Tied up already, but changed since.", "Lines 2 to 3, 4 pieces"]
    and bench.has_sign("1. Line 1", "≠")
  expect bench.shows("a   3") and bench.shows("Tied up already, but changed since.")
  bench.press_on_line(1, "{line_end}{backspace}\t")
  expect bench.shows("Tied up already.") and bench.has_sign("1. Line 1", "●")
  expect bench.has_sign("2. Lines 2 to 3", " ") and bench.shows("● kept  ≠ changed")
}

test "another typeface is a change, but a line that can no longer be set isn't" {
  var bench = Bench.new(shop_of([("Caslon", "a"), ("Gill", "a")]))
  bench.press("a\tt")
  bench.return_type("poster")
  bench.count("a 0")
  expect bench.shows("1 flagged") and bench.lists() == ["Line 1, 0 pieces / Tied up already."]
  bench.press_on_line(1, "{choose_face}{down}\r")
  expect bench.lists() == ["Line 1, 1 piece / Tied up already, but changed since."]
}

test "a line that was left out and can now be set is a change, until the next tie-up" {
  var bench = Bench.typed("aa/b/aa/aa")
  bench.press_on_printing(1, "t")
  expect bench.lists() == ["Lines 1 to 3, 4 pieces / Tied up already.", "Line 4, 2 pieces"]
  bench.count("b 1")
  expect bench.lists()
    == ["Lines 1 to 3, 5 pieces / Tied up already, but changed since.", "Line 4, 2 pieces"]
  bench.press_on_printing(1, "t")
  expect bench.lists() == ["Lines 1 to 3, 5 pieces / Tied up already.", "Line 4, 2 pieces"]
    and bench.shows("a   4 | b   1")
}

test "what's kept is the printing that was shown, even if the shop has just changed" {
  var bench = Bench.typed("aa/b/aa", shared_shop()), card = Bench.open("card")
  card.return_type("card")
  card.count("b 1")
  bench.press_on_printing(1, "t")
  expect bench.lists()
    == ["Lines 1 to 2, 3 pieces / Tied up already, but changed since.", "Line 3, 2 pieces"]
}

test "a kept printing is divided only while it doesn't fit" {
  var bench = Bench.typed("aa/aa/aa")
  bench.press_on_printing(1, "t")
  bench.return_type("poster")
  bench.count("a 2")
  expect bench.lists() == [
    "Line 1, 2 pieces / Tied up already.",
    "Line 2, 2 pieces / Tied up already.",
    "Line 3, 2 pieces",
  ]
  bench.turn_to("Copy")
  expect bench.shows("Printing 2 starts here, for want of 'a'")
  bench.count("a 6")
  expect bench.lists() == ["Lines 1 to 2, 4 pieces / Tied up already.", "Line 3, 2 pieces"]
}

// One kept printing of four lines, in four parts.
fn in_parts() -> Bench {
  var bench = Bench.typed("a/ a/  a/   a\tt")
  bench.return_type("poster")
  bench.count("a 1")
  bench
}

test "a part that's tied up is kept by itself, and the others stay kept" {
  var bench = in_parts()
  bench.press_on_printing(2, "t")
  bench.count("a 4")
  expect bench.lists() == [
    "Line 1, 1 piece / Tied up already.",
    "Line 2, 1 piece / Tied up already.",
    "Lines 3 to 4, 2 pieces / Tied up already.",
  ]
}

test "wherever the change is, the parts that aren't tied up again keep their mark" {
  var bench = in_parts()
  bench.press_on_line(each(1..5), each(" ", "a\r"))
  expect bench.lists().all(list => list.ends_with("changed since."))
  ordinal = each(1..5)
  bench.press_on_printing(ordinal, "t")
  for at, list in bench.lists() {
    expect list.ends_with(if at + 1 == ordinal { "Tied up already." } else { "changed since." })
  }
}

test "the parts that hold a change lose its mark if it's taken back" {
  var bench = in_parts()
  bench.press_on_line(3, " ")
  bench.press_on_printing(1, "t")
  bench.press_on_line(3, delete)
  expect bench.lists() == [
    "Line 1, 1 piece / Tied up already.",
    "Line 2, 1 piece / Tied up already.",
    "Line 3, 1 piece / Tied up already.",
    "Line 4, 1 piece / Tied up already.",
  ]
}

test "a tie-up that's refused, or that didn't reach the shop, keeps nothing" {
  var bench = Bench.typed("aa/aa/aa"), card = Bench.open("card")
  if each(true, false) { card.press("a\tt") } else { Fs.free_bytes = 0 }
  bench.press_on_printing(1, "t")
  expect not bench.shows("Tied up") and bench.state.job.marks().all(mark => mark is none)
}

test "a tie-up isn't done until the job is saved, and that's tried again" {
  var bench = Bench.typed("aa")
  Fs.denied = ["shop/jobs/poster/copy.json"]
  bench.press("\tt")
  expect bench.shows("May not be saved") and not bench.shows("Tied up the type")
  Fs.denied = []
  bench.wait(1s)
  expect Bench.open("poster").lists() == ["Line 1, 2 pieces / Tied up already."]
}

// Of five lines, the third is kept and standing. It was tied up as printing 3.
fn third_line_standing() -> Bench {
  var bench = Bench.typed("aa/aa/aa/aa/aa", shared_shop())
  bench.press_on_printing(3, "t")
  bench.return_type("card")
  bench
}

test "the standing lines keep their sign as their ordinal changes" {
  var bench = third_line_standing()
  expect bench.lists()
    == ["Lines 1 to 2, 4 pieces", "Line 3, 2 pieces / Tied up already.", "Lines 4 to 5, 4 pieces"]
  bench.expect_standing(2)
  bench.press_on_line(1, "aa\r")
  expect bench.lists() == [
    "Lines 1 to 2, 4 pieces",
    "Line 3, 2 pieces",
    "Line 4, 2 pieces / Tied up already.",
    "Lines 5 to 6, 4 pieces",
  ]
  bench.expect_standing(3)
}

test "every message gives the standing printing its present ordinal" {
  var bench = third_line_standing()
  expect bench.shows("poster, printing 2")
  bench.press_on_printing(3, "t")
  expect bench.shows("Tied up the type of printing 3, in place of printing 2.")
  expect bench.lists() == [
    "Lines 1 to 2, 4 pieces",
    "Line 3, 2 pieces / Tied up already.",
    "Lines 4 to 5, 4 pieces / Tied up already.",
  ]
  bench.expect_standing(3)
}

test "a standing line that's joined to the one above is warned of, and an undo brings it back" {
  var bench = third_line_standing()
  bench.press_on_line(3, "{backspace}\t")
  expect bench.lists() == ["Line 1, 2 pieces", "Line 2, 4 pieces", "Lines 3 to 4, 4 pieces"]
  expect bench.shows("the plan has changed") and not bench.shows("■")
  bench.press_on_line(1, undo)
  expect bench.lists()
    == ["Lines 1 to 2, 4 pieces", "Line 3, 2 pieces / Tied up already.", "Lines 4 to 5, 4 pieces"]
  bench.expect_standing(2)
}

test "erasing the empty line above a kept printing leaves it standing" {
  var bench = Bench.typed("aa/aa//aa/aa")
  for ordinal in [1, 2] { bench.press_on_printing(ordinal, "t") }
  expect bench.lists()
    == ["Lines 1 to 3, 4 pieces / Tied up already.", "Lines 4 to 5, 4 pieces / Tied up already."]
  bench.press_on_line(4, backspace)
  expect bench.lists() == [
    "Lines 1 to 2, 4 pieces / Tied up already, but changed since.",
    "Lines 3 to 4, 4 pieces / Tied up already.",
  ]
  bench.expect_standing(2)
}

test "a printing isn't taken for the standing one just by its ordinal and pieces" {
  var bench = Bench.typed("aa/aa/aa", shared_shop())
  bench.press_on_printing(1, "t")
  bench.press_on_line(1, each("{cut}\t", "aa\r\t"))
  expect bench.shows("the plan has changed") and not bench.shows("■")
  bench.wait(1s)
  var reopened = Bench.open("poster")
  reopened.press("\t")
  expect reopened.shows("the plan has changed") and not reopened.shows("■")
}

test "type that's standing with no record in the job is marked by its ordinal, and can be kept" {
  var current = shop_of([("Caslon", "aa")])
  current.tie_up(Standing { job: "poster", ordinal: 2, pieces: case_of("aa") })
  var bench = Bench.new(current)
  bench.press("aa\raa")
  bench.expect_standing(2)
  expect bench.lists() == ["Line 1, 2 pieces", "Line 2, 2 pieces"]
    and bench.shows("Press t to keep its lines.")
  bench.press("t")
  expect bench.lists() == ["Line 1, 2 pieces", "Line 2, 2 pieces / Tied up already."]
    and not bench.shows("Press t")
}

test "a kept printing can be let go once its type is returned" {
  var bench = Bench.typed("aa/aa/aa", shared_shop())
  bench.press_on_printing(1, "t")
  bench.return_type("card")
  bench.press_on_printing(each(1, 2), "u")
  expect bench.shows("Not done")
    and bench.lists() == ["Line 1, 2 pieces / Tied up already.", "Lines 2 to 3, 4 pieces"]
  bench.return_type("poster")
  bench.press_on_printing(1, "u")
  expect bench.shows("Let it go")
    and bench.lists() == ["Lines 1 to 2, 4 pieces", "Line 3, 2 pieces"]
}

test "no part of a standing printing can be let go, though it has changed" {
  var bench = Bench.typed("aa\tt")
  bench.press_on_line(1, "aaa\r")
  bench.press_on_printing(each(1, 2), "u")
  expect bench.shows("Not done: its type is standing")
  expect bench.lists() == [
    "Line 1, 3 pieces / Tied up already, but changed since.",
    "Line 2, 2 pieces / Tied up already, but changed since.",
  ]
}

test "letting a part go lets all its parts go, and no undo or redo brings them back" {
  var bench = in_parts()
  bench.press_on_line(2, "{cut}\r{undo}")
  bench.press_on_printing(each(1..4), "u")
  for keys in ["", redo, "{undo}{undo}"] {
    bench.press_on_line(1, keys)
    expect bench.state.job.marks().all(mark => mark is none)
  }
}

// A slow model of a job whose lines are all a's. `tie_up` tells apart the printings that are kept.
data ModelLine {
  wanted: Size,
  tie_up: Int? = none,
  was_left_out: Bool = false,
  stays_changed: Bool = false,
}

fn ModelLine.has_changed(self, free: Int) -> Bool {
  @stays_changed or (@was_left_out and @wanted <= free)
}

fn model_pieces(lines: [ModelLine], free: Int) -> Int {
  lines.sum(line => if line.wanted <= free { line.wanted } else { 0 })
}

fn model_mark(lines: [ModelLine], at: Size, free: Int) -> Str {
  tie_up = lines[at].tie_up else return ""
  if lines.any(line => line.tie_up == tie_up and line.has_changed(free)) {
    " / Tied up already, but changed since."
  } else {
    " / Tied up already."
  }
}

fn model_tie_up(edit lines: [ModelLine], start: Size, end: Size, free: Int, step: Int) {
  before = copy lines
  whole = before[start].tie_up
  for at in 0..lines.size {
    edit line = lines[at]
    if start <= at < end {
      line = ModelLine { wanted: line.wanted, tie_up: 2 * step, was_left_out: line.wanted > free }
    } else if whole is not none and line.tie_up == whole {
      others = if at < start { before[start..] } else { before[..end] }
      if others.any(other => other.tie_up == whole and other.has_changed(free)) {
        line.stays_changed = true
      }

      if at >= end { line.tie_up = 2 * step + 1 }
    }
  }
}

fn can_print(lines: [ModelLine], free: Int) -> Bool {
  lines.all(line => line.tie_up == lines[0].tie_up) and model_pieces(lines, free) <= free
}

fn fewest(lines: [ModelLine], free: Int) -> Int {
  var best = lines.size
  for end in 1..=lines.size {
    if can_print(lines[..end], free) { best = min(best, 1 + fewest(lines[end..], free)) }
  }

  best
}

fn free_now() -> Int {
  Folder { path: "shop" }.read_shop().free_for("poster").total()
}

test "whatever happens to the type, lines that were tied up together share with no others" (
  seed: Int,
) {
  var rng = random.new(seed), lines = List<ModelLine>()
  for _ in 0..=rng.below(7) { lines.push(ModelLine { wanted: rng.below(4) }) }
  var bench = Bench.typed(lines.map(line => "a".repeat(line.wanted)).join("/"), shared_shop())
  bench.wait(1s)
  var latest: Int? = none
  for step in 0..10 {
    at = rng.below(bench.state.job.plan.printings.size)
    chosen = copy bench.state.job.plan.printings[at]
    match rng.below(5) {
      0 => bench.return_type(["card", "poster"][rng.below(2)])
      1 => bench.count("a {rng.below(10)}")
      2 => {
        tie_up = copy lines[chosen.start].tie_up
        is_standing = tie_up == latest and bench.state.job.shop.standing_of("poster") is not none
        bench.press_on_printing(at + 1, "u")
        expect bench.shows("Not done") == (tie_up is none or is_standing)
        for edit line in lines {
          if line.tie_up == tie_up and not is_standing { line = ModelLine { wanted: line.wanted } }
        }
      }
      else => {
        bench.press_on_printing(at + 1, "t")
        expect bench.shows("Tied up the type") == (chosen.picked.total() > 0)
        if bench.shows("Tied up the type") {
          model_tie_up(edit lines, chosen.start, chosen.end, free_now(), step)
          latest = 2 * step
        }
      }
    }

    made = bench.state.job.plan.value
    free = free_now()
    expect made.printings.all(printing => can_print(lines[printing.start..printing.end], free))
    expect bench.lists().size == fewest(lines, free)
    expect Bench.open("poster").lists() == bench.lists()
    expect bench.lists() == made.printings.map(printing => {
      pieces = model_pieces(lines[printing.start..printing.end], free).with_noun("piece", "pieces")
      "{picking.line_range_text(printing)}, {pieces}{model_mark(lines, printing.start, free)}"
    })
  }
}
