// What a job's picking lists say of the type that the job itself has standing.
import io
import random
import system { FakeDisk }
import ./bench { Bench, is_about_putting_back }
import ./keyboard { backspace, cut, down, line_end, print, undo }
import ./samples { case_of, shop_of }
import ./shop { Standing }

with Fs, Disk, FileInfo, FileControl = FakeDisk.new()

const warning = "This job has type standing. Put it back first."

// Seven lines of "aa", in four printings.
fn four_printings() -> Bench {
  Bench.typed("aa{"/aa".repeat(6)}", shop_of([("Caslon", "aaaa{"b".repeat(9)}")]))
}

// What each list that Ctrl-P prints says to put back, with a / between its rows. The Printings
// screen has to say the same.
fn Bench.orders(edit self) -> List<Text> {
  @press_on_printing(1, print)
  var orders = List<Text>()
  for at, list in io.read_text("shop/jobs/poster/picking.txt").split('\x0c').list() {
    printed = list.lines().filter(row => is_about_putting_back(row)).join("/")
    if at > 0 { @press(down) }
    screen = @frame.text()
    shown =
      screen.split_text("│").map(cell => cell.trim()).filter(row => is_about_putting_back(row))
    expect shown.join("/") == printed
    orders.push(printed)
  }

  orders
}

fn put_back(printings: Str) -> Text { "First put back the type of {printings}." }

test "every list but the standing printing's says to put that back, until it's returned" {
  var bench = four_printings()
  bench.press_on_printing(2, "t")
  expect bench.orders()
    == [put_back("printing 2"), "", put_back("printing 2"), put_back("printings 2 and 3")]
  bench.return_type("poster")
  expect bench.orders()
    == ["", put_back("printing 1"), put_back("printing 2"), put_back("printing 3")]
}

test "every list warns of standing type that's no longer any printing's" {
  var bench = four_printings()
  bench.press_on_printing(2, "t")
  bench.press_on_line(3, "{line_end}b")
  expect bench.orders() == [
    warning,
    "{warning}/{put_back("printing 1")}",
    "{warning}/{put_back("printing 2")}",
    "{warning}/{put_back("printing 3")}",
  ]

  expect not bench.shows("■")
  expect io.read_text("shop/jobs/poster/picking.txt").contains("changed since.\n{warning}\nFirst")
}

fn Bench.take_any_step(edit self, edit rng: random.Rng) {
  printing = 1 + rng.below(@state.job.plan.printings.size)
  line = 1 + rng.below(@state.job.plan.lines.size)
  match rng.below(8) {
    0 => @return_type(["card", "poster"][rng.below(2)])
    1 => @count("a {rng.below(8)}")
    2 => @press_on_printing(printing, "u")
    3 | 4 => @press_on_printing(printing, "t")
    else => @press_on_line(line, ["a", "b", "aa\r", backspace, cut, undo][rng.below(6)])
  }
}

test "whatever is done, no list but the standing printing's is silent about the standing type" (
  seed: Int,
) {
  // If this type is the job's own, it has no record of the tie-up.
  var rng = random.new(seed), current = shop_of([("Caslon", "aaaab")])
  current.tie_up(Standing {
    job: ["card", "poster"][rng.below(2)],
    ordinal: 4,
    pieces: case_of("aa"),
  })

  var bench = Bench.typed("aa{"/aa".repeat(6)}", current)
  for _ in 0..8 {
    bench.take_any_step(edit rng)
    has_standing = bench.state.folder.read_shop().standing.any(each => each.job == "poster")
    orders = bench.orders()
    ordinals = List.filled_by(orders.size, at => at + 1)
    marked = copy ordinals.first_where(ordinal => bench.shows("■ {ordinal}. "))
    for own in ordinals {
      order = orders[own - 1]
      named = order.words().filter_map(word => word.trim_suffix(".").to_int())
      expect named
        == ordinals.filter(other => marked != own and (marked == other or other == own - 1))
      expect order.starts_with(warning) == (has_standing and marked is none)
      expect not has_standing or marked == own or not order.is_empty()
    }
  }
}
