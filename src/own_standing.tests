// What a job's picking lists say of the type that the job itself has standing.
import io
import system { FakeDisk }
import ./bench { Bench }
import ./samples { shop_of }

with Fs, Disk, FileInfo, FileControl = FakeDisk.new()

const line_end = "\x1b[F"
const print = "\x10"
const warning = "This job has type standing. Put it back first."

// Seven lines of "aa", in four printings.
fn four_printings() -> Bench {
  var bench = Bench.new(shop_of([("Caslon", "aaaa{"b".repeat(9)}")]))
  bench.press("aa{"\raa".repeat(6)}")
  bench
}

fn is_about_putting_back(row: Str) -> Bool { row.contains("put back") or row.contains("it back") }

// What each list that Ctrl-P prints says to put back, with a / between its rows. The Printings
// screen has to say the same.
fn Bench.orders(edit self) -> List<Text> {
  @press(print)
  var orders = List<Text>()
  for at, sheet in io.read_text("shop/jobs/poster/picking.txt").split('\x0c').list() {
    printed = sheet.lines().filter(row => is_about_putting_back(row)).join("/")
    @press_on_printing(at + 1, "")
    screen = @frame.text()
    shown =
      screen.split_text("│").map(cell => cell.trim()).filter(row => is_about_putting_back(row))
    expect shown.join("/") == printed
    orders.push(printed)
  }

  orders
}

fn put_back(printings: Str) -> Text { "First put back the type of {printings}." }

test "every list but the standing printing's says to put that back, until it's returned" {
  var bench = four_printings()
  bench.press_on_printing(2, "t")
  expect bench.orders()
    == [put_back("printing 2"), "", put_back("printing 2"), put_back("printings 2 and 3")]
  bench.return_type("poster")
  expect bench.orders()
    == ["", put_back("printing 1"), put_back("printing 2"), put_back("printing 3")]
}

test "every list warns of standing type that's no longer any printing's" {
  var bench = four_printings()
  bench.press_on_printing(2, "t")
  bench.press_on_line(3, "{line_end}b")
  expect bench.orders() == [
    warning,
    "{warning}/{put_back("printing 1")}",
    "{warning}/{put_back("printing 2")}",
    "{warning}/{put_back("printing 3")}",
  ]

  expect not bench.shows("■")
  expect io.read_text("shop/jobs/poster/picking.txt").contains("changed since.\n{warning}\nFirst")
}
