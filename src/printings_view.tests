import io
import system { FakeDisk }
import ./bench { Bench }
import ./keyboard { escape, page_down, print, up }
import ./samples { shop_of }

with Fs, Disk, FileInfo, FileControl = FakeDisk.new()

test "the screen opens at the cursor's printing, and shows each picking list" {
  var bench = Bench.new(shop_of([("Caslon", "aab")]))
  bench.press("aa\rb\ra\t")
  expect bench.shows("1. Lines 1 to 2") and bench.shows("printing 2 of 2")
  bench.press(up)
  expect bench.shows("printing 1 of 2") and bench.shows("a   2 | b   1")

  // Letters don't reach the copy from here.
  bench.press("xyz{escape}")
  expect bench.shows("left after printing 2") and not bench.shows("xyz")
}

test "a long picking list scrolls" {
  var bench = Bench.new(shop_of([("Caslon", "ab")]))
  bench.press("a{"\r".repeat(25)}b\t")
  expect not bench.shows("26  b")
  bench.press(page_down)
  expect bench.shows("26  b")
}

test "Ctrl-P prints every picking list to a file, or says why it can't" {
  var bench = Bench.new(shop_of([("Caslon", "a")]))
  bench.press("a\ra{print}")
  expect bench.shows("Printed 2 picking lists to shop/jobs/poster/picking.txt")
  expect io.read_text("shop/jobs/poster/picking.txt") == picking.lists_text(bench.state.job)
  Fs.free_bytes = 0
  bench.press(print)
  expect bench.shows("Not done: can't write the picking lists")
  bench.press("a")
  expect not bench.shows("Not done")
}

test "a printing with no pieces can't be tied up, and so can't be let go" {
  var bench = Bench.saved("b")
  bench.press("\tt")
  expect bench.shows("Not done: this printing has no type to tie up")
  bench.press("u")
  expect bench.shows("Not done: this printing isn't kept")
  expect bench.state.folder.read_shop().standing == [] and bench.state.job.marks() == [none]
}
