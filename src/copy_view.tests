import system { FakeDisk }
import ./bench { Bench, left, shift_left, up }
import ./samples { shop_of }

with Fs, Disk, FileInfo, FileControl = FakeDisk.new()

fn Bench.copy_text(self) -> Text { letters.to_text(@state.job.editor.letters) }

test "keys type, move, select and undo" {
  var bench = Bench.new(shop_of([("Caslon", "abcabc")]))
  bench.press("ab\rcc{up}{left}b")
  expect bench.copy_text() == "abb\ncc\n" and bench.shows("1  abb") and bench.shows("2  cc")
  bench.press("{shift_left}{shift_left}")
  expect ui.highlighted_text(bench.frame).contains("ab")
  bench.press("\x18\x1b[1;5F\x16")
  expect bench.copy_text() == "b\nccab\n"
  bench.press("\x01\x7f")
  expect bench.copy_text() == "\n"
  bench.press("\x1a\x1a\x19")
  expect bench.copy_text() == "b\nccab\n"
}

test "a paste is typed as it is, and none of it is taken for a key" {
  var bench = Bench.new(shop_of([("Caslon", "")]))
  bench.press("\x1b[200~a\tb\rc\x11\x1b[201~")
  expect bench.copy_text() == "a b\nc\n" and not bench.session.has_quit()
}

test "the copy scrolls to keep the cursor in view" {
  var bench = Bench.new(shop_of([("Caslon", "ab")]))
  bench.press("a{"\r".repeat(50)}{" ".repeat(100)}b")
  expect bench.shows("51 ") and bench.shows(" b") and not bench.shows("1  a")
  bench.press("\x1b[1;5H")
  expect bench.shows("1  a")
}
