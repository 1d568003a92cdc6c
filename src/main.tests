// These tests run the real main on a fake terminal. Time is simulated, so waiting takes no time.
import sockets { FakeSignals }
import system { FakeDisk, FakeEnv, FakeLog, FakeStdin, FakeStdout }
import unix { FakeTerminal }
import ./formats
import ./keyboard { ask_depth, down, interrupt, print, quit, toggle_break, toggle_numbers }
import ./samples { manuscript_of, shop_of }

with Env = FakeEnv { vars: Map(), arguments: ["shop", "poster"] },
  Fs, Disk, FileInfo, FileControl = FakeDisk.new(),
  Log = FakeLog.new(),
  Signals = FakeSignals.new(),
  Stdin = FakeStdin { input: [], stays_open: true },
  Stdout, Console = FakeStdout.new(),
  Terminal = FakeTerminal.new()

fn saved_copy() -> Text {
  letters.to_text(Folder { path: "shop" }.read_copy("poster")?.letters else [])
}

fn has_logged(text: Str) -> Bool { Log.lines.any(line => line.contains(text)) }

test "the copy is saved at a quit, and is there the next time" {
  run_as_written()  // If a key were lost, the program would rightly keep running.
  Stdin.after(1s, "ink{quit}")
  expect main() == 0 and Terminal.mode is :normal and saved_copy() == "ink\n"
  Stdin.after(1s, "p{quit}")
  expect main() == 0 and saved_copy() == "pink\n"
}

test "the copy is saved at Ctrl-C" {
  run_as_written()
  Stdin.after(1s, "ink{interrupt}")
  expect main() == 130 and saved_copy() == "ink\n"
}

test "the copy is saved at a signal, and the terminal is put back" {
  run_as_written()
  Stdin.after(1100ms, "ink")
  Signals.after(1200ms, :hup)
  _ = main()
  expect Terminal.mode is :normal and Signals.exit_signal == :hup and saved_copy() == "ink\n"
}

test "copy that can't be saved is printed at the end" {
  run_as_written()
  Fs.free_bytes = 0
  Stdin.after(1s, "ink\rpot")
  Stdin.after(3s, quit)
  expect main() == 1 and has_logged("printed above")
  expect Stdout.out.contains("Not saved") and Stdout.out.contains("ink\npot\n")
}

test "a file that can't be read is left alone" {
  run_as_written()
  path = each("shop/shop.json", "shop/jobs/poster/copy.json")
  Fs.files[path] = copy "shopping list".bytes
  expect main() == 1 and has_logged("is wrong") and Fs.files[path] == "shopping list"
}

test "a file that can't be opened isn't taken for a new one" {
  run_as_written()
  write_shop("ink", "ink")
  Fs.denied = [each("shop/shop.json", "shop/jobs/poster/copy.json")]
  Stdin.after(1s, quit)
  expect main() == 1 and has_logged("can't read the")
}

test "a job's name can't lead out of its folder" {
  Env.arguments = ["shop", each("..", "a/b", "", " a", "a\nb")]
  expect main() == 2 and Fs.files.is_empty()
}

test "it says so if there's no terminal" {
  Terminal.attached = false
  expect main() == 1 and has_logged("can't use the terminal")
}

fn write_shop(case: Str, text: Str) {
  io.make_folders("shop/jobs/poster")
  io.save("shop/shop.json", formats.shop_to_json(shop_of([("Caslon", case)])))
  io.save("shop/jobs/poster/copy.json", formats.job_to_json(manuscript_of(text)))
}

test "--print needs no terminal, and its exit code says whether a line was left out" {
  run_as_written()
  Terminal.attached = false
  Env.arguments = ["shop", "poster", "--print"]
  expect main() == 1 and has_logged("no job called poster") and Fs.files.is_empty()
  write_shop("ab", "ab\nb")
  expect main() == 0 and Stdout.out.contains("poster: picking list for printing 2 of 2")
  write_shop("b", "ab\nb")
  expect main() == 3 and has_logged("left out 1 line that can't be set")
}

test "--print leaves out a line whose typeface the shop doesn't have" {
  run_as_written()
  write_shop("aaaabbbbbbbbb", "")
  io.save("shop/jobs/poster/copy.json", `{"passages": [{"typeface": 2, "text": "a"}]}`)
  Env.arguments = ["shop", "poster", "--print"]
  expect main() == 3 and Stdout.out.contains("It's short of 1 'a' in unnamed typeface 2.")
}

test "a printing stays kept after a quit, in the editor and in --print" {
  run_as_written()
  write_shop("aa", "aa\naa\naa")
  Stdin.after(1s, "\tt\ta 4\r\try{quit}")
  expect main() == 0
  Stdin.after(1s, "{down} {quit}")
  expect main() == 0
  Env.arguments = ["shop", "poster", "--print"]
  expect main() == 0 and Stdout.out.contains("Line 1, 2 pieces\nTied up already.\n")
  expect Stdout.out.contains("Lines 2 to 3, 4 pieces\nFirst put back")
}

test "--print goes by the depth and the breaks that were set before a quit" {
  run_as_written()
  (text, keys, code, rows) = each(
    ("a\na\na\na\na\na\na", "{ask_depth}3\r", 0, "\nPages 2 to 3\nLines 4 to 7, 4 pieces\n"),
    ("a\na\na\na\na", "{down}{down}{toggle_break}", 0, "\nPage 2\nLines 3 to 5, 3 pieces\n"),
    ("aa\nb\naa\na", "{ask_depth}2\r", 3, "\nPage 2\nLines 3 to 4, 3 pieces\n"),
  )

  write_shop("aaaa", text)
  Stdin.after(1s, "{keys}{print}{quit}")
  expect main() == 0
  Env.arguments = ["shop", "poster", "--print"]
  expect main() == code and Stdout.out.contains(rows)
  expect Stdout.out.ends_with(io.read_text("shop/jobs/poster/picking.txt"))
}

test "--print has the page numbers, and its exit code says whether anything was left out" {
  run_as_written()
  (text, depth, code, rows, message) = each(
    ("a\na\na\na\na\na\na", 3, 0, "    7  a\n-- number 3 in Caslon --\n", ""),
    ("aa\nb\naa\na", 2, 3, "    4  a\n-- number 2 in Caslon --\n", "left out 1 line that"),
    ("1", 1, 3, "-- number 1 (left out) --\n", "left out 1 page number that"),
    ("b\n\n\n\na", 1, 3, "-- number 5 (left out) --\n", "1 line and 2 page numbers that"),
  )

  write_shop("aaaa123", text)
  Stdin.after(1s, "{ask_depth}{depth}\r{toggle_numbers}{quit}")
  expect main() == 0
  Env.arguments = ["shop", "poster", "--print"]
  expect main() == code and Stdout.out.contains(rows)
  expect has_logged(message) == (code == 3)
}

test "--print says to put back the job's own standing type, as Ctrl-P does" {
  run_as_written()
  write_shop("aaaa", "aa\n".repeat(7))
  Stdin.after(1s, "\t{down}t{print}{quit}")
  expect main() == 0
  Env.arguments = ["shop", "poster", "--print"]
  expect main() == 0 and Stdout.out.contains("First put back the type of printings 2 and 3.")
  expect Stdout.out.ends_with(io.read_text("shop/jobs/poster/picking.txt"))
}

test "a job whose name is as long as a folder's can be is locked and saved" {
  run_as_written()
  name = "j".repeat(255)
  Env.arguments = ["shop", name]
  Stdin.after(1s, "ink{quit}")
  expect main() == 0 and io.exists("shop/jobs/{name}/copy.json")
}
