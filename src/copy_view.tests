import system { FakeDisk }
import ./bench { Bench }
import ./drawn { DrawnJob }
import ./keyboard {
  backspace, choose_face, ctrl_end, ctrl_h, ctrl_home, cut, down, escape, left, line_end,
  next_shortage, page_down, page_up, paste, quit, redo, shift_left, terminal_paste, toggle_break,
  undo, up,
}
import ./manuscript { Manuscript }
import ./pieces
import ./samples { shop_of }
import ./shop { Shop }

with Fs, Disk, FileInfo, FileControl = FakeDisk.new()

fn Bench.copy_text(self) -> Text { letters.to_text(@state.job.editor.manuscript.letters) }

test "keys type, move, select and undo" {
  var bench = Bench.new(shop_of([("Caslon", "abcabc")]))
  bench.press("ab\rcc{up}{left}b")
  expect bench.copy_text() == "abb\ncc\n" and bench.shows("1  abb") and bench.shows("2  cc")
  bench.press("{shift_left}{shift_left}")
  expect ui.highlighted_text(bench.frame).contains("ab")
  bench.press("{cut}{ctrl_end}{paste}")
  expect bench.copy_text() == "b\nccab\n"
  bench.press("{keyboard.select_all}{backspace}")
  expect bench.copy_text() == "\n"
  bench.press("{undo}{undo}{redo}")
  expect bench.copy_text() == "b\nccab\n"
}

test "Ctrl-H erases, as Backspace does" {
  var bench = Bench.saved("ab", shop_of([("Caslon", "aaaabbbbbbbbb")]))
  bench.press("{line_end}{ctrl_h}")
  expect bench.copy_text() == "a\n"
}

test "PgDn and PgUp move by one line less than the screen shows, and keep the column" {
  var bench = Bench.saved("a\n".repeat(60), shop_of([("Caslon", "a".repeat(99))]))
  bench.press("{page_down}b")
  expect bench.copy_text() == "{"a\n".repeat(16)}ba\n{"a\n".repeat(43)}"
  bench.press("{page_up}b")
  expect bench.copy_text() == "ab\n{"a\n".repeat(15)}ba\n{"a\n".repeat(43)}"
}

test "below 40 columns the help leaves out the keys for pages, which still work" {
  columns = each(39, 40)
  var bench = Bench.saved("a", shop_of([("Caslon", "aaaabbbbbbbbb")]), (columns, 24))
  for key in ["ctrl+d", "ctrl+l", "ctrl+f"] { expect bench.shows(key) == (columns == 40) }
  bench.press(toggle_break)
  expect bench.shows("Page 1 (break)")
}

test "a paste is typed as it is, and none of it is taken for a key" {
  var bench = Bench.new(shop_of([("Caslon", "")]))
  bench.press(terminal_paste("a\tb\rc{quit}"))
  expect bench.copy_text() == "a b\nc\n" and not bench.session.has_quit()
}

test "the copy scrolls to keep the cursor in view" {
  var bench = Bench.new(shop_of([("Caslon", "ab")]))
  bench.press("a{"\r".repeat(50)}{" ".repeat(100)}b")
  expect bench.shows("51 ") and bench.shows(" b") and not bench.shows("1  a")
  bench.press(ctrl_home)
  expect bench.shows("1  a")
}

fn Bench.marked(self, color: tui.Color) -> List<Text> {
  @styled(style => style.reverse and style.color == color)
}

test "the first shortage is marked as it's typed, and a division is proposed" {
  var bench = Bench.new(shop_of([("Caslon", "aabbc")]))
  bench.press("ab\rca")
  expect bench.shows("Enough letters") and bench.shows("1 printing")
  bench.press("abb")
  expect bench.shows("First shortage: 'a' in Caslon, on line 2.") and bench.shows("2 printings")
  expect bench.shows("Printing 2 starts here, for want of 'a' in Caslon")
  expect bench.shows("▶    2  caabb") and bench.marked(:yellow) == ["a"]
  bench.press(next_shortage)
  expect bench.state.job.editor.cursor == 5
}

test "a line that can't be set alone is flagged, with what it lacks" {
  var bench = Bench.new(shop_of([("Caslon", "aab")]))
  bench.press("ab\ra&aaa")
  expect bench.shows("Line 2 can't be set even alone: short of 2 'a', 1 '&' in Caslon.")

  // The second mark is in the case, on the letter that was typed last.
  expect bench.shows("✗    2  a&aaa") and bench.marked(:red) == ["&", "a -2"]
  expect bench.shows("1 flagged  1 printing")
}

test "Ctrl-N goes round the shortages" {
  var bench = Bench.new(shop_of([("Caslon", "a")]))
  bench.press("a\ra\r z\r")
  for expected in [2, 5, 2] {
    bench.press(next_shortage)
    expect bench.state.job.editor.cursor == expected
  }
}

test "letters are underlined where a joined piece sets them" {
  var bench = Bench.new(shop_of([("Caslon", "{pieces.fi}{pieces.ffl}fi")]))
  bench.press("fi ffl\rfi\rfi")
  expect bench.styled(style => style.underline) == ["fi", "ffl", "fi"]
  expect bench.shows("2 printings")
}

test "the joined part of a group that's split is underlined" {
  var bench = Bench.new(shop_of([("Caslon", "{pieces.ff}{pieces.fl}fi")]))
  bench.press("ffi ffl")
  expect bench.styled(style => style.underline) == ["ff", "fl"]
}

test "a flagged line that has scrolled away takes no joined piece" {
  var bench = Bench.new(shop_of([("Caslon", "{pieces.fi}fi")]))
  bench.press("fiz{"\r".repeat(40)}fi fi")
  expect not bench.shows("fiz") and bench.styled(style => style.underline) == ["fi"]
}

test "divisions don't push the cursor off the screen" {
  var bench = Bench.new(shop_of([("Caslon", "ab")]))
  bench.press("{"a\r".repeat(40)}ab")
  expect bench.shows("41  ab") and bench.shows("Printing 41")
}

test "a passage that's given another typeface draws on that case" {
  var bench = Bench.new(shop_of([("Caslon", "ab"), ("Gill", "aab")]))
  bench.press("ab\r\rab{choose_face}")
  expect bench.shows("Typeface for this passage") and bench.shows("2 printings")
  bench.press("{down}\r")
  expect bench.shows("Gill: left after printing 1") and bench.shows("a 1  b 0")
  expect bench.shows("Enough letters") and bench.copy_text() == "ab\n\nab\n"
}

test "a typeface can go to a selection, or to what's typed next, or nowhere" {
  var bench = Bench.new(shop_of([("Caslon", "ab"), ("Gill", "ab")]))
  bench.press("ab{shift_left}{choose_face}")
  expect bench.shows("Typeface for the selection")
  bench.press("{down}\r{line_end}{choose_face}{up}na{choose_face}x{down}{escape}")
  expect bench.state.job.editor.manuscript.letters.map(letter => letter.face) == [1, 2, 1, 1]
  expect bench.copy_text() == "aba\n" and not bench.shows("Typeface for")
}

test "in a shop with no typefaces, the dialog for choosing one can only be closed" {
  var bench = Bench.new(Shop.new())
  for keys in ["a{choose_face}", "\r"] {
    bench.press(keys)
    expect bench.shows("The shop has no typefaces yet.")
  }

  bench.press(escape)
  expect not bench.shows("no typefaces yet") and bench.copy_text() == "a\n"
}

test "a shortage in letters that could join names the letter that runs out" {
  var bench = Bench.new(shop_of([("Caslon", "itoffce")]))
  bench.press("it\roffice")
  expect bench.shows("First shortage: 'i' in Caslon, on line 2.")
}

test "the first shortage names a piece of which the copy up to there needs more" (seed: Int) {
  sample = DrawnJob.new(seed)
  place = sample.job.plan.first_shortage else return
  group = letters.groups(sample.lines[place.line])[place.group]
  so_far = sample.lines[..place.line].flat_map(line => line + letters.from_text(" ", 1))
    + sample.lines[place.line][..group.start + group.size]
  needed = Job.new("card", Manuscript { letters: so_far }, sample.job.shop.value).plan.pick_alone(0)

  // The cursor goes to a new line, since a flagged one has a message of its own.
  var bench = Bench.open("card")
  bench.state.job = sample.job
  bench.press("{ctrl_end}\r")
  expect needed.counts.any((piece, count) => {
    count > sample.free.get(piece)
      and bench.shows("First shortage: {sample.job.shop.piece_name(piece)}, on")
  })
}

test "a wide letter that doesn't fit the last column leaves a sign" {
  var bench = Bench.new(shop_of([("Caslon", "語")]))
  bench.press("{" ".repeat(71)}語\r")
  expect bench.shows("›")
}
