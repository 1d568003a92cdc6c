import system { FakeDisk }
import ./bench { Bench }
import ./keyboard {
  ask_depth, backspace, choose_face, cut, delete, down, escape, left, new_face, next_shortage,
  page_down, page_up, paste, print, redo, rename_face, right, select_all, shift_right, shift_tab,
  shift_up, toggle_break, toggle_numbers, undo, up,
}
import ./letters
import ./pieces { fi }
import ./samples { case_of, shop_of }
import ./shop { Shop, Standing }

with Fs, Disk, FileInfo, FileControl = FakeDisk.new()

test "on every screen, the copy is saved within half a second" {
  var bench = Bench.new(shop_of([("Caslon", "ink")]))
  bench.press("ink{"\t".repeat(each(0..4))}")
  bench.wait(500ms)
  expect bench.state.folder.read_copy("poster")?.letters == letters.from_text("ink\n", 1)
}

const typing = "a|f|i|n|r|t|u|y| |1|語|\u{301}|a 1|aa\rfi\r|\r|{backspace}|{delete}"
const switching = "\t|{shift_tab}|{escape}"
const moving = "{up}|{down}|{right}|{left}|{shift_up}|{shift_right}|{page_up}|{page_down}"
const editing = "{select_all}|{choose_face}|{paste}|{cut}|{redo}|{undo}"
const paging = "{ask_depth}|{ask_depth}1\r|{ask_depth}2\r|{toggle_numbers}|{toggle_break}"
const others = "{next_shortage}|{print}|{rename_face}"

const keys: List<Text> =
  "{typing}|{switching}|{moving}|{editing}|{paging}|{others}".split('|').map(key => Text(key))

test "on every screen and in every dialog, Esc does the same however soon the next key follows" {
  var slow = Bench.new(shop_of([("Caslon", "aa")])), quick = Bench.open("poster")
  place = each("", ask_depth, choose_face, "\t", "\t\t", "\t\t{new_face}", "\t\t\t", "\t\t\tr")
  next = each(keys)
  slow.press("a\tt\t\t\t{place}{escape}")
  slow.press(next)
  quick.press("a\tt\t\t\t{place}{escape}{next}")
  expect quick.frame.text() == slow.frame.text()
}

type Presses = List<u8> where it.size <= 40
type Side = Int where 0 <= it <= 90

// A Session doesn't catch a panic, as the real loop does.
test "no keys on a screen of any size break it, or plan for type that's tied up" (
  presses: Presses,
  columns: Side,
  rows: Side,
) {
  var current = shop_of([("Caslon", "aaafint{fi}"), ("Gill", "a語")])
  current.tie_up(Standing { job: "menu", ordinal: 1, pieces: case_of("an") })
  var bench = Bench.new(current, (columns, rows))
  for press in presses {
    bench.press(keys[press % keys.size])
    saved = bench.state.folder.read_shop()
    for printing in bench.state.job.plan.printings {
      for piece, count in printing.picked.counts {
        tied =
          saved.standing.sum(each => if each.job == "poster" { 0 } else { each.pieces.get(piece) })
        expect count + tied <= saved.owned.get(piece)
      }
    }
  }
}

test "no number that a shop's file can hold breaks a screen or an action" {
  limits = [0, Size.largest() - 1, Size.largest()]
  (face, count, printing) = (each(limits), each(limits), each(limits))
  var current = Shop.new()
  current.name_face(face, "Caslon")
  for piece in samples.groups_of("afi{fi}", face) { current.set_owned(piece, count) }
  current.tie_up(Standing { job: each("menu", "poster"), ordinal: printing, pieces: current.owned })

  var bench = Bench.new(current)
  for step in [
    "a fffi\rfi{next_shortage}{print}{choose_face}",
    "\r\t",
    "t\t",
    "a 1\r{new_face}Gill\r",
    "{new_face}Bodoni\r",
    "\tr",
    "y",
  ] {
    bench.press(step)
    expect bench.state.folder.read_shop() == bench.state.job.shop.value
  }
}
