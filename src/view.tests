import system { FakeDisk }
import ./bench { Bench, escape }
import ./letters
import ./pieces { fi }
import ./samples { case_of, shop_of }
import ./shop { Shop, Standing }

with Fs, Disk, FileInfo, FileControl = FakeDisk.new()

test "on every screen, the copy is saved within half a second" {
  var bench = Bench.new(shop_of([("Caslon", "ink")]))
  bench.press("ink{"\t".repeat(each(0..4))}")
  bench.wait(500ms)
  expect bench.state.folder.read_copy("poster")?.letters == letters.from_text("ink\n", 1)
}

const typing = "a|f|i|n|r|t|u|y| |1|語|\u{301}|a 1|aa\rfi\r|\r|\x7f|\x1b[3~"
const moving = "\t|\x1b[Z|\x1b|\x1b[A|\x1b[B|\x1b[C|\x1b[D|\x1b[1;2A|\x1b[1;2C|\x1b[5~|\x1b[6~"
const shortcuts = "\x01|\x04|\x041\r|\x042\r|\x06|\x0c|\x0e|\x10|\x12|\x14|\x16|\x18|\x19|\x1a"
const keys: List<Text> = "{typing}|{moving}|{shortcuts}".split('|').map(key => Text(key))

test "on every screen and in every dialog, Esc does the same however soon the next key follows" {
  var slow = Bench.new(shop_of([("Caslon", "aa")])), quick = Bench.open("poster")
  place = each("", "\x04", "\x14", "\t", "\t\t", "\t\t\x0e", "\t\t\t", "\t\t\tr")
  next = each(keys)
  slow.press("a\tt\t\t\t{place}{escape}")
  slow.press(next)
  quick.press("a\tt\t\t\t{place}{escape}{next}")
  expect quick.frame.text() == slow.frame.text()
}

type Presses = List<u8> where it.size <= 40
type Side = Int where 0 <= it <= 90

// A Session doesn't catch a panic, as the real loop does.
test "no keys on a screen of any size break it, or plan for type that's tied up" (
  presses: Presses,
  columns: Side,
  rows: Side,
) {
  var current = shop_of([("Caslon", "aaafint{fi}"), ("Gill", "a語")])
  current.tie_up(Standing { job: "menu", printing: 1, pieces: case_of("an") })
  var bench = Bench.new(current, (columns, rows))
  for press in presses {
    bench.press(keys[press % keys.size])
    saved = bench.state.folder.read_shop()
    for printing in bench.state.job.plan.printings {
      for piece, count in printing.picked.counts {
        tied =
          saved.standing.sum(each => if each.job == "poster" { 0 } else { each.pieces.get(piece) })
        expect count + tied <= saved.owned.get(piece)
      }
    }
  }
}

test "no number that a shop's file can hold breaks a screen or an action" {
  limits = [0, Size.largest() - 1, Size.largest()]
  (face, count, printing) = (each(limits), each(limits), each(limits))
  var current = Shop.new()
  current.name_face(face, "Caslon")
  for piece in samples.groups_of("afi{fi}", face) { current.set_owned(piece, count) }
  current.tie_up(Standing { job: each("menu", "poster"), printing, pieces: current.owned })

  var bench = Bench.new(current)
  for step in [
    "a fffi\rfi\x0e\x10\x14",
    "\r\t",
    "t\t",
    "a 1\r\x0eGill\r",
    "\x0eBodoni\r",
    "\tr",
    "y",
  ] {
    bench.press(step)
    expect bench.state.folder.read_shop() == bench.state.job.shop.value
  }
}
