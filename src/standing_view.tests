import io
import system { FakeDisk }
import ./bench { Bench }
import ./folder { Folder }
import ./formats
import ./keyboard { backspace, ctrl_end, ctrl_home, down, new_face, print, rename_face, shift_tab }
import ./samples { case_of, shop_of }

with Fs, Disk, FileInfo, FileControl = FakeDisk.new()

fn saved_standing() -> List<Standing> { Folder { path: "shop" }.read_shop().standing }

test "type that one job ties up divides another, until it's returned" {
  var poster = Bench.new(shop_of([("Caslon", "aaa")])), menu = Bench.open("menu")
  poster.press("a\ra")
  menu.press("aa\tt")
  expect menu.shows("■ Printing 1 is standing.") and poster.shows("1 printing")
  poster.wait(1s)
  expect poster.shows("2 printings")

  poster.press("\t\t\t")
  expect poster.shows("menu, printing 1") and poster.shows("a   2")
  poster.press("r\tn")
  expect saved_standing().size == 1
  poster.press("ry")
  expect saved_standing() == [] and poster.shows("1 printing") and poster.shows("All of the type")
}

test "the next printing takes the place of the last, and a change to the copy is pointed out" {
  var poster = Bench.new(shop_of([("Caslon", "aab")]))
  poster.press("aa\rab{ctrl_home}\tt{down}t")
  expect poster.shows("Tied up the type of printing 2, in place of printing 1.")
    and poster.shows("■ 2.")
  expect saved_standing() == [Standing { job: "poster", ordinal: 2, pieces: case_of("ab") }]
  poster.press("{shift_tab}{ctrl_end}{backspace}\t")
  expect poster.shows("the plan has changed") and not poster.shows("■")
}

test "of two printings with the same pieces, just the one that was tied up is marked" {
  var poster = Bench.new(shop_of([("Caslon", "a")]))
  poster.press("a\ra\tt")
  expect poster.shows("■ 2.") and not poster.shows("■ 1.")
}

test "every screen follows a job that ties up more type for the same printing" {
  var poster = Bench.new(shop_of([("Caslon", "aaa")])), menu = Bench.open("menu")
  poster.press("a\ra{"\t".repeat(each(0..4))}")
  menu.press("a\tt")
  poster.wait(1s)
  expect poster.shows("1 printing")
  menu.press("{shift_tab}a\tt")
  poster.wait(1s)
  expect poster.shows("2 printings")
}

test "a plan that's out of date ties up nothing, and isn't printed" {
  var poster = Bench.new(shop_of([("Caslon", "aaa")]))
  var menu = Bench.open("menu"), card = Bench.open("card")
  poster.press("a\ra\t")
  card.press("a\ra")
  menu.press("aa\tt")
  poster.press("t")
  expect poster.shows("Not done: there's no longer enough 'a' in Caslon")
    and poster.shows("2 printings")
  card.press(print)
  expect card.shows("Printed 2 picking lists")
  expect saved_standing().map(each => each.job) == ["menu"]
}

test "type that was tied up after the question was asked isn't returned" {
  var poster = Bench.new(shop_of([("Caslon", "aab")])), menu = Bench.open("menu")
  menu.press("aa\rab{ctrl_home}\tt")
  poster.wait(1s)
  poster.press("\t\t\tr")
  menu.press("{down}t")
  poster.press("y")
  expect poster.shows("has just changed") and saved_standing().size == 1
}

test "while the shop can't be read, it isn't changed and nothing is printed" {
  var poster = Bench.new(shop_of([("Caslon", "a")]))
  io.save("shop/shop.json", "half of an edit")
  poster.press("a\tt")
  expect poster.shows("The counts may be old")
    and io.read_text("shop/shop.json") == "half of an edit"
  poster.press(print)
  expect poster.shows("nothing is printed") and not io.exists("shop/jobs/poster/picking.txt")

  io.save("shop/shop.json", formats.shop_to_json(shop_of([("Caslon", "a")])))
  poster.press(print)
  expect poster.shows("Printed 1 picking list") and not poster.shows("The counts may be old")
}

test "a shop whose file has gone isn't taken for a new one" {
  var poster = Bench.new(shop_of([("Caslon", "a")]))
  poster.press("a{print}")
  printed = io.read_text("shop/jobs/poster/picking.txt")
  io.remove("shop/shop.json")
  poster.press(print)
  expect io.read_text("shop/jobs/poster/picking.txt") == printed
  expect poster.shows("The counts may be old")
}

test "however the shop becomes unreadable, the plan stays and no key writes a file" {
  var current = shop_of([("Caslon", "aa")])
  current.tie_up(Standing { job: "menu", ordinal: 1, pieces: case_of("a") })
  var poster = Bench.new(current)
  poster.press("a")
  poster.wait(1s)
  match each("denied", "emptied", "moved") {
    "denied" => Fs.denied = ["shop/shop.json"]
    "emptied" => io.save("shop/shop.json", "")
    else => io.rename("shop/shop.json", "shop/shop.old")
  }

  files = copy Fs.files
  poster.wait(each(0s, 1s))
  poster.press(
    each(print, "\tt", "\t\ta 5\r", "\t\t{new_face}Gill\r", "\t\t{rename_face}s\r", "\t\t\try")
  )
  expect poster.state.job.shop.value == current and Fs.files == files
  expect poster.shows("Not done") and poster.shows("The counts may be old")
}
