import system { FakeDisk }
import ./bench { Bench }
import ./folder { Folder }
import ./keyboard { backspace, down, escape, new_face, rename_face, up }
import ./samples { case_of, shop_of }
import ./shop { Standing }

with Fs, Disk, FileInfo, FileControl = FakeDisk.new()

fn saved_shop() -> Shop { Folder { path: "shop" }.read_shop() }

test "a new shop gets its first typeface, in which the copy was typed" {
  var bench = Bench.open("poster")
  bench.press("ab")
  expect bench.shows("This case is empty") and bench.shows("1 flagged")
  bench.press("\t\t{new_face}Caslon\ra 2 b 1\r")
  expect bench.shows("a   2 | b   1") and not bench.shows("flagged")
  expect saved_shop() == shop_of([("Caslon", "aab")])
}

test "counts go to the typeface that's selected, and 0 takes a sort out" {
  var bench = Bench.new(shop_of([("Caslon", "a"), ("Gill", "ab")]))
  bench.press("\t\t{down}a 0 c 1\r{up}{rename_face} Italic\r")
  expect saved_shop() == shop_of([("Caslon Italic", "a"), ("Gill", "bc")])
}

test "a name that's taken is refused" {
  var bench = Bench.new(shop_of([("Caslon", "a")]))
  bench.press("\t\t{new_face}caslon\r")
  expect bench.shows("needs a name of its own") and bench.shows("name and size")
  bench.press(escape)
  expect saved_shop().faces.size == 1 and bench.shows("Set counts") and not bench.shows("and size")
}

test "an entry is taken whole or not at all" {
  var current = shop_of([("Caslon", "aaa")])
  current.tie_up(Standing { job: "menu", ordinal: 1, pieces: case_of("aa") })
  var bench = Bench.new(current)
  bench.press("\t\tb 5 a 1\r")
  expect bench.shows("more 'a' in Caslon than that is standing") and saved_shop() == current
  bench.press("{backspace}2\r")
  expect saved_shop().owned == case_of("aabbbbb") and bench.shows("Of those, tied up")
}

test "a new typeface is refused if the shop's file has used the last number" {
  var current = Shop.new()
  current.name_face(Size.largest(), "Caslon")
  var bench = Bench.new(current)
  bench.press("\t\t{new_face}Gill\r")
  expect bench.shows("Not done: shop.json has used the last number") and saved_shop() == current
}
