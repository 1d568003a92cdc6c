import system { FakeDisk }
import ./bench { Bench }
import ./keyboard { up }
import ./pieces { fi }
import ./samples { case_of, shop_of }
import ./shop { Standing }

with Fs, Disk, FileInfo, FileControl = FakeDisk.new()

test "the stock falls with each letter, and a joined piece goes before single ones" {
  var bench = Bench.new(shop_of([("Caslon", "aaaffii{fi}")]))
  expect bench.shows("Caslon: left after printing 1") and bench.shows("a  3  f  2  i  2  fi 1")
  bench.press("a f")
  expect bench.shows("a  2  f  1  i  2  fi 1")
  bench.press("i")
  expect bench.shows("a  2  f  2  i  2  fi 0") and ui.highlighted_text(bench.frame) == "fi 0"
  bench.press("fi")
  expect bench.shows("a  2  f  1  i  1  fi 0")
}

test "each printing starts from a full case" {
  var bench = Bench.new(shop_of([("Caslon", "aaabb")]))
  bench.press("aaa\rab")
  expect bench.shows("left after printing 2") and bench.shows("a 2  b 1")
  bench.press(up)
  expect bench.shows("left after printing 1") and bench.shows("a 0  b 2")
}

test "type that another job has tied up isn't there, and a lack shows below 0" {
  var current = shop_of([("Caslon", "aaa")])
  current.tie_up(Standing { job: "menu", ordinal: 1, pieces: case_of("aa") })
  var bench = Bench.new(current)
  bench.press("aaz")
  expect bench.shows("left after line 1 alone") and bench.shows("a -1  z -1")
}

test "a small screen keeps the pieces that are running out" {
  var bench = Bench.new(shop_of([("Caslon", "abcdefghijklmnopqrstuvwxyzz")]), (24, 9))
  bench.press("z")
  expect bench.shows("z 1") and not bench.shows("y 1")
}
