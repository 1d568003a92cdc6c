// The example in README.md, key for key.
import io
import system { FakeDisk }
import ./bench { Bench }
import ./keyboard { down, escape, new_face, print, shift_tab, up }

with Fs, Disk, FileInfo, FileControl = FakeDisk.new()

const first_list = """
  card: picking list for printing 1 of 2
  Line 1, 14 pieces

  Caslon
    e   4 | i   1 | n   1 | p   1 | r   1 | s   3 | v   1 | fi  1 | F   1

  [Caslon]
      1  Five fine presses

  """

test "a card goes from copy to picking lists, and its type is tied up and returned" {
  var bench = Bench.open("card")
  bench.press("\t\t{new_face}Caslon\ra-z 4 A-Z 1 fi 1\r")
  bench.press("{escape}Five fine presses\ropen the fair\ron Sunday")
  expect bench.shows("Printing 2 starts here, for want of 'e' in Caslon")
  expect bench.shows("▶    2  open the fair") and bench.shows("2 printings")

  bench.press(print)
  expect io.read_text("shop/jobs/card/picking.txt").cut('\x0c').0 == first_list

  for (ordinal, selecting) in [(1, "\t{up}"), (2, "{shift_tab}{shift_tab}{down}")] {
    bench.press("{selecting}t")
    expect bench.shows("■ Printing {ordinal} is standing.")
    bench.press("\t\try")
    expect bench.shows("The type of card is back in the cases.")
  }

  expect bench.lists()
    == ["Line 1, 14 pieces / Tied up already.", "Lines 2 to 3, 19 pieces / Tied up already."]
}
