// Kept printings, from the keys that are pressed to the picking lists and the screens.
import system { FakeDisk }
import ./bench { Bench, down, up }
import ./picking
import ./samples { case_of, shop_of }
import ./shop { Standing }

with Fs, Disk, FileInfo, FileControl = FakeDisk.new()

// The shop owns four a's, and the job "card" has these standing.
fn typed(text: Str, card: Str = "") -> Bench {
  var current = shop_of([("Caslon", "aaaa")])
  if not card.is_empty() {
    current.tie_up(Standing { job: "card", printing: 1, pieces: case_of(card) })
  }

  var bench = Bench.new(current)
  bench.press(text)
  bench
}

fn Bench.turn_to(edit self, title: Str) {
  while @state.screen.title != title { @press("\t") }
}

fn Bench.press_on_printing(edit self, number: Int, key: Str) {
  @turn_to("Printings")
  @press("{up.repeat(@state.printing_row)}{down.repeat(number - 1)}{key}")
}

fn Bench.return_type(edit self, job: Str) {
  row = @state.job.shop.standing.find_where(each => each.job == job) else return
  @turn_to("Standing")
  @press("{up.repeat(@state.standing_row)}{down.repeat(row)}ry")
}

// The lines of each picking list.
fn Bench.lists(self) -> List<Text> {
  picking.pages(@state.job).split('\x0c').map(page => Text(page.lines()[1].cut(',').0))
}

test "no line is missed when another job's type is returned after a tie-up" {
  var bench = typed("aa\raa\raa", card: "aa")
  bench.press_on_printing(1, "t")
  bench.return_type("card")
  expect bench.lists() == ["Line 1", "Lines 2 to 3"]
}
