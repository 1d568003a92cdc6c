// Kept printings, from the keys that are pressed to the picking lists and the screens.
import random
import system { FakeDisk }
import ./bench { Bench, down, up }
import ./picking
import ./samples { case_of, shop_of }
import ./shop { Standing }

with Fs, Disk, FileInfo, FileControl = FakeDisk.new()

// The shop owns four a's, and the job "card" has these standing.
fn typed(text: Str, card: Str = "") -> Bench {
  var current = shop_of([("Caslon", "aaaa")])
  if not card.is_empty() {
    current.tie_up(Standing { job: "card", printing: 1, pieces: case_of(card) })
  }

  var bench = Bench.new(current)
  bench.press(text)
  bench
}

fn Bench.turn_to(edit self, title: Str) {
  while @state.screen.title != title { @press("\t") }
}

fn Bench.press_on_printing(edit self, number: Int, key: Str) {
  @turn_to("Printings")
  @press("{up.repeat(@state.printing_row)}{down.repeat(number - 1)}{key}")
}

fn Bench.return_type(edit self, job: Str) {
  row = @state.job.shop.standing.find_where(each => each.job == job) else return
  @turn_to("Standing")
  @press("{up.repeat(@state.standing_row)}{down.repeat(row)}ry")
}

fn Bench.count(edit self, entry: Str) {
  @turn_to("Cases")
  @state.count_entry.clear()
  @press("{entry}\r")
}

// The lines of each picking list.
fn Bench.lists(self) -> List<Text> {
  picking.pages(@state.job).split('\x0c').map(page => Text(page.lines()[1].cut(',').0))
}

test "no line is missed when another job's type is returned after a tie-up" {
  var bench = typed("aa\raa\raa", card: "aa")
  bench.press_on_printing(1, "t")
  bench.return_type("card")
  expect bench.lists() == ["Line 1", "Lines 2 to 3"]
}

test "the copy says which divisions are there because of a kept printing" {
  var bench = typed("aa\raa\raa\raa\raa", card: "aa")
  bench.press_on_printing(2, "t")
  bench.return_type("card")
  bench.turn_to("Copy")
  expect bench.shows("Printing 2 starts here, because it's kept")
  expect bench.shows("Printing 3 starts here, because printing 2 is kept")
  expect bench.shows("Printing 4 starts here, for want of 'a'")
}

// A slow model of a job whose lines are all a's. `tie_up` tells apart the printings that are kept.
data ModelLine { wanted: Size, tie_up: Int? = none }

fn can_print(lines: [ModelLine], free: Int) -> Bool {
  lines.all(line => line.tie_up == lines[0].tie_up)
    and lines.sum(line => if line.wanted <= free { line.wanted } else { 0 }) <= free
}

fn fewest(lines: [ModelLine], free: Int) -> Int {
  var best = lines.size
  for end in 1..=lines.size {
    if can_print(lines[..end], free) { best = min(best, 1 + fewest(lines[end..], free)) }
  }

  best
}

test "whatever happens to the type, lines that were tied up together share with no others" (
  seed: Int,
) {
  var rng = random.new(seed), lines = List<ModelLine>()
  for _ in 0..=rng.below(7) { lines.push(ModelLine { wanted: rng.below(4) }) }
  var bench = typed(lines.map(line => "a".repeat(line.wanted)).join("\r"), card: "aa")
  for step in 0..8 {
    at = rng.below(bench.state.job.plan.printings.size)
    chosen = copy bench.state.job.plan.printings[at]
    match rng.below(4) {
      0 => bench.return_type(["card", "poster"][rng.below(2)])
      1 => bench.count("a {rng.below(10)}")
      else => {
        bench.press_on_printing(at + 1, "t")
        expect bench.shows("Tied up the type") == (chosen.picked.total() > 0)
        if bench.shows("Tied up the type") {
          for edit line in lines[chosen.start..chosen.end] { line.tie_up = step }
        }
      }
    }

    made = bench.state.job.plan.value
    free = bench.state.folder.read_shop().free_for("poster").total()
    expect made.printings.all(printing => can_print(lines[printing.start..printing.end], free))
    expect bench.lists().size == fewest(lines, free)
  }
}
