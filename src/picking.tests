import ./compositor
import ./drawn { DrawnJob }
import ./manuscript { Manuscript }
import ./pieces { ff, ffi, ffl, fi, fl }
import ./samples { case_of, manuscript_of, shop_of }
import ./setting
import ./shop { Standing }

test "each printing has a list, with its pieces and its copy" {
  current = shop_of([("Caslon", "aaffiinn{fi}"), ("Gill", "AN")])
  typed = letters.from_text("AN\n", 2) + letters.from_text("fin a fin\n\nzaaa\nan ", 1)
  expect lists_text(
    Job.new("card", Manuscript { letters: typed + letters.from_text("A", 2) }, current)
  ) == """
    card: picking list for printing 1 of 2
    Lines 1 to 4, 8 pieces

    Caslon
      a   1 | f   1 | i   1 | n   2 | fi  1
      Set 'fi': 1 joined, then 1 in single letters.

    Gill
      A   1 | N   1

    LEFT OUT: line 4 can't be set even alone.
      It's short of 1 'a', 1 'z' in Caslon.

    [Gill]
        1  AN
    [Caslon]
        2  fin a fin
        3
        4  (left out)
    \x0ccard: picking list for printing 2 of 2
    Line 5, 3 pieces
    First put back the type of printing 1.

    Caslon
      a   1 | n   1

    Gill
      A   1

    [Caslon]
        5  an [Gill]A

    """
}

test "small letters are listed first, and then joined ones, capitals, figures and signs" {
  current = shop_of([("Caslon", "ab{fi}B1&")])
  listed = lists_text(Job.new("card", manuscript_of("&1Bfiba"), current))
  expect listed.lines().has("  a   1 | b   1 | fi  1 | B   1 | 1   1 | &   1")
}

test "the list says how each long group is split" {
  current = shop_of([("Caslon", "fffii{ff}{fi}{ffi}")])
  listed = lists_text(Job.new("card", manuscript_of("ffi ffi ffi ffi"), current))
  expect listed.contains("f   3 | i   2 | ff  1 | fi  1 | ffi 1")
  expect listed.contains(
    "Set 'ffi': 1 joined, then 1 as ff + i, then 1 as f + fi, then 1 in single letters."
  )
}

test "an ffl is split into the pieces that are listed" {
  current = shop_of([("Caslon", "ffl{ff}{fl}{fl}{ffl}")])
  listed = lists_text(Job.new("card", manuscript_of("ffl ffl ffl ffl"), current))
  expect listed.contains("f   2 | l   1 | ff  1 | fl  2 | ffl 1")
  expect listed.contains("Set 'ffl': 1 joined, then 1 as ff + l, then 2 as f + fl.")
}

fn oxygen_bottle(joined: Str) -> Text {
  current = shop_of([("Caslon", "Sauerstoasche{joined}")])
  lists_text(Job.new("label", manuscript_of("Sauerstoffflasche"), current))
}

test "three f's are set with whichever pieces there are" {
  expect oxygen_bottle("f{ffl}").contains("Set 'fffl': 1 as f + ffl.")
  expect oxygen_bottle("fffl{ffl}").contains("Set 'fffl': 1 as f + ffl.")
  expect oxygen_bottle("fffl{ff}{fl}{ffl}").contains("Set 'fffl': 1 as ff + fl.")
  expect oxygen_bottle("fl{ff}").contains("Set 'fffl': 1 as ff + f + l.")
  expect oxygen_bottle("{ffl}").contains("It's short of 1 'f' in Caslon.")
}

test "following a list sets its lines with just the pieces on it" (seed: Int) {
  sample = DrawnJob.new(seed)
  printed = lists_text(sample.job).split('\x0c').list()
  expect printed.size == sample.job.plan.printings.size
  for at, printing in sample.job.plan.printings {
    work = compositor.follow(printed[at])
    expect work.listed == printing.picked and work.listed.first_beyond(sample.free) is none
    expect work.lines.keys()
      == List.filled_by(printing.end - printing.start, n => printing.start + n)

    var used = Tally.new()
    for line, laid in work.lines {
      for piece in laid { used.add_one(piece) }
      ink = laid.flat_map(piece => letters.from_text("{piece.sort}", piece.face))
      is_flagged = sample.job.plan.flags[line] is not none
      expect ink == sample.lines[line].filter(letter => letter.char != ' ' and not is_flagged)
    }

    expect used == work.listed
  }
}

test "a line is short of the type that another job has standing" {
  var current = shop_of([("Caslon", "aaab")])
  current.tie_up(Standing { job: "menu", ordinal: 1, pieces: case_of("aab") })
  listed = lists_text(Job.new("card", manuscript_of("aaab"), current))
  expect listed.contains("It's short of 2 'a', 1 'b' in Caslon.")
}

test "what a line is short of would let it be set, and no less would" (seed: Int) {
  sample = DrawnJob.new(seed)
  made = sample.job.plan.value
  var left_out = List<Int>()
  for list in lists_text(sample.job).split('\x0c') {
    for line, lack in compositor.follow(list).lacks {
      left_out.push(line)
      var enough = copy sample.free
      for piece, count in lack.counts { enough.set(piece, enough.get(piece) + count) }
      expect setting.first_short_group(made.lines[line], enough) is none

      for piece, _ in lack.counts {
        var less = copy enough
        less.set(piece, enough.get(piece) - 1)
        expect setting.first_short_group(made.lines[line], less) is not none
      }
    }
  }

  expect left_out == made.flagged_lines()
}

test "the rows of counts fit the paper, and have every count" (counts: List<(u8, u32)>) {
  var tally = Tally.new()
  for (letter, count) in counts {
    tally.set(Piece { face: 1, sort: Char(letter % 26 + 'a') }, count)
  }

  rows = count_rows(tally, 1, paper_columns)
  expect rows.all(row => row.size <= paper_columns)

  var listed = Tally.new()
  for cell in rows.flat_map(row => row.split('|').list()) {
    [sort, count] = cell.words().list() else panic("a cell is a sort and a count")
    listed.set(
      Piece { face: 1, sort: sort.char_list()[0] },
      count.to_int() else panic("not a count"),
    )
  }

  expect listed == tally
}
