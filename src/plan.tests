import random
import ./letters
import ./paging { Depth }
import ./samples { case_of, lines_of }

fn ranges(plan: Plan) -> List<(Size, Size)> {
  plan.printings.map(printing => (printing.start, printing.end))
}

test "the first shortage is marked, and the division falls before its line" {
  plan = Plan.new(lines_of("ab/bab/a"), case_of("aabb"))
  expect plan.first_shortage == Place { line: 1, group: 2 }
  expect ranges(plan) == [(0, 1), (1, 3)]
  expect plan.printings.map(printing => printing.picked) == [case_of("ab"), case_of("baba")]
  expect [0, 1, 2].map(line => plan.printing_at(line)) == [0, 1, 1]
}

test "a line that can't be set alone is flagged and left out, and forces no division" {
  plan = Plan.new(lines_of("a/aza/a"), case_of("aa"))
  expect plan.flags == [none, 1, none] and plan.flagged_lines() == [1]
  expect plan.first_shortage == Place { line: 1, group: 1 }
  expect ranges(plan) == [(0, 3)] and plan.printings[0].picked == case_of("aa")
}

test "a division is put down to a piece that its very next line lacks" {
  expect Plan.new(lines_of("ab/b/a"), case_of("ab")).cause_of(1).sort == 'b'
}

test "with empty cases, every line but a blank one is flagged" {
  plan = Plan.new(lines_of("a//b"), Tally.new())
  expect plan.flagged_lines() == [0, 2] and plan.printings[0].picked == Tally.new()
}

// Each page's number and first line, with a ! if it's overfull.
fn page_tops(text: Str, paging: Paging) -> List<Text> {
  var pages = copy Plan.new(lines_of(text), case_of("aaaa"), paging: paging).pages
  pages.dedup()
  pages.map(page => "{page.number}:{page.start + 1}{if page.is_overfull { "!" } else { "" }}")
}

test "a page starts at line 1, at a break, and after one has reached the depth" {
  text = "a//z/a/a/a/a"
  expect page_tops(text, Paging {}) == []
  expect page_tops(text, Paging { depth: 3 }) == ["1:1", "2:4", "3:7"]
  expect page_tops(text, Paging { depth: 3, breaks: [1] }) == ["1:1", "2:2", "3:5"]
  expect page_tops(text, Paging { depth: 3, breaks: [0, 3] }) == ["1:1", "2:4", "3:7"]
  expect page_tops(text, Paging { breaks: [5, 6] }) == ["1:1", "2:6", "3:7"]
}

test "a page is overfull if its unflagged lines can't be set at once" {
  expect page_tops("a///aa/aa/a/a", Paging { depth: 3 }) == ["1:1", "2:4!", "3:7"]
  expect page_tops("aa/b/aaaaa/aa", Paging { breaks: [0] }) == ["1:1"]
}

fn ends_of(text: Str, paging: Paging, keepers: [KeptId?] = []) -> List<Size> {
  Plan.new(lines_of(text), case_of("aaaa"), keepers, paging).printings.map(each => each.end)
}

test "a page that can be set whole isn't divided, except at a kept printing's edge" {
  expect ends_of("a/a/a/a/a/a/a", Paging { depth: 3 }) == [3, 7]
  expect ends_of("a/a/a", Paging { depth: 3 }, [none, 0, none]) == [1, 2, 3]
}

test "an overfull page shares a printing with another only inside a kept one" {
  text = "a///aa/aa/a/a"
  expect ends_of(text, Paging { depth: 3 }) == [3, 5, 6, 7]
  expect ends_of(text, Paging { depth: 3 }, [0, 0, 0, 0, none, none, none]) == [4, 6, 7]
  expect ends_of(text, Paging { depth: 3 }, [0, 0, 0, 0, 0, 0, 0]) == [4, 7]
}

fn numbered(text: Str, depth: Depth, case: Str) -> Plan {
  Plan.new(lines_of(text), case_of(case), paging: Paging { depth, number_face: 1 })
}

fn picks(plan: Plan) -> List<Tally> { plan.printings.map(printing => printing.picked) }

test "a number's figures go to the printing that has its page's last line" {
  expect picks(numbered("a///aa/aa/a/a", 3, "aaaa123"))
    == ["a1", "aaaa", "a2", "a3"].map(text => case_of(text))
}

test "a job is divided when the figures for its numbers run out" {
  plan = numbered("/".repeat(11), 1, "01123456789")
  expect ranges(plan) == [(0, 10), (10, 11), (11, 12)]
  expect picks(plan) == ["12345678910", "11", "12"].map(text => case_of(text))
  expect plan.cause_of(1).sort == '1' and plan.cause_of(2).sort == '1'
}

test "a page that fits only without its number is overfull" {
  plan = numbered("1/a/a", 2, "aa12")
  expect plan.count_overfull() == 1 and plan.lack_on(plan.pages[0]).sort == '1'
  expect picks(plan) == ["1", "a1", "a2"].map(text => case_of(text))
}

test "a number that can't be set with its line is left out, and the line is still set" {
  plan = numbered("1/z/a", 1, "a12")
  expect plan.numbers.map(number => number?.is_left_out) == [true, false, true]
  expect plan.flagged_lines() == [1] and plan.count_overfull() == 0
  expect picks(plan) == [case_of("12a")]
}

// A line of one sort, in a slow model that tries every division against the rules for pages.
// `wanted` has nothing for a flagged line, and includes the figures of a number under it.
data PagedLine { wanted: Int, page: Int, keeper: KeptId? }

fn is_overfull(lines: [PagedLine], page: Int) -> Bool {
  lines.sum(line => if line.page == page { line.wanted } else { 0 }) > 4
}

fn can_print(lines: [PagedLine], start: Size, end: Size) -> Bool {
  (own, last) = (lines[start..end], lines[end - 1])
  if lines.get(end) is some(next) and next.page == last.page and next.keeper == last.keeper {
    if not is_overfull(lines, last.page) { return false }
  }

  if last.keeper is none and own[0].page != last.page {
    if own.any(line => is_overfull(lines, line.page)) { return false }
  }

  own.all(line => line.keeper == last.keeper) and own.sum(line => line.wanted) <= 4
}

fn all_divisions(lines: [PagedLine], start: Size) -> List<List<Size>> {
  if start == lines.size { return [[]] }
  var found = List<List<Size>>()
  for end in reverse start + 1..lines.size + 1 {
    if not can_print(lines, start, end) { continue }
    for rest in all_divisions(lines, end) { found.push([end] + rest) }
  }

  found
}

test "of the divisions that follow the rules for pages, it's the shortest that fills up first" (
  seed: Int,
) {
  var rng = random.new(seed)
  for _ in 0..20 {
    var paging = Paging { depth: Depth.of(rng.below(6)) }, texts = List<Text>()
    var lines = List<PagedLine>(), page = 0, on_page = 0, keeper: KeptId? = none
    for line in 0..=rng.below(10) {
      if rng.below(6) == 0 { paging.breaks.push(line) }
      if line == 0 or paging.breaks.has(line) or paging.depth == on_page {
        (page, on_page) = (page + 1, 0)
      }

      if rng.below(4) == 0 {
        keeper = if rng.below(2) == 0 { line } else { none }
      }

      wanted = [0, 1, 1, 1, 2, 2, 3, 5][rng.below(8)]
      texts.push("a".repeat(wanted))
      lines.push(PagedLine { wanted: if wanted > 4 { 0 } else { wanted }, page, keeper })
      on_page += 1
    }

    if paging == Paging {} { continue }
    best = all_divisions(lines, 0).min_by(ends => ends.size)
    expect ends_of(texts.join("/"), paging, lines.map(line => line.keeper)) == best
  }
}

test "with numbers, it's the shortest division that has the figures for them too" (seed: Int) {
  var rng = random.new(seed)
  for _ in 0..10 {
    (depth, size) = (Depth(1 + rng.below(3)), 1 + rng.below(12))
    var texts = List<Text>(), lines = List<PagedLine>(), keeper: KeptId? = none
    for line in 0..size {
      if rng.below(5) == 0 {
        keeper = if rng.below(2) == 0 { line } else { none }
      }

      (ones, page) = (rng.below(6), line / depth + 1)
      var wanted = if ones > 4 { 0 } else { ones }
      in_number = if (line + 1) % depth == 0 or line + 1 == size { "{page}".count("1") } else { 0 }
      if wanted + in_number <= 4 { wanted += in_number }
      texts.push("1".repeat(ones))
      lines.push(PagedLine { wanted, page, keeper })
    }

    // Only the 1's can run out.
    (free, keepers) = (case_of("01111223456789"), lines.map(line => line.keeper))
    plan = Plan.new(lines_of(texts.join("/")), free, keepers, Paging { depth, number_face: 1 })
    expect plan.printings.map(each => each.end) == all_divisions(lines, 0).min_by(ends => ends.size)
    for printing in plan.printings {
      expect printing.picked.get(Piece { face: 1, sort: '1' })
        == lines[printing.start..printing.end].sum(line => line.wanted)
    }
  }
}

// The model below tries every way to lay pieces over the text, and every way to divide the lines.
// It knows nothing of groups.
const model_pieces: List<Text> = ["f", "i", "l", "o", "ff", "fi", "fl", "ffi", "ffl"]
const model_sorts = "filo\u{fb00}\u{fb01}\u{fb02}\u{fb03}\u{fb04}"

fn model_can_set(text: Str, edit stock: [Int]) -> Bool {
  if text.is_empty() { return true }
  if text.starts_with(" ") { return model_can_set(text[1..], edit stock) }
  for at, piece in model_pieces {
    if stock[at] == 0 or not text.starts_with(piece) { continue }
    stock[at] -= 1
    is_set = model_can_set(text[piece.size..], edit stock)
    stock[at] += 1
    if is_set { return true }
  }

  false
}

fn model_fewest(lines: [Text], edit stock: [Int]) -> Int {
  if model_can_set(lines.join(" "), edit stock) { return 1 }
  var fewest = lines.size
  for cut in 1..lines.size {
    if model_can_set(lines[..cut].join(" "), edit stock) {
      fewest = min(fewest, 1 + model_fewest(lines[cut..], edit stock))
    }
  }

  fewest
}

type Word =
  | f
  | i
  | l
  | o
  | ff
  | fi
  | fl
  | ffi
  | ffl
  | off
  | fill
  | iffi
  | fff
  | fffi
  | fffl
  | ffffi
  | fffffl

type Few = Int where 0 <= it <= 3
type Words = List<Word> where it.size <= 2
type Lines = List<Words> where it.size <= 5

test "flags and printings agree with trying every way" (words: Lines, counts: [Few; 9]) {
  texts = words.map(line => line.map(word => word.name).join(" "))
  var stock = counts.map(count => Int(count)), free = Tally.new()
  for at, sort in model_sorts.char_list() { free.set(Piece { face: 0, sort }, counts[at]) }
  lines = texts.map(text => letters.groups(letters.from_text(text, 0)).map(group => group.piece))
  plan = Plan.new(lines, free)

  var kept = List<Text>()
  for at, text in texts {
    is_settable = model_can_set(text, edit stock)
    expect (plan.flags[at] is none) == is_settable
    kept.push(if is_settable { text } else { "" })
  }

  expect plan.printings.size == model_fewest(kept, edit stock)
  expect (plan.first_shortage is none) == model_can_set(texts.join(" "), edit stock)

  // The pieces that are picked set the lines, and every one of them is needed.
  for printing in plan.printings {
    text = kept[printing.start..printing.end].join(" ")
    var picked =
      model_sorts.char_list().map(sort => Int(printing.picked.get(Piece { face: 0, sort })))
    expect model_can_set(text, edit picked)
    var letter_count = 0
    for at, piece in model_pieces {
      expect picked[at] <= stock[at]
      letter_count += picked[at] * piece.size
    }

    expect letter_count == text.size - text.count(" ")
  }
}
