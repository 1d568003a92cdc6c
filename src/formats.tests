import ./drawn { DrawnJob }
import ./pieces { ffi, fi }
import ./samples { case_of, shop_of }

fn busy_shop() -> Shop {
  var made = shop_of([("Caslon", "aaé{fi}{ffi}\"1"), ("Gill", ""), ("Bodoni", "b")])
  made.tie_up(Standing { job: "menu", ordinal: 2, pieces: case_of("a{fi}") })
  made
}

fn refusal(text: Str) -> Text {
  _ = shop_from_json(text) catch e { return e.reason }
  "accepted"
}

test "a shop reads back as it was saved" {
  expect shop_from_json(shop_to_json(busy_shop())) == busy_shop()
  expect shop_to_json(busy_shop()).contains(`"ffi": 1`)
}

test "the type that several jobs have standing reads back, in every typeface" (seed: Int) {
  made = DrawnJob.new(seed).job.shop
  expect shop_from_json(shop_to_json(made.value)) == made.value
  expect refusal(shop_to_json(made.value).replace("menu", "card"))
    == "the job card is standing twice"
}

test "any piece that can be entered reads back" (name: Char, count: Size) {
  sort = pieces.sort_spelled("{name}") else return
  var made = shop_of([("Caslon", "")])
  made.set_owned(Piece { face: 1, sort }, count)
  expect shop_from_json(shop_to_json(made)) == made
}

test "a job reads back as it was saved" (passages: List<(Text, Face)>) {
  typed = Manuscript { letters: passages.flat_map(((text, face)) => letters.from_text(text, face)) }
  expect job_from_json(job_to_json(typed)) == typed
}

// Of its five lines, 2 to 3 are kept, and so is 4.
fn kept_job(record: [TiedLine]) -> Manuscript {
  var made = Manuscript { letters: letters.from_text("a\nb\nc\nd\ne\n", 1) }
  made.keeping.restore(1, 3, record)
  made.keeping.restore(3, 4, [])
  made
}

test "kept printings read back as they were saved" (
  lines: List<(Text, Face, Bool, Position?, Number?)>,
) {
  var made = kept_job(lines.map(((text, face, is_left_out, position, number)) => {
    TiedLine { letters: letters.from_text(text, face), is_left_out, position, number }
  }))

  made.keeping.latest = Latest { ordinal: 7, id: made.keeping.keepers[each(0..4)] }
  expect job_from_json(job_to_json(made)) == made
}

test "the paging reads back as it was saved" (depth: Depth?, number_face: Face?) {
  breaks: List<Size> = [0, 2, 4]
  made = Manuscript {
    ..kept_job([]),
    paging: Paging { depth, breaks: breaks[..each(0..4)], number_face },
  }

  expect job_from_json(job_to_json(made)) == made
}

test "a depth or a break that no key could have given is refused" {
  field = each(
    `"depth": 0`,
    `"depth": 1000`,
    `"breaks": [0]`,
    `"breaks": [3]`,
    `"breaks": [1, 1]`,
    `"breaks": [2, 1]`,
  )

  passages = `"passages": [{"typeface": 1, "text": "a\na\n"}]`
  expect job_from_json("\{{passages}, \"breaks\": [1, 2]}").paging == Paging { breaks: [0, 1] }
  expect job_from_json("\{{passages}, {field}}") fails Invalid { .. }
}

test "a job from before printings were kept opens with none, and with no pages" {
  expect job_from_json(`{"passages": [{"typeface": 1, "text": "aa\n"}]}`)
    == Manuscript { letters: letters.from_text("aa\n", 1) }
}

test "a job from before pages were numbered opens with the numbers off" {
  expect job_from_json(`{"passages": [], "depth": 3}`).paging == Paging { depth: 3 }
}

test "a kept printing from before there were pages opens with no positions" {
  passages = `"passages": [{"typeface": 1, "text": "aa"}]`
  kept = `{"first_line": 1, "last_line": 1, "tied_up": [{$, "is_left_out": false}]}`
  opened = job_from_json("\{{passages}, \"kept\": [{kept.replace("$", passages)}]}")
  expect opened.keeping.records[0].value
    == [TiedLine { letters: opened.letters, is_left_out: false }]
}

test "kept lines that overlap, or that the copy doesn't have, are refused" {
  (name, right, wrong) = each(("first", 2, 0), ("first", 4, 3), ("first", 4, 5), ("last", 4, 6))
  saved = job_to_json(kept_job([])).replace("{name}_line\": {right}", "{name}_line\": {wrong}")
  expect job_from_json(saved) fails Invalid { .. }
}

test "a shop that doesn't make sense is refused" {
  saved = shop_to_json(busy_shop())
  expect refusal(saved.replace(`"a": 2`, `"a": 0`))
    == "more 'a' in Caslon is standing than the shop owns"
  expect refusal(saved.replace(`"b": 1`, `"st": 1`)) == "no one piece prints 'st'"
  expect refusal(saved.replace(`"é": 1`, `"ﬁ": 1`)) == "'fi' is counted twice"
  expect refusal(saved.replace(`"number": 2`, `"number": 1`)) == "two typefaces have the number 1"
  expect refusal(saved.replace("Gill", "caslon")) == "typeface 2 needs a name of its own"
  for wrong in [`"b": -1`, `"b": 1.5`, `"b": 1, "b": 2`] {
    expect refusal(saved.replace(`"b": 1`, wrong)) != "accepted"
  }

  expect refusal(saved.replace("standing", "standin")) != "accepted"
}
