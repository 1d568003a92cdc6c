import random
import unicode
import ./samples { manuscript_of, marked_copy }

fn typed(text: Str) -> Editor {
  var editor = Editor.new(Manuscript {}, 1)
  for char in text.chars { editor.insert("{char}") }
  editor
}

// The copy, with | at the cursor.
fn Editor.shown(self) -> Text {
  "{letters.to_text(@manuscript.letters[..@cursor])}|{letters.to_text(@manuscript.letters[@cursor..@manuscript.letters.size - 1])}"
}

// The copy, with each letter's typeface in its place.
fn Editor.faces(self) -> Text {
  letters.lines(@manuscript.letters)
    .map(((start, end)) => @manuscript.letters[start..end].map(each => "{each.face}").join(""))
    .join("\n")
}

test "letters are typed and erased at the cursor" {
  var editor = typed("ab\ncd")
  editor.move(:line_start)
  editor.erase_back()
  editor.erase_forward()
  expect editor.shown() == "ab|d"
  editor.move(:line_end)
  editor.erase_forward()
  editor.move(:right)
  expect editor.shown() == "abd|"
}

test "the cursor keeps its column through a short line" {
  var editor = typed("abcd\na\nabc")
  editor.move(:up(1))
  expect editor.shown() == "abcd\na|\nabc"
  editor.move(:up(5))
  expect editor.shown() == "abc|d\na\nabc"
  editor.move(:down(5))
  expect editor.shown() == "abcd\na\nabc|"
}

test "a typeface goes to the passage between blank lines" {
  var editor = typed("a\n\nbb\nc\n \nd")
  editor.move(:up(2))
  editor.assign(2)
  expect editor.faces() == "1\n\n22\n2\n1\n1"
}

test "a typeface goes to the selection if there is one" {
  var editor = typed("abcd")
  editor.move(:left)
  editor.move(:to(1), selects: true)
  editor.assign(2)
  expect editor.faces() == "1221"
}

test "typing goes on in the typeface that was chosen, past the end of a line" {
  var editor = typed("a\n")
  editor.assign(2)
  editor.insert("b")
  editor.type_in(3)
  for text in ["c", "\n", "d"] { editor.insert(text) }
  expect editor.faces() == "1\n23\n3"
}

test "a line that's cut comes back in its own typeface" {
  var editor = typed("a\n")
  editor.type_in(2)
  editor.insert("bb")
  editor.cut()
  editor.move(:to(0))
  editor.paste()
  expect editor.shown() == "bb\n|a\n" and editor.faces() == "22\n1\n"
}

test "typing replaces the selection, but putting back nothing leaves it" {
  var editor = typed("abcd")
  editor.move(:to(1), selects: true)
  editor.paste()
  editor.insert("\u{200b}")
  expect editor.shown() == "a|bcd"
  editor.insert("x")
  expect editor.shown() == "ax|"
}

test "an accent that follows its letter makes one piece" {
  expect typed("cafe\u{301}").shown() == "café|"
}

test "undo takes back a word at a time" {
  var editor = typed("one two three")
  editor.undo()
  expect editor.shown() == "one two |"
  editor.undo()
  expect editor.shown() == "one |"
  editor.redo()
  expect editor.shown() == "one two |"
}

type Key = a | space | enter | accent | two_lines

type Step =
  | insert(Key)
  | move(Motion, Bool)
  | erase_back
  | erase_forward
  | cut
  | paste
  | assign(Face)
  | set_depth(Depth?)
  | toggle_break
  | undo
  | redo

fn Editor.perform(edit self, step: Step) {
  match step {
    :insert(key) => @insert(["a", " ", "\n", "\u{301}", "b\nc"][Int(key)])
    :move(motion, selects) => @move(motion, selects)
    :erase_back => @erase_back()
    :erase_forward => @erase_forward()
    :cut => @cut()
    :paste => @paste()
    :assign(face) => @assign(face)
    :set_depth(depth) => @set_depth(depth)
    :toggle_break => @toggle_break()
    :undo => @undo()
    :redo => @redo()
  }
}

test "any edits can all be undone, and redone" (start: Text, steps: List<Step>) {
  var editor = Editor.new(manuscript_of(start), 1)
  before = copy editor.manuscript.letters
  for step in steps {
    editor.perform(step)
    expect editor.cursor < editor.manuscript.letters.size
      and editor.manuscript.letters.last()?.char == '\n'
  }

  (after, count) = (copy editor.manuscript.letters, editor.undo_steps.size)
  for _ in 0..count { editor.undo() }
  expect editor.manuscript.letters == before
  for _ in 0..count { editor.redo() }
  expect editor.manuscript.letters == after
}

// A Vietnamese keyboard has a key for ê, and sends the dot below after it.
test "a second accent makes one piece too" {
  expect typed("Vi\u{ea}\u{323}t").shown() == "Vi\u{1ec7}t|"
}

test "an accent that comes from a job's file makes one piece with its letter" {
  expect Editor.new(manuscript_of("cafe\u{301}"), 1).shown() == "|caf\u{e9}"
}

test "an accent joins its letter once what's between them is erased" {
  var editor = typed("eq\u{301}s")
  editor.move(:to(2))
  editor.erase_back()
  expect editor.shown() == "\u{e9}|s"
  editor.undo()
  expect editor.shown() == "eq|\u{301}s"
}

// Letters, accents, the parts of a Korean syllable, and characters that Unicode spells another way.
const parts: List<Char> =
  "aeq \n\u{ea}\u{301}\u{302}\u{323}\u{200b}\u{1112}\u{1161}\u{11ab}\u{212b}\u{958}".char_list()

fn text_of(choices: [u8]) -> Text { choices.map(at => "{parts[at % parts.size]}").join("") }

fn Editor.text(self) -> Text { letters.to_text(@manuscript.letters) }

// The shop's pieces are named in NFC, so copy in any other spelling would never find them.
test "after any edits, the copy is spelled as the shop spells its pieces" (
  start: List<u8>,
  steps: List<Step>,
) {
  var editor = Editor.new(manuscript_of(text_of(start)), 1)
  expect editor.text() == unicode.nfc(editor.text())
  for step in steps {
    editor.perform(step)
    expect editor.text() == unicode.nfc(editor.text())
      and editor.cursor < editor.manuscript.letters.size
  }
}

type Presses = List<u8> where it.size <= 100

test "keys give the same copy as a paste, and can be undone" (choices: Presses) {
  var editor = typed(text_of(choices))
  expect editor.text() == unicode.nfc("{text_of(choices)}\n".replace("\u{200b}", ""))
  for _ in choices { editor.undo() }
  expect editor.text() == "\n"
}

test "wherever text is pasted, no letter or accent is lost" (
  start: List<u8>,
  at: u8,
  pasted: List<u8>,
) {
  var editor = typed(text_of(start))
  editor.move(:to(at % editor.manuscript.letters.size))
  expected = editor.shown().replace("|", text_of(pasted).replace("\u{200b}", ""))
  editor.insert(text_of(pasted))
  expect editor.text() == unicode.nfc("{expected}\n")
}

test "correcting the first letter of a line keeps the typeface" {
  var editor = typed("")
  editor.type_in(2)
  editor.insert("ab\nx")
  editor.erase_back()
  editor.insert("cd")
  expect editor.faces() == "22\n22"
}

test "erasing a blank line doesn't bring its typeface to the passage below" {
  var editor = typed("\nb")
  editor.assign(2)
  editor.move(:line_start)
  editor.erase_back()
  editor.insert("a")
  expect editor.faces() == "22"
}

test "a typeface that's given to the whole copy goes to its empty last line too" {
  var editor = typed("ab\n")
  editor.move(:to(0))
  editor.move(:to(3), selects: true)
  editor.assign(2)
  editor.insert("cd")
  expect editor.faces() == "22\n22"
}

fn edited(steps: [Step]) -> Editor {
  var editor = typed("")
  for step in steps { editor.perform(step) }
  editor
}

test "a slip that's erased doesn't change the typeface of what's typed next" (
  steps: List<Step>,
  face: Face,
) {
  var editor = edited(steps)
  editor.type_in(face)
  (kept, slip) = each(("", "x"), ("", " x"), ("q", "\n"), ("q\n", "x"), ("q\n", "\nx"))
  editor.insert(kept + slip)
  for _ in slip.chars { editor.erase_back() }
  expect editor.face() == face
}

test "once the whole copy is given a typeface, typing anywhere is in it" (
  steps: List<Step>,
  face: Face,
  motion: Motion,
) {
  var editor = edited(steps)
  editor.move(:to(0))
  editor.move(:to(editor.manuscript.letters.size), selects: true)
  editor.assign(face)
  editor.move(motion)
  expect editor.face() == face
}

// A digit for each line's kept printing, or a dot if it's in none.
fn Editor.keepers(self) -> Text {
  ids = Set.of(@manuscript.keeping.keepers.filter_map(keeper => keeper)).keys()
  @manuscript.keeping.keepers
    .map(keeper => match keeper {
      some(id) => "{1 + (ids.find(id) else panic("it was listed"))}"
      none => "."
    })
    .join("")
}

fn Editor.go_to_line(edit self, line: Size, selects: Bool = false) {
  @move(:to(letters.lines(@manuscript.letters)[line - 1].0), selects)
}

fn Editor.tie_up(edit self, start: Size, end: Size) {
  now = letters.lines(@manuscript.letters)
    .map(((from, to)) => TiedLine { letters: @manuscript.letters[from..to], is_left_out: false })
  @keep(1, start, end, now)
}

// Lines 2 to 3 are kept, and so is line 4. The cursor is at the start of this line.
fn kept_at(line: Size) -> Editor {
  var editor = Editor.new(manuscript_of("aa\nbb\ncc\ndd\nee"), 1)
  editor.tie_up(1, 3)
  editor.tie_up(3, 4)
  editor.go_to_line(line)
  editor
}

test "both halves of a split line stay where it was" {
  (line, expected) = each((1, "..112."), (2, ".1112."), (3, ".1112."), (4, ".1122."), (5, ".112.."))
  var editor = kept_at(line)
  for _ in 0..each(0..3) { editor.move(:right) }
  editor.insert("\n")
  expect editor.keepers() == expected
}

// Joins the cursor's line to the one below, with Delete or with Backspace.
fn Editor.join_below(edit self) {
  @move(:line_end)
  if each(true, false) {
    @erase_forward()
  } else {
    @move(:right)
    @erase_back()
  }
}

test "two joined lines go where the upper one was, even if that has only a space" {
  (line, expected) = each((1, ".12."), (2, ".12."), (3, ".11."), (4, ".112"))
  var editor = kept_at(line)
  editor.move(:line_end, selects: true)
  editor.insert(each("xx", " "))
  editor.join_below()
  expect editor.keepers() == expected
}

test "an empty line that's joined to the one below goes, and leaves that one where it was" {
  (line, expected) = each((1, "112."), (2, ".12."), (3, ".12."), (4, ".11."))
  var editor = kept_at(line)
  for _ in 0..2 { editor.erase_forward() }
  editor.join_below()
  expect editor.keepers() == expected
}

test "a whole line that's cut or erased leaves the next one where it was" {
  (line, expected) = each((1, "112."), (2, ".12."), (3, ".12."), (4, ".11."))
  var editor = kept_at(line)
  if each(true, false) {
    editor.cut()
  } else {
    editor.go_to_line(line + 1, selects: true)
    editor.erase_back()
  }

  expect editor.keepers() == expected
}

test "a whole line that's pasted is kept if it's inside a kept printing, or replaces a kept line" {
  (line, added, replaced) =
    each((2, "..112.", ".1112."), (3, ".1112.", ".1112."), (4, ".11.2.", ".1122."))

  var editor = kept_at(line)
  editor.insert("x\n")
  expect editor.keepers() == added
  editor.undo()
  editor.go_to_line(line + 1, selects: true)
  editor.insert("x\ny\n")
  expect editor.keepers() == replaced
}

test "a typeface that's given to several printings moves no line" {
  var editor = kept_at(1)
  editor.assign(2)
  expect editor.keepers() == ".112."
}

// Every line has its place, and no kept printing is in two pieces.
fn Editor.expect_sound_keeping(self) {
  expect @manuscript.keeping.keepers.size == letters.lines(@manuscript.letters).size
  runs = @manuscript.keeping.keepers.chunks_by(keeper => keeper).filter_map(run => run[0])
  expect Set.of(runs).size == runs.size
}

test "undoing any edits undoes what they did to kept printings" (steps: List<Step>, line: u8) {
  var editor = kept_at(line % 5 + 1)
  for step in steps {
    editor.perform(step)
    editor.expect_sound_keeping()
  }

  (after, count) = (copy editor.manuscript.keeping.keepers, editor.undo_steps.size)
  for _ in 0..count { editor.undo() }
  expect editor.manuscript.keeping.keepers == kept_at(1).manuscript.keeping.keepers
  for _ in 0..count { editor.redo() }
  expect editor.manuscript.keeping.keepers == after
}

test "undoing a join that was then tied up leaves both halves in that printing" {
  var editor = kept_at(4)
  editor.erase_back()
  editor.tie_up(1, 3)
  editor.undo()
  expect editor.keepers() == ".111."
}

test "an undo brings back a kept printing, and leaves a later tie-up of other lines" {
  var editor = kept_at(4)
  if each(true, false) { editor.erase_back() } else { editor.cut() }
  editor.tie_up(3, 4)
  editor.undo()
  expect editor.keepers() == ".1123"
}

test "a line that was cut from a kept printing comes back behind a part that was tied up" {
  var editor = typed("a\nb\nc\nd\ne")
  editor.tie_up(0, 4)
  editor.go_to_line(4)
  editor.cut()
  editor.tie_up(1, 2)
  editor.undo()
  expect editor.keepers() == "1233."
}

test "a tie-up stays with its line as the lines typed above it are undone" {
  var editor = Editor.new(manuscript_of("aa"), 1)
  for char in each("\n", "b\n", "b c\nd\n\n").chars { editor.insert("{char}") }
  lines = editor.manuscript.keeping.keepers.size
  editor.tie_up(lines - 1, lines)
  for _ in 0..9 { editor.undo() }
  expect editor.text() == "aa\n" and editor.keepers() == "1"
}

test "undoing a line that was tied up doesn't pass the tie-up to its neighbor" {
  var editor = Editor.new(manuscript_of("aa"), 1)
  (at, keys, line) = each((0, "aa\n", 0), (2, "\naa", 1))
  editor.move(:to(at))
  for char in keys.chars { editor.insert("{char}") }
  editor.tie_up(line, line + 1)
  for _ in 0..9 { editor.undo() }
  expect editor.text() == "aa\n" and editor.keepers() == "."
}

test "a join that's redone goes by its upper line" {
  var editor = kept_at(2)
  editor.erase_back()
  editor.undo()
  editor.tie_up(1, 3)
  editor.redo()
  expect editor.keepers() == ".12."
}

test "an undo may bring a kept printing back between the lines of another" {
  var editor = kept_at(1)
  editor.tie_up(0, 1)
  editor.move(:to(8), selects: true)
  editor.insert("\nx")
  editor.erase_forward()
  editor.move(:to(0))
  editor.cut()
  editor.tie_up(0, 1)
  for _ in 0..3 { editor.undo() }
  expect editor.keepers() == "1221."
}

fn Editor.take_any_step(edit self, edit rng: random.Rng) {
  line = rng.below(@manuscript.keeping.keepers.size)
  match rng.below(8) {
    0 => {
      room = @manuscript.keeping.keepers[line..].chunks_by(keeper => keeper).list()[0].size
      @tie_up(line, line + 1 + rng.below(room))
    }
    1 | 2 => @move(:to(rng.below(@manuscript.letters.size)), selects: rng.below(3) == 0)
    3 | 4 => @perform(:insert(Key.all[rng.below(Key.all.size)]))
    else => {
      steps: [Step; 8] = [
        :erase_back,
        :erase_forward,
        :cut,
        :paste,
        :toggle_break,
        :undo,
        :undo,
        :redo,
      ]
      @perform(steps[rng.below(steps.size)])
    }
  }
}

test "after any edits, letters that are tied up stay so for as long as undoing leaves them" (
  seed: Int,
) {
  var editor = kept_at(1), rng = random.new(seed)
  for _ in 0..60 { editor.take_any_step(edit rng) }
  line = rng.below(editor.manuscript.keeping.keepers.size)
  editor.tie_up(line, line + 1)
  (start, end) = letters.lines(editor.manuscript.letters)[line]
  var tied = List.filled_by(end - start, at => start + at)

  (after, count) = (copy editor.manuscript.keeping.keepers, editor.undo_steps.size)
  for _ in 0..count {
    step = copy editor.undo_steps[editor.undo_steps.size - 1].value
    tied.retain(at => at < step.start or at >= step.end)
    tied = tied.map(at => if at < step.start {
      at
    } else {
      at - step.end + step.start + step.letters.size
    })

    editor.undo()
    expect editor.manuscript.keeping.keepers.size == letters.lines(editor.manuscript.letters).size
    for at in tied {
      expect editor.manuscript.keeping.keepers[editor.manuscript.line_at(at)] == after[line]
    }
  }

  for _ in 0..count { editor.redo() }
  expect editor.manuscript.keeping.keepers == after
}

// The text is in the form that `marked_copy` gives.
fn with_breaks(text: Str) -> Editor {
  var editor = Editor.new(manuscript_of("{text.replace("^", "").replace("/", "\n")}\n"), 1)
  for at, line in reverse text.split('/').list() {
    editor.go_to_line(at + 1)
    if line.starts_with("^") { editor.toggle_break() }
  }

  editor
}

test "a break moves with its line, and stays on the upper half of a split one" {
  (at, expected) = each((1, "a//^bb/c"), (2, "a/^/bb/c"), (3, "a/^b/b/c"), (4, "a/^bb//c"))
  var editor = with_breaks("a/^bb/c")
  editor.move(:to(at))
  editor.insert("\n")
  expect marked_copy(editor.manuscript) == expected
  editor.erase_back()
  expect marked_copy(editor.manuscript) == "a/^bb/c"
}

test "a break passes to the next line when its own is joined to one that isn't empty" {
  (before, after) = each(
    ("a/^b/c", "ab/^c"),
    ("^a/^b/^c", "^ab/^c"),
    ("^a/b/c", "^ab/c"),
    ("a/^b", "ab"),
    ("a/^/c", "a/^c"),
    ("/^b/c", "^b/c"),
    ("^/^b/c", "^b/c"),
    ("/^/c", "^/c"),
  )

  var editor = with_breaks(before)
  editor.join_below()
  expect marked_copy(editor.manuscript) == after
}

test "a break passes to the next line when its own is cut or erased" {
  (from, to, expected) =
    each((2, 4, "a/^c/^d"), (0, 4, "^c/^d"), (1, 3, "a/^c/^d"), (2, 6, "a/^d"), (1, 7, "a"))

  var editor = with_breaks("a/^b/c/^d")
  editor.move(:to(from))
  editor.move(:to(to), selects: true)
  if each(true, false) { editor.cut() } else { editor.erase_back() }
  expect marked_copy(editor.manuscript) == expected
}

test "the last line is only emptied by a cut, and keeps its break" {
  var editor = with_breaks("a/^b")
  editor.go_to_line(2)
  editor.cut()
  expect marked_copy(editor.manuscript) == "a/^"
}

test "a break isn't pasted, and stays at the top of lines that are pasted over its own" {
  var editor = with_breaks("^a/b/^c/^d/e")
  editor.cut()
  editor.set_depth(9)  // Or else the line would be put straight back, with its break.
  editor.paste()
  expect marked_copy(editor.manuscript) == "a/^b/^c/^d/e"
  editor.go_to_line(3)
  editor.go_to_line(5, selects: true)
  editor.insert("x\ny\nz\n")
  expect marked_copy(editor.manuscript) == "a/^b/^x/y/z/^e"
}

test "the depth and a break are each undone by themselves, and leave the pen and the selection" {
  var editor = typed("a")
  editor.type_in(2)
  for _ in 0..2 { editor.set_depth(3) }
  editor.insert("b")
  editor.move(:left, selects: true)
  editor.toggle_break()
  expect editor.faces() == "12" and editor.selection() == (1, 2)
  for (text, depth) in [("ab", Depth.of(3)), ("a", Depth.of(3)), ("a", Depth.of(0))] {
    editor.undo()
    expect marked_copy(editor.manuscript) == text and editor.manuscript.paging.depth == depth
  }
}

test "breaks stay in order on real lines, and are undone and redone with any edits" (
  steps: List<Step>,
) {
  var editor = with_breaks("a/^b//^/c/^d")
  before = copy editor.manuscript.paging
  editor.undo_steps.clear()
  for step in steps {
    editor.perform(step)
    breaks = editor.manuscript.paging.breaks
    expect breaks == Set.of(breaks).keys().sorted()
    expect breaks.all(line => line < letters.lines(editor.manuscript.letters).size)
  }

  (after, count) = (copy editor.manuscript.paging, editor.undo_steps.size)
  for _ in 0..count { editor.undo() }
  expect editor.manuscript.paging == before
  for _ in 0..count { editor.redo() }
  expect editor.manuscript.paging == after
}

// A job with two typefaces, accents, empty lines, breaks and kept printings.
fn drawn(edit rng: random.Rng) -> Editor {
  var editor = kept_at(1)
  for _ in 0..rng.below(60) {
    editor.type_in(1 + rng.below(2))
    editor.take_any_step(edit rng)
  }

  editor
}

test "cutting anything and putting it straight back changes nothing" (seed: Int) {
  var rng = random.new(seed), editor = drawn(edit rng)
  before = copy editor.manuscript
  for at in 0..editor.manuscript.letters.size {
    for anchor in [at, rng.below(editor.manuscript.letters.size)] {
      editor.move(:to(anchor))
      editor.move(:to(at), selects: true)
      editor.cut()
      between = copy editor.manuscript
      editor.paste()
      expect editor.manuscript == before

      // An empty last line has nothing to cut, and so leaves nothing to undo.
      if between == before { continue }
      for step in [Step.undo, Step.redo] {
        editor.perform(step)
        expect editor.manuscript == between
        editor.perform(step)
        expect editor.manuscript == before
      }
    }
  }
}

test "text that's pasted on an empty line goes in as if it were typed" (seed: Int) {
  var rng = random.new(seed), editor = drawn(edit rng)
  text = List.filled_by(1 + rng.below(6), _ => ["b", " ", "\n", "\n"][rng.below(4)]).join("")
  for (start, end) in letters.lines(editor.manuscript.letters) {
    if start < end { continue }
    editor.move(:to(start))
    var by_keys = copy editor, from_terminal = copy editor
    var from_cut = Editor {
      ..editor,
      clipboard: letters.from_text(text, editor.face()),
      fresh_cut: none,
    }

    for char in text.chars { by_keys.insert("{char}") }
    from_terminal.insert(text)
    from_cut.paste()
    expect from_terminal.manuscript == by_keys.manuscript
      and from_cut.manuscript == by_keys.manuscript
  }
}
