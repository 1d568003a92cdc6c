# Reviews
Of the bugs below, only the second review's 3 and 4 are still open. Of the gaps, a list now says to
put back the job's own standing type, and a cut that's put straight back changes nothing.

## 2027-01-08, at f684f39

### What was tried
All of it was on the built program, in a terminal or by `--print`.
- 3,000 random jobs with joined letters, two typefaces, pages, numbers, kept printings and standing
  type, against a separate model that tries every way to join and divide. The divisions, pieces,
  numbers and exit codes all agreed.
- 750 random runs of 120 actions, on four sizes of screen: edits, pastes, accents, undo, depth,
  breaks, numbers, tie-ups, returns and counts. None panicked. In a third, undoing everything gave
  back the job. In another third, Ctrl-P's lists were compared with `--print`'s, and were the same.
- Books of 10,000 lines: pasted, all flagged, with a break on every line, kept whole, and run into
  one line. Each run of a few keys took under 3 s, and one on 100,000 lines took 12 s.
- Files that were empty, cut short, replaced while open or reached through links. Odd job names and
  spaces, copy that looks like a list's own rows, keys in dialogs, paging through wrapped lists, a
  hangup, and `--print` piped into the editor.

### Bugs
1. **A passage that's pasted on an empty line pushes that line's break down to its own last line.**
   - Input: in a new job, type `a`, Enter, `a`, Enter, and press Ctrl-L on the empty line 3. Then
     paste the three lines `b`, `bb` and `bbb` from the terminal, with no line end after the last.
   - Right: page 2 is lines 3 to 5, as it is if the same text is typed. The break was put there to
     start the passage on a new page, and NOTES.md has it stay on the upper half of a split line.
     (NOTES.md also lets pasted whole lines push a line down, but this paste ends inside a line.)
   - Seen: the break is saved on line 5, so page 1 is lines 1 to 4 and page 2 is just `bbb`.
   - A kept printing slides in the same way. With 4 a's and 9 b's, take the lines `aa`, `aa`, `ab`,
     `abb` and `abbb`, and tie up printing 2, which is lines 3 to 5. Select from the start of line 3
     to the end of line 5, and press Ctrl-X and Ctrl-V. The copy is as it was, so those lines should
     still be one kept printing. But only line 5 is kept, and it's marked as changed. Lines 3 and 4
     get a picking list with no "Tied up already.", so they could be set and printed twice.
2. **If an open job's folder is replaced, a second editor gets in, and its work is lost unannounced.**
   - Input: open the job `j`, whose copy is `aa`. Restore its folder from a backup, as by
     `cp -r j ../bak && rm -r j && mv ../bak j` in jobs/. Open `j` in a second editor, type `two `,
     tie up printing 1 and quit. Then type `one ` in the first editor, and quit.
   - Right: one of the two is refused or warned. NOTES.md says that a job is open in one editor at a
     time, that typed copy isn't lost (rule 7), and that a tie-up is never forgotten (rule 9).
   - Seen: neither warns. The job ends up as `one aa` with nothing kept, while the shop still has
     the type of `two aa` standing.

### For the owner to decide
Each of these was seen, and follows from README.md or NOTES.md, but could hurt.
- **A job's own standing type counts as free, and a list may not say to put it back.** With printing
  2 standing, printing 1's list calls for the same pieces and doesn't mention it. `t` on printing 1
  then frees printing 2's type for other jobs without asking, though `r` asks first.
- **Standing type goes by the job's name alone.** If a job's folder is deleted and its name is used
  again, the new job counts the old one's standing type as free, and its tie-up takes that one's
  place. A job that's opened through a link with another name finds its own type tied up, can let
  its standing printing go, and can tie it up a second time.
- **A number that could be set alone may be left out.** With one '1', the page `a1` gets no number,
  though another printing could set it. The list says so. This is NOTES.md's first open question.
- **A kept printing's list follows today's free type.** Once its type is returned and another job
  takes it, the list says "Tied up already." over "0 pieces", with the printed lines "LEFT OUT", and
  `--print` exits with 3.
- **Copy can look like a list's own marks.** `a [Italic]a` typed in Roman is listed just as a change
  of typeface would be, and a line that reads `(left out)` looks like one that is.
- **If the last save fails, only the bare text is printed.** If the job's folder has been removed,
  the editor doesn't make it again, so the typefaces, pages and kept printings are lost.

## 2027-01-08, a second review, at b86ea73
The code hasn't changed since the review above, so its two bugs are still open.

### What was tried
All of it was on the built program, in places where the first review didn't look.
- 7,000 random runs of edits, undos, tie-ups, returns, counts and letting go, each made twice: in
  one sitting, and with a restart in the middle. The lists were the same, and none said "Tied up
  already." over text that had never been tied up. Bug 4 was found by hand.
- Keys typed while the editor is busy, 3,000 resizes among keys and dialogs, typing on screens down
  to 3 rows, saving while a dialog is open, and Ctrl-P on each screen.
- Pasting every character up to U+1FAFF but U+3400 to U+D7A3 (mostly Han and Hangul), bytes that
  aren't UTF-8, counts from a spreadsheet, and a paste that the terminal doesn't mark as one.
- Cutting or retyping a line at the edge of a page, a kept printing or the job. Restoring an older
  shop.json, and returning another job's type between printing the lists and tying up.
- A shop of 8 typefaces with 7,000 sorts each, and a specimen book in 400 typefaces. No run of a few
  keys took over 2 s. After 20,000 edits in one sitting, a key took under 3 ms.

### Bugs
1. **Esc is lost while the editor is busy, so what's typed next is lost too, and can tie up type.**
   - Input: the shop has `a-z 400`, and the job is 10,000 lines of `the quick brown fox jumps over a
     lazy dog office waffle fine`. On the Printings screen press `t`, Down and Esc, and type `but`,
     with 150 ms between keys.
   - Right: printing 1 is standing, and `but` is at the start of the copy, as happens with 1,000
     lines. README.md says that Esc goes back to the copy, and NOTES.md that typed copy isn't lost
     (rule 7). It lets keys lag at this size, but has them lost only after a signal.
   - Seen: the Printings screen stays, and `but` never reaches the copy. Its `t` ties up printing 2
     in place of printing 1. So printing 1's type no longer counts as standing, and lines 67 to 132
     are kept though nobody set them.
   - Without the Down, the word was lost in 3 tries of 3 with keys 200 ms apart, and at 5,000 lines
     with keys 100 ms apart. It never was at 3,000 lines, or with keys 300 ms apart.
2. **Cutting the job's last line and putting it back adds a line, and can add a page.**
   - Input: the shop has `a 4 0-9 9`. Type six lines of `a`, with no Enter after the last. Set the
     depth to 3, press Ctrl-F, and tie up printing 2. On line 6, with nothing selected, press Ctrl-X
     and Ctrl-V.
   - Right: six lines on two pages, and "Tied up already." README.md says that Ctrl-V puts back what
     was cut, and NOTES.md that this cut only empties the line, so it took no line end.
   - Seen: there's an empty line 7, which is page 3. Printing 2 calls for a '3' to number that blank
     page, and says "Tied up already, but changed since."
   - It's worse if that line starts a page or a kept printing. Take three lines of `aa` with a break
     on line 3, tie up printing 2, and do the same on line 3. The break and the keeping go to a new
     empty line 4, and line 3 gets a list with no "Tied up already.", so it could be printed twice.
3. **Some accented letters that Unicode has one character for can't be counted as a piece.**
   - Input: on the Cases screen enter the one character U+09DF (Bengali yya) and ` 5`, and type that
     character in the copy. U+095B (Hindi za) and U+FB2E (Yiddish pasekh alef) do the same.
   - Right: the count is saved and the line takes 1 piece, as with `é`. NOTES.md says that any
     character but a space is a piece of its own, and that a letter and its accent make one piece
     if Unicode has one.
   - Seen: the count is refused with "no one piece prints", and so is a whole shop.json that has
     U+09DF. The line is flagged as short of the bare letter and a loose accent. If those are
     counted, the list calls for the two of them. A paste takes about 80 such characters apart.
4. **After a restart, a kept printing can be let go while its type is standing.** This is rare.
   - Input: the shop has `a 2 b 1 c 1 x 1`, and the lines are `aa`, `aab` and `aac`. Tie up printing
     1 and then 2. Select from the start of line 1 to the end of line 2, paste a line end and `x`,
     and press Delete. Cut line 1, which leaves `xaac`, and tie that up. Press Ctrl-Z three times,
     quit, open the job again, and press `u` on printing 3, which is `aac`.
   - Right: it's refused, as it is without the restart. NOTES.md says that letting go is refused
     while the type is standing, even if the lines have changed since.
   - Seen: "Let it go." The list for `aac` loses its mark, while the shop still has its type
     standing.

### For the owner to decide
Each of these was seen, and README.md and NOTES.md allow it or don't say, but it could hurt.
- **Whole lines that are put back as they were can leave or join a kept printing.** Take 4 a's and
  four lines of `aa`, with printing 1 tied up. Ctrl-X and Ctrl-V on line 1 leave it unkept, with a
  list that has no mark. Selecting line 2 with Shift-Down and retyping it does the same to line 2,
  and pulls a break on line 3 up to it. Ctrl-A and a paste of the same copy drop that break, and
  mark all four lines "Tied up already, but changed since."
- **Lists on paper go out of date unannounced.** With 4 a's, 2 of them standing in another job,
  Ctrl-P gives three lines of `aa` a sheet each. If that type is then returned, `t` on printing 1
  keeps lines 1 and 2, though the sheet in hand has only line 1. Later lists give line 2 as tied up.
- **Restoring an older shop.json can change a job's typeface.** The next typeface that's added takes
  the number of one that was lost. A job in Italic was then listed in Gill 48, as "Tied up already."
- **Ctrl-C quits at once, even with a selection.** README.md doesn't give it, and Ctrl-X and Ctrl-V
  suggest that it copies. The copy is saved, but what was cut and the undo history are gone.
- **If the terminal doesn't mark pastes, a tab in one changes the screen.** `item`, Tab, `cost`,
  Enter, `nut` left only `item` in the copy, and tied it up. A bare line feed is dropped.
