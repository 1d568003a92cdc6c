# Reviews

## 2027-01-08, at f684f39

### What was tried
All of it was on the built program, in a terminal or by `--print`.
- 3,000 random jobs with joined letters, two typefaces, pages, numbers, kept printings and standing
  type, against a separate model that tries every way to join and divide. The divisions, pieces,
  numbers and exit codes all agreed.
- 750 random runs of 120 actions, on four sizes of screen: edits, pastes, accents, undo, depth,
  breaks, numbers, tie-ups, returns and counts. None panicked. In a third, undoing everything gave
  back the job. In another third, Ctrl-P's lists were compared with `--print`'s, and were the same.
- Books of 10,000 lines: pasted, all flagged, with a break on every line, kept whole, and run into
  one line. Each run of a few keys took under 3 s, and one on 100,000 lines took 12 s.
- Files that were empty, cut short, replaced while open or reached through links. Odd job names and
  spaces, copy that looks like a list's own rows, keys in dialogs, paging through wrapped lists, a
  hangup, and `--print` piped into the editor.

### Bugs
1. **A passage that's pasted on an empty line pushes that line's break down to its own last line.**
   - Input: in a new job, type `a`, Enter, `a`, Enter, and press Ctrl-L on the empty line 3. Then
     paste the three lines `b`, `bb` and `bbb` from the terminal, with no line end after the last.
   - Right: page 2 is lines 3 to 5, as it is if the same text is typed. The break was put there to
     start the passage on a new page, and NOTES.md has it stay on the upper half of a split line.
     (NOTES.md also lets pasted whole lines push a line down, but this paste ends inside a line.)
   - Seen: the break is saved on line 5, so page 1 is lines 1 to 4 and page 2 is just `bbb`.
   - A kept printing slides in the same way. With 4 a's and 9 b's, take the lines `aa`, `aa`, `ab`,
     `abb` and `abbb`, and tie up printing 2, which is lines 3 to 5. Select from the start of line 3
     to the end of line 5, and press Ctrl-X and Ctrl-V. The copy is as it was, so those lines should
     still be one kept printing. But only line 5 is kept, and it's marked as changed. Lines 3 and 4
     get a picking list with no "Tied up already.", so they could be set and printed twice.
2. **If an open job's folder is replaced, a second editor gets in, and its work is lost unannounced.**
   - Input: open the job `j`, whose copy is `aa`. Restore its folder from a backup, as by
     `cp -r j ../bak && rm -r j && mv ../bak j` in jobs/. Open `j` in a second editor, type `two `,
     tie up printing 1 and quit. Then type `one ` in the first editor, and quit.
   - Right: one of the two is refused or warned. NOTES.md says that a job is open in one editor at a
     time, that typed copy isn't lost (rule 7), and that a tie-up is never forgotten (rule 9).
   - Seen: neither warns. The job ends up as `one aa` with nothing kept, while the shop still has
     the type of `two aa` standing.

### For the owner to decide
Each of these was seen, and follows from README.md or NOTES.md, but could hurt.
- **A job's own standing type counts as free, and a list may not say to put it back.** With printing
  2 standing, printing 1's list calls for the same pieces and doesn't mention it. `t` on printing 1
  then frees printing 2's type for other jobs without asking, though `r` asks first.
- **Standing type goes by the job's name alone.** If a job's folder is deleted and its name is used
  again, the new job counts the old one's standing type as free, and its tie-up takes that one's
  place. A job that's opened through a link with another name finds its own type tied up, can let
  its standing printing go, and can tie it up a second time.
- **A number that could be set alone may be left out.** With one '1', the page `a1` gets no number,
  though another printing could set it. The list says so. This is NOTES.md's first open question.
- **A kept printing's list follows today's free type.** Once its type is returned and another job
  takes it, the list says "Tied up already." over "0 pieces", with the printed lines "LEFT OUT", and
  `--print` exits with 3.
- **Copy can look like a list's own marks.** `a [Italic]a` typed in Roman is listed just as a change
  of typeface would be, and a line that reads `(left out)` looks like one that is.
- **If the last save fails, only the bare text is printed.** If the job's folder has been removed,
  the editor doesn't make it again, so the typefaces, pages and kept printings are lost.
