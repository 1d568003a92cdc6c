# Notes
README.md explains the words. Every rule here holds within the limits that it gives.

## Rules that must always hold
1. No printing calls for more of any piece than the shop owns, less what other jobs have tied up.
2. Every line is in exactly one printing, whole and in order, unless it's flagged.
3. No division that respects the kept printings and the pages has fewer printings, however the
   joined pieces are shared out.
4. A line is flagged exactly when it can't be set even alone, and the first shortage is marked at
   the first letter for which the type runs out.
5. A picking list has just the pieces that set its lines, with joined letters used while they last.
6. The same piece of type is never tied up in two jobs, even by two compositors at once.
7. Copy that has been typed isn't lost, and a file that is found unreadable is never overwritten.
8. A printing that's tied up is kept. No change to the shop's type, the depth or the breaks moves a
   line into or out of it. It's divided only while it doesn't fit, and then within its own lines.
9. A refused tie-up keeps nothing, and one that's reported as done is never forgotten.
10. A page that can be set whole is never divided, except at a kept printing's edge. Outside kept
    printings, an overfull page shares no printing with another page.
11. Turning the page numbers on or off never changes the copy, or which lines are on which page.
12. A page's number is set only while the numbers are on, and only by the printing that has the
    page's last line.
13. Cutting anything and putting it straight back changes no letter, typeface, break, kept printing
    or mark.
14. No list but the standing printing's calls for standing type without saying to put it back.

## Other rules
### Pieces
- Spaces are never counted. Any other character is a piece of its own, so capitals, accented
  letters, and straight and curly quotes never stand in for one another. A letter and the accent
  after it make one piece if Unicode composes the two, however they came together.
- Letters join only within one typeface, and an italic is another typeface. Others that are cast
  together, such as æ, are typed as one character. A pair can't be kept apart, as in "shelfful".
- In each printing, the joined pieces go to the first groups that they set whole. An ffi or ffl that
  has no piece of its own is set with an ff, fi or fl if one is left over. "fffi" is set as ff + fi
  while those last, and then as f + ffi if an ffi is left over. So is "fffl".
- When joined pieces run out, single letters are used, and only running out of those is a shortage.
  It's marked on the whole group, such as ffi, and the message names the letter that ran out.

### Printings and pages
- A flagged line or a number that's left out forces no division.
- Blank lines stay with the printing before them, if the pages allow. An empty job is one printing
  with nothing to pick. So is a stretch beside a kept printing or an overfull page that has only
  blank or flagged lines.
- Blank and flagged lines count towards the depth, which starts again at each break. A break on line
  1 gives a job pages, even with no depth.
- A page is overfull by all of its unflagged lines, whichever printings have them. Inside a kept
  printing that no longer fits, it may share a printing with another page.
- A printing has only part of a page if another has any of its lines, even a blank one. A picking
  list's rows about pages come between its title and its count of pieces.
- Each number counts towards the first shortage after its page's last line, even if it's left out.
  Ctrl-N stops at the end of the line above a number that's marked as short.

### Editing
- Lines never wrap, and their width isn't checked.
- What's typed after erasing a letter is in that letter's typeface.
- A depth is written in digits, and spaces around it are ignored. Setting the one that the job
  already has leaves nothing to undo.
- Both halves of a split line stay in its kept printing, and its break stays on the upper half. Two
  joined lines go where the upper one was, and the lower one's break passes to the next line. But if
  the upper one is empty, without even a space, it goes, and the lower one keeps its kept printing
  and its break.
- Whole lines that are cut, or selected and erased, leave the line below in its kept printing, and
  pass their breaks to it. Two breaks on one line become one, and a break with no line to pass to is
  gone. So is a kept printing with no lines left. Cutting the job's last line only empties it.
- A paste has no breaks, loses its control and invisible characters, and has spaces for its tabs.
  Whole lines that it brings leave the line below where it was. They go in the kept printing of the
  first line that they replace, and the first of them takes that line's break. If they replace none,
  they're kept only if they land between two lines of one kept printing. But on an empty line, with
  nothing selected, a paste goes in as if it were typed, even if it ends in a line end.
- Putting a cut straight back leaves the cursor after it, or at the start of the job's last line if
  that was cut with nothing selected. If that line was empty, there's nothing to undo.
- Undoing an edit undoes what it did to kept printings, unless its lines have been tied up since.
  Then they stay in that printing, as both halves of an undone join do. A split that's undone goes
  to the later tie-up, if that has any of the letters that remain.
- On a screen of fewer than 40 columns, the help leaves out Ctrl-D, Ctrl-L and Ctrl-F.
- There are no Alt keys. A terminal sends Alt and a letter as Esc and that letter, and both count.
  But an Esc that begins what looks like a terminal's key or report is read as part of it, even if
  the editor knows no such key, so that an unknown key doesn't type its code into the copy.

### Standing type and kept printings
- A job has one printing standing at most, and tying up another takes its place.
- What's tied up stays as it was picked. ■ stays with the standing lines for as long as they're one
  printing with those pieces, and otherwise the Printings screen says that the plan has changed. The
  open job's screens say which printing they now are. Other jobs see the one that they were.
- A kept printing has changed if any of these differs from when it was last tied up: its text or
  typefaces, even in a space or a blank line; a line's page or its place on that page; whether the
  job has pages; or its page numbers or their typeface. It has also changed if a line or a number
  that was left out can now be set, but not if one can no longer be.
- Each part of a kept printing has the whole's mark. Tying up a part keeps it by itself, and leaves
  the lines before it and those after it as two kept printings, with that mark. If it came from a
  change outside their own lines, it stays until they're tied up again.
- Letting a kept printing go takes all its parts, and can't be undone. It's refused while the
  standing lines begin in it, even if they have changed since.
- A job from before printings were kept opens with none kept, even if it has type standing.

### The shop and the files
- A count can't be set below what's standing, and a shop's file that has it so is refused.
- A typeface can be renamed but not removed.
- The copy is saved within half a second of a change, or as soon as the key then being handled is
  done, and on the way out. That saves over any change made to the job's file while it's open.
- The shop is read again every second. While it can't be read, typing goes on against the old
  counts, with a warning, and nothing is printed or tied up. That includes a file that goes missing
  after the editor has seen a typeface in it.
- A change to the shop waits up to 3 seconds for other editors' changes. Then it's refused as busy,
  and can be tried again.
- If the disk fails as a change to the shop is being saved, it's reported as "May not be saved".
  The screens then show the shop as its file has it. "Not done" means that the shop is as it was.
- A tie-up writes the shop and then the job. If the job can't be saved, the tie-up is reported as
  "May not be saved", and that save is tried again. A crash between the two leaves the type standing
  and its lines not kept. If it's the shop's save that's in doubt, the lines are kept, unless the
  shop is then seen not to have the tie-up.
- A job's file is refused if its kept lines or its breaks overlap, are out of order or go past the
  copy's end, or if its depth isn't from 1 to 999.
