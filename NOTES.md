# Notes

## Rules that must always hold
1. No printing calls for more of any piece than the shop owns, less what other jobs have tied up.
2. Every line is in exactly one printing, whole and in order, unless it's flagged.
3. No division that respects the kept printings and the pages has fewer printings, however the
   joined pieces are shared out.
4. A line is flagged exactly when it can't be set even alone, and the first shortage is marked at
   the first letter for which the type runs out.
5. A picking list has just the pieces that set its lines, with joined letters used while they last.
6. The same piece of type is never tied up in two jobs, even by two compositors at once.
7. Copy that has been typed isn't lost, and a file that is found unreadable is never overwritten.
8. A printing that's tied up is kept, and no change to the shop's type moves a line into or out of
   it. While it doesn't fit the free type, it's divided within its own lines.
9. A refused tie-up keeps nothing, and one that's reported as done is never forgotten.
10. A page that can be set whole is never divided, except at a kept printing's edge. Outside kept
    printings, an overfull page shares no printing with another page.
11. No change to the depth or the breaks moves a line into or out of a kept printing, or divides one
    that fits.
12. Turning the page numbers on or off never changes the copy, or which lines are on which page.
13. No page's number is set by two printings. Only the one that has the page's last line sets it.
14. With the numbers off, or with no pages, a job is divided and listed by its lines alone.
15. Cutting anything and putting it straight back changes no letter, typeface, break, kept printing
    or mark.
16. No list but the standing printing's calls for standing type without saying to put it back.

## Other rules
- A typeface is one design in one size, so an italic or another size is another typeface.
- Any character but a space is a piece of its own. Capitals, accented letters, and straight and
  curly quotes never stand in for one another. An accent that follows its letter makes one piece
  with it, if Unicode has one, however the two came together.
- What's typed after erasing a letter is in that letter's typeface.
- Spaces are never counted and never short.
- Only ff, fi, fl, ffi and ffl join, and only within one typeface. Others, such as æ, are typed as
  one character and counted like any letter. A pair can't be kept apart, as in "shelfful".
- Joined pieces are used while they last, and then single letters. Only running out of those is a
  shortage.
- In each printing, the joined pieces go to the first groups that they set whole. An ffi or ffl that
  has no piece of its own is set with an ff, fi or fl if one is left over.
- "fffi" is set as ff + fi while those last, and then as f + ffi if an ffi is left over. So is
  "fffl". The picking list always says how.
- A shortage among letters that could join, such as ffi or fffl, is marked on all of them. The
  message names the letter that ran out.
- A flagged line forces no division. It's left out of its printing, whose picking list says so.
- Each printing takes as many lines as it can, so blank lines stay with the printing before them,
  if the pages allow. An empty job is one printing with nothing to pick. So is a stretch beside a
  kept printing or an overfull page that has only blank or flagged lines.
- Blank and flagged lines count towards the depth, which starts again at each break. A break on line
  1 gives a job pages, even with no depth.
- A page is overfull by all of its unflagged lines, whichever printings have them, and its number,
  unless that's left out. A printing has only part of a page if another has any of its lines, even a
  blank one.
- Inside a kept printing that no longer fits, an overfull page may share a printing with another.
- A kept printing fits only if its numbers do too, so gaining one can divide it within its lines.
- A number that can't be set along with its page's last line is left out. Numbers count towards the
  first shortage, each after its page's last line, so it may fall in one.
- A number that's left out forces no division. Under a flagged line, it's left out only if it can't
  be set alone. Ctrl-N stops at the end of the line above a number that's marked as short.
- A picking list's rows about pages come between its title and its count of pieces.
- A depth is written in digits, and spaces around it are ignored. Setting the one that the job
  already has leaves nothing to undo.
- On a screen of fewer than 40 columns, the help leaves out Ctrl-D, Ctrl-L and Ctrl-F.
- There are no Alt keys. A terminal sends Alt and a letter as Esc and that letter, and both count.
- After Esc, whatever begins as a terminal's keys or reports do is read as one, even if the editor
  knows no such key. Otherwise an unknown key would type its code into the copy.
- A break stays on the upper half of a split line. If its line is cut, erased or joined to the one
  above, it passes to the next line, if any, and two on one line become one. Breaks aren't pasted,
  but the first of the lines that replace others takes the first one's break.
- A passage is a run of lines between blank ones. Lines never wrap, and their width isn't checked.
- A paste loses its control and invisible characters, and its tabs become spaces.
- A job has one printing standing at most, and tying up another takes its place. A job's own
  standing type counts as free to it.
- What's tied up stays as it was picked. If the copy or the free type then changes that printing's
  pieces, the Printings screen says so.
- ■ stays with the standing lines, for as long as they're one printing with the pieces that were
  picked. The open job's screens give their present number. Other jobs see the one that they had.
- A job from before printings were kept opens with none kept, even if it has type standing.
- A kept printing has changed if its text or typefaces differ from when it was last tied up, even in
  a space or a blank line, or if a line left out then can now be set. It has also changed if a line
  is on another page or at another place on it, or if the job has gained or lost its pages.
- It has changed, too, if it has gained or lost a number, or has one in another typeface. As with a
  line, a number that's left out is still the printing's, and it's a change once it can be set.
- Each part of a kept printing has the whole's mark. Tying up a part keeps it by itself, and leaves
  the lines before it and those after it as two kept printings, with that mark. If it came from a
  change outside their own lines, it stays until they're tied up again.
- Both halves of a split line stay in its kept printing, and two joined lines go where the upper one
  was. But if the upper one is empty, without even a space, it goes, and the lower one keeps its
  kept printing and its break. A kept printing with no lines left is gone.
- Whole lines that are cut, pasted, or selected and erased leave the line below where it was. Pasted
  ones go where the first that they replace was. If they replace none, they're kept only if they
  land between two lines of one kept printing. Cutting the job's last line only empties it.
- But text that's pasted on an empty line, with nothing selected, goes in as if typed, even if it
  ends in a line end. The break stays on its first line, and all its lines are in the empty line's
  kept printing, if any. It's still undone in one step.
- The rules for pastes don't apply to a cut that's put straight back. That leaves the cursor after
  what was cut, or at the start of the job's last line if that was cut with nothing selected.
  Cutting an empty last line and putting it back leaves nothing to undo.
- An undo or a redo counts as a change, so Ctrl-V after one is a plain paste. So is Ctrl-V over a
  selection, even if the cursor is where the cut left it.
- Undoing an edit undoes what it did to kept printings, unless its lines have been tied up since.
  Then they stay in that printing, as both halves of an undone join do. A split that's undone goes
  to the later tie-up, if that has any of the letters that remain.
- Letting a kept printing go takes all its parts, and can't be undone. It's refused while its type
  is standing, even if its lines have changed since.
- A count can't be set below what's standing, and a shop's file that has it so is refused.
- A typeface can be renamed but not removed. Jobs name it by its number in shop.json.
- The copy is saved within half a second of a change, or as soon as the key then being handled is
  done, and on the way out. If that last save fails, the copy is printed on the terminal, without
  its typefaces, depth, breaks or numbers, and goes to no second file.
- A whole book needn't be one job. At 10,000 lines a held key outruns the editor, and keys that it
  hasn't reached 5 seconds after a signal are lost.
- A job is open in one editor at a time, which saves over any change made to its file meanwhile.
- The shop is read again every second, and before picking lists are printed. While it can't be read,
  typing goes on against the old counts, with a warning, and nothing is printed or tied up. That
  includes a file that goes missing after the editor has seen a typeface in it.
- A change to the shop waits up to 3 seconds for other editors' changes. Then it's refused as busy,
  and can be tried again.
- If the disk fails as a change to the shop is being saved, it's reported as "May not be saved".
  The screens then show the shop as its file has it. "Not done" means that the shop is as it was.
- A tie-up writes the shop and then the job. If the job can't be saved, the tie-up is reported as
  "May not be saved", and that save is tried again. A crash between the two leaves the type standing
  and its lines not kept. If it's the shop's save that's in doubt, the lines are kept, unless the
  shop is then seen not to have the tie-up.
- A job's file is refused if its kept lines or its breaks overlap, are out of order or go past the
  copy's end, or if its depth isn't from 1 to 999.
- A picking list names typefaces in brackets, and doesn't tell those from brackets in the copy.
