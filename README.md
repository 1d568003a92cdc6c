# Enough Letters in the Case

This is a full-screen editor for a shop that prints from metal type, set by hand. Such a shop owns
only so many of each letter, so a long text can run out of e's. The editor counts the text against
the shop's type as you write it, and marks where a letter first runs out. It then divides the text
into as few parts as it can, to be printed one after another with the same type, and lists the
letters to fetch for each part.

## The trade's words
- A *job* is one thing to be printed, such as a card or a book. Its text is the *copy*.
- A *piece* of type prints one character. A *joined* piece prints ff, fi, fl, ffi or ffl.
- A *typeface* is one design in one size, and a *case* is the drawer that holds its pieces.
- To *set* a line is to put its pieces in a row. The person who does that is the *compositor*.
- A *printing* is a run of a job's lines that are set and printed together. Its *picking list* says
  which pieces to take from the cases.
- Once a printing is set, you *tie up* its type. That type is then *standing*, and no other job can
  use it until you *return* it to the cases.
- The type that's *free* to a job is what the shop owns, less what other jobs have standing. The
  job's own standing type counts as free, because its next printing will reuse it.

## An example
Build the program and start it. The first operand is the shop's folder, and the second is the job's
name. Each is made if it's new.

    stet build
    tmp/main tmp/shop card

1. **Count the type.** Press Tab twice to reach the Cases screen. Press Ctrl-N, type `Caslon` and
   press Enter to add a typeface. Then type `a-z 4 A-Z 1 fi 1` and press Enter. The shop now owns
   four of each small letter, one of each capital and one joined fi.
2. **Type the copy.** Press Esc to go back to the Copy screen. Type `Five fine presses`,
   `open the fair` and `on Sunday`, with Enter between them. The first line takes all four e's, so
   the editor divides the job after it:

        Tab:  Copy  Printings  Cases  Standing   card                      2 printings
            1  Five fine presses
       ╌╌╌╌╌╌╌ Printing 2 starts here, for want of 'e' in Caslon ╌╌╌╌╌╌╌╌╌╌╌╌╌╌╌╌╌╌╌╌╌╌
       ▶    2  open the fair
            3  on Sunday

3. **Print the picking lists.** Press Ctrl-P, which writes both to `tmp/shop/jobs/card/picking.txt`.
   This is the first:

       card: picking list for printing 1 of 2
       Line 1, 14 pieces

       Caslon
         e   4 | i   1 | n   1 | p   1 | r   1 | s   3 | v   1 | fi  1 | F   1

       [Caslon]
           1  Five fine presses

4. **Tie up the type.** Press Tab to reach the Printings screen, Up to select printing 1, and `t`.
   The screen says "■ Printing 1 is standing."
5. **Return the type** once it has been printed. Press Tab twice to reach the Standing screen, and
   then `r` and `y`. The screen says "The type of card is back in the cases."
6. **Go on to printing 2.** Press Shift-Tab twice, Down and `t` to tie it up, and return it as in
   step 5. Then press Ctrl-Q to quit. The copy is saved as you type.

You can also print a job's lists on the terminal, without opening the editor:

    tmp/main tmp/shop card --print

That exits with 3 if it had to leave out a line or a page number that can't be set. The job `fair`
in the larger sample shop has such a line:

    cp -r sample-shop tmp/
    tmp/main tmp/sample-shop fair --print

## Screens and keys
On the Copy screen, the panel under the copy shows what's left in the case. The *first shortage* is
where the type would run out if the job weren't divided. It's yellow, with ▶ beside its line. A line
that can't be set even alone is *flagged*, and is left out of its printing. It has ✗, and is red
where it runs out. Letters that one joined piece sets are underlined.

| Where | Key | What it does |
|-|-|-|
| Any screen | Tab, Shift-Tab, Esc | Go to the next screen, the one before, or back to the copy |
| | Ctrl-P | Print the picking lists to `jobs/JOB/picking.txt` in the shop's folder |
| | Ctrl-Q | Quit |
| Copy | Arrows, Home, End, PgUp, PgDn | Move, and with Shift select. Ctrl-Home and Ctrl-End go to the ends |
| | Ctrl-T | Choose a typeface for the selection, or else for the lines between blank ones, or for what you type next |
| | Ctrl-N | Go to the next marked shortage |
| | Ctrl-D | Set the lines to a page, from 1 to 999, or enter nothing for no such limit |
| | Ctrl-L | Start a page at the cursor's line, or stop doing so |
| | Ctrl-F | Turn the page numbers on or off, if the job has pages |
| | Ctrl-A, Ctrl-X, Ctrl-V | Select all, cut the selection or the line, and put back what was cut |
| | Ctrl-Z, Ctrl-Y | Undo and redo |
| Printings | t | Tie up the selected printing's type, and keep its lines together |
| | u | Let the selected printing's lines be divided afresh, once its type is returned |
| Cases | Ctrl-N, Ctrl-R | Add a typeface, or rename the selected one |
| | `a-z 20 A-Z 6 e 45 fi 6`, Enter | Set how many of these pieces the shop owns |
| Standing | r | Return the selected job's type to the cases |

While a dialog is open, only its own keys work, and Esc closes it. Several people can work in one
shop at once, each on a different job. A second editor on an open job is refused.

## Finer points
### Kept printings
A printing that you tie up is *kept*, even after its type is returned. Whatever happens to the free
type, it takes no other printing's lines and gives up none of its own, until you *let it go* with
`u`. If it no longer fits, it's divided within its own lines. You can still edit them.

| In the list of printings | On the picking list | Meaning |
|-|-|-|
| ● | Tied up already. | It's kept. |
| ≠ | Tied up already, but changed since. | It's kept, but has changed since it was tied up. NOTES.md says what counts. |
| ■ | | Its type is standing. |

A picking list says what to put back first. That's the printing before its own and the one with ■,
as in "First put back the type of printings 2 and 3." The list for the printing with ■ has no such
row. If the job has type standing but no printing has ■, every list also says "This job has type
standing. Put it back first."

### Pages
A job's *depth* is the number of lines to a page, and a *break* starts a page at a chosen line. A
job that has either is printed in whole pages. A page starts at line 1, at each break, and after one
has reached the depth. A job with neither has no pages, and is divided wherever the type runs out.

A page is *overfull* if its unflagged lines and its number can't all be set at once. Any other page
is divided only at a kept printing's edge. Outside kept printings, an overfull page has its
printings to itself. The Copy screen marks the top of each page, and its top row counts the overfull
ones. Each picking list gives its pages, and says if it has only part of one.

### Page numbers
Ctrl-F puts a number at the foot of each page, in the typeface that you'd then be typing in. A job
with no pages has no numbers, but if they were on, they come back with its pages.

A number isn't a line of the copy. The printing that has its page's last line sets it. Its digits
count like any other pieces, so they can run short, divide the job or make a page overfull. If it
can't be set along with that line, it's left out. It then has ✗, and both the screen and the picking
list say what it's short of.

### Cutting and pasting
Ctrl-V puts a cut *straight back* if the cursor is where the cut left it, nothing is selected, and
you haven't since changed the job, tied up or let go. An undo or a redo counts as a change. The job
is then as it was, with its breaks and kept printings. Any other Ctrl-V pastes a copy of the text,
in its typefaces.

NOTES.md has the remaining rules.

## Limits
- A character that Unicode takes apart, such as U+09DF, counts as a letter and a loose accent.
- If an undo splits a standing printing around another, then after a restart its lower part can be
  let go.
- Standing type goes by the job's name, and a typeface by its number in shop.json. So a reused name,
  a link to a job's folder or an older shop.json can mislead the editor.
- Picking lists follow today's free type, even for kept printings. Printed ones go out of date
  without any warning.
- Retyping or pasting over whole lines can move a break or a kept printing's edge.
- Ctrl-C quits, and doesn't copy. A paste that the terminal doesn't mark as one is read as keys.
- The top row doesn't count page numbers that are left out.
- Esc can be lost if it arrives together with what begins a terminal's keys or reports, such as `[`,
  a capital `O`, `P1`, `]1` or `_G`. If the editor is busy, let it catch up before you type those.
- A job's lock holds if its folder is replaced or removed, but not if a folder above it is replaced,
  if the replacement is opened through a link with another name, or if the hidden `.lock-…` folders
  in `jobs` are removed.
- A picking list names typefaces in brackets, and doesn't tell those from brackets in the copy.
- If the last save fails when you quit, the copy is printed on the terminal and saved nowhere else.
  That leaves out its typefaces, pages, numbers and kept printings.
- The whole job is planned again at each edit. For 10,000 lines that takes 50 to 170 ms, or 230 ms
  if each has a page number. A held key then outruns the editor, and keys that it hasn't reached 5
  seconds after a signal are lost. A whole book needn't be one job.

## What's proved
`stet prove` checks these statements for every input. The *plan* is the job's pages, printings,
pieces and shortages. Text "can be set" if the free type is enough for it, with its letters joined
in any way at all. A page or a printing includes its page numbers, except those that are left out.

These are proved of the plan:
- It has every line and letter of the present copy, and goes by the editor's present counts of the
  shop's type.
- No printing calls for more of any piece than is free.
- The printings take the lines whole and in order, and none mixes a kept printing's lines with
  others. A page that can be set whole is divided only at a kept printing's edge, and outside kept
  printings an overfull page shares no printing with another.
- The unflagged lines can't be set in fewer printings without breaking those rules. Each printing
  takes as many lines as it can.
- The pages are those that the depth and the breaks give, and one is overfull exactly when its
  unflagged lines and its number can't be set at once.
- While the numbers are on, each page's is under its last line and no other, so no two printings set
  it. It's left out exactly when it can't be set with that line, or alone if the line is flagged.
- Turning the numbers on or off changes no letter, and moves no line to another page. With them off,
  the plan follows these rules for its lines alone.
- A kept printing has the same lines after a change to the shop's type, the depth, a break or the
  numbers. One that can be set whole is never divided.
- A line is flagged exactly when it can't be set alone. The first shortage is at the first letter,
  group such as ffi or fffl, or digit of a page number that can't be set along with all before it.
- A printing's pieces set its unflagged lines and its numbers with none left over, and joined pieces
  are used while they last.
- Where joined pieces run out, a list has rows such as "Set 'ffi': 1 as ff + i." The counts behind
  those rows cover every such group, and use up just the printing's pieces.

One thing is proved of editing. Ctrl-X followed at once by Ctrl-V changes no letter, typeface, break
or kept printing.

These are proved of the shop and the files:
- A shop never has more of a piece standing than it owns, even if its file was edited by hand.
- Files are written only to change the shop, to lock a job, or to save its copy or its lists.
- A change to the shop reads and writes its file in one locked turn, and is reported as done only
  if that succeeded.
- No copy is saved until the editor has locked a job and looked for its file. The job opens with the
  copy, depth, breaks and numbering that were read.
- A tie-up that's refused keeps no lines. One is reported as done only after the shop has been
  saved, and the job too, with that printing's lines kept.
- Ctrl-P writes the picking lists only after reading the shop again.
- Changed copy counts as saved only once a save of it has succeeded, and any failed save is made
  again at the next try. When the screen closes, the editor saves the copy or else prints.

Those last six prove that the steps are taken, but little about what's read or written. They trust
the standard library's locks and saves. Nothing is proved never to crash.

## What's only tested
`stet test --scripts` runs the tests, which cover the rest.
- **The lists and the screens.** On generated jobs without pages, a test follows each picking list
  as a compositor would. It checks that this uses up the listed pieces, and that what a flagged line
  is "short of" is exact. Others check the screen's underlines, signs and divisions, the reasons
  that it gives for divisions and overfull pages, that each page number is listed and shown once
  with its pieces, and what each list says to put back.
- **Editing.** That covers the keys, undo, pastes, making one piece of a letter and its accents, and
  how kept printings and breaks follow edits. Undoing a cut that was put back, or doing anything
  between Ctrl-X and Ctrl-V, is only tested too.
- **Kept printings.** That covers their marks, which one is standing, letting one go, and that a
  tie-up takes just its own printing's pieces and keeps just its lines. Generated runs of tie-ups,
  counts and returns are compared with a slow model, and so is dividing by pages.
- **The files.** Tests check that a count or a return is the one you asked for, that the right text
  goes to the right place and reads back the same, and that a damaged or unreadable file is refused
  and never saved over. They also check that the timers save the copy and keep the shop's counts up
  to date, and that an open job stays locked if its folder is replaced, moved or removed.
- **Several editors at once.** Tests check that they never get the same type, or undo each other's
  changes. A tie-up is raced against another, a count and a return, with each paused at every file
  operation. Three tie-ups are run in many orders, and with every single simulated fault, such as a
  kill, a power cut or a failing disk. Those editors draw nothing. With their screens, the tests try
  a few orders, some of the faults, and a stall that makes the others give up and try again.
