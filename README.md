# Enough Letters in the Case

A full-screen editor for hand-set printing. It counts the copy against the shop's metal type as you
type, marks where a letter first runs out, divides the job into as few printings as it can, and
prints a picking list for each.

    stet build
    cp -r sample-shop tmp/shop
    tmp/main tmp/shop fair            # edit the job "fair"
    tmp/main tmp/shop fair --print    # print its picking lists, a sheet for each

The first operand is the shop's folder and the second is a job's name. Each is made if it's new. In
a new shop, go to the Cases screen first, add a typeface and count its pieces.

     Tab:  Copy  Printings  Cases  Standing   fair           1 flagged  2 printings
         1  THE PRINTERS FAIR
    ✗    2  BUZZ & FIZZ
         3
         4  Five fine presses will fill the old post office
         5  with the smell of ink, from first light until
         6  the last sheet is off the stone. Come and see
    ╌╌╌╌╌╌╌ Printing 2 starts here, for want of 'e' in Caslon 12 pt ╌╌╌╌╌╌╌╌╌╌╌╌╌╌╌╌
         7  eleven letterpress printers at their benches,
    ╭ Caslon 12 pt: left after printing 1 ─────────────────────────────────────────╮
    │ a  16  b   8  c  10  d   9  e   7  f   6  g   7  h   5  i  10  j   5  k   4  │

The first shortage is yellow, with ▶ beside its line. A line that can't be set even alone has ✗, and
is red where it runs out. Letters that one joined piece sets (ff, fi, fl, ffi or ffl) are underlined.

## Pages
Give a job a *depth*, the lines to a page, or put a *break* on a line, and it's printed in whole
pages. A page starts at line 1, at each break, and after one has reached the depth. A job with
neither has no pages, and is divided wherever the type runs out.

    ─────── Page 1 is overfull, for want of 'e' in Caslon 12 pt ────────────────────
         1  THE PRINTERS FAIR
            …
    ╌╌╌╌╌╌╌ Printing 3 starts here, because page 1 is overfull ╌╌╌╌╌╌╌╌╌╌╌╌╌╌╌╌╌╌╌╌╌
    ─────── Page 2 (break) ─────────────────────────────────────────────────────────
        10  Coffee and waffles in the yard.

A page is divided only at a kept printing's edge, or if it's *overfull*: its unflagged lines can't
all be set at once. Outside kept printings, an overfull page has its printings to itself. The top
row counts such pages. Each picking list gives its pages, and says if it has only part of one.

## Page numbers
Ctrl-F puts a number at the foot of each page, in the typeface that you'd then be typing in. A job
with no pages has none, but if they were on, they come back with its pages.

         9  and take home a card.
            -- number 1 in Caslon 12 pt --
    ─────── Page 2 ─────────────────────────────────────────────────────────────────

A number isn't a line of the copy. The printing that has its page's last line sets it, and its
figures count like any other pieces: they can run short, divide the job or make a page overfull. If
it can't be set along with that line, it's left out. Then it has ✗, and it and the picking list say
what it's short of.

## Kept printings
A printing that you tie up is *kept*: whatever happens to the free type, it takes no other
printing's lines and gives up none of its own, until you let it go. If it no longer fits, it's
divided within its own lines. You can still edit them.

| In the list of printings | On the picking list | Meaning |
|-|-|-|
| ● | Tied up already. | It's kept |
| ≠ | Tied up already, but changed since. | Its text or typefaces differ, a line has moved on its page or to another, the job has gained or lost its pages, it has gained or lost a number or has one in another typeface, or a line or number that was left out can now be set |
| ■ | | Its type is standing |

A picking list says what to put back first: the printing before its own and the one with ■, as in
"First put back the type of printings 2 and 3." The list for the printing with ■ has no such row. If
the job has type standing but no printing has ■, every list also says "This job has type standing.
Put it back first."

## Keys
| Where | Key | What it does |
|-|-|-|
| Any screen | Tab, Shift-Tab, Esc | Go to the next screen, the one before, or back to the copy |
| | Ctrl-P | Print the picking lists to `jobs/JOB/picking.txt` in the shop's folder |
| | Ctrl-Q | Quit. The copy is saved as you type |
| Copy | Arrows, Home, End, PgUp, PgDn | Move, and with Shift select. Ctrl-Home and Ctrl-End go to the ends |
| | Ctrl-T | Choose a typeface for the selection, or else the passage, or for what you type next |
| | Ctrl-N | Go to the next marked shortage |
| | Ctrl-D | Set the depth, from 1 to 999 lines to a page, or enter nothing for none |
| | Ctrl-L | Put a break on the cursor's line, or take it off |
| | Ctrl-F | Turn the page numbers on or off, if the job has pages |
| | Ctrl-A, Ctrl-X, Ctrl-V | Select all, cut the selection or the line, and put back what was cut |
| | Ctrl-Z, Ctrl-Y | Undo and redo |
| Printings | t | Tie up the selected printing's type, so that other jobs can't count on it, and keep its lines |
| | u | Let the selected kept printing go, once its type is returned, to be divided afresh |
| Cases | Ctrl-N, Ctrl-R | Add a typeface, or rename the selected one |
| | `a-z 20 A-Z 6 e 45 fi 6`, Enter | Set how many of these pieces the shop owns |
| Standing | r | Return the selected job's type to the cases |

Ctrl-V puts a cut *straight back* if the cursor is where the cut left it, with nothing selected, and
you haven't since changed the job, tied up or let go. The job is then as it was, with its breaks and
kept printings. Any other Ctrl-V pastes a copy of the text, in its typefaces.

While a dialog is open, only its own keys work, and Esc closes it.

Esc counts as its own key, however soon the next follows, with one limit. Where Esc and what follows
spell another key, such as an arrow, they may be read as that. Such keys begin with Esc and `[` or a
capital `O`, so if the editor is busy, let it catch up before you type one of those after Esc. The
same goes for what begins a terminal's own reports, such as `P1`, `]1` or `_G`.

Several people can work in one shop at once, each on a different job. A second editor on an open job
is refused, even if the job's folder has been replaced or removed. Replacing a folder above the
job's, such as `jobs` or the shop's, isn't covered. Nor is opening the replacement through a link
with another name, or removing the hidden `.lock-…` folders in `jobs` while an editor is open.

`--print` exits with 3 if it left out a flagged line, as it does for the sample, or a page's number.

## What's proved
The *free* type is what the shop owns, less what other jobs have tied up. It includes this job's own
standing type. Text "can be set" if the free type is enough for it, with its letters joined in any
way at all. A page or a printing includes the numbers under its lines, except those that are left out.

Of the *plan*, which is the job's pages, printings, pieces and shortages:
- It has every line and letter of the present copy, and goes by the editor's present counts of the
  shop's type. Keeping those counts up to date is only tested.
- No printing calls for more of any piece than is free.
- The printings take the lines whole and in order, and none mixes a kept printing's lines with
  others. A page that can be set whole is divided only at a kept printing's edge, and outside kept
  printings an overfull page shares no printing with another.
- The unflagged lines can't be set in fewer printings without breaking those rules. Each printing
  takes as many lines as it can.
- The pages are those that the depth and the breaks give, and one is overfull exactly when its
  unflagged lines and its number can't be set at once.
- While the numbers are on, each page's is under its last line and no other, so no two printings set
  it. It's left out exactly when it can't be set with that line, or alone if the line is flagged.
- Turning the numbers on or off changes no letter, and moves no line to another page. With them off,
  the plan follows these rules for its lines alone.
- A kept printing has the same lines after a change to the shop's type, the depth, a break or the
  numbers. One that can be set whole is never divided.
- A line is flagged exactly when it can't be set alone. The first shortage is at the first letter,
  group such as ffi or fffl, or figure of a number that can't be set along with all those before it.
- A printing's pieces set its unflagged lines and its numbers with none left over, and joined pieces
  are used while they last.
- The counts behind a list's "Set 'ffi': …" rows cover every group, and use up just those pieces.

These proofs stop at the plan. Putting it on paper and on the screen is only tested. On generated
jobs without pages, a test follows each picking list as a compositor would, and checks that this
uses up the listed pieces, that what a flagged line is "short of" is exact, and that the screen's
underlines, signs and divisions agree wherever it's scrolled to. With pages, a test checks the
reasons that the screen gives for divisions and overfull pages. With numbers, one checks that a
printing's pieces are just those for its list's rows, and that each number is listed and shown once.
Another checks what each list says to put back, after generated tie-ups, returns, counts and edits.

Of the shop and the files:
- A shop never has more of a piece standing than it owns, even if its file was edited by hand.
- Files are written only to change the shop, to lock a job, or to save its copy or its lists.
- A change to the shop reads and writes its file in one locked turn, and is reported as done only
  if that succeeded.
- No copy is saved until the editor has locked a job and looked for its file. The job opens with the
  copy, depth, breaks and numbering that were read.
- A tie-up that's refused keeps no lines. One is reported as done only after the shop has been saved,
  and the job too, with that printing's lines kept.
- Ctrl-P writes the picking lists only after reading the shop again.
- Changed copy counts as saved only once a save of it has succeeded, and any failed save is made
  again at the next try. When the screen closes, the editor saves or else prints.

Those last six prove that the steps are taken, but little about what's read or written. They trust
the standard library's locks and saves, and leave these to tests:
- That a tie-up takes just its printing's pieces, and that a count or a return is the one you asked
  for.
- That a damaged or unreadable file is refused, and is never taken for a new one and saved over.
- That editors who act at once never get the same type, or undo each other's changes. A tie-up is
  raced against another, a count and a return, with each paused at every file operation. Three
  tie-ups are run in many orders, and with every single simulated fault, such as a kill, a power
  cut or a failing disk. Those editors draw nothing. With their screens, the gate tries a few orders,
  some of the faults, and a stall that makes the others give up and try again.
- That the right text goes to the right file or to the terminal and reads back the same, and that
  the timers save the copy and read the shop.
- That a job stays locked while it's open, even if its folder is replaced, moved or removed.

Of editing: Ctrl-X followed at once by Ctrl-V changes no letter, typeface, break or kept printing.
Undoing the two, or doing anything between them, is only tested.

How kept printings and breaks follow other edits and undos is only tested. So are the kept
printings' marks, which one is standing, letting one go, and that a tie-up keeps no lines but its
own. Generated runs of tie-ups, counts and returns are compared with a slow model, and so is
dividing by pages. Generated pastes on empty lines are compared with typing.

Other editing, the keys and making one piece of a letter and its accents are only tested, and
nothing is proved never to panic. The whole job is planned again at each edit, which takes 50 to
170 ms for 10,000 lines, or 230 ms if each has a page number.
