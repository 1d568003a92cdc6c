# Notes

## Open questions
- **Does "used where available" mean while the joined pieces last?** We took it so. When the last
  'fi' is gone, an f and an i take its place, and only running out of those is a shortage.
- **Are spaces pieces?** We took it that they aren't, since spacing is shared among typefaces and
  chosen while a line is justified. They're never counted and never short.
- **Does a flagged line force a division?** We took it that it doesn't, since there are to be as few
  as possible. The line is left out of its printing, whose picking list says so.
- **Which letters join?** We took ff, fi, fl, ffi and ffl. Others, such as æ, are typed as one
  character and counted like any letter. A shop can't list ct or st.

## Rules that must always hold
1. No printing calls for more of any piece than the shop owns, less what other jobs have tied up.
2. Every line is in exactly one printing, whole and in order, unless it's flagged.
3. The job can't be divided into fewer printings, however its letters are joined.
4. A line is flagged exactly when it can't be set even alone, and the first shortage is marked at
   the first letter for which the type runs out.
5. A picking list has just the pieces that set its lines, with joined letters used while they last.
6. The same piece of type is never tied up in two jobs, even by two compositors at once.
7. Copy that has been typed isn't lost, and a file that can't be read is never overwritten.
