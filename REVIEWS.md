# Reviews

## 2027-01-06, of b669424 (with closures and loans)
No bug found.

### What was tried
- 20,000 generated runs against a new model, written from SPEC.md and NOTES.md. They mixed starts,
  closures, refills and loans at their edges, with tied shares, odd names (`--lend`, `007`, `farm`,
  60 emoji, private-use characters), padding and damaged bytes. Every output, message and exit code
  matched.
- FILE through links, as a named pipe, as `/dev/stdin` and with odd names. A FILE that shrinks,
  grows, or is replaced, overwritten or removed while it's read. The same list twice, and a roster
  piped back in.
- Input from a terminal that hangs up, from a socket and a byte at a time. Signals while it reads or
  writes, and a reader that leaves or stalls for 35 s. Exit 0 always meant a whole roster.
- 1000 farms with the longest names, with 40,000 closures (1.3 s) and 3800 loans (0.1 s), and a
  1001st farm. A 300 MB file took 0.6 s, and a 1 GB line took under 1 MB of memory.

### For the owner to decide
None of these goes against SPEC.md, but each could hurt a user. "The README's farms" are
`Ali,10,30,0`, `Bano,20,20,0` and `Chand,30,10,40`.

1. **Should a turn be allowed if none of its stretches outlasts its fill?** Farms `A,957,0,0`,
   `B,3,30,0` and `C,6690,0,0` with `--closed 22:00-04:00` give B 18 minutes on Monday night and 15
   on Tuesday morning. Its channel takes 30 to fill, so if that empties overnight, B gets no water,
   with no warning. R7 counts a fill once, and rule 4 in NOTES.md adds the lines together. A loan
   can do the same: with the README's farms, `--lend Ali,Bano,1420 --closed "Mon 06:25-Tue 06:25"`
   leaves Ali 25 and 22 minutes.
2. **May a farm keep no more than its fill?** With the README's farms, `--lend Ali,Bano,1677`
   is `too short: Ali`, though Ali's turn is 1707 and the ticket says that a farm "may lend any part
   of its turn". This is the open question in NOTES.md. The message doesn't say that the loan is
   the cause, or how much Ali could lend.
3. **Should a list that may be incomplete be refused?** If the README's list loses its last two
   bytes, it ends in `Chand,30,10,4`. All three turns change, and it exits 0, since R1 doesn't ask
   for a last line ending. A farm that's added to FILE while it's read is left out with no warning,
   as SPEC.md says.
4. **Should names that look the same be duplicates?** `Ali`, and `Ali` followed by a no-break space
   (U+00A0), are two farms and get two turns, since R2 compares bytes. A row that's pasted in twice
   could take water from everyone else in this way.
5. **Is it acceptable that a good FILE can be refused?** In a working folder whose path is over 4096
   bytes, `roster f.csv` is `cannot read`, after an extra line on standard error. SPEC.md's Reach
   mentions the line, but not that the file may be readable. Few users will meet it.
