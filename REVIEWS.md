# Reviews

The owner has since settled every question in the two reviews below. The program changed for the
first review's 1, 2 and 4, for the FILE that grows in its 3, and for the second's 1 and 3. The rest
stay as the reviews found them. SPEC.md has today's rules.

## 2027-01-06, of b669424 (with closures and loans)
No bug found.

### What was tried
- 20,000 generated runs against a new model, written from SPEC.md and NOTES.md. They mixed starts,
  closures, refills and loans at their edges, with tied shares, odd names (`--lend`, `007`, `farm`,
  60 emoji, private-use characters), padding and damaged bytes. Every output, message and exit code
  matched.
- FILE through links, as a named pipe, as `/dev/stdin` and with odd names. A FILE that shrinks,
  grows, or is replaced, overwritten or removed while it's read. The same list twice, and a roster
  piped back in.
- Input from a terminal that hangs up, from a socket and a byte at a time. Signals while it reads or
  writes, and a reader that leaves or stalls for 35 s. Exit 0 always meant a whole roster.
- 1000 farms with the longest names, with 40,000 closures (1.3 s) and 3800 loans (0.1 s), and a
  1001st farm. A 300 MB file took 0.6 s, and a 1 GB line took under 1 MB of memory.

### For the owner to decide
None of these goes against SPEC.md, but each could hurt a user. "The README's farms" are
`Ali,10,30,0`, `Bano,20,20,0` and `Chand,30,10,40`.

1. **Should a turn be allowed if none of its stretches outlasts its fill?** Farms `A,957,0,0`,
   `B,3,30,0` and `C,6690,0,0` with `--closed 22:00-04:00` give B 18 minutes on Monday night and 15
   on Tuesday morning. Its channel takes 30 to fill, so if that empties overnight, B gets no water,
   with no warning. R7 counts a fill once, and rule 4 in NOTES.md adds the lines together. A loan
   can do the same: with the README's farms, `--lend Ali,Bano,1420 --closed "Mon 06:25-Tue 06:25"`
   leaves Ali 25 and 22 minutes.
2. **May a farm keep no more than its fill?** With the README's farms, `--lend Ali,Bano,1677`
   is `too short: Ali`, though Ali's turn is 1707 and the ticket says that a farm "may lend any part
   of its turn". The message doesn't say that the loan is the cause, or how much Ali could lend.
3. **Should a list that may be incomplete be refused?** If the README's list loses its last two
   bytes, it ends in `Chand,30,10,4`. All three turns change, and it exits 0, since R1 doesn't ask
   for a last line ending. A farm that's added to FILE while it's read is left out with no warning,
   as SPEC.md says.
4. **Should names that look the same be duplicates?** `Ali`, and `Ali` followed by a no-break space
   (U+00A0), are two farms and get two turns, since R2 compares bytes. A row that's pasted in twice
   could take water from everyone else in this way.
5. **Is it acceptable that a good FILE can be refused?** In a working folder whose path is over 4096
   bytes, `roster f.csv` is `cannot read`, after an extra line on standard error. SPEC.md's Reach
   mentions the line, but not that the file may be readable. Few users will meet it.

## 2027-01-06, second review, of f8969f3 (the same code)
No bug found.

### What was tried
The first review drew its inputs at random, so this one went through small cases in full.
- 70,620 runs against another new model, and every output, message and exit code matched:
  - Each Unicode character that can be a name by itself, in the list and in a loan. Broken UTF-8,
    and names at the limit with spaces inside and after them.
  - Each number of up to five characters from `0`, `1`, `9`, point and space, and numbers that
    would wrap at 8 to 128 bits.
  - Each run of up to four from CR, LF, space, comma, `0` and the byte order mark, before the
    header, after it and at the end.
  - Each one-byte change to a sample value of each option, and each sequence of up to four
    arguments from a set of eleven.
- 11,110 paths of up to four parts, with `.`, `..`, doubled slashes and links that leave their
  folder. Each gave the file or the failure that the system gives. Also a chain of 40 links, a
  removed working folder, and a folder whose name is also an option's value.
- Standard input that's partly read already, non-blocking, a removed file or a connection that's
  reset. Non-blocking output, output added to FILE itself, and a closed or full standard error.
- Failures injected into the calls that open, read and write. None gave a wrong roster.
- FILE cut or saved again just before each of its first three reads, and 17,766 runs while it was
  being saved over and over (see 1 below).

File permissions weren't tried, since the review ran as root.

### For the owner to decide
None of these goes against SPEC.md.

1. **Should a FILE that's saved again while it's read be refused?** Take the README's farms. After
   the program opens FILE and before it reads it, save it in place with Ali's `10` changed to
   `10.5`. The new text is read only as far as the old length, so Chand's drain of `40` becomes `4`.
   It exits 0 with turns of 1770, 3334 and 4976. The old list gives 1707, 3373 and 5000, and the new
   one 1776, 3346 and 4958, so the roster fits neither. SPEC.md does say that a FILE that grows "is
   read as far as it went when opened". This was only seen with the read held up on purpose, and
   never in the 17,766 runs, but a slow disk would make it likelier.
2. **Should a closure of nearly the whole week give a warning?** `--closed "Wed 22:00-Wed 04:00"`
   is an easy slip for Wednesday night. It wraps round the week, and leaves 18 hours open. The
   README's farms get turns of 207, 373 and 500, and it exits 0.
3. **May a name begin with `=` or `@`?** Farms named `=1+1` and `@SUM(A1)` are printed as they are,
   and a spreadsheet that opens the roster may take them for formulas. That matters if someone
   other than the secretary supplies the names.
4. **May a longer closure give a farm more water?** Farms `A,6,0,0`, `B,6,0,0` and `C,2,0,0` with
   `--closed "Mon 06:00-Mon 06:03"` give C 1439 minutes. Closed until `06:04`, C gets 1440, while
   A and B each lose one. It comes from R5's leftover minutes, so it's a minute at most, but a
   farmer who compares two rosters may ask.
