# Notes

## Rules that must always hold
They're written as a farmer would put them.

1. Every open minute belongs to exactly one farm, and nobody is given a minute that isn't open,
   whatever the start and the closures.
2. My share is less than a minute from what my acres entitle me to, and no minute of the pool is
   lost. My share depends on how many minutes are open, never on where the closures fall or when the
   week starts.
3. Nobody gets a leftover minute ahead of me without a better right to it, and a smaller farm never
   gets a larger share than mine.
4. My lines add up to my share plus my fill less my drain, plus what I borrow, less what I lend. A
   loan changes the length of two turns only, by the same number of minutes, and changes nobody's
   share.
5. At least one of my lines is longer than the time that it takes to fill my channel, whatever the
   start, closures and loans.
6. A roster is refused only when R4 or R6 says so, and never given when they do.
7. A mistake in the input, or a FILE that's seen to change while it's read, never gives a roster, or
   part of one. It gives one line that says where the trouble is.
8. Exit code 0 means that the whole roster was written.
9. Memory doesn't grow with the input, however long the file or any of its lines is.

## Other rules
- Except in finding duplicates, a space is U+0020 alone. So a name may begin with a no-break space
  and then `=`, and is printed with both.
- Numbers may have any number of leading zeros, in the list, in `--refill` and in a loan.
- A FILE whose name begins with a dash is written `./-name`.
- A FILE that's the empty string, has a name of over 255 bytes or leads through a plain file is a
  `missing file`. A folder, a forbidden file, a loop of links or a path of short names that's too
  long to look up is `cannot read`.
- In a working folder whose path is over 4096 bytes, even a good FILE can be `cannot read`, after an
  extra line on standard error.
- It's the file that was opened that mustn't change. If FILE is removed meanwhile, or another file is
  renamed over it, the roster is for the whole list that was opened.
- Standard input that's a file is read as far as it went at the start if it grows, and is
  `cannot read` if it shrinks. So a save while it's read can give a roster that fits neither list.
- A closed pipe on standard output is `cannot write`.
