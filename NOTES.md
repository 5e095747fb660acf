# Notes

## Open questions about the spec
- Is `-` standard input, and are `--`, `--help` and `--start=…` options? The spec names none of
  them, so every argument that begins with a dash, other than `--start`, is a `usage` failure.
  A file with such a name is written `./-name`.
- What if the roster can't be written? The table of failures has no row for it. The tool says
  `cannot write` and exits 1, for a closed pipe too. If the write fails partway, what was written
  can't be taken back, so this one failure may not leave standard output empty.
- May Stet's runtime add a line of its own to standard error? It does, before `cannot read`, when no
  more files can be opened, and when it can't check FILE against `may read args` in package.stet.
  That happens for a link whose target has a name of over 255 bytes, and for any relative FILE, even
  a good one, in a working folder whose path is over 4096 bytes. The limit is kept, since it enforces
  the spec's Reach. The alternative is `may read anything`.
- Should a bad line be reported at once? `cannot read` outranks the line faults, so the input is read
  to its end first. At a terminal a mistake shows only after Ctrl-D, and endless input never ends.
- Should a FILE that grows while it's read be refused? It's read as far as it went when it was
  opened, so a farm that's added meanwhile is left out. One that shrinks is `cannot read`.

## Rules that must always hold
1. Every minute of the week belongs to exactly one farm, whenever the week starts.
2. My share is less than a minute from what my acres entitle me to, and no minute of the pool is lost.
3. Nobody gets a leftover minute ahead of me without a better right to it, and a smaller farm never
   gets a larger share than mine.
4. My turn is always longer than the time that it takes to fill my channel.
5. A roster is refused only when R4 or R6 says so, and never given when they do.
6. A mistake in the input never gives a roster, or part of one. It gives one line that says where.
7. Exit code 0 means that the whole roster was written.
8. Memory doesn't grow with the input, however long the file or any of its lines is.

## Other rules
- A space is U+0020 alone. A tab, or a CR that no LF follows, makes its line malformed.
- Numbers may have any number of leading zeros.
- Blank lines may come before the header. Input that has nothing else gives `no farms`.
- A FILE that's the empty string, has a name of over 255 bytes or leads through a plain file is a
  `missing file`. A folder, a forbidden file, a loop of links or a path of short names that's too
  long to look up is `cannot read`.
