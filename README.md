# roster

Divides a canal's weekly rotation (warabandi) among farms by acreage. Each farm is credited for the
time that it takes to fill its channel, and debited for the water that drains to it afterwards.
When the canal is closed for part of the week, everyone bears the loss by acreage. SPEC.md has the
formats, the rules and the exit codes.

    roster [--start "Ddd HH:MM"] [--closed FROM-TO]... [--refill N] [--lend FARM,FARM,N]... [FILE]

`stet build` builds it as tmp/main. Without FILE, it reads standard input:

    $ printf 'farm,acres,fill,drain\nAli,10,30,0\nBano,20,20,0\nChand,30,10,40\n' | tmp/main
    farm,start,end,share,turn
    Ali,Mon 06:00,Tue 10:27,1677,1707
    Bano,Tue 10:27,Thu 18:40,3353,3373
    Chand,Thu 18:40,Mon 06:00,5030,5000

`--closed "Wed 06:00-Thu 06:00"` closes the canal once in the week, and `--closed 22:00-04:00` every
day. Give as many as you need. `--refill 30` makes each last 30 minutes longer, for the channel to
carry water again. A turn that meets a closure pauses, and gets a line for each stretch. With the
same farms in farms.csv:

    $ tmp/main --closed "Wed 06:00-Thu 06:00" farms.csv
    farm,start,end,share,turn
    Ali,Mon 06:00,Tue 06:27,1437,1467
    Bano,Tue 06:27,Wed 06:00,2873,1413
    Bano,Thu 06:00,Fri 06:40,,1480
    Chand,Fri 06:40,Mon 06:00,4310,4280

`--lend "Ali,Chand,120"` takes 120 minutes off Ali's turn, and adds them to Chand's. Shares stay as
they were. Give as many loans as you need, in any order. With all of them counted, each farm has to
keep more of its turn than its fill takes, or it's `too short` (see the open question in NOTES.md).

    $ tmp/main --lend "Ali,Chand,120" farms.csv
    farm,start,end,share,turn
    Ali,Mon 06:00,Tue 08:27,1677,1587
    Bano,Tue 08:27,Thu 16:40,3353,3373
    Chand,Thu 16:40,Mon 06:00,5030,5120

## What's proved
Of `apportion` in src/shares.stet, for any positive pool and any nonempty list of positive areas:
- There's one share for each area, they total the pool, and each is less than a minute from its
  exact proportion (P1).
- One share is rounded up and another down only if the first has the larger remainder, or an equal
  one and an earlier place. A larger area never gets a smaller share (P2).

Of `plan` in src/turns.stet, for any 1 to 1000 farms within the limits and 0 to 10080 open minutes:
- It gives the turns before any loan, exactly when neither R4 nor R6 refuses without the loans. They
  then total the open minutes, and each exceeds its fill (P3).
- Each turn is that farm's share, plus its fill, less its drain.
- A refusal gives the right reason, and points to the first farm that's short.

Both always finish, and neither overflows or panics.

Of `find_farms` and `apply` in src/loans.stet, for any number of loans:
- Each loan is counted, between the farms that it names. If a name isn't in the list, the first such
  name is reported.
- Each turn gains what its farm borrows and loses what it lends, in whatever order the loans come
  (R11). So a loan between two farms changes just their two turns, by the same number of minutes,
  and nobody's share (P7).
- The turns still total the open minutes, and each still exceeds its fill.
- The loans are refused exactly when some turn wouldn't exceed its fill. The refusal points to the
  first farm that has lent its whole turn or more, or if none has, the first that's left too short.

Of `open_minutes` in src/closures.stet, for any start, closures and refill:
- It lists a minute exactly when no closure includes it or any of the refill's minutes before it
  (R9 and R10). It lists each once, in order from the start.
- How many there are doesn't depend on the start. That number is all that `plan` is told of the
  week, so a share can't depend on where the closures fall or when the week starts (P6).

Of `format` in src/roster.stet and `lay_out` in src/stretches.stet:
- The turns take the open minutes in order (R8). Each is cut into stretches just where its minutes
  have a break. No stretch is empty, and a farm's stretches add up to its turn (P5).
- The roster is the header and then one line for each stretch, in order, with its farm's name, its
  times and its minutes. A farm's share is on its first line alone.
- Going by those times, every open minute is in exactly one line, and no other minute is in any (P4).
  Spelling a minute as `Ddd HH:MM` is only tested, though for all 10080 of them.

Of the parser in src/farm_list.stet and src/rows.stet:
- Up to the first fault, each byte goes to the splitter in order, and each row that it gives is
  judged. The first row is malformed unless it's exactly the header.
- Once a line after the header has been split into fields, it's malformed exactly when they aren't
  a name, acres, a fill and a drain in the spec's forms and limits. Otherwise it's a duplicate if
  its name is taken, or else too many if it's the 1001st, or else the next farm, with the values
  that its fields spell. Splitting and numbering the lines (R1) is only tested.
- A list that's accepted has 1 to 1000 farms, and no two have the same name (R2).
- Once a fault is found, it's the one that the parser reports, and no list is accepted.
- However long the input is, the parser keeps at most five fields of the current line and 1000
  farms, with at most 240 bytes in a field or a name. That nothing else grows is only tested.

Of `main` in src/main.stet:
- It only gets a list of farms once it has read its input to the end with no failure, and has given
  every piece to the parser.
- It writes to standard output at most once, after reading and planning have both succeeded, and
  what it writes is the roster of the farms that it read, for the start, closures, refill and loans
  that it read. If both succeed, it does try to write. Planning includes counting the loans.
- It exits with 0 exactly when that write succeeds. Otherwise it reports exactly one failure.

No index, conversion or arithmetic in src/ can panic, except that the counts of bytes and lines
would overflow after some 2^63 bytes. That doesn't cover the code in Stet's own library.

## What's only tested
- Reading the arguments, including a closure's two forms and a loan's text, R1, that a valid list is
  accepted as a whole, and the failures' words, order and exit codes. test/model.py compares the
  built program with a plain model, on valid and damaged input and with generated closures and
  loans. test/large.sh runs it on 1000 farms, on 14,400 closures, on 1000 loans and on 200 MB of
  padding.
- Telling `missing file` from `cannot read`. test/paths.py tries paths in a real tree of files,
  folders and links.
- The words and exit codes when a stream fails. src/main.tests tries every kind of error on standard
  input and output, and test/streams.sh tries real ones: a full disk, a closed pipe and a write
  that stops partway.
- Reading as a whole takes bounded memory. src/main.tests reads 4 MB each of spaces, zeros, blank
  lines, commas, one name and repeated lines, from FILE and from standard input, with a 500 KB limit.
- P4, and that a farm's lines add up, as they're read back from the printed text. That's tried from
  all 10080 starts for one list of farms, and with generated starts, closures and lists. With
  loans, the printed text is compared with the model's.

## What's checked at run time
It can read only what its command line names, and standard input. It can't write a file, use the
network or run a program.
