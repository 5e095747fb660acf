# roster

Divides a canal's weekly rotation (warabandi) among farms by acreage. Each farm is credited for the
time that it takes to fill its channel, and debited for the water that drains to it afterwards.
When the canal is closed for part of the week, everyone bears the loss by acreage. SPEC.md has the
formats, the rules and the exit codes.

    roster [--start "Ddd HH:MM"] [--closed FROM-TO]... [--refill N] [--lend FARM,FARM,N]... [FILE]

`stet build` builds it as tmp/main. Without FILE, it reads standard input:

    $ printf 'farm,acres,fill,drain\nAli,10,30,0\nBano,20,20,0\nChand,30,10,40\n' | tmp/main
    farm,start,end,share,turn
    Ali,Mon 06:00,Tue 10:27,1677,1707
    Bano,Tue 10:27,Thu 18:40,3353,3373
    Chand,Thu 18:40,Mon 06:00,5030,5000

`--closed "Wed 06:00-Thu 06:00"` closes the canal once in the week, and `--closed 22:00-04:00` every
day. Give as many as you need. `--refill 30` makes each last 30 minutes longer, for the channel to
carry water again. A turn that meets a closure pauses, and gets a line for each stretch. With the
same farms in farms.csv:

    $ tmp/main --closed "Wed 06:00-Thu 06:00" farms.csv
    farm,start,end,share,turn
    Ali,Mon 06:00,Tue 06:27,1437,1467
    Bano,Tue 06:27,Wed 06:00,2873,1413
    Bano,Thu 06:00,Fri 06:40,,1480
    Chand,Fri 06:40,Mon 06:00,4310,4280

`--lend "Ali,Chand,120"` takes 120 minutes off Ali's turn, and adds them to Chand's. Shares stay as
they were. Give as many loans as you need, in any order. With all of them counted, each farm has to
keep more of its turn than its fill takes, or it's `too short: NAME, after loans`.

    $ tmp/main --lend "Ali,Chand,120" farms.csv
    farm,start,end,share,turn
    Ali,Mon 06:00,Tue 08:27,1677,1587
    Bano,Tue 08:27,Thu 16:40,3353,3373
    Chand,Thu 16:40,Mon 06:00,5030,5120

Water only reaches a farm if one of its lines is longer than its fill. If closures cut a turn so that
none is, there's no roster, and it says `too short: NAME, split by a closure`. That goes by the lines
as they'd be printed, with all loans counted, so a loan or another `--start` can cause this refusal
or cure it. Even a loan between two other farms can, since it moves the turns between them. A fill
still counts only once in a turn, however many lines that has.

A name can't begin with `=`, `+`, `-` or `@`, since a spreadsheet that opens the roster might run it
as a formula. Its line is `malformed`, and in a loan it's `usage`. `Noor-2` is fine.

Two names are a `duplicate` if they're equal once every no-break space is read as a space, and spaces
at either end are dropped. Other names that look alike are different farms, such as `Ali` with a
Latin A and with a Greek one. Names are printed as given, and a loan has to spell them byte for byte
as the list does, no-break spaces included.

If FILE's size or modification time changes while it's read, as when someone saves it, that's
`cannot read`. Run it again once the save is done. Standard input, pipes and devices aren't checked
in this way. And a list that arrives already cut short may pass for a whole one: without its last
digit, `Chand,30,10,40` is still a farm.

## What's proved
P1 to P8 and R1 to R11 are the promises and rules in SPEC.md. Four jobs are only tested: reading the
arguments, splitting the input into fields, noticing that FILE has changed, and saying what went
wrong. All that follows relies on the first two.

Shares (src/shares.stet):
- Each farm gets one share, less than a minute from what its acres entitle it to. The shares total
  the pool, which is the open minutes less all fills plus all drains (P1).
- Leftover minutes go to the largest remainders, and in a tie to the earlier farm. A larger farm
  never gets a smaller share (P2).
- A share depends on how many minutes are open, never on where the closures fall or when the week
  starts (P6).

Turns, before any loan (src/turns.stet):
- A farm's turn is its share, plus its fill, less its drain. The turns total the open minutes, and
  each is longer than its fill (P3).
- They're refused exactly when the fills take all the open minutes (R4), or else a share is no more
  than its farm's drain (R6). The right reason is found, and so is the first farm that's short.
- Working out the shares and turns always finishes, and never crashes.

Loans (src/loans.stet):
- Each loan is counted, between the farms that it names. If some names aren't in the list, the
  first of them is found.
- A turn gains what its farm borrows and loses what it lends, in whatever order the loans come
  (R11). So a loan changes just two turns, by the same number of minutes, and nobody's share (P7).
- The turns still total the open minutes, and each is still longer than its fill.
- Loans between listed farms are refused exactly when they'd leave a turn no longer than its fill.
  The farm at fault is the first that has lent its whole turn or more, or if none has, the first
  that's left too short. Loans that pass can still give lines that are refused (P8, below).

Closures and the roster's lines (src/closures.stet, src/stretches.stet and src/roster.stet):
- A minute is open exactly when it's in no closure, and not in the refill after one (R9 and R10).
- The turns take the open minutes in order, from the start (R8). Every open minute is in exactly
  one line, and no other minute is in any (P4).
- After the header, each unbroken stretch of a turn has one line, in order, with its farm's name,
  its times and its minutes. A farm's share is on its first line alone.
- No line has zero minutes, and a farm's lines add up to its turn (P5).
- Every farm on a roster has a line that's longer than its fill, whatever the start, closures and
  loans (P8). The lines are refused exactly when some farm has none, and the first such farm is found.

The list of farms (src/farm_list.stet and src/rows.stet):
- The first line that isn't blank is malformed unless its fields are exactly the header's.
- A later line is malformed exactly when its fields aren't a name, acres, a fill and a drain in the
  spec's forms and limits. Otherwise it's a duplicate if its name is taken, or else too many if
  it's the 1001st farm, or else the next farm, with the values in its fields.
- Every line is checked, up to the first bad one, and a list with a bad line is never accepted.
- A list that's accepted has 1 to 1000 farms, and no two have the same name, even with no-break
  spaces read as spaces and those at the ends dropped (R2). That it still has every farm that was
  read is only tested.
- However long the input is, at most 1000 farms and five fields of the current line are kept, with
  at most 240 bytes in a name or a field.

The whole run (src/main.stet):
- Nothing goes to standard output unless the input was read to its end, FILE wasn't seen to change,
  and neither the list, the turns, the loans nor the lines were refused.
- Once all of that has succeeded, it tries once to write the roster for that list, with the start,
  closures, refill and loans that it read. It writes nothing else there.
- No name on a roster begins with `=`, `+`, `-` or `@`.
- It exits with 0 exactly when that write succeeds.
- No index, conversion or arithmetic in src/ can crash it, short of some 2^63 bytes of input. That
  doesn't cover the code in Stet's own library.

## What's only tested
test/model.py compares the built program with a plain model, on valid and damaged input and with
generated closures and loans. test/large.sh runs it on 1000 farms, on 14,400 closures, on 1000 loans
and on 200 MB of padding. With the other tests, they check:
- Reading the arguments, including times, a closure's two forms and a loan's text.
- Splitting the input into lines and fields (R1), and dropping spaces and leading zeros. Also that
  a valid list is accepted, with all of its farms.
- What a failure says: that it prints one line, with the right words, line number or farm's name,
  that it's the first failure that applies, and its exit code.
- Spelling a minute as `Ddd HH:MM`, which is tried for all 10080 of them.
- Telling `missing file` from `cannot read`. test/paths.py tries paths in a real tree of files,
  folders and links.
- Noticing that FILE has changed. src/main.tests saves another list over it before each of the
  program's file operations in turn. test/streams.sh reads a real pipe and a device as FILE.
- The words and exit codes when a stream fails. src/main.tests tries every kind of error on standard
  input and output, and test/streams.sh tries real ones: a full disk, a closed pipe and a write
  that stops partway.
- That the whole program's memory doesn't grow with the input. src/main.tests reads 4 MB each of
  spaces, zeros, blank lines, commas, one name and repeated lines, from FILE and from standard
  input, with a 500 KB limit.
- P4, and that a farm's lines add up, as they're read back from the printed text. That's tried from
  all 10080 starts for one list of farms, and with generated starts, closures and lists. With
  loans, the printed text is compared with the model's.

## What's checked at run time
It can read only what its command line names, and standard input. It can't write a file, use the
network or run a program.
