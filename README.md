# roster

This program is for the secretary of a watercourse. It divides a canal's weekly rotation (warabandi)
among farms by acreage, and prints when each farm's turn starts and ends. SPEC.md has the exact
formats, rules and exit codes, and NOTES.md has a few finer points.

## Making a roster
Build the program with `stet build`, which writes it to tmp/main. Then list the farms in the order
that they're watered, and run it on that file:

    $ printf 'farm,acres,fill,drain\nAli,10,30,0\nBano,20,20,0\nChand,30,10,40\n' > farms.csv
    $ tmp/main farms.csv
    farm,start,end,share,turn
    Ali,Mon 06:00,Tue 10:27,1677,1707
    Bano,Tue 10:27,Thu 18:40,3353,3373
    Chand,Thu 18:40,Mon 06:00,5030,5000

In the list, `farm` is a farm's name and `acres` is its area. `fill` is the minutes that it takes to
fill the channel to that farm. `drain` is the minutes of water that drain to it after its turn.

In the roster, `start` and `end` say when the farm has the canal. Its `share` is the minutes of water
that its acres entitle it to. Its `turn` is the minutes for which it has the canal, which are its
share, plus its fill, less its drain. So Ali has the canal for 1707 minutes, and gets water for 1677
of them. The turns add up to all the time that the canal is open.

This is the whole command line:

    roster [--start "Ddd HH:MM"] [--closed FROM-TO]... [--refill N] [--lend FARM,FARM,N]... [FILE]

Without FILE, it reads standard input. The week begins at `Mon 06:00` unless you give `--start`.

## Closures
`--closed "Wed 06:00-Thu 06:00"` closes the canal once in the week, and `--closed 22:00-04:00` closes
it every day. Give as many as you need. `--refill 30` makes each last 30 minutes longer, for the
channel to carry water again. Everyone bears the loss by acreage.

A turn that meets a closure pauses, and gets a line for each stretch. Then `turn` has just that
line's minutes, and the farm's whole share is on its first line.

    $ tmp/main --closed "Wed 06:00-Thu 06:00" farms.csv
    farm,start,end,share,turn
    Ali,Mon 06:00,Tue 06:27,1437,1467
    Bano,Tue 06:27,Wed 06:00,2873,1413
    Bano,Thu 06:00,Fri 06:40,,1480
    Chand,Fri 06:40,Mon 06:00,4310,4280

## Loans
`--lend "Ali,Chand,120"` takes 120 minutes off Ali's turn, and adds them to Chand's. Shares stay as
they were. Give as many loans as you need, in any order. With all of them counted, each farm has to
keep more of its turn than its fill takes, or the program says `too short: NAME, after loans`.

    $ tmp/main --lend "Ali,Chand,120" farms.csv
    farm,start,end,share,turn
    Ali,Mon 06:00,Tue 08:27,1677,1587
    Bano,Tue 08:27,Thu 16:40,3353,3373
    Chand,Thu 16:40,Mon 06:00,5030,5120

## When a turn is split
Water only reaches a farm if one of its lines is longer than its fill. If closures cut a turn so that
none is, there's no roster, and the program says `too short: NAME, split by a closure`. That goes by
the lines as they'd be printed, with all loans counted, so a loan or another `--start` can cause this
refusal or cure it. Even a loan between two other farms can, since it moves the turns between them.
A fill still counts only once in a turn, however many lines that has.

## Limits
A list may have up to 1000 farms, and its file may be of any size.

A name can't begin with `=`, `+`, `-` or `@`, since a spreadsheet that opens the roster might run it
as a formula. Its line is `malformed`, and in a loan it's `usage`. `Noor-2` is fine.

Two names are a `duplicate` if they're equal once every no-break space is read as a space, and spaces
at either end are dropped. Other names that look alike are different farms, such as `Ali` with a
Latin A and with a Greek one. Names are printed as given, and a loan has to spell them byte for byte
as the list does, no-break spaces included.

If FILE's size or modification time changes while it's read, as when someone saves it, that's
`cannot read`. Run it again once the save is done. Standard input, pipes and devices aren't checked
in this way. And a list that arrives already cut short may pass for a whole one: without its last
digit, `Chand,30,10,40` is still a farm.

The program can read only standard input and what its command line names. It can't write a file, use
the network or run another program. That's enforced as it runs.

## What's proved
The proofs start from the options, and the list's fields, as the program has read them. From there,
these hold for every input:
- **Shares are fair.** Each is less than a minute from what the farm's acres entitle it to. Leftover
  minutes go to the largest remainders, and in a tie to the earlier farm. A larger farm never gets a
  smaller share. It matters how many minutes are open, but not which, or when the week starts.
- **No minute is lost or given twice.** The turns take the open minutes in order from the start, and
  no others. A farm's lines add up to its share, plus its fill and what it borrows, less its drain
  and what it lends.
- **Water reaches every farm on a roster,** since one of its lines is longer than its fill.
- **A loan changes the length of just two turns,** by the same amount, and nobody's share. The order
  of the loans doesn't matter.
- **An accepted list is refused a roster exactly when SPEC.md says so:** for an unknown farm in a
  loan, for lack of water, or for a farm that's too short. The right reason and farm are found.
- **A bad list gives no roster, or part of one.** That covers a wrong header or value, a name that
  begins like a formula, a duplicate, a 1001st farm, a failed read and a FILE that's seen to change.
- **It exits with 0 exactly when the whole roster was written.**
- **Its own code can't crash,** short of some 2^63 bytes of input. That leaves out Stet's library.

## What's only tested
These jobs are tested on examples or generated cases, and aren't proved:
- It reads the options correctly, and splits the input into the right lines and fields. All of the
  proofs rely on this.
- It accepts every valid list, and keeps all of its farms.
- It notices that FILE has changed, and tells `missing file` from `cannot read`.
- It spells each time correctly, which is tried for all 10080 minutes of the week.
- It reports the first failure that applies, in one line, with the right words and exit code.
- Its memory doesn't grow with the input. It's only proved that at most 1000 farms, and five short
  fields of a line, are kept.

## Working on it
Start at src/main.stet, and then read src/schedule.stet, which takes each step from farms to roster.
A module's tests are beside it, and src/end_to_end has tests of the whole program, by subject. The
scripts in test/ run the built program against a plain model, on the largest inputs, and on real
paths and streams. `stet prove` checks the proofs, and `stet test --scripts` runs all the tests.
