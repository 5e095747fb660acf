# roster

Divides a canal's weekly rotation (warabandi) among farms by acreage. Each farm is credited for the
time that it takes to fill its channel, and debited for the water that drains to it afterwards.
SPEC.md has the formats, the rules and the exit codes.

    roster [--start "Ddd HH:MM"] [FILE]

`stet build` builds it as tmp/main. Without FILE, it reads standard input:

    $ printf 'farm,acres,fill,drain\nAli,10,30,0\nBano,20,20,0\nChand,30,10,40\n' | tmp/main
    farm,start,end,share,turn
    Ali,Mon 06:00,Tue 10:27,1677,1707
    Bano,Tue 10:27,Thu 18:40,3353,3373
    Chand,Thu 18:40,Mon 06:00,5030,5000

## What's proved
Of `apportion` in src/shares.stet, for any positive pool and any nonempty list of positive areas:
- There's one share for each area, they total the pool, and each is less than a minute from its
  exact proportion (P1).
- One share is rounded up and another down only if the first has the larger remainder, or an equal
  one and an earlier place. A larger area never gets a smaller share (P2).

Of `plan` in src/turns.stet, for any 1 to 1000 farms within the limits:
- It gives turns exactly when neither R4 nor R6 refuses. They then total 10080 minutes, and each
  exceeds its fill (P3).
- Each turn is that farm's share, plus its fill, less its drain.
- A refusal gives the right reason, and points to the first farm that's short.

Both always finish, and neither overflows or panics.

## What's only tested
- The printed turns cover every minute of the week exactly once (P4). That's tried from all 10080
  starts for one list of farms, and from generated starts for generated lists.
- Reading the arguments and the input, printing the roster, and the failures' words, order and exit
  codes. test/model.py compares the built program with a plain model, on valid and damaged input,
  and test/large.sh runs it on 1000 farms and on 200 MB of padding.

## What's checked at run time
It can read only what its command line names, and standard input. It can't write a file, use the
network or run a program.
