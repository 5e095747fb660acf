#!/usr/bin/env python3
"""Compares the built program with a plain reading of SPEC.md, on valid and damaged input."""
import os
import random
import re
import subprocess
from collections import Counter, namedtuple

DAYS = "Mon Tue Wed Thu Fri Sat Sun".split()
BOM = b"\xef\xbb\xbf"
USAGE = (
    'usage: roster [--start "Ddd HH:MM"] [--closed FROM-TO]... [--refill N]'
    " [--lend FARM,FARM,N]... [FILE]"
)

Farm = namedtuple("Farm", "name area fill drain")
Loan = namedtuple("Loan", "lender borrower minutes")


# The model. It's written from SPEC.md, and shares nothing with the program.


class Failure(Exception):
    """Holds the exit code and the words."""


def clock(minute):
    return f"{DAYS[minute // 1440 % 7]} {minute // 60 % 24:02}:{minute % 60:02}"


def as_compared(name):
    return re.split("[ \xa0]", name.strip(" \xa0"))


def read_farms(data):
    farms, has_header = [], False
    for number, line in enumerate(re.split(rb"\r?\n", data.removeprefix(BOM)), 1):
        malformed = Failure(4, f"line {number}: malformed")
        try:
            fields = [field.strip(" ") for field in line.decode().split(",")]
        except UnicodeDecodeError:
            raise malformed
        if fields == [""]:
            continue
        if not has_header:
            if fields != ["farm", "acres", "fill", "drain"]:
                raise malformed
            has_header = True
            continue
        match = re.fullmatch(
            r'(?![-=+@])([^",\x00-\x1f\x7f]{1,60}),([0-9]+)(?:\.([0-9]{1,2}))?,([0-9]+),([0-9]+)',
            ",".join(fields),
        )
        if not match:
            raise malformed
        name, acres, decimals, fill, drain = match.groups("")
        area, fill, drain = int(acres + decimals.ljust(2, "0")), int(fill), int(drain)
        if not 1 <= area <= 9999999 or max(fill, drain) > 10079:
            raise malformed
        if any(as_compared(farm.name) == as_compared(name) for farm in farms):
            raise Failure(4, f"line {number}: duplicate")
        if len(farms) == 1000:
            raise Failure(4, f"line {number}: too many farms")
        farms.append(Farm(name, area, fill, drain))
    if not farms:
        raise Failure(4, "no farms")
    return farms


def closed_minutes(closures, refill):
    closed = set()
    for period, begin, end in closures:
        length = end - begin if end > begin else end + period - begin
        for first in range(begin, 10080, period):
            closed.update(minute % 10080 for minute in range(first, first + length + refill))
    return closed


def read_loan(value):
    usage = Failure(2, USAGE)
    name = r'(?![-=+@ ])([^",\x00-\x1f\x7f]{1,60})(?<! )'
    try:
        match = re.fullmatch(f"{name},{name},([0-9]+)", value.decode())
    except UnicodeDecodeError:
        raise usage
    if not match or match[1] == match[2] or int(match[3]) > 10079:
        raise usage
    return Loan(match[1], match[2], int(match[3]))


def check_loan_names(farms, loans):
    names = [farm.name for farm in farms]
    for loan in loans:
        for name in [loan.lender, loan.borrower]:
            if name not in names:
                raise Failure(4, f"unknown farm: {name}")


def shares_of(farms, open_count):
    """R4, R5 and R6's first test."""
    fills = sum(farm.fill for farm in farms)
    if fills >= open_count:
        raise Failure(5, "no water")
    pool = open_count - fills + sum(farm.drain for farm in farms)
    total = sum(farm.area for farm in farms)
    shares = [pool * farm.area // total for farm in farms]
    ranked = sorted(range(len(farms)), key=lambda i: (-(pool * farms[i].area % total), i))
    for i in ranked[: pool - sum(shares)]:
        shares[i] += 1
    for farm, share in zip(farms, shares):
        if share <= farm.drain:
            raise Failure(5, f"too short: {farm.name}")
    return shares


def turns_of(farms, shares, loans):
    """R7, and R6's second and third tests."""
    turns = []
    for farm, share in zip(farms, shares):
        borrowed = sum(loan.minutes for loan in loans if loan.borrower == farm.name)
        lent = sum(loan.minutes for loan in loans if loan.lender == farm.name)
        turns.append(share + farm.fill - farm.drain + borrowed - lent)
    short = [farm for farm, turn in zip(farms, turns) if turn <= 0]
    short += [farm for farm, turn in zip(farms, turns) if turn <= farm.fill]
    if short:
        raise Failure(5, f"too short: {short[0].name}, after loans")
    return turns


def stretches_of(farms, turns, start, closed):
    """R8 and R6's last test. Gives each farm a list of beginnings and ends."""
    layout, time = [], start
    for farm, left in zip(farms, turns):
        stretches = []
        while left > 0:
            while time % 10080 in closed:
                time += 1
            begin = time
            while left > 0 and time % 10080 not in closed:
                time, left = time + 1, left - 1
            stretches.append((begin, time))
        if max(end - begin for begin, end in stretches) <= farm.fill:
            raise Failure(5, f"too short: {farm.name}, split by a closure")
        layout.append(stretches)
    return layout


def format_roster(farms, shares, layout):
    output = "farm,start,end,share,turn\n"
    for farm, shown_share, stretches in zip(farms, shares, layout):
        for begin, end in stretches:
            output += f"{farm.name},{clock(begin)},{clock(end)},{shown_share},{end - begin}\n"
            shown_share = ""
    return output


def roster(data, start, closed, loans):
    farms = read_farms(data)
    check_loan_names(farms, loans)
    shares = shares_of(farms, 10080 - len(closed))
    turns = turns_of(farms, shares, loans)
    return format_roster(farms, shares, stretches_of(farms, turns, start, closed))


# Generated input.


def plain_list(rows):
    """Writes out rows of name, acres, fill and drain, below the header."""
    lines = [f"{name},{acres},{fill},{drain}\n" for name, acres, fill, drain in rows]
    return "".join(["farm,acres,fill,drain\n"] + lines).encode()


def generate_messy_list(rng):
    """Returns the bytes of a list of up to five farms, with padding, and often with damage."""

    def padding(byte):
        return byte * rng.choice([0, 0, 0, 0, 1, 2, 300])

    def minutes():
        return padding("0") + str(rng.choice([0] * 6 + [rng.randrange(60)] * 6 + [5040, 10079]))

    rows = [["farm", "acres", "fill", "drain"]]
    for _ in range(rng.randrange(6)):
        name = rng.choice(["A", "0", "é ", "🌾"]) * rng.choice([1, 2, 30, 59]) + rng.choice("0123")
        acres = rng.choice(["1", "2", "3", "0.5", "7.25", f"{rng.randrange(100000)}.99"])
        rows.append([name, padding("0") + acres, minutes(), minutes()])
    text = rng.choice(["", "\ufeff"])
    for row in rows:
        text += ",".join(padding(" ") + field + padding(" ") for field in row)
        text += rng.choice(["\n", "\r\n", "\n\n", "\n \r\n"])
    data = bytearray(text.encode())
    for _ in range(rng.choice([0, 0, 1, 2])):
        at = rng.choice([rng.randrange(len(data)), len(data) - 1])
        damage = rng.choice([b"", BOM] + [bytes([byte]) for byte in b'\r\n\t ,."=+-@09x\x00\xff'])
        data[at : at + rng.randrange(2)] = damage
    return bytes(data)


def generate_closure(rng):
    """Returns its period, beginning and end. Times on a coarse grid often touch or repeat."""
    period, step = rng.choice([1440, 10080]), rng.choice([1, 360])
    begin = rng.randrange(0, period, step)
    length = rng.choice([step, step, step, rng.randrange(step, period, step)])
    return period, begin, (begin + length) % period


def generate_loan(rng, names):
    """Round numbers often leave a farm with just its fill, or nothing. A few loans are damaged."""
    minutes = rng.choice([0, 1, 419, 420, 840, 1260, 2100, 2520, rng.randrange(3000), 10079])
    lender, borrower = rng.sample(names, 2)
    value = bytearray(f"{lender},{borrower},{rng.choice(['', '00'])}{minutes}".encode())
    if rng.randrange(10) == 0:
        at = rng.randrange(len(value) + 1)
        damage = rng.choice([b""] + [bytes([byte]) for byte in b'\n ,"=+-@9A\xff'])
        value[at : at + rng.randrange(2)] = damage
    return bytes(value)


# The comparisons. Each `try_` function makes up one case, and returns its exit code.


def compare(rng, data, start, closures=(), refill=None, loans=()):
    """Runs the program and the model, with the options in any order, and returns the exit code."""
    options = [("--start", clock(start))] + [("--lend", value) for value in loans]
    for period, *times in closures:
        spelled = [clock(time) if period == 10080 else clock(time)[4:] for time in times]
        options.append(("--closed", "-".join(spelled)))
    if refill is not None:
        options.append(("--refill", str(refill)))
    rng.shuffle(options)
    try:
        in_order = [read_loan(value) for option, value in options if option == "--lend"]
        expected = (0, roster(data, start, closed_minutes(closures, refill or 0), in_order), "")
    except Failure as failure:
        expected = (failure.args[0], "", f"roster: {failure.args[1]}\n")
    command = [os.environ["PROGRAM"]] + [word for option in options for word in option]
    run = subprocess.run(command, input=data, capture_output=True)
    actual = (run.returncode, run.stdout.decode(), run.stderr.decode())
    assert actual == expected, f"{command} on {data!r}\ngave {actual}\nexpected {expected}"
    return run.returncode


def try_messy_list(rng):
    return compare(rng, generate_messy_list(rng), rng.randrange(10080))


def try_closures(rng):
    """The list is valid, and equal farms often end their turns just at a closure."""
    rows = [
        (f"F{i}", rng.choice([1, 1, 2]), rng.choice([0, 0, 0, 30]), rng.choice([0, 0, 0, 200]))
        for i in range(rng.choice([1, 2, 3, 4, 60]))
    ]
    start = rng.randrange(0, 10080, rng.choice([1, 360]))
    closures = [generate_closure(rng) for _ in range(rng.randrange(5))]
    refill = rng.choice([None, None, 0, 1, 360, rng.randrange(1440), rng.randrange(10080)])
    return compare(rng, plain_list(rows), start, closures, refill)


def try_loans(rng):
    # The runtime uses U+10FEFF to stand for the byte FF in an argument, but a name may have it too.
    all_names = ["A", "a", "AA", "Gul Khan", "1-1", "\U0010feff", "🌾" * 60]
    names = rng.sample(all_names, rng.randrange(2, 7))
    rows = [(name, 1, rng.choice([0, 420, 840]), rng.choice([0, 420])) for name in names]
    closures = [generate_closure(rng) for _ in range(rng.choice([0, 0, 1]))]
    loans = [generate_loan(rng, names) for _ in range(rng.randrange(1, 5))]
    return compare(rng, plain_list(rows), rng.randrange(10080), closures, loans=loans)


def try_split_turns(rng):
    """There's always water enough, but a night often cuts a turn before its long fill ends."""
    rows = [(f"F{i}", rng.choice([1, 30]), rng.choice([360, 719, 720]), 0) for i in range(3)]
    loans = [f"F0,F2,{rng.randrange(60)}".encode()] * rng.randrange(2)
    start = rng.randrange(0, 10080, rng.choice([1, 120]))
    return compare(rng, plain_list(rows), start, [(1440, 22 * 60, 4 * 60)], loans=loans)


def try_spaces_in_names(rng):
    """Names often differ only in their spaces. A loan still has to spell them as the list does."""
    names = ["".join(rng.choices("AA \xa0\xa0", k=rng.randrange(1, 5))) for _ in range(3)]
    loans = [generate_loan(rng, names) for _ in range(rng.randrange(2))]
    return compare(rng, plain_list((name, 1, 0, 0) for name in names[:2]), 0, loans=loans)


def repeat(try_case, runs, more_than):
    """Tries that many cases, from a generator of their own.

    They have to end in just the exit codes in `more_than`, each more often than it says, so that
    they can't all pass by failing early.
    """
    rng = random.Random(try_case.__name__)
    counts = Counter(try_case(rng) for _ in range(runs))
    summary = f"{try_case.__name__} gave the exit codes {counts}"
    assert counts.keys() == more_than.keys(), summary
    assert all(counts[exit_code] > floor for exit_code, floor in more_than.items()), summary


repeat(try_messy_list, 2000, more_than={0: 0, 4: 0, 5: 0})
repeat(try_closures, 1000, more_than={0: 500, 5: 50})
repeat(try_loans, 2000, more_than={0: 50, 2: 50, 4: 50, 5: 50})
repeat(try_split_turns, 300, more_than={0: 50, 5: 50})
repeat(try_spaces_in_names, 500, more_than={0: 50, 2: 50, 4: 50, 5: 0})
