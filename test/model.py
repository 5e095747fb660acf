#!/usr/bin/env python3
"""Compares the built program with a plain reading of SPEC.md, on valid and damaged input."""
import os
import random
import re
import subprocess

DAYS = "Mon Tue Wed Thu Fri Sat Sun".split()
BOM = b"\xef\xbb\xbf"
USAGE = (
    'usage: roster [--start "Ddd HH:MM"] [--closed FROM-TO]... [--refill N]'
    " [--lend FARM,FARM,N]... [FILE]"
)


class Failure(Exception):
    """Holds the exit code and the words."""


def clock(minute):
    return f"{DAYS[minute // 1440 % 7]} {minute // 60 % 24:02}:{minute % 60:02}"


def as_compared(name):
    return re.split("[ \xa0]", name.strip(" \xa0"))


def read_farms(data):
    farms, has_header = [], False
    for number, line in enumerate(re.split(rb"\r?\n", data.removeprefix(BOM)), 1):
        malformed = Failure(4, f"line {number}: malformed")
        try:
            fields = [field.strip(" ") for field in line.decode().split(",")]
        except UnicodeDecodeError:
            raise malformed
        if fields == [""]:
            continue
        if not has_header:
            if fields != ["farm", "acres", "fill", "drain"]:
                raise malformed
            has_header = True
            continue
        match = re.fullmatch(
            r'(?![-=+@])([^",\x00-\x1f\x7f]{1,60}),([0-9]+)(?:\.([0-9]{1,2}))?,([0-9]+),([0-9]+)',
            ",".join(fields),
        )
        if not match:
            raise malformed
        name, acres, decimals, fill, drain = match.groups("")
        area, fill, drain = int(acres + decimals.ljust(2, "0")), int(fill), int(drain)
        if not 1 <= area <= 9999999 or max(fill, drain) > 10079:
            raise malformed
        if any(as_compared(farm[0]) == as_compared(name) for farm in farms):
            raise Failure(4, f"line {number}: duplicate")
        if len(farms) == 1000:
            raise Failure(4, f"line {number}: too many farms")
        farms.append((name, area, fill, drain))
    if not farms:
        raise Failure(4, "no farms")
    return farms


def closed_minutes(closures, refill):
    closed = set()
    for period, begin, end in closures:
        length = end - begin if end > begin else end + period - begin
        for first in range(begin, 10080, period):
            closed.update(minute % 10080 for minute in range(first, first + length + refill))
    return closed


def read_loan(value):
    usage = Failure(2, USAGE)
    name = r'(?![-=+@ ])([^",\x00-\x1f\x7f]{1,60})(?<! )'
    try:
        match = re.fullmatch(f"{name},{name},([0-9]+)", value.decode())
    except UnicodeDecodeError:
        raise usage
    if not match or match[1] == match[2] or int(match[3]) > 10079:
        raise usage
    return match[1], match[2], int(match[3])


def roster(data, time, closed, loans):
    farms = read_farms(data)
    names, areas, fills, drains = zip(*farms)
    for name in [name for loan in loans for name in loan[:2]]:
        if name not in names:
            raise Failure(4, f"unknown farm: {name}")
    open_count = 10080 - len(closed)
    if sum(fills) >= open_count:
        raise Failure(5, "no water")
    pool, total = open_count - sum(fills) + sum(drains), sum(areas)
    shares = [pool * area // total for area in areas]
    ranked = sorted(range(len(farms)), key=lambda i: (-(pool * areas[i] % total), i))
    for i in ranked[: pool - sum(shares)]:
        shares[i] += 1
    turns = []
    for (name, _, fill, drain), share in zip(farms, shares):
        if share <= drain:
            raise Failure(5, f"too short: {name}")
        borrowed = sum(minutes for _, borrower, minutes in loans if borrower == name)
        lent = sum(minutes for lender, _, minutes in loans if lender == name)
        turns.append(share + fill - drain + borrowed - lent)
    short = [name for name, turn in zip(names, turns) if turn <= 0]
    short += [name for name, turn, fill in zip(names, turns, fills) if turn <= fill]
    if short:
        raise Failure(5, f"too short: {short[0]}, after loans")
    output = "farm,start,end,share,turn\n"
    for name, left, shown_share, fill in zip(names, turns, shares, fills):
        longest = 0
        while left > 0:
            while time % 10080 in closed:
                time += 1
            begin = time
            while left > 0 and time % 10080 not in closed:
                time, left = time + 1, left - 1
            output += f"{name},{clock(begin)},{clock(time)},{shown_share},{time - begin}\n"
            shown_share, longest = "", max(longest, time - begin)
        if longest <= fill:
            raise Failure(5, f"too short: {name}, split by a closure")
    return output


def generate(rng):
    def padding(byte):
        return byte * rng.choice([0, 0, 0, 0, 1, 2, 300])

    def minutes():
        return padding("0") + str(rng.choice([0] * 6 + [rng.randrange(60)] * 6 + [5040, 10079]))

    rows = [["farm", "acres", "fill", "drain"]]
    for _ in range(rng.randrange(6)):
        name = rng.choice(["A", "0", "é ", "🌾"]) * rng.choice([1, 2, 30, 59]) + rng.choice("0123")
        acres = rng.choice(["1", "2", "3", "0.5", "7.25", f"{rng.randrange(100000)}.99"])
        rows.append([name, padding("0") + acres, minutes(), minutes()])
    text = rng.choice(["", "\ufeff"])
    for row in rows:
        text += ",".join(padding(" ") + field + padding(" ") for field in row)
        text += rng.choice(["\n", "\r\n", "\n\n", "\n \r\n"])
    data = bytearray(text.encode())
    for _ in range(rng.choice([0, 0, 1, 2])):
        at = rng.choice([rng.randrange(len(data)), len(data) - 1])
        damage = rng.choice([b"", BOM] + [bytes([byte]) for byte in b'\r\n\t ,."=+-@09x\x00\xff'])
        data[at : at + rng.randrange(2)] = damage
    return bytes(data)


def generate_closure(rng):
    """Returns its period, beginning and end. Times on a coarse grid often touch or repeat."""
    period, step = rng.choice([1440, 10080]), rng.choice([1, 360])
    begin = rng.randrange(0, period, step)
    length = rng.choice([step, step, step, rng.randrange(step, period, step)])
    return period, begin, (begin + length) % period


def generate_loan(rng, names):
    """Round numbers often leave a farm with just its fill, or nothing. A few loans are damaged."""
    minutes = rng.choice([0, 1, 419, 420, 840, 1260, 2100, 2520, rng.randrange(3000), 10079])
    lender, borrower = rng.sample(names, 2)
    value = bytearray(f"{lender},{borrower},{rng.choice(['', '00'])}{minutes}".encode())
    if rng.randrange(10) == 0:
        at = rng.randrange(len(value) + 1)
        damage = rng.choice([b""] + [bytes([byte]) for byte in b'\n ,"=+-@9A\xff'])
        value[at : at + rng.randrange(2)] = damage
    return bytes(value)


def check(rng, data, start, closures=(), refill=None, loans=()):
    """Runs the program with its options in any order, and returns the exit code."""
    options = [("--start", clock(start))] + [("--lend", value) for value in loans]
    for period, *times in closures:
        spelled = [clock(time) if period == 10080 else clock(time)[4:] for time in times]
        options.append(("--closed", "-".join(spelled)))
    if refill is not None:
        options.append(("--refill", str(refill)))
    rng.shuffle(options)
    try:
        in_order = [read_loan(value) for option, value in options if option == "--lend"]
        expected = (0, roster(data, start, closed_minutes(closures, refill or 0), in_order), "")
    except Failure as failure:
        expected = (failure.args[0], "", f"roster: {failure.args[1]}\n")
    command = [os.environ["PROGRAM"]] + [word for option in options for word in option]
    run = subprocess.run(command, input=data, capture_output=True)
    actual = (run.returncode, run.stdout.decode(), run.stderr.decode())
    assert actual == expected, f"{command} on {data!r}\ngave {actual}\nexpected {expected}"
    return run.returncode


rng = random.Random(1)
exit_codes = {check(rng, generate(rng), rng.randrange(10080)) for _ in range(2000)}
assert exit_codes == {0, 4, 5}, exit_codes

# With closures, the input is valid, and equal farms often end their turns just at a closure.
outcomes = []
for _ in range(1000):
    rows = [
        f"F{i},{rng.choice([1, 1, 2])},{rng.choice([0, 0, 0, 30])},{rng.choice([0, 0, 0, 200])}\n"
        for i in range(rng.choice([1, 2, 3, 4, 60]))
    ]
    data = "".join(["farm,acres,fill,drain\n"] + rows).encode()
    start = rng.randrange(0, 10080, rng.choice([1, 360]))
    closures = [generate_closure(rng) for _ in range(rng.randrange(5))]
    refill = rng.choice([None, None, 0, 1, 360, rng.randrange(1440), rng.randrange(10080)])
    outcomes.append(check(rng, data, start, closures, refill))
assert outcomes.count(0) > 500 and outcomes.count(5) > 50, outcomes

# The runtime uses U+10FEFF to stand for the byte FF in an argument, but a name may really have it.
all_names = ["A", "a", "AA", "Gul Khan", "1-1", "\U0010feff", "🌾" * 60]
outcomes = []
for _ in range(2000):
    names = rng.sample(all_names, rng.randrange(2, 7))
    rows = [f"{name},1,{rng.choice([0, 420, 840])},{rng.choice([0, 420])}\n" for name in names]
    data = "".join(["farm,acres,fill,drain\n"] + rows).encode()
    closures = [generate_closure(rng) for _ in range(rng.choice([0, 0, 1]))]
    loans = [generate_loan(rng, names) for _ in range(rng.randrange(1, 5))]
    outcomes.append(check(rng, data, rng.randrange(10080), closures, loans=loans))
assert all(outcomes.count(exit_code) > 50 for exit_code in [0, 2, 4, 5]), outcomes

# These lists always have water enough, but a night often cuts a turn before its long fill ends.
outcomes = []
for _ in range(300):
    rows = [f"F{i},{rng.choice([1, 30])},{rng.choice([360, 719, 720])},0\n" for i in range(3)]
    data = "".join(["farm,acres,fill,drain\n"] + rows).encode()
    loans = [f"F0,F2,{rng.randrange(60)}".encode()] * rng.randrange(2)
    start = rng.randrange(0, 10080, rng.choice([1, 120]))
    outcomes.append(check(rng, data, start, [(1440, 22 * 60, 4 * 60)], loans=loans))
assert outcomes.count(0) > 50 and outcomes.count(5) > 50, outcomes

# These names often differ only in their spaces. A loan still has to spell them as the list does.
outcomes = []
for _ in range(500):
    names = ["".join(rng.choices("AA \xa0\xa0", k=rng.randrange(1, 5))) for _ in range(3)]
    data = f"farm,acres,fill,drain\n{names[0]},1,0,0\n{names[1]},1,0,0\n".encode()
    loans = [generate_loan(rng, names) for _ in range(rng.randrange(2))]
    outcomes.append(check(rng, data, 0, loans=loans))
assert all(outcomes.count(exit_code) > 50 for exit_code in [0, 2, 4]), outcomes
