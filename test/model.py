#!/usr/bin/env python3
"""Compares the built program with a plain reading of SPEC.md, on valid and damaged input."""
import os
import random
import re
import subprocess

DAYS = "Mon Tue Wed Thu Fri Sat Sun".split()
BOM = b"\xef\xbb\xbf"


class Failure(Exception):
    """Holds the exit code and the words."""


def clock(minute):
    return f"{DAYS[minute // 1440 % 7]} {minute // 60 % 24:02}:{minute % 60:02}"


def read_farms(data):
    farms, has_header = [], False
    for number, line in enumerate(re.split(rb"\r?\n", data.removeprefix(BOM)), 1):
        malformed = Failure(4, f"line {number}: malformed")
        try:
            fields = [field.strip(" ") for field in line.decode().split(",")]
        except UnicodeDecodeError:
            raise malformed
        if fields == [""]:
            continue
        if not has_header:
            if fields != ["farm", "acres", "fill", "drain"]:
                raise malformed
            has_header = True
            continue
        match = re.fullmatch(
            r'([^",\x00-\x1f\x7f]{1,60}),([0-9]+)(?:\.([0-9]{1,2}))?,([0-9]+),([0-9]+)',
            ",".join(fields),
        )
        if not match:
            raise malformed
        name, acres, decimals, fill, drain = match.groups("")
        area, fill, drain = int(acres + decimals.ljust(2, "0")), int(fill), int(drain)
        if not 1 <= area <= 9999999 or max(fill, drain) > 10079:
            raise malformed
        if any(farm[0] == name for farm in farms):
            raise Failure(4, f"line {number}: duplicate")
        if len(farms) == 1000:
            raise Failure(4, f"line {number}: too many farms")
        farms.append((name, area, fill, drain))
    if not farms:
        raise Failure(4, "no farms")
    return farms


def closed_minutes(closures, refill):
    closed = set()
    for period, begin, end in closures:
        length = end - begin if end > begin else end + period - begin
        for first in range(begin, 10080, period):
            closed.update(minute % 10080 for minute in range(first, first + length + refill))
    return closed


def roster(data, time, closed):
    farms = read_farms(data)
    _, areas, fills, drains = zip(*farms)
    open_count = 10080 - len(closed)
    if sum(fills) >= open_count:
        raise Failure(5, "no water")
    pool, total = open_count - sum(fills) + sum(drains), sum(areas)
    shares = [pool * area // total for area in areas]
    ranked = sorted(range(len(farms)), key=lambda i: (-(pool * areas[i] % total), i))
    for i in ranked[: pool - sum(shares)]:
        shares[i] += 1
    output = "farm,start,end,share,turn\n"
    for (name, _, fill, drain), share in zip(farms, shares):
        if share <= drain:
            raise Failure(5, f"too short: {name}")
        left, shown_share = share + fill - drain, share
        while left > 0:
            while time % 10080 in closed:
                time += 1
            begin = time
            while left > 0 and time % 10080 not in closed:
                time, left = time + 1, left - 1
            output += f"{name},{clock(begin)},{clock(time)},{shown_share},{time - begin}\n"
            shown_share = ""
    return output


def generate(rng):
    def padding(byte):
        return byte * rng.choice([0, 0, 0, 0, 1, 2, 300])

    def minutes():
        return padding("0") + str(rng.choice([0] * 6 + [rng.randrange(60)] * 6 + [5040, 10079]))

    rows = [["farm", "acres", "fill", "drain"]]
    for _ in range(rng.randrange(6)):
        name = rng.choice(["A", "0", "é ", "🌾"]) * rng.choice([1, 2, 30, 59]) + rng.choice("0123")
        acres = rng.choice(["1", "2", "3", "0.5", "7.25", f"{rng.randrange(100000)}.99"])
        rows.append([name, padding("0") + acres, minutes(), minutes()])
    text = rng.choice(["", "\ufeff"])
    for row in rows:
        text += ",".join(padding(" ") + field + padding(" ") for field in row)
        text += rng.choice(["\n", "\r\n", "\n\n", "\n \r\n"])
    data = bytearray(text.encode())
    for _ in range(rng.choice([0, 0, 1, 2])):
        at = rng.choice([rng.randrange(len(data)), len(data) - 1])
        damage = rng.choice([b"", BOM] + [bytes([byte]) for byte in b'\r\n\t ,."09x\x00\xff'])
        data[at : at + rng.randrange(2)] = damage
    return bytes(data)


def generate_closure(rng):
    """Returns its period, beginning and end. Times on a coarse grid often touch or repeat."""
    period, step = rng.choice([1440, 10080]), rng.choice([1, 360])
    begin = rng.randrange(0, period, step)
    length = rng.choice([step, step, step, rng.randrange(step, period, step)])
    return period, begin, (begin + length) % period


def check(rng, data, start, closures=(), refill=None):
    """Runs the program with its options in any order, and returns the exit code."""
    try:
        expected = (0, roster(data, start, closed_minutes(closures, refill or 0)), "")
    except Failure as failure:
        expected = (failure.args[0], "", f"roster: {failure.args[1]}\n")
    options = [("--start", clock(start))]
    for period, *times in closures:
        spelled = [clock(time) if period == 10080 else clock(time)[4:] for time in times]
        options.append(("--closed", "-".join(spelled)))
    if refill is not None:
        options.append(("--refill", str(refill)))
    rng.shuffle(options)
    command = [os.environ["PROGRAM"]] + [word for option in options for word in option]
    run = subprocess.run(command, input=data, capture_output=True)
    actual = (run.returncode, run.stdout.decode(), run.stderr.decode())
    assert actual == expected, f"{command} on {data!r}\ngave {actual}\nexpected {expected}"
    return run.returncode


rng = random.Random(1)
exit_codes = {check(rng, generate(rng), rng.randrange(10080)) for _ in range(2000)}
assert exit_codes == {0, 4, 5}, exit_codes

# With closures, the input is valid, and equal farms often end their turns just at a closure.
outcomes = []
for _ in range(1000):
    rows = [
        f"F{i},{rng.choice([1, 1, 2])},{rng.choice([0, 0, 0, 30])},{rng.choice([0, 0, 0, 200])}\n"
        for i in range(rng.choice([1, 2, 3, 4, 60]))
    ]
    data = "".join(["farm,acres,fill,drain\n"] + rows).encode()
    start = rng.randrange(0, 10080, rng.choice([1, 360]))
    closures = [generate_closure(rng) for _ in range(rng.randrange(5))]
    refill = rng.choice([None, None, 0, 1, 360, rng.randrange(1440), rng.randrange(10080)])
    outcomes.append(check(rng, data, start, closures, refill))
assert outcomes.count(0) > 500 and outcomes.count(5) > 50, outcomes
