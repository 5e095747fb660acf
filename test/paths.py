#!/usr/bin/env python3
"""Checks that FILE is read, missing or unreadable according to what's really at its path."""
import itertools
import os
import subprocess

FARMS = b"farm,acres,fill,drain\nA,1,0,0\n"
ROSTER = b"farm,start,end,share,turn\nA,Mon 06:00,Mon 06:00,10080,10080\n"

FILES = [b"file", b"\xe9" * 255]  # The second isn't UTF-8, and is as long as a name can be.
FOLDERS = [b"folder", "ਖ".encode() * 85]
LINKS = {b"to-file": b"file", b"to-folder": b"folder", b"to-nothing": b"absent"}
ABSENT = [b"absent", b"x" * 255, b"x" * 256, "ਖ".encode() * 86, b"\xe9" * 256, b"x" * 5000]

for folder in [b".", *FOLDERS]:
    for name in FOLDERS:
        os.mkdir(os.path.join(folder, name))
    for name in FILES:
        with open(os.path.join(folder, name), "wb") as file:
            file.write(FARMS)
    for name, target in LINKS.items():
        os.symlink(target, os.path.join(folder, name))

names = [*FILES, *FOLDERS, *LINKS, *ABSENT, b".", b"..", b""]
for path in names + [b"/".join(pair) for pair in itertools.product(names, repeat=2)]:
    if os.path.isfile(path):
        expected = (0, ROSTER, [], 0)
    elif os.path.exists(path):
        expected = (3, b"", [b"cannot read"], 1)
    else:
        expected = (3, b"", [b"missing file"], 1)
    run = subprocess.run([os.environ["PROGRAM"], path], input=b"", capture_output=True)
    actual = (run.returncode, run.stdout, run.stderr.split(b": ")[1:2], run.stderr.count(b"\n"))
    assert actual == expected, f"{path[:40]} ({len(path)} bytes) gave {actual}, not {expected}"
