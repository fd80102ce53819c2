#!/usr/bin/env python3
"""Closes out a lot around 5,000 parts that were scrapped one by one, which takes a few minutes.

After `stet build`, run `slow/large_lot.py tmp/main`.
"""
import json
import subprocess
import sys
import tempfile
import time
from pathlib import Path

PROGRAM = sys.argv[1]
WHO = ["--by", "QA", "--why", "sorted"]


def run(command, *operands, timeout=None):
    arguments = [PROGRAM, command, plant, *map(str, operands)]
    subprocess.run(arguments, capture_output=True, check=True, timeout=timeout)


def save(serial, bore, minute):
    at = f"2020-01-07T09:{minute:02}:00+09:00"
    file = {"line": "A", "serial": serial, "measured_at": at, "values": {"bore": bore}}
    (plant / f"inbox/A-{serial}.json").write_text(json.dumps(file))


def expect_quickly(status, label, ranges, *command):
    start = time.monotonic()
    run(*command, timeout=1.5)
    print(f"{status} in {time.monotonic() - start:.2f} s")
    [notice] = plant.glob(f"notices/*-decision-5001-{status}.txt")
    assert notice.read_text().splitlines()[-1] == f"{label}:".ljust(22) + ", ".join(ranges)


with tempfile.TemporaryDirectory() as folder:
    plant = Path(folder)
    (plant / "inbox").mkdir()
    rule = {"min": 24.95, "max": 25.05, "drift_samples": 6}
    (plant / "rules.json").write_text(json.dumps({"lines": {"A": {"bore": rule}}}))
    for serial, bore in [(1000, 25), (1100, 25.08), (51001, 25)]:
        save(serial, bore, 0)
    run("scan")
    for serial in range(1010, 51001, 10):
        run("scrap", 1, serial, serial, "--revision", 1, *WHO)

    rest = [f"{first} to {first + 8}" for first in range(1001, 51000, 10)]
    expect_quickly("accepted", "Release", rest, "accept", 1, 1001, 51000, "--revision", 1, *WHO)
    save(1005, 25.09, 1)
    expect_quickly("suspended", "Hold again", rest, "scan")
    save(1005, 25, 2)
    expect_quickly("restored", "Release", rest, "scan")

    # That pass has moved the start of the hold.
    expect_quickly("revoked", "Hold again", ["1006 to 1009", *rest[1:]], "revoke", 5001, *WHO)
