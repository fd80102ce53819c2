#!/usr/bin/env python3
"""Scans years of one line's samples at once, and then damages the record that they made."""
import json
import os
import shutil
import subprocess
from pathlib import Path

SAMPLES = 50_000


def run(command, *operands):
    arguments = [os.environ["PROGRAM"], command, "plant", *operands]
    return subprocess.run(arguments, capture_output=True, text=True)


Path("plant/inbox").mkdir(parents=True)
rule = {"min": 10, "max": 20, "drift_samples": 6}
Path("plant/rules.json").write_text(json.dumps({"lines": {"A": {"bore": rule, "length": rule}}}))

# The names sort as text, which isn't production order.
failing = range(500, SAMPLES * 10, 1000)
for serial in range(0, SAMPLES * 10, 10):
    values = {"bore": 25 if serial in failing else 15, "length": 15}
    file = {"line": "A", "serial": serial, "measured_at": "2020-01-07T00:00:00Z", "values": values}
    Path(f"plant/inbox/{serial}").write_text(json.dumps(file))

assert run("scan").returncode == 0

# One unread file among them all stops `check`.
assert run("check", "A", "10").returncode == 0
Path("plant/inbox/unread").write_text(json.dumps({**file, "serial": 15}))
result = run("check", "A", "10")
assert result.returncode == 1 and "inbox/unread" in result.stdout, result

shutil.rmtree("plant/inbox")
Path("plant/inbox").mkdir()
assert run("scan").returncode == 0
held = [line[5:].strip() for line in run("holds").stdout.splitlines() if line.startswith("Hold:")]
assert held == [f"{serial - 9} to {serial + 9}" for serial in failing]
assert len(os.listdir("plant/notices")) == len(failing)

# A record that has lost its end looks like one that a crash cut short, but the notices say otherwise.
shutil.copytree("plant/record", "backup")
for log in Path("plant/record").iterdir():
    os.truncate(log, min(log.stat().st_size, 100_000))
for command in ["holds", "scan", "holds"]:
    result = run(command)
    assert result.returncode == 2 and "restore record/" in result.stderr, result
shutil.rmtree("plant/record")
shutil.copytree("backup", "plant/record")
assert run("holds").stdout.count("Hold:") == len(failing)

# A damaged record is never taken for one with fewer holds.
with open(max(Path("plant/record").iterdir(), key=os.path.getsize), "r+b") as record:
    record.seek(100_000)
    record.write(b"damage")
for command in ["holds", "scan"]:
    result = run(command)
    assert result.returncode == 2 and "damaged" in result.stderr, result
