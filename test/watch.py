#!/usr/bin/env python3
"""Runs the built watcher on a real kernel: inotify, open files, links, locks and signals."""
import json
import os
import signal
import subprocess
import time
from concurrent.futures import ThreadPoolExecutor
from contextlib import contextmanager
from pathlib import Path

PROGRAM = os.environ["PROGRAM"]


def measurement(serial, bore, minute=0):
    at = f"2020-01-07T09:{minute:02}:00+09:00"
    return json.dumps({"line": "A", "serial": serial, "measured_at": at, "values": {"bore": bore}})


def wait_until(condition):
    deadline = time.monotonic() + 30
    while not condition():
        assert time.monotonic() < deadline, "timed out"
        time.sleep(0.02)


class Plant:
    def __init__(self, name):
        self.top = Path(name)
        self.inbox = self.top / "inbox"
        self.inbox.mkdir(parents=True)
        self.set_limit(20)
        self.save("10", 10, 15)

    def set_limit(self, limit):
        rules = {"lines": {"A": {"bore": {"min": 10, "max": limit, "drift_samples": 6}}}}
        (self.top / "rules.new").write_text(json.dumps(rules))
        (self.top / "rules.new").rename(self.top / "rules.json")

    def save(self, name, *reading):
        (self.inbox / name).write_text(measurement(*reading))

    def run(self, command):
        return subprocess.run([PROGRAM, command, self.top], capture_output=True, text=True)

    def check(self, serial):
        command = [PROGRAM, "check", self.top, "A", str(serial)]
        return subprocess.run(command, capture_output=True, timeout=30).returncode

    def start_decision(self, verb, first, last):
        command = [PROGRAM, verb, self.top, "1", str(first), str(last), "--revision", "1"]
        command += ["--by", "品質保証", "--why", "sorted by gauge"]
        return subprocess.Popen(command, stdout=subprocess.PIPE, text=True)

    def revoke(self, decision):
        command = [PROGRAM, "revoke", self.top, str(decision), "--by", "検査課", "--why", "mistyped"]
        return subprocess.run(command, capture_output=True, timeout=30).returncode

    def held(self):
        result = self.run("holds")
        if result.returncode != 0:
            return None
        return [line[5:].strip() for line in result.stdout.splitlines() if line.startswith("Hold:")]

    def problems(self):
        try:
            return (self.top / "status/problems.txt").read_text()
        except FileNotFoundError:
            return ""

    def expect_held(self, *spans):
        wait_until(lambda: self.held() == list(spans))


@contextmanager
def watching(plant, sweep="1h"):
    process = subprocess.Popen([PROGRAM, "watch", plant.top, "--sweep", sweep])
    try:
        wait_until(lambda: (plant.top / "status").exists())
        yield process
    finally:
        process.kill()
        process.wait()


def each_way_of_saving_is_noticed(plant):
    with watching(plant) as process:
        plant.save("20", 20, 25)
        plant.expect_held("11 and every later part")
        plant.save("50.tmp", 50, 15)
        (plant.inbox / "50.tmp").rename(plant.inbox / "50")
        plant.expect_held("11 to 49")
        (plant.inbox / "測定機/today").mkdir(parents=True)
        plant.save("測定機/today/40", 40, 15)
        plant.expect_held("11 to 39")
        plant.save(os.fsdecode("測定".encode("shift_jis")), 30, 15)
        plant.expect_held("11 to 29")
        plant.set_limit(25)
        process.send_signal(signal.SIGHUP)
        plant.expect_held()
        assert plant.run("scan").returncode == 2
        process.terminate()
        assert process.wait(30) == 0


def a_file_is_left_alone_while_it_is_open(plant):
    with watching(plant, "1s"):
        plant.save("20", 20, 25)
        plant.expect_held("11 and every later part")
        with open(plant.inbox / "20", "r+") as file:
            file.write(measurement(20, 15, 9))
            file.flush()
            wait_until(lambda: "20: is still open" in plant.problems())
            assert plant.held() == ["11 and every later part"]
            assert plant.check(5) == 0
        plant.expect_held()
        wait_until(lambda: plant.problems() == "")


def strange_files_hold_nothing_up(plant):
    with watching(plant, "1s"):
        Path("outside").write_text(measurement(20, 25))
        os.mkfifo(plant.inbox / "pipe")
        os.symlink("../../outside", plant.inbox / "link")
        with open(plant.inbox / "video", "w") as file:
            file.truncate(1 << 32)
        wait_until(lambda: plant.problems().count("can't be read") == 3)
        assert plant.held() == []
        assert plant.check(20) == 0
        for name in ["pipe", "link", "video"]:
            (plant.inbox / name).rename(plant.inbox / "strange.json")
            assert plant.check(20) == 1
            (plant.inbox / "strange.json").rename(plant.inbox / name)
        os.link("outside", plant.inbox / "hard")
        plant.expect_held("11 and every later part")


def strange_notices_stop_nothing(plant):
    plant.save("20", 20, 25)
    assert plant.run("scan").returncode == 0
    notices = plant.top / "notices"
    (notices / "00000001-hold-1-issued.txt").rename(notices / os.fsdecode("済".encode("shift_jis")))
    (notices / "20270108-hold-1-photos").mkdir()
    os.mkfifo(notices / "pipe")
    os.symlink("nowhere", notices / "link")
    with open(notices / "video", "w") as file:
        file.truncate(1 << 32)
    assert plant.run("scan").returncode == 0
    assert plant.held() == ["11 and every later part"]


def the_largest_file_is_read(plant):
    (plant.inbox / "largest").write_text(measurement(20, 25).ljust(16 << 20))
    (plant.inbox / "larger").write_text(measurement(30, 15).ljust((16 << 20) + 1))
    assert plant.run("scan").returncode == 1
    assert plant.problems().startswith("inbox/larger: can't be read")
    assert plant.held() == ["11 and every later part"]


def a_hold_outlasts_its_inbox_and_a_kill(plant):
    with watching(plant, "1s"):
        plant.save("20", 20, 25)
        plant.expect_held("11 and every later part")
        plant.inbox.rename("old inbox")
        wait_until(lambda: "inbox/: can't be read" in plant.problems())
        assert plant.check(5) == 1
        plant.inbox.mkdir()
        plant.save("40", 40, 15)
        plant.expect_held("11 to 39")
    plant.save("30", 30, 15)
    assert plant.check(5) == 1
    with watching(plant):
        plant.expect_held("11 to 29")
        assert plant.check(5) == 0


def nothing_is_lost_when_the_event_queue_overflows(plant):
    with watching(plant) as process:
        process.send_signal(signal.SIGSTOP)
        for serial in range(100, 7000):  # Each makes three events, and the queue holds 16,384.
            plant.save(str(serial), serial, 15)
        plant.save("last", 8000, 25)
        process.send_signal(signal.SIGCONT)
        plant.expect_held("7000 and every later part")


def machines_can_remeasure_at_the_same_time(plant):
    def measure(serial):
        plant.save(str(serial), serial, 25)
        if serial != 500:
            plant.save(str(serial), serial, 15, 9)

    with watching(plant), ThreadPoolExecutor(4) as machines:
        list(machines.map(measure, range(20, 2000, 10)))
        plant.expect_held("491 to 509")
        wait_until(lambda: plant.problems() == "")


def decisions_reach_a_watcher_and_outlast_it(plant):
    plant.save("20", 20, 25)
    plant.save("30", 30, 15)
    with watching(plant) as process:
        process.send_signal(signal.SIGSTOP)
        abandoned = plant.start_decision("scrap", 11, 29)
        try:
            wait_until(lambda: any(plant.top.glob("record/requests/*.request")))
        finally:
            abandoned.kill()
            abandoned.wait()
        process.send_signal(signal.SIGCONT)

        wanted = [("accept", 11, 19), ("scrap", 20, 20), ("accept", 21, 29), ("accept", 21, 29)]
        commands = [plant.start_decision(*decision) for decision in wanted]
        printed = [command.communicate(timeout=30)[0] for command in commands]
        assert sorted(command.returncode for command in commands) == [0, 0, 0, 2]
        saved = [notice.read_text() for notice in plant.top.glob("notices/*-decision-*")]
        assert sorted(printed) == sorted(["", *saved])
    assert plant.held() == []
    assert [plant.check(serial) for serial in [15, 20, 25]] == [0, 1, 0]
    assert plant.start_decision("scrap", 15, 15).wait(30) == 0
    with watching(plant):
        plant.save("25", 25, 25)
        plant.expect_held("11 to 29")
        assert [plant.check(serial) for serial in [14, 15, 26]] == [0, 1, 1]


def revocations_outlast_a_watcher_and_need_no_inbox(plant):
    plant.save("20", 20, 25)
    plant.save("30", 30, 15)
    with watching(plant):
        for first, last in [(11, 19), (21, 29)]:
            assert plant.start_decision("accept", first, last).wait(30) == 0
        assert plant.revoke(1) == 0
    assert [plant.check(serial) for serial in [15, 25]] == [1, 0]
    plant.inbox.rename(plant.top / "moved")
    (plant.top / "rules.json").unlink()
    assert [plant.revoke(decision) for decision in [1, 2]] == [2, 0]
    assert plant.held() == ["11 to 29"] and "Accepted" not in plant.run("holds").stdout


for case in [
    each_way_of_saving_is_noticed,
    a_file_is_left_alone_while_it_is_open,
    strange_files_hold_nothing_up,
    strange_notices_stop_nothing,
    the_largest_file_is_read,
    a_hold_outlasts_its_inbox_and_a_kill,
    nothing_is_lost_when_the_event_queue_overflows,
    machines_can_remeasure_at_the_same_time,
    decisions_reach_a_watcher_and_outlast_it,
    revocations_outlast_a_watcher_and_need_no_inbox,
]:
    case(Plant(case.__name__))
