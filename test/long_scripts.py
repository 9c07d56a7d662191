#!/usr/bin/env python3
"""Checks that no kind of edit takes the built program, $PROGRAM, much longer in a longer log."""
import os
import signal
import subprocess
import time

PROGRAM = os.environ["PROGRAM"]

# Each of these can be repeated, and some leave nothing unsaved. They work on the last meter, {at}.
ROUNDS = [
    "annotate {at} E7 1.5\nannotate {at} E7 2.5",
    "annotate {at} E7 0.25",
    "describe {at} E7 red\ndescribe {at} E7",
    "relabel {at} clay\nrelabel {at} sand",
    "split {at}.5\njoin {at}.5",
    "move {at} {at}.5\nmove {at}.5 {at}",
    "remove {at}\nadd {at} {end} clay",
    "resample {at} {at} {at}.5\nresample {at} {at} {end}",
    "unsample {at}\nsample {at} {end} S",
]


def new_hole(kind, meters):
    hole = f"{kind}{meters}"
    os.mkdir(hole)
    with open(f"{hole}/log.csv", "w") as log:
        print("kind,from,to,label", *(f"E{n}" for n in range(10)), sep=",", file=log)
        for n in range(meters):
            print(f"{kind},{n},{n + 1},a" + ",0.25" * 10, file=log)
    subprocess.run([PROGRAM, "init", hole], check=True)


def seconds_for(lines, meters):
    """The quickest that a session makes 20 rounds, so that a busy machine doesn't count."""
    kind = "sample" if "sample" in lines or "annotate" in lines else "rock"
    session = subprocess.Popen(
        [PROGRAM, "edit", f"{kind}{meters}", "0", str(meters + 1), "--as", "ann"],
        stdin=subprocess.PIPE, stdout=subprocess.PIPE, text=True,
    )
    session.stdout.readline()
    batch = (lines.format(at=meters - 1, end=meters) + "\n") * 20 + "who"
    times = []
    while len(times) < 5 or sum(times) < 0.4:
        began = time.monotonic()
        print(batch, file=session.stdin, flush=True)
        assert "ann" in session.stdout.readline()
        times.append(time.monotonic() - began)
    session.kill()
    session.wait()
    return min(times)


signal.alarm(120)
for kind in ("rock", "sample"):
    new_hole(kind, 10)
    new_hole(kind, 50_000)

for lines in ROUNDS:
    short, long = seconds_for(lines, 10), seconds_for(lines, 50_000)
    assert long < 4 * short, f"{lines!r} takes {long / short:.0f} times as long"
