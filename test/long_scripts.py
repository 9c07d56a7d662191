#!/usr/bin/env python3
"""Checks that no kind of edit takes the built program, $PROGRAM, much longer in a longer log."""
import signal
import time

from harness import Session, new_hole

FIELDS = [f"E{n}" for n in range(10)]

# Each of these can be repeated, and some leave nothing unsaved. They work on the last meter, {at}.
ROUNDS = [
    "annotate {at} E7 1.5\nannotate {at} E7 2.5",
    "annotate {at} E7 0.25",
    "describe {at} E7 red\ndescribe {at} E7",
    "relabel {at} clay\nrelabel {at} sand",
    "split {at}.5\njoin {at}.5",
    "move {at} {at}.5\nmove {at}.5 {at}",
    "remove {at}\nadd {at} {end} clay",
    "resample {at} {at} {at}.5\nresample {at} {at} {end}",
    "unsample {at}\nsample {at} {end} S",
]


def seconds_for(lines, meters):
    """The quickest that a session makes 20 rounds, so that a busy machine doesn't count."""
    kind = "sample" if "sample" in lines or "annotate" in lines else "rock"
    session = Session(f"{kind}{meters}", 0, meters + 1, "ann", keep_going=False)
    batch = (lines.format(at=meters - 1, end=meters) + "\n") * 20 + "who"
    times = []
    while len(times) < 5 or sum(times) < 0.4:
        began = time.monotonic()
        session.send(batch)
        assert "ann" in session.answer().split()
        times.append(time.monotonic() - began)
    session.kill()
    return min(times)


signal.alarm(120)
for kind in ("rock", "sample"):
    for meters in (10, 50_000):
        rows = [f"{kind},{n},{n + 1},a" + ",0.25" * len(FIELDS) for n in range(meters)]
        new_hole(f"{kind}{meters}", rows, FIELDS)

for lines in ROUNDS:
    short, long = seconds_for(lines, 10), seconds_for(lines, 50_000)
    assert long < 4 * short, f"{lines!r} takes {long / short:.0f} times as long"
