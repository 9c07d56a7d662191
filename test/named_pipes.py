#!/usr/bin/env python3
"""Puts a named pipe in place of each of a hole's files in turn, and tries every command on it."""
import os
import signal
from subprocess import PIPE

from harness import DROPPED, Session, new_hole, run

EDITS = ["split 2", "join 4", "relabel 5 clay", "move 10 11", "remove 5", "add 10 20 tuff"]
EDITS += ["sample 5 6 S2", "resample 1 1 3", "unsample 1"]
UNSAVED = "split 4\nsample 1 2 S1\n"

# For each file, the commands and the session's lines that are refused while it's a pipe.
REFUSED = {
    "log.csv": (["init", "edit", "show", "chart", "fields", "rename"], EDITS + ["widen 0 30", "chart", "save", "revert"]),
    "sessions/0": (["chart", "who"], ["widen 0 30", "chart", "who"]),
    "depths.lock": (["init", "edit", "rename"], EDITS + ["widen 0 30", "save"]),
}
COMMANDS = [["init"], ["edit", "40", "50"], ["show"], ["chart"], ["who"], ["fields"], ["fields", "Au"]]
COMMANDS += [["rename", "granite", "gneiss"]]
LINES = EDITS + ["widen 0 30", "show", "chart", "who", "unsaved", "help", "save", "revert"]


def session_with_pipe(hole, file):
    new_hole(hole, ["rock,0,10,sand", "rock,60,70,granite"])
    session = Session(hole, 0, 21, stderr=PIPE)
    session.send(UNSAVED + "unsaved")
    assert [session.answer(), session.answer()] == UNSAVED.splitlines()
    os.remove(f"{hole}/{file}")
    os.mkfifo(f"{hole}/{file}")
    return session


signal.alarm(120)
for number, (file, (commands, lines)) in enumerate(REFUSED.items()):
    hole = f"pipe{number}"
    session = session_with_pipe(hole, file)
    for command, *depths in COMMANDS:
        result = run(command, hole, *depths, timeout=10)
        assert result.returncode == (2 if command in commands else 0), result
        assert (f"{hole}/{file}" in result.stderr) == (command in commands), result
    session.communicate(timeout=10)

    for at, line in enumerate(LINES):
        hole = f"pipe{number}-{at}"
        session = session_with_pipe(hole, file)
        _, said = session.communicate(line + "\n", timeout=10)
        refusal, _, dropped = said.partition(DROPPED)
        assert bool(refusal) == (line in lines), (file, line, said)
        assert not refusal or dropped == UNSAVED, (file, line, said)
        if refusal and file == "log.csv":
            assert session.returncode == 2 and f"{hole}/{file}" in refusal, (line, said)
