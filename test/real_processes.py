#!/usr/bin/env python3
"""Runs the built program, $PROGRAM, as real processes, with real locks and a real terminal."""
import fcntl
import os
import pty
import signal
import subprocess
import time
from concurrent.futures import ThreadPoolExecutor
from itertools import product
from subprocess import PIPE

from harness import DROPPED, PROGRAM, Session, new_hole, output, run


def sand(count):
    """The rows for `count` intervals of 10 m."""
    return [f"rock,{10 * n},{10 * n + 10},sand" for n in range(count)]


def saved(hole):
    rows = [line.split() for line in output("show", hole).splitlines()]
    return [(float(top), float(bottom), label) for _, top, bottom, label in rows]


def can_lock(hole, byte):
    with open(f"{hole}/depths.lock", "r+b") as file:
        try:
            fcntl.lockf(file, fcntl.LOCK_EX | fcntl.LOCK_NB, 1, byte)
        except BlockingIOError:
            return False
        return True


def a_centimeter_is_a_byte():
    new_hole("bytes", sand(3))
    ann = Session("bytes", 10, 20, "ann")

    # This opens and closes the lock file again, which would drop a classic POSIX lock.
    ann.send("who")
    assert "ann" in ann.answer()
    assert [can_lock("bytes", at) for at in (999, 1000, 1999, 2000)] == [True, False, False, True]

    ann.kill()
    assert can_lock("bytes", 1000) and output("who", "bytes") == "nothing is claimed\n"


def another_programs_lock_is_respected():
    new_hole("foreign", sand(2))
    with open("foreign/depths.lock", "r+b") as file:
        fcntl.lockf(file, fcntl.LOCK_EX, 1, 1999)
        result = run("edit", "foreign", 0, 10, script="move 10 12\nsave\n")
    assert result.returncode == 3 and "somebody else holds" in result.stderr, result


def a_lock_to_the_end_of_the_file_hangs_nobody_and_names_nobody():
    new_hole("endless", sand(2))
    output("edit", "endless", 0, 20)  # This session ends, and leaves its card.
    with open("endless/depths.lock", "r+b") as file:
        fcntl.lockf(file, fcntl.LOCK_EX, 0, 1500)
        above, inside = run("edit", "endless", 0, 10), run("edit", "endless", 15, 20)
        assert output("who", "endless") == "nothing is claimed\n"
    assert above.returncode == 3 and "another program has locked" in above.stderr, above
    assert inside.returncode == 3 and "somebody else holds" in inside.stderr, inside


def of_two_that_race_for_a_gap_one_wins():
    new_hole("race", [])
    for _ in range(50):
        both = [Session("race", 0, 10, "ann"), Session("race", 20, 30, "bob")]
        for session in both:
            session.send("widen 10 20")
        answers = sorted(session.answer().split()[0] for session in both)
        assert answers == ["corelog:", "holding"], answers
        for session in both:
            session.kill()


def a_crowd_loses_nothing():
    """Each of 12 people moves the boundary below their interval, and then relabels it."""
    count = 12
    new_hole("crowd", sand(count + 1))

    def work(n):
        for script in (f"move {10 * n + 10} {10 * n + 11}", f"relabel {10 * n + 5} rock{n}"):
            while True:
                result = run("edit", "crowd", 10 * n + 5, 10 * n + 10, script=f"{script}\nsave\n")
                if result.returncode == 0:
                    break
                assert result.returncode == 3, result

    with ThreadPoolExecutor(count) as pool:
        list(pool.map(work, range(count)))
    expected = [(10 * n + 1 if n else 0, 10 * n + 11, f"rock{n}") for n in range(count)]
    assert saved("crowd") == expected + [(10 * count + 1, 10 * count + 10, "sand")]


def one_ctrl_d_drops_no_edits():
    for hole, keys, code, count in (("once", b"\x04save\n\x04", 0, 2), ("twice", b"\x04\x04", 1, 1)):
        new_hole(hole, sand(1))
        keyboard, terminal = pty.openpty()
        os.write(keyboard, b"split 4\n" + keys)
        result = subprocess.run([PROGRAM, "edit", hole, "0", "10"], stdin=terminal, capture_output=True)
        assert result.returncode == code and len(saved(hole)) == count, result


def ctrl_c_lists_the_edits():
    new_hole("ctrl_c", sand(1))
    pid, keyboard = pty.fork()
    if pid == 0:
        signal.signal(signal.SIGINT, signal.SIG_DFL)
        os.execv(PROGRAM, [PROGRAM, "edit", "ctrl_c", "0", "10"])
    os.write(keyboard, b"split  4\n")
    screen = b""
    while b"(unsaved)> " not in screen:
        screen += os.read(keyboard, 1000)
    os.write(keyboard, b"sav\x03")
    while not screen.endswith(b"corelog: the unsaved edits were dropped\r\nsplit 4\r\n"):
        screen += os.read(keyboard, 1000)
    assert os.waitstatus_to_exitcode(os.waitpid(pid, 0)[1]) == -signal.SIGINT


def a_signal_stops_a_script_that_never_waits_or_is_never_read():
    new_hole("busy", sand(1))
    for filler, keep_going in product(("# nothing\n", "help\n"), (False, True)):
        with open("script", "w") as script:
            script.write("split 4\nunsaved\n" + filler * 2_000_000 + "save\n")
        with open("script") as script:
            session = Session("busy", 0, 10, keep_going=keep_going, stdin=script, stderr=PIPE)
        assert session.answer() == "split 4"
        time.sleep(0.3)  # The help fills the pipe.
        session.terminate()
        assert session.wait(4) == -signal.SIGTERM
        assert session.stderr.read() == DROPPED + "split 4\n" and len(saved("busy")) == 1


def a_closed_output_lists_the_edit_that_it_couldnt_answer():
    new_hole("closed", sand(2))
    session = Session("closed", 0, 10, keep_going=False, stderr=PIPE)
    session.stdout.close()
    session.send("move 10 12")
    assert session.wait(10) == 2
    assert session.stderr.read().endswith("stopped at line 1\n" + DROPPED + "move 10 12\n")


def a_long_list_is_whole_and_can_be_replayed():
    new_hole("long", sand(1))
    script = "split 4\n" + "relabel 2 clay\nrelabel 2 sand\n" * 20_000
    label = '"grès"\u00a0\\x1b\u200d\ufeff{' * 500
    script += f"relabel 5 {label}\n"
    result = run("edit", "long", 0, 10, script=script)
    assert result.returncode == 1 and result.stderr == DROPPED + script
    output("edit", "long", 0, 10, script=result.stderr.removeprefix(DROPPED) + "save\n")
    assert output("show", "long").endswith(f"4.00  10.00  {label}\n")


def a_change_by_hand_is_noticed_even_if_it_keeps_the_size_and_the_time():
    new_hole("by_hand", sand(1))
    ann = Session("by_hand", 0, 10, "ann")
    was = os.stat("by_hand/log.csv")
    for _ in range(5):
        for label, answer in ((b"sand", "already a boundary"), (b"silt", "changed in the saved log")):
            with open("by_hand/log.csv", "r+b") as log:
                log.seek(-5, os.SEEK_END)
                log.write(label)
            os.utime("by_hand/log.csv", ns=(was.st_atime_ns, was.st_mtime_ns))

            # This is long enough for the session to stop reading the file at every line.
            began = time.monotonic()
            while time.monotonic() - began < 0.1:
                ann.send("relabel 5 grit\nsplit 0" if label == b"sand" else "split 0")
                assert answer in ann.answer()
    ann.kill()


def sessions_that_come_and_go_between_its_intervals_never_refuse_a_large_rename():
    new_hole("stripes", [f"rock,{n},{n + 1},{'clay' if n % 2 else 'r0'}" for n in range(2002)])

    with ThreadPoolExecutor(1) as pool:
        renames = pool.submit(lambda: {output("rename", "stripes", f"r{n}", f"r{n + 1}") for n in range(200)})
        while not renames.done():
            run("edit", "stripes", 1, 2)
    assert renames.result() == {"renamed 1001 intervals\n"}


signal.alarm(120)  # If anything waits forever, this fails the test.
a_centimeter_is_a_byte()
another_programs_lock_is_respected()
a_lock_to_the_end_of_the_file_hangs_nobody_and_names_nobody()
of_two_that_race_for_a_gap_one_wins()
a_crowd_loses_nothing()
one_ctrl_d_drops_no_edits()
ctrl_c_lists_the_edits()
a_signal_stops_a_script_that_never_waits_or_is_never_read()
a_closed_output_lists_the_edit_that_it_couldnt_answer()
a_long_list_is_whole_and_can_be_replayed()
a_change_by_hand_is_noticed_even_if_it_keeps_the_size_and_the_time()
sessions_that_come_and_go_between_its_intervals_never_refuse_a_large_rename()
