#!/usr/bin/env python3
"""Times the built program, $PROGRAM, as scripts load a lab's results into a hole."""
import resource

from harness import log_text, new_hole, output

FIELDS = [f"E{n}" for n in range(35)]


def rows_with(samples, value):
    rows = [f"rock,{n}.00,{n + 1}.00,basalt" + "," * len(FIELDS) for n in range(samples)]
    rows += [f"sample,{n}.00,{n + 1}.00,S{n}" + f",{value}" * len(FIELDS) for n in range(samples)]
    return rows


def processor_seconds():
    usage = resource.getrusage(resource.RUSAGE_CHILDREN)
    return usage.ru_utime + usage.ru_stime


def seconds_to_load(samples, had):
    """Puts 1.5 in every field of every sample, in place of `had`."""
    hole = f"assays{had}"
    new_hole(hole, rows_with(samples, had), FIELDS)
    script = "".join(f"annotate {n} {field} 1.5\n" for n in range(samples) for field in FIELDS)

    began = processor_seconds()
    output("edit", hole, 0, samples, script=script + "save\n")
    with open(f"{hole}/log.csv") as log:
        assert log.read() == log_text(rows_with(samples, "1.5"), FIELDS)
    return processor_seconds() - began


for had in ("", "0.25"):
    seconds = seconds_to_load(1000, had)
    assert seconds < 10, (had, seconds)
