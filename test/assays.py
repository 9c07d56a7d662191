#!/usr/bin/env python3
"""Times the built program, $PROGRAM, as scripts load a lab's results into a hole."""
import os
import resource
import subprocess
import tempfile

PROGRAM = os.environ["PROGRAM"]
FIELDS = [f"E{n}" for n in range(35)]


def log_with(samples, value):
    rows = [f"rock,{n}.00,{n + 1}.00,basalt" + "," * len(FIELDS) for n in range(samples)]
    rows += [f"sample,{n}.00,{n + 1}.00,S{n}" + f",{value}" * len(FIELDS) for n in range(samples)]
    return "\n".join([",".join(["kind,from,to,label", *FIELDS]), *rows, ""])


def processor_seconds():
    usage = resource.getrusage(resource.RUSAGE_CHILDREN)
    return usage.ru_utime + usage.ru_stime


def seconds_to_load(samples, had):
    """Puts 1.5 in every field of every sample, in place of `had`."""
    hole = os.path.basename(tempfile.mkdtemp(dir="."))
    with open(f"{hole}/log.csv", "w") as log:
        log.write(log_with(samples, had))
    subprocess.run([PROGRAM, "init", hole], check=True)
    script = "".join(f"annotate {n} {field} 1.5\n" for n in range(samples) for field in FIELDS)

    began = processor_seconds()
    subprocess.run(
        [PROGRAM, "edit", hole, "0", str(samples)],
        input=script + "save\n", stdout=subprocess.DEVNULL, text=True, check=True, timeout=60,
    )
    with open(f"{hole}/log.csv") as log:
        assert log.read() == log_with(samples, "1.5")
    return processor_seconds() - began


for had in ("", "0.25"):
    seconds = seconds_to_load(1000, had)
    assert seconds < 10, (had, seconds)
