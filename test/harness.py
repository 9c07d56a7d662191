"""What the Python scripts share: running the built program, making a hole and starting a session."""
import os
import subprocess

PROGRAM = os.environ["PROGRAM"]
DROPPED = "corelog: the unsaved edits were dropped\n"


def run(*arguments, script="", timeout=60):
    return subprocess.run(
        [PROGRAM, *map(str, arguments)], input=script, capture_output=True, text=True, timeout=timeout
    )


def output(*arguments, script=""):
    """Runs a command that has to succeed."""
    result = run(*arguments, script=script)
    assert result.returncode == 0, result
    return result.stdout


def log_text(rows, fields=()):
    return "\n".join([",".join(["kind,from,to,label", *fields]), *rows, ""])


def new_hole(hole, rows, fields=()):
    """Makes a hole by importing these rows of CSV."""
    os.mkdir(hole)
    with open(f"{hole}/log.csv", "w") as log:
        log.write(log_text(rows, fields))
    output("init", hole)


class Session(subprocess.Popen):
    """A session that stays open. It holds its depths by the time that it's returned."""

    def __init__(self, hole, top, bottom, name="ann", keep_going=True,
                 stdin=subprocess.PIPE, stderr=subprocess.STDOUT):
        options = ["--keep-going"] if keep_going else []
        super().__init__(
            [PROGRAM, "edit", hole, str(top), str(bottom), "--as", name, *options],
            stdin=stdin, stdout=subprocess.PIPE, stderr=stderr, text=True,
        )
        assert self.answer() == f"holding {top:.2f}-{bottom:.2f}"

    def send(self, lines):
        print(lines, file=self.stdin, flush=True)

    def answer(self):
        """The next line that it prints. That includes refusals, unless `stderr` was given."""
        return self.stdout.readline().removesuffix("\n")

    def kill(self):
        """Returns once its depths are free."""
        super().kill()
        self.wait()
