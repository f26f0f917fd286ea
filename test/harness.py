"""How the scripts in this folder write the inputs, run the built program and read its report."""
import os
import pathlib
import re
import resource
import shutil
import subprocess
import sys

README = pathlib.Path(__file__).parent.parent / "README.md"
INPUTS = ["list", "listing", "protected"]

# Python holds a byte that isn't UTF-8 as a surrogate, so "\udce9" is Latin-1's é.
BYTES = {"encoding": "utf-8", "errors": "surrogateescape"}


def write_lines(name, lines, ending="\n"):
    with open(name, "w", **BYTES) as file:
        file.writelines(line + ending for line in lines)


def read_lines(name):
    with open(name, newline="", **BYTES) as file:
        return file.read().split("\n")[:-1]


def write_inputs(patterns, listing, protected):
    for name, lines in zip(INPUTS, [patterns, listing, protected]):
        write_lines(name, lines)


def command(*options, inputs=INPUTS):
    return [os.environ["PROGRAM"], *inputs, *options]


def prune(*options, inputs=INPUTS, stdout=subprocess.PIPE, **settings):
    """Runs the program. The settings are subprocess.run's."""
    return subprocess.run(command(*options, inputs=inputs), stdout=stdout, **settings)


def time_limit(seconds):
    """Returns a preexec_fn. It limits processor time, so that a busy machine doesn't matter."""
    return lambda: resource.setrlimit(resource.RLIMIT_CPU, (seconds, seconds))


def expect_summary(case, summary, max_seconds, pinned=()):
    """Checks that a run ends in time, and that the report's first line ends with the summary."""
    run = prune(*[f"--keep={line}" for line in pinned], text=True, preexec_fn=time_limit(max_seconds))
    assert run.returncode >= 0, f"{case}: killed after {max_seconds} s"
    assert run.stdout.partition("\n")[0].endswith(summary), (case, run.stdout[:200])


def unescaped(name):
    return re.sub(rb"\\x(..)", lambda m: bytes([int(m[1], 16)]), name).decode(**BYTES)


def now_saved(report):
    """Returns the paths that the report says are now saved, in order and without its escapes."""
    lines = report.partition(b"\nNow saved")[2].splitlines()[1:]
    return [unescaped(line[2:].rpartition(b"  (")[0]) for line in lines]


def picks_in(report):
    """Yields each pick's old line's position, its text, and how many paths it's said to exclude."""
    for line in report.splitlines():
        if heading := re.match(rb"  line (\d+):", line):
            origin = int(heading[1]) - 1
        elif pick := re.fullmatch(rb"    replaced by (.*)  \((\d+) paths?\)", line):
            yield origin, unescaped(pick[1]), int(pick[2])


def skip_without_gnu_tar():
    if not shutil.which("tar") or b"GNU tar" not in subprocess.check_output(["tar", "--version"]):
        write_lines(os.environ["SKIP_FILE"], ["GNU tar isn't installed"], ending="")
        sys.exit(0)
