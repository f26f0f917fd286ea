#!/usr/bin/env python3
"""Runs README.md's example in a folder of its own, and expects just the output that's shown."""
import os
import re
import subprocess

from harness import README, skip_without_gnu_tar

skip_without_gnu_tar()

page = README.read_text(encoding="utf-8").replace("/tmp/demo", os.path.abspath("demo"))
examples = re.findall(r"^    \$ .*\n(?:\n*    .*\n)*", page, re.MULTILINE)
lines = [line.removeprefix("    ") for example in examples for line in example.splitlines()]
commands = [line.removeprefix("$ ") for line in lines if line.startswith("$ ")]
shown = [line for line in lines if not line.startswith("$ ")]
assert any("--exclude-from=proposed" in command for command in commands), commands

script = ['prune-exclusions() { "$PROGRAM" "$@"; }', *commands]
run = subprocess.run(["bash", "-c", "\n".join(script)], capture_output=True, text=True)
assert run.stderr == "" and run.stdout.splitlines() == shown, (run.stderr, run.stdout)
