#!/usr/bin/env python3
"""Runs each example in README.md with the built program, $PROGRAM, and compares all that it prints."""
import pathlib
import re
import shutil
import subprocess

PROJECT = pathlib.Path(__file__).resolve().parent.parent

# An example is an indented command after "$ ", and the indented lines below it.
examples = re.findall(r"^    \$ (.*)\n((?:    (?!\$ ).*\n)*)", (PROJECT / "README.md").read_text(), re.MULTILINE)

# Some examples write files, so they run in this script's empty folder.
shutil.copytree(PROJECT / "example", "example")

exit_codes = []
for command, shown in examples:
    done = subprocess.run(command.replace("out/modelcal", '"$PROGRAM"'), shell=True, capture_output=True, text=True)
    expected = re.sub(r"^    ", "", shown, flags=re.MULTILINE)
    errors = "".join(re.findall(r"^passed over: .*\n", expected, re.MULTILINE))
    assert (done.stdout + done.stderr, done.stderr) == (expected, errors), f"{command}\n{done.stdout}{done.stderr}"
    exit_codes.append(done.returncode)

# The check has problems to show, and the others have none.
assert exit_codes == [0, 0, 0, 1, 0, 0, 0, 0], exit_codes
