"""Runs the built program, $PROGRAM, and compares its answers with a slow model's."""
import collections
import concurrent.futures
import itertools
import os
import subprocess

from model import DECLARED


def prefer_options(archive):
    return [word for prefix in archive.prefixes for word in ("--prefer", prefix)]


def compare(arguments, listing, expected):
    """Returns what kinds of thing the run showed."""
    command = [os.environ["PROGRAM"], *arguments, "--calendars", "calendars.csv", "-"]
    done = subprocess.run(command, input="\n".join(listing), capture_output=True, encoding="utf-8")
    exit_code, out, err = expected
    for got, wanted in ((done.stdout.splitlines(), out), (done.stderr.splitlines(), err)):
        assert got == wanted, (arguments, next(pair for pair in itertools.zip_longest(got, wanted) if pair[0] != pair[1]))
    assert done.returncode == exit_code, (arguments, done.returncode)
    return {f"{arguments[0]} {shown}" for shown in [exit_code, *(line.split(":")[0] for line in out + err)]}


def write_calendars():
    with open("calendars.csv", "w") as declarations:
        declarations.write("model,calendar\n" + "".join(f"{model},{name}\n" for model, name in DECLARED.items()))


def try_seeds(try_seed, count):
    """Tries the seeds side by side, and returns how many of them showed each kind of thing."""
    write_calendars()
    reached = collections.Counter()
    with concurrent.futures.ProcessPoolExecutor(max_workers=4) as pool:
        for seed, trial in enumerate([pool.submit(try_seed, seed) for seed in range(count)]):
            print("seed", seed)
            reached.update(trial.result())
    return reached
