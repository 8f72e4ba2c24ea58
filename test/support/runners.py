"""Runs and times the built program, $PROGRAM."""
import os
import subprocess

from .generators import text_of


def run_program(arguments, **options):
    command = [os.environ["PROGRAM"], *arguments]
    return subprocess.run(command, capture_output=True, encoding="utf-8", timeout=60, **options)


def run_rework(glaze, without, with_, places):
    options = [f"--without={name}" for name in without] + [f"--with={name}" for name in with_]
    return run_program(["--places", str(places), *options], input=text_of(glaze))


def timed_rework(glaze, without, with_, places):
    """Returns the run, and the seconds of processor time that it took."""
    start = os.times().children_user
    run = run_rework(glaze, without, with_, places)
    return run, os.times().children_user - start


def outcome(result):
    return result.returncode, result.stdout, result.stderr
