#!/usr/bin/env python3
"""Compares all that $PROGRAM prints with the spec's steps, done in Python's fractions."""
import os
import sys
import tempfile
from collections import Counter

sys.dont_write_bytecode = True
from support.generators import (as_saved, in_files, make_glaze, rng, with_lost_titles,
                                with_unknown_names)
from support.model import Refusal, check_recipe, expected_lines, expected_warnings
from support.runners import outcome, run_program


def run_joined(files, places):
    *others, last = [as_saved(lines) for lines in files if lines]
    text = "".join(others) + rng.choice([last, last.rstrip()])
    return run_program(["--places", str(places)], input=text)


def run_apart(files, places):
    """Names each file, by its position. It may end in a comment, and with no line break."""
    names = [f"{position}.glaze" for position in range(len(files))]
    with tempfile.TemporaryDirectory(dir=".") as folder:
        for name, lines in zip(names, files):
            text = as_saved(lines)
            with open(os.path.join(folder, name), "wb") as file:
                file.write(rng.choice([text, text.rstrip(), text + "# The end"]).encode())
        return run_program(["--places", str(places), *names], cwd=folder)


def base_titles(lines):
    return [number for number, line in enumerate(lines, 1) if line == "[base]"]


def check_two_bases(files, places):
    """A second base is refused, whether the files are joined or named one by one."""
    titles = [(position, line) for position, lines in enumerate(files) for line in base_titles(lines)]
    if len(titles) < 2:
        return
    (first_file, first_line), (file, line) = titles[:2]
    place = f"{file}.glaze: line {line}" if len(files) > 1 else f"line {line}"
    reason = f"there's already a [base] at line {first_line}"
    if file != first_file:
        reason = f"only one file may have a [base], and {first_file}.glaze already has one"
    assert outcome(run_apart(files, places)) == (1, "", f"glaze: {place}: {reason}\n"), files

    first_line, line = base_titles([line for lines in files for line in lines])[:2]
    message = f"glaze: line {line}: there's already a [base] at line {first_line}\n"
    assert outcome(run_joined(files, places)) == (1, "", message), files


def check(glaze, places):
    """Returns "converted", or the kind of refusal."""
    files = in_files(glaze)
    run = run_joined(files, places)
    assert outcome(run_apart(files, places)) == outcome(run), str(files)[:2000]
    check_two_bases(in_files(glaze, base_in_pieces=True), places)
    context = f"{str(files)[:2000]}\n{run.stdout[:2000]}\n{run.stderr[:2000]}"
    try:
        check_recipe(glaze)
    except Refusal as refusal:
        kind, message = refusal.args
        assert outcome(run) == (1, "", f"glaze: {message}\n"), context
        return kind
    assert run.returncode == 0, context
    expected = expected_lines(glaze, places)
    assert [" ".join(line.split()) for line in run.stdout.splitlines()] == expected, context
    assert run.stderr.splitlines() == expected_warnings(glaze), context
    return "converted"


def small_glaze():
    return make_glaze(rng.randint(1, 8), rng.randint(1, 5), rng.randint(0, 8), rng.randint(0, 3))


def main():
    converted = sum(check(small_glaze(), rng.randint(0, 18)) == "converted" for _ in range(300))
    assert 100 < converted < 280, f"{converted} of 300 converted, so one outcome is hardly tried"

    # A short base often leaves an unknown name for the additions alone.
    outcomes = Counter(check(with_unknown_names(make_glaze(4, 5, 2, 3)), 3) for _ in range(900))
    assert outcomes.keys() == {
        "converted",
        "no flux",
        "unknown ingredient in the base",
        "unknown oxide in the base",
        "unknown ingredient in the additions",
        "unknown oxide in the additions",
    }, outcomes
    assert min(outcomes.values()) >= 5, f"an outcome is hardly tried: {outcomes}"

    # If the recipe uses an analysis that has a line under a lost title, that's an unknown oxide.
    outcomes = Counter(check(with_lost_titles(make_glaze(4, 5, 2, 1)), 3) for _ in range(200))
    assert outcomes.keys() == {
        "converted",
        "no flux",
        "unknown oxide in the base",
        "unknown oxide in the additions",
        "lost title",
    }, outcomes
    assert outcomes["lost title"] >= 20, f"a lost title is hardly tried: {outcomes}"

    # Far more than any studio has.
    assert check(make_glaze(200, 5000, 20_000, 200), 18) == "converted"


if __name__ == "__main__":
    main()
