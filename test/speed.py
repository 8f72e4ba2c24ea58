#!/usr/bin/env python3
"""Times swaps of 16 ingredients that are built to be hard, with their names in several orders."""
import sys

sys.dont_write_bytecode = True
from support.generators import rng
from support.model import Glaze, Ingredient, Oxide
from support.runners import timed_rework

NAMES = [f"F{i}" for i in range(16)]


def staircase():
    """Each ingredient has an oxide of its own, and some of each earlier one's.

    A search that goes by the list's order, or by which has most flux, may try every subset of these.
    """
    oxides = {"CaO": Oxide("56", True)}
    oxides |= {f"O{i}": Oxide(f"60.{rng.randrange(100):09}", False) for i in range(19)}
    own, earlier = rng.choice([(3, 6), (3, 6), (1, 2), (2, 6), (3, 5), (3, 3), (6, 3)])
    flux_step = rng.choice([0, 0, 1, -1])
    ingredients = {}
    for i, name in enumerate(NAMES):
        percentages = {f"O{j}": earlier for j in range(i)} | {f"O{i}": own}
        percentages["CaO"] = f"5.{50 + flux_step * i:09}"
        ingredients[name] = Ingredient("raw", "0", percentages)
    goal = rng.choice([{}, {}, {f"O{i}": rng.randint(0, 5) for i in range(19)}])
    ingredients["Lime"] = Ingredient("raw", "0", {"CaO": "5"} | goal)
    return Glaze(oxides, ingredients, [("Lime", "100")], [])


def check_swap(glaze, names):
    """Returns the lines that are printed, in no particular order."""
    run, seconds = timed_rework(glaze, ["Lime"], names, 3)
    assert run.returncode == 0, f"{names}\n{glaze}\n{run.stderr}"
    assert seconds < 3, f"it took {seconds:.1f} s, and should take a few at most: {names}\n{glaze}"
    return set(run.stdout.splitlines())


def main():
    for _ in range(25):
        glaze = staircase()
        orders = [NAMES, NAMES[::-1], rng.sample(NAMES, 16), rng.sample(NAMES, 16)]

        # None of these is a mix of the others, so there's no tie for the order to settle.
        first, *others = [check_swap(glaze, names) for names in orders]
        assert all(lines == first for lines in others), glaze


if __name__ == "__main__":
    main()
