#!/usr/bin/env python3
"""Compares the recipes that $PROGRAM reworks with the best of every choice of ingredients."""
import sys
from collections import Counter
from fractions import Fraction
from itertools import combinations
from pathlib import Path

sys.dont_write_bytecode = True
from support.generators import make_glaze, rng, text_of, with_unknown_names
from support.model import (Glaze, Ingredient, Oxide, Refusal, check_names, check_recipe,
                           expected_lines, expected_warnings, flux_of, moles, rounded, short,
                           total_of, weight_of)
from support.runners import outcome, run_program, run_rework, timed_rework

LARGEST_WEIGHT = Fraction(2**63 - 1, 10**9)


def formula_of(glaze, portions):
    flux = flux_of(glaze, portions)
    return {oxide: count / flux for oxide, count in moles(glaze, portions).items()}


def dot(one, other):
    return sum(a * b for a, b in zip(one, other))


def solve(rows):
    """Returns the one solution of some equations, each ending in its right-hand side, or None."""
    rows = [list(map(Fraction, row)) for row in rows]
    for at in range(len(rows)):
        rows[at:] = sorted(rows[at:], key=lambda row: row[at] == 0)
        if rows[at][at] == 0:
            return None
        solved = [entry / rows[at][at] for entry in rows[at]]
        rows = [[a - row[at] * b for a, b in zip(row, solved)] for row in rows]
        rows[at] = solved
    return [row[-1] for row in rows]


def best_weights(glaze, names, subsets):
    """Finds the closest mix of each subset by a Lagrange multiplier, and returns the best of those.

    The mix that wins a tie has no ingredient that its others could replace. So it's the only closest
    mix of just those ingredients, and the subsets that have several can be passed over.
    """
    old = list(formula_of(glaze, glaze.base).values())
    columns = {name: list(moles(glaze, [(name, 1)]).values()) for name in names}
    fluxes = {name: flux_of(glaze, [(name, 1)]) for name in names}
    mixes = []
    for subset in subsets:
        rows = [
            [dot(columns[a], columns[b]) for b in subset] + [fluxes[a], dot(columns[a], old)]
            for a in subset
        ]
        answer = solve(rows + [[fluxes[name] for name in subset] + [0, 1]])
        if answer and min(answer[:-1]) >= 0:
            mix = dict.fromkeys(names, 0) | dict(zip(subset, answer))
            new = formula_of(glaze, mix.items()).values()
            distance = sum((a - b) ** 2 for a, b in zip(new, old))
            mixes.append((distance, tuple(mix.values())[::-1]))
    distance, weights = min(mixes)
    is_tied = len({mix for mix in mixes if mix[0] == distance}) > 1
    return [weight * flux_of(glaze, glaze.base) for weight in weights[::-1]], is_tied


def every_subset(names):
    return [subset for size in range(len(names)) for subset in combinations(names, size + 1)]


def weighed(glaze):
    """Returns the ingredients whose base lines total more than 0, in order."""
    totals = Counter()
    for name, weight in glaze.base:
        totals[name] += Fraction(weight)
    return [name for name, total in totals.items() if total > 0]


def listed(glaze, without, with_):
    """Returns the list to choose from, or raises a Refusal."""
    base = [name for name, _ in glaze.base]
    for name in without:
        if name not in base:
            raise Refusal("not in the base", f'"{name}" can\'t be left out, since it isn\'t in the base')
        if name in with_:
            raise Refusal("out and in", f'"{name}" can\'t be both left out and brought in')
    staying = [name for name in weighed(glaze) if name not in without]
    names = list(dict.fromkeys(staying + with_))
    check_names(glaze, [(name, 1) for name in names], "list")
    if len(names) > 16:
        message = f"there are {len(names)} ingredients to choose from, and 16 is the most"
        raise Refusal("too many", message)
    if flux_of(glaze, [(name, 1) for name in names]) == 0:
        raise Refusal("no flux listed", "the ingredients to choose from have no flux")
    return names


def rounded_base(glaze, names, weights, places):
    base = [(name, rounded(weight, min(places, 9))) for name, weight in zip(names, weights)]
    base = [(name, weight) for name, weight in base if Fraction(weight)]
    if flux_of(glaze, base) == 0:
        raise Refusal("rounded away", "the new base has no flux once its weights are rounded")
    for name, weight in base:
        if Fraction(weight) > LARGEST_WEIGHT:
            raise Refusal("too heavy", f'the new weight of "{name}" is too large for a recipe file')
    return base


def kept_additions(glaze, base):
    """Returns each addition as it's written for the new base, or raises a Refusal."""
    additions = []
    for name, quantity in glaze.additions:
        weight = weight_of(quantity, total_of(glaze.base))
        ways = [(weight, ""), (100 * weight / total_of(base), "%")]
        exact = [short(n) + sign for n, sign in ways if Fraction(short(n)) == n <= LARGEST_WEIGHT]
        if not exact:
            raise Refusal("weight not kept", f'the addition "{name}" has to keep its weight, but'
                          " that's too large or has too many decimals for a recipe file, so give it"
                          " as a weight in place of a percentage")
        additions.append((name, exact[0]))
    return additions


def expected_outcome(glaze, names, base, additions, places):
    lines = ["[base]", *(f"{name} = {short(Fraction(weight))}" for name, weight in base), ""]
    if additions:
        lines += ["[additions]", *(f"{name} = {quantity}" for name, quantity in additions), ""]

    warnings = expected_warnings(glaze._replace(base=glaze.base + [(name, 1) for name in names]))
    warnings += [
        f'glaze: warning: "{name}" is no longer in the base'
        for name in names
        if name in weighed(glaze) and name not in dict(base)
    ]
    old, new = formula_of(glaze, glaze.base), formula_of(glaze, base)
    rows = []
    for oxide in sorted(glaze.oxides, key=lambda oxide: not glaze.oxides[oxide].is_flux):
        change = new[oxide] - old[oxide]
        size = rounded(abs(change), places)
        signed = ("-" if change < 0 and Fraction(size) else "+") + size
        if old[oxide] or new[oxide]:
            rows.append([oxide, rounded(old[oxide], places), rounded(new[oxide], places), signed])
        if abs(change) > Fraction(5, 100):
            warnings.append(f"glaze: warning: {oxide} changes by {signed}")

    lines.append("# Unity formula, in moles: old, new, change")
    widths = [max(map(len, column)) for column in zip(*rows)]
    for oxide, *numbers in rows:
        cells = [oxide.ljust(widths[0])] + [n.rjust(width) for n, width in zip(numbers, widths[1:])]
        lines.append("#   " + "  ".join(cells + ["flux"] * glaze.oxides[oxide].is_flux))
    return 0, "".join(line + "\n" for line in lines), "".join(line + "\n" for line in warnings)


def check_read_back(glaze, base, additions, printed, places):
    lines = text_of(glaze._replace(base=[], additions=[])).splitlines()
    Path("materials").write_text("\n".join(line for line in lines if line != "[base]"))
    Path("printed").write_text(printed)
    tables = run_program(["--places", str(places), "materials", "printed"]).stdout.splitlines()
    expected = expected_lines(glaze._replace(base=base, additions=additions), places)
    assert [" ".join(line.split()) for line in tables] == expected, printed


def check(glaze, without, with_, places, subsets=every_subset):
    """Returns "reworked", "tied", or the kind of refusal."""
    run = run_rework(glaze, without, with_, places)
    context = f"{str(glaze)[:3000]}\n{without} {with_}\n{run.stdout[:2000]}\n{run.stderr[:2000]}"
    try:
        check_recipe(glaze)
        names = listed(glaze, without, with_)
        weights, is_tied = best_weights(glaze, names, subsets(names))
        base = rounded_base(glaze, names, weights, places)
        additions = kept_additions(glaze, base)
    except Refusal as refusal:
        kind, message = refusal.args
        assert outcome(run) == (1, "", f"glaze: {message}\n"), context
        return kind
    assert outcome(run) == expected_outcome(glaze, names, base, additions, places), context
    check_read_back(glaze, base, additions, run.stdout, places)
    return "tied" if is_tied else "reworked"


def check_any_swap(glaze, names):
    base = [name for name, _ in glaze.base]
    without = rng.choices(rng.choice([base] * 9 + [names]), k=rng.randint(0, 2))
    others = [name for name in names if name not in without or rng.random() < 0.1]
    with_ = rng.choices(others, k=rng.randint(0 if without else 1, 6))
    return check(glaze, without, with_, rng.choice([0, 3, rng.randint(0, 18)]))


def glaze_with_ties():
    """With few oxides and round numbers, many ingredients are alike, or are mixes of others."""
    oxides = {f"O{i}": Oxide(rng.choice(["20", "40"]), i < 2) for i in range(rng.randint(2, 4))}
    ingredients = {
        f"Frit {i}": Ingredient(
            "fired", rng.choice(["0", "50"]), {o: rng.choice(["0", "0", "25", "50"]) for o in oxides}
        )
        for i in range(7)
    }
    base = [(name, str(rng.randint(0, 4) * 10)) for name in rng.choices(list(ingredients), k=4)]
    added = rng.choices(["2.5", "2.5%", "150 %", "0.000000001%"], [3, 3, 3, 1], k=rng.randint(0, 2))
    return Glaze(oxides, ingredients, base, [("Frit 0", quantity) for quantity in added])


def check_drawn_swaps():
    outcomes = Counter()
    for _ in range(250):
        glaze = glaze_with_ties()
        outcomes[check_any_swap(glaze, list(glaze.ingredients))] += 1
        glaze = make_glaze(rng.randint(1, 6), 6, rng.randint(1, 4), rng.randint(0, 2))
        names = list(glaze.ingredients)
        outcomes[check_any_swap(glaze, names)] += 1
        glaze = make_glaze(3, 6, 2, 1)
        outcomes[check_any_swap(with_unknown_names(glaze), list(glaze.ingredients))] += 1

    # An unknown name is seldom left for the additions or the list alone, unless the base is one line.
    for _ in range(400):
        glaze = make_glaze(3, 6, 1, 1)
        outcomes[check_any_swap(with_unknown_names(glaze), list(glaze.ingredients))] += 1

    assert outcomes.keys() == {
        "reworked",
        "tied",
        "no flux",
        "unknown ingredient in the base",
        "unknown oxide in the base",
        "unknown ingredient in the additions",
        "unknown oxide in the additions",
        "not in the base",
        "out and in",
        "unknown ingredient in the list",
        "unknown oxide in the list",
        "no flux listed",
        "rounded away",
        "too heavy",
        "weight not kept",
    }, outcomes
    assert outcomes["tied"] >= 50, f"ties are hardly tried: {outcomes}"


def long_number(most):
    return f"{rng.randrange(most)}.{rng.randrange(1, 10**9):09}"


def check_largest(heaviest_oxide, base_count, unused_oxides=0):
    """Chooses among 16 ingredients that each have all 20 oxides, with every digit in use."""
    oxides = {f"O{i}": Oxide(long_number(heaviest_oxide), i % 2 == 0) for i in range(20)}
    ingredients = {
        f"Frit {i}": Ingredient("fired", long_number(20), {o: long_number(10) for o in oxides})
        for i in range(17)
    }
    oxides |= {f"U{i}": Oxide(long_number(300), i % 2 == 0) for i in range(unused_oxides)}
    names = list(ingredients)
    base = [(names[i % 17], long_number(100)) for i in range(base_count)]
    glaze = Glaze(oxides, ingredients, base, [])
    run, seconds = timed_rework(glaze, names[:1], names[1:], 9)
    assert seconds < 5, "it should take a few seconds at most"

    # There are too many subsets to try. But if the printed one isn't best, one more would improve it.
    chosen = [name for name in names if f"\n{name} = " in run.stdout]
    subsets = [chosen] + [chosen + [name] for name in names[1:] if name not in chosen]
    assert check(glaze, names[:1], names[1:], 9, lambda _: subsets) in ["reworked", "tied"]
    assert check(glaze, [], names, 9) == "too many"


def main():
    check_drawn_swaps()
    check_largest(300, 1)
    check_largest(300, 2000)
    check_largest(9 * 10**9, 17)
    check_largest(300, 17, unused_oxides=300)


if __name__ == "__main__":
    main()
