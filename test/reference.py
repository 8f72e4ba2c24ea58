#!/usr/bin/env python3
"""Compares every digit that $PROGRAM prints with the spec's steps, done in Python's fractions."""
import os
import random
import subprocess
from collections import namedtuple
from fractions import Fraction

Oxide = namedtuple("Oxide", "molar_mass is_flux")
Ingredient = namedtuple("Ingredient", "basis loss percentages")
Glaze = namedtuple("Glaze", "oxides ingredients base additions")

rng = random.Random(1)


def number(most):
    """Returns a decimal from 0 to `most`, as text. It's often at an end of that range."""
    anywhere = f"{rng.randrange(most)}.{rng.randrange(10**9):09}".rstrip("0").rstrip(".")
    return rng.choice(["0", "0.000000001", str(most)] + [anywhere] * 5)


def make_glaze(oxide_count, ingredient_count, base_count, addition_count):
    oxides = {
        f"O{i}": Oxide(f"{rng.randint(1, 300)}.{rng.randrange(10**9):09}", rng.random() < 0.5)
        for i in range(oxide_count)
    }
    ingredients = {}
    for i in range(ingredient_count):
        listed = rng.sample(list(oxides), rng.randint(0, min(oxide_count, 12)))
        percentages = {oxide: number(100) for oxide in listed}
        ingredients[f"Frit #{i}"] = Ingredient(rng.choice(["raw", "fired"]), number(100), percentages)

    def portions(count):
        names = rng.choices(list(ingredients), k=count)
        return [(name, number(rng.choice([100, 9 * 10**9]))) for name in names]

    return Glaze(oxides, ingredients, portions(base_count), portions(addition_count))


def recipe_file(glaze):
    lines = ["[oxides]"]
    for name, oxide in glaze.oxides.items():
        lines.append(f"{name} = {oxide.molar_mass} {'flux' if oxide.is_flux else 'non-flux'}")
    for name, ingredient in glaze.ingredients.items():
        lines += [f"[ingredient {name}]", f"basis = {ingredient.basis}", f"loss = {ingredient.loss}"]
        lines += [f"{oxide} = {percent}" for oxide, percent in ingredient.percentages.items()]
    for title, portions in [("base", glaze.base), ("additions", glaze.additions)]:
        lines += [f"[{title}]"] + [f"{name} = {weight}" for name, weight in portions]
    return "\n".join(lines)


def moles(glaze, portions):
    totals = dict.fromkeys(glaze.oxides, Fraction(0))
    for name, weight in portions:
        ingredient = glaze.ingredients[name]
        weight = Fraction(weight)
        if ingredient.basis == "fired":
            weight -= weight * Fraction(ingredient.loss) / 100
        for oxide, percent in ingredient.percentages.items():
            totals[oxide] += weight * Fraction(percent) / 100 / Fraction(glaze.oxides[oxide].molar_mass)
    return totals


def rounded(value, places):
    whole, part = divmod(int(value * 10**places + Fraction(1, 2)), 10**places)
    return f"{whole}.{part:0{places}}" if places else str(whole)


def expected_lines(glaze, places):
    """Returns the report without its padding, or None if the base has no flux."""
    base = moles(glaze, glaze.base)
    flux = sum(count for oxide, count in base.items() if glaze.oxides[oxide].is_flux)
    if flux == 0:
        return None

    def table(totals):
        rows = [
            f"{oxide} {rounded(count / flux, places)}{mark}"
            for is_flux, mark in [(True, " flux"), (False, "")]
            for oxide, count in totals.items()
            if count and glaze.oxides[oxide].is_flux == is_flux
        ]
        return rows or ["no oxides"]

    lines = ["Unity formula, in moles"] + table(base)
    for name, weight in glaze.additions:
        lines += ["", f"Addition: {name} (weight {weight}), in moles per mole of base flux"]
        lines += table(moles(glaze, [(name, weight)]))
    return lines


def check(glaze, places):
    """Returns whether the glaze has a formula."""
    text = recipe_file(glaze)
    command = [os.environ["PROGRAM"], "--places", str(places)]
    run = subprocess.run(command, input=text, capture_output=True, text=True, timeout=60)
    context = f"{text[:2000]}\n{run.stdout[:2000]}\n{run.stderr[:2000]}"
    expected = expected_lines(glaze, places)
    if expected is None:
        assert (run.returncode, run.stdout) == (1, "") and "no flux" in run.stderr, context
        return False
    assert run.returncode == 0, context
    assert [" ".join(line.split()) for line in run.stdout.splitlines()] == expected, context
    return True


converted = 0
for _ in range(300):
    small = make_glaze(rng.randint(1, 8), rng.randint(1, 5), rng.randint(0, 8), rng.randint(0, 3))
    converted += check(small, rng.randint(0, 18))
assert 100 < converted < 280, f"{converted} of 300 converted, so one outcome is hardly tried"

# Far more than any studio has.
assert check(make_glaze(200, 5000, 20_000, 200), 18)
