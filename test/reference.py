#!/usr/bin/env python3
"""Compares all that $PROGRAM prints with the spec's steps, done in Python's fractions."""
import os
import random
import subprocess
import tempfile
from collections import Counter, namedtuple
from decimal import Decimal
from fractions import Fraction

Oxide = namedtuple("Oxide", "molar_mass is_flux")
Ingredient = namedtuple("Ingredient", "basis loss percentages")
Glaze = namedtuple("Glaze", "oxides ingredients base additions")

rng = random.Random(1)


def number(most):
    """Returns a decimal from 0 to `most`, as text. It's often at an end of that range."""
    anywhere = f"{rng.randrange(most)}.{rng.randrange(10**9):09}".rstrip("0").rstrip(".")
    return rng.choice(["0", "0.000000001", str(most)] + [anywhere] * 5)


def make_glaze(oxide_count, ingredient_count, base_count, addition_count):
    oxides = {
        f"O{i}": Oxide(f"{rng.randint(1, 300)}.{rng.randrange(10**9):09}", rng.random() < 0.5)
        for i in range(oxide_count)
    }
    ingredients = {}
    for i in range(ingredient_count):
        listed = rng.sample(list(oxides), rng.randint(0, min(oxide_count, 12)))
        percentages = {oxide: number(100) for oxide in listed}
        name = rng.choice([f"Frit #{i}", f"#{i} Tile"])
        ingredients[name] = Ingredient(rng.choice(["raw", "fired"]), number(100), percentages)

    def portions(count):
        names = rng.choices(list(ingredients), k=count)
        return [(name, number(rng.choice([100, 9 * 10**9]))) for name in names]

    additions = [(name, n + rng.choice(["", "", "%", " %"])) for name, n in portions(addition_count)]
    return Glaze(oxides, ingredients, portions(base_count), additions)


def with_unknown_names(glaze):
    """Returns the glaze with some of its catalog left out."""
    def some_of(named):
        return {name: value for name, value in named.items() if rng.random() < 0.8}

    return glaze._replace(oxides=some_of(glaze.oxides), ingredients=some_of(glaze.ingredients))


def with_lost_titles(glaze):
    """Returns the glaze with some ingredients' names among the oxides of its analyses."""
    names = list(glaze.ingredients)
    ingredients = dict(glaze.ingredients)
    for name in rng.choices(names, k=rng.randint(1, 2)):
        strays = {listed: number(100) for listed in rng.choices(names, k=rng.randint(1, 2))}
        percentages = ingredients[name].percentages | strays
        ingredients[name] = ingredients[name]._replace(percentages=percentages)
    also_an_oxide = {rng.choice(names): Oxide("80", True)}
    return glaze._replace(oxides=glaze.oxides | also_an_oxide, ingredients=ingredients)


def in_pieces(title, lines):
    """Returns the lines as one to three sections with the same title."""
    cuts = sorted(rng.randint(0, len(lines)) for _ in range(rng.randint(0, 2)))
    return [[title] + lines[start:end] for start, end in zip([0] + cuts, cuts + [len(lines)])]


def as_saved(lines):
    """Returns a file as some editor might write it."""
    ending = rng.choice(["\n", "\r\n"])
    return rng.choice(["", "\ufeff"]) + "".join(line + ending for line in lines)


def in_files(glaze, base_in_pieces=False):
    """Returns the glaze as one or more files, each a list of lines.

    It mixes up the sections, but keeps the order within each kind, since the output follows it.
    """
    oxides = [
        f"{name} = {oxide.molar_mass} {'flux' if oxide.is_flux else 'non-flux'}"
        for name, oxide in glaze.oxides.items()
    ]
    ingredients = []
    for name, ingredient in glaze.ingredients.items():
        lines = [f"{oxide} = {percent}" for oxide, percent in ingredient.percentages.items()]
        for line in [f"basis = {ingredient.basis}", f"loss = {ingredient.loss}"]:
            lines.insert(rng.randint(0, len(lines)), line)
        ingredients.append([f"[ingredient {name}]"] + lines)
    base = [f"{name} = {weight}" for name, weight in glaze.base]
    additions = [f"{name} = {quantity}" for name, quantity in glaze.additions]
    kinds = [
        in_pieces("[oxides]", oxides),
        ingredients,
        in_pieces("[base]", base) if base_in_pieces else [["[base]"] + base],
        in_pieces("[additions]", additions),
    ]

    files = [[]]
    while any(kinds):
        if rng.random() < 0.2:
            files.append([])
        for line in rng.choice([kind for kind in kinds if kind]).pop(0):
            files[-1] += rng.choice([[line]] * 8 + [["", line], [f"# {line}", line]])
    return files


def run_program(arguments, **options):
    command = [os.environ["PROGRAM"], *arguments]
    return subprocess.run(command, capture_output=True, encoding="utf-8", timeout=60, **options)


def run_joined(files, places):
    *others, last = [as_saved(lines) for lines in files if lines]
    text = "".join(others) + rng.choice([last, last.rstrip()])
    return run_program(["--places", str(places)], input=text)


def run_apart(files, places):
    """Names each file, by its position. It may end in a comment, and with no line break."""
    names = [f"{position}.glaze" for position in range(len(files))]
    with tempfile.TemporaryDirectory(dir=".") as folder:
        for name, lines in zip(names, files):
            text = as_saved(lines)
            with open(os.path.join(folder, name), "wb") as file:
                file.write(rng.choice([text, text.rstrip(), text + "# The end"]).encode())
        return run_program(["--places", str(places), *names], cwd=folder)


def base_titles(lines):
    return [number for number, line in enumerate(lines, 1) if line == "[base]"]


def check_two_bases(files, places):
    """A second base is refused, whether the files are joined or named one by one."""
    titles = [(position, line) for position, lines in enumerate(files) for line in base_titles(lines)]
    if len(titles) < 2:
        return
    (first_file, first_line), (file, line) = titles[:2]
    place = f"{file}.glaze: line {line}" if len(files) > 1 else f"line {line}"
    reason = f"there's already a [base] at line {first_line}"
    if file != first_file:
        reason = f"only one file may have a [base], and {first_file}.glaze already has one"
    assert outcome(run_apart(files, places)) == (1, "", f"glaze: {place}: {reason}\n"), files

    first_line, line = base_titles([line for lines in files for line in lines])[:2]
    message = f"glaze: line {line}: there's already a [base] at line {first_line}\n"
    assert outcome(run_joined(files, places)) == (1, "", message), files


def outcome(result):
    return result.returncode, result.stdout, result.stderr


def moles(glaze, portions):
    totals = dict.fromkeys(glaze.oxides, Fraction(0))
    for name, weight in portions:
        ingredient = glaze.ingredients[name]
        weight = Fraction(weight)
        if ingredient.basis == "fired":
            weight -= weight * Fraction(ingredient.loss) / 100
        for oxide, percent in ingredient.percentages.items():
            totals[oxide] += weight * Fraction(percent) / 100 / Fraction(glaze.oxides[oxide].molar_mass)
    return totals


def rounded(value, places):
    whole, part = divmod(int(value * 10**places + Fraction(1, 2)), 10**places)
    return f"{whole}.{part:0{places}}" if places else str(whole)


def short(value):
    return rounded(value, 9).rstrip("0").rstrip(".")


def total_of(base):
    return sum(Fraction(weight) for _, weight in base)


def weight_of(quantity, base_total):
    """Returns the exact weight that an addition's line stands for."""
    return Fraction(quantity[:-1]) * base_total / 100 if quantity.endswith("%") else Fraction(quantity)


class Refusal(Exception):
    """Holds the kind of refusal, and its message."""


def check_names(glaze, portions, part):
    for name, _ in portions:
        if name not in glaze.ingredients:
            raise Refusal(f"unknown ingredient in the {part}", f'unknown ingredient "{name}"')
        for oxide in glaze.ingredients[name].percentages:
            if oxide not in glaze.oxides:
                message = f'"{name}" lists the oxide "{oxide}", which has no molar mass'
                raise Refusal(f"unknown oxide in the {part}", message)


def expected_lines(glaze, places):
    """Returns the report without its padding, or raises a Refusal."""
    check_names(glaze, glaze.base, "base")
    base = moles(glaze, glaze.base)
    flux = sum(count for oxide, count in base.items() if glaze.oxides[oxide].is_flux)
    if flux == 0:
        message = "the base recipe has no flux, so it can't be scaled to one mole of flux"
        raise Refusal("no flux", message)
    check_names(glaze, glaze.additions, "additions")
    for name, ingredient in glaze.ingredients.items():
        for listed in ingredient.percentages:
            if listed in glaze.ingredients and listed not in glaze.oxides:
                message = f'"{name}" lists the ingredient "{listed}" as an oxide'
                raise Refusal("lost title", f"{message}, so a title may be missing")

    def table(totals):
        rows = [
            f"{oxide} {rounded(count / flux, places)}{mark}"
            for is_flux, mark in [(True, " flux"), (False, "")]
            for oxide, count in totals.items()
            if count and glaze.oxides[oxide].is_flux == is_flux
        ]
        return rows or ["no oxides"]

    lines = ["Unity formula, in moles"] + table(base)
    base_total = total_of(glaze.base)
    for name, quantity in glaze.additions:
        weight = weight_of(quantity, base_total)
        share = f"{quantity.rstrip(' %')}% of base, " if quantity.endswith("%") else ""
        lines += ["", f"Addition: {name} ({share}weight {short(weight)}), in moles per mole of base flux"]
        lines += table(moles(glaze, [(name, weight)]))
    return lines


def expected_warnings(glaze):
    used = {name for name, _ in glaze.base + glaze.additions}
    lines = []
    for name, ingredient in glaze.ingredients.items():
        total = sum(map(Decimal, ingredient.percentages.values()), Decimal(0))
        parts = "fired percentages"
        if ingredient.basis == "raw":
            total += Decimal(ingredient.loss)
            parts = "raw percentages and loss"
        if name in used and not 98 <= total <= 102:
            doubt = f'the {parts} of "{name}" total {total.normalize():f}%'
            lines.append(f"glaze: warning: {doubt}, so check them and its basis")
    return lines


def check(glaze, places):
    """Returns "converted", or the kind of refusal."""
    files = in_files(glaze)
    run = run_joined(files, places)
    assert outcome(run_apart(files, places)) == outcome(run), str(files)[:2000]
    check_two_bases(in_files(glaze, base_in_pieces=True), places)
    context = f"{str(files)[:2000]}\n{run.stdout[:2000]}\n{run.stderr[:2000]}"
    try:
        expected = expected_lines(glaze, places)
    except Refusal as refusal:
        kind, message = refusal.args
        assert outcome(run) == (1, "", f"glaze: {message}\n"), context
        return kind
    assert run.returncode == 0, context
    assert [" ".join(line.split()) for line in run.stdout.splitlines()] == expected, context
    assert run.stderr.splitlines() == expected_warnings(glaze), context
    return "converted"


def small_glaze():
    return make_glaze(rng.randint(1, 8), rng.randint(1, 5), rng.randint(0, 8), rng.randint(0, 3))


if __name__ == "__main__":
    converted = sum(check(small_glaze(), rng.randint(0, 18)) == "converted" for _ in range(300))
    assert 100 < converted < 280, f"{converted} of 300 converted, so one outcome is hardly tried"

    # A short base often leaves an unknown name for the additions alone.
    outcomes = Counter(check(with_unknown_names(make_glaze(4, 5, 2, 3)), 3) for _ in range(900))
    assert len(outcomes) == 6 and min(outcomes.values()) >= 5, f"an outcome is hardly tried: {outcomes}"

    outcomes = Counter(check(with_lost_titles(make_glaze(4, 5, 2, 1)), 3) for _ in range(200))
    assert len(outcomes) == 5 and outcomes["lost title"] >= 20, f"an outcome is hardly tried: {outcomes}"

    # Far more than any studio has.
    assert check(make_glaze(200, 5000, 20_000, 200), 18) == "converted"
