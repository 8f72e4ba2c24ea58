"""The spec's steps for converting a recipe, done in Python's fractions."""
from collections import namedtuple
from decimal import Decimal
from fractions import Fraction

Oxide = namedtuple("Oxide", "molar_mass is_flux")
Ingredient = namedtuple("Ingredient", "basis loss percentages")
Glaze = namedtuple("Glaze", "oxides ingredients base additions")


def moles(glaze, portions):
    totals = dict.fromkeys(glaze.oxides, Fraction(0))
    for name, weight in portions:
        ingredient = glaze.ingredients[name]
        weight = Fraction(weight)
        if ingredient.basis == "fired":
            weight -= weight * Fraction(ingredient.loss) / 100
        for oxide, percent in ingredient.percentages.items():
            totals[oxide] += weight * Fraction(percent) / 100 / Fraction(glaze.oxides[oxide].molar_mass)
    return totals


def flux_of(glaze, portions):
    return sum(count for oxide, count in moles(glaze, portions).items() if glaze.oxides[oxide].is_flux)


def rounded(value, places):
    whole, part = divmod(int(value * 10**places + Fraction(1, 2)), 10**places)
    return f"{whole}.{part:0{places}}" if places else str(whole)


def short(value):
    return rounded(value, 9).rstrip("0").rstrip(".")


def total_of(base):
    return sum(Fraction(weight) for _, weight in base)


def weight_of(quantity, base_total):
    """Returns the exact weight that an addition's line stands for."""
    return Fraction(quantity[:-1]) * base_total / 100 if quantity.endswith("%") else Fraction(quantity)


class Refusal(Exception):
    """Holds the kind of refusal, and its message."""


def check_names(glaze, portions, part):
    for name, _ in portions:
        if name not in glaze.ingredients:
            raise Refusal(f"unknown ingredient in the {part}", f'unknown ingredient "{name}"')
        for oxide in glaze.ingredients[name].percentages:
            if oxide not in glaze.oxides:
                message = f'"{name}" lists the oxide "{oxide}", which has no molar mass'
                raise Refusal(f"unknown oxide in the {part}", message)


def check_recipe(glaze):
    """Raises the first Refusal that the recipe gets, whatever the options."""
    check_names(glaze, glaze.base, "base")
    if flux_of(glaze, glaze.base) == 0:
        message = "the base recipe has no flux, so it can't be scaled to one mole of flux"
        raise Refusal("no flux", message)
    check_names(glaze, glaze.additions, "additions")
    for name, ingredient in glaze.ingredients.items():
        for listed in ingredient.percentages:
            if listed in glaze.ingredients and listed not in glaze.oxides:
                message = f'"{name}" lists the ingredient "{listed}" as an oxide'
                raise Refusal("lost title", f"{message}, so a title may be missing")


def expected_lines(glaze, places):
    """Returns the report of a recipe that isn't refused, without its padding."""
    flux = flux_of(glaze, glaze.base)

    def table(totals):
        rows = [
            f"{oxide} {rounded(count / flux, places)}{mark}"
            for is_flux, mark in [(True, " flux"), (False, "")]
            for oxide, count in totals.items()
            if count and glaze.oxides[oxide].is_flux == is_flux
        ]
        return rows or ["no oxides"]

    lines = ["Unity formula, in moles"] + table(moles(glaze, glaze.base))
    base_total = total_of(glaze.base)
    for name, quantity in glaze.additions:
        weight = weight_of(quantity, base_total)
        share = f"{quantity.rstrip(' %')}% of base, " if quantity.endswith("%") else ""
        lines += ["", f"Addition: {name} ({share}weight {short(weight)}), in moles per mole of base flux"]
        lines += table(moles(glaze, [(name, weight)]))
    return lines


def expected_warnings(glaze):
    used = {name for name, _ in glaze.base + glaze.additions}
    lines = []
    for name, ingredient in glaze.ingredients.items():
        total = sum(map(Decimal, ingredient.percentages.values()), Decimal(0))
        parts = "fired percentages"
        if ingredient.basis == "raw":
            total += Decimal(ingredient.loss)
            parts = "raw percentages and loss"
        if name in used and not 98 <= total <= 102:
            doubt = f'the {parts} of "{name}" total {total.normalize():f}%'
            lines.append(f"glaze: warning: {doubt}, so check them and its basis")
    return lines
