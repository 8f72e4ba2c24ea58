"""Draws glazes, and the files that give them. Every run draws the same ones."""
import random

from .model import Glaze, Ingredient, Oxide

rng = random.Random(1)


def number(most):
    """Returns a decimal from 0 to `most`, as text. It's often at an end of that range."""
    anywhere = f"{rng.randrange(most)}.{rng.randrange(10**9):09}".rstrip("0").rstrip(".")
    return rng.choice(["0", "0.000000001", str(most)] + [anywhere] * 5)


def make_glaze(oxide_count, ingredient_count, base_count, addition_count):
    oxides = {
        f"O{i}": Oxide(f"{rng.randint(1, 300)}.{rng.randrange(10**9):09}", rng.random() < 0.5)
        for i in range(oxide_count)
    }
    ingredients = {}
    for i in range(ingredient_count):
        listed = rng.sample(list(oxides), rng.randint(0, min(oxide_count, 12)))
        percentages = {oxide: number(100) for oxide in listed}
        name = rng.choice([f"Frit #{i}", f"#{i} Tile"])
        ingredients[name] = Ingredient(rng.choice(["raw", "fired"]), number(100), percentages)

    def portions(count):
        names = rng.choices(list(ingredients), k=count)
        return [(name, number(rng.choice([100, 9 * 10**9]))) for name in names]

    additions = [(name, n + rng.choice(["", "", "%", " %"])) for name, n in portions(addition_count)]
    return Glaze(oxides, ingredients, portions(base_count), additions)


def with_unknown_names(glaze):
    """Returns the glaze with some of its catalog left out."""
    def some_of(named):
        return {name: value for name, value in named.items() if rng.random() < 0.8}

    return glaze._replace(oxides=some_of(glaze.oxides), ingredients=some_of(glaze.ingredients))


def with_lost_titles(glaze):
    """Returns the glaze with some ingredients' names among the oxides of its analyses."""
    names = list(glaze.ingredients)
    ingredients = dict(glaze.ingredients)
    for name in rng.choices(names, k=rng.randint(1, 2)):
        misplaced = {listed: number(100) for listed in rng.choices(names, k=rng.randint(1, 2))}
        percentages = ingredients[name].percentages | misplaced
        ingredients[name] = ingredients[name]._replace(percentages=percentages)
    also_an_oxide = {rng.choice(names): Oxide("80", True)}
    return glaze._replace(oxides=glaze.oxides | also_an_oxide, ingredients=ingredients)


def in_pieces(title, lines):
    """Returns the lines as one to three sections with the same title."""
    cuts = sorted(rng.randint(0, len(lines)) for _ in range(rng.randint(0, 2)))
    return [[title] + lines[start:end] for start, end in zip([0] + cuts, cuts + [len(lines)])]


def as_saved(lines):
    """Returns a file as some editor might write it."""
    ending = rng.choice(["\n", "\r\n"])
    return rng.choice(["", "\ufeff"]) + "".join(line + ending for line in lines)


def in_files(glaze, base_in_pieces=False):
    """Returns the glaze as one or more files, each a list of lines.

    It mixes up the sections, but keeps the order within each kind, since the output follows it.
    """
    oxides = [
        f"{name} = {oxide.molar_mass} {'flux' if oxide.is_flux else 'non-flux'}"
        for name, oxide in glaze.oxides.items()
    ]
    ingredients = []
    for name, ingredient in glaze.ingredients.items():
        lines = [f"{oxide} = {percent}" for oxide, percent in ingredient.percentages.items()]
        for line in [f"basis = {ingredient.basis}", f"loss = {ingredient.loss}"]:
            lines.insert(rng.randint(0, len(lines)), line)
        ingredients.append([f"[ingredient {name}]"] + lines)
    base = [f"{name} = {weight}" for name, weight in glaze.base]
    additions = [f"{name} = {quantity}" for name, quantity in glaze.additions]
    kinds = [
        in_pieces("[oxides]", oxides),
        ingredients,
        in_pieces("[base]", base) if base_in_pieces else [["[base]"] + base],
        in_pieces("[additions]", additions),
    ]

    files = [[]]
    while any(kinds):
        if rng.random() < 0.2:
            files.append([])
        for line in rng.choice([kind for kind in kinds if kind]).pop(0):
            files[-1] += rng.choice([[line]] * 8 + [["", line], [f"# {line}", line]])
    return files


def text_of(glaze):
    """Returns the glaze as one file."""
    return "\n".join(line for lines in in_files(glaze) for line in lines)
