import ./catalog { Percent }
import ./doses { Dose }
import ./glaze { Portion }

const whiting = Portion { ingredient: "Whiting", weight: 1 }

fn doubts_about(
  basis: Basis,
  lime: Percent,
  recipe: Recipe = Recipe { base: [whiting] },
) -> List<Text> {
  ingredient = Ingredient { basis, loss: 44, percentages: Map.of_pairs([("CaO", lime)]) }
  catalog = Catalog { oxides: Map(), ingredients: Map.of_pairs([("Whiting", ingredient)]) }
  find(catalog, recipe).map(doubt => "{doubt}")
}

test "an analysis within two points of 100% raises no doubt" {
  expect doubts_about(:raw, each(54, 56, 58)).is_empty()
  expect doubts_about(:fired, each(98, 100)).is_empty()
  expect doubts_about(:raw, each(53.99, 58.01)).size == 1
}

test "the wrong basis is pointed out, either way round" {
  expect doubts_about(:raw, 100)
    == [`the raw percentages and loss of "Whiting" total 144%, so check them and its basis`]
  expect doubts_about(:fired, 56)
    == [`the fired percentages of "Whiting" total 56%, so check them and its basis`]
}

test "an ingredient is doubted once, and only if the recipe uses it" {
  expect doubts_about(:fired, 56, Recipe { base: [] }).is_empty()
  added = Dose { ingredient: "Whiting", quantity: each(:weight(1), :percent_of_base(1)) }
  expect doubts_about(:fired, 56, Recipe { base: [], additions: [added, added] }).size == 1
}

test "every doubtful ingredient is pointed out, in the catalog's order" {
  sound = Ingredient { basis: :raw, loss: 44, percentages: Map.of_pairs([("CaO", 56)]) }
  doubtful = Ingredient { ..sound, basis: :fired }
  ingredients: Map<Text, Ingredient> = Map.of_pairs([
    ("Chalk", doubtful),
    ("Unused", doubtful),
    ("Whiting", sound),
    ("Marble", doubtful),
    ("Shell", doubtful),
  ])
  recipe = Recipe {
    base: [
      Portion { ingredient: "Shell", weight: 0 },
      whiting,
      Portion { ingredient: "Marble", weight: 1 },
    ],
    additions: [Dose { ingredient: "Chalk", quantity: :weight(1) }],
  }

  expect find(Catalog { oxides: Map(), ingredients }, recipe).map(doubt => doubt.ingredient)
    == ["Chalk", "Marble", "Shell"]
}
