// Calls the library directly, with no recipe file.
import /src/catalog { Catalog, Ingredient, Oxide }
import /src/glaze { Portion, Recipe }

fn lime_glaze() -> Text {
  whiting = Ingredient { basis: :raw, loss: 43.97, percentages: Map.of_pairs([("CaO", 56.03)]) }
  silica = Ingredient { basis: :raw, loss: 0, percentages: Map.of_pairs([("SiO2", 100)]) }
  catalog = Catalog {
    oxides: Map.of_pairs([
      ("CaO", Oxide { molar_mass: 56.077, is_flux: true }),
      ("SiO2", Oxide { molar_mass: 60.084, is_flux: false }),
    ]),
    ingredients: Map.of_pairs([("Whiting", whiting), ("Silica", silica)]),
  }

  recipe = Recipe {
    base: [
      Portion { ingredient: "Whiting", weight: 40 },
      Portion { ingredient: "Silica", weight: 60 },
    ],
  }

  formula = glaze.convert(catalog, recipe).formula
  formula.map(amount => "{amount.oxide} {amount.moles.to_fixed(2)}").join(", ")
}

expect lime_glaze() == "CaO 1.00, SiO2 2.50"

fn main() { Console.print(lime_glaze()) }
