// Points out analyses that don't add up. That's how a wrong basis shows: fired percentages that are
// marked raw total too much, and raw ones that are marked fired total too little.
//
// They aren't refused, because a true analysis may be partial, or pass 100% if it lists fluorine.

pub module

import ./catalog { Basis, Catalog, Ingredient, Number, short_text }
import ./glaze { Recipe }
import ./portions { is_used }

// Published analyses often miss 100% by a point or so.
const tolerance: Number = 2

pub data Doubt { ingredient: Text, basis: Basis, total: Number }

pub Doubt is Shown {
  fn text(self) -> Text {
    parts = match @basis {
      :raw => "raw percentages and loss"
      :fired => "fired percentages"
    }

    total = short_text(@total)
    "the {parts} of \"{@ingredient}\" total {total}%, so check them and its basis"
  }
}

// Returns a doubt for each ingredient of the recipe whose analysis is far from 100%.
pub fn find(catalog: Catalog, recipe: Recipe) -> List<Doubt> {
  // None is missed, none is made up, and each comes once, in the catalog's order.
  claim result.map(doubt => doubt.ingredient)
    == catalog.ingredients.entry_list()
      .filter(entry => deserves_a_doubt(recipe, entry.key, entry.value))
      .map(entry => entry.key)
  claim every doubt in result {
    catalog.ingredients.get(doubt.ingredient) is some(ingredient)
      and doubt.basis == ingredient.basis
      and doubt.total.units == accounted_for(ingredient)
  }

  about(catalog, recipe.ingredient_names())
}

// Returns a doubt for each of these ingredients whose analysis is far from 100%, in the catalog's
// order.
internal fn about(catalog: Catalog, names: [Text]) -> List<Doubt> {
  used = Set.of(names)
  var doubts = List<Doubt>()
  for name, ingredient in catalog.ingredients {
    total = analysis_total(ingredient)
    if used.has(name) and (total - 100).abs() > tolerance {
      doubts.push(Doubt { ingredient: name, basis: ingredient.basis, total })
    }
  }

  doubts
}

pub spec fn deserves_a_doubt(recipe: Recipe, name: Str, ingredient: Ingredient) -> Bool {
  is_in_recipe(name, recipe) and not 98_000_000_000 <= accounted_for(ingredient) <= 102_000_000_000
}

pub spec fn is_in_recipe(name: Str, recipe: Recipe) -> Bool {
  opaque

  is_used(name, recipe.base) or any dose in recipe.additions { dose.ingredient == name }
}

// How much of the material an analysis accounts for, in billionths of a percent.
pub spec fn accounted_for(ingredient: Ingredient) -> Int {
  loss = if ingredient.basis is :raw { ingredient.loss.units } else { 0 }
  ingredient.percentages.values().sum(percent => percent.units) + loss
}

fn analysis_total(ingredient: Ingredient) -> Number {
  claim result.units == accounted_for(ingredient)

  oxides: Number = ingredient.percentages.values().sum()
  match ingredient.basis {
    :raw => oxides + ingredient.loss
    :fired => oxides
  }
}
