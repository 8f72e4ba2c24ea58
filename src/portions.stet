// Weights of raw ingredients, such as the lines of a recipe's base.

pub module

import big { Integer }
import ./catalog { Catalog, Weight, oxide_left }

// A line of a recipe's base. The weight is of the raw ingredient.
pub data Portion { ingredient: Text, weight: Weight }

// Returns a weight of 1 of the ingredient. What any other weight leaves is a multiple of this
// one's.
pub fn sample(ingredient: Str) -> Portion {
  claim result.ingredient == ingredient and result.weight == 1

  Portion { ingredient, weight: 1 }
}

// Returns the base's weight in billionths. It may be more than a Weight can hold.
internal fn weigh(base: [Portion]) -> Integer {
  claim result.value() == total_weight(base) and result.value() >= 0

  var total = Integer.from_int(0)
  for portion in base { total = total.add_int(portion.weight.units) }
  total
}

// The raw weight of all the base's lines, in billionths.
pub spec fn total_weight(base: [Portion]) -> Int { base.sum(portion => portion.weight.units) }

// The catalog has each of the ingredients, and each oxide that they list.
pub spec fn is_known(catalog: Catalog, portions: [Portion]) -> Bool {
  every portion in portions {
    catalog.ingredients.get(portion.ingredient) is some(ingredient)
      and every oxide, _ in ingredient.percentages { catalog.oxides.has(oxide) }
  }
}

pub spec fn is_used(ingredient: Str, portions: [Portion]) -> Bool {
  any portion in portions { portion.ingredient == ingredient }
}

// The weight of an oxide that these portions leave after firing.
pub spec fn weight_left(catalog: Catalog, portions: [Portion], oxide: Str) -> Int {
  portions.sum(portion => {
    if catalog.ingredients.get(portion.ingredient) is some(ingredient) {
      oxide_left(ingredient, portion.weight, oxide)
    } else {
      0
    }
  })
}
