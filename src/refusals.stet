// Why a recipe that has been read can still be refused, and which reason comes first.

pub module

import ./catalog { Catalog }
import ./doses { Dose }
import ./moles { Yield, yield_of }
import ./portions { Portion, is_known, is_used, sample, weight_left }

pub type Refusal =
  | unknown_ingredient(ingredient: Text)
  | unknown_oxide(ingredient: Text, oxide: Text)
  | no_flux
  | lost_title(ingredient: Text, listed: Text)

pub Refusal is Shown {
  fn text(self) -> Text {
    match self {
      :unknown_ingredient(ingredient) => "unknown ingredient \"{ingredient}\""
      :unknown_oxide(ingredient, oxide) =>
        "\"{ingredient}\" lists the oxide \"{oxide}\", which has no molar mass"
      :no_flux => "the base recipe has no flux, so it can't be scaled to one mole of flux"
      :lost_title(ingredient, listed) =>
        "\"{ingredient}\" lists the ingredient \"{listed}\" as an oxide, so a title may be missing"
    }
  }
}

// Returns what the base leaves after firing, or fails with the first thing that's wrong with the
// recipe. An unknown name in the base comes before a lack of flux, since it may be the flux.
internal fn checked_yield(catalog: Catalog, base: [Portion], additions: [Dose]) -> Yield {
  check_known(catalog, base)
  fired = yield_of(catalog, base)
  if fired.flux.is_zero() { fail Refusal.no_flux }
  check_known(catalog, additions.map(dose => sample(dose.ingredient)))
  check_no_lost_title(catalog)
  fired
}

internal fn check_known(catalog: Catalog, portions: [Portion]) {
  claim succeeds == is_known(catalog, portions)
  claim if fails refusal { names_an_unknown(refusal, catalog, portions) }

  for portion in portions {
    ingredient = catalog.ingredients.get(portion.ingredient)
      else fail Refusal.unknown_ingredient(portion.ingredient)
    for oxide, _ in ingredient.percentages {
      if not catalog.oxides.has(oxide) { fail Refusal.unknown_oxide(portion.ingredient, oxide) }
    }
  }
}

// If a title is lost, the recipe's lines below it end up in the analysis above. This refuses the
// first such line in the catalog, whether or not a recipe uses that analysis.
fn check_no_lost_title(catalog: Catalog) {
  claim fails == has_lost_title(catalog)
  claim if fails refusal { names_a_lost_title(refusal, catalog) }

  for name, ingredient in catalog.ingredients {
    for listed, _ in ingredient.percentages {
      if catalog.ingredients.has(listed) and not catalog.oxides.has(listed) {
        fail Refusal.lost_title(name, listed)
      }
    }
  }
}

// The refusal names something that these portions really use, and that the catalog really lacks.
pub spec fn names_an_unknown(refusal: Refusal, catalog: Catalog, portions: [Portion]) -> Bool {
  match refusal {
    :unknown_ingredient(name) => is_used(name, portions) and not catalog.ingredients.has(name)
    :unknown_oxide(name, oxide) => is_used(name, portions)
      and catalog.ingredients.get(name) is some(ingredient)
      and ingredient.percentages.has(oxide)
      and not catalog.oxides.has(oxide)
    :no_flux | :lost_title(_, _) => false
  }
}

// Some analysis lists an ingredient that isn't an oxide.
pub spec fn has_lost_title(catalog: Catalog) -> Bool {
  any entry in catalog.ingredients.entry_list() {
    any name in entry.value.percentages.keys() { is_only_an_ingredient(catalog, name) }
  }
}

pub spec fn names_a_lost_title(refusal: Refusal, catalog: Catalog) -> Bool {
  refusal is :lost_title(name, listed)
    and catalog.ingredients.get(name) is some(ingredient)
    and ingredient.percentages.has(listed)
    and is_only_an_ingredient(catalog, listed)
}

pub spec fn is_only_an_ingredient(catalog: Catalog, name: Str) -> Bool {
  catalog.ingredients.has(name) and not catalog.oxides.has(name)
}

pub spec fn has_flux(catalog: Catalog, base: [Portion]) -> Bool {
  any oxide in catalog.oxides.entry_list() {
    oxide.value.is_flux and weight_left(catalog, base, oxide.key) > 0
  }
}
