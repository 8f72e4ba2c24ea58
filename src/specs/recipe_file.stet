// The terms that recipe_file.stet's claims use, to say what a file's sections mean.
part of recipe_file

pub spec fn sections_of(file: NamedText) -> [Section] {
  if sections.split(file.text) returns found { found } else { [] }
}

pub spec fn all_sections(files: [NamedText]) -> [Section] {
  files.flat_map(file => sections_of(file))
}

pub spec fn base_count(found: [Section]) -> Int { found.count(section => section.title == "base") }

// The reader has all that its sections give, and knows whether one of them is a [base].
spec fn Reader.is_faithful(self) -> Bool {
  gives_all(@seen, @whole)
    and base_count(@seen) == (if @base_title is none { 0 } else { 1 })
    and if @base_title is none { @whole.recipe.base.is_empty() }
}

// No line of the recipe is lost, repeated, or moved between the base and the additions. The catalog
// has each definition as it was written, and none replaces another.
pub spec fn gives_all(found: [Section], whole: RecipeFile) -> Bool {
  opaque

  (every section in found { is_known_title(section.title) })
    and gives_portions(entries_under("base", found), whole.recipe.base)
    and gives_doses(entries_under("additions", found), whole.recipe.additions)
    and gives_oxides(entries_under("oxides", found), whole.catalog.oxides)
    and gives_ingredients(ingredient_sections(found), whole.catalog.ingredients)
}

pub spec fn is_known_title(title: Str) -> Bool {
  title == "oxides" or title == "base" or title == "additions" or is_ingredient_title(title)
}

// The word is followed by a space of any kind.
pub spec fn is_ingredient_title(title: Str) -> Bool {
  title.strip_prefix("ingredient") is some(rest)
    and rest.chars.first() is some(gap)
    and gap.is_space()
}

// The entries of all the sections that have this title, in the file's order.
pub spec fn entries_under(title: Str, found: [Section]) -> [Entry] {
  found.flat_map(section => if section.title == title { section.entries } else { [] })
}

pub spec fn gives_portions(entries: [Entry], portions: [Portion]) -> Bool {
  portions.size == entries.size and every i, portion in portions {
    portion.ingredient == entries[i].name and spells(entries[i].value, portion.weight)
  }
}

pub spec fn gives_doses(entries: [Entry], additions: [Dose]) -> Bool {
  additions.size == entries.size and every i, dose in additions {
    dose.ingredient == entries[i].name and gives_quantity(entries[i].value, dose.quantity)
  }
}

// It's a percentage just when it ends in a %.
pub spec fn gives_quantity(value: Str, quantity: Quantity) -> Bool {
  opaque

  match quantity {
    :weight(weight) => not value.ends_with("%") and spells(value, weight)
    :percent_of_base(share) =>
      value.strip_suffix("%") is some(digits) and spells(unicode.trim(digits), share)
  }
}

pub spec fn gives_oxides(entries: [Entry], oxides: Map<Text, Oxide>) -> Bool {
  oxides.size == entries.size and every i, oxide in oxides.entry_list() {
    oxide.key == entries[i].name and gives_oxide(entries[i].value, oxide.value)
  }
}

pub spec fn gives_oxide(value: Str, oxide: Oxide) -> Bool {
  opaque

  words = unicode.words(value)
  words.size == 2
    and spells(words[0], oxide.molar_mass)
    and words[1] == if oxide.is_flux { "flux" } else { "non-flux" }
}

pub spec fn ingredient_sections(found: [Section]) -> [Section] {
  found.filter(section => is_ingredient_title(section.title))
}

pub spec fn gives_ingredients(found: [Section], ingredients: Map<Text, Ingredient>) -> Bool {
  ingredients.size == found.size and every i, ingredient in ingredients.entry_list() {
    found[i].title.strip_prefix("ingredient") is some(name)
      and ingredient.key == unicode.trim(name)
      and gives_ingredient(found[i].entries, ingredient.value)
  }
}

// The basis and the loss are both stated, every entry is obeyed, and no oxide is made up.
pub spec fn gives_ingredient(entries: [Entry], ingredient: Ingredient) -> Bool {
  opaque

  (any entry in entries { entry.name == "basis" })
    and (any entry in entries { entry.name == "loss" })
    and (every entry in entries {
      is_obeyed(entry, ingredient.basis, ingredient.loss, ingredient.percentages)
    })
    and every oxide, _ in ingredient.percentages {
      oxide != "basis" and oxide != "loss" and any entry in entries { entry.name == oxide }
    }
}

pub spec fn is_obeyed(
  entry: Entry,
  basis: Basis?,
  loss: Percent?,
  percentages: Map<Text, Percent>,
) -> Bool {
  if entry.name == "basis" {
    basis is some(stated) and entry.value == if stated is :raw { "raw" } else { "fired" }
  } else if entry.name == "loss" {
    loss is some(percent) and spells(entry.value, percent)
  } else {
    percentages.get(entry.name) is some(percent) and spells(entry.value, percent)
  }
}

pub spec fn spells(digits: Str, number: Number) -> Bool { Number.read(digits) == some(number) }
