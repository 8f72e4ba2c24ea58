// Reads a recipe file, which holds a recipe and the catalog that it needs. README.md has the
// layout.
import unicode
import ./catalog { Basis, Catalog, Ingredient, MolarMass, Number, Oxide, Percent, Weight }
import ./glaze { Portion, Recipe }
import ./sections { Entry, Mistake, Section }

pub data RecipeFile { catalog: Catalog, recipe: Recipe }

// Fails with the line of a mistake. Names in the recipe aren't looked up until it's converted.
pub fn parse(text: Str) -> RecipeFile {
  // No line of the recipe is lost, repeated, or moved between the base and the additions.
  claim if succeeds {
    sections.split(text) returns found
      and (every section in found { is_known_title(section.title) })
      and gives_portions(entries_under("base", found), result.recipe.base)
      and gives_portions(entries_under("additions", found), result.recipe.additions)
  }

  var catalog = Catalog { oxides: Map(), ingredients: Map() }, recipe = Recipe { base: [] }
  found = sections.split(text)
  for at, section in found {
    invariant every done in found[..at] { is_known_title(done.title) }
    invariant gives_portions(entries_under("base", found[..at]), recipe.base)
    invariant gives_portions(entries_under("additions", found[..at]), recipe.additions)

    match section.title.cut(' ') {
      ("oxides", none) => for entry in section.entries {
        if catalog.oxides.has(entry.name) { fail given_twice(entry.line, entry.name) }
        catalog.oxides[entry.name] = read_oxide(entry)
      }
      ("ingredient", some(rest)) => {
        name = unicode.trim(rest)
        if catalog.ingredients.has(name) { fail given_twice(section.line, name) }
        catalog.ingredients[name] = read_ingredient(name, section)
      }
      ("base", none) => recipe.base.append(read_portions(section.entries))
      ("additions", none) => recipe.additions.append(read_portions(section.entries))
      else => fail Mistake {
        line: section.line,
        reason: "expected [oxides], [ingredient NAME], [base] or [additions]",
      }
    }
  }

  RecipeFile { catalog, recipe }
}

pub spec fn is_known_title(title: Str) -> Bool {
  title == "oxides" or title == "base" or title == "additions" or title.starts_with("ingredient ")
}

// The entries of all the sections that have this title, in the file's order.
pub spec fn entries_under(title: Str, found: [Section]) -> [Entry] {
  found.flat_map(section => if section.title == title { section.entries } else { [] })
}

pub spec fn gives_portions(entries: [Entry], portions: [Portion]) -> Bool {
  portions.size == entries.size and every i, portion in portions {
    portion.ingredient == entries[i].name and spells(entries[i].value, portion.weight)
  }
}

pub spec fn spells(digits: Str, number: Number) -> Bool { Number.read(digits) == some(number) }

fn read_oxide(entry: Entry) -> Oxide {
  words = entry.value.words().list()
  [digits, role] = words else fail expected(entry, oxide_layout)
  is_flux = match role {
    "flux" => true
    "non-flux" => false
    else => fail expected(entry, oxide_layout)
  }

  molar_mass =
    MolarMass.of(read_number(entry, digits)) else fail expected(entry, "a molar mass above 0")
  Oxide { molar_mass, is_flux }
}

const oxide_layout = "a molar mass, and then \"flux\" or \"non-flux\""

fn read_ingredient(name: Str, section: Section) -> Ingredient {
  var seen = Set<Text>(), percentages = Map<Text, Percent>()
  var basis: Basis? = none, loss: Percent? = none
  for entry in section.entries {
    if not seen.add(entry.name) { fail given_twice(entry.line, entry.name) }
    match entry.name {
      "basis" => basis = some(read_basis(entry))
      "loss" => loss = some(read_percent(entry))
      else => percentages[entry.name] = read_percent(entry)
    }
  }

  line = section.line
  Ingredient {
    basis: basis else fail Mistake {
      line,
      reason: "\"{name}\" has to say what its percentages describe: basis = raw, or basis = fired",
    },
    loss: loss else fail Mistake {
      line,
      reason: "\"{name}\" has to give its ignition loss, even if that's loss = 0",
    },
    percentages,
  }
}

fn read_basis(entry: Entry) -> Basis {
  Basis.from_name(entry.value) else fail expected(entry, "\"raw\" or \"fired\"")
}

fn read_percent(entry: Entry) -> Percent {
  Percent.of(read_number(entry, entry.value))
    else fail expected(entry, "a percentage from 0 to 100")
}

fn read_portions(entries: [Entry]) -> List<Portion> {
  claim if succeeds { gives_portions(entries, result) }

  entries.map(read_portion)
}

fn read_portion(entry: Entry) -> Portion {
  weight =
    Weight.of(read_number(entry, entry.value)) else fail expected(entry, "a weight of 0 or more")
  Portion { ingredient: entry.name, weight }
}

fn read_number(entry: Entry, digits: Str) -> Number {
  Number.read(digits)
    else fail expected(entry, "a number such as 12.5, up to 9 billion and with at most 9 decimals")
}

fn expected(entry: Entry, what: Str) -> Mistake {
  Mistake { line: entry.line, reason: "\"{entry.name}\" needs {what}, but has \"{entry.value}\"" }
}

// A second definition is refused, since either could be the one that was meant.
fn given_twice(line: Int, name: Str) -> Mistake {
  Mistake { line, reason: "\"{name}\" is given twice" }
}
