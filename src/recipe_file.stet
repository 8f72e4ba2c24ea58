// Reads a recipe and the catalog that it needs, from one file or several. README.md has the layout.

pub module

import unicode
import ./catalog { Basis, Catalog, Ingredient, MolarMass, Number, Oxide, Percent, Weight }
import ./doses { Dose, Quantity, Share }
import ./glaze { Portion, Recipe }
import ./sections { Entry, Mistake, Section }

part specs/recipe_file, proofs/recipe_file

pub data RecipeFile { catalog: Catalog, recipe: Recipe }

// What one of several files holds. The name is only for messages.
pub data NamedText { name: Str, text: Str }

// A mistake, and the name of the file that it's in. Its line counts within that file.
pub data FileMistake { file: Text, mistake: Mistake }

pub FileMistake is Shown {
  fn text(self) -> Text { "{@file}: {@mistake}" }
}

// Which file a section is in. A file may be named twice, so its name alone doesn't tell it apart.
type Origin { index: Int, name: Text }

type BaseTitle { file: Origin, line: Int }

// Gathers sections into one catalog and one recipe.
type Reader {
  whole: RecipeFile,
  base_title: BaseTitle? = none,
  seen: ProofOnly<[Section]> = proof_only([]),  // The sections so far.
}

// Fails with the line of a mistake. Names in the recipe aren't looked up until it's converted.
pub fn parse(text: Str) -> RecipeFile fails Mistake {
  claim never panics
  claim if succeeds {
    sections.split(text) returns found and gives_all(found, result)
  }

  parse_all([NamedText { name: "", text }]) catch e { fail e.mistake }
}

// Reads each file by itself, and makes one catalog and one recipe of them, in their order. Fails
// with a mistake in the earliest file that has one.
pub fn parse_all(files: [NamedText]) -> RecipeFile fails FileMistake {
  claim never panics

  // Each file is split from its own text alone, so all that `split` claims holds of each.
  claim if succeeds {
    every file in files { sections.split(file.text) returns _ }
  }

  claim if succeeds { gives_all(all_sections(files), result) }

  // Two bases are never blended: a [base] section gives the whole base by itself.
  claim if succeeds { base_count(all_sections(files)) <= 1 }
  claim if succeeds {
    every section in all_sections(files) {
      if section.title == "base" { gives_portions(section.entries, result.recipe.base) }
    }
  }

  catalog = Catalog { oxides: Map(), ingredients: Map() }
  var reader = Reader { whole: RecipeFile { catalog, recipe: Recipe { base: [] } } }
  for index, file in files {
    invariant reader.is_faithful() and reader.seen == all_sections(files[..index])

    reader.add_file(Origin { index, name: file.name }, file.text) catch mistake {
      fail FileMistake { file: file.name, mistake }
    }
  }

  proof base_is_one_section(all_sections(files))
  reader.whole
}

fn Reader.add_file(edit self, file: Origin, text: Str) {
  claim if succeeds and (old self).is_faithful() { @is_faithful() }
  claim if succeeds {
    sections.split(text) returns found and @seen == old @seen + found
  }

  found = sections.split(text)
  for at, section in found {
    invariant @seen == old @seen + found[..at]

    @add_section(file, section)
  }
}

fn Reader.add_section(edit self, file: Origin, section: Section) {
  claim if succeeds and (old self).is_faithful() { @is_faithful() }
  claim if succeeds { @seen == old @seen + [section] }

  @seen = proof_only(@seen + [section])
  match section.title {
    "base" => @set_base(file, section)
    "additions" => @whole.recipe.additions.append(read_doses(section.entries))
    "oxides" => add_oxides(edit @whole.catalog.oxides, section.entries)
    else => add_ingredient(edit @whole.catalog.ingredients, section)
  }
}

// A second base is refused at its title, before any mistake in its lines.
fn Reader.set_base(edit self, file: Origin, section: Section) {
  title = BaseTitle { file, line: section.line }
  if @base_title is some(first) { fail second_base(title, first) }
  @base_title = title
  @whole.recipe.base = read_portions(section.entries)
}

fn add_oxides(edit oxides: Map<Text, Oxide>, entries: [Entry]) {
  for done, entry in entries {
    invariant every earlier: [Entry] {
      if gives_oxides(earlier, old oxides) { gives_oxides(earlier + entries[..done], oxides) }
    }

    if oxides.has(entry.name) { fail given_twice(entry.line, entry.name) }
    oxides[entry.name] = read_oxide(entry)
  }
}

fn add_ingredient(edit ingredients: Map<Text, Ingredient>, section: Section) {
  name = ingredient_name(section.title) else fail unknown_title(section.line)
  if ingredients.has(name) { fail given_twice(section.line, name) }
  check_usable(section.line, name)
  ingredients[name] = read_ingredient(name, section)
}

fn read_oxide(entry: Entry) -> Oxide {
  claim if succeeds { gives_oxide(entry.value, result) }

  words = unicode.words(entry.value)
  [digits, role] = words else fail expected(entry, oxide_layout)
  is_flux = match role {
    "flux" => true
    "non-flux" => false
    else => fail expected(entry, oxide_layout)
  }

  molar_mass =
    MolarMass.of(read_number(entry, digits)) else fail expected(entry, "a molar mass above 0")
  Oxide { molar_mass, is_flux }
}

const oxide_layout = "a molar mass, and then \"flux\" or \"non-flux\""

// Returns the NAME of `[ingredient NAME]`, or none for any other title.
fn ingredient_name(title: Str) -> Str? {
  rest = try title.strip_prefix("ingredient")
  gap = try rest.chars.first()
  if gap.is_space() { unicode.trim(rest) } else { none }
}

// Refuses a name that no line of a recipe could give.
fn check_usable(line: Int, name: Str) {
  if sections.is_comment(name) {
    fail unusable_name(line, name, "a line that begins so is a comment")
  }

  if name.has('=') { fail unusable_name(line, name, "a name can't contain =") }
}

fn read_ingredient(name: Str, section: Section) -> Ingredient {
  claim if succeeds { gives_ingredient(section.entries, result) }

  var seen = Set<Text>(), percentages = Map<Text, Percent>()
  var basis: Basis? = none, loss: Percent? = none
  for at, entry in section.entries {
    invariant every done in section.entries[..at] {
      seen.has(done.name) and is_obeyed(done, basis, loss, percentages)
    }

    invariant basis is none or any done in section.entries[..at] { done.name == "basis" }
    invariant loss is none or any done in section.entries[..at] { done.name == "loss" }
    invariant every oxide, _ in percentages {
      oxide != "basis"
        and oxide != "loss"
        and any done in section.entries[..at] { done.name == oxide }
    }

    if not seen.add(entry.name) { fail given_twice(entry.line, entry.name) }
    match entry.name {
      "basis" => basis = some(read_basis(entry))
      "loss" => loss = some(read_percent(entry))
      else => percentages[entry.name] = read_percent(entry)
    }
  }

  line = section.line
  Ingredient {
    basis: basis else fail Mistake {
      line,
      reason: "\"{name}\" has to say what its percentages describe: basis = raw, or basis = fired",
    },
    loss: loss else fail Mistake {
      line,
      reason: "\"{name}\" has to give its ignition loss, even if that's loss = 0",
    },
    percentages,
  }
}

fn read_basis(entry: Entry) -> Basis {
  Basis.from_name(entry.value) else fail expected(entry, "\"raw\" or \"fired\"")
}

fn read_percent(entry: Entry) -> Percent {
  Percent.of(read_number(entry, entry.value))
    else fail expected(entry, "a percentage from 0 to 100")
}

fn read_portions(entries: [Entry]) -> List<Portion> {
  claim if succeeds { gives_portions(entries, result) }

  entries.map(read_portion)
}

fn read_portion(entry: Entry) -> Portion {
  Portion { ingredient: entry.name, weight: read_weight(entry) }
}

fn read_doses(entries: [Entry]) -> List<Dose> {
  claim if succeeds { gives_doses(entries, result) }

  entries.map(entry => Dose { ingredient: entry.name, quantity: read_quantity(entry) })
}

fn read_quantity(entry: Entry) -> Quantity {
  claim if succeeds { gives_quantity(entry.value, result) }

  digits = entry.value.strip_suffix("%") else return :weight(read_weight(entry))
  share = Share.of(read_number(entry, unicode.trim(digits)))
    else fail expected(entry, "a percentage of 0 or more")
  :percent_of_base(share)
}

fn read_weight(entry: Entry) -> Weight {
  Weight.of(read_number(entry, entry.value)) else fail expected(entry, "a weight of 0 or more")
}

fn read_number(entry: Entry, digits: Str) -> Number {
  Number.read(digits)
    else fail expected(entry, "a number such as 12.5, up to 9 billion and with at most 9 decimals")
}

fn expected(entry: Entry, what: Str) -> Mistake {
  Mistake { line: entry.line, reason: "\"{entry.name}\" needs {what}, but has \"{entry.value}\"" }
}

fn unknown_title(line: Int) -> Mistake {
  Mistake { line, reason: "expected [oxides], [ingredient NAME], [base] or [additions]" }
}

fn second_base(title: BaseTitle, first: BaseTitle) -> Mistake {
  reason = if title.file.index == first.file.index {
    "there's already a [base] at line {first.line}"
  } else {
    "only one file may have a [base], and {first.file.name} already has one"
  }

  Mistake { line: title.line, reason }
}

// A second definition is refused, since either could be the one that was meant.
fn given_twice(line: Int, name: Str) -> Mistake {
  Mistake { line, reason: "\"{name}\" is given twice" }
}

fn unusable_name(line: Int, name: Str, why: Str) -> Mistake {
  Mistake { line, reason: "\"{name}\" needs another name, since {why}" }
}
