// Returns the message for a file that has a mistake.
fn mistake_in(text: Str) -> Text {
  _ = parse(text) catch mistake { return "{mistake}" }
  "no mistake"
}

test "sections may come in any order, and [oxides] more than once" {
  file = parse("""
    [base]
    Ball clay #4 = 20.5
    Whiting = 0
    [additions]
    Rutile = 4
    [ingredient  Ball clay #4]
    SiO2 = 55.2
    loss = 12.6
    basis = raw
    [oxides]
    SiO2 = 60.084 non-flux
    [oxides]
    CaO = 56.077   flux
    """)
  expect file.catalog.oxides.keys() == ["SiO2", "CaO"]
  expect file.catalog.oxides.values()
    == [Oxide { molar_mass: 60.084, is_flux: false }, Oxide { molar_mass: 56.077, is_flux: true }]
  clay = Ingredient { basis: :raw, loss: 12.6, percentages: Map.of_pairs([("SiO2", 55.2)]) }
  expect file.catalog.ingredients == Map.of_pairs([("Ball clay #4", clay)])
  expect file.recipe == Recipe {
    base: [
      Portion { ingredient: "Ball clay #4", weight: 20.5 },
      Portion { ingredient: "Whiting", weight: 0 },
    ],
    additions: [Dose { ingredient: "Rutile", quantity: :weight(4) }],
  }
}

test "a second [additions] adds to the first, and a repeated line is kept" {
  recipe = parse("""
    [additions]
    Rutile = 4
    [base]
    Silica = 30
    Silica = 30
    [additions]
    Cobalt = 1
    Rutile = 4
    [additions]
    """).recipe
  silica = Portion { ingredient: "Silica", weight: 30 }
  rutile = Dose { ingredient: "Rutile", quantity: :weight(4) }
  expect recipe.base == [silica, silica]
  expect recipe.additions == [rutile, Dose { ingredient: "Cobalt", quantity: :weight(1) }, rutile]
}

test "a second [base] in a file is refused at its title, even if either is empty" {
  first = each("A = 1", "", "[additions]")
  second = each("B = 1", "", "B = 6O", "[base]")
  text = "# Clear\n[base]\n{first}\n[{each("base", " base ")}]\n{second}"
  expect mistake_in(text) == "line 4: there's already a [base] at line 2"
  expect mistake_among(["[oxides]", text, "[base]"])
    == "2: line 4: there's already a [base] at line 2"
}

test "a mistake in the first base comes before the second's title" {
  expect mistake_in("[base]\nA = -5\n[base]").starts_with("line 2: ")
}

test "every value is read as it was written" (
  oxide: Oxide,
  basis: Basis,
  loss: Percent,
  percent: Percent,
  weight: Weight,
) {
  file = parse("""
    [oxides]
    X = {oxide.molar_mass} {if oxide.is_flux { "flux" } else { "non-flux" }}
    [ingredient A]
    basis = {basis.name}
    loss = {loss}
    X = {percent}
    [base]
    A = {weight}
    """)
  ingredient = Ingredient { basis, loss, percentages: Map.of_pairs([("X", percent)]) }
  expect file.catalog.oxides == Map.of_pairs([("X", oxide)])
  expect file.catalog.ingredients == Map.of_pairs([("A", ingredient)])
  expect file.recipe == Recipe { base: [Portion { ingredient: "A", weight }] }
}

test "an ingredient has to give its basis and its loss" {
  expect mistake_in("[ingredient Talc]\nloss = 0")
    == `line 1: "Talc" has to say what its percentages describe: basis = raw, or basis = fired`
  expect mistake_in("[ingredient Talc]\nbasis = {each("raw", "fired")}")
    == `line 1: "Talc" has to give its ignition loss, even if that's loss = 0`
  expect mistake_in("[ingredient Talc]\nbasis = dry")
    == `line 2: "basis" needs "raw" or "fired", but has "dry"`
}

test "an oxide has to say whether it's a flux" {
  value = each("56", "56 yes", "flux", "56 not flux")
  expect mistake_in("[oxides]\nCaO = {value}")
    == `line 2: "CaO" needs a molar mass, and then "flux" or "non-flux", but has "` + value + `"`
}

test "a number has to be in its range" {
  expect mistake_in("[oxides]\nCaO = 0 flux")
    == `line 2: "CaO" needs a molar mass above 0, but has "0 flux"`
  expect mistake_in("[ingredient A]\nloss = 100.1")
    == `line 2: "loss" needs a percentage from 0 to 100, but has "100.1"`
  expect mistake_in("[ingredient A]\nCaO = -1")
    == `line 2: "CaO" needs a percentage from 0 to 100, but has "-1"`
  expect mistake_in("[base]\nA = -5") == `line 2: "A" needs a weight of 0 or more, but has "-5"`
}

test "a number that can't be held exactly is refused, and not rounded" {
  value = each("1,5", "20 g", "nan", "0.0000000001", "10000000000", "1e999999999999999999999")
  expect mistake_in("[base]\nA = {value}").starts_with(`line 2: "A" needs a number such as 12.5`)
}

test "an addition is a percentage just when a % follows its number" (share: Share) {
  expect parse("[additions]\nA = {share}{each("", " ")}%\nA = {share}").recipe.additions == [
    Dose { ingredient: "A", quantity: :percent_of_base(share) },
    Dose { ingredient: "A", quantity: :weight(share) },
  ]
}

test "a percentage's number may be written in any way that a weight may" {
  digits = each("0", "-0", "+4", ".5", "4.", "1.5e2", "4.0000000000")
  share = parse("[base]\nA = {digits}").recipe.base[0].weight
  expect parse("[additions]\nA = {digits}%").recipe.additions[0].quantity == :percent_of_base(share)
}

test "a malformed percentage is refused" {
  value = each("%", "%4", "4%%", "4% %", "4%5", "4% of base", "4 5%", "0.0000000001%", "1e10%")
  expect mistake_in("[additions]\nA = {value}")
    == `line 2: "A" needs a number such as 12.5, up to 9 billion and with at most 9 decimals,`
      + " but has \"{value}\""
  expect mistake_in("[additions]\nA = -4%")
    == `line 2: "A" needs a percentage of 0 or more, but has "-4%"`
}

test "no other number may have a %" {
  text = each(
    "[base]\nA = 4%",
    "[oxides]\nA = 4% flux",
    "[ingredient B]\nA = 4%",
    "[ingredient B]\nloss = 4 %",
  )
  expect mistake_in(text).starts_with("line 2: ") and mistake_in(text).contains("needs a number")
}

test "nothing may be defined twice" {
  expect mistake_in("[oxides]\nA = 1 flux\nA = 2 flux") == `line 3: "A" is given twice`
  expect mistake_in("[ingredient A]\nbasis = raw\nloss = 0\n[ingredient A]")
    == `line 4: "A" is given twice`
  expect mistake_in("[ingredient A]\nloss = 1\nloss = 1") == `line 3: "loss" is given twice`
  expect mistake_in("[ingredient A]\nCaO = 1\nCaO = 2") == `line 3: "CaO" is given twice`
}

test "a section that isn't known is refused, so that its lines can't be lost" {
  expect mistake_in("[{each("addition", "ingredient", "ingredients", "base coat", "")}]")
    == "line 1: expected [oxides], [ingredient NAME], [base] or [additions]"
}

test "an ingredient is refused if its line in a recipe would be skipped as a comment" {
  name = each("#OM4", "# 6 Tile", "#")
  expect mistake_in("[ingredient {name}]\nbasis = raw\nloss = 0")
    == "line 1: \"{name}\" needs another name, since a line that begins so is a comment"
}

test "a line that begins with an ingredient's name is counted or refused, whatever follows" (
  more_name: Text,
  rest_of_line: Text,
) {
  start = each("A", "#", "#A", "# ", "#0", "#9")
  header = "[ingredient {start}{more_name}]\nbasis = raw\nloss = 0\n[base]\n"
  name = parse(header).catalog.ingredients.keys()[0] catch _ { return }
  recipe = parse(header + name + each(rest_of_line[..], " = 1")).recipe catch _ { return }
  expect not recipe.base.is_empty()
}

// Each of Unicode's spaces, apart from those that break a line.
const spaces: Str = " \t\u{a0}\u{1680}\u{2000}\u{2001}\u{2002}\u{2003}\u{2004}\u{2005}\u{2006}"
  + "\u{2007}\u{2008}\u{2009}\u{200a}\u{202f}\u{205f}\u{3000}"

test "outside a name, any run of spaces reads as a plain space does" {
  layout = """
    _[_oxides_]_
    _MgO_=_40_flux_
    _SiO2_=_60_non-flux_
    _
    _#_A comment_
    _[_ingredient_Talc_]_
    _basis_=_raw_
    _loss_=_5_
    _MgO_=_32_
    _[_base_]_
    _Talc_=_20_
    _[_additions_]_
    _Talc_=_1_
    _Talc_=_1_%_
    """
  gap = "{each(spaces.char_list())}{each("", " ", "\t", "\u{a0}")}"
  expect parse(layout.replace("_", gap)) == parse(layout.replace("_", " "))
}

test "inside a name, each kind of space is kept as it was written" {
  name = "Ball{each(spaces.char_list())}clay"
  file = parse("""
    [oxides]
    {name} = 1 flux
    [ingredient {name}]
    basis = raw
    loss = 0
    [base]
    {name} = 1
    """)
  expect file.catalog.oxides.keys() == [name]
  expect file.catalog.ingredients.keys() == [name]
  expect file.recipe.base[0].ingredient == name
}

test "an ingredient is refused at its title if its name has an =" {
  name = each("a=b", "a = b", "=", "=a", "a=")
  expect mistake_in("[base]\n[ingredient {name}]\nbasis = raw\nloss = 0")
    == "line 2: \"{name}\" needs another name, since a name can't contain ="
}

// Mostly the characters that mean something in a file.
table NamePart   | text: Str {
  letter         | "a"
  digit          | "6"
  space          | " "
  no_break_space | "\u{a0}"
  order_mark     | "\u{feff}"
  hash           | "#"
  equals         | "="
  open           | "["
  close          | "]"
}

test "a recipe can list any ingredient that's accepted" (parts: List<NamePart>, more_name: Text) {
  typed = parts.map(part => part.text).join("") + each("", more_name[..])
  definition = "[ingredient {typed}]\nbasis = raw\nloss = 0\n"
  name = parse(definition).catalog.ingredients.keys()[0] catch _ { return }

  // The line is indented, since a byte-order mark at its very start would be dropped.
  expect parse("[base]\n {name} = 1").recipe.base == [Portion { ingredient: name, weight: 1 }]
}

// Names the texts 1, 2 and so on.
fn parse_numbered(texts: [Str]) -> RecipeFile {
  names = List.filled_by(texts.size, i => "{i + 1}")
  parse_all(List.filled_by(texts.size, i => NamedText { name: names[i], text: texts[i] }))
}

fn mistake_among(texts: [Str]) -> Text {
  _ = parse_numbered(texts) catch mistake { return "{mistake}" }
  "no mistake"
}

test "several files make one catalog and one recipe, in their order" {
  whole = parse_numbered([
    "[additions]\nRutile = 4\n[oxides]\nSiO2 = 60 non-flux",
    "",
    "[base]\nSilica = 30\n[oxides]\nCaO = 56 flux",
    "[additions]\nCobalt = 1",
  ])
  expect whole.catalog.oxides.keys() == ["SiO2", "CaO"]
  expect whole.recipe.base.map(portion => portion.ingredient) == ["Silica"]
  expect whole.recipe.additions.map(dose => dose.ingredient) == ["Rutile", "Cobalt"]
  expect parse_numbered([]) == parse("")
}

test "a file's last section ends with it" {
  expect mistake_among(["[base]\nSilica = 30\n", "# For a green\nCopper = 4"])
    == "2: line 2: expected a section, such as [base], before this line"
  expect mistake_among(["[ingredient A]\nbasis = raw\n", "loss = 0"])
    == `1: line 1: "A" has to give its ignition loss, even if that's loss = 0`
}

test "nothing at the end of a file changes how the next is read" (more: Text) {
  first = "[base]\nA = 1" + each("", "\r", "\n", "\n#", "\n# cone 6") + each("", more[..])
  alone = parse(first).recipe catch _ { return }
  expect parse_numbered([first, "[additions]\nCopper = 4"]).recipe == Recipe {
    base: alone.base,
    additions: alone.additions + [Dose { ingredient: "Copper", quantity: :weight(4) }],
  }

  expect mistake_among([first, "0 = 4"]).starts_with("2: line 1: expected a section")
}

test "a definition in two files is refused at the later one" {
  expect mistake_among(["[oxides]\nA = 1 flux", "", "[oxides]\nB = 1 flux\nA = 1 flux"])
    == `3: line 3: "A" is given twice`
  definition = "[ingredient A]\nbasis = raw\nloss = 0"
  expect mistake_among([definition, "\n{definition}"]) == `2: line 2: "A" is given twice`
}

test "the earliest file that has a mistake is reported, whatever the kinds of mistake" {
  faulty: List<Str> = ["\n\n?", "A = 1", "[glaze]", "[additions]\nA = 6O", "[ingredient A]"]
  first = each(faulty)
  expect mistake_among(["[base]\nA = 1\n", first, each(faulty)]) == "2: {mistake_in(first)}"
}

test "a later file's first [base] is refused, even if either base is empty" {
  first = each("[base]\nA = 1", "[base]", "[base]\nA = 1\n[additions]")
  later = "[additions]\n[base]\n" + each("B = 1", "", "B = 6O", "[base]\nB = 1")
  expect mistake_among(["[oxides]", first, "[additions]", later])
    == "4: line 2: only one file may have a [base], and 2 already has one"
}

test "a file that's named twice doesn't double its base" {
  file = NamedText { name: "clear", text: "[base]\nA = 1" }
  expect parse_all([file, file]) fails FileMistake {
    file: "clear",
    mistake: Mistake {
      line: 1,
      reason: "only one file may have a [base], and clear already has one",
    },
  }
}

type SectionKind = oxides | ingredient | base | additions
data DrawnSection { kind: SectionKind, starts_a_file: Bool }

// Each section defines or lists a name of its own.
fn section_text(kind: SectionKind, name: Int) -> Text {
  match kind {
    :oxides => "[oxides]\n{name} = 1 flux"
    :ingredient => "[ingredient {name}]\nbasis = raw\nloss = 0"
    :base | :additions => "[{kind.name}]\n{name} = 1"
  }
}

test "a file that's split between sections reads the same, unless it has two bases" (
  drawn: List<DrawnSection>,
) {
  ending = each("", "\n", "\n# The end")
  stops_at_one_base = each(false, true)  // Or few long files would be accepted.
  var pieces: List<Text> = [""], with_base = List<Int>()
  for name, section in drawn {
    if section.kind is :base and stops_at_one_base and not with_base.is_empty() { continue }
    if section.starts_a_file { pieces.push("") }
    pieces[pieces.size - 1] += "\n{section_text(section.kind, name)}{ending}"
    if section.kind is :base { with_base.push(pieces.size) }
  }

  texts = pieces.map(piece => piece[..])
  if with_base is [first, second, ..] {
    reason = if first == second { "already a [base] at" } else { "only one file may have a [base]" }
    expect mistake_among(texts).starts_with("{second}: ") and mistake_among(texts).contains(reason)
    expect mistake_in(pieces.join("")).contains("already a [base] at")
    return
  }

  apart = parse_numbered(texts)
  together = parse(pieces.join(""))
  expect apart == together

  // == ignores a Map's order, which the tables and the warnings follow.
  expect apart.catalog.oxides.keys() == together.catalog.oxides.keys()
  expect apart.catalog.ingredients.keys() == together.catalog.ingredients.keys()
}
