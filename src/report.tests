import ./doses { Share }
import ./glaze { Portion }
import ./recipe_file { NamedText }
import ./rework { Swap }

const lime_and_cobalt = """
  [oxides]
  SiO2 = 60 non-flux
  CoO = 75 non-flux
  CaO = 56 flux
  [ingredient Whiting]
  basis = raw
  loss = 44
  CaO = 56
  [ingredient Silica]
  basis = raw
  loss = 0
  SiO2 = 100
  [ingredient Cobalt]
  basis = fired
  loss = 25
  CoO = 100
  """

fn rendered(recipe: Str, places: Places = 3) -> Text {
  file = recipe_file.parse("{lime_and_cobalt}\n{recipe}")
  render(glaze.convert(file.catalog, file.recipe), places)
}

test "fluxes come first, and absent oxides are left out" {
  expect rendered("[base]\nSilica = 640\nWhiting = 100") == """
    Unity formula, in moles
      CaO    1.000  flux
      SiO2  10.667

    """
}

test "each addition has its own table, where a trace still shows" {
  expect rendered("[base]\nWhiting = 100\n[additions]\nCobalt = 2.50\nSilica = 0.01\nCobalt = 0")
    == """
      Unity formula, in moles
        CaO  1.000  flux

      Addition: Cobalt (weight 2.5), in moles per mole of base flux
        CoO  0.025

      Addition: Silica (weight 0.01), in moles per mole of base flux
        SiO2  0.000

      Addition: Cobalt (weight 0), in moles per mole of base flux
        no oxides

      """
}

test "a percentage's heading has its weight too, rounded half up to 9 decimals" {
  cases: List<(Share, Str)> = [
    (2.50, "2.5% of base, weight 2.75"),
    (100, "100% of base, weight 110"),
    (0, "0% of base, weight 0"),
    (0.000000015, "0.000000015% of base, weight 0.000000017"),
    (0.000000014, "0.000000014% of base, weight 0.000000015"),
    (9_000_000_000, "9000000000% of base, weight 9900000000"),
  ]
  (share, shown) = each(cases)
  file = recipe_file.parse("{lime_and_cobalt}\n[base]\nWhiting = 50\nSilica = 60")
  additions: List<Dose> = [Dose { ingredient: "Cobalt", quantity: :percent_of_base(share) }]
  conversion = glaze.convert(file.catalog, Recipe { ..file.recipe, additions })
  expect render(conversion, each(0, 18)).contains("Addition: Cobalt ({shown}), in moles per")
}

test "a name can't send an escape sequence to the terminal" {
  name = "red\u{1b}[31m"
  text = rendered(
    "[oxides]\n{name} = 1 flux\n[ingredient {name}]\nbasis = raw\nloss = 0\n{name} = 100\n"
      + "[base]\n{name} = 1\n[additions]\n{name} = 1"
  )
  expect text.count("red") == 3 and not text.contains("\u{1b}")
}

fn rewritten(recipe: Str, swap: Swap, places: Places = 3) -> Text {
  file = recipe_file.parse("{lime_and_cobalt}\n{recipe}")
  render_reworked(rework.apply(file.catalog, file.recipe, swap, places), places)
}

test "a reworked recipe has its additions, and its table's numbers are aligned right" {
  recipe = "[base]\nSilica = 640\nWhiting = 100.0\n[additions]\nCobalt = 2.50\nCobalt = 0"
  expect rewritten(recipe, Swap { leave_out: ["Silica"] }) == """
    [base]
    Whiting = 100

    [additions]
    Cobalt = 2.5
    Cobalt = 0

    # Unity formula, in moles: old, new, change
    #   CaO    1.000  1.000   +0.000  flux
    #   SiO2  10.667  0.000  -10.667

    """
}

test "a percentage that stays one is written with its %" {
  expect rewritten("[base]\nWhiting = 1\n[additions]\nCobalt = 0.000000050 %", Swap {})
    .contains("[additions]\nCobalt = 0.00000005%\n")
}

test "the table may have more places than the weights" {
  expect rewritten("[base]\nWhiting = 100\nSilica = 0.000000001", Swap {}, 12) == """
    [base]
    Whiting = 100
    Silica = 0.000000001

    # Unity formula, in moles: old, new, change
    #   CaO   1.000000000000  1.000000000000  +0.000000000000  flux
    #   SiO2  0.000000000017  0.000000000017  +0.000000000000

    """
}

fn catalog_with(name: Str) -> Text {
  "{lime_and_cobalt}\n[ingredient {name}]\nbasis = raw\nloss = 0\nCaO = 28\nSiO2 = 72"
}

// Uses the name for an ingredient of the base and for an addition.
fn reads_back(name: Str) -> Bool {
  definitions = catalog_with(name)
  file = recipe_file.parse("{definitions}\n[base]\n {name} = 9.5\n[additions]\n {name} = 0.25")
  text = render_reworked(rework.apply(file.catalog, file.recipe, Swap {}, 3), 3)
  saved = [NamedText { name: "catalog", text: definitions }, NamedText { name: "new", text }]
  recipe_file.parse_all(saved) == file
}

test "a name that's awkward to write still reads back" {
  expect reads_back(each("a\tb", "\u{feff}a", "\u{feff}#a", "[a]", "#6 Tile", "a\u{1b}\u{200e}b"))
}

test "any name that a file can give reads back" (typed: Text) {
  names = recipe_file.parse(catalog_with(typed)).catalog.ingredients.keys() catch _ { return }
  expect reads_back(names[3])
}

test "a name that no file could give is refused, and not written to be misread" {
  ingredient: Text = each("#OM4", "a=b", " a", "", "a = 1\nb")
  recipe = Recipe { base: [Portion { ingredient, weight: 1 }] }
  expect render_reworked(Reworked { recipe, changes: [], doubts: [] }, 3) fails Unwritable {}
}
