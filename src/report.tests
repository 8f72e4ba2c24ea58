import ./glaze
import ./recipe_file

const catalog = """
  [oxides]
  SiO2 = 60 non-flux
  CoO = 75 non-flux
  CaO = 56 flux
  [ingredient Whiting]
  basis = raw
  loss = 44
  CaO = 56
  [ingredient Silica]
  basis = raw
  loss = 0
  SiO2 = 100
  [ingredient Cobalt]
  basis = fired
  loss = 25
  CoO = 100
  """

fn rendered(recipe: Str, places: Places = 3) -> Text {
  file = recipe_file.parse("{catalog}\n{recipe}")
  render(glaze.convert(file.catalog, file.recipe), places)
}

test "fluxes come first, and absent oxides are left out" {
  expect rendered("[base]\nSilica = 640\nWhiting = 100") == """
    Unity formula, in moles
      CaO    1.000  flux
      SiO2  10.667

    """
}

test "each addition has its own table, where a trace still shows" {
  expect rendered("[base]\nWhiting = 100\n[additions]\nCobalt = 2.50\nSilica = 0.01\nCobalt = 0")
    == """
      Unity formula, in moles
        CaO  1.000  flux

      Addition: Cobalt (weight 2.5), in moles per mole of base flux
        CoO  0.025

      Addition: Silica (weight 0.01), in moles per mole of base flux
        SiO2  0.000

      Addition: Cobalt (weight 0), in moles per mole of base flux
        no oxides

      """
}

test "a name can't send an escape sequence to the terminal" {
  name = "red\u{1b}[31m"
  text = rendered(
    "[oxides]\n{name} = 1 flux\n[ingredient {name}]\nbasis = raw\nloss = 0\n{name} = 100\n"
      + "[base]\n{name} = 1\n[additions]\n{name} = 1"
  )
  expect text.count("red") == 3 and not text.contains("\u{1b}")
}
